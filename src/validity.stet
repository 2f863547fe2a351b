// What's true of the saved data as a whole. It's proved of a new store and after every change, and
// nothing tests it at run time.
part of state

spec fn State.is_valid(self) -> Bool {
  @has_true_records_of_numbers()
    and @has_periods_end_to_end()
    and @has_numbered_aside()
    and @has_settlements_at_cutoffs()
}

spec fn State.has_true_records_of_numbers(self) -> Bool {
  (every name: ClockName {
    if @clocks.row(name) is some(clock) { @is_true_record(name, clock.received) }
  })
    and every id: PunchId {
      if @punches.row(id) is not none { @clocks.row(id.0) is not none }
    }
}

// A number counts as received exactly when a punch is saved under it.
spec fn State.is_true_record(self, name: ClockName, received: Received) -> Bool {
  received.is_tidy() and every number: Number {
    received.has(number) == (@punches.row((name, number)) is not none)
  }
}

// The periods leave no time out and don't overlap, and the last one ends at `closed_through`.
spec fn State.has_periods_end_to_end(self) -> Bool {
  (if @closed_through is some(last) { @periods.row(last) is not none })
    and (every cutoff: Moment {
      if @periods.row(cutoff) is some(period) {
        @closed_through is some(last)
          and cutoff <= last
          and if period.after is some(start) { start < cutoff and @periods.row(start) is not none }
      }
    })
    and every cutoff: Moment {
      every earlier: Moment {
        if @periods.row(cutoff) is some(period)
            and @periods.row(earlier) is not none
            and earlier < cutoff {
          period.after is some(start) and earlier <= start
        }
      }
    }
}

// The punches that are kept aside have the positions from 1 to `aside_count`, one each.
spec fn State.has_numbered_aside(self) -> Bool {
  @aside_count >= 0
    and (every position in 1..=@aside_count {
      any id: PunchId { @aside_position(id) == position }
    })
    and every id: PunchId {
      if @aside_position(id) is some(position) {
        1 <= position <= @aside_count
          and every other: PunchId { other == id or @aside_position(other) != position }
      }
    }
}

// The last cutoff that a settlement records is that of a closed period.
spec fn State.has_settlements_at_cutoffs(self) -> Bool {
  every id: PunchId {
    if @punches.row(id)?.aside?.settled?.closed_through is some(closed) {
      @periods.row(closed) is not none
    }
  }
}

pub proof fn new_state_is_valid() { claim State {}.is_valid() }

// ## Where each punch is

spec fn State.aside_position(self, id: PunchId) -> Int? { @punches.row(id)?.aside?.position }

spec fn State.is_in_period(self, id: PunchId, cutoff: Moment) -> Bool {
  @punches.row(id) is some(punch)
    and @periods.row(cutoff) is some(period)
    and period.has(cutoff, punch)
}

spec fn Period.has(self, cutoff: Moment, punch: SavedPunch) -> Bool {
  is_due_by(punch, cutoff) and if @after is some(start) { not is_due_by(punch, start) }
}

// The cutoff reaches the punch's time. If the punch was kept aside, it was carried while that
// cutoff's period was still open.
spec fn is_due_by(punch: SavedPunch, cutoff: Moment) -> Bool {
  punch.at <= cutoff
    and if punch.aside is some(aside) {
      aside.settled is some(settlement)
        and settlement.action is :carry
        and if settlement.closed_through is some(closed) { closed < cutoff }
    }
}

spec fn is_meant_for_payroll(punch: SavedPunch) -> Bool {
  punch.aside is none or punch.aside?.settled?.action == :carry
}

// A punch that was due by the last cutoff is in a closed period.
pub proof fn no_punch_is_left_out(state: State, id: PunchId) {
  require state.is_valid()
  claim if state.punches.row(id) is some(punch)
      and state.closed_through is some(last)
      and is_due_by(punch, last) {
    any cutoff: Moment { state.is_in_period(id, cutoff) }
  }

  if state.closed_through is some(last) { is_in_this_period_or_earlier(state, id, last) }
}

proof fn is_in_this_period_or_earlier(state: State, id: PunchId, latest: Moment) {
  require state.has_periods_end_to_end(), state.periods.row(latest) is not none
  decreases latest.micros() - (state.punches.row(id)?.at else latest).micros()
  claim if state.punches.row(id) is some(punch) and is_due_by(punch, latest) {
    any cutoff: Moment { state.is_in_period(id, cutoff) }
  }

  if state.punches.row(id) is some(punch) and is_due_by(punch, latest) {
    if state.periods.row(latest)?.after is some(start) and is_due_by(punch, start) {
      is_in_this_period_or_earlier(state, id, start)
    }
  }
}

// A punch that's in a period is in no other, and isn't dismissed or unsettled.
pub proof fn no_punch_is_in_two_places(state: State, id: PunchId, cutoff: Moment, other: Moment) {
  require state.is_valid(), state.is_in_period(id, cutoff)
  claim state.is_in_period(id, other) == (other == cutoff)
  claim state.punches.row(id) is some(punch) and is_meant_for_payroll(punch)
}

// The next period gets just the punches that were never kept aside or are carried, that its cutoff
// reaches, and that no period has had. So a carried punch is in the first that can take it.
pub proof fn next_period_gets_what_waits(state: State, id: PunchId, next: Period, cutoff: Moment) {
  require state.is_valid(), next.after == state.closed_through
  require if state.closed_through is some(last) { last < cutoff }
  claim if state.punches.row(id) is some(punch) {
    next.has(cutoff, punch)
      == (is_meant_for_payroll(punch)
        and punch.at <= cutoff
        and every earlier: Moment { not state.is_in_period(id, earlier) })
  }

  no_punch_is_left_out(state, id)
}

// A period that was closed has the same punches, and the list of those kept aside has only grown at
// its end. So a change between two pages can't make a clerk skip or repeat a punch.
spec fn State.keeps_lists_of(self, earlier: State) -> Bool {
  (every cutoff: Moment {
    every id: PunchId {
      earlier.periods.row(cutoff) is none
        or @is_in_period(id, cutoff) == earlier.is_in_period(id, cutoff)
    }
  })
    and every id: PunchId {
      @aside_position(id) == earlier.aside_position(id)
        or (earlier.punches.row(id) is none
          and @aside_position(id) is some(position)
          and position > earlier.aside_count)
    }
}

// Whatever a clerk could once read of who settled a punch or took that back is still there.
spec fn State.keeps_records_of(self, earlier: State) -> Bool {
  every id: PunchId {
    if earlier.punches.row(id)?.aside is some(was) {
      @punches.row(id)?.aside is some(aside)
        and (was.taken_back is none or aside.taken_back == was.taken_back)
        and (was.settled is none
          or aside.settled == was.settled
          or aside.taken_back?.was == was.settled)
    }
  }
}
