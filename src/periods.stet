// Closes pay periods.
part of state

spec fn State.is_held_up_by(self, name: ClockName, cutoff: Moment) -> Bool {
  @clocks.row(name) is some(clock)
    and clock.retired is none
    and not clock.has_delivered_through(cutoff)
}

// Closing a period again returns it as it was, so a clerk who got no reply can just ask again.
pub fn State.close(edit self, cutoff: Moment, clerk: Str, now: Moment) -> Period {
  spec is_next = (old @periods).row(cutoff) is none
    and cutoff <= now
    and (old @closed_through is none or old @closed_through is some(previous) and previous < cutoff)

  // The next period closes exactly when no clock holds it up, and a refusal names just those that
  // do.
  claim if is_next {
    succeeds == every name: ClockName { not (old self).is_held_up_by(name, cutoff) }
  }

  claim if is_next and fails {
    fails Refusal(:held_up(holdouts)) and every name: ClockName {
      holdouts.clocks.any(holdout => holdout.clock == name)
        == (old self).is_held_up_by(name, cutoff)
    }
  }

  if @periods.get(cutoff) is some(closed) { return closed }
  if @closed_through is some(closed_through) and cutoff <= closed_through {
    fail Refusal.already_closed(LastCutoff { closed_through })
  }

  if cutoff > now { fail Refusal.future(ServerTime { now }) }
  holdouts = @holdouts(cutoff)
  if not holdouts.is_empty() { fail Refusal.held_up(Holdouts { clocks: holdouts }) }

  period = Period {
    after: @closed_through,
    closed_by: clerk,
    closed_at: now,
    closed_without: @absent_clocks(cutoff),
    unsettled: @punches.all_by(it => it.unsettled).count(),
  }

  @periods.insert(cutoff, period)
  @closed_through = cutoff
  period
}

fn State.holdouts(self, cutoff: Moment) -> List<Holdout> {
  claim every name: ClockName {
    result.any(holdout => holdout.clock == name) == @is_held_up_by(name, cutoff)
  }

  var found = List<Holdout>()
  for name in @clocks.all().keys() {
    clock = @registered_clock(name)
    if clock.retired is none and clock.hold_up(cutoff) is some(reason) {
      found.push(Holdout { clock: name, reason })
    }
  }

  found
}

// The clocks for `closed_without`. Only a retired one can be absent, since any other would have
// held the period up.
fn State.absent_clocks(self, cutoff: Moment) -> List<ClockName> {
  claim if every name: ClockName { not @is_held_up_by(name, cutoff) } {
    result == @clocks.entries()
      .filter(row => is_absent(row.1, @closed_through, cutoff))
      .map(row => row.0)
  }

  @clocks.all().keys().filter(name => {
    clock = @registered_clock(name)
    clock.retired is not none
      and not clock.was_retired_by(@closed_through)
      and clock.hold_up(cutoff) is not none
  })
}
