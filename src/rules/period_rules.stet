// The store's rules for closing a period. That no punch is added to one is in punch_rules.stet.
part of state

fn check_period_rules(before: State, after: State, message: Message?, edit tx: saved_state.Tx) {
  kept_sequence = tx.keeps_rule(
    "a period begins where the last ended, and never changes",
    do_periods_follow_on(before, after),
  )
  proved require kept_sequence

  if after.closed_through != before.closed_through {
    kept_is_due =
      tx.keeps_rule("a period closes only when it's due", is_due_to_close(before, after, tx.now))
    proved require kept_is_due

    kept_absent =
      tx.keeps_rule("a period names the clocks that it closed without", names_absent_clocks(after))
    proved require kept_absent
  }

  kept_closes = tx.keeps_rule(
    "only a clerk closes a period",
    are_closes_by_clerk(before, after, message, tx.now),
  )
  proved require kept_closes
}

fn do_periods_follow_on(before: State, after: State) -> Bool {
  after.periods.all_changes(before.periods, (cutoff, old_period, period) => {
    old_period is none
      and period is some(added)
      and added.after == before.closed_through
      and after.closed_through == cutoff
  })
}

// This calls nothing that `close` decides by, so that one mistake can't be in both.
fn is_due_to_close(before: State, after: State, now: Moment) -> Bool {
  cutoff = after.closed_through else return false
  if before.closed_through is some(previous) and cutoff <= previous { return false }
  cutoff <= now and after.periods.has(cutoff) and after.clocks.all().keys().all(name => {
    clock = after.registered_clock(name)
    clock.retired is not none or has_vouched_for(clock, cutoff)
  })
}

fn has_vouched_for(clock: TimeClock, cutoff: Moment) -> Bool {
  clock.confirmed_through is some(through)
    and through >= cutoff
    and clock.received.is_complete()
    and clock.cited <= clock.received.highest
    and clock.conflict is none
}

fn names_absent_clocks(after: State) -> Bool {
  cutoff = after.closed_through else return false
  period = after.periods.get(cutoff) else return false
  period.closed_without == after.expected_absent_clocks(period.after, cutoff)
}

// Every clock that hasn't vouched for a period, apart from those retired before it began.
fn State.expected_absent_clocks(self, after: Moment?, cutoff: Moment) -> List<ClockName> {
  claim result == @clocks.entries().filter(row => is_absent(row.1, after, cutoff)).map(row => row.0)

  @clocks.all().keys().filter(name => is_absent(@registered_clock(name), after, cutoff))
}

fn is_absent(clock: TimeClock, after: Moment?, cutoff: Moment) -> Bool {
  was_gone = clock.retired is some(retirement) and after is some(start) and retirement.at <= start
  not was_gone and not has_vouched_for(clock, cutoff)
}

fn are_closes_by_clerk(before: State, after: State, message: Message?, now: Moment) -> Bool {
  after.periods.all_changes(before.periods, (cutoff, _, period) => {
    message is some(:from_clerk(sent))
      and sent.request is :close(asked)
      and asked.cutoff == cutoff
      and period?.closed_by == sent.clerk
      and period?.closed_at == now
  })
}
