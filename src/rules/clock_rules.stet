// The store's rules for a clock: its registration, its confirmations and its conflicts.
part of state

fn check_clock_rules(before: State, after: State, message: Message?, edit tx: saved_state.Tx) {
  kept_clocks = tx.keeps_rule("a clock is never forgotten", are_clocks_kept(before, after))
  proved require kept_clocks

  kept_retirements = tx.keeps_rule(
    "only a clerk retires a clock, and that's final",
    are_retirements_by_clerk(before, after, message, tx.now),
  )
  proved require kept_retirements

  kept_tokens = tx.keeps_rule(
    "only a clerk registers a clock or replaces its token",
    are_tokens_from_clerk(before, after, message),
  )
  proved require kept_tokens

  kept_only_the_past = tx.keeps_rule(
    "a clock confirms only time that has passed",
    are_confirmations_of_the_past(before, after, tx.now),
  )
  proved require kept_only_the_past

  kept_own_word = tx.keeps_rule(
    "only a clock's own word moves its confirmed time",
    are_confirmations_its_own(before, after, message),
  )
  proved require kept_own_word

  kept_citations = tx.keeps_rule(
    "only a clock's own confirmation replaces the number that it cited",
    are_citations_its_own(before, after, message),
  )
  proved require kept_citations

  kept_gaps = tx.keeps_rule(
    "a confirmation for an earlier time wipes out no gap",
    are_gaps_remembered(before, after, message),
  )
  proved require kept_gaps

  kept_conflicts = tx.keeps_rule(
    "only a clock's own punch begins its conflict",
    are_conflicts_its_own(before, after, message),
  )
  proved require kept_conflicts

  kept_endings = tx.keeps_rule(
    "only a clerk ends a conflict",
    are_conflicts_ended_by_clerk(before, after, message),
  )
  proved require kept_endings
}

// ## Registering and retiring

fn are_clocks_kept(before: State, after: State) -> Bool {
  after.clocks.all_changes(before.clocks, (_, _, clock) => clock is not none)
}

// A clerk has to ask for just this, so nothing retires a silent clock as a side effect.
fn are_retirements_by_clerk(before: State, after: State, message: Message?, now: Moment) -> Bool {
  after.clocks.all_changes(before.clocks, (name, old_clock, clock) => {
    if clock?.retired == old_clock?.retired { return true }
    old_clock?.retired is none
      and message is some(:from_clerk(sent))
      and sent.request is :retire(asked)
      and asked.clock == name
      and clock?.retired == Retirement { by: sent.clerk, at: now, reason: asked.reason }
  })
}

fn are_tokens_from_clerk(before: State, after: State, message: Message?) -> Bool {
  after.clocks.all_changes(before.clocks, (name, old_clock, clock) => {
    if clock?.token_hash == old_clock?.token_hash { return true }
    some(:from_clerk(sent)) = message else return false
    if old_clock is none {
      sent.request is :register(asked) and asked.clock == name
    } else {
      sent.request is :new_token(asked) and asked.clock == name
    }
  })
}

// ## Confirming

fn are_confirmations_of_the_past(before: State, after: State, now: Moment) -> Bool {
  after.clocks.all_changes(before.clocks, (_, old_clock, clock) => {
    through = clock?.confirmed_through
    through == old_clock?.confirmed_through or (through is some(time) and time <= now)
  })
}

// A confirmed time only moves forward, to the time that the clock gave in a confirmation.
fn are_confirmations_its_own(before: State, after: State, message: Message?) -> Bool {
  after.clocks.all_changes(before.clocks, (name, old_clock, clock) => {
    if clock?.confirmed_through == old_clock?.confirmed_through { return true }
    before.request_by(name, message) is some(:confirm(word))
      and old_clock is some(was)
      and clock?.confirmed_through == word.through
      and (was.confirmed_through else word.through) <= word.through
      and was.retired is none
      and was.conflict is none
      and was.received.is_complete()
      and was.received.highest == word.last_number
  })
}

// So nothing else, such as an upload or a new token, makes the server forget a missing number.
fn are_citations_its_own(before: State, after: State, message: Message?) -> Bool {
  after.clocks.all_changes(before.clocks, (name, old_clock, clock) => {
    if clock?.cited == (old_clock?.cited else 0) { return true }
    before.request_by(name, message) is some(:confirm(word)) and clock?.cited == word.last_number
  })
}

// The time of a gap only moves forward, to one that the clock gave. The cited number falls only for
// a confirmation that reaches both that time and the confirmed one.
fn are_gaps_remembered(before: State, after: State, message: Message?) -> Bool {
  after.clocks.all_changes(before.clocks, (name, old_clock, row) => {
    was = old_clock else return true
    clock = row else return true
    keeps_time = clock.missing_through == was.missing_through
    keeps_number = clock.cited >= was.cited
    if keeps_time and keeps_number { return true }
    before.request_by(name, message) is some(:confirm(word))
      and (was.missing_through else word.through) <= word.through
      and (keeps_time or clock.missing_through == word.through)
      and (keeps_number or (was.confirmed_through else word.through) <= word.through)
  })
}

// ## Conflicts

// A conflict begins when the clock sends a second punch under a number, and records that punch.
fn are_conflicts_its_own(before: State, after: State, message: Message?) -> Bool {
  after.clocks.all_changes(before.clocks, (name, old_clock, clock) => {
    if old_clock?.conflict is not none or has_same_conflict(old_clock, clock) { return true }
    punch = clock?.disputed else return false
    some(:upload(upload)) = before.request_by(name, message) else return false
    clashes = upload.punches.any(other => other.number == punch.number and other != punch)
      or (before.punches.get((name, punch.number)) is some(first) and not is_as_sent(first, punch))

    // `has` would convert the punch to a `NewPunch` first, with a guard on its year that can panic.
    clock?.conflict == punch.number and upload.punches.any(sent => sent == punch) and clashes
  })
}

// A conflict stays just as it began, until a clerk asks to end that very one.
fn are_conflicts_ended_by_clerk(before: State, after: State, message: Message?) -> Bool {
  after.clocks.all_changes(before.clocks, (name, old_clock, clock) => {
    if old_clock?.conflict is none or has_same_conflict(old_clock, clock) { return true }
    message is some(:from_clerk(sent))
      and sent.request is :end_conflict(asked)
      and asked.clock == name
      and asked.number == old_clock?.conflict
      and clock?.conflict is none
      and clock?.disputed is none
  })
}

fn has_same_conflict(old_clock: TimeClock?, clock: TimeClock?) -> Bool {
  clock?.conflict == old_clock?.conflict and clock?.disputed == old_clock?.disputed
}
