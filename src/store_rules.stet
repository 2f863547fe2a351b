// The rules that every change to the saved data has to follow.
part of state

pub State is saved_state.Stored {
  // This runs after every change, and nothing is saved if a rule is broken.
  fn rules(before: State, after: State, edit tx: saved_state.Tx) {
    clocks_stay = after.clocks.all_changes(before.clocks, (_, _, clock) => clock is not none)
    kept_clocks_stay = tx.keeps_rule("a clock is never forgotten", clocks_stay)
    proved require kept_clocks_stay

    only_the_past = after.clocks.all_changes(before.clocks, (_, old_clock, clock) => {
      through = clock?.confirmed_through
      through == old_clock?.confirmed_through or (through is some(time) and time <= tx.now)
    })

    kept_only_the_past = tx.keeps_rule("a clock confirms only time that has passed", only_the_past)
    proved require kept_only_the_past

    punches_are_fixed = after.punches.all_changes(before.punches, (_, old_punch, punch) => {
      was = old_punch else return true
      punch is some(kept) and is_same_punch(was, kept)
    })

    kept_punches_are_fixed = tx.keeps_rule("a punch is never changed or removed", punches_are_fixed)
    proved require kept_punches_are_fixed

    strays_are_aside = after.punches.all_changes(before.punches, (_, _, punch) => {
      not (punch is some(added)
        and added.aside is none
        and before.closed_through is some(cutoff)
        and added.at <= cutoff)
    })

    kept_strays_are_aside = tx.keeps_rule("no punch is added to a closed period", strays_are_aside)
    proved require kept_strays_are_aside

    // These two go by an index on disk, so they can't be proved.
    tx.guard_rule(
      "a punch that another clock has delivered is kept aside",
      are_duplicates_aside(before, after),
    )

    tx.guard_rule(
      "no punch is carried that another clock's copy pays",
      are_carries_paid_once(before, after),
    )

    periods_follow_on = after.periods.all_changes(before.periods, (cutoff, old_period, period) => {
      old_period is none
        and period is some(added)
        and added.after == before.closed_through
        and after.closed_through == cutoff
    })

    kept_periods_follow_on =
      tx.keeps_rule("a period begins where the last ended, and never changes", periods_follow_on)
    proved require kept_periods_follow_on

    if after.closed_through != before.closed_through {
      kept_is_due =
        tx.keeps_rule("a period closes only when it's due", is_due_to_close(before, after, tx.now))
      proved require kept_is_due

      kept_absent = tx.keeps_rule(
        "a period names the clocks that it closed without",
        names_absent_clocks(after),
      )
      proved require kept_absent
    }

    // The next rules say who may make each kind of edit. A change that names no message may make
    // none.
    message = after.cause.since(before.cause)
    kept_own_word = tx.keeps_rule(
      "only a clock's own word moves its confirmed time",
      are_confirmations_its_own(before, after, message),
    )
    proved require kept_own_word

    kept_citations = tx.keeps_rule(
      "only a clock's own confirmation replaces the number that it cited",
      are_citations_its_own(before, after, message),
    )
    proved require kept_citations

    kept_gaps = tx.keeps_rule(
      "a confirmation for an earlier time wipes out no gap",
      are_gaps_remembered(before, after, message),
    )
    proved require kept_gaps

    kept_retirements = tx.keeps_rule(
      "only a clerk retires a clock, and that's final",
      are_retirements_by_clerk(before, after, message, tx.now),
    )
    proved require kept_retirements

    kept_tokens = tx.keeps_rule(
      "only a clerk registers a clock or replaces its token",
      are_tokens_from_clerk(before, after, message),
    )
    proved require kept_tokens

    kept_closes = tx.keeps_rule(
      "only a clerk closes a period",
      are_closes_by_clerk(before, after, message, tx.now),
    )
    proved require kept_closes

    kept_punches = tx.keeps_rule(
      "a punch is saved only as its own clock sent it",
      are_punches_as_sent(before, after, message),
    )
    proved require kept_punches

    kept_conflicts = tx.keeps_rule(
      "only a clock's own punch begins its conflict",
      are_conflicts_its_own(before, after, message),
    )
    proved require kept_conflicts

    kept_endings = tx.keeps_rule(
      "only a clerk ends a conflict",
      are_conflicts_ended_by_clerk(before, after, message),
    )
    proved require kept_endings

    kept_settlements = tx.keeps_rule(
      "only a clerk settles a punch, and only one that's unsettled",
      are_settlements_by_clerk(before, after, message, tx.now),
    )
    proved require kept_settlements

    kept_take_backs = tx.keeps_rule(
      "only a clerk takes a settlement back, once, and both records stay",
      are_take_backs_by_clerk(before, after, message, tx.now),
    )
    proved require kept_take_backs

    kept_carries = tx.keeps_rule(
      "no duplicate is carried, nor a punch whose time hasn't come",
      are_carries_allowed(before, after, tx.now),
    )
    proved require kept_carries

    // These are proved, and never run.
    if not tx.skips_proof {
      proved require if before.is_valid() { after.is_valid() }
      proved require if before.is_valid() { after.keeps_lists_of(before) }
      proved require after.keeps_records_of(before)
      proved require after.has_saved_or_disputed(message)
      proved require after.adds_only_rfc_3339_times_to(before)
    }
  }
}

// They differ in nothing but their records of settling, which have rules of their own.
fn is_same_punch(was: SavedPunch, punch: SavedPunch) -> Bool {
  aside = punch.aside else return punch == was
  as_it_was = Aside { ..aside, settled: was.aside?.settled, taken_back: was.aside?.taken_back }
  was == SavedPunch { ..punch, aside: as_it_was }
}

// A punch goes toward a period only if all those like it came from its own clock. That's so if none
// are left once the clock's own are subtracted. Counting needn't read the punches, of which there
// may be millions, and it can't share a mistake with the search in `is_duplicate`.
fn are_duplicates_aside(before: State, after: State) -> Bool {
  after.punches.all_changes(before.punches, (id, _, row) => {
    punch = row else return true
    if punch.aside is not none { return true }
    alike = before.punches.all_by(it => it.event).under(punch.event()).count()
    if alike == 0 { return true }

    // The index has the clock's own in two groups, and the payable ones are usually all of them.
    rest = alike - before.count_own(id.0, event_key(punch, is_payable: true))
    rest == 0 or rest == before.count_own(id.0, event_key(punch, is_payable: false))
  })
}

fn State.count_own(self, name: ClockName, key: EventKey) -> Size {
  @punches.all_with_key(it => it.event, key).under(name).count()
}

// Once a punch is carried, all the payable ones like it are from its own clock. They're in order of
// clock, so it's enough that the first and the last are.
fn are_carries_paid_once(before: State, after: State) -> Bool {
  after.punches.all_changes(before.punches, (id, _, row) => {
    punch = row else return true
    if punch.aside?.settled?.action != :carry { return true }
    key = event_key(punch, is_payable: true)
    first = after.punches.all_with_key(it => it.event, key).limit(1).keys()
    last = after.punches.all_with_key(it => it.event, key).reversed().limit(1).keys()
    (first + last).all(other => other.0 == id.0)
  })
}

// This calls nothing that `close` decides by, so that one mistake can't be in both.
fn is_due_to_close(before: State, after: State, now: Moment) -> Bool {
  cutoff = after.closed_through else return false
  if before.closed_through is some(previous) and cutoff <= previous { return false }
  cutoff <= now and after.periods.has(cutoff) and after.clocks.all().keys().all(name => {
    clock = after.registered_clock(name)
    clock.retired is not none or has_vouched_for(clock, cutoff)
  })
}

fn has_vouched_for(clock: TimeClock, cutoff: Moment) -> Bool {
  clock.confirmed_through is some(through)
    and through >= cutoff
    and clock.received.is_complete()
    and clock.cited <= clock.received.highest
    and clock.conflict is none
}

fn names_absent_clocks(after: State) -> Bool {
  cutoff = after.closed_through else return false
  period = after.periods.get(cutoff) else return false
  period.closed_without == after.expected_absent_clocks(period.after, cutoff)
}

// Every clock that hasn't vouched for a period, apart from those retired before it began.
fn State.expected_absent_clocks(self, after: Moment?, cutoff: Moment) -> List<ClockName> {
  claim result == @clocks.entries().filter(row => is_absent(row.1, after, cutoff)).map(row => row.0)

  @clocks.all().keys().filter(name => is_absent(@registered_clock(name), after, cutoff))
}

fn is_absent(clock: TimeClock, after: Moment?, cutoff: Moment) -> Bool {
  was_gone = clock.retired is some(retirement) and after is some(start) and retirement.at <= start
  not was_gone and not has_vouched_for(clock, cutoff)
}

// What the clock of this name asked for, if the message came from it with its current token.
fn State.request_by(self, name: ClockName, message: Message?) -> read ClockRequest? {
  some(:from_clock(sent)) = message else return none
  clock = try @clocks.get(name)
  if sent.caller.clock == name and sent.caller.token_hash == clock.token_hash {
    sent.request
  } else {
    none
  }
}

// A confirmed time only moves forward, to the time that the clock gave in a confirmation.
fn are_confirmations_its_own(before: State, after: State, message: Message?) -> Bool {
  after.clocks.all_changes(before.clocks, (name, old_clock, clock) => {
    if clock?.confirmed_through == old_clock?.confirmed_through { return true }
    before.request_by(name, message) is some(:confirm(word))
      and old_clock is some(was)
      and clock?.confirmed_through == word.through
      and (was.confirmed_through else word.through) <= word.through
      and was.retired is none
      and was.conflict is none
      and was.received.is_complete()
      and was.received.highest == word.last_number
  })
}

// So nothing else, such as an upload or a new token, makes the server forget a missing number.
fn are_citations_its_own(before: State, after: State, message: Message?) -> Bool {
  after.clocks.all_changes(before.clocks, (name, old_clock, clock) => {
    if clock?.cited == (old_clock?.cited else 0) { return true }
    before.request_by(name, message) is some(:confirm(word)) and clock?.cited == word.last_number
  })
}

// The time of a gap only moves forward, to one that the clock gave. The cited number falls only for
// a confirmation that reaches both that time and the confirmed one.
fn are_gaps_remembered(before: State, after: State, message: Message?) -> Bool {
  after.clocks.all_changes(before.clocks, (name, old_clock, row) => {
    was = old_clock else return true
    clock = row else return true
    keeps_time = clock.missing_through == was.missing_through
    keeps_number = clock.cited >= was.cited
    if keeps_time and keeps_number { return true }
    before.request_by(name, message) is some(:confirm(word))
      and (was.missing_through else word.through) <= word.through
      and (keeps_time or clock.missing_through == word.through)
      and (keeps_number or (was.confirmed_through else word.through) <= word.through)
  })
}

// A clerk has to ask for just this, so nothing retires a silent clock as a side effect.
fn are_retirements_by_clerk(before: State, after: State, message: Message?, now: Moment) -> Bool {
  after.clocks.all_changes(before.clocks, (name, old_clock, clock) => {
    if clock?.retired == old_clock?.retired { return true }
    old_clock?.retired is none
      and message is some(:from_clerk(sent))
      and sent.request is :retire(asked)
      and asked.clock == name
      and clock?.retired == Retirement { by: sent.clerk, at: now, reason: asked.reason }
  })
}

fn are_tokens_from_clerk(before: State, after: State, message: Message?) -> Bool {
  after.clocks.all_changes(before.clocks, (name, old_clock, clock) => {
    if clock?.token_hash == old_clock?.token_hash { return true }
    some(:from_clerk(sent)) = message else return false
    if old_clock is none {
      sent.request is :register(asked) and asked.clock == name
    } else {
      sent.request is :new_token(asked) and asked.clock == name
    }
  })
}

fn are_closes_by_clerk(before: State, after: State, message: Message?, now: Moment) -> Bool {
  after.periods.all_changes(before.periods, (cutoff, _, period) => {
    message is some(:from_clerk(sent))
      and sent.request is :close(asked)
      and asked.cutoff == cutoff
      and period?.closed_by == sent.clerk
      and period?.closed_at == now
  })
}

// The rules don't use `SavedPunch.matches`, since the upload decides by that.
fn is_as_sent(saved: SavedPunch, punch: Punch) -> Bool {
  punch == Punch { number: punch.number, worker: saved.worker, kind: saved.kind, at: saved.at }
}

fn are_punches_as_sent(before: State, after: State, message: Message?) -> Bool {
  after.punches.all_changes(before.punches, (id, old_row, row) => {
    if old_row is not none { return true }
    row is some(saved)
      and before.request_by(id.0, message) is some(:upload(upload))
      and upload.punches.any(punch => punch.number == id.1 and is_as_sent(saved, punch))
  })
}

// An unsettled punch is settled when a clerk lists its position and says rightly whether this is
// its second settlement. The record is of that request.
fn are_settlements_by_clerk(before: State, after: State, message: Message?, now: Moment) -> Bool {
  after.punches.all_changes(before.punches, (_, old_punch, punch) => {
    if punch?.aside?.settled == old_punch?.aside?.settled { return true }
    if punch?.aside?.settled is none { return true }  // That's for `are_take_backs_by_clerk`.
    old_punch?.aside is some(aside)
      and aside.settled is none
      and message is some(:from_clerk(sent))
      and sent.request is :settle(asked)
      and asked.second == (aside.taken_back is not none)
      and asked.positions.any(position => position == aside.position)
      and punch?.aside?.settled == Settlement {
        action: asked.action,
        by: sent.clerk,
        at: now,
        note: asked.note,
        closed_through: before.closed_through,
      }
  })
}

// A punch loses its settlement, or its `taken_back` changes, only when a clerk lists its position
// and it has no such record yet. The new one is of that request, and has the whole settlement.
fn are_take_backs_by_clerk(before: State, after: State, message: Message?, now: Moment) -> Bool {
  after.punches.all_changes(before.punches, (_, old_punch, punch) => {
    loses_settlement = old_punch?.aside?.settled is not none and punch?.aside?.settled is none
    keeps_record = punch?.aside?.taken_back == old_punch?.aside?.taken_back
    if keeps_record and not loses_settlement { return true }
    old_punch?.aside is some(aside)
      and aside.settled is some(was)
      and aside.taken_back is none
      and loses_settlement
      and message is some(:from_clerk(sent))
      and sent.request is :unsettle(asked)
      and asked.positions.any(position => position == aside.position)
      and punch?.aside?.taken_back == TakeBack { by: sent.clerk, at: now, note: asked.note, was }
  })
}

fn are_carries_allowed(before: State, after: State, now: Moment) -> Bool {
  after.punches.all_changes(before.punches, (_, _, row) => {
    punch = row else return true
    aside = punch.aside else return true
    aside.settled?.action != :carry or (aside.reason is not :duplicate and punch.at <= now)
  })
}

fn has_same_conflict(old_clock: TimeClock?, clock: TimeClock?) -> Bool {
  clock?.conflict == old_clock?.conflict and clock?.disputed == old_clock?.disputed
}

// A conflict begins when the clock sends a second punch under a number, and records that punch.
fn are_conflicts_its_own(before: State, after: State, message: Message?) -> Bool {
  after.clocks.all_changes(before.clocks, (name, old_clock, clock) => {
    if old_clock?.conflict is not none or has_same_conflict(old_clock, clock) { return true }
    punch = clock?.disputed else return false
    some(:upload(upload)) = before.request_by(name, message) else return false
    clashes = upload.punches.any(other => other.number == punch.number and other != punch)
      or (before.punches.get((name, punch.number)) is some(first) and not is_as_sent(first, punch))

    // `has` would convert the punch to a `NewPunch` first, with a guard on its year that can panic.
    clock?.conflict == punch.number and upload.punches.any(sent => sent == punch) and clashes
  })
}

// A conflict stays just as it began, until a clerk asks to end that very one.
fn are_conflicts_ended_by_clerk(before: State, after: State, message: Message?) -> Bool {
  after.clocks.all_changes(before.clocks, (name, old_clock, clock) => {
    if old_clock?.conflict is none or has_same_conflict(old_clock, clock) { return true }
    message is some(:from_clerk(sent))
      and sent.request is :end_conflict(asked)
      and asked.clock == name
      and asked.number == old_clock?.conflict
      and clock?.conflict is none
      and clock?.disputed is none
  })
}

// An upload leaves every one of its punches saved, or else its clock marked with a conflict.
// Checking this at run time would read each punch again.
spec fn State.has_saved_or_disputed(self, message: Message?) -> Bool {
  if message is some(:from_clock(sent)) and sent.request is :upload(upload) {
    @clocks.row(sent.caller.clock)?.conflict is not none
      or every punch in upload.punches { @holds(sent.caller.clock, punch) }
  }
}

// Each time that a caller has given since `earlier` can be sent back as RFC 3339. An older build
// may have saved others.
spec fn State.adds_only_rfc_3339_times_to(self, earlier: State) -> Bool {
  (every id: PunchId {
    is_same_or_rfc_3339(earlier.punches.row(id)?.at, @punches.row(id)?.at)
  })
    and (every name: ClockName {
      (was, clock) = (earlier.clocks.row(name), @clocks.row(name))
      is_same_or_rfc_3339(was?.confirmed_through, clock?.confirmed_through)
        and is_same_or_rfc_3339(was?.disputed?.at, clock?.disputed?.at)
    })
    and is_same_or_rfc_3339(earlier.closed_through, @closed_through)
}

// The year 0000 began 719,528 days before 1970, and the year 10000 begins 2,932,897 days after.
spec fn is_same_or_rfc_3339(was: Moment?, time: Moment?) -> Bool {
  if time != was and time is some(new) {
    -719_528 * 86_400_000_000 <= new.micros() < 2_932_897 * 86_400_000_000
  }
}
