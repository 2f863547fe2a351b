// The rules that every change to the saved data has to follow. Each file in rules/ lists those for
// one subject, and then has their functions in the same order.
part of state

pub State is saved_state.Stored {
  // This runs after every change, and nothing is saved if a rule is broken.
  fn rules(before: State, after: State, edit tx: saved_state.Tx) {
    // Most rules say who may make an edit. A change that names no message may make none.
    message = after.cause.since(before.cause)
    check_period_rules(before, after, message, edit tx)
    check_clock_rules(before, after, message, edit tx)
    check_punch_rules(before, after, message, edit tx)
    check_settlement_rules(before, after, message, edit tx)

    // These are proved, and never run.
    if not tx.skips_proof {
      proved require if before.is_valid() { after.is_valid() }
      proved require if before.is_valid() { after.keeps_lists_of(before) }
      proved require after.keeps_records_of(before)
      proved require after.has_saved_or_disputed(message)
      proved require after.adds_only_rfc_3339_times_to(before)
    }
  }
}

// ## For the rules of several subjects

// What the clock of this name asked for, if the message came from it with its current token.
fn State.request_by(self, name: ClockName, message: Message?) -> read ClockRequest? {
  some(:from_clock(sent)) = message else return none
  clock = try @clocks.get(name)
  if sent.caller.clock == name and sent.caller.token_hash == clock.token_hash {
    sent.request
  } else {
    none
  }
}

// The rules don't use `SavedPunch.matches`, since the upload decides by that.
fn is_as_sent(saved: SavedPunch, punch: Punch) -> Bool {
  punch == Punch { number: punch.number, worker: saved.worker, kind: saved.kind, at: saved.at }
}

// ## Only for the proofs

// An upload leaves every one of its punches saved, or else its clock marked with a conflict.
// Checking this at run time would read each punch again.
spec fn State.has_saved_or_disputed(self, message: Message?) -> Bool {
  if message is some(:from_clock(sent)) and sent.request is :upload(upload) {
    @clocks.row(sent.caller.clock)?.conflict is not none
      or every punch in upload.punches { @holds(sent.caller.clock, punch) }
  }
}

// Each time that a caller has given since `earlier` can be sent back as RFC 3339. An older build
// may have saved others.
spec fn State.adds_only_rfc_3339_times_to(self, earlier: State) -> Bool {
  (every id: PunchId {
    is_same_or_rfc_3339(earlier.punches.row(id)?.at, @punches.row(id)?.at)
  })
    and (every name: ClockName {
      (was, clock) = (earlier.clocks.row(name), @clocks.row(name))
      is_same_or_rfc_3339(was?.confirmed_through, clock?.confirmed_through)
        and is_same_or_rfc_3339(was?.disputed?.at, clock?.disputed?.at)
    })
    and is_same_or_rfc_3339(earlier.closed_through, @closed_through)
}

// The year 0000 began 719,528 days before 1970, and the year 10000 begins 2,932,897 days after.
spec fn is_same_or_rfc_3339(was: Moment?, time: Moment?) -> Bool {
  if time != was and time is some(new) {
    -719_528 * 86_400_000_000 <= new.micros() < 2_932_897 * 86_400_000_000
  }
}
