// The store's rules for saving a punch. Its records of settling are in settlement_rules.stet.
part of state

fn check_punch_rules(before: State, after: State, message: Message?, edit tx: saved_state.Tx) {
  kept_fixed =
    tx.keeps_rule("a punch is never changed or removed", are_punches_fixed(before, after))
  proved require kept_fixed

  kept_strays =
    tx.keeps_rule("no punch is added to a closed period", are_strays_aside(before, after))
  proved require kept_strays

  // This goes by an index on disk, so it can't be proved.
  tx.guard_rule(
    "a punch that another clock has delivered is kept aside",
    are_duplicates_aside(before, after),
  )

  kept_as_sent = tx.keeps_rule(
    "a punch is saved only as its own clock sent it",
    are_punches_as_sent(before, after, message),
  )
  proved require kept_as_sent
}

fn are_punches_fixed(before: State, after: State) -> Bool {
  after.punches.all_changes(before.punches, (_, old_punch, punch) => {
    was = old_punch else return true
    punch is some(kept) and is_same_punch(was, kept)
  })
}

// They differ in nothing but their records of settling, which have rules of their own.
fn is_same_punch(was: SavedPunch, punch: SavedPunch) -> Bool {
  aside = punch.aside else return punch == was
  as_it_was = Aside { ..aside, settled: was.aside?.settled, taken_back: was.aside?.taken_back }
  was == SavedPunch { ..punch, aside: as_it_was }
}

fn are_strays_aside(before: State, after: State) -> Bool {
  after.punches.all_changes(before.punches, (_, _, punch) => {
    not (punch is some(added)
      and added.aside is none
      and before.closed_through is some(cutoff)
      and added.at <= cutoff)
  })
}

// A punch goes toward a period only if all those like it came from its own clock. That's so if none
// are left once the clock's own are subtracted. Counting needn't read the punches, of which there
// may be millions, and it can't share a mistake with the search in `is_duplicate`.
fn are_duplicates_aside(before: State, after: State) -> Bool {
  after.punches.all_changes(before.punches, (id, _, row) => {
    punch = row else return true
    if punch.aside is not none { return true }
    alike = before.punches.all_by(it => it.event).under(punch.event()).count()
    if alike == 0 { return true }

    // The index has the clock's own in two groups, and the payable ones are usually all of them.
    rest = alike - before.count_own(id.0, event_key(punch, is_payable: true))
    rest == 0 or rest == before.count_own(id.0, event_key(punch, is_payable: false))
  })
}

fn State.count_own(self, name: ClockName, key: EventKey) -> Size {
  @punches.all_with_key(it => it.event, key).under(name).count()
}

fn are_punches_as_sent(before: State, after: State, message: Message?) -> Bool {
  after.punches.all_changes(before.punches, (id, old_row, row) => {
    if old_row is not none { return true }
    row is some(saved)
      and before.request_by(id.0, message) is some(:upload(upload))
      and upload.punches.any(punch => punch.number == id.1 and is_as_sent(saved, punch))
  })
}
