// The store's rules for settling a punch, and for taking that back.
part of state

fn check_settlement_rules(before: State, after: State, message: Message?, edit tx: saved_state.Tx) {
  kept_settlements = tx.keeps_rule(
    "only a clerk settles a punch, and only one that's unsettled",
    are_settlements_by_clerk(before, after, message, tx.now),
  )
  proved require kept_settlements

  kept_take_backs = tx.keeps_rule(
    "only a clerk takes a settlement back, once, and both records stay",
    are_take_backs_by_clerk(before, after, message, tx.now),
  )
  proved require kept_take_backs

  kept_carries = tx.keeps_rule(
    "no duplicate is carried, nor a punch whose time hasn't come",
    are_carries_allowed(before, after, tx.now),
  )
  proved require kept_carries

  // This goes by an index on disk, so it can't be proved.
  tx.guard_rule(
    "no punch is carried that another clock's copy pays",
    are_carries_paid_once(before, after),
  )
}

// An unsettled punch is settled when a clerk lists its position and says rightly whether this is
// its second settlement. The record is of that request.
fn are_settlements_by_clerk(before: State, after: State, message: Message?, now: Moment) -> Bool {
  after.punches.all_changes(before.punches, (_, old_punch, punch) => {
    if punch?.aside?.settled == old_punch?.aside?.settled { return true }
    if punch?.aside?.settled is none { return true }  // That's for `are_take_backs_by_clerk`.
    old_punch?.aside is some(aside)
      and aside.settled is none
      and message is some(:from_clerk(sent))
      and sent.request is :settle(asked)
      and asked.second == (aside.taken_back is not none)
      and asked.positions.any(position => position == aside.position)
      and punch?.aside?.settled == Settlement {
        action: asked.action,
        by: sent.clerk,
        at: now,
        note: asked.note,
        closed_through: before.closed_through,
      }
  })
}

// A punch loses its settlement, or its `taken_back` changes, only when a clerk lists its position
// and it has no such record yet. The new one is of that request, and has the whole settlement.
fn are_take_backs_by_clerk(before: State, after: State, message: Message?, now: Moment) -> Bool {
  after.punches.all_changes(before.punches, (_, old_punch, punch) => {
    loses_settlement = old_punch?.aside?.settled is not none and punch?.aside?.settled is none
    keeps_record = punch?.aside?.taken_back == old_punch?.aside?.taken_back
    if keeps_record and not loses_settlement { return true }
    old_punch?.aside is some(aside)
      and aside.settled is some(was)
      and aside.taken_back is none
      and loses_settlement
      and message is some(:from_clerk(sent))
      and sent.request is :unsettle(asked)
      and asked.positions.any(position => position == aside.position)
      and punch?.aside?.taken_back == TakeBack { by: sent.clerk, at: now, note: asked.note, was }
  })
}

fn are_carries_allowed(before: State, after: State, now: Moment) -> Bool {
  after.punches.all_changes(before.punches, (_, _, row) => {
    punch = row else return true
    aside = punch.aside else return true
    aside.settled?.action != :carry or (aside.reason is not :duplicate and punch.at <= now)
  })
}

// Once a punch is carried, all the payable ones like it are from its own clock. They're in order of
// clock, so it's enough that the first and the last are.
fn are_carries_paid_once(before: State, after: State) -> Bool {
  after.punches.all_changes(before.punches, (id, _, row) => {
    punch = row else return true
    if punch.aside?.settled?.action != :carry { return true }
    key = event_key(punch, is_payable: true)
    first = after.punches.all_with_key(it => it.event, key).limit(1).keys()
    last = after.punches.all_with_key(it => it.event, key).reversed().limit(1).keys()
    (first + last).all(other => other.0 == id.0)
  })
}
