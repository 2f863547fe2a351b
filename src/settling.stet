// Settles the punches that were kept aside.
part of state

// Returns the punches as they are afterward, in the order asked. If it fails, the change has to be
// discarded.
pub fn State.settle(edit self, request: Settle, clerk: Str, now: Moment) -> List<PunchRow> {
  settlement = Settlement {
    action: request.action,
    by: clerk,
    at: now,
    note: request.note,
    closed_through: @closed_through,
  }

  var settled = List<PunchRow>()
  for position in request.positions { settled.push(@settle_one(position, settlement)) }
  settled
}

fn State.settle_one(edit self, position: Position, settlement: Settlement) -> PunchRow {
  refused = AsidePosition { position }
  if position > @aside_count { fail Refusal.unknown_position(refused) }
  (id, punch, aside) = @kept_aside_at(position)

  // The first record stays, so a clerk who got no reply can just ask again.
  if aside.settled is some(first) {
    if first.action != settlement.action { fail Refusal.already_settled(refused) }
    return (id, punch)
  }

  if settlement.action is :carry {
    // A build that didn't look for duplicates may have saved a twin without marking either.
    if aside.reason is :duplicate or @finds_twin(id.0, punch, is_payable: true) {
      fail Refusal.duplicate(refused)
    }

    if punch.at > settlement.at { fail Refusal.future_date(refused) }
  }

  settled = SavedPunch { ..punch, aside: Aside { ..aside, settled: settlement } }
  @punches.put(id, settled)
  (id, settled)
}

fn State.kept_aside_at(self, position: Position) -> (PunchId, SavedPunch, Aside) {
  [(id, punch)] = @aside_punches(position - 1, 1) else panic("the list reaches this position")
  (id, punch, punch.aside else panic("it came from the list"))
}

// The cutoff of the period that the punch was carried into, once that has closed.
pub fn State.carried_into(self, punch: SavedPunch) -> Moment? {
  settlement = try punch.settlement()
  if settlement.action is not :carry { return none }
  @periods.all().after(settlement.closed_through).from(punch.at).limit(1).keys().first()
}
