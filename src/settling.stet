// Settles the punches that were kept aside.
part of state

// Returns the punches as they are afterward, in the order asked. If it fails, the change has to be
// discarded.
pub fn State.settle(edit self, positions: [Position], settlement: Settlement) -> List<PunchRow> {
  var settled = List<PunchRow>()
  for position in positions { settled.push(@settle_one(position, settlement)) }
  settled
}

fn State.settle_one(edit self, position: Position, settlement: Settlement) -> PunchRow {
  if position > @aside_count { fail Refusal.unknown_position(AsidePosition { position }) }
  (id, punch, aside) = @kept_aside_at(position)

  // The first record stays, so a clerk who got no reply can just ask again.
  if aside.settled is not none { return (id, punch) }

  settled = SavedPunch { ..punch, aside: Aside { ..aside, settled: settlement } }
  @punches.put(id, settled)
  (id, settled)
}

fn State.kept_aside_at(self, position: Position) -> (PunchId, SavedPunch, Aside) {
  [(id, punch)] = @aside_punches(position - 1, 1) else panic("the list reaches this position")
  (id, punch, punch.aside else panic("it came from the list"))
}
