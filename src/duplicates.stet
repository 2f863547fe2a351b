// Finds a punch that another clock has already delivered, as when a device that missed an
// acknowledgment is registered again under a new name.
//
// Punches with the same event are *like* each other. A like punch from another clock is a *copy*,
// and a punch is a *duplicate* if a copy was already saved when it arrived.
part of state

// What a punch records, whichever clock sends it and under whatever number. The last part is the
// kind's name.
pub type Event = (Moment, Worker, Text)

pub fn SavedPunch.event(self) -> Event { (@at, @worker, @kind.name) }

// The parts of its `Event`, and then whether it's payable. So the index has like punches in two
// groups, each in order of clock, and a carry can search just the payable one.
pub type EventKey = (Moment, Worker, Text, Bool)

fn event_key(punch: SavedPunch, is_payable: Bool) -> EventKey {
  (at, worker, kind) = punch.event()
  (at, worker, kind, is_payable)
}

// A punch with the same worker, kind and instant is saved from a clock of another name.
spec fn State.has_other_copy(self, name: ClockName, punch: SavedPunch) -> Bool {
  any id: PunchId {
    id.0 != name
      and @punches.row(id) is some(other)
      and other.worker == punch.worker
      and other.kind == punch.kind
      and other.at == punch.at
  }
}

fn State.is_duplicate(self, name: ClockName, punch: SavedPunch) -> Bool {
  // A proof doesn't know which rows an index on disk gives, so the converse is only tested.
  claim if result { @has_other_copy(name, punch) }

  // One lookup is enough for nearly every punch, since it finds no like punch or else a copy. The
  // events are compared again for the proof.
  alike = @punches.all_by(it => it.event).under(punch.event())
  [(id, first)] = alike.limit(1).to_list() else return false
  if id.0 != name and first.event() == punch.event() { return true }

  // The first was the clock's own, so a copy may still be in either group. Those that aren't
  // payable come first, so there are none of them if that one is payable.
  @finds_other_copy(name, punch, is_payable: true)
    or (not first.is_payable() and @finds_other_copy(name, punch, is_payable: false))
}

// Looks among the punches that are payable, or among those that aren't.
fn State.finds_other_copy(self, name: ClockName, punch: SavedPunch, is_payable: Bool) -> Bool {
  claim if result { @has_other_copy(name, punch) }

  // The clock may have millions of like punches of its own, but the index keeps those together. So
  // if there's a copy, one is first in the group or comes straight after them.
  key = event_key(punch, is_payable)
  [first] = @punches.all_with_key(it => it.event, key).limit(1).to_list() else return false
  next = @punches.all_with_key(it => it.event, key).after(name).limit(1).to_list()
  ([first] + next).any(((id, other)) => id.0 != name and other.event() == punch.event())
}
