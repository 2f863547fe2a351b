// Settles the punches that were kept aside, and takes settlements back.
part of state

// The rows are the saved punches at these positions, in order, and each is settled this way.
spec fn State.has_settled(self, positions: [Position], action: Action, rows: [PunchRow]) -> Bool {
  rows.size == positions.size and every i, (id, punch) in rows {
    @punches.row(id) == punch
      and punch.aside?.position == positions[i]
      and punch.aside?.settled?.action == action
  }
}

// Nothing has changed since `earlier`, but that unsettled punches at these positions have been
// given this settlement, as their first or as their second.
spec fn State.only_settles(
  self,
  earlier: State,
  positions: [Position],
  settlement: Settlement,
  is_second: Bool,
) -> Bool {
  every id: PunchId {
    @punches.row(id) == earlier.punches.row(id)
      or (earlier.punches.row(id) is some(was)
        and was.aside is some(aside)
        and aside.settled is none
        and (aside.taken_back is not none) == is_second
        and (any position in positions { position == aside.position })
        and @punches.row(id) == SavedPunch { ..was, aside: Aside { ..aside, settled: settlement } }
        and if settlement.action is :carry {
          aside.reason is not :duplicate and was.at <= settlement.at
        })
  }
}

// Returns the punches as they are afterward, in the order asked. If it fails, the change has to be
// discarded.
pub fn State.settle(edit self, request: Settle, clerk: Str, now: Moment) -> List<PunchRow> {
  claim if succeeds { @has_settled(request.positions, request.action, result) }
  claim if succeeds {
    record = Settlement {
      action: request.action,
      by: clerk,
      at: now,
      note: request.note,
      closed_through: @closed_through,
    }

    @only_settles(old self, request.positions, record, request.second)
  }

  claim if succeeds and (old self).is_valid() { @is_valid() and @keeps_lists_of(old self) }

  settlement = Settlement {
    action: request.action,
    by: clerk,
    at: now,
    note: request.note,
    closed_through: @closed_through,
  }

  var settled = List<PunchRow>()
  for position in request.positions {
    invariant @only_settles(old self, request.positions, settlement, request.second)

    settled.push(@settle_one(position, settlement, request.second))
  }

  settled
}

fn State.settle_one(
  edit self,
  position: Position,
  settlement: Settlement,
  is_second: Bool,
) -> PunchRow {
  claim if succeeds { @has_settled([position], settlement.action, [result]) }
  claim @only_settles(old self, [position], settlement, is_second)

  // It's refused for just the first reason that applies. That a copy is always found isn't proved.
  claim if position > old @aside_count {
    fails Refusal(:unknown_position(refusal)) and refusal.position == position
  }

  claim if (old self).has_numbered_aside() {
    every id: PunchId {
      if (old @punches).row(id) is some(punch)
          and punch.aside is some(aside)
          and aside.position == position {
        is_new_carry = aside.settled is none and settlement.action is :carry
        if aside.settled is some(first) and first.action != settlement.action {
          fails Refusal(:already_settled(refusal)) and refusal.position == position
        } else if aside.settled is none and (aside.taken_back is not none) != is_second {
          fails Refusal(:stale(refusal)) and refusal.position == position
        } else if fails Refusal(:duplicate(refusal)) {
          refusal.position == position
            and is_new_carry
            and (aside.reason is :duplicate or (old self).has_other_copy(id.0, punch))
        } else if is_new_carry and punch.at > settlement.at {
          aside.reason is not :duplicate
            and fails Refusal(:future_date(refusal))
            and refusal.position == position
        } else {
          succeeds
        }
      }
    }
  }

  refused = AsidePosition { position }
  if position > @aside_count { fail Refusal.unknown_position(refused) }
  (id, punch, aside) = @kept_aside_at(position)

  // The first record stays, so a clerk who got no reply can just ask again.
  if aside.settled is some(first) {
    if first.action != settlement.action { fail Refusal.already_settled(refused) }
    return (id, punch)
  }

  // If another clerk has taken that record back, asking again mustn't make the final one.
  if is_second != (aside.taken_back is not none) { fail Refusal.stale(refused) }

  if settlement.action is :carry {
    // A build that didn't look for duplicates may have saved two copies without marking either.
    if aside.reason is :duplicate or @finds_other_copy(id.0, punch, is_payable: true) {
      fail Refusal.duplicate(refused)
    }

    if punch.at > settlement.at { fail Refusal.future_date(refused) }
  }

  settled = SavedPunch { ..punch, aside: Aside { ..aside, settled: settlement } }
  @punches.put(id, settled)
  (id, settled)
}

// The rows are the saved punches at these positions, in order, and none is settled.
spec fn State.has_unsettled(self, positions: [Position], rows: [PunchRow]) -> Bool {
  rows.size == positions.size and every i, (id, punch) in rows {
    @punches.row(id) == punch
      and punch.aside?.position == positions[i]
      and punch.aside?.settled is none
  }
}

// Nothing has changed since `earlier`, but that first settlements at these positions have been
// taken back, with this record.
spec fn State.only_takes_back(
  self,
  earlier: State,
  positions: [Position],
  clerk: Str,
  now: Moment,
  note: Remark,
) -> Bool {
  every id: PunchId {
    @punches.row(id) == earlier.punches.row(id)
      or (earlier.punches.row(id) is some(punch)
        and punch.aside is some(aside)
        and aside.settled is some(was)
        and aside.taken_back is none
        and (any position in positions { position == aside.position })
        and @punches.row(id) == SavedPunch {
          ..punch,
          aside: Aside {
            ..aside,
            settled: none,
            taken_back: TakeBack { by: clerk, at: now, note, was },
          },
        })
  }
}

// Returns the punches as they are afterward, in the order asked. If it fails, the change has to be
// discarded.
pub fn State.unsettle(edit self, request: Unsettle, clerk: Str, now: Moment) -> List<PunchRow> {
  claim if succeeds { @has_unsettled(request.positions, result) }
  claim if succeeds {
    @only_takes_back(old self, request.positions, clerk, now, request.note)
  }

  claim if succeeds and (old self).is_valid() { @is_valid() and @keeps_lists_of(old self) }

  var unsettled = List<PunchRow>()
  for position in request.positions {
    invariant @only_takes_back(old self, request.positions, clerk, now, request.note)
    invariant if (old self).is_valid() { @keeps_lists_of(old self) }

    unsettled.push(@unsettle_one(position, clerk, now, request.note))
  }

  unsettled
}

fn State.unsettle_one(
  edit self,
  position: Position,
  clerk: Str,
  now: Moment,
  note: Remark,
) -> PunchRow {
  claim if succeeds { @has_unsettled([position], [result]) }
  claim @only_takes_back(old self, [position], clerk, now, note)
  claim if @has_periods_end_to_end() { @keeps_lists_of(old self) }

  claim if position > old @aside_count {
    fails Refusal(:unknown_position(refusal)) and refusal.position == position
  }

  // A settlement is final just if it's the punch's second, or a closed period has the punch.
  claim if (old self).has_numbered_aside() and @has_periods_end_to_end() {
    every id: PunchId {
      if (old @punches).row(id)?.aside is some(aside) and aside.position == position {
        is_second = aside.settled is not none and aside.taken_back is not none
        if is_second or (any cutoff: Moment { (old self).is_in_period(id, cutoff) }) {
          fails Refusal(:final(refusal)) and refusal.position == position
        } else {
          succeeds
        }
      }
    }
  }

  refused = AsidePosition { position }
  if position > @aside_count { fail Refusal.unknown_position(refused) }
  (id, punch, aside) = @kept_aside_at(position)
  was = aside.settled else return (id, punch)
  if aside.taken_back is not none { fail Refusal.final(refused) }

  // A closed period never changes, and payroll may have paid its punches.
  if @carried_into(punch) is not none { fail Refusal.final(refused) }

  taken_back = TakeBack { by: clerk, at: now, note, was }
  unsettled = SavedPunch { ..punch, aside: Aside { ..aside, settled: none, taken_back } }
  @punches.put(id, unsettled)
  (id, unsettled)
}

fn State.kept_aside_at(self, position: Position) -> (PunchId, SavedPunch, Aside) {
  [(id, punch)] = @aside_punches(position - 1, 1) else panic("the list reaches this position")
  (id, punch, punch.aside else panic("it came from the list"))
}
