// Saves the punches that a clock uploads.
part of state

// The punch is saved under its clock and its number, just as it was sent.
pub spec fn State.holds(self, name: ClockName, punch: Punch) -> Bool {
  @punches.row((name, punch.number)) is some(saved)
    and saved.worker == punch.worker
    and saved.kind == punch.kind
    and saved.at == punch.at
}

// No punch has changed since `earlier`, and no new one has gone into a closed period.
spec fn State.only_adds_to(self, earlier: State) -> Bool {
  every id: PunchId {
    if earlier.punches.row(id) is some(saved) {
      @punches.row(id) == saved
    } else if @punches.row(id) is some(added) and earlier.closed_through is some(cutoff) {
      added.at > cutoff or added.aside is not none
    } else {
      true
    }
  }
}

// No punch that's new since `earlier`, and came in time for its period, has been kept from it,
// unless another clock has delivered it.
spec fn State.keeps_none_aside_needlessly_since(self, earlier: State, now: Moment) -> Bool {
  every id: PunchId {
    if earlier.punches.row(id) is none
        and @punches.row(id) is some(added)
        and added.aside is not none {
      added.at > now
        or (earlier.closed_through is some(cutoff) and added.at <= cutoff)
        or @has_other_copy(id.0, added)
    }
  }
}

// Every punch that's new since `earlier` is one of the batch, and is saved under this clock's name.
spec fn State.adds_nothing_but(self, earlier: State, name: ClockName, batch: [Punch]) -> Bool {
  every id: PunchId {
    if earlier.punches.row(id) is none and @punches.row(id) is not none {
      id.0 == name and any punch in batch { punch.number == id.1 and @holds(name, punch) }
    }
  }
}

// A different punch is saved under this one's number.
spec fn State.disputes(self, name: ClockName, punch: Punch) -> Bool {
  @punches.row((name, punch.number)) is not none and not @holds(name, punch)
}

// The clock has no conflict, and the batch contradicts neither itself nor a saved punch.
spec fn State.is_clear_of_conflict(self, name: ClockName, batch: [Punch]) -> Bool {
  @clocks.row(name)?.conflict is none
    and agrees_with_itself(batch)
    and every punch in batch { not @disputes(name, punch) }
}

spec fn agrees_with_itself(batch: [Punch]) -> Bool {
  every a in batch {
    every b in batch { a.number != b.number or a == b }
  }
}

// The batch has this punch, and a different one is saved under its number or comes before it there.
spec fn State.is_second_punch(self, name: ClockName, punch: Punch, batch: [Punch]) -> Bool {
  (batch.has(punch) and @disputes(name, punch)) or follows_another(punch, batch)
}

spec fn follows_another(punch: Punch, batch: [Punch]) -> Bool {
  any j in 0..batch.size {
    batch[j] == punch and any i in 0..j { batch[i].number == punch.number and batch[i] != punch }
  }
}

spec fn has_arrived(number: Int, received: Received, batch: [Punch]) -> Bool {
  1 <= number <= max_number
    and (received.has(number) or any punch in batch { punch.number == number })
}

// How many runs of numbers a clock will have skipped, once this batch is saved.
spec fn skipped_runs_after(received: Received, batch: [Punch]) -> Int {
  range_list(1, max_number).count(n => {
    not has_arrived(n, received, batch) and has_arrived(n + 1, received, batch)
  })
}

// `conflict` has the number that began the clock's conflict. That refusal is a result and not a
// failure, because the clock's record of it has to be saved.
pub type UploadOutcome = saved | conflict(Number)

// Saves those of the punches that are new, or none of them if the clock has a conflict. If it
// fails, the change has to be discarded.
pub fn State.upload(edit self, caller: Credentials, batch: [Punch], now: Moment) -> UploadOutcome {
  claim if succeeds and result is :saved {
    every punch in batch { @holds(caller.clock, punch) }
  }

  // With the right token and no conflict, only the quota of gaps keeps it out.
  claim if (old self).is_valid() {
    (succeeds and result is :saved)
      == ((old @clocks).row(caller.clock) is some(sender)
        and (old self).admits(caller)
        and (old self).is_clear_of_conflict(caller.clock, batch)
        and skipped_runs_after(sender.received, batch) <= 1_000)
  }

  claim @only_adds_to(old self)
  claim @adds_nothing_but(old self, caller.clock, batch)
  claim if (old @clocks).row(caller.clock) is some(sender) and sender.retired is none {
    @keeps_none_aside_needlessly_since(old self, now)
  }

  // Every conflict is noticed and recorded, and nothing is saved until a clerk ends it.
  claim if (old self).admits(caller) {
    (succeeds and result is :conflict(_))
      == not (old self).is_clear_of_conflict(caller.clock, batch)
  }

  // A clock in service that has given one number to two punches holds up every period.
  claim if (old self).admits(caller)
      and (old @clocks).row(caller.clock)?.retired is none
      and not (old self).is_clear_of_conflict(caller.clock, batch) {
    succeeds and every cutoff: Moment { @is_held_up_by(caller.clock, cutoff) }
  }

  // A refusal gives the number that began the conflict.
  claim if succeeds {
    @clocks.row(caller.clock) is some(sender) and match result {
      :saved => sender.conflict is none
      :conflict(number) => {
        earlier = (old @clocks).row(caller.clock)?.conflict
        identical(@punches, old @punches)
          and sender.conflict == number
          and if earlier is not none {
            earlier == number
          } else {
            sender.disputed is some(punch)
              and punch.number == number
              and (old self).is_second_punch(caller.clock, punch, batch)
          }
      }
    }
  }

  claim if succeeds and (old self).is_valid() { @is_valid() and @keeps_lists_of(old self) }

  var clock = @clock_of(caller)
  if clock.conflict is some(number) { return :conflict(number) }
  if (@first_clash_with_saved(caller.clock, batch) else first_clash_within(batch)) is some(punch) {
    clock.begin_conflict(punch)
    @clocks.put(caller.clock, clock)
    return :conflict(punch.number)
  }

  spec received_before = clock.received
  for done, punch in batch {
    invariant every earlier in batch[..done] { @holds(caller.clock, earlier) }
    invariant every other in batch { not @disputes(caller.clock, other) }
    invariant if clock.retired is none { @keeps_none_aside_needlessly_since(old self, now) }
    invariant if (old self).is_valid() {
      @has_numbered_aside() and @keeps_lists_of(old self) and @aside_count >= old @aside_count
    }

    invariant @adds_nothing_but(old self, caller.clock, batch)
    invariant if (old self).is_valid() { @is_true_record(caller.clock, clock.received) }
    invariant every n: Int {
      clock.received.has(n) == has_arrived(n, received_before, batch[..done])
    }

    @save_punch(caller.clock, punch, clock.retired is not none, now)
    clock.receive(punch.number)
  }

  prove clock.received.skipped_runs() == skipped_runs_after(received_before, batch)

  // This comes after the loop, since a later punch may fill a gap that an earlier one left.
  if clock.received.has_too_many_gaps() { fail Refusal.too_many_gaps }
  @clocks.put(caller.clock, clock)
  :saved
}

fn State.first_clash_with_saved(self, name: ClockName, batch: [Punch]) -> Punch? {
  claim if result is some(punch) {
    batch.has(punch) and @disputes(name, punch)
  } else {
    every punch in batch { not @disputes(name, punch) }
  }

  for punch in batch {
    if @punches.get((name, punch.number)) is some(saved) and not saved.matches(punch) {
      return punch
    }
  }

  none
}

// The first punch that has the number of a different one before it.
fn first_clash_within(batch: [Punch]) -> Punch? {
  claim (result is none) == agrees_with_itself(batch)
  claim if result is some(punch) { follows_another(punch, batch) }

  for done, punch in batch {
    if batch[..done].any(earlier => earlier.number == punch.number and earlier != punch) {
      return punch
    }
  }

  none
}

fn State.save_punch(edit self, name: ClockName, punch: Punch, is_retired: Bool, now: Moment) {
  proved require not @disputes(name, punch)
  claim @holds(name, punch)
  claim if not is_retired { @keeps_none_aside_needlessly_since(old self, now) }
  claim @only_adds_to(old self)
  claim @punches.differs_only_at(old @punches, (name, punch.number))
  claim if (old self).has_numbered_aside() { @has_numbered_aside() }
  claim if (old self).has_periods_end_to_end() { @keeps_lists_of(old self) }
  claim @aside_count >= old @aside_count

  if @punches.has((name, punch.number)) { return }

  var new = SavedPunch { worker: punch.worker, kind: punch.kind, at: punch.at, aside: none }
  is_duplicate = @is_duplicate(name, new)
  if punches.aside_reason(punch.at, is_duplicate, is_retired, @closed_through, now)
      is some(reason) {
    @aside_count += 1
    new.aside = Aside { position: @aside_count, reason }
  }

  @punches.insert((name, punch.number), new)
}
