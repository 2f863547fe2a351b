// The saved data, and the rules that every change to it has to follow.
import server/saved_state
import server/store
import ./clocks { ClockName, Retirement, TimeClock }
import ./numbers { LastNumber, Number }
import ./punches { Aside, Punch, SavedPunch }
import ./refusal { Holdout, Holdouts, LastCutoff, PunchNumber, Refusal, ServerTime }
import ./tokens { TokenHash }

const max_clocks = 10_000

pub type PunchId = (ClockName, Number)

// A punch's place in the order that payroll reads.
pub type PayrollKey = (Moment, ClockName, Number)

pub data PunchIndexes { payroll: store.Index<PayrollKey>, aside: store.Index<Int> }

// Each punch is in just one of the two, so the clerk gets it just once.
pub PunchIndexes is store.Indexes<PunchId, SavedPunch> {
  fn add_keys(edit self, id: PunchId, punch: SavedPunch) {
    if punch.aside is some(aside) {
      @aside.add_unique(aside.position)
    } else {
      @payroll.add((punch.at, id.0, id.1))
    }
  }
}

// A closed period, which is saved under its cutoff. It runs from just after the previous cutoff, or
// from the beginning of time, up to and including its own.
pub data Period {
  after: Moment?,
  closed_by: Text,
  closed_at: Moment,

  // The clocks that would have held the period up if they hadn't been retired, apart from those
  // that were retired before it began.
  closed_without: List<ClockName>,
}

pub type State {
  pub readonly clocks: store.Table<ClockName, TimeClock> = store.Table(),
  punches: store.Table<PunchId, SavedPunch, store.OnDisk, PunchIndexes> = store.Table(),
  pub readonly periods: store.Table<Moment, Period> = store.Table(),
  closed_through: Moment? = none,  // the last period's cutoff
  aside_count: Int = 0,
}

pub State is store.Tables

pub const database = saved_state.Database<State>.new()

pub State is saved_state.Stored {
  // This runs after every change, and nothing is saved if a rule is broken.
  fn rules(before: State, after: State, edit tx: saved_state.Tx) {
    clocks_stay = after.clocks.all_changes(before.clocks, (_, _, clock) => clock is not none)
    kept_clocks_stay = tx.keeps_rule("a clock is never forgotten", clocks_stay)
    proved require kept_clocks_stay

    only_the_past = after.clocks.all_changes(before.clocks, (_, old_clock, clock) => {
      through = clock?.confirmed_through
      through == old_clock?.confirmed_through or (through is some(time) and time <= tx.now)
    })

    kept_only_the_past = tx.keeps_rule("a clock confirms only time that has passed", only_the_past)
    proved require kept_only_the_past

    punches_are_fixed = after.punches.all_old_rows(before.punches, _ => false)
    kept_punches_are_fixed = tx.keeps_rule("a punch is never changed or removed", punches_are_fixed)
    proved require kept_punches_are_fixed

    strays_are_aside = after.punches.all_changes(before.punches, (_, _, punch) => {
      not (punch is some(added)
        and added.aside is none
        and before.closed_through is some(cutoff)
        and added.at <= cutoff)
    })

    kept_strays_are_aside = tx.keeps_rule("no punch is added to a closed period", strays_are_aside)
    proved require kept_strays_are_aside

    periods_follow_on = after.periods.all_changes(before.periods, (cutoff, old_period, period) => {
      old_period is none
        and period is some(added)
        and added.after == before.closed_through
        and after.closed_through == cutoff
    })

    kept_periods_follow_on =
      tx.keeps_rule("a period begins where the last ended, and never changes", periods_follow_on)
    proved require kept_periods_follow_on

    if after.closed_through != before.closed_through {
      kept_is_due =
        tx.keeps_rule("a period closes only when it's due", is_due_to_close(before, after, tx.now))
      proved require kept_is_due
    }

    if not tx.skips_proof {
      proved require if before.is_valid() { after.is_valid() }
    }
  }
}

// The rules above trust a clock's record of its numbers, and the last cutoff. This says that they
// can.
spec fn State.is_valid(self) -> Bool {
  @has_every_received_punch() and @has_no_period_past_last_cutoff()
}

spec fn State.has_every_received_punch(self) -> Bool {
  every name: ClockName {
    if @clocks.row(name) is some(clock) { @has_punches_of(name, clock) }
  }
}

spec fn State.has_punches_of(self, name: ClockName, clock: TimeClock) -> Bool {
  every number: Number {
    if clock.received.has(number) { @punches.row((name, number)) is not none }
  }
}

spec fn State.has_no_period_past_last_cutoff(self) -> Bool {
  every cutoff: Moment {
    if @periods.row(cutoff) is not none { @closed_through is some(last) and cutoff <= last }
  }
}

pub proof fn new_state_is_valid() { claim State {}.is_valid() }

// This calls nothing that `close` decides by, so that one mistake can't be in both.
fn is_due_to_close(before: State, after: State, now: Moment) -> Bool {
  cutoff = after.closed_through else return false
  if before.closed_through is some(previous) and cutoff <= previous { return false }
  cutoff <= now and after.periods.has(cutoff) and after.clocks.all().values().all(clock => {
    if clock.retired is not none { return true }
    clock.confirmed_through is some(through)
      and through >= cutoff
      and clock.received.is_complete()
      and clock.conflict is none
  })
}

// ## Clocks

// What a clock signed in with.
pub data Credentials { clock: ClockName, token_hash: TokenHash }

// Every request by a clock begins here, since its token may be replaced while it's connected.
pub fn State.clock_of(self, caller: Credentials) -> TimeClock {
  clock = @clocks.get(caller.clock) else fail Refusal.bad_token
  if not tokens.are_same(clock.token_hash, caller.token_hash) { fail Refusal.bad_token }
  clock
}

pub fn State.register(edit self, name: ClockName, token_hash: TokenHash) {
  if @clocks.has(name) { fail Refusal.name_taken }
  if @clocks.size() >= max_clocks { fail Refusal.too_many_clocks }
  @clocks.insert(name, TimeClock(token_hash))
}

pub fn State.replace_token(edit self, name: ClockName, token_hash: TokenHash) {
  var clock = @clocks.get(name) else fail Refusal.unknown_clock
  clock.token_hash = token_hash
  @clocks.put(name, clock)
}

pub fn State.retire(edit self, name: ClockName, retirement: Retirement) -> TimeClock {
  var clock = @clocks.get(name) else fail Refusal.unknown_clock
  clock.retire(retirement)
  @clocks.put(name, clock)
  clock
}

pub fn State.confirm(
  edit self,
  caller: Credentials,
  through: Moment,
  last_number: LastNumber,
  now: Moment,
) {
  var clock = @clock_of(caller)
  clock.confirm(through, last_number, now)
  @clocks.put(caller.clock, clock)
}

// ## Punches

// The punch is saved under its clock and its number, just as it was sent.
spec fn State.holds(self, name: ClockName, punch: Punch) -> Bool {
  @punches.row((name, punch.number)) is some(saved)
    and saved.worker == punch.worker
    and saved.kind == punch.kind
    and saved.at == punch.at
}

// No punch has changed since `earlier`, and no new one has gone into a closed period.
spec fn State.only_adds_to(self, earlier: State) -> Bool {
  every id: PunchId {
    if earlier.punches.row(id) is some(saved) {
      @punches.row(id) == saved
    } else if @punches.row(id) is some(added) and earlier.closed_through is some(cutoff) {
      added.at > cutoff or added.aside is not none
    } else {
      true
    }
  }
}

// No punch that's new since `earlier`, and came in time for its period, has been kept from it.
spec fn State.has_filed_timely_punches_since(self, earlier: State, now: Moment) -> Bool {
  every id: PunchId {
    if earlier.punches.row(id) is none
        and @punches.row(id) is some(added)
        and added.aside is not none {
      added.at > now or (earlier.closed_through is some(cutoff) and added.at <= cutoff)
    }
  }
}

// A conflict is a result and not a failure, because the clock's record of it has to be saved.
pub type UploadOutcome = saved | conflict(Number)

// Saves those of the punches that are new, or none of them if the clock has a conflict. If it
// fails, the change has to be discarded.
pub fn State.upload(edit self, caller: Credentials, batch: [Punch], now: Moment) -> UploadOutcome {
  claim if succeeds and result is :saved {
    every punch in batch { @holds(caller.clock, punch) }
  }

  claim @only_adds_to(old self)
  claim if (old @clocks).row(caller.clock) is some(sender) and sender.retired is none {
    @has_filed_timely_punches_since(old self, now)
  }

  claim if succeeds and (old self).is_valid() { @is_valid() }

  var clock = @clock_of(caller)
  if clock.conflict is some(number) and not batch.any(punch => punch.number == number) {
    return :conflict(number)
  }

  if @first_conflict(caller.clock, batch) is some(number) {
    if clock.conflict is none { clock.conflict = number }
    @clocks.put(caller.clock, clock)
    return :conflict(number)
  }

  for done, punch in batch {
    invariant every earlier in batch[..done] { @holds(caller.clock, earlier) }
    invariant if (old self).is_valid() { @has_punches_of(caller.clock, clock) }

    @save_punch(caller.clock, punch, clock.retired is not none, now)
    clock.receive(punch.number)
  }

  clock.conflict = none
  @clocks.put(caller.clock, clock)
  :saved
}

fn State.first_conflict(self, name: ClockName, batch: [Punch]) -> Number? {
  for punch in batch {
    if @punches.get((name, punch.number)) is some(saved) and not saved.matches(punch) {
      return punch.number
    }
  }

  none
}

fn State.save_punch(edit self, name: ClockName, punch: Punch, is_retired: Bool, now: Moment) {
  claim if succeeds { @holds(name, punch) }
  claim if not is_retired { @has_filed_timely_punches_since(old self, now) }
  claim @only_adds_to(old self)

  if @punches.get((name, punch.number)) is some(saved) {
    // They can only differ if the batch has both, since `upload` has looked at the earlier ones.
    if not saved.matches(punch) { fail Refusal.conflict(PunchNumber { number: punch.number }) }
    return
  }

  var aside: Aside? = none
  if punches.aside_reason(punch.at, is_retired, @closed_through, now) is some(reason) {
    @aside_count += 1
    aside = Aside { position: @aside_count, reason }
  }

  @punches.insert((name, punch.number), SavedPunch {
    worker: punch.worker,
    kind: punch.kind,
    at: punch.at,
    aside,
  })
}

// ## Periods

spec fn State.is_held_up_by(self, name: ClockName, cutoff: Moment) -> Bool {
  @clocks.row(name) is some(clock)
    and clock.retired is none
    and not clock.has_delivered_through(cutoff)
}

// Closing a period again returns it as it was, so a clerk who got no reply can just ask again.
pub fn State.close(edit self, cutoff: Moment, clerk: Str, now: Moment) -> Period {
  spec is_next = (old @periods).row(cutoff) is none
    and cutoff <= now
    and (old @closed_through is none or old @closed_through is some(previous) and previous < cutoff)

  // The next period closes exactly when no clock holds it up, and a refusal names just those that
  // do.
  claim if is_next {
    succeeds == every name: ClockName { not (old self).is_held_up_by(name, cutoff) }
  }

  claim if is_next and fails {
    fails Refusal(:held_up(holdouts)) and every name: ClockName {
      holdouts.clocks.any(holdout => holdout.clock == name)
        == (old self).is_held_up_by(name, cutoff)
    }
  }

  if @periods.get(cutoff) is some(closed) { return closed }
  if @closed_through is some(closed_through) and cutoff <= closed_through {
    fail Refusal.already_closed(LastCutoff { closed_through })
  }

  if cutoff > now { fail Refusal.future(ServerTime { now }) }
  holdouts = @holdouts(cutoff)
  if not holdouts.is_empty() { fail Refusal.held_up(Holdouts { clocks: holdouts }) }

  period = Period {
    after: @closed_through,
    closed_by: clerk,
    closed_at: now,
    closed_without: @written_off(cutoff),
  }

  @periods.insert(cutoff, period)
  @closed_through = cutoff
  period
}

fn State.holdouts(self, cutoff: Moment) -> List<Holdout> {
  claim every name: ClockName {
    result.any(holdout => holdout.clock == name) == @is_held_up_by(name, cutoff)
  }

  @clocks.all().to_list().filter_map(((name, clock)) => {
    if clock.retired is not none { return none }
    Holdout { clock: name, reason: try clock.hold_up(cutoff) }
  })
}

fn State.written_off(self, cutoff: Moment) -> List<ClockName> {
  @clocks.all().to_list().filter_map(((name, clock)) => {
    if clock.retired is none or clock.was_retired_by(@closed_through) { return none }
    if clock.hold_up(cutoff) is none { none } else { name }
  })
}

// ## Fetching

// The next punches of the period that closed at `cutoff`, in order of time.
pub fn State.period_punches(
  self,
  cutoff: Moment,
  after: PayrollKey?,
  limit: Size,
) -> List<(PunchId, SavedPunch)> {
  period = @periods.get(cutoff) else fail Refusal.unknown_period
  in_period = @punches.all_by(it => it.payroll).after(period.after).through(cutoff)
  in_period.after(after).limit(limit).to_list()
}

// The next punches that were kept aside, in order of arrival.
pub fn State.aside_punches(self, after_position: Int, limit: Size) -> List<(PunchId, SavedPunch)> {
  @punches.all_by(it => it.aside).after(after_position).limit(limit).to_list()
}
