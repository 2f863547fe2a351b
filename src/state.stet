// The saved data, and the changes to its clocks. The parts have the rest.
part store_rules
part rules/period_rules
part rules/clock_rules
part rules/punch_rules
part rules/settlement_rules
part validity
part uploads
part duplicates
part periods
part placement
part settling
part fetching
part paging_proof
part privacy_proof
part retry_proof

import server/saved_state
import server/store
import ./callers { Cause, Credentials, Message }
import ./clocks { ClockName, ConfirmOutcome, Retirement, TimeClock }
import ./numbers { LastNumber, max_number, Number, Received }
import ./protocol {
  ClockRequest, ClockStatus, Confirmation, FetchedPunch, Position, Settle, Unsettle,
}
import ./punches { Action, Aside, Kind, Punch, Settlement, TakeBack, Worker }
import ./refusal { AsidePosition, Holdout, Holdouts, LastCutoff, PunchNumber, Refusal, ServerTime }
import ./remarks { Remark }
import ./tokens { TokenHash }

const max_clocks = 10_000

pub type PunchId = (ClockName, Number)

// The clock and the number are in the row's key.
pub data SavedPunch { worker: Worker, kind: Kind, at: Moment, aside: Aside? }

pub fn SavedPunch.settlement(self) -> read Settlement? { @aside?.settled }

pub fn SavedPunch.matches(self, punch: Punch) -> Bool {
  @worker == punch.worker and @kind == punch.kind and @at == punch.at
}

// A closed period, which is saved under its cutoff. It runs from just after the previous cutoff, or
// from the beginning of time, up to and including its own.
pub data Period {
  after: Moment?,
  closed_by: Text,
  closed_at: Moment,

  // The absent clocks: those that would have held the period up if they hadn't been retired, apart
  // from any that were retired before it began.
  closed_without: List<ClockName>,

  // How many punches were unsettled when it closed. It's 0 if these weren't counted yet.
  unsettled: Size = 0,
}

pub type State {
  pub readonly clocks: store.Table<ClockName, TimeClock> = store.Table(),
  punches: store.Table<PunchId, SavedPunch, store.OnDisk, PunchIndexes> = store.Table(),
  pub readonly periods: store.Table<Moment, Period> = store.Table(),
  closed_through: Moment? = none,  // the last period's cutoff
  aside_count: Int = 0,
  pub cause: Cause = Cause.new(),  // Each change sets this first. It isn't saved.
}

pub State is store.Tables

pub const database = saved_state.Database<State>.new()

// ## Clocks

// The caller has the current token of the clock that it names.
spec fn State.admits(self, caller: Credentials) -> Bool {
  @clocks.row(caller.clock) is some(clock) and clock.token_hash == caller.token_hash
}

// Every request by a clock begins here, since its token may be replaced while it's connected.
pub fn State.clock_of(self, caller: Credentials) -> TimeClock {
  claim if @admits(caller) {
    succeeds and identical(@clocks.row(caller.clock), some(result))
  } else {
    fails Refusal(:bad_token)
  }

  clock = @clocks.get(caller.clock) else fail Refusal.bad_token
  if not tokens.are_same(clock.token_hash, caller.token_hash) { fail Refusal.bad_token }
  clock
}

// To go through the clocks, list their names and read each with this. With their gaps, copies of
// them all would take more memory than a connection may use.
fn State.registered_clock(self, name: ClockName) -> TimeClock {
  claim identical(@clocks.row(name), some(result))

  @clocks.get(name) else panic("the name came from the table")
}

pub fn State.status_for(self, caller: Credentials) -> ClockStatus {
  ClockStatus.of(caller.clock, @clock_of(caller))
}

pub fn State.register(edit self, name: ClockName, token_hash: TokenHash) {
  if @clocks.has(name) { fail Refusal.name_taken }
  if @clocks.size() >= max_clocks { fail Refusal.too_many_clocks }
  @clocks.insert(name, TimeClock(token_hash))
}

pub fn State.replace_token(edit self, name: ClockName, token_hash: TokenHash) {
  var clock = @clocks.get(name) else fail Refusal.unknown_clock
  clock.token_hash = token_hash
  @clocks.put(name, clock)
}

pub fn State.retire(edit self, name: ClockName, retirement: Retirement) -> TimeClock {
  var clock = @clocks.get(name) else fail Refusal.unknown_clock
  clock.retire(retirement)
  @clocks.put(name, clock)
  clock
}

pub fn State.end_conflict(edit self, name: ClockName, number: Number) -> TimeClock {
  var clock = @clocks.get(name) else fail Refusal.unknown_clock
  clock.end_conflict(number)
  @clocks.put(name, clock)
  clock
}

pub fn State.confirm(
  edit self,
  caller: Credentials,
  through: Moment,
  last_number: LastNumber,
  now: Moment,
) -> ConfirmOutcome {
  // A clock that tells of a punch that hasn't arrived holds up every period, whatever it had
  // confirmed before. A change that fails saves nothing, so this one mustn't.
  claim if (old self).admits(caller)
      and (old @clocks).row(caller.clock) is some(sender)
      and sender.retired is none
      and through <= now
      and sender.conflict is none
      and not sender.received.has_all_through(last_number) {
    succeeds
      and result is :missing(_)
      and every cutoff: Moment { @is_held_up_by(caller.clock, cutoff) }
  }

  claim if succeeds {
    (old @clocks).row(caller.clock) is some(sender)
      and @clocks.row(caller.clock) is some(heard)
      and heard.cited == sender.cited_after(through, last_number)
  }

  var clock = @clock_of(caller)
  outcome = clock.confirm(through, last_number, now)
  @clocks.put(caller.clock, clock)
  outcome
}
