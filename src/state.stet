// The saved data, and the rules that every change to it has to follow.
import server/saved_state
import server/store
import ./clocks { ClockName, TimeClock }
import ./numbers { LastNumber, Number }
import ./punches { Punch, SavedPunch }
import ./refusal { PunchNumber, Refusal }
import ./tokens { TokenHash }

const max_clocks = 10_000

pub type PunchId = (ClockName, Number)

pub type State {
  pub readonly clocks: store.Table<ClockName, TimeClock> = store.Table(),
  punches: store.Table<PunchId, SavedPunch, store.OnDisk> = store.Table(),
}

pub State is store.Tables

pub const database = saved_state.Database<State>.new()

pub State is saved_state.Stored {
  // This runs after every change, and nothing is saved if a rule is broken.
  fn rules(before: State, after: State, edit tx: saved_state.Tx) {
    clocks_stay = after.clocks.all_changes(before.clocks, (_, _, clock) => clock is not none)
    tx.guard_rule("a clock is never forgotten", clocks_stay)

    only_the_past = after.clocks.all_changes(before.clocks, (_, old_clock, clock) => {
      through = clock?.confirmed_through
      through == old_clock?.confirmed_through or (through is some(time) and time <= tx.now)
    })

    tx.guard_rule("a clock confirms only time that has passed", only_the_past)

    punches_are_fixed = after.punches.all_old_rows(before.punches, _ => false)
    tx.guard_rule("a punch is never changed or removed", punches_are_fixed)
  }
}

// ## Clocks

// What a clock signed in with.
pub data Credentials { clock: ClockName, token_hash: TokenHash }

// Every request by a clock begins here, since its token may be replaced while it's connected.
pub fn State.clock_of(self, caller: Credentials) -> TimeClock {
  clock = @clocks.get(caller.clock) else fail Refusal.bad_token
  if not tokens.are_same(clock.token_hash, caller.token_hash) { fail Refusal.bad_token }
  clock
}

pub fn State.register(edit self, name: ClockName, token_hash: TokenHash) {
  if @clocks.has(name) { fail Refusal.name_taken }
  if @clocks.size() >= max_clocks { fail Refusal.too_many_clocks }
  @clocks.insert(name, TimeClock(token_hash))
}

pub fn State.replace_token(edit self, name: ClockName, token_hash: TokenHash) {
  var clock = @clocks.get(name) else fail Refusal.unknown_clock
  clock.token_hash = token_hash
  @clocks.put(name, clock)
}

pub fn State.confirm(
  edit self,
  caller: Credentials,
  through: Moment,
  last_number: LastNumber,
  now: Moment,
) {
  var clock = @clock_of(caller)
  clock.confirm(through, last_number, now)
  @clocks.put(caller.clock, clock)
}

// ## Punches

// Saves those of the punches that are new. If it fails, the change has to be discarded.
pub fn State.upload(edit self, caller: Credentials, batch: [Punch]) {
  var clock = @clock_of(caller)
  for punch in batch {
    @save_punch(caller.clock, punch)
    clock.receive(punch.number)
  }

  @clocks.put(caller.clock, clock)
}

fn State.save_punch(edit self, name: ClockName, punch: Punch) {
  if @punches.get((name, punch.number)) is some(saved) {
    if not saved.matches(punch) { fail Refusal.conflict(PunchNumber { number: punch.number }) }
    return
  }

  @punches.insert((name, punch.number), SavedPunch {
    worker: punch.worker,
    kind: punch.kind,
    at: punch.at,
  })
}
