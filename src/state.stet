// The saved data, and the rules that every change to it has to follow.
import server/saved_state
import server/store
import ./clocks { ClockName, TimeClock }
import ./refusal { Refusal }
import ./tokens { TokenHash }

const max_clocks = 10_000

pub type State { pub readonly clocks: store.Table<ClockName, TimeClock> = store.Table() }

pub State is store.Tables

pub const database = saved_state.Database<State>.new()

pub State is saved_state.Stored {
  // This runs after every change, and nothing is saved if a rule is broken.
  fn rules(before: State, after: State, edit tx: saved_state.Tx) {
    clocks_stay = after.clocks.all_changes(before.clocks, (_, _, clock) => clock is not none)
    tx.guard_rule("a clock is never forgotten", clocks_stay)
  }
}

// ## Clocks

// What a clock signed in with.
pub data Credentials { clock: ClockName, token_hash: TokenHash }

// Every request by a clock begins here, since its token may be replaced while it's connected.
pub fn State.clock_of(self, caller: Credentials) -> TimeClock {
  clock = @clocks.get(caller.clock) else fail Refusal.bad_token
  if not tokens.are_same(clock.token_hash, caller.token_hash) { fail Refusal.bad_token }
  clock
}

pub fn State.register(edit self, name: ClockName, token_hash: TokenHash) {
  if @clocks.has(name) { fail Refusal.name_taken }
  if @clocks.size() >= max_clocks { fail Refusal.too_many_clocks }
  @clocks.insert(name, TimeClock(token_hash))
}

pub fn State.replace_token(edit self, name: ClockName, token_hash: TokenHash) {
  var clock = @clocks.get(name) else fail Refusal.unknown_clock
  clock.token_hash = token_hash
  @clocks.put(name, clock)
}
