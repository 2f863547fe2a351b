// The saved data, and the rules that every change to it has to follow.
import server/saved_state
import server/store
import ./clocks { ClockName, TimeClock }
import ./refusal { Refusal }
import ./tokens { TokenHash }

const max_clocks = 10_000

pub type State { pub readonly clocks: store.Table<ClockName, TimeClock> = store.Table() }

pub State is store.Tables

pub const database = saved_state.Database<State>.new()

pub State is saved_state.Stored {
  // This runs after every change, and nothing is saved if a rule is broken.
  fn rules(before: State, after: State, edit tx: saved_state.Tx) {
    clocks_stay = after.clocks.all_changes(before.clocks, (_, _, clock) => clock is not none)
    tx.guard_rule("a clock is never forgotten", clocks_stay)
  }
}

// ## Clocks

pub fn State.register(edit self, name: ClockName, token_hash: TokenHash) {
  if @clocks.has(name) { fail Refusal.name_taken }
  if @clocks.size() >= max_clocks { fail Refusal.too_many_clocks }
  @clocks.insert(name, TimeClock(token_hash))
}
