// Proves that a clock's status gives nothing away. Nothing calls this code.
part of state

type StatusOutcome = replied(ClockStatus) | refused(Refusal)

fn State.status_outcome(self, caller: Credentials) -> StatusOutcome {
  :replied(@status_for(caller) catch refusal { return :refused(refusal) })
}

// Whatever becomes of a clock, even if it's added or removed, a caller who doesn't have its token
// gets the same status or refusal. A clock's sign-in makes the same check, by `clock_of`.
pub fn hides_other_clocks(
  edit state: State,
  caller: Credentials,
  name: ClockName,
  other: TimeClock?,
) -> Bool fails nothing {
  claim result

  has_token = name == caller.clock
    and (state.clocks.get(name)?.token_hash == caller.token_hash
      or other?.token_hash == caller.token_hash)
  if has_token { return true }

  before = state.status_outcome(caller)
  if other is some(clock) { state.clocks.put(name, clock) } else { state.clocks.remove(name) }
  before == state.status_outcome(caller)
}

// A status doesn't depend on the clock's token.
pub fn hides_token(name: ClockName, clock: TimeClock, other_hash: TokenHash) -> Bool fails nothing {
  claim result

  var other = copy clock
  other.token_hash = other_hash
  ClockStatus.of(name, clock) == ClockStatus.of(name, other)
}
