// Steps that many scenario tests begin with.
import /src/main { with_server }
import ./replies { acknowledged, has_type, welcome }
import ./requests { close_period, confirm, register, sign_in_clock, upload }
import ./samples { apr, by_ann, by_bo, february_punch, jan }

// Registers a clock, signs it in on a connection with its own name, and returns its token.
pub fn add_clock(clock: Str) -> Text {
  token = register(clock)
  expect sign_in_clock(clock, clock, token) == welcome
  token
}

pub fn confirm_and_close(clock: Str, cutoff: Str, last_number: Int) {
  expect has_type(confirm(clock, cutoff, last_number), "confirmed")
  expect has_type(close_period(cutoff), "closed")
}

// The gate has confirmed through April 1, and January has closed empty. The scenario gets the
// gate's token.
pub fn after_january(scenario: fn(Str)) {
  with_server(() => {
    token = add_clock("gate")
    expect has_type(confirm("gate", apr(1), 0), "confirmed")
    expect has_type(close_period(jan(31)), "closed")
    scenario(token)
  })
}

// After January, the gate's punches 1 and 2 are kept aside at 1 and 2, and its 3 waits for
// February.
pub fn with_two_strays(scenario: fn(Str)) {
  after_january(token => {
    expect upload("gate", [by_ann(1), by_bo(2), february_punch(3)]) == acknowledged([1, 2, 3])
    scenario(token)
  })
}
