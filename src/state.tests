// These tests break each rule in `State.rules` on purpose, which the requests never do.

const gate = Credentials { clock: "gate", token_hash: [0; 32] }
const now = day(30)

fn day(number: Int) -> Moment { Moment.epoch() + 24h * number }

fn saved_on(number: Int) -> SavedPunch {
  SavedPunch { worker: "ann", kind: :start, at: day(number), aside: none }
}

// The rule that this edit breaks, if any. It starts with one clock, which has delivered one punch
// and confirmed day 14, and with a period closed on day 7.
fn broken_by(make_edit: fn(edit State) fails Refusal) -> Text {
  var before = State {}
  before.register("gate", gate.token_hash)
  _ = before.upload(gate, [Punch { number: 1, worker: "ann", kind: :start, at: day(1) }], now)
  before.confirm(gate, day(14), 1, now)
  _ = before.close(day(7), "pat", now)

  var after = copy before, tx = saved_state.fake_tx("", now)
  make_edit(edit after)
  saved_state.run_rules(before, after, edit tx)
  if tx.broken_rule is some(rule) { "{rule}" } else { "" }
}

// Closes a period without asking the clocks.
fn force_close(edit state: State, cutoff: Moment) {
  state.periods.put(cutoff, Period {
    after: state.closed_through,
    closed_by: "pat",
    closed_at: now,
    closed_without: [],
  })

  state.closed_through = cutoff
}

test "a clock can't be forgotten, or confirm the future" {
  expect broken_by(state => state.clocks.remove("gate")) == "a clock is never forgotten"
  expect broken_by(state => state.confirm(gate, day(30), 1, day(31))) == ""
  expect broken_by(state => state.confirm(gate, day(31), 1, day(31)))
    == "a clock confirms only time that has passed"
}

test "a punch can't be changed or removed" {
  rule = "a punch is never changed or removed"
  expect broken_by(state => state.punches.put(("gate", 1), saved_on(8))) == rule
  expect broken_by(state => state.punches.remove(("gate", 1))) == rule
}

test "a closed period can't gain a punch" {
  expect broken_by(state => state.punches.put(("gate", 2), saved_on(8))) == ""
  expect broken_by(state => state.punches.put(("gate", 2), saved_on(7)))
    == "no punch is added to a closed period"
}

test "a closed period can't be changed, removed or overlapped" {
  rule = "a period begins where the last ended, and never changes"
  expect broken_by(state => state.periods.remove(day(7))) == rule
  expect broken_by(state => force_close(edit state, day(7))) == rule
  expect broken_by(state => {
    state.closed_through = none
    force_close(edit state, day(14))
  }) == rule
}

test "a period can't be reopened, or closed early" {
  rule = "a period closes only when it's due"
  expect broken_by(state => force_close(edit state, day(14))) == ""
  expect broken_by(state => force_close(edit state, day(15))) == rule
  expect broken_by(state => force_close(edit state, day(6))) == rule
  expect broken_by(state => { state.closed_through = none }) == rule
  expect broken_by(state => {
    _ = state.upload(gate, [Punch { number: 3, worker: "ann", kind: :stop, at: day(20) }], now)
    force_close(edit state, day(14))
  }) == rule
}
