// Most of these tests break a rule in `State.rules` on purpose, which the requests never do.
import tasks
import ./callers { from_clerk, from_clock }
import ./protocol { Close, EndConflict, NamedClock, Positions, Retire, Settle, Unsettle, Upload }
import ./punches { Action }
import ./talk

const gate = Credentials { clock: "gate", token_hash: [0; 32] }
const yard = Credentials { clock: "yard", token_hash: [1; 32] }
const now = day(30)

fn day(number: Int) -> Moment { Moment.epoch() + 24h * number }

fn punch(number: Number, on_day: Int) -> Punch {
  Punch { number, worker: "ann", kind: :start, at: day(on_day) }
}

fn saved_on(number: Int) -> SavedPunch {
  SavedPunch { worker: "ann", kind: :start, at: day(number), aside: none }
}

fn asks_to_upload(caller: Credentials, punches: [Punch]) -> Message {
  from_clock(caller, :upload(Upload { punches: punches.map(sent => protocol.NewPunch(sent)) }))
}

fn asks_to_confirm(caller: Credentials, through_day: Int, last_number: LastNumber = 1) -> Message {
  from_clock(caller, :confirm(Confirmation { through: day(through_day), last_number }))
}

fn asks_to_retire(clock: ClockName, clerk: Str = "pat") -> Message {
  from_clerk(clerk, :retire(Retire { clock, reason: "lost" }))
}

fn asks_to_close(cutoff_day: Int, clerk: Str = "pat") -> Message {
  from_clerk(clerk, :close(Close { cutoff: day(cutoff_day) }))
}

const retirement = Retirement { by: "pat", at: now, reason: "lost" }

// A period was closed on day 7. The gate has delivered one punch and confirmed day 14, and the yard
// has just been retired without a word.
fn sample_state() -> State {
  var state = State {}
  for clock in [gate, yard] { state.register(clock.clock, clock.token_hash) }
  _ = state.upload(gate, [punch(1, 1)], now)
  _ = state.confirm(gate, day(14), 1, now)
  _ = state.retire("yard", retirement)
  _ = state.close(day(7), "pat", now)
  state
}

// The rule that this edit breaks, if any, when it's made for this message.
fn State.broken_by(self, message: Message?, make_edit: fn(edit State) fails Refusal) -> Text {
  var after = copy self, tx = saved_state.fake_tx("", now)
  if message is some(cause) { after.cause.set(cause) }
  make_edit(edit after)
  saved_state.run_rules(self, after, edit tx)
  if tx.broken_rule is some(rule) { "{rule}" } else { "" }
}

fn broken_by(message: Message?, make_edit: fn(edit State) fails Refusal) -> Text {
  sample_state().broken_by(message, make_edit)
}

// Closes a period without asking the clocks.
fn force_close(edit state: State, cutoff: Moment, without: List<ClockName> = ["yard"]) {
  state.periods.put(cutoff, Period {
    after: state.closed_through,
    closed_by: "pat",
    closed_at: now,
    closed_without: without,
  })

  state.closed_through = cutoff
}

test "a clock can't be forgotten, or confirm the future" {
  expect broken_by(none, state => state.clocks.remove("gate")) == "a clock is never forgotten"
  expect broken_by(asks_to_confirm(gate, 30), state => _ = state.confirm(gate, day(30), 1, day(31)))
    == ""
  expect broken_by(asks_to_confirm(gate, 31), state => _ = state.confirm(gate, day(31), 1, day(31)))
    == "a clock confirms only time that has passed"
}

test "a punch can't be changed or removed" {
  rule = "a punch is never changed or removed"
  expect broken_by(
    asks_to_upload(gate, [punch(1, 8)]),
    state => state.punches.put(("gate", 1), saved_on(8)),
  ) == rule
  expect broken_by(none, state => state.punches.remove(("gate", 1))) == rule
}

test "a closed period can't gain a punch" {
  expect broken_by(
    asks_to_upload(gate, [punch(2, 8)]),
    state => state.punches.put(("gate", 2), saved_on(8)),
  ) == ""
  expect broken_by(
    asks_to_upload(gate, [punch(2, 7)]),
    state => state.punches.put(("gate", 2), saved_on(7)),
  ) == "no punch is added to a closed period"
}

test "a punch that another clock has delivered can't be saved for a period" {
  var before = sample_state()
  _ = before.upload(gate, [punch(2, 8)], now)
  expect before.broken_by(
    asks_to_upload(gate, [punch(3, 8)]),
    state => state.punches.put(("gate", 3), saved_on(8)),
  ) == ""
  expect before.broken_by(
    asks_to_upload(yard, [punch(1, 8)]),
    state => state.punches.put(("yard", 1), saved_on(8)),
  ) == "a punch that another clock has delivered is kept aside"
}

test "a closed period can't be changed, removed or overlapped" {
  rule = "a period begins where the last ended, and never changes"
  expect broken_by(none, state => state.periods.remove(day(7))) == rule
  expect broken_by(asks_to_close(7), state => force_close(edit state, day(7))) == rule
  expect broken_by(asks_to_close(14), state => {
    state.closed_through = none
    force_close(edit state, day(14))
  }) == rule
}

test "a period can't be reopened, or closed early" {
  rule = "a period closes only when it's due"
  expect broken_by(asks_to_close(14), state => force_close(edit state, day(14))) == ""
  expect broken_by(asks_to_close(15), state => force_close(edit state, day(15))) == rule
  expect broken_by(asks_to_close(6), state => force_close(edit state, day(6))) == rule
  expect broken_by(none, state => { state.closed_through = none }) == rule
  expect broken_by(asks_to_close(14), state => {
    _ = state.upload(gate, [punch(3, 20)], now)
    force_close(edit state, day(14))
  }) == rule

  expect broken_by(asks_to_close(14), state => {
    _ = state.confirm(gate, day(14), 2, now)
    force_close(edit state, day(14))
  }) == rule
}

test "a period names just the clocks that gave no word for it" {
  rule = "a period names the clocks that it closed without"
  wrong: List<ClockName> = each([], ["gate"], ["gate", "yard"], ["yard", "yard"], ["dock", "yard"])
  expect broken_by(asks_to_close(14), state => force_close(edit state, day(14), wrong)) == rule
}

test "a clock that was retired by the last cutoff isn't named again" {
  (retired_at, named): (Moment, List<ClockName>) = each((day(7), []), (day(7) + 1us, ["dock"]))
  var before = sample_state()
  before.register("dock", [2; 32])
  _ = before.retire("dock", Retirement { ..retirement, at: retired_at })
  expect before.broken_by(asks_to_close(14), state => {
    expect state.close(day(14), "pat", now).closed_without == named + ["yard"]
  }) == ""
}

test "a confirmed time moves only by that clock's own confirmation" {
  rule = "only a clock's own word moves its confirmed time"
  expect broken_by(asks_to_confirm(gate, 20), state => _ = state.confirm(gate, day(20), 1, now))
    == ""

  message: Message? = each(
    none,
    asks_to_close(20),
    asks_to_upload(gate, [punch(1, 1)]),
    asks_to_confirm(yard, 20),
    asks_to_confirm(Credentials { ..gate, token_hash: yard.token_hash }, 20),
    asks_to_confirm(gate, 19),
    asks_to_confirm(gate, 20, last_number: 2),
  )
  expect broken_by(message, state => _ = state.confirm(gate, day(20), 1, now)) == rule
}

test "a cited number is replaced only by that clock's own confirmation" {
  var before = sample_state()
  expect before.confirm(gate, day(14), 3, now) == :missing(2)
  expect before.broken_by(
    asks_to_confirm(gate, 14),
    state => _ = state.confirm(gate, day(14), 1, now),
  ) == ""

  message: Message? = each(
    none,
    asks_to_close(14),
    asks_to_upload(gate, [punch(1, 1)]),
    asks_to_confirm(yard, 14),
    asks_to_confirm(gate, 14, last_number: 2),
  )
  expect before.broken_by(message, state => _ = state.confirm(gate, day(14), 1, now))
    == "only a clock's own confirmation replaces the number that it cited"
}

test "a gap can't be wiped out, or its time moved, for a confirmation of another time" {
  rule = "a confirmation for an earlier time wipes out no gap"
  (gap_day, latest_day) = each((20, 20), (10, 14))  // The gate has confirmed day 14.
  var before = sample_state()
  expect before.confirm(gate, day(gap_day), 3, now) == :missing(2)
  for (asked_day, broken) in [(latest_day, ""), (latest_day - 1, rule)] {
    expect before.broken_by(
      asks_to_confirm(gate, asked_day, last_number: 2),
      state => _ = state.confirm(gate, day(latest_day), 2, now),
    ) == broken
  }

  expect before.broken_by(none, state => _ = state.confirm(gate, day(21), 3, now)) == rule
}

test "a change that names no message can't use the previous change's" {
  var before = sample_state()
  before.cause.set(asks_to_confirm(gate, 20))
  expect before.broken_by(none, state => _ = state.confirm(gate, day(20), 1, now))
    == "only a clock's own word moves its confirmed time"
}

test "a clock is retired only when a clerk asks, and for good" {
  rule = "only a clerk retires a clock, and that's final"
  expect broken_by(asks_to_retire("gate"), state => _ = state.retire("gate", retirement)) == ""
  expect broken_by(asks_to_retire("yard"), state => {
    state.clocks.put("yard", TimeClock(yard.token_hash))
  }) == rule

  expect broken_by(asks_to_retire("yard", "sam"), state => {
    state.clocks.put("yard", TimeClock(yard.token_hash))
    _ = state.retire("yard", Retirement { ..retirement, by: "sam" })
  }) == rule

  message: Message? = each(
    none,
    asks_to_close(20),
    asks_to_upload(gate, []),
    asks_to_retire("yard"),
    asks_to_retire("gate", "sam"),
  )
  expect broken_by(message, state => _ = state.retire("gate", retirement)) == rule
}

test "a clock is registered, or gets a new token, only when a clerk asks" {
  rule = "only a clerk registers a clock or replaces its token"
  (dock_by_name, gate_by_name) = (NamedClock { clock: "dock" }, NamedClock { clock: "gate" })
  expect broken_by(
    from_clerk("pat", :register(dock_by_name)),
    state => state.register("dock", [2; 32]),
  ) == ""
  expect broken_by(
    from_clerk("pat", :new_token(gate_by_name)),
    state => state.replace_token("gate", [2; 32]),
  ) == ""

  message: Message? = each(
    none,
    asks_to_upload(gate, []),
    from_clerk("pat", :register(gate_by_name)),
    from_clerk("pat", :new_token(dock_by_name)),
  )
  expect broken_by(message, state => state.register("dock", [2; 32])) == rule
  expect broken_by(message, state => state.replace_token("gate", [2; 32])) == rule
}

test "a period closes only at the cutoff that a clerk asked for" {
  message: Message? =
    each(none, asks_to_confirm(gate, 14), asks_to_close(13), asks_to_close(14, "sam"))
  expect broken_by(message, state => force_close(edit state, day(14)))
    == "only a clerk closes a period"
}

test "a punch can't be made up, altered or filed under another clock" {
  message: Message? = each(
    none,
    asks_to_close(14),
    asks_to_confirm(gate, 14),
    asks_to_upload(yard, [punch(2, 8)]),
    asks_to_upload(gate, [punch(3, 8), punch(2, 9)]),
    asks_to_upload(gate, [Punch { ..punch(2, 8), worker: "bo" }]),
    asks_to_upload(gate, [Punch { ..punch(2, 8), kind: :stop }]),
  )
  expect broken_by(message, state => _ = state.upload(gate, [punch(2, 8)], now))
    == "a punch is saved only as its own clock sent it"
}

fn mark_gate(edit state: State, disputed: Punch) {
  _ = state.clocks.update("gate", clock => clock.begin_conflict(disputed))
}

fn asks_to_end_conflict(clock: ClockName, number: Number) -> Message {
  from_clerk("pat", :end_conflict(EndConflict { clock, number }))
}

test "a conflict begins only with a second punch under a number" {
  clashing = asks_to_upload(gate, [punch(1, 2), punch(2, 1), punch(2, 2)])
  for number in [1, 2] {
    expect broken_by(clashing, state => mark_gate(edit state, punch(number, 2))) == ""
  }

  message: Message? = each(
    none,
    asks_to_upload(gate, [punch(1, 1), punch(2, 2)]),
    asks_to_upload(gate, [punch(2, 2), punch(2, 2)]),
    asks_to_upload(gate, [punch(1, 3)]),
    asks_to_upload(yard, [punch(1, 2)]),
  )
  expect broken_by(message, state => mark_gate(edit state, punch(each(1, 2), 2)))
    == "only a clock's own punch begins its conflict"
}

test "a conflict stays as it began, until a clerk ends it" {
  rule = "only a clerk ends a conflict"
  var before = sample_state()
  _ = before.upload(gate, [punch(2, 8)], now)
  mark_gate(edit before, punch(1, 2))
  clashes = [punch(1, 3), punch(2, 9)]
  for clash in clashes {
    expect before.broken_by(asks_to_upload(gate, clashes), state => mark_gate(edit state, clash))
      == rule
  }

  expect before.broken_by(
    asks_to_end_conflict("gate", 1),
    state => _ = state.end_conflict("gate", 1),
  ) == ""

  message: Message? = each(
    none,
    asks_to_close(14),
    asks_to_retire("gate"),
    asks_to_end_conflict("gate", 2),
    asks_to_end_conflict("yard", 1),
    asks_to_confirm(gate, 14, last_number: 2),
    asks_to_upload(gate, [punch(1, 1)]),
    asks_to_upload(gate, [punch(1, 2), punch(2, 8)]),
    asks_to_upload(yard, [punch(1, 1)]),
  )
  expect before.broken_by(message, state => _ = state.end_conflict("gate", 1)) == rule
}

// ## Settling

const dismissal = Settlement {
  action: :dismiss,
  by: "pat",
  at: now,
  note: "late",
  closed_through: day(7),
}

fn request_to(action: Action, positions: Positions, second: Bool = false) -> Settle {
  Settle { positions, action, note: "late", second }
}

fn asks_to_settle(
  positions: Positions,
  action: Action,
  clerk: Str = "pat",
  second: Bool = false,
) -> Message {
  from_clerk(clerk, :settle(request_to(action, positions, second)))
}

// The gate's punches 2 and 3 are kept aside, at 1 and 2.
fn state_with_strays() -> State {
  var state = sample_state()
  _ = state.upload(gate, [punch(2, 2), punch(3, 3)], now)
  state
}

// Rewrites the record of why and where the first stray is kept aside.
fn rewrite_stray(edit state: State, aside: Aside?) {
  state.punches.put(("gate", 2), SavedPunch { ..saved_on(2), aside })
}

// Carries a punch without asking whether it may be.
fn force_carry(edit state: State, id: PunchId) {
  _ = state.punches.update(id, saved => {
    if edit saved.aside is some(aside) {
      aside.settled = Settlement { ..dismissal, action: :carry }
    }
  })
}

const stray = Aside { position: 1, reason: :closed_period }

test "settling a punch can't change it, its position or its reason" {
  settled = Aside { ..stray, settled: dismissal }
  changed = each(
    saved_on(2),
    SavedPunch { ..saved_on(8), aside: settled },
    SavedPunch { ..saved_on(2), aside: Aside { ..settled, position: 3 } },
    SavedPunch { ..saved_on(2), aside: Aside { ..settled, reason: :retired_clock } },
  )
  expect state_with_strays()
      .broken_by(asks_to_settle([1], :dismiss), state => state.punches.put(("gate", 2), changed))
    == "a punch is never changed or removed"
}

test "a punch is settled only as a clerk asks" {
  rule = "only a clerk settles a punch, and only one that's unsettled"
  before = state_with_strays()
  asked = asks_to_settle([1], :dismiss)
  expect before.broken_by(asked, state => _ = state.settle(request_to(:dismiss, [1]), "pat", now))
    == ""
  for wrong in [
    Settlement { ..dismissal, at: day(29) },
    Settlement { ..dismissal, note: "other" },
    Settlement { ..dismissal, action: :carry },
    Settlement { ..dismissal, closed_through: none },
  ] {
    expect before.broken_by(asked, state => rewrite_stray(edit state, Aside {
      ..stray,
      settled: wrong,
    })) == rule
  }

  message: Message? = each(
    none,
    asks_to_close(14),
    asks_to_upload(gate, [punch(2, 2)]),
    asks_to_settle([2], :dismiss),
    asks_to_settle([1], :dismiss, "sam"),
  )
  expect before.broken_by(message, state => _ = state.settle(request_to(:dismiss, [1]), "pat", now))
    == rule
}

const take_back_rule = "only a clerk takes a settlement back, once, and both records stay"

test "a request to settle can't replace a settlement or take it back" {
  var before = state_with_strays()
  _ = before.settle(request_to(:dismiss, [1]), "pat", now)
  (settled, rule): (Settlement?, Text) = each(
    (none, take_back_rule),
    (
      Settlement { ..dismissal, by: "sam" },
      "only a clerk settles a punch, and only one that's unsettled",
    ),
  )
  expect before.broken_by(
    asks_to_settle([1], :dismiss, "sam"),
    state => rewrite_stray(edit state, Aside { ..stray, settled }),
  ) == rule
}

test "a duplicate can't be carried, nor a punch from the future" {
  (sent, is_allowed) = each(
    (punch(1, 30), true),
    (punch(1, 2), false),  // Its first copy is unsettled, so this breaks no other rule.
    (Punch { ..punch(1, 30), at: now + 1us }, false),
  )
  var before = state_with_strays()
  _ = before.upload(yard, [sent], now)
  expect before.broken_by(
    asks_to_settle([3], :carry),
    state => force_carry(edit state, ("yard", 1)),
  )
    == if is_allowed {
      ""
    } else {
      "no duplicate is carried, nor a punch whose time hasn't come"
    }
}

// A build that didn't look for duplicates kept these aside as strays, at 1 and on.
fn state_with_unmarked_copies(ids: [PunchId], on_day: Int) -> State {
  var state = sample_state()
  for id in ids {
    state.aside_count += 1
    aside = Aside { ..stray, position: state.aside_count }
    state.punches.put(id, SavedPunch { ..saved_on(on_day), aside })
  }

  state
}

test "no change can carry a punch that another clock's copy pays" {
  rule = "no punch is carried that another clock's copy pays"
  name: ClockName = each("dock", "yard")  // These sort on both sides of the gate.
  expect state_with_unmarked_copies([(name, 1)], 1)
      .broken_by(asks_to_settle([1], :carry), state => force_carry(edit state, (name, 1)))
    == rule

  before = state_with_unmarked_copies([("gate", 2), ("gate", 3), (name, 1)], 2)
  for (second, broken) in [(("gate", 3), ""), ((name, 1), rule)] {
    expect before.broken_by(asks_to_settle([1, 2, 3], :carry), state => {
      force_carry(edit state, ("gate", 2))
      force_carry(edit state, second)
    }) == broken
  }
}

type Choice = Int where 0 <= it <= 2
type Copies = List<(Choice, Action?)> where it.size <= 8  // each one's clock, and how it's settled

test "of copies that an older build kept aside, only one clock's are carried" (copies: Copies) {
  names: List<ClockName> = ["a", "a-", "a0"]
  ids: List<PunchId> = List.filled_by(copies.size, i => (names[copies[i].0], i + 1))
  var state = state_with_unmarked_copies(ids, 2), payer: Int? = none
  for i, (clock, asked) in copies {
    action = asked else continue
    request = request_to(action, [i + 1])
    if action is :carry and (payer else clock) != clock {
      expect state.settle(request, "pat", now) fails :duplicate(_)
    } else {
      expect state.settle(request, "pat", now).map(row => row.0) == [ids[i]]
      if action is :carry { payer = clock }
    }
  }
}

test "a new punch is a duplicate of another clock's copy, whichever copies are payable" {
  (own, other) = (each(false, true), each(false, true))
  name: ClockName = each("dock", "yard")
  var state = state_with_unmarked_copies([("gate", 2), (name, 1)], 8)
  if own { force_carry(edit state, ("gate", 2)) }
  if other { force_carry(edit state, (name, 1)) }
  expect state.is_duplicate("gate", saved_on(8))
  expect state.broken_by(
    asks_to_upload(gate, [punch(3, 8)]),
    after => after.punches.put(("gate", 3), saved_on(8)),
  ) == "a punch that another clock has delivered is kept aside"
}

test "a punch can't be carried while another clock's copy waits for its period" {
  var state = state_with_unmarked_copies([("yard", 1)], 8)
  state.punches.put(("gate", 2), saved_on(8))
  expect state.settle(request_to(:carry, [1]), "pat", now) fails :duplicate(_)
}

// ## Taking a settlement back

const take_back = TakeBack { by: "pat", at: now, note: "slip", was: dismissal }

fn asks_to_unsettle(positions: Positions, clerk: Str = "pat") -> Message {
  from_clerk(clerk, :unsettle(Unsettle { positions, note: "slip" }))
}

// The rule that's broken, if any, when the first stray goes from one record to another.
fn broken_by_rewrite(message: Message?, from: Aside, to: Aside) -> Text {
  var before = state_with_strays()
  rewrite_stray(edit before, from)
  before.broken_by(message, state => rewrite_stray(edit state, to))
}

const dismissed_stray = Aside { ..stray, settled: dismissal }
const taken_back_stray = Aside { ..stray, taken_back: take_back }

test "a settlement is taken back only when a clerk asks" {
  expect broken_by_rewrite(asks_to_unsettle([1]), dismissed_stray, taken_back_stray) == ""

  message: Message? = each(
    none,
    asks_to_close(14),
    asks_to_upload(gate, [punch(2, 2)]),
    asks_to_settle([1], :dismiss),
    asks_to_unsettle([2]),
    asks_to_unsettle([1], "sam"),
  )
  expect broken_by_rewrite(message, dismissed_stray, taken_back_stray) == take_back_rule
}

test "taking a settlement back has to record the request, and the settlement as it stood" {
  taken_back: TakeBack? = each(
    none,
    TakeBack { ..take_back, at: day(29) },
    TakeBack { ..take_back, note: "other" },
    TakeBack { ..take_back, was: Settlement { ..dismissal, by: "sam" } },
    TakeBack { ..take_back, was: Settlement { ..dismissal, action: :carry } },
  )
  expect broken_by_rewrite(asks_to_unsettle([1]), dismissed_stray, Aside { ..stray, taken_back })
    == take_back_rule
}

test "a record of taking back can't be made up, lost or replaced" {
  settled_again = Aside { ..taken_back_stray, settled: dismissal }
  by_sam = Aside { ..stray, taken_back: TakeBack { ..take_back, by: "sam" } }
  (message, from, to) = each(
    (asks_to_unsettle([1]), stray, taken_back_stray),
    (asks_to_unsettle([1]), dismissed_stray, settled_again),
    (asks_to_unsettle([1]), taken_back_stray, stray),
    (asks_to_settle([1], :dismiss, second: true), taken_back_stray, dismissed_stray),
    (asks_to_unsettle([1], "sam"), taken_back_stray, by_sam),
    (asks_to_unsettle([1], "sam"), settled_again, by_sam),
    (asks_to_unsettle([1]), settled_again, taken_back_stray),
  )
  expect broken_by_rewrite(message, from, to) == take_back_rule
}

test "a punch is settled only by a request that's for that one of its settlements" {
  (from, is_second) = each((stray, false), (taken_back_stray, true))
  to = Aside { ..from, settled: dismissal }
  expect broken_by_rewrite(asks_to_settle([1], :dismiss, second: is_second), from, to) == ""
  expect broken_by_rewrite(asks_to_settle([1], :dismiss, second: not is_second), from, to)
    == "only a clerk settles a punch, and only one that's unsettled"
}

test "once a carry is taken back, an unmarked copy can be carried in its place, but not both" {
  var state = state_with_unmarked_copies([("gate", 2), ("yard", 1)], 2)
  _ = state.settle(request_to(:carry, [1]), "pat", now)
  _ = state.unsettle(Unsettle { positions: [1], note: "slip" }, "pat", now)
  expect state.settle(request_to(:carry, [2]), "pat", now).map(row => row.0) == [("yard", 1)]
  expect state.settle(request_to(:carry, [1], second: true), "pat", now) fails :duplicate(_)
}

// ## The most that the quotas allow

// Every clock that there's room for, each with as many gaps as it may have.
fn fullest_state(retired: Retirement?) -> State {
  var clock = TimeClock(gate.token_hash)
  for gap in 1..=numbers.max_gaps { clock.receive(2 * gap) }
  if retired is some(record) { clock.retire(record) }

  var state = State {}
  for i in 0..max_clocks { state.clocks.put("site-{i}", clock) }
  state
}

// A test's State is copied in full, unlike the store's, so these run just the parts of a close that
// read every clock. slow/fullest.py makes the whole request.
test "a connection has enough memory to hear of every clock that holds a period up" {
  state = fullest_state(none)
  holdouts = tasks.isolated(limits: talk.options.limits, () => state.holdouts(day(7)))
  expect holdouts.size == max_clocks
}

test "a connection has enough memory to close a period once those clocks are retired" {
  before = fullest_state(retirement)
  without = tasks.isolated(limits: talk.options.limits, () => before.absent_clocks(day(7)))
  expect without.size == max_clocks

  var after = copy before
  force_close(edit after, day(7), without)
  expect tasks.isolated(
    limits: talk.options.limits,
    () => is_due_to_close(before, after, now) and names_absent_clocks(after),
  )
}
