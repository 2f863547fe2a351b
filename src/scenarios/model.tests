// Compares the server with a plain model, which shares no code with it.
import json
import server/scenarios
import /src/main { restart_after_power_loss, send, with_server }
import ./helpers/replies {
  acknowledged, has_type, held_up, is_refused, labels, punch_list, refused, settlements, take_backs,
  welcome,
}
import ./helpers/requests {
  close_period, confirm, end_conflict, fetch_aside, fetch_page, fetch_unsettled, retire,
  settle_message, sign_in_clock, unsettle, upload, with_second,
}
import ./helpers/samples { Few, jan, punch, Site }
import ./helpers/setups { add_clock }

with scenarios

// ## Steps

type FewPunches = List<(Few, Few)> where it.size <= 3  // each one's number and day

type Action = dismiss | carry

type Step =
  | send(site: Site, number: Few, day: Few)
  | send_batch(site: Site, FewPunches)
  | confirm(site: Site, day: Few, last_number: Few)
  | end_conflict(site: Site, number: Few)
  // The clerk ends any conflicts, and both clocks resend, fill their gaps and confirm, so that a
  // close can pass.
  | catch_up(day: Few)
  | close(day: Few)
  | retire(site: Site)
  | settle(Action, position: Few, other_position: Few, is_second: Bool)
  | unsettle(position: Few, other_position: Few)
  | lose_power

type Steps = List<Step> where it.size <= 20

fn compare_with_model(steps: [Step]) {
  with_server(() => {
    clock_tokens = Site.all.map(site => add_clock(site.name))
    var model = Model {}
    for step in steps {
      match step {
        :send(site, number, on_day) => model.send(site, number, on_day)
        :send_batch(site, batch) => model.send_batch(site, batch.map(it => (Int(it.0), Int(it.1))))
        :confirm(site, through_day, last_number) => model.confirm(site, through_day, last_number)
        :end_conflict(site, number) => model.end_conflict(site, number)
        :catch_up(through_day) => for site in Site.all { model.catch_up(site, through_day) }
        :close(cutoff_day) => model.close(cutoff_day)
        :retire(site) => {
          expect has_type(retire(site.name), "status")
          model.clocks[Int(site)].is_retired = true
        }
        :settle(action, position, other, is_second) => {
          model.settle(action.name, one_or_two(position, other), is_second)
        }
        :unsettle(position, other) => model.unsettle(one_or_two(position, other))
        :lose_power => {
          restart_after_power_loss()
          for i, site in Site.all {
            expect sign_in_clock(site.name, site.name, clock_tokens[i]) == welcome
          }
        }
      }

      model.check_clocks()
      model.check_what_payroll_gets()
    }

    // In the end, every acknowledged punch has been paid, or was kept aside and not carried.
    for site in Site.all { model.catch_up(site, 5) }
    model.close(5)
    model.check_what_payroll_gets()
    expect model.periods.values().sum(it => it.size) + model.aside.count(it => it.action != "carry")
      == model.clocks.sum(it => it.days.size)
  })
}

fn one_or_two(position: Int, other: Int) -> List<Int> {
  if position == other { [position] } else { [position, other] }
}

// ## Tests

test "the server agrees with a plain model" (steps: Steps) {
  set_time_limit(120s)
  compare_with_model(steps)
}

test "a clock with both a gap and a conflict can still catch up" {
  compare_with_model([:send(:gate, 2, 2), :send(:gate, 2, 1)])
}

test "a conflict stays, under its first number, until a clerk ends it" {
  compare_with_model([
    :send_batch(:gate, [(1, 1), (2, 2)]),
    :send_batch(:gate, [(3, 3), (2, 4), (1, 4)]),
    :send_batch(:gate, []),
    :send_batch(:gate, [(2, 2), (1, 4)]),
    :send_batch(:gate, [(2, 2), (3, 3), (3, 4)]),
    :send_batch(:gate, [(3, 3), (2, 2)]),
    :end_conflict(:gate, 1),
    :end_conflict(:gate, 2),
    :send_batch(:gate, [(3, 3), (3, 4), (1, 4)]),
    :end_conflict(:gate, 1),
    :send_batch(:gate, [(3, 1), (3, 2), (3, 3)]),
  ])
}

test "a cited number is replaced by a lower one that's missing, and outlasts other refusals" {
  compare_with_model([
    :send_batch(:gate, [(1, 1), (2, 2)]),
    :confirm(:gate, 1, 2),
    :confirm(:gate, 2, 4),
    :confirm(:gate, 2, 1),
    :send(:gate, 1, 2),
    :confirm(:gate, 2, 2),
    :end_conflict(:gate, 1),
    :confirm(:gate, 2, 3),
    :send(:gate, 3, 3),
    :confirm(:gate, 2, 4),
    :retire(:gate),
    :confirm(:gate, 2, 3),
    :retire(:yard),
    :close(1),
  ])
}

type FewConfirmations = List<(Few, Few)> where it.size <= 12  // each one's day and last number

test "the server agrees with the model, whatever order confirmations arrive in" (
  confirmations: FewConfirmations,
) {
  set_time_limit(120s)
  var steps: List<Step> = [:send(:gate, 1, 1)]
  for (on_day, last_number) in confirmations { steps.push(:confirm(:gate, on_day, last_number)) }

  // These show the cited number, which a status gives away only as the lower ones arrive.
  compare_with_model(steps + [:send(:gate, 2, 1), :send(:gate, 3, 1)])
}

// Steps from an empty server seldom get as far as having punches to settle.
const keep_four_aside: List<Step> = [
  :catch_up(1),
  :close(1),
  :retire(:yard),
  :send_batch(:yard, [(1, 3), (2, 2)]),
  :send_batch(:gate, [(1, 1), (2, 3)]),
  :catch_up(4),
]

test "the server agrees with the model once punches are kept aside" (steps: Steps) {
  set_time_limit(120s)
  compare_with_model(keep_four_aside + steps)
}

test "the server agrees with the model once punches are settled" (steps: Steps) {
  set_time_limit(120s)
  settling: List<Step> = [
    :settle(:carry, 1, 2, false),
    :settle(:dismiss, 3, 4, false),
    :unsettle(3, 3),
  ]
  compare_with_model(keep_four_aside + settling + steps)
}

// ## The model

data ModelClock {
  days: Map<Int, Int> = Map(),  // each acknowledged punch's day, by its number
  confirmed_day: Int = 0,
  cited: Int = 0,
  heard_days: List<Int> = [],    // of the confirmations that were accepted, or refused as missing
  disputed: (Int, Int)? = none,  // the number and day of the punch that began its conflict
  is_retired: Bool = false,
}

fn ModelClock.last_number(self) -> Int { @days.keys().max() else 0 }
fn ModelClock.last_known(self) -> Int { max(@last_number(), @cited) }

fn ModelClock.first_missing(self, last: Int) -> Int? {
  List.filled_by(last, i => i + 1).first_where(number => not @days.has(number))
}

fn ModelClock.hear(edit self, through_day: Int, last_number: Int) {
  if last_number > @cited or @heard_days.all(it => through_day >= it) { @cited = last_number }
  @heard_days.push(through_day)
}

fn ModelClock.hold_up(self, cutoff_day: Int) -> Literal? {
  if @disputed is not none { return "conflict" }
  if @first_missing(@last_known()) is not none { return "missing" }
  if @confirmed_day < cutoff_day { "unconfirmed" } else { none }
}

data ModelAside {
  label: Text,
  day: Int,
  action: Text? = none,
  period_day: Int? = none,
  action_taken_back: Text? = none,
}

// Each method takes a step in the server too, and checks the reply.
data Model {
  clocks: List<ModelClock> = [ModelClock {}, ModelClock {}],
  unpaid: List<(Int, Text)> = [],  // a day and a label for each punch that waits for its period
  periods: Map<Int, List<Text>> = Map(),
  unsettled_at_close: Map<Int, Int> = Map(),
  aside: List<ModelAside> = [],
  closed_day: Int = 0,
}

fn Model.send(edit self, site: Site, number: Int, on_day: Int) {
  @send_batch(site, [(number, on_day)])
}

fn Model.send_batch(edit self, site: Site, batch: [(Int, Int)]) {
  reply = upload(site.name, batch.map(((number, on_day)) => punch(number, jan(on_day))))
  others_days = @clocks[1 - Int(site)].days.values()  // Punches here differ only by their days.
  edit clock = @clocks[Int(site)]
  clash = batch.first_where(((number, on_day)) => (clock.days.get(number) else on_day) != on_day)
  clock.disputed = clock.disputed else clash
  for i, (number, on_day) in batch {
    if batch[..i].any(earlier => earlier.0 == number and earlier.1 != on_day) {
      clock.disputed = clock.disputed else (number, on_day)
    }
  }

  if clock.disputed is some((number, _)) {
    expect reply == refused("conflict", number: number)
    return
  }

  expect reply == acknowledged(batch.map(it => it.0))
  for (number, on_day) in batch {
    if clock.days.has(number) { continue }
    clock.days[number] = on_day
    label = "{site.name} {number}"
    if others_days.has(on_day) {
      @aside.push(ModelAside { label: "{label} duplicate", day: on_day })
    } else if on_day <= @closed_day {
      @aside.push(ModelAside { label: "{label} closed_period", day: on_day })
    } else if clock.is_retired {
      @aside.push(ModelAside { label: "{label} retired_clock", day: on_day })
    } else {
      @unpaid.push((on_day, label))
    }
  }
}

fn Model.confirm(edit self, site: Site, through_day: Int, last_number: Int) {
  edit clock = @clocks[Int(site)]
  reply = confirm(site.name, jan(through_day), last_number)
  if clock.is_retired {
    expect reply == refused("retired")
  } else if clock.disputed is some((number, _)) {
    expect reply == refused("conflict", number: number)
  } else if clock.first_missing(last_number) is some(number) {
    expect reply == refused("missing", number: number)
    clock.hear(through_day, last_number)
  } else if last_number < clock.last_number() {
    expect is_refused(reply, "not_last")
  } else {
    expect has_type(reply, "confirmed")
    clock.hear(through_day, last_number)
    clock.confirmed_day = max(clock.confirmed_day, through_day)
  }
}

fn Model.end_conflict(edit self, site: Site, number: Int) {
  expect has_type(end_conflict(site.name, number), "status")
  edit clock = @clocks[Int(site)]
  if clock.disputed?.0 == number { clock.disputed = none }
}

fn Model.catch_up(edit self, site: Site, through_day: Int) {
  clock = copy @clocks[Int(site)]
  if clock.disputed is some((number, _)) { @end_conflict(site, number) }
  for number in 1..=clock.last_number() {
    @send(site, number, clock.days.get(number) else through_day)
  }

  @confirm(site, through_day, clock.last_number())
}

fn Model.close(edit self, cutoff_day: Int) {
  var holdouts = List<(Str, Str)>(), without = List<Text>()
  for site in Site.all {
    clock = @clocks[Int(site)]
    reason = clock.hold_up(cutoff_day) else continue
    if clock.is_retired { without.push(site.name) } else { holdouts.push((site.name, reason)) }
  }

  reply = close_period(jan(cutoff_day))
  if @periods.has(cutoff_day) {
    expect has_type(reply, "closed")
  } else if cutoff_day < @closed_day {
    expect is_refused(reply, "already_closed")
  } else if not holdouts.is_empty() {
    expect reply == held_up(holdouts)
  } else {
    expect has_type(reply, "closed")
    expect json.parse(reply).at("closed_without").items().map(it => it.text()) == without
    @periods[cutoff_day] = @unpaid.filter(it => it.0 <= cutoff_day).sorted().map(it => it.1)
    for edit kept in @aside {
      if @periods[cutoff_day].has(kept.label) { kept.period_day = cutoff_day }
    }

    @unsettled_at_close[cutoff_day] = @aside.count(kept => kept.action is none)
    @unpaid.retain(it => it.0 > cutoff_day)
    @closed_day = cutoff_day
  }
}

// No punch here is from the future, and each that has another clock's copy is marked.
fn Model.settle(edit self, action: Str, positions: [Int], is_second: Bool) {
  reply = send("clerk", with_second(settle_message(positions, action), "{is_second}"))
  for position in positions {
    refusal = match @aside.get(position - 1) {
      none => "unknown_position"
      some(kept) if (kept.action else action) != action => "already_settled"
      some(kept) if kept.action is none and is_second == (kept.action_taken_back is none) => "stale"
      some(kept) if action == "carry" and kept.label.ends_with("duplicate") => "duplicate"
      some(_) => continue
    }

    expect reply == refused(refusal, position: position)
    return
  }

  listed = fetch_aside()
  expect reply == punch_list("settled", positions.map(position => listed[position - 1]))
  for position in positions {
    edit kept = @aside[position - 1]
    if kept.action is none and action == "carry" { @unpaid.push((kept.day, kept.label)) }
    kept.action = action
  }
}

fn Model.unsettle(edit self, positions: [Int]) {
  reply = unsettle(positions)
  for position in positions {
    refusal = match @aside.get(position - 1) {
      none => "unknown_position"
      some(kept) if kept.action is not none and kept.action_taken_back is not none => "final"
      some(kept) if kept.period_day is not none => "final"
      some(_) => continue
    }

    expect reply == refused(refusal, position: position)
    return
  }

  listed = fetch_aside()
  expect reply == punch_list("unsettled", positions.map(position => listed[position - 1]))
  for position in positions {
    edit kept = @aside[position - 1]
    if kept.action is not none { kept.action_taken_back = kept.action.take() }
    @unpaid.retain(it => it.1 != kept.label)
  }
}

fn ModelAside.take_back(self) -> Text {
  if @action_taken_back is some(action) { "pat slip {action} pat late" } else { "" }
}

fn ModelAside.settlement(self) -> Text {
  action = @action else return ""
  if @period_day is some(cutoff) { "{action} pat late {jan(cutoff)}" } else { "{action} pat late" }
}

fn Model.check_what_payroll_gets(self) {
  for cutoff_day, expected in @periods { expect labels(fetch_page(jan(cutoff_day))) == expected }
  listed = fetch_aside()
  expect labels(listed) == @aside.map(kept => kept.label)
  expect settlements(listed) == @aside.map(kept => kept.settlement())
  expect take_backs(listed) == @aside.map(kept => kept.take_back())
  expect labels(fetch_unsettled()) == @aside.filter(it => it.action is none).map(it => it.label)

  periods = json.parse(send("clerk", `{"type":"periods"}`))
  expect periods.at("periods").items().map(it => it.at("unsettled").as_int())
    == @unsettled_at_close.values().map(count => if count > 0 { some(count) } else { none })
}

fn Model.check_clocks(self) {
  reply = json.parse(send("clerk", `{"type":"clocks"}`))
  listed = reply.at("clocks").items().list()
  for i, clock in @clocks {
    expect listed[i].at("last_number").int() == clock.last_number()
    expect listed[i].at("first_missing").as_int() == clock.first_missing(clock.last_known())
    expect (listed[i].at("confirmed_through").as_text() else jan(0)) == jan(clock.confirmed_day)
    expect listed[i].at("conflict").as_int() == clock.disputed?.0
    expect listed[i].at("disputed").at("number").as_int() == clock.disputed?.0
    expect listed[i].at("disputed").at("at").as_text() == clock.disputed.map(it => jan(it.1))
    expect (listed[i].at("retired").at("by").as_text() is not none) == clock.is_retired
  }
}
