// A punch that arrives when another clock's copy is already saved.
import tasks
import server/scenarios
import /src/main { restart_after_power_loss, with_server }
import ./helpers/replies { acknowledged, has_type, labels, positions_of }
import ./helpers/requests { close_period, confirm, fetch_aside, fetch_page, retire, upload }
import ./helpers/samples { by_ann, by_bo, Choice, feb, jan, punch }
import ./helpers/setups { add_clock, confirm_and_close }

with scenarios

fn aside_positions() -> List<Int> { positions_of(fetch_aside()) }

test "a punch that's resent under a new clock name is paid once" {
  with_server(() => {
    _ = add_clock("gate")
    expect upload("gate", [by_ann(1)]) == acknowledged([1])
    _ = retire("gate")
    _ = add_clock("gate-2")
    for _ in 0..2 {
      expect upload("gate-2", [punch(1, "2026-01-12T09:00:00+01:00"), by_bo(2)])
        == acknowledged([1, 2])
    }

    expect has_type(confirm("gate-2", feb(1), 2), "confirmed")
    expect has_type(close_period(jan(31)), "closed")
    expect labels(fetch_page(jan(31))) == ["gate 1", "gate-2 2"]
    expect labels(fetch_aside()) == ["gate-2 1 duplicate"] and aside_positions() == [1]
  })
}

test "a punch is a duplicate of another clock's, wherever that is, and not of its own clock's" {
  with_server(() => {
    _ = add_clock("gate")
    expect upload("gate", [by_ann(1), by_ann(2)]) == acknowledged([1, 2])
    expect has_type(confirm("gate", feb(1), 2), "confirmed")
    expect has_type(close_period(jan(31)), "closed")
    as_closed = fetch_page(jan(31))
    expect labels(as_closed) == ["gate 1", "gate 2"]

    expect upload("gate", [by_bo(3)]) == acknowledged([3])
    _ = add_clock("yard")
    expect upload("yard", [by_bo(1), by_ann(2)]) == acknowledged([1, 2])
    expect labels(fetch_aside()) == ["gate 3 closed_period", "yard 1 duplicate", "yard 2 duplicate"]
    expect aside_positions() == [1, 2, 3]
    expect fetch_page(jan(31)) == as_closed
  })
}

data Delivery { clock: Choice, worker: Choice, is_stop: Bool, time: Choice }
type Deliveries = List<Delivery> where it.size <= 24

// The names, the workers and the first two times are as nearly alike as they can be.
test "payroll gets each punch from the first clock to deliver it" (deliveries: Deliveries) {
  set_time_limit(120s)
  names: List<Text> = ["a", "a-", "a0"]
  workers: List<Text> = ["ann", "ann\0", "Ann"]
  times = [jan(1), "2026-01-01T00:00:00.000001Z", "2999-01-01T00:00:00Z"]
  with_server(() => {
    for name in names { _ = add_clock(name) }
    var paid = List<Text>(), aside = List<Text>()
    for i, sent in deliveries {
      number = deliveries[..i].count(earlier => earlier.clock == sent.clock) + 1
      start = punch(number, times[sent.time], workers[sent.worker])
      message = if sent.is_stop { start.replace("start", "stop") } else { start }
      expect upload(names[sent.clock], [message]) == acknowledged([number])

      label = "{names[sent.clock]} {number}"
      if deliveries[..i].any(
        it => it.clock != sent.clock and it == Delivery { ..sent, clock: it.clock }
      ) {
        aside.push("{label} duplicate")
      } else if sent.time == 2 {
        aside.push("{label} future_date")
      } else {
        paid.push(label)
      }
    }

    for name in names { _ = retire(name) }
    expect has_type(close_period(jan(7)), "closed")
    expect labels(fetch_page(jan(7))).sorted() == paid.sorted()
    expect labels(fetch_aside()) == aside
  })
}

// ## Races and faults

test "a punch that several clocks deliver at once is paid once" {
  with_server(() => {
    names: List<Text> = ["dock", "gate", "yard"]
    for name in names { _ = add_clock(name) }
    replies = simulate(only: [], () => tasks.map(names, name => upload(name, [by_ann(1)])))
    expect replies.all(reply => reply == acknowledged([1]))

    for name in names { expect has_type(confirm(name, feb(1), 1), "confirmed") }
    expect has_type(close_period(jan(31)), "closed")
    expect fetch_page(jan(31)).size == 1
    expect labels(fetch_aside()).map(label => label.ends_with(" duplicate")) == [true, true]
  })
}

test "whatever fails, a punch that's resent under a new name is paid once" {
  with_server(() => {
    _ = add_clock("gate")
    reply = simulate(() => upload("gate", [by_ann(1)]))

    restart_after_power_loss()
    was_saved = retire("gate").contains(`"last_number":1`)
    expect was_saved or reply != acknowledged([1])
    _ = add_clock("gate-2")
    expect upload("gate-2", [by_ann(1)]) == acknowledged([1])
    confirm_and_close("gate-2", jan(31), 1)
    expect (labels(fetch_page(jan(31))), labels(fetch_aside()))
      == if was_saved { (["gate 1"], ["gate-2 1 duplicate"]) } else { (["gate-2 1"], []) }
  })
}
