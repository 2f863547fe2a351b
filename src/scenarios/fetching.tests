// Reading punches out, a page at a time.
import json
import time
import server/scenarios
import /src/main { send, with_server }
import ./helpers/replies {
  acknowledged, as_fetched, has_type, labels, numbers_of, positions_of, refused,
}
import ./helpers/requests {
  close_and_count, close_period, confirm, fetch_after, fetch_aside, fetch_page, fetch_unsettled,
  retire, settle, upload,
}
import ./helpers/samples {
  apr, by_ann, by_bo, Choice, feb, february_punch, jan, mar, near_1970, punch, run_of,
}
import ./helpers/setups { add_clock, after_january, confirm_and_close }

with scenarios

// ## A period's punches

test "a period has the punches after the last cutoff, up to and including its own" {
  with_server(() => {
    _ = add_clock("gate")
    times: List<Text> = [
      jan(14),
      "2026-01-07T00:00:00.000001Z",
      "2026-01-06T19:00:00-05:00",
      jan(1),
      jan(15),
    ]
    expect has_type(upload("gate", List.filled_by(5, i => punch(i + 1, times[i]))), "acknowledged")
    expect send("clerk", `{"type":"fetch","cutoff":"2026-01-07T00:00:00Z"}`)
      == refused("unknown_period")

    confirm_and_close("gate", jan(7), 5)
    confirm_and_close("gate", jan(14), 5)
    first = fetch_page(jan(7))
    expect first[0]
      == `{"clock":"gate","number":4,"worker":"ann","kind":"start","at":"2026-01-01T00:00:00.000Z"}`
    expect labels(first) == ["gate 4", "gate 3"]
    expect labels(fetch_page(jan(14))) == ["gate 2", "gate 1"]

    // A place in another period doesn't let that period's punches in.
    expect fetch_after(jan(14), first[0]) == refused("unknown_punch")
    expect fetch_after(jan(7), fetch_page(jan(14))[0]) == refused("unknown_punch")
  })
}

test "the oddest times and names come back as they were sent" {
  with_server(() => {
    _ = add_clock("gate")
    worker = "\"Zoë\"\n\\"
    batch = [
      punch(1, "0000-01-01T00:00:00-01:00", worker),
      punch(2, "1969-12-31T23:59:59.999999999Z"),
      punch(3, "9999-12-31T23:59:59+01:00"),
    ]
    for _ in 0..2 { expect upload("gate", batch) == acknowledged([1, 2, 3]) }
    confirm_and_close("gate", jan(7), 3)

    page = fetch_page(jan(7))
    expect labels(page) == ["gate 1", "gate 2"]
    expect json.parse(page[0]).at("worker").text() == worker
    expect fetch_page(jan(7), after: page[0]) == page[1..]
    expect fetch_page(jan(7), after: page[1]).is_empty()
    expect labels(fetch_aside()) == ["gate 3 future_date"]
    expect page[0].contains(`"0000-01-01T01:00:00.000Z"`)
    expect fetch_aside()[0].contains(`"9999-12-31T22:59:59.000Z"`)
  })
}

test "pages neither skip nor repeat punches that were made at the same moment" {
  with_server(() => {
    var expected = List<Text>()
    for clock in ["gate", "gate-2"] {
      _ = add_clock(clock)
      batch = List.filled_by(501, i => punch(i + 1, jan(1), "worker at {clock}"))
      expect has_type(upload(clock, batch), "acknowledged")
      expect has_type(confirm(clock, jan(7), 501), "confirmed")
      expected.append(List.filled_by(501, i => "{clock} {i + 1}"))
    }

    expect has_type(close_period(jan(7)), "closed")
    first = fetch_page(jan(7))
    expect first.size == 1_000
    expect labels(first + fetch_page(jan(7), after: first[999])) == expected
  })
}

// ## Where a fetch carries on from

fn with_microseconds(sent: Text) -> Text { sent.replace(".000Z", ".123456Z") }

test "a fetch carries on only from a punch of its period, by its clock, number and instant" {
  with_server(() => {
    _ = add_clock("gate")
    sent = [by_ann(1), by_bo(2), february_punch(3)].map(with_microseconds)
    expect upload("gate", sent) == acknowledged([1, 2, 3])
    expect has_type(confirm("gate", apr(1), 3), "confirmed")
    for cutoff in [jan(31), feb(28)] { expect has_type(close_period(cutoff), "closed") }

    [a, b, c] = sent.map(it => as_fetched("gate", it)) else panic("there are three")
    for after in [a, a.replace("08:00:00.123456Z", "09:00:00.123456+01:00")] {
      expect fetch_page(jan(31), after) == [b]
    }

    expect fetch_page(jan(31), after: a.replace("ann", "di").replace("start", "stop")) == [b]
    expect fetch_page(jan(31), after: b).is_empty()
    for after in [
      a.replace(".123456Z", ".123Z"),
      c,
      a.replace(`"number":1`, `"number":2`),
      a.replace("gate", "yard"),
    ] {
      expect fetch_after(jan(31), after) == refused("unknown_punch")
    }

    expect fetch_after(mar(31), a) == refused("unknown_period")
  })
}

test "a fetch carries on from a stray only in the period that it was carried into" {
  after_january(_ => {
    sent = [by_ann(1), by_bo(2), february_punch(3)].map(with_microseconds)
    expect upload("gate", sent) == acknowledged([1, 2, 3])
    expect has_type(settle([1], "carry"), "settled")
    expect has_type(close_period(feb(28)), "closed")

    [a, b, c] = sent.map(it => as_fetched("gate", it)) else panic("there are three")
    page = fetch_page(feb(28))
    expect labels(page) == ["gate 1 closed_period", "gate 3"]
    for after in [page[0], a] { expect fetch_page(feb(28), after) == [c] }
    for (cutoff, after) in [(feb(28), b), (jan(31), a), (jan(31), b)] {
      expect fetch_after(cutoff, after) == refused("unknown_punch")
    }
  })
}

type ClockIndex = Int where 0 <= it <= 2
type Micros = Int where -2 <= it <= 3
type TinyBacklog = List<(ClockIndex, Micros)> where it.size <= 10

// No proof can follow an index on disk, so this tries it on the keys that are hardest to order:
// times a microsecond apart on both sides of 1970, and names that begin with each other.
test "from any punch, a fetch gives just the rest of its period" (backlog: TinyBacklog) {
  set_time_limit(120s)
  names: List<Text> = ["a", "a-", "a0"]
  with_server(() => {
    for name in names { _ = add_clock(name) }
    var keys = List<(Int, Text, Int)>()
    for (index, micros) in backlog {
      name = names[index]
      number = keys.count(key => key.1 == name) + 1
      expect upload(name, [punch(number, near_1970(micros), "worker at {name}")])
        == acknowledged([number])
      keys.push((micros, name, number))
    }

    for name in names {
      expect has_type(confirm(name, jan(1), keys.count(key => key.1 == name)), "confirmed")
    }

    for (first, cutoff) in [(-2, -1), (0, 0), (1, 2)] {
      expect has_type(close_period(near_1970(cutoff)), "closed")
      page = fetch_page(near_1970(cutoff))
      expected = keys.filter(key => first <= key.0 <= cutoff).sorted()
      expect labels(page) == expected.map(key => "{key.1} {key.2}")
      for i, last in page {
        expect fetch_page(near_1970(cutoff), after: last) == page[i + 1..]
      }
    }
  })
}

// Each punch's clock, its time, and how many periods close before it's uploaded and carried.
type TinyCarries = List<(ClockIndex, Micros, Choice)> where it.size <= 10

test "from any carried punch, a fetch gives just the rest of its period" (carries: TinyCarries) {
  set_time_limit(120s)
  names: List<Text> = ["a", "a-", "a0"]
  with_server(() => {
    for name in names {
      _ = add_clock(name)
      _ = retire(name)
    }

    var waiting = List<(Int, Text, Int)>(), pages = List<(Int, List<Text>)>(), position = 0
    for closed_count, cutoff in [-1, 0, 2] {
      for (index, micros, _) in carries.filter(it => it.2 == closed_count) {
        position += 1
        name = names[index]
        expect upload(name, [punch(position, near_1970(micros), "worker at {name}")])
          == acknowledged([position])
        expect has_type(settle([position], "carry"), "settled")
        waiting.push((micros, name, position))
      }

      expect has_type(close_period(near_1970(cutoff)), "closed")
      page = fetch_page(near_1970(cutoff))
      expect numbers_of(page) == waiting.filter(key => key.0 <= cutoff).sorted().map(key => key.2)
      waiting.retain(key => key.0 > cutoff)
      pages.push((cutoff, page))
    }

    for (cutoff, page) in pages {
      expect fetch_page(near_1970(cutoff)) == page
      for i, last in page {
        period = json.parse(last).at("aside").at("settled").at("period").text()
        expect time.parse(period) == time.parse(near_1970(cutoff))
        expect fetch_page(near_1970(cutoff), after: last) == page[i + 1..]
        for (other, _) in pages.filter(it => it.0 != cutoff) {
          expect fetch_after(near_1970(other), last) == refused("unknown_punch")
        }
      }
    }
  })
}

// ## The punches that are kept aside

test "pages neither skip nor repeat punches that were kept aside, while more arrive" {
  with_server(() => {
    _ = add_clock("gate")
    confirm_and_close("gate", jan(7), 0)
    strays = List.filled_by(1_002, i => punch(i + 1, jan(7 - i % 7)))
    for batch in strays[..1_001].chunks(600) {
      expect has_type(upload("gate", batch), "acknowledged")
    }

    first = fetch_aside()
    expect upload("gate", strays[1_001..]) == acknowledged([1_002])
    expect first.size == 1_000
    expect labels(first + fetch_aside(after: 1_000))
      == List.filled_by(1_002, i => "gate {i + 1} closed_period")
    for after in [1_002, 1_003, 1 << 50] { expect fetch_aside(after).is_empty() }
  })
}

test "the unsettled list leaves out what's settled, and goes on from any position" {
  after_january(_ => {
    expect has_type(
      upload("gate", List.filled_by(5, i => punch(i + 1, jan(5 - i)))),
      "acknowledged",
    )
    expect has_type(settle([4, 2], "dismiss"), "settled")
    all = fetch_aside()
    expect all.size == 5 and fetch_unsettled(unsettled: false) == all
    expect fetch_unsettled() == [all[0], all[2], all[4]]
    for after in [1, 2] { expect positions_of(fetch_unsettled(after)) == [3, 5] }
    for after in [5, 6, 1 << 50] { expect fetch_unsettled(after).is_empty() }
  })
}

test "pages of unsettled punches can be carried, and come back in pages" {
  set_time_limit(120s)
  after_january(_ => {
    first_at = time.parse("2026-01-12T08:00:00Z") else panic("it's a time")
    backlog =
      List.filled_by(2_500, i => punch(i + 1, "{first_at + 1s * i}")) + [february_punch(2_501)]
    for batch in backlog.chunks(1_000) { expect has_type(upload("gate", batch), "acknowledged") }
    for positions in [run_of(1, 1_000), run_of(1_001, 1_200)] {
      expect has_type(settle(positions, "dismiss"), "settled")
    }

    for after in [0, 7] {
      expect positions_of(fetch_unsettled(after)) == run_of(1_201, 2_200)
    }

    expect positions_of(fetch_unsettled(2_200)) == run_of(2_201, 2_500)
    for positions in [run_of(1_201, 2_200), run_of(2_201, 2_500)] {
      expect has_type(settle(positions, "carry"), "settled")
    }

    expect close_and_count(feb(28)) is none
    first = fetch_page(feb(28))
    expect numbers_of(first) == run_of(1_201, 2_200)
    second = fetch_page(feb(28), after: first[999])
    expect numbers_of(second) == run_of(2_201, 2_501)
    expect fetch_page(feb(28), after: second[300]).is_empty()
  })
}
