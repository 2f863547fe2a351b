// Closing periods, and retiring the clocks that hold them up.
import json
import tasks
import server/scenarios { move_clock, wait, write_bytes }
import /src/main {
  frame, messages_in, restart_after_power_loss, sam_token, send, sign_in_clerk, with_server,
}
import ./helpers/replies { acknowledged, has_type, held_up, is_refused, labels, refused, welcome }
import ./helpers/requests {
  about_clock, close_and_count, close_message, close_period, confirm, fetch_aside, fetch_page,
  register, retire, retire_message, settle, sign_in_clock, upload,
}
import ./helpers/samples { apr, by_ann, by_bo, feb, jan, mar, punch }
import ./helpers/setups { add_clock, after_january }

with scenarios

test "a period closes only when every clock has confirmed, and a refusal names the rest" {
  with_server(() => {
    for clock in ["dock", "gate", "yard"] { _ = add_clock(clock) }
    expect has_type(confirm("dock", jan(8), 0), "confirmed")
    expect has_type(confirm("gate", "2026-01-06T23:59:59.999999Z", 0), "confirmed")
    expect upload("yard", [punch(1, jan(9))]) == acknowledged([1])  // A later punch proves nothing.
    expect close_period(jan(7)) == held_up([("gate", "unconfirmed"), ("yard", "unconfirmed")])

    expect has_type(confirm("gate", jan(7), 0), "confirmed")
    expect close_period(jan(7)) == held_up([("yard", "unconfirmed")])
    expect has_type(confirm("yard", jan(7), 1), "confirmed")
    expect has_type(close_period(jan(7)), "closed")
  })
}

test "a clock that stays silent holds a period up for good" {
  with_server(() => {
    _ = register("gate")
    move_clock(24h * 3_650)
    restart_after_power_loss()
    expect close_period(jan(7)) == held_up([("gate", "unconfirmed")])
  })
}

test "periods close in order, never in the future, and only once" {
  with_server(() => {
    expect is_refused(close_period("{Clock.now() + 1m}"), "future")
    first = close_period(jan(7))
    expect first.starts_with(
      `{"type":"closed","cutoff":"2026-01-07T00:00:00.000Z","closed_by":"pat",`
    )
    expect json.parse(close_period(jan(14))).at("after").text() == jan(7)

    _ = register("gate")
    restart_after_power_loss()
    expect close_period(jan(7)) == first
    expect close_period(jan(10))
      == `{"error":"already_closed","closed_through":"2026-01-14T00:00:00.000Z"}`

    all = send("clerk", `{"type":"periods"}`)
    expect json.parse(all).at("periods").items().map(it => it.at("cutoff").text())
      == [jan(7), jan(14)]
    expect send("clerk", `{"type":"periods","after":"2026-01-14T00:00:00Z"}`)
      == `{"type":"periods","periods":[]}`
  })
}

test "a period keeps the count of punches, of any date, that were unsettled when it closed" {
  after_january(_ => {
    expect upload("gate", [by_ann(1), by_bo(2), punch(3, "2999-01-01T00:00:00Z")])
      == acknowledged([1, 2, 3])
    expect has_type(settle([2], "dismiss"), "settled")
    expect close_and_count(feb(28)) == 2
    expect has_type(settle([1, 2, 3], "dismiss"), "settled")
    restart_after_power_loss()
    expect close_and_count(feb(28)) == 2
    expect close_period(mar(31)).ends_with(`"closed_without":[]}`)

    periods = json.parse(send("clerk", `{"type":"periods"}`))
    expect periods.at("periods").items().map(it => it.at("unsettled").as_int()) == [none, 2, none]
  })
}

// ## Retiring

test "a retired clock holds nothing up, and is named by the periods that went without its word" {
  with_server(() => {
    for clock in ["gate", "yard"] { _ = add_clock(clock) }
    expect upload("gate", [punch(2, jan(1))]) == acknowledged([2])
    expect has_type(confirm("yard", jan(7), 0), "confirmed")
    expect close_period(jan(7)) == held_up([("gate", "missing")])

    for clock in ["gate", "yard"] { expect retire(clock).contains(`"retired":{"by":"pat",`) }
    expect close_period(jan(7)).ends_with(`"closed_without":["gate"]}`)
    expect labels(fetch_page(jan(7))) == ["gate 2"]

    wait(2s)
    expect close_period("{Clock.now() - 1s}").ends_with(`"closed_without":["gate","yard"]}`)
    expect close_period("{Clock.now() - 1s}").ends_with(`"closed_without":[]}`)
  })
}

test "a retired clock that turns up can't confirm, and its new punches are kept aside" {
  with_server(() => {
    _ = add_clock("gate")
    expect upload("gate", [punch(1, jan(1))]) == acknowledged([1])
    _ = retire("gate")
    expect upload("gate", [punch(1, jan(1)), punch(2, jan(2))]) == acknowledged([1, 2])
    expect confirm("gate", jan(7), 2) == refused("retired")

    expect has_type(close_period(jan(7)), "closed")
    expect labels(fetch_page(jan(7))) == ["gate 1"]
    expect labels(fetch_aside()) == ["gate 2 retired_clock"]
  })
}

test "retiring needs a reason, is final, and doesn't free the name" {
  with_server(() => {
    _ = register("gate")
    first = retire("gate")
    restart_after_power_loss()
    expect retire("gate", "another reason") == first
    expect send("clerk", about_clock("register", "gate")) == refused("name_taken")
    expect retire("yard") == refused("unknown_clock")
    expect is_refused(retire("gate", " "), "malformed")
  })
}

// Each period that's listed after this time, as JSON.
fn periods_after(time: Str) -> List<Text> {
  reply = send("clerk", json.object().put("type", "periods").put("after", time).finish())
  expect has_type(reply, "periods")
  json.parse(reply).at("periods").items().map(period => period.json())
}

test "a second clerk who closes or retires gets the first one's record" {
  with_server(() => {
    _ = add_clock("gate")
    expect has_type(confirm("gate", apr(1), 0), "confirmed")
    expect sign_in_clerk("sam", sam_token) == welcome
    january = send("sam", close_message(jan(31)))
    expect json.parse(january).at("closed_by").text() == "sam"
    _ = register("yard")
    expect close_period("2026-01-31T01:00:00+01:00") == january

    retired = send("sam", retire_message("yard", "stolen"))
    expect retired.contains(`"retired":{"by":"sam",`) and retire("yard", "lost") == retired
    february = close_period(feb(28))
    expect json.parse(february).at("closed_by").text() == "pat"
    expect february.ends_with(`"closed_without":["yard"]}`)

    // The list goes on from any time, and not just from a cutoff.
    both = [january, february].map(reply => reply.replace(`"type":"closed",`, ""))
    expect periods_after(jan(15)) == both
    expect periods_after(feb(10)) == both[1..]
    expect periods_after(mar(31)).is_empty()
  })
}

// ## Races and faults

test "a punch that races a close is in the period from the first fetch, or else kept aside" {
  with_server(() => {
    _ = add_clock("gate")
    expect has_type(confirm("gate", jan(7), 0), "confirmed")
    (_, as_closed) = simulate(
      only: [],
      () => tasks.all(
        () => {
          expect upload("gate", [punch(1, jan(1))]) == acknowledged([1])
        },
        () => {
          fetch = `{"type":"fetch","cutoff":"2026-01-07T00:00:00Z"}`
          messages_in(
            write_bytes("clerk", frame(close_message(jan(7))) + frame(fetch), 10s).bytes()
          )
        },
      ),
    )

    found = (labels(fetch_page(jan(7))), labels(fetch_aside()))
    expect found == (["gate 1"], []) or found == ([], ["gate 1 closed_period"])
    expect as_closed[1].contains("gate") == (found.0.size == 1)
  })
}

test "of two clerks who close at once, each gets a period that doesn't overlap the other's" {
  with_server(() => {
    _ = add_clock("gate")
    expect upload("gate", [punch(1, jan(1)), punch(2, jan(8))]) == acknowledged([1, 2])
    expect has_type(confirm("gate", jan(14), 2), "confirmed")
    for number in [7, 14] { expect sign_in_clerk("clerk-{number}") == welcome }
    replies =
      simulate(only: [], () => tasks.map([7, 14], n => send("clerk-{n}", close_message(jan(n)))))

    if has_type(replies[0], "closed") {
      expect labels(fetch_page(jan(7))) == ["gate 1"] and labels(fetch_page(jan(14))) == ["gate 2"]
    } else {
      expect is_refused(replies[0], "already_closed")
      expect labels(fetch_page(jan(14))) == ["gate 1", "gate 2"]
    }
  })
}

test "a confirmation that races a retirement counts, or else the period names its clock" {
  with_server(() => {
    for clock in ["gate", "yard"] { _ = add_clock(clock) }
    (gate_reply, yard_reply, retire_reply) = simulate(
      only: [],
      () => tasks.all(
        () => confirm("gate", jan(7), 0),
        () => confirm("yard", jan(7), 0),
        () => retire("gate"),
      ),
    )

    counted = has_type(gate_reply, "confirmed")
    expect counted or gate_reply == refused("retired")
    expect has_type(yard_reply, "confirmed") and has_type(retire_reply, "status")
    expect retire_reply.contains("confirmed_through") == counted
    expect close_period(jan(7))
      .ends_with(if counted { `"closed_without":[]}` } else { `"closed_without":["gate"]}` })
  })
}

test "whatever fails, a period that the clerk saw close stays closed" {
  with_server(() => {
    token = add_clock("gate")
    expect upload("gate", [punch(1, jan(1))]) == acknowledged([1])
    expect has_type(confirm("gate", jan(7), 1), "confirmed")
    reply = simulate(() => close_period(jan(7)))

    restart_after_power_loss()
    if not has_type(reply, "closed") { expect has_type(close_period(jan(7)), "closed") }
    expect sign_in_clock("gate", "gate", token) == welcome
    expect upload("gate", [punch(2, jan(2))]) == acknowledged([2])
    expect labels(fetch_page(jan(7))) == ["gate 1"]
    expect labels(fetch_aside()) == ["gate 2 closed_period"]
  })
}
