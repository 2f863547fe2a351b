// Dismissing and carrying the punches that were kept aside.
import json
import tasks
import time
import server/scenarios { move_clock, set_disk_fault, write_bytes }
import /src/main { frame, restart_after_power_loss, sam_token, send, sign_in_clerk, with_server }
import ./helpers/replies {
  acknowledged, as_fetched, has_type, is_refused, labels, numbers_of, positions_of, punch_list,
  refused, settlements, welcome,
}
import ./helpers/requests {
  close_and_count, close_period, confirm, fetch_aside, fetch_page, fetch_unsettled, retire, settle,
  settle_message, sign_in_clock, upload, with_second,
}
import ./helpers/samples {
  apr, by_ann, by_bo, by_cy, feb, february_punch, jan, mar, march_punch, punch,
}
import ./helpers/setups { add_clock, after_january }

with scenarios

test "a dismissal records who, when and why, for good, and pays nothing" {
  after_january(token => {
    expect upload("gate", [by_ann(1), by_bo(2), by_cy(3)]) == acknowledged([1, 2, 3])
    unsettled = fetch_aside()[1]
    asked_at = Clock.now()
    reply = settle([2], "dismiss")
    dismissed = fetch_aside()[1]
    expect reply == punch_list("settled", [dismissed])

    at = json.parse(dismissed).at("aside").at("settled").at("at").text()
    expect time.parse(at) is some(moment) and asked_at <= moment <= Clock.now()
    record = `,"settled":{"action":"dismiss","by":"pat","at":"` + at + `","note":"late"}}}`
    expect dismissed == unsettled.replace("}}", record)

    restart_after_power_loss()
    expect sign_in_clock("gate", "gate", token) == welcome
    expect upload("gate", [by_bo(2)]) == acknowledged([2])
    expect settle([3, 2], "dismiss", "again")
      == punch_list("settled", [fetch_aside()[2], dismissed])
    expect settlements(fetch_aside()) == ["", "dismiss pat late", "dismiss pat again"]
    expect has_type(close_period(feb(28)), "closed")
    expect fetch_page(jan(31)).is_empty() and fetch_page(feb(28)).is_empty()
  })
}

test "a request with a position past the end of the list settles nothing" {
  after_january(_ => {
    expect upload("gate", [by_ann(1)]) == acknowledged([1])
    position = each(2, Int.max_value())
    expect settle([1, position, 3], "dismiss") == refused("unknown_position", position: position)
    expect settlements(fetch_aside()) == [""]
  })
}

test "a request to settle that's out of range, or from a clock, is malformed" {
  after_january(_ => {
    expect upload("gate", [by_ann(1)]) == acknowledged([1])
    action = each("carry", "dismiss")
    (connection, request) = each(
      ("clerk", settle_message([], action)),
      ("clerk", settle_message([0], action)),
      ("clerk", settle_message([1, 1], action)),
      ("clerk", settle_message(List.filled_by(1_001, i => i + 1), action)),
      ("clerk", settle_message([1], "pay")),
      ("clerk", settle_message([1], action, " ")),
      ("clerk", settle_message([1], action, "x".repeat(201))),
      ("clerk", `{"type":"settle","positions":[1],"action":"carry"}`),
      ("clerk", with_second(settle_message([1], action), `"yes"`)),
      ("clerk", with_second(settle_message([1], action), "null")),
      ("gate", settle_message([1], action)),
    )
    expect is_refused(send(connection, request), "malformed")
    expect sign_in_clerk("clerk") == welcome
    expect settlements(fetch_aside()) == [""]
  })
}

test "settling is all or nothing, and a punch that's carried again is paid once" {
  after_january(_ => {
    expect upload("gate", [by_ann(1), by_bo(2)]) == acknowledged([1, 2])
    expect has_type(settle([1], "carry"), "settled")
    first = fetch_aside()[0]
    expect settle([2, 1, 9], "dismiss") == refused("already_settled", position: 1)
    expect settle([2, 9], "carry") == refused("unknown_position", position: 9)
    expect positions_of(fetch_unsettled()) == [2]
    expect settle([2, 1], "carry", "again") == punch_list("settled", [fetch_aside()[1], first])
    expect settlements(fetch_aside()) == ["carry pat late", "carry pat again"]
    expect upload("gate", [by_ann(1), by_bo(2)]) == acknowledged([1, 2])

    expect close_and_count(feb(28)) is none
    page = fetch_page(feb(28))
    expect labels(page) == ["gate 1 closed_period", "gate 2 closed_period"]
    expect settle([1], "carry") == punch_list("settled", page[..1])
    expect settlements(page[..1]) == ["carry pat late {feb(28)}"]
    expect close_and_count(mar(31)) is none and fetch_page(mar(31)).is_empty()
  })
}

// ## Carrying

test "a carried stray is in the next period, with its own time, and a dismissed one is in none" {
  after_january(_ => {
    expect upload("gate", [by_ann(1), by_bo(2), february_punch(3)]) == acknowledged([1, 2, 3])
    expect settle([2], "carry") == punch_list("settled", fetch_aside()[1..])
    expect settlements(fetch_aside()) == ["", "carry pat late"]
    expect has_type(settle([1], "dismiss"), "settled")
    restart_after_power_loss()

    expect close_and_count(feb(28)) is none
    page = fetch_page(feb(28))
    expect labels(page) == ["gate 2 closed_period", "gate 3"]
    expect json.parse(page[0]).at("at").text() == "2026-01-13T08:00:00.000Z"
    expect page[1] == as_fetched("gate", february_punch(3))
    expect fetch_page(feb(28), after: page[0]) == page[1..]

    expect close_and_count(mar(31)) is none
    expect fetch_page(jan(31)).is_empty() and fetch_page(mar(31)).is_empty()
    expect settlements(fetch_aside()) == ["dismiss pat late", "carry pat late {feb(28)}"]
    expect fetch_aside()[1] == page[0] and fetch_unsettled().is_empty()
  })
}

test "a carry changes no period that has closed" {
  after_january(_ => {
    expect upload("gate", [by_ann(1), by_bo(2)]) == acknowledged([1, 2])
    expect close_and_count(feb(28)) == 2
    expect has_type(settle([1], "carry"), "settled")
    expect settlements(fetch_aside()) == ["carry pat late", ""]
    expect fetch_page(feb(28)).is_empty()
    expect close_and_count(feb(28)) == 2
    expect close_and_count(mar(31)) == 1
    expect labels(fetch_page(mar(31))) == ["gate 1 closed_period"]
  })
}

test "a duplicate can be dismissed, but not carried" {
  after_january(_ => {
    expect upload("gate", [by_ann(1)]) == acknowledged([1])
    _ = add_clock("yard")
    expect upload("yard", [by_ann(1)]) == acknowledged([1])
    expect has_type(confirm("yard", apr(1), 1), "confirmed")
    expect labels(fetch_aside()) == ["gate 1 closed_period", "yard 1 duplicate"]
    expect settle([1, 2], "carry") == refused("duplicate", position: 2)
    expect settle([2], "carry") == refused("duplicate", position: 2)
    expect has_type(settle([1], "carry"), "settled") and has_type(settle([2], "dismiss"), "settled")
    expect settle([2], "carry") == refused("already_settled", position: 2)
    expect close_and_count(feb(28)) is none
    expect labels(fetch_page(feb(28))) == ["gate 1 closed_period"]
  })
}

test "a retired clock's punch is carried into a period that reaches its time" {
  after_january(_ => {
    _ = retire("gate")
    expect upload("gate", [february_punch(1), march_punch(2), punch(3, "2999-01-01T00:00:00Z")])
      == acknowledged([1, 2, 3])
    expect labels(fetch_aside()) == [1, 2, 3].map(n => "gate {n} retired_clock")
    expect settle([1, 2, 3], "carry") == refused("future_date", position: 3)
    expect has_type(settle([1, 2], "carry"), "settled")

    expect close_and_count(feb(28)) == 1
    expect labels(fetch_page(feb(28))) == ["gate 1 retired_clock"]
    expect settlements(fetch_aside()) == ["carry pat late {feb(28)}", "carry pat late", ""]
    expect has_type(settle([3], "dismiss"), "settled")
    expect close_and_count(mar(31)) is none
    expect labels(fetch_page(mar(31))) == ["gate 2 retired_clock"]
    expect settlements(fetch_page(mar(31))) == ["carry pat late {mar(31)}"]
  })
}

test "a punch from the future is carried once its time has come, even into the first period" {
  with_server(() => {
    for clock in ["gate", "yard"] { _ = add_clock(clock) }
    at = "{Clock.now() + 25h}"
    for clock in ["gate", "yard"] { expect upload(clock, [punch(1, at)]) == acknowledged([1]) }
    expect settle([2, 1], "carry") == refused("duplicate", position: 2)
    move_clock(24h)
    expect settle([1, 2], "carry") == refused("future_date", position: 1)
    move_clock(2h)
    reply = settle([1], "carry")
    move_clock(-2h)
    expect has_type(reply, "settled") and settle([1], "carry") == reply

    move_clock(2h)
    for clock in ["gate", "yard"] { _ = retire(clock) }
    expect close_and_count(at) == 1
    expect labels(fetch_page(at)) == ["gate 1 future_date"]
  })
}

// ## Races and faults

test "of two clerks who settle a punch at once, the first decides, and it's paid once at most" {
  after_january(_ => {
    expect upload("gate", [by_ann(1), by_bo(2)]) == acknowledged([1, 2])
    expect sign_in_clerk("sam", sam_token) == welcome
    action = each("carry", "dismiss")
    (to_pat, to_sam) = simulate(
      only: [],
      () => tasks.all(
        () => settle([1, 2], "carry"),
        () => send("sam", settle_message([2, 1], action, "mine")),
      ),
    )

    aside = fetch_aside()
    pat_won = settlements(aside) == ["carry pat late", "carry pat late"]
    expect pat_won or settlements(aside) == ["{action} sam mine", "{action} sam mine"]
    is_carried = pat_won or action == "carry"
    expect to_pat
      == if is_carried {
        punch_list("settled", aside)
      } else {
        refused("already_settled", position: 1)
      }

    expect to_sam
      == if pat_won and action == "dismiss" {
        refused("already_settled", position: 2)
      } else {
        punch_list("settled", aside.reversed())
      }

    expect close_and_count(feb(28)) is none
    expect numbers_of(fetch_page(feb(28))) == if is_carried { [1, 2] } else { [] }
  })
}

test "a carry that races a close is in that period from the first fetch, or else in the next" {
  after_january(_ => {
    expect upload("gate", [by_ann(1)]) == acknowledged([1])
    expect sign_in_clerk("sam", sam_token) == welcome
    (reply, (unsettled, as_closed)) = simulate(
      only: [],
      () => tasks.all(
        () => send("sam", settle_message([1], "carry")),
        () => (close_and_count(feb(28)), fetch_page(feb(28))),
      ),
    )

    expect has_type(reply, "settled") and close_and_count(mar(31)) is none
    expect fetch_page(feb(28)) == as_closed
    expect (unsettled, numbers_of(as_closed), numbers_of(fetch_page(mar(31))))
      == if as_closed.is_empty() { (some(1), [], [1]) } else { (none, [1], []) }
  })
}

test "a repeated settle gets no reply while the first is still on its way to the disk" {
  after_january(_ => {
    expect upload("gate", [by_ann(1)]) == acknowledged([1])
    expect sign_in_clerk("sam", sam_token) == welcome
    set_disk_fault(:slow(3s))
    message = frame(settle_message([1], "carry"))
    for clerk in ["clerk", "sam"] { expect write_bytes(clerk, message, 500ms).bytes().is_empty() }
    expect write_bytes("sam", "", 20s).bytes().utf8_lossy().contains(`"by":"pat"`)
  })
}

test "whatever fails, a carry is saved whole or not at all, and repeating it pays once" {
  after_january(_ => {
    expect upload("gate", [by_ann(1), by_bo(2)]) == acknowledged([1, 2])
    reply = simulate(() => settle([1, 2], "carry"))

    restart_after_power_loss()
    saved = fetch_aside()
    was_saved = settlements(saved) != ["", ""]
    if has_type(reply, "settled") { expect reply == punch_list("settled", saved) }
    expect has_type(settle([1, 2], "carry", "again"), "settled")
    for cutoff in [feb(28), mar(31)] { expect close_and_count(cutoff) is none }

    record = "carry pat {if was_saved { "late" } else { "again" }} {feb(28)}"
    expect settlements(fetch_page(feb(28))) == [record, record]
    expect fetch_page(jan(31)).is_empty() and fetch_page(mar(31)).is_empty()
  })
}
