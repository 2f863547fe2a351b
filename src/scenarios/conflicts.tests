// A clock that gives one number to two punches.
import tasks
import server/scenarios
import /src/main { restart_after_power_loss, send, with_server }
import ./helpers/replies {
  acknowledged, as_fetched, has_type, held_up, is_refused, labels, refused, welcome,
}
import ./helpers/requests {
  close_period, confirm, confirm_message, end_conflict, end_conflict_message, fetch_aside,
  fetch_page, retire, sign_in_clock, status, upload, upload_message,
}
import ./helpers/samples { by_ann, by_bo, by_cy, feb, jan, punch }
import ./helpers/setups { add_clock }

with scenarios

// ## Beginning a conflict

test "a batch that gives a number to a different punch isn't acknowledged, or saved" {
  with_server(() => {
    _ = add_clock("gate")
    expect upload("gate", [punch(1, jan(1))]) == acknowledged([1])

    different =
      each(punch(1, jan(2)), punch(1, jan(1), "bo"), punch(1, jan(1)).replace("start", "stop"))
    expect upload("gate", [punch(2, jan(2)), different]) == refused("conflict", number: 1)
    expect status("gate").contains(`"last_number":1`)
  })
}

test "a batch that disagrees with itself isn't acknowledged, or saved" {
  with_server(() => {
    _ = add_clock("gate")
    expect upload("gate", [punch(1, jan(1)), punch(1, jan(2))]) == refused("conflict", number: 1)
    expect status("gate")
      == `{"type":"status","clock":"gate","last_number":0,"conflict":1,"disputed":`
        + punch(1, jan(2))
        + "}"
  })
}

test "a clash between two new punches in a batch holds a period up" {
  with_server(() => {
    _ = add_clock("gate")
    expect has_type(confirm("gate", feb(1), 0), "confirmed")
    expect upload("gate", [by_ann(1), by_bo(1)]) == refused("conflict", number: 1)
    expect close_period(jan(31)) == held_up([("gate", "conflict")])
    expect status("gate").contains(`"last_number":0,`)
    expect status("gate").ends_with(`"conflict":1,"disputed":` + by_bo(1) + "}")
  })
}

// ## Ending one

test "a conflict lasts until a clerk ends it, though the clock resends the first punch" {
  with_server(() => {
    token = add_clock("gate")
    expect upload("gate", [by_ann(1)]) == acknowledged([1])
    expect upload("gate", [by_bo(1)]) == refused("conflict", number: 1)
    restart_after_power_loss()
    expect sign_in_clock("gate", "gate", token) == welcome
    expect upload("gate", [by_ann(1)]) == refused("conflict", number: 1)
    expect confirm("gate", feb(1), 1) == refused("conflict", number: 1)

    in_conflict =
      `{"type":"status","clock":"gate","last_number":1,"conflict":1,"disputed":` + by_bo(1) + "}"
    expect status("gate") == in_conflict
    expect close_period(jan(31)) == held_up([("gate", "conflict")])
    expect end_conflict("gate", 2) == in_conflict
    for _ in 0..2 {
      expect end_conflict("gate", 1) == `{"type":"status","clock":"gate","last_number":1}`
    }

    expect close_period(jan(31)) == held_up([("gate", "unconfirmed")])
    expect has_type(confirm("gate", feb(1), 1), "confirmed")
    expect has_type(close_period(jan(31)), "closed")
    expect fetch_page(jan(31)) == [as_fetched("gate", by_ann(1))]
    expect fetch_aside().is_empty()
  })
}

test "a clock that was reset holds a period up, even if its numbers happen to add up" {
  with_server(() => {
    token = add_clock("gate")
    expect upload("gate", [punch(1, jan(1))]) == acknowledged([1])
    expect has_type(confirm("gate", jan(7), 1), "confirmed")

    conflict = refused("conflict", number: 1)
    expect upload("gate", [punch(1, jan(6))]) == conflict
    restart_after_power_loss()
    expect sign_in_clock("gate", "gate", token) == welcome
    expect confirm("gate", jan(8), 1) == conflict
    expect upload("gate", [punch(2, jan(9))]) == conflict
    expect status("gate").contains(`"conflict":1`)
    expect close_period(jan(7)) == held_up([("gate", "conflict")])

    // If it was only a garbled resend, the clerk can put things right.
    expect has_type(end_conflict("gate", 1), "status")
    expect upload("gate", [punch(1, jan(1)), punch(2, jan(9))]) == acknowledged([1, 2])
    expect has_type(close_period(jan(7)), "closed")
  })
}

test "a conflict keeps its number, even on a retired clock, and a later clash begins another" {
  with_server(() => {
    _ = add_clock("gate")
    expect upload("gate", [by_ann(1), by_bo(2)]) == acknowledged([1, 2])
    for number in [1, 2] {
      expect upload("gate", [by_cy(number)]) == refused("conflict", number: 1)
    }

    expect status("gate").ends_with(`"conflict":1,"disputed":` + by_cy(1) + "}")

    _ = retire("gate")
    expect upload("gate", [by_cy(3)]) == refused("conflict", number: 1)
    expect has_type(end_conflict("gate", 1), "status")
    expect upload("gate", [by_cy(3)]) == acknowledged([3])
    expect labels(fetch_aside()) == ["gate 3 retired_clock"]
    expect upload("gate", [by_cy(2)]) == refused("conflict", number: 2)

    expect end_conflict("nowhere", 1) == refused("unknown_clock")
    expect is_refused(send("gate", end_conflict_message("gate", 2)), "malformed")
  })
}

// ## Races and faults

test "a clash that races the end of a conflict gets the old number, or begins a new conflict" {
  with_server(() => {
    _ = add_clock("gate")
    expect upload("gate", [by_ann(1), by_bo(2)]) == acknowledged([1, 2])
    expect upload("gate", [by_cy(1)]) == refused("conflict", number: 1)
    (reply, ended) = simulate(
      only: [],
      () => tasks.all(() => upload("gate", [by_cy(2)]), () => end_conflict("gate", 1)),
    )

    expect ended == `{"type":"status","clock":"gate","last_number":2}`
    if reply == refused("conflict", number: 1) {
      expect status("gate") == ended
    } else {
      expect reply == refused("conflict", number: 2)
      expect status("gate").ends_with(`"conflict":2,"disputed":` + by_cy(2) + "}")
    }
  })
}

test "whatever fails, a conflict or a gap that the clock was told of holds a period up" {
  with_server(() => {
    _ = add_clock("gate")
    expect has_type(confirm("gate", feb(1), 0), "confirmed")
    (request, reason) = each(
      (upload_message([by_ann(1), by_bo(1)]), "conflict"),
      (confirm_message(feb(1), 1), "missing"),
    )
    reply = simulate(() => send("gate", request))

    restart_after_power_loss()
    if reply == refused(reason, number: 1) {
      expect close_period(jan(31)) == held_up([("gate", reason)])
    }

    expect send("clerk", `{"type":"clocks"}`).contains(`"last_number":0,`)
  })
}
