// Uploading punches, and why one is kept aside. Conflicts and duplicates have their own files.
import tasks
import server/scenarios { move_clock, set_disk_fault, wait, write_bytes }
import /src/main { frame, messages_in, restart_after_power_loss, send, sign_in_clerk, with_server }
import ./helpers/replies {
  acknowledged, as_fetched, has_type, is_refused, labels, refused, welcome,
}
import ./helpers/requests {
  close_message, confirm_message, fetch_aside, fetch_page, sign_in_clock, status, upload,
  upload_message,
}
import ./helpers/samples { by_ann, jan, punch }
import ./helpers/setups { add_clock, confirm_and_close }

with scenarios

test "punches are acknowledged in any order, and again when they're resent" {
  with_server(() => {
    token = add_clock("gate")
    expect upload("gate", []) == acknowledged([])
    expect upload("gate", [punch(4, jan(4)), punch(1, jan(1))]) == acknowledged([4, 1])

    restart_after_power_loss()
    expect sign_in_clock("gate", "gate", token) == welcome
    expect status("gate") == `{"type":"status","clock":"gate","last_number":4,"first_missing":2}`
    expect upload("gate", [1, 2, 3, 3].map(n => punch(n, jan(n)))) == acknowledged([1, 2, 3, 3])
    expect status("gate") == `{"type":"status","clock":"gate","last_number":4}`
  })
}

test "the quota of gaps is about what a whole batch leaves, whatever its order" {
  with_server(() => {
    _ = add_clock("gate")
    evens = List.filled_by(1_000, i => punch(2 * i + 2, jan(1)))
    expect has_type(upload("gate", evens), "acknowledged")
    expect upload("gate", [punch(2_002, jan(1))]) == refused("too_many_gaps")

    numbers = each([2_001, 2_002], [2_002, 2_001], [2_002, 1])
    expect upload("gate", numbers.map(n => punch(n, jan(1)))) == acknowledged(numbers)
  })
}

test "a punch that's out of range is malformed" {
  with_server(() => {
    _ = add_clock("gate")
    bad = each(
      punch(0, jan(1)),
      punch(10_000_001, jan(1)),
      punch(1, jan(32)),
      punch(1, jan(1), ""),
      punch(1, jan(1), "x".repeat(129)),
    )
    expect is_refused(upload("gate", [bad]), "malformed")
  })
}

// ## Keeping a punch aside

test "a stray is kept aside once, and its period stays as it was" {
  with_server(() => {
    token = add_clock("gate")
    expect upload("gate", [punch(1, jan(1))]) == acknowledged([1])
    confirm_and_close("gate", jan(7), 1)
    as_closed = fetch_page(jan(7))

    for _ in 0..2 {
      expect upload("gate", [punch(1, jan(1)), punch(3, jan(7)), punch(2, jan(2))])
        == acknowledged([1, 3, 2])
      restart_after_power_loss()
      expect sign_in_clock("gate", "gate", token) == welcome
    }

    confirm_and_close("gate", jan(14), 3)
    expect fetch_page(jan(7)) == as_closed and fetch_page(jan(14)).is_empty()
    expect labels(fetch_aside()) == ["gate 3 closed_period", "gate 2 closed_period"]
    expect labels(fetch_aside(after: 1)) == ["gate 2 closed_period"]
    expect fetch_aside(after: 2).is_empty()
  })
}

test "a punch dated over a day ahead is kept aside, and isn't paid again when its day comes" {
  with_server(() => {
    _ = add_clock("gate")
    now = Clock.now()
    expect upload("gate", [punch(1, "{now + 23h}"), punch(2, "{now + 25h}")])
      == acknowledged([1, 2])
    move_clock(48h)
    confirm_and_close("gate", "{now + 47h}", 2)
    expect labels(fetch_page("{now + 47h}")) == ["gate 1"]
    expect labels(fetch_aside()) == ["gate 2 future_date"]
  })
}

// ## The ends of the calendar

test "an upload, a confirmation or a close is malformed if its year in UTC isn't 0000 to 9999" {
  with_server(() => {
    _ = add_clock("gate")
    at = each(
      "9999-12-31T23:59:59-05:00",
      "0000-01-01T00:00:00+01:00",
      "+010000-01-01T00:00:00Z",
      "0000-01-01T00:00:59.999999+00:01",
    )
    (connection, request) = each(
      ("gate", upload_message([by_ann(1), punch(2, at)])),
      ("gate", confirm_message(at, 0)),
      ("clerk", close_message(at)),
    )
    expect is_refused(send(connection, request), "malformed")
    expect sign_in_clerk("clerk") == welcome
    expect send("clerk", `{"type":"clocks"}`)
      == `{"type":"clocks","clocks":[{"clock":"gate","last_number":0}]}`
  })
}

test "the first and last instants of those years are accepted" {
  with_server(() => {
    _ = add_clock("gate")
    (first, last) = ("0000-01-01T00:00:00Z", "9999-12-31T23:59:59.999999Z")
    expect upload("gate", [punch(1, first), punch(2, last)]) == acknowledged([1, 2])
    confirm_and_close("gate", first, 2)
    expect fetch_page(first) == [as_fetched("gate", punch(1, "0000-01-01T00:00:00.000Z"))]
    expect labels(fetch_aside()) == ["gate 2 future_date"] and fetch_aside()[0].contains(last)
  })
}

// ## Races and faults

test "a punch that can't be saved isn't acknowledged" {
  with_server(() => {
    _ = add_clock("gate")
    set_disk_fault(:full)
    expect upload("gate", [punch(1, jan(1))]) == refused("try_later")

    set_disk_fault(:ok)
    wait(1m)
    expect upload("gate", [punch(1, jan(1))]) == acknowledged([1])
  })
}

test "a resend isn't acknowledged while the first upload is still on its way to the disk" {
  with_server(() => {
    token = add_clock("gate")
    expect sign_in_clock("gate-again", "gate", token) == welcome
    set_disk_fault(:slow(3s))
    message = frame(upload_message([punch(1, jan(1))]))
    expect write_bytes("gate", message, 500ms).bytes().is_empty()
    expect write_bytes("gate-again", message, 500ms).bytes().is_empty()

    expect messages_in(write_bytes("gate-again", "", 20s).bytes()) == [acknowledged([1])]
  })
}

test "a backlog sent on several connections at once reaches payroll once" {
  with_server(() => {
    token = add_clock("gate")
    for i in 0..3 { expect sign_in_clock("gate-{i}", "gate", token) == welcome }
    replies = simulate(only: [], () => tasks.map_index(3, i => {
      upload("gate-{i}", [punch(i + 1, jan(i + 1)), punch(i + 2, jan(i + 2))])
    }))

    expect replies == [acknowledged([1, 2]), acknowledged([2, 3]), acknowledged([3, 4])]
    confirm_and_close("gate", jan(7), 4)
    expect labels(fetch_page(jan(7))) == ["gate 1", "gate 2", "gate 3", "gate 4"]
  })
}

// These run many times, each with a different fault inside `simulate`: a crash, a power loss, a
// full disk or a failed sync, at each write and sync in turn.
test "whatever fails, a clock that erases only what's acknowledged loses and doubles nothing" {
  with_server(() => {
    token = add_clock("gate")
    confirm_and_close("gate", jan(1), 0)
    backlog = [punch(1, jan(1)), punch(2, jan(2))]
    reply = simulate(() => upload("gate", backlog))

    restart_after_power_loss()
    expect sign_in_clock("gate", "gate", token) == welcome
    if reply != acknowledged([1, 2]) { expect upload("gate", backlog) == acknowledged([1, 2]) }
    restart_after_power_loss()
    expect sign_in_clock("gate", "gate", token) == welcome

    confirm_and_close("gate", jan(7), 2)
    expect fetch_page(jan(1)).is_empty() and labels(fetch_page(jan(7))) == ["gate 2"]
    expect labels(fetch_aside()) == ["gate 1 closed_period"]
  })
}
