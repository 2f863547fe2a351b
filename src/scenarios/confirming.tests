// A clock's word that it has sent everything up to a time.
import json
import tasks
import server/scenarios
import /src/main { restart_after_power_loss, with_server }
import ./helpers/replies { acknowledged, has_type, held_up, is_refused, labels, refused, welcome }
import ./helpers/requests {
  close_period, confirm, fetch_page, retire, sign_in_clock, status, upload,
}
import ./helpers/samples { apr, by_ann, by_bo, feb, february_punch, jan, mar, punch }
import ./helpers/setups { add_clock }

with scenarios

test "a confirmation needs every number, and has to cite the last" {
  with_server(() => {
    _ = add_clock("gate")
    expect has_type(confirm("gate", jan(1), 0), "confirmed")
    expect upload("gate", [punch(1, jan(2)), punch(3, jan(4))]) == acknowledged([1, 3])
    expect confirm("gate", jan(5), 3) == refused("missing", number: 2)
    expect confirm("gate", jan(5), 1) == refused("not_last", number: 3)

    expect upload("gate", [punch(2, jan(3))]) == acknowledged([2])
    expect confirm("gate", jan(5), 4) == refused("missing", number: 4)
    expect status("gate").contains(jan(1))
    expect confirm("gate", jan(5), 3)
      == `{"type":"confirmed","through":"2026-01-05T00:00:00.000Z","last_number":3}`
    expect status("gate").contains(jan(5))
  })
}

test "an earlier confirmation doesn't take back a later one" {
  with_server(() => {
    _ = add_clock("gate")
    for number in [5, 5, 2] {
      expect has_type(confirm("gate", jan(number), 0), "confirmed")
    }

    expect status("gate").contains(jan(5))
  })
}

test "a clock can't confirm the future, and is told the server's time" {
  with_server(() => {
    _ = add_clock("gate")
    reply = json.parse(confirm("gate", "{Clock.now() + 1s}", 0))
    expect reply.at("error").text() == "future"
    expect not status("gate").contains("confirmed_through")
    expect has_type(confirm("gate", reply.at("now").text(), 0), "confirmed")
  })
}

test "a confirmation is refused first as retired, then for a conflict, and then for the future" {
  with_server(() => {
    _ = add_clock("gate")
    far_ahead = "2999-01-01T00:00:00Z"
    expect upload("gate", [by_ann(1)]) == acknowledged([1])
    expect is_refused(confirm("gate", far_ahead, 5), "future")
    expect status("gate") == `{"type":"status","clock":"gate","last_number":1}`

    expect upload("gate", [by_bo(1)]) == refused("conflict", number: 1)
    expect confirm("gate", far_ahead, 5) == refused("conflict", number: 1)
    expect has_type(retire("gate"), "status")
    expect confirm("gate", far_ahead, 5) == refused("retired")
  })
}

// ## Missing numbers

test "a number that goes missing after a confirmation holds a period up" {
  with_server(() => {
    _ = add_clock("gate")
    expect has_type(confirm("gate", jan(7), 0), "confirmed")
    expect upload("gate", [punch(2, jan(8))]) == acknowledged([2])
    expect close_period(jan(7)) == held_up([("gate", "missing")])
    expect upload("gate", [punch(1, jan(6))]) == acknowledged([1])
    expect has_type(close_period(jan(7)), "closed")
  })
}

test "a number that a refused confirmation cited holds a period up until it arrives" {
  with_server(() => {
    token = add_clock("gate")
    expect has_type(confirm("gate", feb(1), 0), "confirmed")
    expect confirm("gate", feb(1), 2) == refused("missing", number: 1)
    restart_after_power_loss()
    expect sign_in_clock("gate", "gate", token) == welcome
    expect close_period(jan(31)) == held_up([("gate", "missing")])
    expect status("gate").contains(`"last_number":0,"first_missing":1,`)

    expect upload("gate", [by_ann(1)]) == acknowledged([1])
    expect status("gate").contains(`"last_number":1,"first_missing":2,`)
    expect close_period(jan(31)) == held_up([("gate", "missing")])

    expect upload("gate", [by_bo(2)]) == acknowledged([2])
    expect has_type(close_period(jan(31)), "closed")
    expect labels(fetch_page(jan(31))) == ["gate 1", "gate 2"]
  })
}

test "a garbled number holds a period up only until the clock confirms that time again" {
  with_server(() => {
    _ = add_clock("gate")
    expect has_type(confirm("gate", feb(1), 0), "confirmed")
    expect confirm("gate", feb(1), 9_000_000) == refused("missing", number: 1)
    expect is_refused(confirm("gate", "2999-01-01T00:00:00Z", 0), "future")
    expect close_period(jan(31)) == held_up([("gate", "missing")])

    expect has_type(confirm("gate", feb(1), 0), "confirmed")
    expect not status("gate").contains("first_missing")
    expect has_type(close_period(jan(31)), "closed")
    expect fetch_page(jan(31)).is_empty()
  })
}

test "a delayed confirmation for an earlier time leaves a gap as it is, even after a restart" {
  with_server(() => {
    token = add_clock("gate")
    expect has_type(confirm("gate", apr(1), 0), "confirmed")
    expect confirm("gate", apr(3), 5) == refused("missing", number: 1)
    restart_after_power_loss()
    expect sign_in_clock("gate", "gate", token) == welcome

    for through in [jan(1), apr(2)] {
      expect confirm("gate", through, 0)
        == json.object()
          .put("type", "confirmed")
          .put("through", through)
          .put("last_number", 0)
          .finish()
    }

    expect status("gate")
      .ends_with(`"first_missing":1,"confirmed_through":"2026-04-02T00:00:00.000Z"}`)
    expect close_period(jan(31)) == held_up([("gate", "missing")])

    expect has_type(confirm("gate", apr(3), 0), "confirmed")
    expect not status("gate").contains("first_missing")
    expect has_type(close_period(jan(31)), "closed") and fetch_page(jan(31)).is_empty()
  })
}

test "a confirmation for an earlier time can raise the cited number, but not lower it" {
  with_server(() => {
    _ = add_clock("gate")
    expect has_type(confirm("gate", apr(1), 0), "confirmed")
    expect confirm("gate", mar(1), 3) == refused("missing", number: 1)
    expect confirm("gate", mar(2), 1) == refused("missing", number: 1)
    expect upload("gate", [by_ann(1)]) == acknowledged([1])
    expect status("gate").contains(`"first_missing":2,`)
    expect close_period(jan(31)) == held_up([("gate", "missing")])

    expect upload("gate", [by_bo(2), february_punch(3)]) == acknowledged([2, 3])
    expect has_type(close_period(jan(31)), "closed")
    expect labels(fetch_page(jan(31))) == ["gate 1", "gate 2"]
  })
}

test "a number that's only cited doesn't count toward the quota of gaps" {
  with_server(() => {
    _ = add_clock("gate")
    expect confirm("gate", feb(1), 10_000_000) == refused("missing", number: 1)
    evens = List.filled_by(1_000, i => punch(2 * i + 2, jan(1)))
    expect has_type(upload("gate", evens), "acknowledged")
  })
}

// ## Races

test "a gap holds a period up, whether an earlier confirmation arrives before it or after" {
  with_server(() => {
    token = add_clock("gate")
    expect sign_in_clock("delayed", "gate", token) == welcome
    (latest, earlier) = simulate(
      only: [],
      () => tasks.all(() => confirm("gate", apr(1), 5), () => confirm("delayed", feb(1), 0)),
    )

    expect latest == refused("missing", number: 1) and has_type(earlier, "confirmed")
    expect close_period(jan(31)) == held_up([("gate", "missing")])
  })
}
