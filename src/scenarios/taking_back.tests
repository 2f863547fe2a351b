// Taking a settlement back, and settling the punch a second time.
import json
import tasks
import time
import server/scenarios { set_disk_fault, wait, write_bytes }
import /src/main { frame, restart_after_power_loss, sam_token, send, sign_in_clerk, with_server }
import ./helpers/replies {
  acknowledged, has_type, is_refused, labels, numbers_of, positions_of, punch_list, refused,
  settlements, take_backs, welcome,
}
import ./helpers/requests {
  close_and_count, confirm, fetch_aside, fetch_page, fetch_unsettled, retire, settle,
  settle_message, settle_second, unsettle, unsettle_message, upload, with_second,
}
import ./helpers/samples { apr, by_ann, by_bo, feb, mar, punch, run_of }
import ./helpers/setups { add_clock, after_january, with_two_strays }

with scenarios

test "a dismissal that's taken back stays on record, and its punch can be carried" {
  with_two_strays(_ => {
    as_kept = fetch_aside()[0]
    expect has_type(settle([1, 2], "dismiss"), "settled")
    dismissal = json.parse(fetch_aside()[0]).at("aside").at("settled").json()
    wait(1s)
    asked_at = Clock.now()
    reply = unsettle([1])

    restart_after_power_loss()
    listed = fetch_unsettled()
    expect reply == punch_list("unsettled", listed)
    at = json.parse(listed[0]).at("aside").at("taken_back").at("at").text()
    expect time.parse(at) is some(moment) and asked_at <= moment <= Clock.now()
    record = `,"taken_back":{"by":"pat","at":"` + at + `","note":"slip","was":` + dismissal + "}}}"
    expect listed == [as_kept.replace("}}", record)]
    expect take_backs(listed) == ["pat slip dismiss pat late"]

    expect has_type(settle_second([1], "carry", "owed"), "settled")
    expect close_and_count(feb(28)) is none
    page = fetch_page(feb(28))
    expect numbers_of(page) == [1, 3] and page[0].ends_with(record)
    expect settlements(page) == ["carry pat owed {feb(28)}", ""]
    expect fetch_page(feb(28), after: page[0]) == page[1..]
  })
}

test "a carry that's taken back pays nothing, and repeating that keeps the first record" {
  with_two_strays(_ => {
    expect has_type(settle([1, 2], "carry"), "settled")
    reply = unsettle([2])
    expect unsettle([2], "again") == reply
    expect upload("gate", [by_bo(2)]) == acknowledged([2])
    if each(false, true) { restart_after_power_loss() }

    expect close_and_count(feb(28)) == 1
    expect numbers_of(fetch_page(feb(28))) == [1, 3]
    expect reply == punch_list("unsettled", fetch_unsettled())
    expect take_backs(fetch_aside()) == ["", "pat slip carry pat late"]
  })
}

test "a carry is final once its period has closed" {
  with_two_strays(_ => {
    expect has_type(settle([1], "carry"), "settled") and has_type(settle([2], "dismiss"), "settled")
    expect close_and_count(feb(28)) is none
    (as_closed, listed) = (fetch_page(feb(28)), fetch_aside())
    expect unsettle([2, 1, 9]) == refused("final", position: 1)

    expect settle([1], "carry") == punch_list("settled", listed[..1])
    expect close_and_count(mar(31)) is none
    expect unsettle([1]) == refused("final", position: 1)
    expect fetch_page(feb(28)) == as_closed and fetch_page(mar(31)).is_empty()
    expect fetch_aside() == listed
  })
}

test "a carry can be taken back after a close whose cutoff didn't reach its punch" {
  after_january(_ => {
    _ = retire("gate")
    expect upload("gate", [punch(1, feb(28)), punch(2, "2026-02-28T00:00:00.000001Z")])
      == acknowledged([1, 2])
    expect has_type(settle([1, 2], "carry"), "settled")
    expect close_and_count(feb(28)) is none
    expect unsettle([2, 1]) == refused("final", position: 1)
    expect has_type(unsettle([2]), "unsettled")
    expect close_and_count(mar(31)) == 1 and fetch_page(mar(31)).is_empty()
  })
}

test "a request to unsettle that's out of range, or from a clock, is malformed" {
  with_two_strays(_ => {
    expect has_type(settle([1], "dismiss"), "settled")
    (connection, request) = each(
      ("clerk", unsettle_message([])),
      ("clerk", unsettle_message([0])),
      ("clerk", unsettle_message([1, 1])),
      ("clerk", unsettle_message(run_of(1, 1_001))),
      ("clerk", unsettle_message([1], " ")),
      ("clerk", unsettle_message([1], "x".repeat(201))),
      ("clerk", `{"type":"unsettle","positions":[1],"action":"dismiss","note":"slip"}`),
      ("clerk", `{"type":"unsettle","positions":[1]}`),
      ("gate", unsettle_message([1])),
    )
    expect is_refused(send(connection, request), "malformed")
    expect sign_in_clerk("clerk") == welcome
    expect settlements(fetch_aside()) == ["dismiss pat late", ""]
  })
}

// ## Second settlements

test "a second settlement is final, and taking back is all or nothing" {
  with_two_strays(_ => {
    expect has_type(settle([1], "dismiss"), "settled")
    expect unsettle([2, 1]) == punch_list("unsettled", fetch_aside().reversed())
    expect take_backs(fetch_aside()) == ["pat slip dismiss pat late", ""]

    wait(1s)
    expect has_type(settle_second([1], "dismiss"), "settled")
    expect has_type(settle([1, 2], "dismiss"), "settled")
    listed = fetch_aside()
    first = json.parse(listed[0])
    expect first.at("aside").at("settled").at("at").text()
      > first.at("aside").at("taken_back").at("was").at("at").text()

    expect unsettle([2, 1, 9]) == refused("final", position: 1)
    for position in [3, 9, Int.max_value()] {
      expect unsettle([2, position, 1]) == refused("unknown_position", position: position)
    }

    expect fetch_aside() == listed
    expect settlements(listed) == ["dismiss pat late", "dismiss pat late"]
    expect take_backs(listed) == ["pat slip dismiss pat late", ""]
    expect settle([1], "carry") == refused("already_settled", position: 1)
    expect unsettle([2]) == punch_list("unsettled", fetch_unsettled())
  })
}

test "a duplicate still can't be carried, but its first copy can once that's unsettled again" {
  with_two_strays(_ => {
    _ = add_clock("yard")
    expect upload("yard", [by_ann(1)]) == acknowledged([1])
    expect has_type(confirm("yard", apr(1), 1), "confirmed")
    expect labels(fetch_aside(after: 2)) == ["yard 1 duplicate"]
    expect has_type(settle([1, 2, 3], "dismiss"), "settled")
    expect close_and_count(feb(28)) is none

    expect has_type(unsettle([3, 1]), "unsettled")
    expect settle([3], "carry") == refused("stale", position: 3)
    expect settle_second([3], "carry") == refused("duplicate", position: 3)
    expect has_type(settle_second([1], "carry"), "settled")
    expect close_and_count(mar(31)) == 1
    expect labels(fetch_page(mar(31))) == ["gate 1 closed_period"]
    expect close_and_count(feb(28)) is none
    expect labels(fetch_page(feb(28))) == ["gate 3"]
  })
}

test "a settle that's repeated after another clerk took it back is refused" {
  with_two_strays(_ => {
    action = each("dismiss", "carry")
    expect has_type(settle([1], action), "settled")
    expect sign_in_clerk("sam", sam_token) == welcome
    expect has_type(send("sam", unsettle_message([1])), "unsettled")

    restart_after_power_loss()
    for positions in [run_of(1, 1), [2, 1]] {
      expect settle(positions, action) == refused("stale", position: 1)
    }

    expect positions_of(fetch_unsettled()) == [1, 2]
  })
}

test "a second settlement has to be asked for, and `second` is ignored once a punch is settled" {
  after_january(_ => {
    expect upload("gate", [by_ann(1), by_bo(2)]) == acknowledged([1, 2])
    expect has_type(settle([1], "dismiss"), "settled")
    expect sign_in_clerk("sam", sam_token) == welcome
    expect has_type(send("sam", unsettle_message([1])), "unsettled")
    expect settle_second([1, 2], "carry") == refused("stale", position: 2)
    expect positions_of(fetch_unsettled()) == [1, 2]

    reply = send("sam", with_second(settle_message([1], "carry"), "true"))
    expect reply == punch_list("settled", fetch_aside()[..1])
    expect settlements(fetch_aside()) == ["carry sam late", ""]
    expect settle_second([1], "carry") == reply and settle([1], "carry") == reply
    expect settle([1], "dismiss") == refused("already_settled", position: 1)
    expect unsettle([1]) == refused("final", position: 1)
    expect close_and_count(feb(28)) == 1
    expect labels(fetch_page(feb(28))) == ["gate 1 closed_period"]
  })
}

test "a carry is refused first as already settled, then as stale, and then for its date" {
  with_server(() => {
    _ = add_clock("gate")
    expect upload("gate", [punch(1, "2999-01-01T00:00:00Z")]) == acknowledged([1])
    expect positions_of(fetch_aside()) == [1]
    expect settle_second([1], "carry") == refused("stale", position: 1)
    expect settle([1], "carry") == refused("future_date", position: 1)
    expect has_type(settle([1], "dismiss"), "settled")
    expect settle([1], "carry") == refused("already_settled", position: 1)

    expect has_type(unsettle([1]), "unsettled")
    expect settle([1], "carry") == refused("stale", position: 1)
    expect settle_second([1], "carry") == refused("future_date", position: 1)
    expect has_type(settle_second([1], "dismiss"), "settled")
  })
}

// ## Races and faults

test "of two clerks who take a settlement back at once, the first is on record" {
  with_two_strays(_ => {
    expect has_type(settle([1, 2], "carry"), "settled")
    expect sign_in_clerk("sam", sam_token) == welcome
    replies = simulate(
      only: [],
      () => tasks.all(() => unsettle([1, 2]), () => send("sam", unsettle_message([2, 1], "mine"))),
    )

    listed = fetch_unsettled()
    expect replies == (punch_list("unsettled", listed), punch_list("unsettled", listed.reversed()))
    expect take_backs(listed) == ["pat slip carry pat late", "pat slip carry pat late"]
      or take_backs(listed) == ["sam mine carry pat late", "sam mine carry pat late"]
  })
}

test "a settle that's repeated while another clerk takes it back leaves the punch unsettled" {
  with_two_strays(_ => {
    first = settle([1], "dismiss")
    expect sign_in_clerk("sam", sam_token) == welcome
    (to_pat, to_sam) = simulate(
      only: [],
      () => tasks.all(() => settle([1], "dismiss"), () => send("sam", unsettle_message([1]))),
    )

    expect to_pat == first or to_pat == refused("stale", position: 1)
    expect to_sam == punch_list("unsettled", fetch_aside()[..1])
    expect positions_of(fetch_unsettled()) == [1, 2]
  })
}

test "a carry that's taken back during a close is in no period, or else is final" {
  with_two_strays(_ => {
    expect has_type(settle([1, 2], "carry"), "settled")
    expect sign_in_clerk("sam", sam_token) == welcome
    (reply, (unsettled, as_closed)) = simulate(
      only: [],
      () => tasks.all(
        () => send("sam", unsettle_message([1])),
        () => (close_and_count(feb(28)), fetch_page(feb(28))),
      ),
    )

    expect fetch_page(feb(28)) == as_closed
    if has_type(reply, "unsettled") {
      expect unsettled == 1 and numbers_of(as_closed) == [2, 3]
    } else {
      expect reply == refused("final", position: 1)
      expect unsettled is none and numbers_of(as_closed) == [1, 2, 3]
    }
  })
}

test "a repeated unsettle gets no reply while the first is still on its way to the disk" {
  with_two_strays(_ => {
    expect has_type(settle([1], "carry"), "settled")
    expect sign_in_clerk("sam", sam_token) == welcome
    set_disk_fault(:slow(3s))
    message = frame(unsettle_message([1]))
    for clerk in ["clerk", "sam"] { expect write_bytes(clerk, message, 500ms).bytes().is_empty() }
    expect write_bytes("sam", "", 20s).bytes().utf8_lossy().contains(`"taken_back":{"by":"pat"`)
  })
}

test "whatever fails, a carry is taken back with its record, or not at all" {
  with_two_strays(_ => {
    expect has_type(settle([1, 2], "carry"), "settled")
    carried = fetch_aside()
    reply = simulate(() => unsettle([1, 2]))

    restart_after_power_loss()
    was_saved = fetch_aside() != carried
    if has_type(reply, "unsettled") { expect reply == punch_list("unsettled", fetch_unsettled()) }
    expect has_type(unsettle([1, 2], "again"), "unsettled")

    record = "pat {if was_saved { "slip" } else { "again" }} carry pat late"
    expect take_backs(fetch_unsettled()) == [record, record]
    expect close_and_count(feb(28)) == 2 and numbers_of(fetch_page(feb(28))) == [3]
  })
}
