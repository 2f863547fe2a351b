// Who may sign in, what each caller may ask, and how many connections a clock may have.
import tasks
import server/scenarios { close, set_disk_fault, wait, write_bytes }
import /src/main {
  clerk_sign_in_message, frame, hang_up, messages_in, pat_token, restart_after_power_loss, send,
  sign_in_clerk, with_server,
}
import ./helpers/replies {
  acknowledged, has_type, is_refused, labels, positions_of, refused, welcome,
}
import ./helpers/requests {
  about_clock, clock_sign_in_message, close_message, confirm, confirm_message, end_conflict_message,
  fetch_aside, new_token, register, retire, settle_message, sign_in_clock, status, upload,
  upload_message,
}
import ./helpers/samples { apr, by_ann, by_bo, Few, jan, punch, Site }
import ./helpers/setups { add_clock }

with scenarios

// ## Tokens and roles

test "a stranger can't act as a clerk" {
  with_server(() => {
    wrong = frame(`{"type":"clerk","token":"a-guess"}`)
    reply = write_bytes("guesser", wrong + frame(about_clock("register", "gate")), 1s)
    expect messages_in(reply.bytes()) == [refused("bad_token")]
    expect reply.is_closed()

    expect is_refused(send("stranger", about_clock("register", "gate")), "malformed")
    expect register("gate").size == 32
  })
}

test "a registration survives a power failure" {
  with_server(() => {
    _ = register("yard")
    token = register("gate")
    restart_after_power_loss()
    expect sign_in_clock("gate", "gate", token) == welcome
    expect send("clerk", `{"type":"clocks"}`)
      == `{"type":"clocks","clocks":[{"clock":"gate","last_number":0},{"clock":"yard","last_number":0}]}`
    expect send("clerk", about_clock("register", "gate")) == refused("name_taken")
  })
}

test "a token signs in only its own clock" {
  with_server(() => {
    (gate_token, _) = (register("gate"), register("yard"))
    expect sign_in_clock("a", "yard", gate_token) == refused("bad_token")
    expect sign_in_clock("b", "nowhere", gate_token) == refused("bad_token")
    expect sign_in_clock("c", "gate", pat_token) == refused("bad_token")
    expect send("d", clerk_sign_in_message(gate_token)) == refused("bad_token")
  })
}

test "a clock can't make a clerk's requests, nor a clerk a clock's" {
  with_server(() => {
    _ = add_clock("gate")
    (connection, request) = each(
      ("gate", about_clock("register", "yard")),
      ("gate", about_clock("new_token", "gate")),
      ("gate", `{"type":"retire","clock":"gate","reason":"tired"}`),
      ("gate", end_conflict_message("gate", 1)),
      ("gate", `{"type":"clocks"}`),
      ("gate", close_message(jan(7))),
      ("gate", `{"type":"periods"}`),
      ("gate", `{"type":"fetch","cutoff":"2026-01-07T00:00:00Z"}`),
      ("gate", `{"type":"fetch_aside"}`),
      ("gate", settle_message([1], "dismiss")),
      ("clerk", upload_message([punch(1, jan(1))])),
      ("clerk", confirm_message(jan(7), 0)),
      ("clerk", `{"type":"status"}`),
    )
    expect is_refused(send(connection, request), "malformed")
  })
}

test "a stranger or a clock gets the same replies, whatever another clock has done" {
  with_server(() => {
    _ = add_clock("gate")
    if each(false, true) {
      _ = add_clock("yard")
      expect upload("yard", [punch(1, jan(2), "bo"), punch(3, "9999-01-01T00:00:00Z")])
        == acknowledged([1, 3])
      expect upload("yard", [punch(1, jan(3), "bo")]) == refused("conflict", number: 1)
    }

    expect sign_in_clock("stranger", "yard", "a-guess") == refused("bad_token")
    expect upload("gate", [punch(1, jan(1))]) == acknowledged([1])
    expect confirm("gate", jan(7), 3) == refused("missing", number: 2)
    expect status("gate") == `{"type":"status","clock":"gate","last_number":1,"first_missing":2}`
  })
}

test "a token that has been replaced can't upload or confirm on a connection that's open" {
  with_server(() => {
    _ = add_clock("gate")
    expect has_type(send("clerk", about_clock("new_token", "gate")), "token")
    request = each(upload_message([punch(1, jan(1))]), confirm_message(jan(7), 0))
    expect send("gate", request) == refused("bad_token")
    expect send("clerk", `{"type":"clocks"}`)
      == `{"type":"clocks","clocks":[{"clock":"gate","last_number":0}]}`
  })
}

test "a new token ends the old one, even on a connection that's open" {
  with_server(() => {
    old_token = add_clock("gate")
    expect status("gate") == `{"type":"status","clock":"gate","last_number":0}`

    replacement = new_token("gate")
    expect status("gate") == refused("bad_token")
    expect sign_in_clock("gate", "gate", old_token) == refused("bad_token")
    expect sign_in_clock("gate", "gate", replacement) == welcome
    expect send("clerk", about_clock("new_token", "yard")) == refused("unknown_clock")
  })
}

test "a retired clock that's given a new token can upload only with that one" {
  with_server(() => {
    _ = add_clock("gate")
    expect has_type(retire("gate"), "status")
    token = new_token("gate")
    reply = write_bytes("gate", frame(upload_message([by_ann(1)])), 1s)
    expect messages_in(reply.bytes()) == [refused("bad_token")] and reply.is_closed()

    expect sign_in_clock("gate", "gate", token) == welcome
    expect upload("gate", [by_bo(2)]) == acknowledged([2])
    expect confirm("gate", apr(1), 2) == refused("retired")
    expect status("gate").contains(`"first_missing":1,`)
    expect labels(fetch_aside()) == ["gate 2 retired_clock"] and positions_of(fetch_aside()) == [1]
  })
}

// ## A clock's connections

// Signs in on that many new connections, and returns their names.
fn sign_in_many(count: Size, prefix: Str, clock: Str, token: Str) -> List<Text> {
  names = List.filled_by(count, i => "{prefix}-{i}")
  for name in names { expect sign_in_clock(name, clock, token) == welcome }
  names
}

fn expect_no_place(clock: Str, token: Str) {
  hang_up("extra")
  sign_in = clock_sign_in_message(clock, token)
  reply = write_bytes("extra", frame(sign_in) + frame(`{"type":"status"}`), 1s)
  expect messages_in(reply.bytes()) == [refused("try_later")]
  expect reply.is_closed()
}

test "a clock may have 16 connections with its current token, and a clerk any number" {
  with_server(() => {
    token = register("gate")
    if each(false, true) { _ = retire("gate") }
    open = sign_in_many(16, "first", "gate", token)
    expect_no_place("gate", token)
    expect sign_in_clock("guesser", "gate", "a-guess") == refused("bad_token")

    _ = add_clock("yard")
    for i in 0..20 { expect sign_in_clerk("clerk-{i}") == welcome }
    for name in open { expect has_type(status(name), "status") }

    close(open[0])
    expect is_refused(send(open[1], "[]"), "malformed")
    _ = sign_in_many(2, "again", "gate", token)
    expect_no_place("gate", token)

    replacement = new_token("gate")
    _ = sign_in_many(16, "new", "gate", replacement)
    expect_no_place("gate", replacement)
    expect status(open[2]) == refused("bad_token")
  })
}

type Ending = hangs_up | hangs_up_in_a_frame | hangs_up_before_a_reply | malformed | too_long

fn end_connection(name: Str, ending: Ending) {
  match ending {
    :hangs_up => close(name)
    :hangs_up_in_a_frame => {
      _ = write_bytes(name, frame(`{"type":"status"}`)[..6], 1ms)
      close(name)
    }
    :hangs_up_before_a_reply => {
      set_disk_fault(:slow(100ms))
      request = frame(upload_message([punch(1, jan(1))]))
      _ = write_bytes(name, request, 1ms)
      close(name)
      set_disk_fault(:ok)
      wait(1s)
    }
    // The server hangs up on these, and their places are free though the client hasn't.
    :malformed => { expect write_bytes(name, frame("[]"), 1s).is_closed() }
    :too_long => {
      expect write_bytes(name, u32(1 << 21).be_bytes(), 1s).is_closed()
    }
  }
}

type ConnectionStep =
  | sign_in(site: Site, count: Few)
  | end(site: Site, Ending)
  | new_token(site: Site)
  | all_fall_idle

type ConnectionSteps = List<ConnectionStep> where it.size <= 10

test "a clock gets in exactly when its token has under 16 connections" (steps: ConnectionSteps) {
  set_time_limit(120s)
  with_server(() => {
    var tokens = Site.all.map(site => register(site.name))
    var open = Site.all.map(site => sign_in_many(14, site.name, site.name, tokens[Int(site)]))

    // In the end, each clock takes all the places that it has left.
    filling: List<ConnectionStep> = Site.all.flat_map(site => List.filled(5, :sign_in(site, 4)))
    for i, step in steps + filling {
      match step {
        :sign_in(site, count) => for n in 0..count {
          if open[Int(site)].size == 16 {
            expect_no_place(site.name, tokens[Int(site)])
            break
          }

          open[Int(site)].append(sign_in_many(1, "{i}-{n}", site.name, tokens[Int(site)]))
        }
        :end(site, ending) => if open[Int(site)].pop() is some(name) {
          end_connection(name, ending)
        }
        :new_token(site) => {
          tokens[Int(site)] = new_token(site.name)
          open[Int(site)].clear()
        }
        :all_fall_idle => {
          wait(6m, jumps: 6)
          for edit names in open { names.clear() }
          expect sign_in_clerk("clerk") == welcome
        }
      }
    }

    for names in open {
      for name in names { expect has_type(status(name), "status") }
    }
  })
}

// ## Races

test "of several sign-ins at once, just those that fit get in" {
  with_server(() => {
    token = register("gate")
    _ = sign_in_many(14, "first", "gate", token)
    replies =
      simulate(only: [], () => tasks.map_index(4, i => sign_in_clock("racer-{i}", "gate", token)))
    expect replies.sorted() == [refused("try_later"), refused("try_later"), welcome, welcome]
  })
}
