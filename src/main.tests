// These tests run the real main on a simulated network, disk and clock.
import json
import tasks
import time
import server/scenarios {
  checkpoint, close, move_clock, power_loss, send_sigterm, set_disk_fault, start, wait, write_bytes,
}

with scenarios

// ## Helpers

const pat_token = "a-long-token-for-the-clerk"
const sam_token = "a-long-token-for-another-clerk"
const welcome = `{"type":"welcome"}`

// Starts an empty server whose clerks are Pat and Sam, and signs Pat in on the connection named
// "clerk".
fn with_server(scenario: fn()) {
  scenarios.run(
    main,
    settings: ["--listen", "127.0.0.1:8090", "CLERK_TOKENS=pat:{pat_token},sam:{sam_token}"],
    () => {
      expect sign_in_clerk("clerk") == welcome
      scenario()
    },
  )
}

fn frame(message: Str) -> List<u8> { concat([u32(message.size).be_bytes(), message]) }

// The messages in the whole frames that `bytes` begins with.
fn messages_in(bytes: [u8]) -> List<Text> {
  var messages = List<Text>(), at = 0
  while bytes.be32(at) is some(size) and bytes.slice(at + 4, at + 4 + size) is some(contents) {
    messages.push(contents.utf8_lossy())
    at += 4 + size
  }

  messages
}

// Sends a message on the named connection, which stays open. Returns the reply, which is empty if
// there wasn't one.
fn send(connection: Str, message: Str) -> Text {
  messages_in(write_bytes(connection, frame(message), 10s).bytes()).join("\n")
}

// The whole refusal, with the punch's number or position if it gives one.
fn refused(reason: Str, number: Int? = none, position: Int? = none) -> Text {
  var refusal = json.object().put("error", reason)
  if number is some(given) { refusal = refusal.put("number", given) }
  if position is some(given) { refusal = refusal.put("position", given) }
  refusal.finish()
}

// This ignores whatever else the refusal says.
fn is_refused(reply: Str, reason: Str) -> Bool {
  reply.starts_with(`{"error":` + json.quote(reason))
}

// The reply of that type which lists these punches.
fn punch_list(kind: Str, punches: [Text]) -> Text {
  `{"type":` + json.quote(kind) + `,"punches":[` + punches.join(",") + "]}"
}

// Drops the named connection, so that the next write opens a new one.
fn hang_up(connection: Str) {
  _ = write_bytes(connection, "", 1ms)  // `close` needs it to have been opened.
  close(connection)
}

fn clerk_sign_in_message(token: Str) -> Text {
  json.object().put("type", "clerk").put("token", token).finish()
}

// Signs in on a new connection of that name.
fn sign_in_clerk(connection: Str, token: Str = pat_token) -> Text {
  hang_up(connection)
  send(connection, clerk_sign_in_message(token))
}

fn about_clock(kind: Str, clock: Str) -> Text {
  json.object().put("type", kind).put("clock", clock).finish()
}

// Returns the clock's token.
fn register(clock: Str) -> Text {
  json.parse(send("clerk", about_clock("register", clock))).at("token").text()
}

fn clock_sign_in_message(clock: Str, token: Str) -> Text {
  json.object().put("type", "clock").put("clock", clock).put("token", token).finish()
}

fn sign_in_clock(connection: Str, clock: Str, token: Str) -> Text {
  hang_up(connection)
  send(connection, clock_sign_in_message(clock, token))
}

// Registers a clock, signs it in on a connection with its own name, and returns its token.
fn add_clock(clock: Str) -> Text {
  token = register(clock)
  expect sign_in_clock(clock, clock, token) == welcome
  token
}

fn status(connection: Str) -> Text { send(connection, `{"type":"status"}`) }

// Midnight in UTC on a day of 2026. The simulated date is later than all of these.
fn jan(day: Int) -> Text { midnight(1, day) }
fn feb(day: Int) -> Text { midnight(2, day) }
fn mar(day: Int) -> Text { midnight(3, day) }
fn apr(day: Int) -> Text { midnight(4, day) }

fn midnight(month: Int, day: Int) -> Text {
  "2026-{month.zero_pad(2)}-{day.zero_pad(2)}T00:00:00.000Z"
}

fn punch(number: Int, at: Str, worker: Str = "ann") -> Text {
  json.object()
    .put("number", number)
    .put("worker", worker)
    .put("kind", "start")
    .put("at", at)
    .finish()
}

// Three punches in January, and one in each of the next two months.
fn by_ann(number: Int) -> Text { punch(number, "2026-01-12T08:00:00.000Z", "ann") }
fn by_bo(number: Int) -> Text { punch(number, "2026-01-13T08:00:00.000Z", "bo") }
fn by_cy(number: Int) -> Text { punch(number, "2026-01-14T08:00:00.000Z", "cy") }
fn february_punch(number: Int) -> Text { punch(number, "2026-02-10T08:00:00.000Z", "cy") }
fn march_punch(number: Int) -> Text { punch(number, "2026-03-10T08:00:00.000Z", "di") }

fn upload_message(punches: [Text]) -> Text {
  `{"type":"upload","punches":[` + punches.join(",") + "]}"
}

fn upload(clock: Str, punches: [Text]) -> Text { send(clock, upload_message(punches)) }

fn acknowledged(numbers: [Int]) -> Text {
  json.object().put("type", "acknowledged").put("numbers", copy numbers).finish()
}

fn confirm_message(through: Str, last_number: Int) -> Text {
  json.object()
    .put("type", "confirm")
    .put("through", through)
    .put("last_number", last_number)
    .finish()
}

fn confirm(clock: Str, through: Str, last_number: Int) -> Text {
  send(clock, confirm_message(through, last_number))
}

fn has_type(reply: Str, kind: Str) -> Bool { reply.starts_with(`{"type":` + json.quote(kind)) }

fn close_message(cutoff: Str) -> Text {
  json.object().put("type", "close").put("cutoff", cutoff).finish()
}

fn close_period(cutoff: Str) -> Text { send("clerk", close_message(cutoff)) }

// The refusal that names these clocks, each with its reason.
fn held_up(clocks: [(Str, Str)]) -> Text {
  items = clocks.map(
    ((clock, reason)) => json.object().put("clock", clock).put("reason", reason).finish()
  )
  `{"error":"held_up","clocks":[` + items.join(",") + "]}"
}

// Each item of the list of punches that a request gets, as JSON.
fn punches_in_reply_to(request: Str) -> List<Text> {
  json.parse(send("clerk", request)).at("punches").items().map(item => item.json())
}

fn fetch_message(cutoff: Str, after: Str) -> Text {
  `{"type":"fetch","cutoff":` + json.quote(cutoff) + `,"after":` + after + "}"
}

fn fetch_after(cutoff: Str, after: Str) -> Text { send("clerk", fetch_message(cutoff, after)) }

fn fetch_page(cutoff: Str, after: Str = "null") -> List<Text> {
  punches_in_reply_to(fetch_message(cutoff, after))
}

fn fetch_aside(after: Int = 0) -> List<Text> {
  punches_in_reply_to(json.object().put("type", "fetch_aside").put("after", after).finish())
}

// Shortens fetched punches, as in "gate 3", or "gate 4 closed_period" for one that's kept aside.
fn labels(punches: [Text]) -> List<Text> {
  punches.map(text => {
    item = json.parse(text)
    reason = item.at("aside").at("reason").as_text() else ""
    "{item.at("clock").text()} {item.at("number").int()} {reason}".trim_end()
  })
}

fn confirm_and_close(clock: Str, cutoff: Str, last_number: Int) {
  expect has_type(confirm(clock, cutoff, last_number), "confirmed")
  expect has_type(close_period(cutoff), "closed")
}

fn retire(clock: Str, reason: Str = "crushed by a truck") -> Text {
  send(
    "clerk",
    json.object().put("type", "retire").put("clock", clock).put("reason", reason).finish(),
  )
}

fn restart_after_power_loss() {
  power_loss()
  start([])
  expect sign_in_clerk("clerk") == welcome
}

// ## Frames

test "frames may arrive in pieces, or several at once" {
  with_server(() => {
    request = frame(about_clock("register", "gate"))
    expect write_bytes("clerk", request[..2], 1s).bytes().is_empty()
    expect write_bytes("clerk", request[2..9], 1s).bytes().is_empty()

    [first, second] = messages_in(write_bytes("clerk", request[9..] + request, 1s).bytes())
      else panic("there should be two replies")
    expect first.starts_with(`{"type":"token","clock":"gate","token":"`)
    expect second == refused("name_taken")
  })
}

test "a frame that's too long closes the connection" {
  with_server(() => {
    for (connection, size) in [("stranger", 1_025), ("clerk", 1_048_577)] {
      reply = write_bytes(connection, u32(size).be_bytes(), 5s)
      expect messages_in(reply.bytes()) == [refused("too_long")]
      expect reply.is_closed()
    }
  })
}

test "a malformed request closes the connection, and the requests after it aren't run" {
  with_server(() => {
    bad = each("", "[]", `{"type":"dance"}`, `{"type":"register","clock":"No Spaces"}`)
    reply = write_bytes("clerk", frame(bad) + frame(about_clock("register", "gate")), 1s)
    [message] = messages_in(reply.bytes()) else panic("there should be one reply")
    expect message.starts_with(`{"error":"malformed","detail":`)
    expect reply.is_closed()

    expect sign_in_clerk("clerk") == welcome
    expect register("gate").size == 32
  })
}

test "a shutdown doesn't wait for an idle client" {
  with_server(() => {
    since = checkpoint()
    send_sigterm()
    expect since.exit_codes() == [0]
    expect checkpoint().at - since.at < 1000
  })
}

// ## Signing in and registering

test "a stranger can't act as a clerk" {
  with_server(() => {
    wrong = frame(`{"type":"clerk","token":"a-guess"}`)
    reply = write_bytes("guesser", wrong + frame(about_clock("register", "gate")), 1s)
    expect messages_in(reply.bytes()) == [refused("bad_token")]
    expect reply.is_closed()

    expect is_refused(send("stranger", about_clock("register", "gate")), "malformed")
    expect register("gate").size == 32
  })
}

test "a registration survives a power failure" {
  with_server(() => {
    _ = register("yard")
    token = register("gate")
    restart_after_power_loss()
    expect sign_in_clock("gate", "gate", token) == welcome
    expect send("clerk", `{"type":"clocks"}`)
      == `{"type":"clocks","clocks":[{"clock":"gate","last_number":0},{"clock":"yard","last_number":0}]}`
    expect send("clerk", about_clock("register", "gate")) == refused("name_taken")
  })
}

test "a token signs in only its own clock" {
  with_server(() => {
    (gate_token, _) = (register("gate"), register("yard"))
    expect sign_in_clock("a", "yard", gate_token) == refused("bad_token")
    expect sign_in_clock("b", "nowhere", gate_token) == refused("bad_token")
    expect sign_in_clock("c", "gate", pat_token) == refused("bad_token")
    expect send("d", clerk_sign_in_message(gate_token)) == refused("bad_token")
  })
}

test "a clock can't make a clerk's requests, nor a clerk a clock's" {
  with_server(() => {
    _ = add_clock("gate")
    (connection, request) = each(
      ("gate", about_clock("register", "yard")),
      ("gate", about_clock("new_token", "gate")),
      ("gate", `{"type":"retire","clock":"gate","reason":"tired"}`),
      ("gate", end_conflict_message("gate", 1)),
      ("gate", `{"type":"clocks"}`),
      ("gate", close_message(jan(7))),
      ("gate", `{"type":"periods"}`),
      ("gate", `{"type":"fetch","cutoff":"2026-01-07T00:00:00Z"}`),
      ("gate", `{"type":"fetch_aside"}`),
      ("gate", settle_message([1], "dismiss")),
      ("clerk", upload_message([punch(1, jan(1))])),
      ("clerk", confirm_message(jan(7), 0)),
      ("clerk", `{"type":"status"}`),
    )
    expect is_refused(send(connection, request), "malformed")
  })
}

test "a stranger or a clock gets the same replies, whatever another clock has done" {
  with_server(() => {
    _ = add_clock("gate")
    if each(false, true) {
      _ = add_clock("yard")
      expect upload("yard", [punch(1, jan(2), "bo"), punch(3, "9999-01-01T00:00:00Z")])
        == acknowledged([1, 3])
      expect upload("yard", [punch(1, jan(3), "bo")]) == refused("conflict", number: 1)
    }

    expect sign_in_clock("stranger", "yard", "a-guess") == refused("bad_token")
    expect upload("gate", [punch(1, jan(1))]) == acknowledged([1])
    expect confirm("gate", jan(7), 3) == refused("missing", number: 2)
    expect status("gate") == `{"type":"status","clock":"gate","last_number":1,"first_missing":2}`
  })
}

test "a token that has been replaced can't upload or confirm on a connection that's open" {
  with_server(() => {
    _ = add_clock("gate")
    expect has_type(send("clerk", about_clock("new_token", "gate")), "token")
    request = each(upload_message([punch(1, jan(1))]), confirm_message(jan(7), 0))
    expect send("gate", request) == refused("bad_token")
    expect send("clerk", `{"type":"clocks"}`)
      == `{"type":"clocks","clocks":[{"clock":"gate","last_number":0}]}`
  })
}

test "a new token ends the old one, even on a connection that's open" {
  with_server(() => {
    old_token = add_clock("gate")
    expect status("gate") == `{"type":"status","clock":"gate","last_number":0}`

    replacement = new_token("gate")
    expect status("gate") == refused("bad_token")
    expect sign_in_clock("gate", "gate", old_token) == refused("bad_token")
    expect sign_in_clock("gate", "gate", replacement) == welcome
    expect send("clerk", about_clock("new_token", "yard")) == refused("unknown_clock")
  })
}

// ## A clock's connections

// Signs in on that many new connections, and returns their names.
fn sign_in_many(count: Size, prefix: Str, clock: Str, token: Str) -> List<Text> {
  names = List.filled_by(count, i => "{prefix}-{i}")
  for name in names { expect sign_in_clock(name, clock, token) == welcome }
  names
}

fn expect_no_place(clock: Str, token: Str) {
  hang_up("extra")
  sign_in = clock_sign_in_message(clock, token)
  reply = write_bytes("extra", frame(sign_in) + frame(`{"type":"status"}`), 1s)
  expect messages_in(reply.bytes()) == [refused("try_later")]
  expect reply.is_closed()
}

fn new_token(clock: Str) -> Text {
  json.parse(send("clerk", about_clock("new_token", clock))).at("token").text()
}

test "a clock may have 16 connections with its current token, and a clerk any number" {
  with_server(() => {
    token = register("gate")
    if each(false, true) { _ = retire("gate") }
    open = sign_in_many(16, "first", "gate", token)
    expect_no_place("gate", token)
    expect sign_in_clock("guesser", "gate", "a-guess") == refused("bad_token")

    _ = add_clock("yard")
    for i in 0..20 { expect sign_in_clerk("clerk-{i}") == welcome }
    for name in open { expect has_type(status(name), "status") }

    close(open[0])
    expect is_refused(send(open[1], "[]"), "malformed")
    _ = sign_in_many(2, "again", "gate", token)
    expect_no_place("gate", token)

    replacement = new_token("gate")
    _ = sign_in_many(16, "new", "gate", replacement)
    expect_no_place("gate", replacement)
    expect status(open[2]) == refused("bad_token")
  })
}

type Ending = hangs_up | hangs_up_in_a_frame | hangs_up_before_a_reply | malformed | too_long

fn end_connection(name: Str, ending: Ending) {
  match ending {
    :hangs_up => close(name)
    :hangs_up_in_a_frame => {
      _ = write_bytes(name, frame(`{"type":"status"}`)[..6], 1ms)
      close(name)
    }
    :hangs_up_before_a_reply => {
      set_disk_fault(:slow(100ms))
      request = frame(upload_message([punch(1, jan(1))]))
      _ = write_bytes(name, request, 1ms)
      close(name)
      set_disk_fault(:ok)
      wait(1s)
    }
    // The server hangs up on these, and their places are free though the client hasn't.
    :malformed => { expect write_bytes(name, frame("[]"), 1s).is_closed() }
    :too_long => {
      expect write_bytes(name, u32(1 << 21).be_bytes(), 1s).is_closed()
    }
  }
}

type ConnectionStep =
  | sign_in(site: Site, count: Few)
  | end(site: Site, Ending)
  | new_token(site: Site)
  | all_fall_idle

type ConnectionSteps = List<ConnectionStep> where it.size <= 10

test "a clock gets in exactly when its token has under 16 connections" (steps: ConnectionSteps) {
  set_time_limit(120s)
  with_server(() => {
    var tokens = Site.all.map(site => register(site.name))
    var open = Site.all.map(site => sign_in_many(14, site.name, site.name, tokens[Int(site)]))

    // In the end, each clock takes all the places that it has left.
    filling: List<ConnectionStep> = Site.all.flat_map(site => List.filled(5, :sign_in(site, 4)))
    for i, step in steps + filling {
      match step {
        :sign_in(site, count) => for n in 0..count {
          if open[Int(site)].size == 16 {
            expect_no_place(site.name, tokens[Int(site)])
            break
          }

          open[Int(site)].append(sign_in_many(1, "{i}-{n}", site.name, tokens[Int(site)]))
        }
        :end(site, ending) => if open[Int(site)].pop() is some(name) {
          end_connection(name, ending)
        }
        :new_token(site) => {
          tokens[Int(site)] = new_token(site.name)
          open[Int(site)].clear()
        }
        :all_fall_idle => {
          wait(6m, jumps: 6)
          for edit names in open { names.clear() }
          expect sign_in_clerk("clerk") == welcome
        }
      }
    }

    for names in open {
      for name in names { expect has_type(status(name), "status") }
    }
  })
}

// ## Uploading

test "punches are acknowledged in any order, and again when they're resent" {
  with_server(() => {
    token = add_clock("gate")
    expect upload("gate", []) == acknowledged([])
    expect upload("gate", [punch(4, jan(4)), punch(1, jan(1))]) == acknowledged([4, 1])

    restart_after_power_loss()
    expect sign_in_clock("gate", "gate", token) == welcome
    expect status("gate") == `{"type":"status","clock":"gate","last_number":4,"first_missing":2}`
    expect upload("gate", [1, 2, 3, 3].map(n => punch(n, jan(n)))) == acknowledged([1, 2, 3, 3])
    expect status("gate") == `{"type":"status","clock":"gate","last_number":4}`
  })
}

test "a batch that gives a number to a different punch isn't acknowledged, or saved" {
  with_server(() => {
    _ = add_clock("gate")
    expect upload("gate", [punch(1, jan(1))]) == acknowledged([1])

    different =
      each(punch(1, jan(2)), punch(1, jan(1), "bo"), punch(1, jan(1)).replace("start", "stop"))
    expect upload("gate", [punch(2, jan(2)), different]) == refused("conflict", number: 1)
    expect status("gate").contains(`"last_number":1`)
  })
}

test "a batch that disagrees with itself isn't acknowledged, or saved" {
  with_server(() => {
    _ = add_clock("gate")
    expect upload("gate", [punch(1, jan(1)), punch(1, jan(2))]) == refused("conflict", number: 1)
    expect status("gate")
      == `{"type":"status","clock":"gate","last_number":0,"conflict":1,"disputed":`
        + punch(1, jan(2))
        + "}"
  })
}

test "the quota of gaps is about what a whole batch leaves, whatever its order" {
  with_server(() => {
    _ = add_clock("gate")
    evens = List.filled_by(1_000, i => punch(2 * i + 2, jan(1)))
    expect has_type(upload("gate", evens), "acknowledged")
    expect upload("gate", [punch(2_002, jan(1))]) == refused("too_many_gaps")

    numbers = each([2_001, 2_002], [2_002, 2_001], [2_002, 1])
    expect upload("gate", numbers.map(n => punch(n, jan(1)))) == acknowledged(numbers)
  })
}

test "a punch that's out of range is malformed" {
  with_server(() => {
    _ = add_clock("gate")
    bad = each(
      punch(0, jan(1)),
      punch(10_000_001, jan(1)),
      punch(1, jan(32)),
      punch(1, jan(1), ""),
      punch(1, jan(1), "x".repeat(129)),
    )
    expect is_refused(upload("gate", [bad]), "malformed")
  })
}

test "a punch that can't be saved isn't acknowledged" {
  with_server(() => {
    _ = add_clock("gate")
    set_disk_fault(:full)
    expect upload("gate", [punch(1, jan(1))]) == refused("try_later")

    set_disk_fault(:ok)
    wait(1m)
    expect upload("gate", [punch(1, jan(1))]) == acknowledged([1])
  })
}

test "a resend isn't acknowledged while the first copy is still on its way to the disk" {
  with_server(() => {
    token = add_clock("gate")
    expect sign_in_clock("gate-again", "gate", token) == welcome
    set_disk_fault(:slow(3s))
    message = frame(upload_message([punch(1, jan(1))]))
    expect write_bytes("gate", message, 500ms).bytes().is_empty()
    expect write_bytes("gate-again", message, 500ms).bytes().is_empty()

    expect messages_in(write_bytes("gate-again", "", 20s).bytes()) == [acknowledged([1])]
  })
}

// ## Confirming

test "a confirmation needs every number, and has to cite the last" {
  with_server(() => {
    _ = add_clock("gate")
    expect has_type(confirm("gate", jan(1), 0), "confirmed")
    expect upload("gate", [punch(1, jan(2)), punch(3, jan(4))]) == acknowledged([1, 3])
    expect confirm("gate", jan(5), 3) == refused("missing", number: 2)
    expect confirm("gate", jan(5), 1) == refused("not_last", number: 3)

    expect upload("gate", [punch(2, jan(3))]) == acknowledged([2])
    expect confirm("gate", jan(5), 4) == refused("missing", number: 4)
    expect status("gate").contains(jan(1))
    expect confirm("gate", jan(5), 3)
      == `{"type":"confirmed","through":"2026-01-05T00:00:00.000Z","last_number":3}`
    expect status("gate").contains(jan(5))
  })
}

test "an earlier confirmation doesn't take back a later one" {
  with_server(() => {
    _ = add_clock("gate")
    for number in [5, 5, 2] {
      expect has_type(confirm("gate", jan(number), 0), "confirmed")
    }

    expect status("gate").contains(jan(5))
  })
}

test "a clock can't confirm the future, and is told the server's time" {
  with_server(() => {
    _ = add_clock("gate")
    reply = json.parse(confirm("gate", "{Clock.now() + 1s}", 0))
    expect reply.at("error").text() == "future"
    expect not status("gate").contains("confirmed_through")
    expect has_type(confirm("gate", reply.at("now").text(), 0), "confirmed")
  })
}

// ## Closing

test "a period closes only when every clock has confirmed, and a refusal names the rest" {
  with_server(() => {
    for clock in ["dock", "gate", "yard"] { _ = add_clock(clock) }
    expect has_type(confirm("dock", jan(8), 0), "confirmed")
    expect has_type(confirm("gate", "2026-01-06T23:59:59.999999Z", 0), "confirmed")
    expect upload("yard", [punch(1, jan(9))]) == acknowledged([1])  // A later punch proves nothing.
    expect close_period(jan(7)) == held_up([("gate", "unconfirmed"), ("yard", "unconfirmed")])

    expect has_type(confirm("gate", jan(7), 0), "confirmed")
    expect close_period(jan(7)) == held_up([("yard", "unconfirmed")])
    expect has_type(confirm("yard", jan(7), 1), "confirmed")
    expect has_type(close_period(jan(7)), "closed")
  })
}

test "a clock that stays silent holds a period up for good" {
  with_server(() => {
    _ = register("gate")
    move_clock(24h * 3_650)
    restart_after_power_loss()
    expect close_period(jan(7)) == held_up([("gate", "unconfirmed")])
  })
}

test "a number that goes missing after a confirmation holds a period up" {
  with_server(() => {
    _ = add_clock("gate")
    expect has_type(confirm("gate", jan(7), 0), "confirmed")
    expect upload("gate", [punch(2, jan(8))]) == acknowledged([2])
    expect close_period(jan(7)) == held_up([("gate", "missing")])
    expect upload("gate", [punch(1, jan(6))]) == acknowledged([1])
    expect has_type(close_period(jan(7)), "closed")
  })
}

test "periods close in order, never in the future, and only once" {
  with_server(() => {
    expect is_refused(close_period("{Clock.now() + 1m}"), "future")
    first = close_period(jan(7))
    expect first.starts_with(
      `{"type":"closed","cutoff":"2026-01-07T00:00:00.000Z","closed_by":"pat",`
    )
    expect json.parse(close_period(jan(14))).at("after").text() == jan(7)

    _ = register("gate")
    restart_after_power_loss()
    expect close_period(jan(7)) == first
    expect close_period(jan(10))
      == `{"error":"already_closed","closed_through":"2026-01-14T00:00:00.000Z"}`

    all = send("clerk", `{"type":"periods"}`)
    expect json.parse(all).at("periods").items().map(it => it.at("cutoff").text())
      == [jan(7), jan(14)]
    expect send("clerk", `{"type":"periods","after":"2026-01-14T00:00:00Z"}`)
      == `{"type":"periods","periods":[]}`
  })
}

test "a clock that was reset holds a period up, even if its numbers happen to add up" {
  with_server(() => {
    token = add_clock("gate")
    expect upload("gate", [punch(1, jan(1))]) == acknowledged([1])
    expect has_type(confirm("gate", jan(7), 1), "confirmed")

    conflict = refused("conflict", number: 1)
    expect upload("gate", [punch(1, jan(6))]) == conflict
    restart_after_power_loss()
    expect sign_in_clock("gate", "gate", token) == welcome
    expect confirm("gate", jan(8), 1) == conflict
    expect upload("gate", [punch(2, jan(9))]) == conflict
    expect status("gate").contains(`"conflict":1`)
    expect close_period(jan(7)) == held_up([("gate", "conflict")])

    // If it was only a garbled resend, the clerk can put things right.
    expect has_type(end_conflict("gate", 1), "status")
    expect upload("gate", [punch(1, jan(1)), punch(2, jan(9))]) == acknowledged([1, 2])
    expect has_type(close_period(jan(7)), "closed")
  })
}

// ## Fetching

test "a period has the punches after the last cutoff, up to and including its own" {
  with_server(() => {
    _ = add_clock("gate")
    times: List<Text> = [
      jan(14),
      "2026-01-07T00:00:00.000001Z",
      "2026-01-06T19:00:00-05:00",
      jan(1),
      jan(15),
    ]
    expect has_type(upload("gate", List.filled_by(5, i => punch(i + 1, times[i]))), "acknowledged")
    expect send("clerk", `{"type":"fetch","cutoff":"2026-01-07T00:00:00Z"}`)
      == refused("unknown_period")

    confirm_and_close("gate", jan(7), 5)
    confirm_and_close("gate", jan(14), 5)
    first = fetch_page(jan(7))
    expect first[0]
      == `{"clock":"gate","number":4,"worker":"ann","kind":"start","at":"2026-01-01T00:00:00.000Z"}`
    expect labels(first) == ["gate 4", "gate 3"]
    expect labels(fetch_page(jan(14))) == ["gate 2", "gate 1"]

    // A place in another period doesn't let that period's punches in.
    expect fetch_after(jan(14), first[0]) == refused("unknown_punch")
    expect fetch_after(jan(7), fetch_page(jan(14))[0]) == refused("unknown_punch")
  })
}

test "a stray is kept aside once, and its period stays as it was" {
  with_server(() => {
    token = add_clock("gate")
    expect upload("gate", [punch(1, jan(1))]) == acknowledged([1])
    confirm_and_close("gate", jan(7), 1)
    as_closed = fetch_page(jan(7))

    for _ in 0..2 {
      expect upload("gate", [punch(1, jan(1)), punch(3, jan(7)), punch(2, jan(2))])
        == acknowledged([1, 3, 2])
      restart_after_power_loss()
      expect sign_in_clock("gate", "gate", token) == welcome
    }

    confirm_and_close("gate", jan(14), 3)
    expect fetch_page(jan(7)) == as_closed and fetch_page(jan(14)).is_empty()
    expect labels(fetch_aside()) == ["gate 3 closed_period", "gate 2 closed_period"]
    expect labels(fetch_aside(after: 1)) == ["gate 2 closed_period"]
    expect fetch_aside(after: 2).is_empty()
  })
}

test "a punch dated over a day ahead is kept aside, and isn't paid again when its day comes" {
  with_server(() => {
    _ = add_clock("gate")
    now = Clock.now()
    expect upload("gate", [punch(1, "{now + 23h}"), punch(2, "{now + 25h}")])
      == acknowledged([1, 2])
    move_clock(48h)
    confirm_and_close("gate", "{now + 47h}", 2)
    expect labels(fetch_page("{now + 47h}")) == ["gate 1"]
    expect labels(fetch_aside()) == ["gate 2 future_date"]
  })
}

test "the oddest times and names come back as they were sent" {
  with_server(() => {
    _ = add_clock("gate")
    worker = "\"Zoë\"\n\\"
    batch = [
      punch(1, "0000-01-01T00:00:00-01:00", worker),
      punch(2, "1969-12-31T23:59:59.999999999Z"),
      punch(3, "9999-12-31T23:59:59+01:00"),
    ]
    for _ in 0..2 { expect upload("gate", batch) == acknowledged([1, 2, 3]) }
    confirm_and_close("gate", jan(7), 3)

    page = fetch_page(jan(7))
    expect labels(page) == ["gate 1", "gate 2"]
    expect json.parse(page[0]).at("worker").text() == worker
    expect fetch_page(jan(7), after: page[0]) == page[1..]
    expect fetch_page(jan(7), after: page[1]).is_empty()
    expect labels(fetch_aside()) == ["gate 3 future_date"]
    expect page[0].contains(`"0000-01-01T01:00:00.000Z"`)
    expect fetch_aside()[0].contains(`"9999-12-31T22:59:59.000Z"`)
  })
}

test "pages neither skip nor repeat punches that were made at the same moment" {
  with_server(() => {
    var expected = List<Text>()
    for clock in ["gate", "gate-2"] {
      _ = add_clock(clock)
      batch = List.filled_by(501, i => punch(i + 1, jan(1), "worker at {clock}"))
      expect has_type(upload(clock, batch), "acknowledged")
      expect has_type(confirm(clock, jan(7), 501), "confirmed")
      expected.append(List.filled_by(501, i => "{clock} {i + 1}"))
    }

    expect has_type(close_period(jan(7)), "closed")
    first = fetch_page(jan(7))
    expect first.size == 1_000
    expect labels(first + fetch_page(jan(7), after: first[999])) == expected
  })
}

test "pages neither skip nor repeat punches that were kept aside, while more arrive" {
  with_server(() => {
    _ = add_clock("gate")
    confirm_and_close("gate", jan(7), 0)
    strays = List.filled_by(1_002, i => punch(i + 1, jan(7 - i % 7)))
    for batch in strays[..1_001].chunks(600) {
      expect has_type(upload("gate", batch), "acknowledged")
    }

    first = fetch_aside()
    expect upload("gate", strays[1_001..]) == acknowledged([1_002])
    expect first.size == 1_000
    expect labels(first + fetch_aside(after: 1_000))
      == List.filled_by(1_002, i => "gate {i + 1} closed_period")
    for after in [1_002, 1_003, 1 << 50] { expect fetch_aside(after).is_empty() }
  })
}

type ClockIndex = Int where 0 <= it <= 2
type Micros = Int where -2 <= it <= 3
type TinyBacklog = List<(ClockIndex, Micros)> where it.size <= 10

// No proof can follow an index on disk, so this tries it on the keys that are hardest to order:
// times a microsecond apart on both sides of 1970, and names that begin with each other.
test "from any punch, a fetch gives just the rest of its period" (backlog: TinyBacklog) {
  set_time_limit(120s)
  names: List<Text> = ["a", "a-", "a0"]
  with_server(() => {
    for name in names { _ = add_clock(name) }
    var keys = List<(Int, Text, Int)>()
    for (index, micros) in backlog {
      name = names[index]
      number = keys.count(key => key.1 == name) + 1
      expect upload(name, [punch(number, near_1970(micros), "worker at {name}")])
        == acknowledged([number])
      keys.push((micros, name, number))
    }

    for name in names {
      expect has_type(confirm(name, jan(1), keys.count(key => key.1 == name)), "confirmed")
    }

    for (first, cutoff) in [(-2, -1), (0, 0), (1, 2)] {
      expect has_type(close_period(near_1970(cutoff)), "closed")
      page = fetch_page(near_1970(cutoff))
      expected = keys.filter(key => first <= key.0 <= cutoff).sorted()
      expect labels(page) == expected.map(key => "{key.1} {key.2}")
      for i, last in page {
        expect fetch_page(near_1970(cutoff), after: last) == page[i + 1..]
      }
    }
  })
}

fn near_1970(micros: Int) -> Text {
  if micros < 0 {
    "1969-12-31T23:59:59.{1_000_000 + micros}Z"
  } else {
    "1970-01-01T00:00:00.{micros.zero_pad(6)}Z"
  }
}

// ## Retiring

test "a retired clock holds nothing up, and is named by the periods that went without its word" {
  with_server(() => {
    for clock in ["gate", "yard"] { _ = add_clock(clock) }
    expect upload("gate", [punch(2, jan(1))]) == acknowledged([2])
    expect has_type(confirm("yard", jan(7), 0), "confirmed")
    expect close_period(jan(7)) == held_up([("gate", "missing")])

    for clock in ["gate", "yard"] { expect retire(clock).contains(`"retired":{"by":"pat",`) }
    expect close_period(jan(7)).ends_with(`"closed_without":["gate"]}`)
    expect labels(fetch_page(jan(7))) == ["gate 2"]

    wait(2s)
    expect close_period("{Clock.now() - 1s}").ends_with(`"closed_without":["gate","yard"]}`)
    expect close_period("{Clock.now() - 1s}").ends_with(`"closed_without":[]}`)
  })
}

test "a retired clock that turns up can't confirm, and its new punches are kept aside" {
  with_server(() => {
    _ = add_clock("gate")
    expect upload("gate", [punch(1, jan(1))]) == acknowledged([1])
    _ = retire("gate")
    expect upload("gate", [punch(1, jan(1)), punch(2, jan(2))]) == acknowledged([1, 2])
    expect confirm("gate", jan(7), 2) == refused("retired")

    expect has_type(close_period(jan(7)), "closed")
    expect labels(fetch_page(jan(7))) == ["gate 1"]
    expect labels(fetch_aside()) == ["gate 2 retired_clock"]
  })
}

test "retiring needs a reason, is final, and doesn't free the name" {
  with_server(() => {
    _ = register("gate")
    first = retire("gate")
    restart_after_power_loss()
    expect retire("gate", "another reason") == first
    expect send("clerk", about_clock("register", "gate")) == refused("name_taken")
    expect retire("yard") == refused("unknown_clock")
    expect is_refused(retire("gate", " "), "malformed")
  })
}

// ## Duplicates

fn positions_of(punches: [Text]) -> List<Int> {
  punches.map(text => json.parse(text).at("aside").at("position").int())
}

fn aside_positions() -> List<Int> { positions_of(fetch_aside()) }

test "a punch that's resent under a new clock name is paid once" {
  with_server(() => {
    _ = add_clock("gate")
    expect upload("gate", [by_ann(1)]) == acknowledged([1])
    _ = retire("gate")
    _ = add_clock("gate-2")
    for _ in 0..2 {
      expect upload("gate-2", [punch(1, "2026-01-12T09:00:00+01:00"), by_bo(2)])
        == acknowledged([1, 2])
    }

    expect has_type(confirm("gate-2", feb(1), 2), "confirmed")
    expect has_type(close_period(jan(31)), "closed")
    expect labels(fetch_page(jan(31))) == ["gate 1", "gate-2 2"]
    expect labels(fetch_aside()) == ["gate-2 1 duplicate"] and aside_positions() == [1]
  })
}

test "a punch is a duplicate of another clock's, wherever that is, and not of its own clock's" {
  with_server(() => {
    _ = add_clock("gate")
    expect upload("gate", [by_ann(1), by_ann(2)]) == acknowledged([1, 2])
    expect has_type(confirm("gate", feb(1), 2), "confirmed")
    expect has_type(close_period(jan(31)), "closed")
    as_closed = fetch_page(jan(31))
    expect labels(as_closed) == ["gate 1", "gate 2"]

    expect upload("gate", [by_bo(3)]) == acknowledged([3])
    _ = add_clock("yard")
    expect upload("yard", [by_bo(1), by_ann(2)]) == acknowledged([1, 2])
    expect labels(fetch_aside()) == ["gate 3 closed_period", "yard 1 duplicate", "yard 2 duplicate"]
    expect aside_positions() == [1, 2, 3]
    expect fetch_page(jan(31)) == as_closed
  })
}

type Choice = Int where 0 <= it <= 2
data Delivery { clock: Choice, worker: Choice, is_stop: Bool, time: Choice }
type Deliveries = List<Delivery> where it.size <= 24

// The names, the workers and the first two times are as nearly alike as they can be.
test "payroll gets each punch from the first clock to deliver it" (deliveries: Deliveries) {
  set_time_limit(120s)
  names: List<Text> = ["a", "a-", "a0"]
  workers: List<Text> = ["ann", "ann\0", "Ann"]
  times = [jan(1), "2026-01-01T00:00:00.000001Z", "2999-01-01T00:00:00Z"]
  with_server(() => {
    for name in names { _ = add_clock(name) }
    var paid = List<Text>(), aside = List<Text>()
    for i, sent in deliveries {
      number = deliveries[..i].count(earlier => earlier.clock == sent.clock) + 1
      start = punch(number, times[sent.time], workers[sent.worker])
      message = if sent.is_stop { start.replace("start", "stop") } else { start }
      expect upload(names[sent.clock], [message]) == acknowledged([number])

      label = "{names[sent.clock]} {number}"
      if deliveries[..i].any(
        it => it.clock != sent.clock and it == Delivery { ..sent, clock: it.clock }
      ) {
        aside.push("{label} duplicate")
      } else if sent.time == 2 {
        aside.push("{label} future_date")
      } else {
        paid.push(label)
      }
    }

    for name in names { _ = retire(name) }
    expect has_type(close_period(jan(7)), "closed")
    expect labels(fetch_page(jan(7))).sorted() == paid.sorted()
    expect labels(fetch_aside()) == aside
  })
}

// ## Conflicts

fn end_conflict_message(clock: Str, number: Int) -> Text {
  json.object().put("type", "end_conflict").put("clock", clock).put("number", number).finish()
}

fn end_conflict(clock: Str, number: Int) -> Text {
  send("clerk", end_conflict_message(clock, number))
}

test "a conflict lasts until a clerk ends it, though the clock resends the first punch" {
  with_server(() => {
    token = add_clock("gate")
    expect upload("gate", [by_ann(1)]) == acknowledged([1])
    expect upload("gate", [by_bo(1)]) == refused("conflict", number: 1)
    restart_after_power_loss()
    expect sign_in_clock("gate", "gate", token) == welcome
    expect upload("gate", [by_ann(1)]) == refused("conflict", number: 1)
    expect confirm("gate", feb(1), 1) == refused("conflict", number: 1)

    in_conflict =
      `{"type":"status","clock":"gate","last_number":1,"conflict":1,"disputed":` + by_bo(1) + "}"
    expect status("gate") == in_conflict
    expect close_period(jan(31)) == held_up([("gate", "conflict")])
    expect end_conflict("gate", 2) == in_conflict
    for _ in 0..2 {
      expect end_conflict("gate", 1) == `{"type":"status","clock":"gate","last_number":1}`
    }

    expect close_period(jan(31)) == held_up([("gate", "unconfirmed")])
    expect has_type(confirm("gate", feb(1), 1), "confirmed")
    expect has_type(close_period(jan(31)), "closed")
    expect fetch_page(jan(31)) == [as_fetched("gate", by_ann(1))]
    expect fetch_aside().is_empty()
  })
}

test "a clash between two new punches in a batch holds a period up" {
  with_server(() => {
    _ = add_clock("gate")
    expect has_type(confirm("gate", feb(1), 0), "confirmed")
    expect upload("gate", [by_ann(1), by_bo(1)]) == refused("conflict", number: 1)
    expect close_period(jan(31)) == held_up([("gate", "conflict")])
    expect status("gate").contains(`"last_number":0,`)
    expect status("gate").ends_with(`"conflict":1,"disputed":` + by_bo(1) + "}")
  })
}

test "a conflict keeps its number, even on a retired clock, and a later clash begins another" {
  with_server(() => {
    _ = add_clock("gate")
    expect upload("gate", [by_ann(1), by_bo(2)]) == acknowledged([1, 2])
    for number in [1, 2] {
      expect upload("gate", [by_cy(number)]) == refused("conflict", number: 1)
    }

    expect status("gate").ends_with(`"conflict":1,"disputed":` + by_cy(1) + "}")

    _ = retire("gate")
    expect upload("gate", [by_cy(3)]) == refused("conflict", number: 1)
    expect has_type(end_conflict("gate", 1), "status")
    expect upload("gate", [by_cy(3)]) == acknowledged([3])
    expect labels(fetch_aside()) == ["gate 3 retired_clock"]
    expect upload("gate", [by_cy(2)]) == refused("conflict", number: 2)

    expect end_conflict("nowhere", 1) == refused("unknown_clock")
    expect is_refused(send("gate", end_conflict_message("gate", 2)), "malformed")
  })
}

// ## Numbers that were only cited

test "a number that a refused confirmation cited holds a period up until it arrives" {
  with_server(() => {
    token = add_clock("gate")
    expect has_type(confirm("gate", feb(1), 0), "confirmed")
    expect confirm("gate", feb(1), 2) == refused("missing", number: 1)
    restart_after_power_loss()
    expect sign_in_clock("gate", "gate", token) == welcome
    expect close_period(jan(31)) == held_up([("gate", "missing")])
    expect status("gate").contains(`"last_number":0,"first_missing":1,`)

    expect upload("gate", [by_ann(1)]) == acknowledged([1])
    expect status("gate").contains(`"last_number":1,"first_missing":2,`)
    expect close_period(jan(31)) == held_up([("gate", "missing")])

    expect upload("gate", [by_bo(2)]) == acknowledged([2])
    expect has_type(close_period(jan(31)), "closed")
    expect labels(fetch_page(jan(31))) == ["gate 1", "gate 2"]
  })
}

test "a garbled number holds a period up only until the clock confirms that time again" {
  with_server(() => {
    _ = add_clock("gate")
    expect has_type(confirm("gate", feb(1), 0), "confirmed")
    expect confirm("gate", feb(1), 9_000_000) == refused("missing", number: 1)
    expect is_refused(confirm("gate", "2999-01-01T00:00:00Z", 0), "future")
    expect close_period(jan(31)) == held_up([("gate", "missing")])

    expect has_type(confirm("gate", feb(1), 0), "confirmed")
    expect not status("gate").contains("first_missing")
    expect has_type(close_period(jan(31)), "closed")
    expect fetch_page(jan(31)).is_empty()
  })
}

test "a delayed confirmation for an earlier time leaves a gap as it is, even after a restart" {
  with_server(() => {
    token = add_clock("gate")
    expect has_type(confirm("gate", apr(1), 0), "confirmed")
    expect confirm("gate", apr(3), 5) == refused("missing", number: 1)
    restart_after_power_loss()
    expect sign_in_clock("gate", "gate", token) == welcome

    for through in [jan(1), apr(2)] {
      expect confirm("gate", through, 0)
        == json.object()
          .put("type", "confirmed")
          .put("through", through)
          .put("last_number", 0)
          .finish()
    }

    expect status("gate")
      .ends_with(`"first_missing":1,"confirmed_through":"2026-04-02T00:00:00.000Z"}`)
    expect close_period(jan(31)) == held_up([("gate", "missing")])

    expect has_type(confirm("gate", apr(3), 0), "confirmed")
    expect not status("gate").contains("first_missing")
    expect has_type(close_period(jan(31)), "closed") and fetch_page(jan(31)).is_empty()
  })
}

test "a confirmation for an earlier time can raise the cited number, but not lower it" {
  with_server(() => {
    _ = add_clock("gate")
    expect has_type(confirm("gate", apr(1), 0), "confirmed")
    expect confirm("gate", mar(1), 3) == refused("missing", number: 1)
    expect confirm("gate", mar(2), 1) == refused("missing", number: 1)
    expect upload("gate", [by_ann(1)]) == acknowledged([1])
    expect status("gate").contains(`"first_missing":2,`)
    expect close_period(jan(31)) == held_up([("gate", "missing")])

    expect upload("gate", [by_bo(2), february_punch(3)]) == acknowledged([2, 3])
    expect has_type(close_period(jan(31)), "closed")
    expect labels(fetch_page(jan(31))) == ["gate 1", "gate 2"]
  })
}

test "a number that's only cited doesn't count toward the quota of gaps" {
  with_server(() => {
    _ = add_clock("gate")
    expect confirm("gate", feb(1), 10_000_000) == refused("missing", number: 1)
    evens = List.filled_by(1_000, i => punch(2 * i + 2, jan(1)))
    expect has_type(upload("gate", evens), "acknowledged")
  })
}

// ## Settling

fn settle_message(positions: [Int], action: Str, note: Str = "late") -> Text {
  json.object()
    .put("type", "settle")
    .put("positions", copy positions)
    .put("action", action)
    .put("note", note)
    .finish()
}

fn settle(positions: [Int], action: Str, note: Str = "late") -> Text {
  send("clerk", settle_message(positions, action, note))
}

fn with_second(request: Str, second: Str) -> Text {
  request.trim_suffix("}") + `,"second":` + second + "}"
}

fn settle_second(positions: [Int], action: Str, note: Str = "late") -> Text {
  send("clerk", with_second(settle_message(positions, action, note), "true"))
}

// Shortens each punch's settlement, as in "dismiss pat late". It's empty if there's none.
fn settlements(punches: [Text]) -> List<Text> {
  punches.map(text => {
    item = json.parse(text)
    record = item.at("aside").at("settled")
    ["action", "by", "note", "period"].filter_map(name => record.at(name).as_text()).join(" ")
  })
}

fn fetch_unsettled(after: Int = 0, unsettled: Bool = true) -> List<Text> {
  punches_in_reply_to(
    json.object()
      .put("type", "fetch_aside")
      .put("after", after)
      .put("unsettled", unsettled)
      .finish()
  )
}

// Closes a period, and returns its `unsettled`.
fn close_and_count(cutoff: Str) -> Int? {
  reply = close_period(cutoff)
  expect has_type(reply, "closed")
  json.parse(reply).at("unsettled").as_int()
}

// The gate has confirmed through April, and January has closed empty. The scenario gets the gate's
// token.
fn after_january(scenario: fn(Str)) {
  with_server(() => {
    token = add_clock("gate")
    expect has_type(confirm("gate", apr(1), 0), "confirmed")
    expect has_type(close_period(jan(31)), "closed")
    scenario(token)
  })
}

test "a dismissal records who, when and why, for good, and pays nothing" {
  after_january(token => {
    expect upload("gate", [by_ann(1), by_bo(2), by_cy(3)]) == acknowledged([1, 2, 3])
    unsettled = fetch_aside()[1]
    asked_at = Clock.now()
    reply = settle([2], "dismiss")
    dismissed = fetch_aside()[1]
    expect reply == punch_list("settled", [dismissed])

    at = json.parse(dismissed).at("aside").at("settled").at("at").text()
    expect time.parse(at) is some(moment) and asked_at <= moment <= Clock.now()
    record = `,"settled":{"action":"dismiss","by":"pat","at":"` + at + `","note":"late"}}}`
    expect dismissed == unsettled.replace("}}", record)

    restart_after_power_loss()
    expect sign_in_clock("gate", "gate", token) == welcome
    expect upload("gate", [by_bo(2)]) == acknowledged([2])
    expect settle([3, 2], "dismiss", "again")
      == punch_list("settled", [fetch_aside()[2], dismissed])
    expect settlements(fetch_aside()) == ["", "dismiss pat late", "dismiss pat again"]
    expect has_type(close_period(feb(28)), "closed")
    expect fetch_page(jan(31)).is_empty() and fetch_page(feb(28)).is_empty()
  })
}

test "a request with a position past the end of the list settles nothing" {
  after_january(_ => {
    expect upload("gate", [by_ann(1)]) == acknowledged([1])
    position = each(2, Int.max_value())
    expect settle([1, position, 3], "dismiss") == refused("unknown_position", position: position)
    expect settlements(fetch_aside()) == [""]
  })
}

test "a request to settle that's out of range, or from a clock, is malformed" {
  after_january(_ => {
    expect upload("gate", [by_ann(1)]) == acknowledged([1])
    action = each("carry", "dismiss")
    (connection, request) = each(
      ("clerk", settle_message([], action)),
      ("clerk", settle_message([0], action)),
      ("clerk", settle_message([1, 1], action)),
      ("clerk", settle_message(List.filled_by(1_001, i => i + 1), action)),
      ("clerk", settle_message([1], "pay")),
      ("clerk", settle_message([1], action, " ")),
      ("clerk", settle_message([1], action, "x".repeat(201))),
      ("clerk", `{"type":"settle","positions":[1],"action":"carry"}`),
      ("clerk", with_second(settle_message([1], action), `"yes"`)),
      ("clerk", with_second(settle_message([1], action), "null")),
      ("gate", settle_message([1], action)),
    )
    expect is_refused(send(connection, request), "malformed")
    expect sign_in_clerk("clerk") == welcome
    expect settlements(fetch_aside()) == [""]
  })
}

test "the unsettled list leaves out what's settled, and goes on from any position" {
  after_january(_ => {
    expect has_type(
      upload("gate", List.filled_by(5, i => punch(i + 1, jan(5 - i)))),
      "acknowledged",
    )
    expect has_type(settle([4, 2], "dismiss"), "settled")
    all = fetch_aside()
    expect all.size == 5 and fetch_unsettled(unsettled: false) == all
    expect fetch_unsettled() == [all[0], all[2], all[4]]
    for after in [1, 2] { expect positions_of(fetch_unsettled(after)) == [3, 5] }
    for after in [5, 6, 1 << 50] { expect fetch_unsettled(after).is_empty() }
  })
}

test "a period keeps the count of punches, of any date, that were unsettled when it closed" {
  after_january(_ => {
    expect upload("gate", [by_ann(1), by_bo(2), punch(3, "2999-01-01T00:00:00Z")])
      == acknowledged([1, 2, 3])
    expect has_type(settle([2], "dismiss"), "settled")
    expect close_and_count(feb(28)) == 2
    expect has_type(settle([1, 2, 3], "dismiss"), "settled")
    restart_after_power_loss()
    expect close_and_count(feb(28)) == 2
    expect close_period(mar(31)).ends_with(`"closed_without":[]}`)

    periods = json.parse(send("clerk", `{"type":"periods"}`))
    expect periods.at("periods").items().map(it => it.at("unsettled").as_int()) == [none, 2, none]
  })
}

// ## Carrying

test "a carried stray is in the next period, with its own time, and a dismissed one is in none" {
  after_january(_ => {
    expect upload("gate", [by_ann(1), by_bo(2), february_punch(3)]) == acknowledged([1, 2, 3])
    expect settle([2], "carry") == punch_list("settled", fetch_aside()[1..])
    expect settlements(fetch_aside()) == ["", "carry pat late"]
    expect has_type(settle([1], "dismiss"), "settled")
    restart_after_power_loss()

    expect close_and_count(feb(28)) is none
    page = fetch_page(feb(28))
    expect labels(page) == ["gate 2 closed_period", "gate 3"]
    expect json.parse(page[0]).at("at").text() == "2026-01-13T08:00:00.000Z"
    expect page[1] == as_fetched("gate", february_punch(3))
    expect fetch_page(feb(28), after: page[0]) == page[1..]

    expect close_and_count(mar(31)) is none
    expect fetch_page(jan(31)).is_empty() and fetch_page(mar(31)).is_empty()
    expect settlements(fetch_aside()) == ["dismiss pat late", "carry pat late {feb(28)}"]
    expect fetch_aside()[1] == page[0] and fetch_unsettled().is_empty()
  })
}

test "a carry changes no period that has closed" {
  after_january(_ => {
    expect upload("gate", [by_ann(1), by_bo(2)]) == acknowledged([1, 2])
    expect close_and_count(feb(28)) == 2
    expect has_type(settle([1], "carry"), "settled")
    expect settlements(fetch_aside()) == ["carry pat late", ""]
    expect fetch_page(feb(28)).is_empty()
    expect close_and_count(feb(28)) == 2
    expect close_and_count(mar(31)) == 1
    expect labels(fetch_page(mar(31))) == ["gate 1 closed_period"]
  })
}

test "settling is all or nothing, and a punch that's carried again is paid once" {
  after_january(_ => {
    expect upload("gate", [by_ann(1), by_bo(2)]) == acknowledged([1, 2])
    expect has_type(settle([1], "carry"), "settled")
    first = fetch_aside()[0]
    expect settle([2, 1, 9], "dismiss") == refused("already_settled", position: 1)
    expect settle([2, 9], "carry") == refused("unknown_position", position: 9)
    expect positions_of(fetch_unsettled()) == [2]
    expect settle([2, 1], "carry", "again") == punch_list("settled", [fetch_aside()[1], first])
    expect settlements(fetch_aside()) == ["carry pat late", "carry pat again"]
    expect upload("gate", [by_ann(1), by_bo(2)]) == acknowledged([1, 2])

    expect close_and_count(feb(28)) is none
    page = fetch_page(feb(28))
    expect labels(page) == ["gate 1 closed_period", "gate 2 closed_period"]
    expect settle([1], "carry") == punch_list("settled", page[..1])
    expect settlements(page[..1]) == ["carry pat late {feb(28)}"]
    expect close_and_count(mar(31)) is none and fetch_page(mar(31)).is_empty()
  })
}

test "a duplicate can be dismissed, but not carried" {
  after_january(_ => {
    expect upload("gate", [by_ann(1)]) == acknowledged([1])
    _ = add_clock("yard")
    expect upload("yard", [by_ann(1)]) == acknowledged([1])
    expect has_type(confirm("yard", apr(1), 1), "confirmed")
    expect labels(fetch_aside()) == ["gate 1 closed_period", "yard 1 duplicate"]
    expect settle([1, 2], "carry") == refused("duplicate", position: 2)
    expect settle([2], "carry") == refused("duplicate", position: 2)
    expect has_type(settle([1], "carry"), "settled") and has_type(settle([2], "dismiss"), "settled")
    expect settle([2], "carry") == refused("already_settled", position: 2)
    expect close_and_count(feb(28)) is none
    expect labels(fetch_page(feb(28))) == ["gate 1 closed_period"]
  })
}

test "a retired clock's punch is carried into a period that reaches its time" {
  after_january(_ => {
    _ = retire("gate")
    expect upload("gate", [february_punch(1), march_punch(2), punch(3, "2999-01-01T00:00:00Z")])
      == acknowledged([1, 2, 3])
    expect labels(fetch_aside()) == [1, 2, 3].map(n => "gate {n} retired_clock")
    expect settle([1, 2, 3], "carry") == refused("future_date", position: 3)
    expect has_type(settle([1, 2], "carry"), "settled")

    expect close_and_count(feb(28)) == 1
    expect labels(fetch_page(feb(28))) == ["gate 1 retired_clock"]
    expect settlements(fetch_aside()) == ["carry pat late {feb(28)}", "carry pat late", ""]
    expect has_type(settle([3], "dismiss"), "settled")
    expect close_and_count(mar(31)) is none
    expect labels(fetch_page(mar(31))) == ["gate 2 retired_clock"]
    expect settlements(fetch_page(mar(31))) == ["carry pat late {mar(31)}"]
  })
}

test "a punch from the future is carried once its time has come, even into the first period" {
  with_server(() => {
    for clock in ["gate", "yard"] { _ = add_clock(clock) }
    at = "{Clock.now() + 25h}"
    for clock in ["gate", "yard"] { expect upload(clock, [punch(1, at)]) == acknowledged([1]) }
    expect settle([2, 1], "carry") == refused("duplicate", position: 2)
    move_clock(24h)
    expect settle([1, 2], "carry") == refused("future_date", position: 1)
    move_clock(2h)
    reply = settle([1], "carry")
    move_clock(-2h)
    expect has_type(reply, "settled") and settle([1], "carry") == reply

    move_clock(2h)
    for clock in ["gate", "yard"] { _ = retire(clock) }
    expect close_and_count(at) == 1
    expect labels(fetch_page(at)) == ["gate 1 future_date"]
  })
}

test "pages of unsettled punches can be carried, and come back in pages" {
  set_time_limit(120s)
  after_january(_ => {
    first_at = time.parse("2026-01-12T08:00:00Z") else panic("it's a time")
    backlog =
      List.filled_by(2_500, i => punch(i + 1, "{first_at + 1s * i}")) + [february_punch(2_501)]
    for batch in backlog.chunks(1_000) { expect has_type(upload("gate", batch), "acknowledged") }
    for positions in [run_of(1, 1_000), run_of(1_001, 1_200)] {
      expect has_type(settle(positions, "dismiss"), "settled")
    }

    for after in [0, 7] {
      expect positions_of(fetch_unsettled(after)) == run_of(1_201, 2_200)
    }

    expect positions_of(fetch_unsettled(2_200)) == run_of(2_201, 2_500)
    for positions in [run_of(1_201, 2_200), run_of(2_201, 2_500)] {
      expect has_type(settle(positions, "carry"), "settled")
    }

    expect close_and_count(feb(28)) is none
    first = fetch_page(feb(28))
    expect numbers_of(first) == run_of(1_201, 2_200)
    second = fetch_page(feb(28), after: first[999])
    expect numbers_of(second) == run_of(2_201, 2_501)
    expect fetch_page(feb(28), after: second[300]).is_empty()
  })
}

// Each punch's clock, its time, and how many periods close before it's uploaded and carried.
type TinyCarries = List<(ClockIndex, Micros, Choice)> where it.size <= 10

test "from any carried punch, a fetch gives just the rest of its period" (carries: TinyCarries) {
  set_time_limit(120s)
  names: List<Text> = ["a", "a-", "a0"]
  with_server(() => {
    for name in names {
      _ = add_clock(name)
      _ = retire(name)
    }

    var waiting = List<(Int, Text, Int)>(), pages = List<(Int, List<Text>)>(), position = 0
    for closed_count, cutoff in [-1, 0, 2] {
      for (index, micros, _) in carries.filter(it => it.2 == closed_count) {
        position += 1
        name = names[index]
        expect upload(name, [punch(position, near_1970(micros), "worker at {name}")])
          == acknowledged([position])
        expect has_type(settle([position], "carry"), "settled")
        waiting.push((micros, name, position))
      }

      expect has_type(close_period(near_1970(cutoff)), "closed")
      page = fetch_page(near_1970(cutoff))
      expect numbers_of(page) == waiting.filter(key => key.0 <= cutoff).sorted().map(key => key.2)
      waiting.retain(key => key.0 > cutoff)
      pages.push((cutoff, page))
    }

    for (cutoff, page) in pages {
      expect fetch_page(near_1970(cutoff)) == page
      for i, last in page {
        period = json.parse(last).at("aside").at("settled").at("period").text()
        expect time.parse(period) == time.parse(near_1970(cutoff))
        expect fetch_page(near_1970(cutoff), after: last) == page[i + 1..]
        for (other, _) in pages.filter(it => it.0 != cutoff) {
          expect fetch_after(near_1970(other), last) == refused("unknown_punch")
        }
      }
    }
  })
}

fn run_of(first: Int, last: Int) -> List<Int> { List.filled_by(last - first + 1, i => first + i) }

fn numbers_of(punches: [Text]) -> List<Int> {
  punches.map(text => json.parse(text).at("number").int())
}

// ## Taking a settlement back

fn unsettle_message(positions: [Int], note: Str = "slip") -> Text {
  json.object().put("type", "unsettle").put("positions", copy positions).put("note", note).finish()
}

fn unsettle(positions: [Int], note: Str = "slip") -> Text {
  send("clerk", unsettle_message(positions, note))
}

// Shortens each punch's `taken_back`, as in "sam slip dismiss pat late", or "" if it has none.
fn take_backs(punches: [Text]) -> List<Text> {
  punches.map(text => {
    item = json.parse(text)
    record = item.at("aside").at("taken_back")
    own = ["by", "note"].filter_map(name => record.at(name).as_text())
    was = ["action", "by", "note"].filter_map(name => record.at("was").at(name).as_text())
    (own + was).join(" ")
  })
}

// After January, the gate's punches 1 and 2 are kept aside at 1 and 2, and its 3 waits for
// February.
fn with_two_strays(scenario: fn(Str)) {
  after_january(token => {
    expect upload("gate", [by_ann(1), by_bo(2), february_punch(3)]) == acknowledged([1, 2, 3])
    scenario(token)
  })
}

test "a dismissal that's taken back stays on record, and its punch can be carried" {
  with_two_strays(_ => {
    as_kept = fetch_aside()[0]
    expect has_type(settle([1, 2], "dismiss"), "settled")
    dismissal = json.parse(fetch_aside()[0]).at("aside").at("settled").json()
    wait(1s)
    asked_at = Clock.now()
    reply = unsettle([1])

    restart_after_power_loss()
    listed = fetch_unsettled()
    expect reply == punch_list("unsettled", listed)
    at = json.parse(listed[0]).at("aside").at("taken_back").at("at").text()
    expect time.parse(at) is some(moment) and asked_at <= moment <= Clock.now()
    record = `,"taken_back":{"by":"pat","at":"` + at + `","note":"slip","was":` + dismissal + "}}}"
    expect listed == [as_kept.replace("}}", record)]
    expect take_backs(listed) == ["pat slip dismiss pat late"]

    expect has_type(settle_second([1], "carry", "owed"), "settled")
    expect close_and_count(feb(28)) is none
    page = fetch_page(feb(28))
    expect numbers_of(page) == [1, 3] and page[0].ends_with(record)
    expect settlements(page) == ["carry pat owed {feb(28)}", ""]
    expect fetch_page(feb(28), after: page[0]) == page[1..]
  })
}

test "a carry that's taken back pays nothing, and repeating that keeps the first record" {
  with_two_strays(_ => {
    expect has_type(settle([1, 2], "carry"), "settled")
    reply = unsettle([2])
    expect unsettle([2], "again") == reply
    expect upload("gate", [by_bo(2)]) == acknowledged([2])
    if each(false, true) { restart_after_power_loss() }

    expect close_and_count(feb(28)) == 1
    expect numbers_of(fetch_page(feb(28))) == [1, 3]
    expect reply == punch_list("unsettled", fetch_unsettled())
    expect take_backs(fetch_aside()) == ["", "pat slip carry pat late"]
  })
}

test "a second settlement is final, and taking back is all or nothing" {
  with_two_strays(_ => {
    expect has_type(settle([1], "dismiss"), "settled")
    expect unsettle([2, 1]) == punch_list("unsettled", fetch_aside().reversed())
    expect take_backs(fetch_aside()) == ["pat slip dismiss pat late", ""]

    wait(1s)
    expect has_type(settle_second([1], "dismiss"), "settled")
    expect has_type(settle([1, 2], "dismiss"), "settled")
    listed = fetch_aside()
    first = json.parse(listed[0])
    expect first.at("aside").at("settled").at("at").text()
      > first.at("aside").at("taken_back").at("was").at("at").text()

    expect unsettle([2, 1, 9]) == refused("final", position: 1)
    for position in [3, 9, Int.max_value()] {
      expect unsettle([2, position, 1]) == refused("unknown_position", position: position)
    }

    expect fetch_aside() == listed
    expect settlements(listed) == ["dismiss pat late", "dismiss pat late"]
    expect take_backs(listed) == ["pat slip dismiss pat late", ""]
    expect settle([1], "carry") == refused("already_settled", position: 1)
    expect unsettle([2]) == punch_list("unsettled", fetch_unsettled())
  })
}

test "a carry is final once its period has closed" {
  with_two_strays(_ => {
    expect has_type(settle([1], "carry"), "settled") and has_type(settle([2], "dismiss"), "settled")
    expect close_and_count(feb(28)) is none
    (as_closed, listed) = (fetch_page(feb(28)), fetch_aside())
    expect unsettle([2, 1, 9]) == refused("final", position: 1)

    expect settle([1], "carry") == punch_list("settled", listed[..1])
    expect close_and_count(mar(31)) is none
    expect unsettle([1]) == refused("final", position: 1)
    expect fetch_page(feb(28)) == as_closed and fetch_page(mar(31)).is_empty()
    expect fetch_aside() == listed
  })
}

test "a carry can be taken back after a close whose cutoff didn't reach its punch" {
  after_january(_ => {
    _ = retire("gate")
    expect upload("gate", [punch(1, feb(28)), punch(2, "2026-02-28T00:00:00.000001Z")])
      == acknowledged([1, 2])
    expect has_type(settle([1, 2], "carry"), "settled")
    expect close_and_count(feb(28)) is none
    expect unsettle([2, 1]) == refused("final", position: 1)
    expect has_type(unsettle([2]), "unsettled")
    expect close_and_count(mar(31)) == 1 and fetch_page(mar(31)).is_empty()
  })
}

test "a duplicate still can't be carried, but its first copy can once that's unsettled again" {
  with_two_strays(_ => {
    _ = add_clock("yard")
    expect upload("yard", [by_ann(1)]) == acknowledged([1])
    expect has_type(confirm("yard", apr(1), 1), "confirmed")
    expect labels(fetch_aside(after: 2)) == ["yard 1 duplicate"]
    expect has_type(settle([1, 2, 3], "dismiss"), "settled")
    expect close_and_count(feb(28)) is none

    expect has_type(unsettle([3, 1]), "unsettled")
    expect settle([3], "carry") == refused("stale", position: 3)
    expect settle_second([3], "carry") == refused("duplicate", position: 3)
    expect has_type(settle_second([1], "carry"), "settled")
    expect close_and_count(mar(31)) == 1
    expect labels(fetch_page(mar(31))) == ["gate 1 closed_period"]
    expect close_and_count(feb(28)) is none
    expect labels(fetch_page(feb(28))) == ["gate 3"]
  })
}

test "a request to unsettle that's out of range, or from a clock, is malformed" {
  with_two_strays(_ => {
    expect has_type(settle([1], "dismiss"), "settled")
    (connection, request) = each(
      ("clerk", unsettle_message([])),
      ("clerk", unsettle_message([0])),
      ("clerk", unsettle_message([1, 1])),
      ("clerk", unsettle_message(run_of(1, 1_001))),
      ("clerk", unsettle_message([1], " ")),
      ("clerk", unsettle_message([1], "x".repeat(201))),
      ("clerk", `{"type":"unsettle","positions":[1],"action":"dismiss","note":"slip"}`),
      ("clerk", `{"type":"unsettle","positions":[1]}`),
      ("gate", unsettle_message([1])),
    )
    expect is_refused(send(connection, request), "malformed")
    expect sign_in_clerk("clerk") == welcome
    expect settlements(fetch_aside()) == ["dismiss pat late", ""]
  })
}

test "a settle that's repeated after another clerk took it back is refused" {
  with_two_strays(_ => {
    action = each("dismiss", "carry")
    expect has_type(settle([1], action), "settled")
    expect sign_in_clerk("sam", sam_token) == welcome
    expect has_type(send("sam", unsettle_message([1])), "unsettled")

    restart_after_power_loss()
    for positions in [run_of(1, 1), [2, 1]] {
      expect settle(positions, action) == refused("stale", position: 1)
    }

    expect positions_of(fetch_unsettled()) == [1, 2]
  })
}

test "a second settlement has to be asked for, and `second` is ignored once a punch is settled" {
  after_january(_ => {
    expect upload("gate", [by_ann(1), by_bo(2)]) == acknowledged([1, 2])
    expect has_type(settle([1], "dismiss"), "settled")
    expect sign_in_clerk("sam", sam_token) == welcome
    expect has_type(send("sam", unsettle_message([1])), "unsettled")
    expect settle_second([1, 2], "carry") == refused("stale", position: 2)
    expect positions_of(fetch_unsettled()) == [1, 2]

    reply = send("sam", with_second(settle_message([1], "carry"), "true"))
    expect reply == punch_list("settled", fetch_aside()[..1])
    expect settlements(fetch_aside()) == ["carry sam late", ""]
    expect settle_second([1], "carry") == reply and settle([1], "carry") == reply
    expect settle([1], "dismiss") == refused("already_settled", position: 1)
    expect unsettle([1]) == refused("final", position: 1)
    expect close_and_count(feb(28)) == 1
    expect labels(fetch_page(feb(28))) == ["gate 1 closed_period"]
  })
}

// ## Where a fetch carries on from

fn with_microseconds(sent: Text) -> Text { sent.replace(".000Z", ".123456Z") }

// A punch as `fetch` gives it, without any `aside`.
fn as_fetched(clock: Str, sent: Str) -> Text {
  `{"clock":` + json.quote(clock) + "," + sent.trim_prefix("\{")
}

test "a fetch carries on only from a punch of its period, by its clock, number and instant" {
  with_server(() => {
    _ = add_clock("gate")
    sent = [by_ann(1), by_bo(2), february_punch(3)].map(with_microseconds)
    expect upload("gate", sent) == acknowledged([1, 2, 3])
    expect has_type(confirm("gate", apr(1), 3), "confirmed")
    for cutoff in [jan(31), feb(28)] { expect has_type(close_period(cutoff), "closed") }

    [a, b, c] = sent.map(it => as_fetched("gate", it)) else panic("there are three")
    for after in [a, a.replace("08:00:00.123456Z", "09:00:00.123456+01:00")] {
      expect fetch_page(jan(31), after) == [b]
    }

    expect fetch_page(jan(31), after: a.replace("ann", "di").replace("start", "stop")) == [b]
    expect fetch_page(jan(31), after: b).is_empty()
    for after in [
      a.replace(".123456Z", ".123Z"),
      c,
      a.replace(`"number":1`, `"number":2`),
      a.replace("gate", "yard"),
    ] {
      expect fetch_after(jan(31), after) == refused("unknown_punch")
    }

    expect fetch_after(mar(31), a) == refused("unknown_period")
  })
}

test "a fetch carries on from a stray only in the period that it was carried into" {
  after_january(_ => {
    sent = [by_ann(1), by_bo(2), february_punch(3)].map(with_microseconds)
    expect upload("gate", sent) == acknowledged([1, 2, 3])
    expect has_type(settle([1], "carry"), "settled")
    expect has_type(close_period(feb(28)), "closed")

    [a, b, c] = sent.map(it => as_fetched("gate", it)) else panic("there are three")
    page = fetch_page(feb(28))
    expect labels(page) == ["gate 1 closed_period", "gate 3"]
    for after in [page[0], a] { expect fetch_page(feb(28), after) == [c] }
    for (cutoff, after) in [(feb(28), b), (jan(31), a), (jan(31), b)] {
      expect fetch_after(cutoff, after) == refused("unknown_punch")
    }
  })
}

// ## The ends of the calendar

test "an upload, a confirmation or a close is malformed if its year in UTC isn't 0000 to 9999" {
  with_server(() => {
    _ = add_clock("gate")
    at = each(
      "9999-12-31T23:59:59-05:00",
      "0000-01-01T00:00:00+01:00",
      "+010000-01-01T00:00:00Z",
      "0000-01-01T00:00:59.999999+00:01",
    )
    (connection, request) = each(
      ("gate", upload_message([by_ann(1), punch(2, at)])),
      ("gate", confirm_message(at, 0)),
      ("clerk", close_message(at)),
    )
    expect is_refused(send(connection, request), "malformed")
    expect sign_in_clerk("clerk") == welcome
    expect send("clerk", `{"type":"clocks"}`)
      == `{"type":"clocks","clocks":[{"clock":"gate","last_number":0}]}`
  })
}

test "the first and last instants of those years are accepted" {
  with_server(() => {
    _ = add_clock("gate")
    (first, last) = ("0000-01-01T00:00:00Z", "9999-12-31T23:59:59.999999Z")
    expect upload("gate", [punch(1, first), punch(2, last)]) == acknowledged([1, 2])
    confirm_and_close("gate", first, 2)
    expect fetch_page(first) == [as_fetched("gate", punch(1, "0000-01-01T00:00:00.000Z"))]
    expect labels(fetch_aside()) == ["gate 2 future_date"] and fetch_aside()[0].contains(last)
  })
}

// ## Races and faults

test "a punch that several clocks deliver at once is paid once" {
  with_server(() => {
    names: List<Text> = ["dock", "gate", "yard"]
    for name in names { _ = add_clock(name) }
    replies = simulate(only: [], () => tasks.map(names, name => upload(name, [by_ann(1)])))
    expect replies.all(reply => reply == acknowledged([1]))

    for name in names { expect has_type(confirm(name, feb(1), 1), "confirmed") }
    expect has_type(close_period(jan(31)), "closed")
    expect fetch_page(jan(31)).size == 1
    expect labels(fetch_aside()).map(label => label.ends_with(" duplicate")) == [true, true]
  })
}

test "of several sign-ins at once, just those that fit get in" {
  with_server(() => {
    token = register("gate")
    _ = sign_in_many(14, "first", "gate", token)
    replies =
      simulate(only: [], () => tasks.map_index(4, i => sign_in_clock("racer-{i}", "gate", token)))
    expect replies.sorted() == [refused("try_later"), refused("try_later"), welcome, welcome]
  })
}

test "a backlog sent on several connections at once reaches payroll once" {
  with_server(() => {
    token = add_clock("gate")
    for i in 0..3 { expect sign_in_clock("gate-{i}", "gate", token) == welcome }
    replies = simulate(only: [], () => tasks.map_index(3, i => {
      upload("gate-{i}", [punch(i + 1, jan(i + 1)), punch(i + 2, jan(i + 2))])
    }))

    expect replies == [acknowledged([1, 2]), acknowledged([2, 3]), acknowledged([3, 4])]
    confirm_and_close("gate", jan(7), 4)
    expect labels(fetch_page(jan(7))) == ["gate 1", "gate 2", "gate 3", "gate 4"]
  })
}

test "a punch that races a close is in the period from the first fetch, or else kept aside" {
  with_server(() => {
    _ = add_clock("gate")
    expect has_type(confirm("gate", jan(7), 0), "confirmed")
    (_, as_closed) = simulate(
      only: [],
      () => tasks.all(
        () => {
          expect upload("gate", [punch(1, jan(1))]) == acknowledged([1])
        },
        () => {
          fetch = `{"type":"fetch","cutoff":"2026-01-07T00:00:00Z"}`
          messages_in(
            write_bytes("clerk", frame(close_message(jan(7))) + frame(fetch), 10s).bytes()
          )
        },
      ),
    )

    found = (labels(fetch_page(jan(7))), labels(fetch_aside()))
    expect found == (["gate 1"], []) or found == ([], ["gate 1 closed_period"])
    expect as_closed[1].contains("gate") == (found.0.size == 1)
  })
}

test "of two clerks who close at once, each gets a period that doesn't overlap the other's" {
  with_server(() => {
    _ = add_clock("gate")
    expect upload("gate", [punch(1, jan(1)), punch(2, jan(8))]) == acknowledged([1, 2])
    expect has_type(confirm("gate", jan(14), 2), "confirmed")
    for number in [7, 14] { expect sign_in_clerk("clerk-{number}") == welcome }
    replies =
      simulate(only: [], () => tasks.map([7, 14], n => send("clerk-{n}", close_message(jan(n)))))

    if has_type(replies[0], "closed") {
      expect labels(fetch_page(jan(7))) == ["gate 1"] and labels(fetch_page(jan(14))) == ["gate 2"]
    } else {
      expect is_refused(replies[0], "already_closed")
      expect labels(fetch_page(jan(14))) == ["gate 1", "gate 2"]
    }
  })
}

test "a confirmation that races a retirement counts, or else the period names its clock" {
  with_server(() => {
    for clock in ["gate", "yard"] { _ = add_clock(clock) }
    (gate_reply, yard_reply, retire_reply) = simulate(
      only: [],
      () => tasks.all(
        () => confirm("gate", jan(7), 0),
        () => confirm("yard", jan(7), 0),
        () => retire("gate"),
      ),
    )

    counted = has_type(gate_reply, "confirmed")
    expect counted or gate_reply == refused("retired")
    expect has_type(yard_reply, "confirmed") and has_type(retire_reply, "status")
    expect retire_reply.contains("confirmed_through") == counted
    expect close_period(jan(7))
      .ends_with(if counted { `"closed_without":[]}` } else { `"closed_without":["gate"]}` })
  })
}

test "a gap holds a period up, whether an earlier confirmation arrives before it or after" {
  with_server(() => {
    token = add_clock("gate")
    expect sign_in_clock("delayed", "gate", token) == welcome
    (latest, earlier) = simulate(
      only: [],
      () => tasks.all(() => confirm("gate", apr(1), 5), () => confirm("delayed", feb(1), 0)),
    )

    expect latest == refused("missing", number: 1) and has_type(earlier, "confirmed")
    expect close_period(jan(31)) == held_up([("gate", "missing")])
  })
}

test "a clash that races the end of a conflict gets the old number, or begins a new conflict" {
  with_server(() => {
    _ = add_clock("gate")
    expect upload("gate", [by_ann(1), by_bo(2)]) == acknowledged([1, 2])
    expect upload("gate", [by_cy(1)]) == refused("conflict", number: 1)
    (reply, ended) = simulate(
      only: [],
      () => tasks.all(() => upload("gate", [by_cy(2)]), () => end_conflict("gate", 1)),
    )

    expect ended == `{"type":"status","clock":"gate","last_number":2}`
    if reply == refused("conflict", number: 1) {
      expect status("gate") == ended
    } else {
      expect reply == refused("conflict", number: 2)
      expect status("gate").ends_with(`"conflict":2,"disputed":` + by_cy(2) + "}")
    }
  })
}

test "of two clerks who settle a punch at once, the first decides, and it's paid once at most" {
  after_january(_ => {
    expect upload("gate", [by_ann(1), by_bo(2)]) == acknowledged([1, 2])
    expect sign_in_clerk("sam", sam_token) == welcome
    action = each("carry", "dismiss")
    (to_pat, to_sam) = simulate(
      only: [],
      () => tasks.all(
        () => settle([1, 2], "carry"),
        () => send("sam", settle_message([2, 1], action, "mine")),
      ),
    )

    aside = fetch_aside()
    pat_won = settlements(aside) == ["carry pat late", "carry pat late"]
    expect pat_won or settlements(aside) == ["{action} sam mine", "{action} sam mine"]
    is_carried = pat_won or action == "carry"
    expect to_pat
      == if is_carried {
        punch_list("settled", aside)
      } else {
        refused("already_settled", position: 1)
      }

    expect to_sam
      == if pat_won and action == "dismiss" {
        refused("already_settled", position: 2)
      } else {
        punch_list("settled", aside.reversed())
      }

    expect close_and_count(feb(28)) is none
    expect numbers_of(fetch_page(feb(28))) == if is_carried { [1, 2] } else { [] }
  })
}

test "a carry that races a close is in that period from the first fetch, or else in the next" {
  after_january(_ => {
    expect upload("gate", [by_ann(1)]) == acknowledged([1])
    expect sign_in_clerk("sam", sam_token) == welcome
    (reply, (unsettled, as_closed)) = simulate(
      only: [],
      () => tasks.all(
        () => send("sam", settle_message([1], "carry")),
        () => (close_and_count(feb(28)), fetch_page(feb(28))),
      ),
    )

    expect has_type(reply, "settled") and close_and_count(mar(31)) is none
    expect fetch_page(feb(28)) == as_closed
    expect (unsettled, numbers_of(as_closed), numbers_of(fetch_page(mar(31))))
      == if as_closed.is_empty() { (some(1), [], [1]) } else { (none, [1], []) }
  })
}

test "a repeated settle gets no reply while the first is still on its way to the disk" {
  after_january(_ => {
    expect upload("gate", [by_ann(1)]) == acknowledged([1])
    expect sign_in_clerk("sam", sam_token) == welcome
    set_disk_fault(:slow(3s))
    message = frame(settle_message([1], "carry"))
    for clerk in ["clerk", "sam"] { expect write_bytes(clerk, message, 500ms).bytes().is_empty() }
    expect write_bytes("sam", "", 20s).bytes().utf8_lossy().contains(`"by":"pat"`)
  })
}

test "of two clerks who take a settlement back at once, the first is on record" {
  with_two_strays(_ => {
    expect has_type(settle([1, 2], "carry"), "settled")
    expect sign_in_clerk("sam", sam_token) == welcome
    replies = simulate(
      only: [],
      () => tasks.all(() => unsettle([1, 2]), () => send("sam", unsettle_message([2, 1], "mine"))),
    )

    listed = fetch_unsettled()
    expect replies == (punch_list("unsettled", listed), punch_list("unsettled", listed.reversed()))
    expect take_backs(listed) == ["pat slip carry pat late", "pat slip carry pat late"]
      or take_backs(listed) == ["sam mine carry pat late", "sam mine carry pat late"]
  })
}

test "a settle that's repeated while another clerk takes it back leaves the punch unsettled" {
  with_two_strays(_ => {
    first = settle([1], "dismiss")
    expect sign_in_clerk("sam", sam_token) == welcome
    (to_pat, to_sam) = simulate(
      only: [],
      () => tasks.all(() => settle([1], "dismiss"), () => send("sam", unsettle_message([1]))),
    )

    expect to_pat == first or to_pat == refused("stale", position: 1)
    expect to_sam == punch_list("unsettled", fetch_aside()[..1])
    expect positions_of(fetch_unsettled()) == [1, 2]
  })
}

test "a carry that's taken back during a close is in no period, or else is final" {
  with_two_strays(_ => {
    expect has_type(settle([1, 2], "carry"), "settled")
    expect sign_in_clerk("sam", sam_token) == welcome
    (reply, (unsettled, as_closed)) = simulate(
      only: [],
      () => tasks.all(
        () => send("sam", unsettle_message([1])),
        () => (close_and_count(feb(28)), fetch_page(feb(28))),
      ),
    )

    expect fetch_page(feb(28)) == as_closed
    if has_type(reply, "unsettled") {
      expect unsettled == 1 and numbers_of(as_closed) == [2, 3]
    } else {
      expect reply == refused("final", position: 1)
      expect unsettled is none and numbers_of(as_closed) == [1, 2, 3]
    }
  })
}

test "a repeated unsettle gets no reply while the first is still on its way to the disk" {
  with_two_strays(_ => {
    expect has_type(settle([1], "carry"), "settled")
    expect sign_in_clerk("sam", sam_token) == welcome
    set_disk_fault(:slow(3s))
    message = frame(unsettle_message([1]))
    for clerk in ["clerk", "sam"] { expect write_bytes(clerk, message, 500ms).bytes().is_empty() }
    expect write_bytes("sam", "", 20s).bytes().utf8_lossy().contains(`"taken_back":{"by":"pat"`)
  })
}

// These run many times, each with a different fault inside `simulate`: a crash, a power loss, a
// full disk or a failed sync, at each write and sync in turn.
test "whatever fails, a clock that erases only what's acknowledged loses and doubles nothing" {
  with_server(() => {
    token = add_clock("gate")
    confirm_and_close("gate", jan(1), 0)
    backlog = [punch(1, jan(1)), punch(2, jan(2))]
    reply = simulate(() => upload("gate", backlog))

    restart_after_power_loss()
    expect sign_in_clock("gate", "gate", token) == welcome
    if reply != acknowledged([1, 2]) { expect upload("gate", backlog) == acknowledged([1, 2]) }
    restart_after_power_loss()
    expect sign_in_clock("gate", "gate", token) == welcome

    confirm_and_close("gate", jan(7), 2)
    expect fetch_page(jan(1)).is_empty() and labels(fetch_page(jan(7))) == ["gate 2"]
    expect labels(fetch_aside()) == ["gate 1 closed_period"]
  })
}

test "whatever fails, a punch that's resent under a new name is paid once" {
  with_server(() => {
    _ = add_clock("gate")
    reply = simulate(() => upload("gate", [by_ann(1)]))

    restart_after_power_loss()
    was_saved = retire("gate").contains(`"last_number":1`)
    expect was_saved or reply != acknowledged([1])
    _ = add_clock("gate-2")
    expect upload("gate-2", [by_ann(1)]) == acknowledged([1])
    confirm_and_close("gate-2", jan(31), 1)
    expect (labels(fetch_page(jan(31))), labels(fetch_aside()))
      == if was_saved { (["gate 1"], ["gate-2 1 duplicate"]) } else { (["gate-2 1"], []) }
  })
}

test "whatever fails, a conflict or a gap that the clock was told of holds a period up" {
  with_server(() => {
    _ = add_clock("gate")
    expect has_type(confirm("gate", feb(1), 0), "confirmed")
    (request, reason) = each(
      (upload_message([by_ann(1), by_bo(1)]), "conflict"),
      (confirm_message(feb(1), 1), "missing"),
    )
    reply = simulate(() => send("gate", request))

    restart_after_power_loss()
    if reply == refused(reason, number: 1) {
      expect close_period(jan(31)) == held_up([("gate", reason)])
    }

    expect send("clerk", `{"type":"clocks"}`).contains(`"last_number":0,`)
  })
}

test "whatever fails, a period that the clerk saw close stays closed" {
  with_server(() => {
    token = add_clock("gate")
    expect upload("gate", [punch(1, jan(1))]) == acknowledged([1])
    expect has_type(confirm("gate", jan(7), 1), "confirmed")
    reply = simulate(() => close_period(jan(7)))

    restart_after_power_loss()
    if not has_type(reply, "closed") { expect has_type(close_period(jan(7)), "closed") }
    expect sign_in_clock("gate", "gate", token) == welcome
    expect upload("gate", [punch(2, jan(2))]) == acknowledged([2])
    expect labels(fetch_page(jan(7))) == ["gate 1"]
    expect labels(fetch_aside()) == ["gate 2 closed_period"]
  })
}

test "whatever fails, a carry is saved whole or not at all, and repeating it pays once" {
  after_january(_ => {
    expect upload("gate", [by_ann(1), by_bo(2)]) == acknowledged([1, 2])
    reply = simulate(() => settle([1, 2], "carry"))

    restart_after_power_loss()
    saved = fetch_aside()
    was_saved = settlements(saved) != ["", ""]
    if has_type(reply, "settled") { expect reply == punch_list("settled", saved) }
    expect has_type(settle([1, 2], "carry", "again"), "settled")
    for cutoff in [feb(28), mar(31)] { expect close_and_count(cutoff) is none }

    record = "carry pat {if was_saved { "late" } else { "again" }} {feb(28)}"
    expect settlements(fetch_page(feb(28))) == [record, record]
    expect fetch_page(jan(31)).is_empty() and fetch_page(mar(31)).is_empty()
  })
}

test "whatever fails, a carry is taken back with its record, or not at all" {
  with_two_strays(_ => {
    expect has_type(settle([1, 2], "carry"), "settled")
    carried = fetch_aside()
    reply = simulate(() => unsettle([1, 2]))

    restart_after_power_loss()
    was_saved = fetch_aside() != carried
    if has_type(reply, "unsettled") { expect reply == punch_list("unsettled", fetch_unsettled()) }
    expect has_type(unsettle([1, 2], "again"), "unsettled")

    record = "pat {if was_saved { "slip" } else { "again" }} carry pat late"
    expect take_backs(fetch_unsettled()) == [record, record]
    expect close_and_count(feb(28)) == 2 and numbers_of(fetch_page(feb(28))) == [3]
  })
}

// ## A plain model

type Site = gate | yard
type Few = Int where 1 <= it <= 4  // With so few numbers and days, steps often collide.

type FewPunches = List<(Few, Few)> where it.size <= 3  // each one's number and day

type Action = dismiss | carry

type Step =
  | send(site: Site, number: Few, day: Few)
  | send_batch(site: Site, FewPunches)
  | confirm(site: Site, day: Few, last_number: Few)
  | end_conflict(site: Site, number: Few)
  // The clerk ends any conflicts, and both clocks resend, fill their gaps and confirm, so that a
  // close can pass.
  | catch_up(day: Few)
  | close(day: Few)
  | retire(site: Site)
  | settle(Action, position: Few, other_position: Few, is_second: Bool)
  | unsettle(position: Few, other_position: Few)
  | lose_power

type Steps = List<Step> where it.size <= 20

data ModelClock {
  days: Map<Int, Int> = Map(),  // each acknowledged punch's day, by its number
  confirmed_day: Int = 0,
  cited: Int = 0,
  heard_days: List<Int> = [],    // of the confirmations that were accepted, or refused as missing
  disputed: (Int, Int)? = none,  // the number and day of the punch that began its conflict
  is_retired: Bool = false,
}

fn ModelClock.last_number(self) -> Int { @days.keys().max() else 0 }
fn ModelClock.last_known(self) -> Int { max(@last_number(), @cited) }

fn ModelClock.first_missing(self, last: Int) -> Int? {
  List.filled_by(last, i => i + 1).first_where(number => not @days.has(number))
}

fn ModelClock.hear(edit self, through_day: Int, last_number: Int) {
  if last_number > @cited or @heard_days.all(it => through_day >= it) { @cited = last_number }
  @heard_days.push(through_day)
}

fn ModelClock.hold_up(self, cutoff_day: Int) -> Literal? {
  if @disputed is not none { return "conflict" }
  if @first_missing(@last_known()) is not none { return "missing" }
  if @confirmed_day < cutoff_day { "unconfirmed" } else { none }
}

data ModelAside {
  label: Text,
  day: Int,
  action: Text? = none,
  period_day: Int? = none,
  action_taken_back: Text? = none,
}

// Each method takes a step in the server too, and checks the reply.
data Model {
  clocks: List<ModelClock> = [ModelClock {}, ModelClock {}],
  unpaid: List<(Int, Text)> = [],  // a day and a label for each punch that waits for its period
  periods: Map<Int, List<Text>> = Map(),
  unsettled_at_close: Map<Int, Int> = Map(),
  aside: List<ModelAside> = [],
  closed_day: Int = 0,
}

fn Model.send(edit self, site: Site, number: Int, on_day: Int) {
  @send_batch(site, [(number, on_day)])
}

fn Model.send_batch(edit self, site: Site, batch: [(Int, Int)]) {
  reply = upload(site.name, batch.map(((number, on_day)) => punch(number, jan(on_day))))
  others_days = @clocks[1 - Int(site)].days.values()  // Punches here differ only by their days.
  edit clock = @clocks[Int(site)]
  clash = batch.first_where(((number, on_day)) => (clock.days.get(number) else on_day) != on_day)
  clock.disputed = clock.disputed else clash
  for i, (number, on_day) in batch {
    if batch[..i].any(earlier => earlier.0 == number and earlier.1 != on_day) {
      clock.disputed = clock.disputed else (number, on_day)
    }
  }

  if clock.disputed is some((number, _)) {
    expect reply == refused("conflict", number: number)
    return
  }

  expect reply == acknowledged(batch.map(it => it.0))
  for (number, on_day) in batch {
    if clock.days.has(number) { continue }
    clock.days[number] = on_day
    label = "{site.name} {number}"
    if others_days.has(on_day) {
      @aside.push(ModelAside { label: "{label} duplicate", day: on_day })
    } else if on_day <= @closed_day {
      @aside.push(ModelAside { label: "{label} closed_period", day: on_day })
    } else if clock.is_retired {
      @aside.push(ModelAside { label: "{label} retired_clock", day: on_day })
    } else {
      @unpaid.push((on_day, label))
    }
  }
}

fn Model.confirm(edit self, site: Site, through_day: Int, last_number: Int) {
  edit clock = @clocks[Int(site)]
  reply = confirm(site.name, jan(through_day), last_number)
  if clock.is_retired {
    expect reply == refused("retired")
  } else if clock.disputed is some((number, _)) {
    expect reply == refused("conflict", number: number)
  } else if clock.first_missing(last_number) is some(number) {
    expect reply == refused("missing", number: number)
    clock.hear(through_day, last_number)
  } else if last_number < clock.last_number() {
    expect is_refused(reply, "not_last")
  } else {
    expect has_type(reply, "confirmed")
    clock.hear(through_day, last_number)
    clock.confirmed_day = max(clock.confirmed_day, through_day)
  }
}

fn Model.end_conflict(edit self, site: Site, number: Int) {
  expect has_type(end_conflict(site.name, number), "status")
  edit clock = @clocks[Int(site)]
  if clock.disputed?.0 == number { clock.disputed = none }
}

fn Model.catch_up(edit self, site: Site, through_day: Int) {
  clock = copy @clocks[Int(site)]
  if clock.disputed is some((number, _)) { @end_conflict(site, number) }
  for number in 1..=clock.last_number() {
    @send(site, number, clock.days.get(number) else through_day)
  }

  @confirm(site, through_day, clock.last_number())
}

fn Model.close(edit self, cutoff_day: Int) {
  var holdouts = List<(Str, Str)>(), without = List<Text>()
  for site in Site.all {
    clock = @clocks[Int(site)]
    reason = clock.hold_up(cutoff_day) else continue
    if clock.is_retired { without.push(site.name) } else { holdouts.push((site.name, reason)) }
  }

  reply = close_period(jan(cutoff_day))
  if @periods.has(cutoff_day) {
    expect has_type(reply, "closed")
  } else if cutoff_day < @closed_day {
    expect is_refused(reply, "already_closed")
  } else if not holdouts.is_empty() {
    expect reply == held_up(holdouts)
  } else {
    expect has_type(reply, "closed")
    expect json.parse(reply).at("closed_without").items().map(it => it.text()) == without
    @periods[cutoff_day] = @unpaid.filter(it => it.0 <= cutoff_day).sorted().map(it => it.1)
    for edit kept in @aside {
      if @periods[cutoff_day].has(kept.label) { kept.period_day = cutoff_day }
    }

    @unsettled_at_close[cutoff_day] = @aside.count(kept => kept.action is none)
    @unpaid.retain(it => it.0 > cutoff_day)
    @closed_day = cutoff_day
  }
}

// No punch here is from the future, and each that has another clock's copy is marked.
fn Model.settle(edit self, action: Str, positions: [Int], is_second: Bool) {
  reply = send("clerk", with_second(settle_message(positions, action), "{is_second}"))
  for position in positions {
    refusal = match @aside.get(position - 1) {
      none => "unknown_position"
      some(kept) if (kept.action else action) != action => "already_settled"
      some(kept) if kept.action is none and is_second == (kept.action_taken_back is none) => "stale"
      some(kept) if action == "carry" and kept.label.ends_with("duplicate") => "duplicate"
      some(_) => continue
    }

    expect reply == refused(refusal, position: position)
    return
  }

  listed = fetch_aside()
  expect reply == punch_list("settled", positions.map(position => listed[position - 1]))
  for position in positions {
    edit kept = @aside[position - 1]
    if kept.action is none and action == "carry" { @unpaid.push((kept.day, kept.label)) }
    kept.action = action
  }
}

fn Model.unsettle(edit self, positions: [Int]) {
  reply = unsettle(positions)
  for position in positions {
    refusal = match @aside.get(position - 1) {
      none => "unknown_position"
      some(kept) if kept.action is not none and kept.action_taken_back is not none => "final"
      some(kept) if kept.period_day is not none => "final"
      some(_) => continue
    }

    expect reply == refused(refusal, position: position)
    return
  }

  listed = fetch_aside()
  expect reply == punch_list("unsettled", positions.map(position => listed[position - 1]))
  for position in positions {
    edit kept = @aside[position - 1]
    if kept.action is not none { kept.action_taken_back = kept.action.take() }
    @unpaid.retain(it => it.1 != kept.label)
  }
}

fn ModelAside.take_back(self) -> Text {
  if @action_taken_back is some(action) { "pat slip {action} pat late" } else { "" }
}

fn ModelAside.settlement(self) -> Text {
  action = @action else return ""
  if @period_day is some(cutoff) { "{action} pat late {jan(cutoff)}" } else { "{action} pat late" }
}

fn Model.check_what_payroll_gets(self) {
  for cutoff_day, expected in @periods { expect labels(fetch_page(jan(cutoff_day))) == expected }
  listed = fetch_aside()
  expect labels(listed) == @aside.map(kept => kept.label)
  expect settlements(listed) == @aside.map(kept => kept.settlement())
  expect take_backs(listed) == @aside.map(kept => kept.take_back())
  expect labels(fetch_unsettled()) == @aside.filter(it => it.action is none).map(it => it.label)

  periods = json.parse(send("clerk", `{"type":"periods"}`))
  expect periods.at("periods").items().map(it => it.at("unsettled").as_int())
    == @unsettled_at_close.values().map(count => if count > 0 { some(count) } else { none })
}

fn Model.check_clocks(self) {
  reply = json.parse(send("clerk", `{"type":"clocks"}`))
  listed = reply.at("clocks").items().list()
  for i, clock in @clocks {
    expect listed[i].at("last_number").int() == clock.last_number()
    expect listed[i].at("first_missing").as_int() == clock.first_missing(clock.last_known())
    expect (listed[i].at("confirmed_through").as_text() else jan(0)) == jan(clock.confirmed_day)
    expect listed[i].at("conflict").as_int() == clock.disputed?.0
    expect listed[i].at("disputed").at("number").as_int() == clock.disputed?.0
    expect listed[i].at("disputed").at("at").as_text() == clock.disputed.map(it => jan(it.1))
    expect (listed[i].at("retired").at("by").as_text() is not none) == clock.is_retired
  }
}

test "the server agrees with a plain model" (steps: Steps) {
  set_time_limit(120s)
  compare_with_model(steps)
}

test "a clock with both a gap and a conflict can still catch up" {
  compare_with_model([:send(:gate, 2, 2), :send(:gate, 2, 1)])
}

test "a conflict stays, under its first number, until a clerk ends it" {
  compare_with_model([
    :send_batch(:gate, [(1, 1), (2, 2)]),
    :send_batch(:gate, [(3, 3), (2, 4), (1, 4)]),
    :send_batch(:gate, []),
    :send_batch(:gate, [(2, 2), (1, 4)]),
    :send_batch(:gate, [(2, 2), (3, 3), (3, 4)]),
    :send_batch(:gate, [(3, 3), (2, 2)]),
    :end_conflict(:gate, 1),
    :end_conflict(:gate, 2),
    :send_batch(:gate, [(3, 3), (3, 4), (1, 4)]),
    :end_conflict(:gate, 1),
    :send_batch(:gate, [(3, 1), (3, 2), (3, 3)]),
  ])
}

test "a cited number is replaced by a lower one that's missing, and outlasts other refusals" {
  compare_with_model([
    :send_batch(:gate, [(1, 1), (2, 2)]),
    :confirm(:gate, 1, 2),
    :confirm(:gate, 2, 4),
    :confirm(:gate, 2, 1),
    :send(:gate, 1, 2),
    :confirm(:gate, 2, 2),
    :end_conflict(:gate, 1),
    :confirm(:gate, 2, 3),
    :send(:gate, 3, 3),
    :confirm(:gate, 2, 4),
    :retire(:gate),
    :confirm(:gate, 2, 3),
    :retire(:yard),
    :close(1),
  ])
}

type FewConfirmations = List<(Few, Few)> where it.size <= 12  // each one's day and last number

test "the server agrees with the model, whatever order confirmations arrive in" (
  confirmations: FewConfirmations,
) {
  set_time_limit(120s)
  var steps: List<Step> = [:send(:gate, 1, 1)]
  for (on_day, last_number) in confirmations { steps.push(:confirm(:gate, on_day, last_number)) }

  // These show the cited number, which a status gives away only as the lower ones arrive.
  compare_with_model(steps + [:send(:gate, 2, 1), :send(:gate, 3, 1)])
}

// Steps from an empty server seldom get as far as having punches to settle.
const keep_four_aside: List<Step> = [
  :catch_up(1),
  :close(1),
  :retire(:yard),
  :send_batch(:yard, [(1, 3), (2, 2)]),
  :send_batch(:gate, [(1, 1), (2, 3)]),
  :catch_up(4),
]

test "the server agrees with the model once punches are kept aside" (steps: Steps) {
  set_time_limit(120s)
  compare_with_model(keep_four_aside + steps)
}

test "the server agrees with the model once punches are settled" (steps: Steps) {
  set_time_limit(120s)
  settling: List<Step> = [
    :settle(:carry, 1, 2, false),
    :settle(:dismiss, 3, 4, false),
    :unsettle(3, 3),
  ]
  compare_with_model(keep_four_aside + settling + steps)
}

fn one_or_two(position: Int, other: Int) -> List<Int> {
  if position == other { [position] } else { [position, other] }
}

fn compare_with_model(steps: [Step]) {
  with_server(() => {
    clock_tokens = Site.all.map(site => add_clock(site.name))
    var model = Model {}
    for step in steps {
      match step {
        :send(site, number, on_day) => model.send(site, number, on_day)
        :send_batch(site, batch) => model.send_batch(site, batch.map(it => (Int(it.0), Int(it.1))))
        :confirm(site, through_day, last_number) => model.confirm(site, through_day, last_number)
        :end_conflict(site, number) => model.end_conflict(site, number)
        :catch_up(through_day) => for site in Site.all { model.catch_up(site, through_day) }
        :close(cutoff_day) => model.close(cutoff_day)
        :retire(site) => {
          expect has_type(retire(site.name), "status")
          model.clocks[Int(site)].is_retired = true
        }
        :settle(action, position, other, is_second) => {
          model.settle(action.name, one_or_two(position, other), is_second)
        }
        :unsettle(position, other) => model.unsettle(one_or_two(position, other))
        :lose_power => {
          restart_after_power_loss()
          for i, site in Site.all {
            expect sign_in_clock(site.name, site.name, clock_tokens[i]) == welcome
          }
        }
      }

      model.check_clocks()
      model.check_what_payroll_gets()
    }

    // In the end, every acknowledged punch has been paid, or was kept aside and not carried.
    for site in Site.all { model.catch_up(site, 5) }
    model.close(5)
    model.check_what_payroll_gets()
    expect model.periods.values().sum(it => it.size) + model.aside.count(it => it.action != "carry")
      == model.clocks.sum(it => it.days.size)
  })
}
