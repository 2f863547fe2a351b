// Each request as a message, and a function that sends it. A clerk's goes on the connection named
// "clerk", and a clock's on the one that's given, which usually has the clock's name.
import json
import /src/main { hang_up, send }
import ./replies { has_type }

// ## A clock's requests

pub fn clock_sign_in_message(clock: Str, token: Str) -> Text {
  json.object().put("type", "clock").put("clock", clock).put("token", token).finish()
}

pub fn sign_in_clock(connection: Str, clock: Str, token: Str) -> Text {
  hang_up(connection)
  send(connection, clock_sign_in_message(clock, token))
}

pub fn status(connection: Str) -> Text { send(connection, `{"type":"status"}`) }

pub fn upload_message(punches: [Text]) -> Text {
  `{"type":"upload","punches":[` + punches.join(",") + "]}"
}

pub fn upload(clock: Str, punches: [Text]) -> Text { send(clock, upload_message(punches)) }

pub fn confirm_message(through: Str, last_number: Int) -> Text {
  json.object()
    .put("type", "confirm")
    .put("through", through)
    .put("last_number", last_number)
    .finish()
}

pub fn confirm(clock: Str, through: Str, last_number: Int) -> Text {
  send(clock, confirm_message(through, last_number))
}

// ## Managing clocks

pub fn about_clock(kind: Str, clock: Str) -> Text {
  json.object().put("type", kind).put("clock", clock).finish()
}

// Returns the clock's token.
pub fn register(clock: Str) -> Text {
  json.parse(send("clerk", about_clock("register", clock))).at("token").text()
}

pub fn new_token(clock: Str) -> Text {
  json.parse(send("clerk", about_clock("new_token", clock))).at("token").text()
}

pub fn retire_message(clock: Str, reason: Str) -> Text {
  json.object().put("type", "retire").put("clock", clock).put("reason", reason).finish()
}

pub fn retire(clock: Str, reason: Str = "crushed by a truck") -> Text {
  send("clerk", retire_message(clock, reason))
}

pub fn end_conflict_message(clock: Str, number: Int) -> Text {
  json.object().put("type", "end_conflict").put("clock", clock).put("number", number).finish()
}

pub fn end_conflict(clock: Str, number: Int) -> Text {
  send("clerk", end_conflict_message(clock, number))
}

// ## Closing and fetching

pub fn close_message(cutoff: Str) -> Text {
  json.object().put("type", "close").put("cutoff", cutoff).finish()
}

pub fn close_period(cutoff: Str) -> Text { send("clerk", close_message(cutoff)) }

// Closes a period, and returns its `unsettled`.
pub fn close_and_count(cutoff: Str) -> Int? {
  reply = close_period(cutoff)
  expect has_type(reply, "closed")
  json.parse(reply).at("unsettled").as_int()
}

// Each item of the list of punches that a request gets, as JSON.
fn punches_in_reply_to(request: Str) -> List<Text> {
  json.parse(send("clerk", request)).at("punches").items().map(item => item.json())
}

fn fetch_message(cutoff: Str, after: Str) -> Text {
  `{"type":"fetch","cutoff":` + json.quote(cutoff) + `,"after":` + after + "}"
}

pub fn fetch_after(cutoff: Str, after: Str) -> Text { send("clerk", fetch_message(cutoff, after)) }

pub fn fetch_page(cutoff: Str, after: Str = "null") -> List<Text> {
  punches_in_reply_to(fetch_message(cutoff, after))
}

pub fn fetch_aside(after: Int = 0) -> List<Text> {
  punches_in_reply_to(json.object().put("type", "fetch_aside").put("after", after).finish())
}

pub fn fetch_unsettled(after: Int = 0, unsettled: Bool = true) -> List<Text> {
  punches_in_reply_to(
    json.object()
      .put("type", "fetch_aside")
      .put("after", after)
      .put("unsettled", unsettled)
      .finish()
  )
}

// ## Settling

pub fn settle_message(positions: [Int], action: Str, note: Str = "late") -> Text {
  json.object()
    .put("type", "settle")
    .put("positions", copy positions)
    .put("action", action)
    .put("note", note)
    .finish()
}

pub fn settle(positions: [Int], action: Str, note: Str = "late") -> Text {
  send("clerk", settle_message(positions, action, note))
}

pub fn with_second(request: Str, second: Str) -> Text {
  request.trim_suffix("}") + `,"second":` + second + "}"
}

pub fn settle_second(positions: [Int], action: Str, note: Str = "late") -> Text {
  send("clerk", with_second(settle_message(positions, action, note), "true"))
}

pub fn unsettle_message(positions: [Int], note: Str = "slip") -> Text {
  json.object().put("type", "unsettle").put("positions", copy positions).put("note", note).finish()
}

pub fn unsettle(positions: [Int], note: Str = "slip") -> Text {
  send("clerk", unsettle_message(positions, note))
}
