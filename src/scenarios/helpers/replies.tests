// The replies that the scenario tests expect, and ways to shorten those that they get.
import json

// ## Whole replies

pub const welcome = `{"type":"welcome"}`

pub fn acknowledged(numbers: [Int]) -> Text {
  json.object().put("type", "acknowledged").put("numbers", copy numbers).finish()
}

// The reply of that type which lists these punches.
pub fn punch_list(kind: Str, punches: [Text]) -> Text {
  `{"type":` + json.quote(kind) + `,"punches":[` + punches.join(",") + "]}"
}

// A punch as `fetch` gives it, without any `aside`.
pub fn as_fetched(clock: Str, sent: Str) -> Text {
  `{"clock":` + json.quote(clock) + "," + sent.trim_prefix("\{")
}

// The whole refusal, with the punch's number or position if it gives one.
pub fn refused(reason: Str, number: Int? = none, position: Int? = none) -> Text {
  var refusal = json.object().put("error", reason)
  if number is some(given) { refusal = refusal.put("number", given) }
  if position is some(given) { refusal = refusal.put("position", given) }
  refusal.finish()
}

// The refusal that names these clocks, each with its reason.
pub fn held_up(clocks: [(Str, Str)]) -> Text {
  items = clocks.map(
    ((clock, reason)) => json.object().put("clock", clock).put("reason", reason).finish()
  )
  `{"error":"held_up","clocks":[` + items.join(",") + "]}"
}

// ## Parts of a reply

pub fn has_type(reply: Str, kind: Str) -> Bool { reply.starts_with(`{"type":` + json.quote(kind)) }

// This ignores whatever else the refusal says.
pub fn is_refused(reply: Str, reason: Str) -> Bool {
  reply.starts_with(`{"error":` + json.quote(reason))
}

// Shortens fetched punches, as in "gate 3", or "gate 4 closed_period" for one that's kept aside.
pub fn labels(punches: [Text]) -> List<Text> {
  punches.map(text => {
    item = json.parse(text)
    reason = item.at("aside").at("reason").as_text() else ""
    "{item.at("clock").text()} {item.at("number").int()} {reason}".trim_end()
  })
}

pub fn numbers_of(punches: [Text]) -> List<Int> {
  punches.map(text => json.parse(text).at("number").int())
}

pub fn positions_of(punches: [Text]) -> List<Int> {
  punches.map(text => json.parse(text).at("aside").at("position").int())
}

// Shortens each punch's settlement, as in "dismiss pat late". It's empty if there's none.
pub fn settlements(punches: [Text]) -> List<Text> {
  punches.map(text => {
    item = json.parse(text)
    record = item.at("aside").at("settled")
    ["action", "by", "note", "period"].filter_map(name => record.at(name).as_text()).join(" ")
  })
}

// Shortens each punch's `taken_back`, as in "sam slip dismiss pat late", or "" if it has none.
pub fn take_backs(punches: [Text]) -> List<Text> {
  punches.map(text => {
    item = json.parse(text)
    record = item.at("aside").at("taken_back")
    own = ["by", "note"].filter_map(name => record.at(name).as_text())
    was = ["action", "by", "note"].filter_map(name => record.at("was").at(name).as_text())
    (own + was).join(" ")
  })
}
