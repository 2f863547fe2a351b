// Dates, punches and other values for the scenario tests to send.
import json

// ## Dates

// Midnight in UTC on a day of 2026. The simulated date is later than all of these.
pub fn jan(day: Int) -> Text { midnight(1, day) }
pub fn feb(day: Int) -> Text { midnight(2, day) }
pub fn mar(day: Int) -> Text { midnight(3, day) }
pub fn apr(day: Int) -> Text { midnight(4, day) }

fn midnight(month: Int, day: Int) -> Text {
  "2026-{month.zero_pad(2)}-{day.zero_pad(2)}T00:00:00.000Z"
}

// A time within a second of the start of 1970, on either side.
pub fn near_1970(micros: Int) -> Text {
  if micros < 0 {
    "1969-12-31T23:59:59.{1_000_000 + micros}Z"
  } else {
    "1970-01-01T00:00:00.{micros.zero_pad(6)}Z"
  }
}

// ## Punches

pub fn punch(number: Int, at: Str, worker: Str = "ann") -> Text {
  json.object()
    .put("number", number)
    .put("worker", worker)
    .put("kind", "start")
    .put("at", at)
    .finish()
}

// Three punches in January, and one in each of the next two months.
pub fn by_ann(number: Int) -> Text { punch(number, "2026-01-12T08:00:00.000Z", "ann") }
pub fn by_bo(number: Int) -> Text { punch(number, "2026-01-13T08:00:00.000Z", "bo") }
pub fn by_cy(number: Int) -> Text { punch(number, "2026-01-14T08:00:00.000Z", "cy") }
pub fn february_punch(number: Int) -> Text { punch(number, "2026-02-10T08:00:00.000Z", "cy") }
pub fn march_punch(number: Int) -> Text { punch(number, "2026-03-10T08:00:00.000Z", "di") }

// Numbers or positions, including both ends.
pub fn run_of(first: Int, last: Int) -> List<Int> {
  List.filled_by(last - first + 1, i => first + i)
}

// ## For generated tests

// With so few values, steps often collide.
pub type Site = gate | yard
pub type Few = Int where 1 <= it <= 4
pub type Choice = Int where 0 <= it <= 2
