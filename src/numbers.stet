// Which of a clock's punch numbers have arrived. They may come in any order.
import server/store

// These quotas keep one broken clock from filling the disk.
pub const max_number = 10_000_000
pub const max_gaps = 1_000

// A clock numbers its punches from 1.
pub type Number = Int where 1 <= it <= max_number

// The number of a clock's last punch, or 0 if it has made none.
pub type LastNumber = Int where 0 <= it <= max_number

// A run of missing numbers, including both ends.
data Gap { first: Number, last: Number } where first <= last

fn Gap.has(self, number: Int) -> Bool { @first <= number <= @last }

// What's left of the gap once `number` has arrived.
fn Gap.without(self, number: Number) -> List<Gap> {
  claim every n: Int { result.any(part => part.has(n)) == (@has(n) and n != number) }
  claim every part in result { part.last <= @last }

  if not @has(number) { return [self] }
  var parts = List<Gap>()
  if @first < number { parts.push(Gap { first: @first, last: number - 1 }) }
  if number < @last { parts.push(Gap { first: number + 1, last: @last }) }
  parts
}

// Every number up to `highest`, apart from those in a gap.
pub type Received { pub readonly highest: LastNumber = 0, gaps: List<Gap> = [] }
  claim every gap in @gaps { gap.last < @highest }

pub Received is store.Row, Equal

pub fn Received.new() -> Received { Received {} }

pub fn Received.has(self, number: Int) -> Bool {
  1 <= number <= @highest and not @gaps.any(gap => gap.has(number))
}

pub spec fn Received.has_all_through(self, last: Int) -> Bool {
  every n in 1..=last { @has(n) }
}

// The gaps are in order, and a number has arrived between each and the next. A claim on the type
// would be tested whenever a row is read, so `State.is_valid` keeps track of this instead.
pub spec fn Received.is_tidy(self) -> Bool { are_apart(@gaps) }

spec fn are_apart(gaps: [Gap]) -> Bool {
  every j in 0..gaps.size {
    every i in 0..j { gaps[i].last + 1 < gaps[j].first }
  }
}

// How many runs of numbers have been skipped, going by the numbers alone.
pub spec fn Received.skipped_runs(self) -> Int {
  range_list(1, max_number).count(n => not @has(n) and @has(n + 1))
}

proof fn filling_keeps_apart(gaps: [Gap], number: Number) {
  require are_apart(gaps)
  claim are_apart(gaps.flat_map(gap => gap.without(number)))
}

proof fn counts_gaps(gaps: [Gap]) {
  require are_apart(gaps), every gap in gaps { gap.last < max_number }
  claim range_list(1, max_number).count(n => gaps.any(gap => gap.last == n)) == gaps.size

  if gaps.last() is some(last) {
    rest = gaps[..gaps.size - 1]
    counts_gaps(rest)
    count_differs_at(
      range_list(1, max_number),
      last.last - 1,
      n => gaps.any(gap => gap.last == n),
      n => rest.any(gap => gap.last == n),
    )
  }
}

pub fn Received.add(edit self, number: Number) {
  claim every n: Int { @has(n) == ((old self).has(n) or n == number) }
  claim @highest == max(old @highest, number)
  claim if (old self).is_tidy() { @is_tidy() }

  if number > @highest {
    if number > @highest + 1 { @gaps.push(Gap { first: @highest + 1, last: number - 1 }) }
    @highest = number
  } else {
    proof if @is_tidy() { filling_keeps_apart(@gaps, number) }
    @gaps = @gaps.flat_map(gap => gap.without(number))
  }
}

pub fn Received.has_too_many_gaps(self) -> Bool {
  claim if @is_tidy() { result == (@skipped_runs() > 1_000) } by { counts_gaps(@gaps) }

  @gaps.size > max_gaps
}

// The lowest number that hasn't arrived, of those from 1 to `last`.
pub fn Received.first_missing(self, last: LastNumber) -> Number? {
  claim (result is none) == @has_all_through(last)
  claim if result is some(number) {
    number <= last and not @has(number) and @has_all_through(number - 1)
  }

  var lowest = @highest + 1
  for gap in @gaps { lowest = min(lowest, gap.first) }

  if lowest <= last { lowest } else { none }
}

pub fn Received.is_complete(self) -> Bool {
  claim result == @has_all_through(@highest)

  prove if @gaps.first() is some(gap) { not @has(gap.first) }
  @gaps.is_empty()
}
