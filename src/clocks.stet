// One time clock, and the rules for changing it.
import server/store
import ./numbers { Number, Received }
import ./refusal { Refusal }
import ./tokens { TokenHash }

pub type ClockName = Text where is_name(it), "must be 1 to 64 of a-z, 0-9 and -"

fn is_name(text: Str) -> Bool {
  1 <= text.size <= 64 and text.bytes.all(c => c is 'a'..='z' | '0'..='9' | '-')
}

pub type TimeClock { pub token_hash: TokenHash, pub readonly received: Received = Received.new() }

pub TimeClock is store.Row

pub fn TimeClock.new(token_hash: TokenHash) -> TimeClock { TimeClock { token_hash } }

// The lowest number that the clock has skipped.
pub fn TimeClock.first_missing(self) -> Number? { @received.first_missing(@received.highest) }

pub fn TimeClock.receive(edit self, number: Number) {
  @received.add(number)
  if @received.has_too_many_gaps() { fail Refusal.too_many_gaps }
}
