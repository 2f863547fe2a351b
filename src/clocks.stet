// One time clock, and the rules for changing it.
import server/store
import ./numbers { LastNumber, Number, Received }
import ./punches { Punch }
import ./refusal { PunchNumber, Refusal, ServerTime }
import ./remarks { Remark }
import ./tokens { TokenHash }

pub type ClockName = Text where is_name(it), "must be 1 to 64 of a-z, 0-9 and -"

fn is_name(text: Str) -> Bool {
  1 <= text.size <= 64 and text.bytes.all(c => c is 'a'..='z' | '0'..='9' | '-')
}

pub data Retirement { by: Text, at: Moment, reason: Remark }

pub type TimeClock {
  pub token_hash: TokenHash,
  pub readonly received: Received = Received.new(),
  pub readonly confirmed_through: Moment? = none,
  pub readonly retired: Retirement? = none,

  // Its last number, going by the confirmations that were accepted, or refused as `missing`.
  pub readonly cited: LastNumber = 0,

  // The latest time in a confirmation that was refused as `missing`. Older builds didn't keep this.
  pub readonly missing_through: Moment? = none,

  // A number that the clock gave to a second punch, as it does after a reset. Its numbers then no
  // longer say what has been delivered, so nothing is taken from it until a clerk ends the
  // conflict.
  pub readonly conflict: Number? = none,

  // That second punch. A conflict that was saved before these were kept has none.
  pub readonly disputed: Punch? = none,
}

pub TimeClock is store.Row

pub fn TimeClock.new(token_hash: TokenHash) -> TimeClock { TimeClock { token_hash } }

// The lowest number that the clock has skipped, or has cited and not sent.
pub fn TimeClock.first_missing(self) -> Number? {
  @received.first_missing(max(@received.highest, @cited))
}

pub fn TimeClock.receive(edit self, number: Number) { @received.add(number) }

pub fn TimeClock.begin_conflict(edit self, disputed: Punch) {
  @conflict = disputed.number
  @disputed = disputed
}

pub fn TimeClock.end_conflict(edit self, number: Number) {
  if @conflict == number {
    @conflict = none
    @disputed = none
  }
}

// `missing` has the lowest number that hasn't arrived. That refusal is a result and not a failure,
// because the clock's record of it has to be saved.
pub type ConfirmOutcome = confirmed | missing(Number)

// Records the clock's word that it has sent every punch up to and including `through`, and that its
// last punch has this number. If a number up to that one is missing, it records only that the clock
// has cited it and for what time.
pub fn TimeClock.confirm(
  edit self,
  through: Moment,
  last_number: LastNumber,
  now: Moment,
) -> ConfirmOutcome {
  spec is_heard = old @retired is none and old @conflict is none and through <= now
  spec is_whole = (old @received).has_all_through(last_number)

  // A confirmation counts exactly when it's about the past, cites the last number, and leaves none
  // missing.
  claim (succeeds and result is :confirmed)
    == (is_heard and is_whole and last_number == old @received.highest)
  claim (succeeds and result is :missing(_)) == (is_heard and not is_whole)
  claim @confirmed_through
    == if succeeds and result is :confirmed {
      some(max(old @confirmed_through else through, through))
    } else {
      old @confirmed_through
    }

  claim @missing_through
    == if succeeds and result is :missing(_) {
      some(max(old @missing_through else through, through))
    } else {
      old @missing_through
    }

  claim @cited == if succeeds { (old self).cited_after(through, last_number) } else { old @cited }

  if @retired is not none { fail Refusal.retired }
  if @conflict is some(number) { fail Refusal.conflict(PunchNumber { number }) }

  // A clock that could vouch for the future could then fall silent, and hold nothing up.
  if through > now { fail Refusal.future(ServerTime { now }) }
  if @received.first_missing(last_number) is some(number) {
    @cite(through, last_number)
    @missing_through = max(@missing_through else through, through)
    return :missing(number)
  }

  // A clock that has forgotten its own punches can't vouch for them.
  highest = @received.highest
  if last_number < highest { fail Refusal.not_last(PunchNumber { number: highest }) }
  @cite(through, last_number)
  if not @has_confirmed(through) { @confirmed_through = through }
  :confirmed
}

// A confirmation for an earlier time may have been delayed, and know nothing of the latest punches.
fn TimeClock.cite(edit self, through: Moment, last_number: LastNumber) {
  latest = max(@confirmed_through else through, @missing_through else through)
  if last_number > @cited or through >= latest { @cited = last_number }
}

// Any confirmation can raise the cited number. Only one for the latest time yet can lower it.
pub spec fn TimeClock.cited_after(self, through: Moment, last_number: LastNumber) -> Int {
  is_overtaken = (@confirmed_through is some(confirmed) and through < confirmed)
    or (@missing_through is some(refused) and through < refused)
  if is_overtaken { max(@cited, last_number) } else { last_number }
}

pub fn TimeClock.has_confirmed(self, time: Moment) -> Bool {
  @confirmed_through is some(through) and through >= time
}

// Retiring a clock again keeps the first record.
pub fn TimeClock.retire(edit self, retirement: Retirement) {
  if @retired is none { @retired = retirement }
}

// Whether the clock was retired before or at this time. None stands for the beginning of time.
pub fn TimeClock.was_retired_by(self, time: Moment?) -> Bool {
  @retired is some(retirement) and time is some(then) and retirement.at <= then
}

pub spec fn TimeClock.has_delivered_through(self, cutoff: Moment) -> Bool {
  @confirmed_through is some(through)
    and through >= cutoff
    and @received.has_all_through(@received.highest)
    and @received.has_all_through(@cited)
    and @conflict is none
}

pub type HoldUp = conflict | missing | unconfirmed

// Why the clock may still have punches from up to this cutoff, if it may. A gap counts even if it
// came after the confirmation, since nobody knows the date of a punch that hasn't arrived.
pub fn TimeClock.hold_up(self, cutoff: Moment) -> HoldUp? {
  claim (result is none) == @has_delivered_through(cutoff)

  if @conflict is not none { return :conflict }
  if @first_missing() is not none { return :missing }
  if not @has_confirmed(cutoff) { return :unconfirmed }
  none
}
