// The messages inside the frames. Each is a JSON object, whose "type" names its case here.
import json { Json }
import ./clocks { ClockName, Retirement, TimeClock }
import ./numbers { LastNumber, Number }
import ./punches { Action, Aside, AsideReason, Kind, Punch, TakeBack, Worker }
import ./refusal { Malformed, Refusal }
import ./remarks { Remark }
import ./state { PayrollKey, Period, PunchId, SavedPunch }

// ## Requests

// A time that may be saved, and so has to come back as RFC 3339. Saved types keep a plain Moment,
// and so do the requests that look one up, since an older build saved times in any year.
pub type NewTime = Moment where has_four_digit_year(it), "must be in the years 0000 to 9999 in UTC"

fn has_four_digit_year(time: Moment) -> Bool {
  Moment.from_seconds(-62_167_219_200) <= time < Moment.from_seconds(253_402_300_800)
}

// The first message on a connection.
pub type SignIn = clerk(ClerkSignIn) | clock(ClockSignIn)
pub SignIn is Json { tag = :member("type") }

pub data ClerkSignIn { token: Text }
pub data ClockSignIn { clock: ClockName, token: Text }

pub type ClockRequest = upload(Upload) | confirm(Confirmation) | status
pub ClockRequest is Json { tag = :member("type") }

pub type NewPunch = Punch
  where has_four_digit_year(it.at), "must be dated in the years 0000 to 9999 in UTC"

pub type Batch = List<NewPunch> where it.size <= 1_000
pub data Upload { punches: Batch }
pub data Confirmation { through: NewTime, last_number: LastNumber }

pub type ClerkRequest =
  | register(NamedClock)
  | new_token(NamedClock)
  | retire(Retire)
  | end_conflict(EndConflict)
  | clocks
  | close(Close)
  | periods(ListPeriods)
  | fetch(Fetch)
  | fetch_aside(FetchAside)
  | settle(Settle)
  | unsettle(Unsettle)

pub ClerkRequest is Json { tag = :member("type") }

pub data NamedClock { clock: ClockName }
pub data Retire { clock: ClockName, reason: Remark }
pub data EndConflict { clock: ClockName, number: Number }
pub data Close { cutoff: NewTime }
pub data ListPeriods { after: Moment? }

// `after` is the last punch of the previous page. The store's own cursors aren't used, since a
// damaged one starts again at the first page, and payroll would get those punches twice.
pub data Fetch { cutoff: Moment, after: FetchedPunch? }
pub data FetchAside { after: Size = 0, unsettled: Bool = false }

// `second` says that the clerk has seen a first settlement taken back, and means to make the last.
pub data Settle { positions: Positions, action: Action, note: Remark, second: Bool = false }
pub data Unsettle { positions: Positions, note: Remark }

pub type Position = Int where it >= 1

pub type Positions = List<Position>
  where 1 <= it.size <= 1_000 and Set.of(it).size == it.size,
    "must be 1 to 1,000 different positions"

// An unknown field is refused, since the server would acknowledge it without keeping it.
pub fn decode<T: Json + Owned>(frame: [u8]) -> T {
  json.decode_strict<T>(frame) catch e { fail Refusal.malformed(Malformed { detail: "{e}" }) }
}

// ## Replies

pub type Reply =
  | welcome
  | token(IssuedToken)
  | status(ClockStatus)
  | clocks(ClockList)
  | acknowledged(Acknowledged)
  | confirmed(Confirmation)
  | closed(ClosedPeriod)
  | periods(PeriodList)
  | punches(PunchList)
  | settled(PunchList)
  | unsettled(PunchList)

pub Reply is Json { tag = :member("type") }

pub data IssuedToken { clock: ClockName, token: Text }
pub data Acknowledged { numbers: List<Number> }
pub data ClockList { clocks: List<ClockStatus> }

pub data ClockStatus {
  clock: ClockName,
  last_number: LastNumber,
  first_missing: Number?,
  confirmed_through: Moment?,
  conflict: Number?,
  disputed: Punch?,
  retired: Retirement?,
}

pub fn ClockStatus.of(name: ClockName, clock: TimeClock) -> ClockStatus {
  ClockStatus {
    clock: name,
    last_number: clock.received.highest,
    first_missing: clock.first_missing(),
    confirmed_through: clock.confirmed_through,
    conflict: clock.conflict,
    disputed: clock.disputed,
    retired: clock.retired,
  }
}

pub data PeriodList { periods: List<ClosedPeriod> }

pub data ClosedPeriod {
  after: Moment?,
  cutoff: Moment,
  closed_by: Text,
  closed_at: Moment,
  closed_without: List<ClockName>,
  unsettled: Size?,
}

pub fn ClosedPeriod.of(cutoff: Moment, period: Period) -> ClosedPeriod {
  ClosedPeriod {
    after: period.after,
    cutoff,
    closed_by: period.closed_by,
    closed_at: period.closed_at,
    closed_without: period.closed_without,
    unsettled: if period.unsettled > 0 { period.unsettled } else { none },
  }
}

pub data PunchList { punches: List<FetchedPunch> }

pub data FetchedPunch {
  clock: ClockName,
  number: Number,
  worker: Worker,
  kind: Kind,
  at: Moment,
  aside: FetchedAside?,
}

pub data FetchedAside {
  position: Int,
  reason: AsideReason,
  settled: FetchedSettlement?,
  taken_back: FetchedTakeBack?,
}

pub data FetchedSettlement { action: Action, by: Text, at: Moment, note: Remark, period: Moment? }
pub data FetchedTakeBack { by: Text, at: Moment, note: Remark, was: FormerSettlement }
pub data FormerSettlement { action: Action, by: Text, at: Moment, note: Remark }

// `period` is the cutoff of the closed period that the punch was carried into, if there is one.
pub fn FetchedPunch.of(id: PunchId, saved: SavedPunch, period: Moment?) -> FetchedPunch {
  claim (result.clock, result.number) == id
  claim (result.worker, result.kind, result.at) == (saved.worker, saved.kind, saved.at)
  claim result.aside.map(it => (it.position, it.reason))
    == saved.aside.map(it => (it.position, it.reason))
  claim result.aside?.settled.map(it => (it.action, it.by, it.at, it.note, it.period))
    == saved.aside?.settled.map(it => (it.action, it.by, it.at, it.note, period))
  claim result.aside?.taken_back.map(it => (it.by, it.at, it.note))
    == saved.aside?.taken_back.map(it => (it.by, it.at, it.note))
  claim result.aside?.taken_back.map(it => (it.was.action, it.was.by, it.was.at, it.was.note))
    == saved.aside?.taken_back.map(it => (it.was.action, it.was.by, it.was.at, it.was.note))

  SavedPunch { worker, kind, at, aside } = saved
  FetchedPunch {
    clock: id.0,
    number: id.1,
    worker,
    kind,
    at,
    aside: aside.map(it => FetchedAside.of(it, period)),
  }
}

fn FetchedAside.of(aside: Aside, period: Moment?) -> FetchedAside {
  settled = aside.settled.map(it => FetchedSettlement {
    action: it.action,
    by: it.by,
    at: it.at,
    note: it.note,
    period,
  })

  taken_back = aside.taken_back.map(it => FetchedTakeBack.of(it))
  FetchedAside { position: aside.position, reason: aside.reason, settled, taken_back }
}

fn FetchedTakeBack.of(record: TakeBack) -> FetchedTakeBack {
  TakeBack { by, at, note, was } = record
  former = FormerSettlement { action: was.action, by: was.by, at: was.at, note: was.note }
  FetchedTakeBack { by, at, note, was: former }
}

pub fn FetchedPunch.payroll_key(self) -> PayrollKey { (@at, @clock, @number) }
