// A punch as a clock sends it, and the records of one that's kept aside.
import ./numbers { Number }
import ./remarks { Remark }

// A clock may run this fast. A day also covers one that's set to the wrong time zone.
const max_lead = 24h

// Any badge is accepted. It's for payroll to say who works here, and a punch that's refused would
// leave a gap in its clock's numbers.
pub type Worker = Text where 1 <= it.size <= 128

pub type Kind = start | stop

pub data Punch { number: Number, worker: Worker, kind: Kind, at: Moment }

// A punch that's kept aside is in no period unless it's carried. Positions count from 1, in the
// order of arrival.
pub data Aside {
  position: Int,
  reason: AsideReason,
  settled: Settlement? = none,
  taken_back: TakeBack? = none,
}

pub type AsideReason = closed_period | future_date | retired_clock | duplicate

// What a clerk decided about a punch that was kept aside.
pub data Settlement {
  action: Action,
  by: Text,
  at: Moment,
  note: Remark,

  // The last cutoff at the time. A carried punch's period follows from this (placement.stet).
  closed_through: Moment?,
}

pub type Action = carry | dismiss

// Who took back a punch's first settlement, when and why, and that settlement as it stood.
pub data TakeBack { by: Text, at: Moment, note: Remark, was: Settlement }

// Why a new punch has to be kept aside for the clerk, if it does. One that's dated years ahead
// would otherwise wait unseen for its period.
pub fn aside_reason(
  at: Moment,
  is_duplicate: Bool,
  is_retired: Bool,
  closed_through: Moment?,
  now: Moment,
) -> AsideReason? {
  if is_duplicate { return :duplicate }
  if closed_through is some(cutoff) and at <= cutoff { return :closed_period }
  if is_retired { return :retired_clock }
  if at > now + max_lead { return :future_date }
  none
}
