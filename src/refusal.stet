// Why a request was refused. The client gets it as JSON, with the case's name in "error".
import json { Json }
import ./clocks { ClockName, HoldUp }
import ./numbers { Number }

pub type Refusal =
  | malformed(Malformed)             // The frame isn't a request that this caller may make.
  | too_long                         // The frame's length is over the limit.
  | bad_token                        // The token is wrong, or has been replaced.
  | try_later                        // The server can't answer now. It's safe to ask again.
  | name_taken                       // A clock already has that name.
  | too_many_clocks                  // The quota of clocks is used up.
  | unknown_clock                    // No clock has that name.
  | retired                          // A retired clock can't confirm.
  | unknown_period                   // No period has been closed at that cutoff.
  | unknown_punch                    // The period doesn't have the punch to carry on from.
  | conflict(PunchNumber)            // That number belongs to a different punch.
  | too_many_gaps                    // The clock has skipped too many runs of numbers.
  | missing(PunchNumber)             // A confirmation covers this number, which hasn't arrived.
  | not_last(PunchNumber)            // This number has arrived, and a lower one was cited.
  | future(ServerTime)               // That time hasn't come yet.
  | held_up(Holdouts)                // The period can't close until these clocks catch up.
  | already_closed(LastCutoff)       // The cutoff is inside a closed period.
  | unknown_position(AsidePosition)  // Nothing is kept aside there.
  | already_settled(AsidePosition)   // That punch was settled the other way.
  | stale(AsidePosition)             // The request is for the punch's other settlement.
  | duplicate(AsidePosition)         // Carrying it could pay a punch twice.
  | future_date(AsidePosition)       // That punch's time hasn't come yet.
  | final(AsidePosition)             // That punch's settlement can't be taken back.

pub Refusal is Json { tag = :member("error") }

pub data Malformed { detail: Text }
pub data PunchNumber { number: Number }
pub data AsidePosition { position: Int }
pub data ServerTime { now: Moment }
pub data LastCutoff { closed_through: Moment }
pub data Holdouts { clocks: List<Holdout> }
pub data Holdout { clock: ClockName, reason: HoldUp }
