// Proves that a request does no harm by arriving again, or late. Nothing calls this code.
part of state

// The punch was unsettled in `earlier`, and is settled now.
spec fn State.has_newly_settled(self, earlier: State, id: PunchId) -> Bool {
  earlier.punches.row(id)?.aside?.settled is none and @punches.row(id)?.aside?.settled is not none
}

// A request that made a punch's first settlement never makes a second. `later` is any state at all,
// so it doesn't matter what happened in between.
pub fn repeat_settle(
  edit first: State,
  edit later: State,
  request: Settle,
  clerk: Str,
  now: Moment,
) {
  claim if succeeds {
    every id: PunchId {
      if first.has_newly_settled(old first, id) and later.has_newly_settled(old later, id) {
        first.punches.row(id)?.aside?.taken_back is not none
          or later.punches.row(id)?.aside?.taken_back is none
      }
    }
  }

  _ = first.settle(request, clerk, now)
  _ = later.settle(request, clerk, now)
}

// Once a clock has told of a missing number, it holds up every period, however many confirmations
// for earlier times arrive afterward and whatever they cite.
pub fn confirm_out_of_order(
  edit clock: TimeClock,
  latest: Confirmation,
  delayed: [Confirmation],
  now: Moment,
) -> ConfirmOutcome {
  require every word in delayed { word.through < latest.through }
  claim if succeeds and result is :missing(_) {
    every cutoff: Moment { not clock.has_delivered_through(cutoff) }
  }

  outcome = clock.confirm(latest.through, latest.last_number, now)
  for word in delayed {
    _ = clock.confirm(word.through, word.last_number, now) catch _ { continue }
  }

  outcome
}
