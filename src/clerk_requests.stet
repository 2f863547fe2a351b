// Carries out a payroll clerk's requests.
import server/rules
import server/store
import ./callers { FromClerk }
import ./clocks { Retirement }
import ./protocol {
  ClockList, ClockStatus, ClosedPeriod, FetchedPunch, IssuedToken, PeriodList, PunchList, Reply,
}
import ./state { database, PunchRow, State }
import ./tokens

const periods_per_page = 20  // Each may name every clock.
const punches_per_page = 1_000

pub fn answer(message: FromClerk) -> Reply {
  match message.request {
    :register(_)
        | :new_token(_)
        | :retire(_)
        | :end_conflict(_)
        | :close(_)
        | :settle(_)
        | :unsettle(_) => {
      database.change(rules.no_caller(), (state, tx) => carry_out(edit state, message, tx.now))
    }
    :clocks => {
      clocks = database.state().clocks.all().map(row => ClockStatus.of(row.key(), row.value()))
      :clocks(ClockList { clocks })
    }
    :periods(list) => {
      state = database.state()
      page = state.periods.all().after(list.after).limit(periods_per_page)
      :periods(PeriodList { periods: page.map(row => ClosedPeriod.of(row.key(), row.value())) })
    }
    :fetch(fetch) => {
      after = fetch.after.map(last => last.payroll_key())
      :punches(store.read_state(database.state(), state => {
        punch_list(state, state.period_punches(fetch.cutoff, after, punches_per_page))
      }))
    }
    :fetch_aside(fetch) => :punches(store.read_state(database.state(), state => {
      page = if fetch.unsettled {
        state.unsettled_punches(fetch.after, punches_per_page)
      } else {
        state.aside_punches(fetch.after, punches_per_page)
      }

      punch_list(state, page)
    }))
  }
}

// The request is taken apart inside the change, so that the rules' proofs know what was asked.
fn carry_out(edit state: State, message: FromClerk, now: Moment) -> Reply {
  state.cause.set(:from_clerk(message))
  match message.request {
    :register(named) => {
      token = tokens.generate()
      state.register(named.clock, tokens.hash(token))
      :token(IssuedToken { clock: named.clock, token })
    }
    :new_token(named) => {
      token = tokens.generate()
      state.replace_token(named.clock, tokens.hash(token))
      :token(IssuedToken { clock: named.clock, token })
    }
    :retire(retire) => {
      retirement = Retirement { by: message.clerk, at: now, reason: retire.reason }
      :status(ClockStatus.of(retire.clock, state.retire(retire.clock, retirement)))
    }
    :end_conflict(ending) => {
      :status(ClockStatus.of(ending.clock, state.end_conflict(ending.clock, ending.number)))
    }
    :close(close) => {
      :closed(ClosedPeriod.of(close.cutoff, state.close(close.cutoff, message.clerk, now)))
    }
    :settle(settle) => {
      rows = state.settle(settle, message.clerk, now)
      :settled(punch_list(state, rows))
    }
    :unsettle(unsettle) => {
      rows = state.unsettle(unsettle, message.clerk, now)
      :unsettled(punch_list(state, rows))
    }
    :clocks | :periods(_) | :fetch(_) | :fetch_aside(_) => panic("a read makes no change")
  }
}

fn punch_list(state: State, rows: [PunchRow]) -> PunchList {
  PunchList {
    punches: rows.map(((id, saved)) => FetchedPunch.of(id, saved, state.carried_into(saved))),
  }
}
