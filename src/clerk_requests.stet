// Carries out a payroll clerk's requests.
import server/rules
import server/store
import ./callers { FromClerk }
import ./clocks { Retirement }
import ./protocol {
  ClockList, ClockStatus, ClosedPeriod, FetchedPunch, IssuedToken, PeriodList, PunchList, Reply,
}
import ./punches { SavedPunch }
import ./state { database, PunchId }
import ./tokens

const periods_per_page = 20  // Each may name every clock.
const punches_per_page = 1_000

pub fn answer(message: FromClerk) -> Reply {
  clerk = message.clerk
  match message.request {
    :register(named) => {
      token = tokens.generate()
      hash = tokens.hash(token)
      database.change(rules.no_caller(), (state, _) => state.register(named.clock, hash))
      :token(IssuedToken { clock: named.clock, token })
    }
    :new_token(named) => {
      token = tokens.generate()
      hash = tokens.hash(token)
      database.change(rules.no_caller(), (state, _) => state.replace_token(named.clock, hash))
      :token(IssuedToken { clock: named.clock, token })
    }
    :retire(retire) => {
      clock = database.change(rules.no_caller(), (state, tx) => {
        state.retire(retire.clock, Retirement { by: clerk, at: tx.now, reason: retire.reason })
      })

      :status(ClockStatus.of(retire.clock, clock))
    }
    :clocks => {
      clocks = database.state().clocks.all().map(row => ClockStatus.of(row.key(), row.value()))
      :clocks(ClockList { clocks })
    }
    :close(close) => {
      period =
        database.change(rules.no_caller(), (state, tx) => state.close(close.cutoff, clerk, tx.now))
      :closed(ClosedPeriod.of(close.cutoff, period))
    }
    :periods(list) => {
      state = database.state()
      page = state.periods.all().after(list.after).limit(periods_per_page)
      :periods(PeriodList { periods: page.map(row => ClosedPeriod.of(row.key(), row.value())) })
    }
    :fetch(fetch) => {
      after = fetch.after.map(last => (last.at, last.clock, last.number))
      punch_list(
        store.read_state(
          database.state(),
          state => state.period_punches(fetch.cutoff, after, punches_per_page),
        )
      )
    }
    :fetch_aside(fetch) => punch_list(
      store.read_state(
        database.state(),
        state => state.aside_punches(fetch.after, punches_per_page),
      )
    )
  }
}

fn punch_list(rows: [(PunchId, SavedPunch)]) -> Reply {
  :punches(PunchList { punches: rows.map(((id, saved)) => FetchedPunch.of(id, saved)) })
}
