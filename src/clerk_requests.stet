// Carries out a payroll clerk's requests.
import server/rules
import ./protocol {
  ClerkRequest, ClockList, ClockStatus, ClosedPeriod, IssuedToken, PeriodList, Reply,
}
import ./state { database }
import ./tokens

const periods_per_page = 100

pub fn answer(clerk: Str, request: ClerkRequest) -> Reply {
  match request {
    :register(named) => {
      token = tokens.generate()
      hash = tokens.hash(token)
      database.change(rules.no_caller(), (state, _) => state.register(named.clock, hash))
      :token(IssuedToken { clock: named.clock, token })
    }
    :new_token(named) => {
      token = tokens.generate()
      hash = tokens.hash(token)
      database.change(rules.no_caller(), (state, _) => state.replace_token(named.clock, hash))
      :token(IssuedToken { clock: named.clock, token })
    }
    :clocks => {
      clocks = database.state().clocks.all().map(row => ClockStatus.of(row.key(), row.value()))
      :clocks(ClockList { clocks })
    }
    :close(close) => {
      period =
        database.change(rules.no_caller(), (state, tx) => state.close(close.cutoff, clerk, tx.now))
      :closed(ClosedPeriod.of(close.cutoff, period))
    }
    :periods(list) => {
      state = database.state()
      page = state.periods.all().after(list.after).limit(periods_per_page)
      :periods(PeriodList { periods: page.map(row => ClosedPeriod.of(row.key(), row.value())) })
    }
  }
}
