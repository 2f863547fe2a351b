// Carries out a payroll clerk's requests.
import server/rules
import ./protocol { ClerkRequest, ClockList, ClockStatus, IssuedToken, Reply }
import ./state { database }
import ./tokens

pub fn answer(request: ClerkRequest) -> Reply {
  match request {
    :register(named) => {
      token = tokens.generate()
      hash = tokens.hash(token)
      database.change(rules.no_caller(), (state, _) => state.register(named.clock, hash))
      :token(IssuedToken { clock: named.clock, token })
    }
    :new_token(named) => {
      token = tokens.generate()
      hash = tokens.hash(token)
      database.change(rules.no_caller(), (state, _) => state.replace_token(named.clock, hash))
      :token(IssuedToken { clock: named.clock, token })
    }
    :clocks => {
      clocks = database.state().clocks.all().map(row => ClockStatus.of(row.key(), row.value()))
      :clocks(ClockList { clocks })
    }
  }
}
