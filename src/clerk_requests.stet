// Carries out a payroll clerk's requests.
import server/rules
import ./protocol { ClerkRequest, IssuedToken, Reply }
import ./state { database }
import ./tokens

pub fn answer(request: ClerkRequest) -> Reply {
  match request {
    :register(named) => {
      token = tokens.generate()
      hash = tokens.hash(token)
      database.change(rules.no_caller(), (state, _) => state.register(named.clock, hash))
      :token(IssuedToken { clock: named.clock, token })
    }
  }
}
