// Carries out a time clock's requests.
import ./protocol { ClockRequest, ClockStatus, Reply }
import ./state { Credentials, database }

pub fn answer(caller: Credentials, request: ClockRequest) -> Reply {
  match request {
    :status(_) => :status(ClockStatus.of(caller.clock, database.state().clock_of(caller)))
  }
}
