// Carries out a time clock's requests.
import server/rules
import ./callers { FromClock }
import ./protocol { Acknowledged, ClockStatus, Reply }
import ./refusal { PunchNumber, Refusal }
import ./state { database }

pub fn answer(message: FromClock) -> Reply {
  caller = message.caller
  match message.request {
    :upload(upload) => {
      // The clock erases what's acknowledged, and this returns only once the punches are on disk.
      outcome = database.change(
        rules.no_caller(),
        (state, tx) => state.upload(caller, upload.punches, tx.now),
      )
      if outcome is :conflict(number) { fail Refusal.conflict(PunchNumber { number }) }
      :acknowledged(Acknowledged { numbers: upload.punches.map(punch => punch.number) })
    }
    :confirm(confirmation) => {
      database.change(rules.no_caller(), (state, tx) => {
        state.confirm(caller, confirmation.through, confirmation.last_number, tx.now)
      })

      :confirmed(confirmation)
    }
    :status => :status(ClockStatus.of(caller.clock, database.state().clock_of(caller)))
  }
}
