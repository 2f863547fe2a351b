// Carries out a time clock's requests.
import server/rules
import server/saved_state
import ./callers { FromClock }
import ./protocol { Acknowledged, Reply }
import ./refusal { PunchNumber, Refusal }
import ./state { database, State, Outcome }

pub fn answer(message: FromClock) -> Reply {
  // A clock is told to erase just the punches that it sent, and only once the store has saved them.
  claim if succeeds and result is :acknowledged(reply) {
    message.request is :upload(upload)
      and reply.numbers == upload.punches.map(punch => punch.number)
      and saved_state.Database<State>.change<Outcome> returned :saved
  }

  match message.request {
    :upload(upload) => {
      save(message)  // The clock erases what's acknowledged, so this has to come first.
      :acknowledged(Acknowledged { numbers: upload.punches.map(punch => punch.number) })
    }
    :confirm(confirmation) => {
      save(message)
      :confirmed(confirmation)
    }
    :status => :status(database.state().status_for(message.caller))
  }
}

// Returns once the change is on disk. The request is taken apart inside the change, so that the
// rules' proofs know what was asked.
fn save(message: FromClock) {
  outcome = database.change(rules.no_caller(), (state, tx) => {
    claim if succeeds and result is :saved and message.request is :upload(upload) {
      every punch in upload.punches { state.holds(message.caller.clock, punch) }
    }

    state.cause.set(:from_clock(message))
    match message.request {
      :upload(upload) => state.upload(message.caller, upload.punches, tx.now)
      :confirm(word) => state.confirm(message.caller, word.through, word.last_number, tx.now)
      :status => panic("a read makes no change")
    }
  })

  match outcome {
    :saved => {}
    :conflict(number) => fail Refusal.conflict(PunchNumber { number })
    :missing(number) => fail Refusal.missing(PunchNumber { number })
  }
}
