// Carries out a time clock's requests.
import server/rules
import server/saved_state
import ./callers { FromClock }
import ./protocol { Acknowledged, Reply }
import ./refusal { PunchNumber, Refusal }
import ./state { database, State, UploadOutcome }

pub fn answer(message: FromClock) -> Reply {
  // A clock is told to erase just the punches that it sent, and only once the store has saved them.
  claim if succeeds and result is :acknowledged(reply) {
    message.request is :upload(upload)
      and reply.numbers == upload.punches.map(punch => punch.number)
      and saved_state.Database<State>.change<UploadOutcome> returned :saved
  }

  match message.request {
    :upload(upload) => {
      save_upload(message)  // The clock erases what's acknowledged, so this has to come first.
      :acknowledged(Acknowledged { numbers: upload.punches.map(punch => punch.number) })
    }
    :confirm(confirmation) => {
      save_confirmation(message)
      :confirmed(confirmation)
    }
    :status => :status(database.state().status_for(message.caller))
  }
}

// These two return once the change is on disk. Each takes the request apart inside its change, so
// that the rules' proofs know what was asked.
fn save_upload(message: FromClock) {
  outcome = database.change(rules.no_caller(), (state, tx) => {
    claim if succeeds and result is :saved and message.request is :upload(upload) {
      every punch in upload.punches { state.holds(message.caller.clock, punch) }
    }

    state.cause.set(:from_clock(message))
    :upload(upload) = message.request else panic("the request is an upload")
    state.upload(message.caller, upload.punches, tx.now)
  })

  match outcome {
    :saved => {}
    :conflict(number) => fail Refusal.conflict(PunchNumber { number })
  }
}

fn save_confirmation(message: FromClock) {
  outcome = database.change(rules.no_caller(), (state, tx) => {
    state.cause.set(:from_clock(message))
    :confirm(word) = message.request else panic("the request is a confirmation")
    state.confirm(message.caller, word.through, word.last_number, tx.now)
  })

  match outcome {
    :confirmed => {}
    :missing(number) => fail Refusal.missing(PunchNumber { number })
  }
}
