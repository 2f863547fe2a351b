// A punch, as a clock sends it and as it's saved.
import ./numbers { Number }

// Any badge is accepted. It's for payroll to say who works here, and a punch that's refused would
// leave a gap in its clock's numbers.
pub type Worker = Text where 1 <= it.size <= 128

pub type Kind = start | stop

pub data Punch { number: Number, worker: Worker, kind: Kind, at: Moment }

// The clock and the number are in the row's key.
pub data SavedPunch { worker: Worker, kind: Kind, at: Moment }

pub fn SavedPunch.matches(self, punch: Punch) -> Bool {
  @worker == punch.worker and @kind == punch.kind and @at == punch.at
}
