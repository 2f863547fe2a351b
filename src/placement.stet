// Which period has a punch.
//
// No punch records its period, so closing one rewrites no punches, however many it gets. The period
// follows from the punch, which is one of three kinds:
//
// - It isn't payable if it's kept aside and isn't carried. No period has it.
// - It's back pay if it was carried after the period of its own time had closed. It goes in the
//   period that was next to close at the carry.
// - Otherwise it's regular pay, and goes in the period that covers its own time. That includes a
//   punch that was carried while that period was still open.
//
// So a payable punch is in the first period to close, after its upload or its carry, whose cutoff
// reaches its time. The indexes below find a period's punches, `Period.pays` tests one punch, and
// `carried_into` finds a carried punch's period. The claims compare them with `Period.has` in
// validity.stet, which states the rule on its own.
part of state

// Whether the punch is in a period, or waits for one.
pub fn SavedPunch.is_payable(self) -> Bool { @aside is none or @settlement()?.action == :carry }

// If the punch is back pay, it goes in the period that begins after this cutoff.
pub fn SavedPunch.back_pay_after(self) -> Moment? {
  settlement = try @settlement()
  cutoff = try settlement.closed_through
  if settlement.action is :carry and @at <= cutoff { cutoff } else { none }
}

// ## From a period to its punches

// A punch's place in the order that payroll reads.
pub type PayrollKey = (Moment, ClockName, Number)

// The cutoff that its period begins after, and then the parts of its `PayrollKey`.
pub type BackPayKey = (Moment, Moment, ClockName, Number)

pub data PunchIndexes {
  payroll: store.Index<PayrollKey>,  // regular pay
  back_pay: store.Index<BackPayKey>,
  unsettled: store.Index<Int>,   // by position
  settled: store.Index<Int>,     // by position
  event: store.Index<EventKey>,  // for duplicates.stet
}

// No punch is in both `payroll` and `back_pay`, so payroll gets it just once.
//
// An edit here or to a function that this calls, even dropping its `pub`, can make the next start
// go through all the saved punches while requests wait. `stet accept` then writes a `keys` step.
pub PunchIndexes is store.Indexes<PunchId, SavedPunch> {
  fn add_keys(edit self, id: PunchId, punch: SavedPunch) {
    @event.add(event_key(punch, punch.is_payable()))
    if punch.aside is some(aside) {
      if aside.settled is none {
        @unsettled.add_unique(aside.position)
      } else {
        @settled.add_unique(aside.position)
      }
    }

    if punch.back_pay_after() is some(cutoff) {
      @back_pay.add((cutoff, punch.at, id.0, id.1))
    } else if punch.is_payable() {
      @payroll.add((punch.at, id.0, id.1))
    }
  }
}

// ## From a punch to its period

// Whether the punch is in this period, which closed at `cutoff`.
fn Period.pays(self, cutoff: Moment, punch: SavedPunch) -> Bool {
  is_placed = if punch.back_pay_after() is some(start) {
    @after == start and start < cutoff
  } else {
    punch.at <= cutoff and not (@after is some(start) and punch.at <= start)
  }

  is_placed and punch.is_payable()
}

// The cutoff of the period that the punch was carried into, once that has closed.
pub fn State.carried_into(self, punch: SavedPunch) -> Moment? {
  claim if @has_periods_end_to_end() and punch.aside is not none {
    every cutoff: Moment {
      (result == cutoff) == (@periods.row(cutoff) is some(period) and period.has(cutoff, punch))
    }
  }

  settlement = try punch.settlement()
  if settlement.action is not :carry { return none }
  @periods.all().after(settlement.closed_through).from(punch.at).limit(1).keys().first()
}
