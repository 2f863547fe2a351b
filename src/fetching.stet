// Reads the punches out for payroll, a page at a time.
part of state

// The next punches of the period that closed at `cutoff`, in order of time.
pub fn State.period_punches(
  self,
  cutoff: Moment,
  after: PayrollKey?,
  limit: Size,
) -> List<(PunchId, SavedPunch)> {
  period = @periods.get(cutoff) else fail Refusal.unknown_period
  in_period = @punches.all_by(it => it.payroll).after(period.after).through(cutoff)
  in_period.after(after).limit(limit).to_list()
}

// The next punches that were kept aside, in order of arrival.
pub fn State.aside_punches(self, after_position: Int, limit: Size) -> List<(PunchId, SavedPunch)> {
  @punches.all_by(it => it.aside).after(after_position).limit(limit).to_list()
}
