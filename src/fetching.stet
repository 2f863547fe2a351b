// Reads the punches out for payroll, a page at a time. A proof doesn't know which rows an index on
// disk gives, so each page is checked before it's returned.
part of state

pub type PunchRow = (PunchId, SavedPunch)

fn payroll_key(row: PunchRow) -> PayrollKey { (row.1.at, row.0.0, row.0.1) }

spec fn is_after(row: PunchRow, cursor: PayrollKey?) -> Bool {
  if cursor is some(last) { last < payroll_key(row) }
}

// Each of the rows comes after the one before it, and all come after `after`. So no punch is on two
// pages, or twice on one.
spec fn follow_on(rows: [PunchRow], after: PayrollKey?) -> Bool {
  every j, row in rows {
    is_after(row, after) and every i in 0..j { payroll_key(rows[i]) < payroll_key(row) }
  }
}

// The period has a punch with this instant, clock and number.
spec fn State.has_in_period(self, key: PayrollKey, cutoff: Moment) -> Bool {
  (at, clock, number) = key
  @punches.row((clock, number))?.at == at and @is_in_period((clock, number), cutoff)
}

// The next punches of the period that closed at `cutoff`, in order of time.
pub fn State.period_punches(
  self,
  cutoff: Moment,
  after: PayrollKey?,
  limit: Size,
) -> List<PunchRow> {
  claim if @periods.row(cutoff) is none {
    fails Refusal(:unknown_period)
  } else {
    succeeds or (fails Refusal(:unknown_punch) and after is not none)
  }

  claim if succeeds {
    follow_on(result, after)
      and every (id, punch) in result { @punches.row(id) == punch and @is_in_period(id, cutoff) }
  }

  // From anywhere but one of the period's own punches, payroll could get a punch twice or miss one.
  claim if succeeds and after is some(last) { @has_in_period(last, cutoff) }
  claim if @is_valid() and after is some(last) and @has_in_period(last, cutoff) { succeeds }

  period = @periods.get(cutoff) else fail Refusal.unknown_period
  if after is some((at, clock, number)) {
    last = @punches.get((clock, number)) else fail Refusal.unknown_punch
    if last.at != at or not period.pays(cutoff, last) { fail Refusal.unknown_punch }
  }

  page = payroll_page(@punches, period, cutoff, after, limit)
  check_payroll_page(page, period, cutoff, after)
  page
}

// These take a table in memory too, for paging_proof.stet. Back pay is dated before the period
// began, so it comes first.
fn payroll_page(
  punches: store.Table<PunchId, SavedPunch, any store.Place<SavedPunch>, PunchIndexes>,
  period: Period,
  cutoff: Moment,
  after: PayrollKey?,
  limit: Size,
) -> List<PunchRow> {
  back_pay = back_pay_page(punches, period, after, limit)
  back_pay + regular_pay_page(punches, period, cutoff, after, limit - back_pay.size)
}

fn back_pay_page(
  punches: store.Table<PunchId, SavedPunch, any store.Place<SavedPunch>, PunchIndexes>,
  period: Period,
  after: PayrollKey?,
  limit: Size,
) -> List<PunchRow> {
  start = period.after else return []
  in_period = punches.all_by(it => it.back_pay).under(start)
  cursor: BackPayKey? = after.map(key => (start, key.0, key.1, key.2))
  in_period.after(cursor).limit(limit).to_list()
}

fn regular_pay_page(
  punches: store.Table<PunchId, SavedPunch, any store.Place<SavedPunch>, PunchIndexes>,
  period: Period,
  cutoff: Moment,
  after: PayrollKey?,
  limit: Size,
) -> List<PunchRow> {
  in_period = punches.all_by(it => it.payroll).after(period.after).through(cutoff)
  in_period.after(after).limit(limit).to_list()
}

fn check_payroll_page(page: [PunchRow], period: Period, cutoff: Moment, after: PayrollKey?) {
  claim follow_on(page, after) and every (_, punch) in page { period.has(cutoff, punch) }

  for done, row in page {
    previous = if done == 0 { after } else { some(payroll_key(page[done - 1])) }
    if previous is some(key) and payroll_key(row) <= key { panic("a page would repeat a punch") }
    if not period.pays(cutoff, row.1) { panic("a page would have a punch from outside its period") }
  }
}

// The next punches that were kept aside, in order of arrival.
pub fn State.aside_punches(self, after_position: Size, limit: Size) -> List<PunchRow> {
  claim every i, (id, punch) in result {
    @punches.row(id) == punch and @aside_position(id) == after_position + 1 + i
  }

  // None is skipped, so a page is only empty at the end of the list.
  claim if @is_valid() {
    every id: PunchId {
      if @aside_position(id) is some(position)
          and after_position < position <= after_position + limit {
        result.get(position - after_position - 1)?.0 == id
      }
    }
  }

  // No index has all the positions, since a second key for each punch that's kept aside would slow
  // uploads. Each is in just one of these two.
  last = after_position + limit
  unsettled = @punches.all_by(it => it.unsettled).after(after_position).through(last).to_list()
  settled = @punches.all_by(it => it.settled).after(after_position).through(last).to_list()
  page = (unsettled + settled).sorted_by(
    row => row.1.aside?.position else panic("it came from an index of positions")
  )
  size = if @aside_count > after_position { min(limit, @aside_count - after_position) } else { 0 }
  is_whole = page.size == size
    and every i, (_, punch) in page { punch.aside?.position == after_position + 1 + i }
  if not is_whole {
    panic("a page would skip or repeat a punch that was kept aside")
  }

  page
}

// The next punches that were kept aside and aren't settled, in order of arrival.
pub fn State.unsettled_punches(self, after_position: Size, limit: Size) -> List<PunchRow> {
  claim every j, (id, punch) in result {
    @punches.row(id) == punch
      and punch.aside is some(aside)
      and aside.settled is none
      and after_position < aside.position
      and every i in 0..j {
        result[i].1.aside is some(earlier) and earlier.position < aside.position
      }
  }

  page = @punches.all_by(it => it.unsettled).after(after_position).limit(limit).to_list()
  var previous: Int = after_position
  for (_, punch) in page {
    aside = punch.aside else panic("a page would have a punch that isn't kept aside")
    if aside.settled is not none { panic("a page would have a punch that's settled") }
    if aside.position <= previous { panic("a page would repeat a punch") }
    previous = aside.position
  }

  page
}
