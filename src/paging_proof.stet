// Proves that a period's pages leave no punch out. Nothing calls this code.
//
// A proof can't follow an index on disk, so this runs the server's own `payroll_page` on the same
// table in memory, and takes the store's word that the two act alike.
part of state

pub type PunchesInMemory = store.Table<PunchId, SavedPunch, store.InMemory, PunchIndexes>

// Fetches as a clerk does: it sends back each page's last punch, until a page is empty.
pub fn fetch_every_page(
  punches: PunchesInMemory,
  period: Period,
  cutoff: Moment,
  limit: Size,
) -> List<PunchRow> {
  require limit > 0

  // The clerk gets each of the period's punches once, and nothing else.
  claim follow_on(result, none)
  claim every (id, punch) in result { punches.row(id) == punch and period.has(cutoff, punch) }
  claim if store_orders_keys() and has_no_carry_inside(punches, period, cutoff) {
    every id: PunchId {
      if punches.row(id) is some(punch) and period.has(cutoff, punch) {
        result.any(row => row.0 == id)
      }
    }
  }

  var fetched = List<PunchRow>(), after: PayrollKey? = none
  loop {
    invariant follow_on(fetched, none), every row in fetched { not is_after(row, after) }

    invariant if store_orders_keys() and has_no_carry_inside(punches, period, cutoff) {
      every id: PunchId {
        if punches.row(id) is some(punch) and period.has(cutoff, punch) {
          fetched.any(row => row.0 == id) or is_after((id, punch), after)
        }
      }
    }

    page = page_in_memory(punches, period, cutoff, after, limit)
    (id, punch) = page.last() else return fetched
    after = FetchedPunch.of(id, punch, cutoff).payroll_key()
    fetched.extend(page)
  }
}

fn page_in_memory(
  punches: PunchesInMemory,
  period: Period,
  cutoff: Moment,
  after: PayrollKey?,
  limit: Size,
) -> List<PunchRow> {
  claim follow_on(result, after)
  claim every (id, punch) in result { punches.row(id) == punch and period.has(cutoff, punch) }
  claim if store_orders_keys() and has_no_carry_inside(punches, period, cutoff) and limit > 0 {
    every id: PunchId {
      if punches.row(id) is some(punch)
          and period.has(cutoff, punch)
          and is_after((id, punch), after) {
        is_on_or_past(result, (id, punch))
      }
    }
  }

  back_pay = back_pay_in_memory(punches, period, after, limit)
  regular_pay = regular_pay_in_memory(punches, period, cutoff, after, limit - back_pay.size)
  page = payroll_page(punches, period, cutoff, after, limit)
  prove page == back_pay + regular_pay
  check_payroll_page(page, period, cutoff, after)
  page
}

fn back_pay_in_memory(
  punches: PunchesInMemory,
  period: Period,
  after: PayrollKey?,
  limit: Size,
) -> List<PunchRow> {
  claim result == back_pay_page(punches, period, after, limit)
  claim result.size <= limit
  claim every (_, punch) in result { period.after is some(start) and punch.at <= start }
  claim if store_orders_keys() and limit > 0 and period.after is some(start) {
    every id: PunchId {
      if punches.row(id) is some(punch)
          and punch.back_pay_after() == start
          and is_after((id, punch), after) {
        result.any(row => row.0 == id)
          or (result.size == limit and payroll_key(result[limit - 1]) <= payroll_key((id, punch)))
      }
    }
  }

  page = back_pay_page(punches, period, after, limit)
  proof if period.after is some(start) {
    prove every key: BackPayKey { is_under(key, start) == (key.0 == start) } by {
      is_under_time(key, start)
    }
  }

  page
}

fn regular_pay_in_memory(
  punches: PunchesInMemory,
  period: Period,
  cutoff: Moment,
  after: PayrollKey?,
  limit: Size,
) -> List<PunchRow> {
  claim result == regular_pay_page(punches, period, cutoff, after, limit)
  claim result.size <= limit
  claim if store_orders_keys() and limit > 0 {
    every id: PunchId {
      if punches.row(id) is some(punch)
          and punch.is_payable()
          and punch.back_pay_after() is none
          and punch.at <= cutoff
          and not (period.after is some(start) and punch.at <= start)
          and is_after((id, punch), after) {
        is_on_or_past(result, (id, punch))
      }
    }
  }

  page = regular_pay_page(punches, period, cutoff, after, limit)

  // The store words a walk's bounds in its own terms, and these steps translate them.
  prove if limit > 0 {
    every id: PunchId {
      if punches.row(id) is some(punch)
          and punch.is_payable()
          and punch.back_pay_after() is none
          and is_through(payroll_key((id, punch)), cutoff)
          and not (period.after is some(start) and is_through(payroll_key((id, punch)), start))
          and not (after is some(cursor) and is_through(payroll_key((id, punch)), cursor)) {
        is_on_or_past(page, (id, punch))
      }
    }
  }

  prove every key: PayrollKey { is_through(key, cutoff) == (key.0 <= cutoff) } by {
    is_through_time(key, cutoff)
  }

  proof if period.after is some(start) {
    prove every key: PayrollKey { is_through(key, start) == (key.0 <= start) } by {
      is_through_time(key, start)
    }
  }

  page
}

// The last cutoff at the time of a carry is never inside a period.
spec fn has_no_carry_inside(punches: PunchesInMemory, period: Period, cutoff: Moment) -> Bool {
  every id: PunchId {
    if punches.row(id) is some(punch) { not period.splits_at_carry(cutoff, punch) }
  }
}

spec fn Period.splits_at_carry(self, cutoff: Moment, punch: SavedPunch) -> Bool {
  punch.aside?.settled?.closed_through is some(closed)
    and closed < cutoff
    and if @after is some(start) { start < closed }
}

// So the saved data always meets that condition.
pub proof fn no_carry_is_inside_a_period(state: State, id: PunchId, cutoff: Moment) {
  require state.is_valid()
  claim if state.punches.row(id) is some(punch) and state.periods.row(cutoff) is some(period) {
    not period.splits_at_carry(cutoff, punch)
  }
}

spec fn is_on_or_past(page: [PunchRow], row: PunchRow) -> Bool {
  page.any(each => each.0 == row.0)
    or (page.last() is some(last) and payroll_key(last) <= payroll_key(row))
}

// Whether a walk that goes `through(bound)` has this key.
spec fn is_through(key: PayrollKey, bound: store.Prefix<PayrollKey>) -> Bool {
  bound.follows(key) or bound.covers(key)
}

proof fn is_through_time(key: PayrollKey, time: Moment) {
  claim is_through(key, time) == (key.0 <= time)
}

spec fn is_through_back_pay(key: BackPayKey, bound: store.Prefix<BackPayKey>) -> Bool {
  bound.follows(key) or bound.covers(key)
}

spec fn is_under(key: BackPayKey, prefix: store.Prefix<BackPayKey>) -> Bool { prefix.covers(key) }

proof fn is_under_time(key: BackPayKey, time: Moment) {
  claim is_under(key, time) == (key.0 == time)
}

// The store compares a key with a cursor as `<=` does. The prover can't show that of a key with a
// text in the middle, so it's a condition of the claims above, and it's tested.
spec fn store_orders_keys() -> Bool {
  (every key: PayrollKey {
    every cursor: PayrollKey { is_through(key, cursor) == (key <= cursor) }
  })
    and every key: BackPayKey {
      every cursor: BackPayKey { is_through_back_pay(key, cursor) == (key <= cursor) }
    }
}

test "the store orders keys as the proof supposes" (key: PayrollKey, other: PayrollKey) {
  var punches: PunchesInMemory = store.Table()
  punches.put((key.1, key.2), SavedPunch { worker: "ann", kind: :start, at: key.0, aside: none })
  cursor = each(other, (key.0, other.1, other.2), (key.0, key.1, other.2), key)
  expect punches.all_by(it => it.payroll).through(cursor).count() == Int(key <= cursor)
}

test "the store orders back pay as the proof supposes" (
  start: Moment,
  key: PayrollKey,
  other: BackPayKey,
) {
  (closed, at, clock, number) = (max(start, key.0), key.0, key.1, key.2)
  settled = Settlement { action: :carry, by: "pat", at, note: "late", closed_through: closed }
  aside = Aside { position: 1, reason: :closed_period, settled }
  var punches: PunchesInMemory = store.Table()
  punches.put((clock, number), SavedPunch { worker: "ann", kind: :start, at, aside })

  own: BackPayKey = (closed, at, clock, number)
  cursor = each(
    other,
    (closed, other.1, other.2, other.3),
    (closed, at, other.2, other.3),
    (closed, at, clock, other.3),
    own,
  )
  expect punches.all_by(it => it.back_pay).through(cursor).count() == Int(own <= cursor)
}
