// Proves that a period's pages leave no punch out. Nothing calls this code.
//
// A proof can't follow an index on disk, so this runs the server's own `payroll_page` on the same
// table in memory, and takes the store's word that the two act alike.
part of state

pub type PunchesInMemory = store.Table<PunchId, SavedPunch, store.InMemory, PunchIndexes>

// Fetches as a clerk does: it sends back each page's last punch, until a page is empty.
pub fn fetch_every_page(
  punches: PunchesInMemory,
  period: Period,
  cutoff: Moment,
  limit: Size,
) -> List<PunchRow> {
  require limit > 0

  // The clerk gets each of the period's punches once, and nothing else.
  claim follow_on(result, none)
  claim every (id, punch) in result { punches.row(id) == punch and period.has(cutoff, punch) }
  claim if store_orders_keys() {
    every id: PunchId {
      if punches.row(id) is some(punch) and period.has(cutoff, punch) {
        result.any(row => row.0 == id)
      }
    }
  }

  var fetched = List<PunchRow>(), after: PayrollKey? = none
  loop {
    invariant follow_on(fetched, none), every row in fetched { not is_after(row, after) }

    invariant if store_orders_keys() {
      every id: PunchId {
        if punches.row(id) is some(punch) and period.has(cutoff, punch) {
          fetched.any(row => row.0 == id) or is_after((id, punch), after)
        }
      }
    }

    page = page_in_memory(punches, period, cutoff, after, limit)
    (id, punch) = page.last() else return fetched
    after = FetchedPunch.of(id, punch, cutoff).payroll_key()
    fetched.extend(page)
  }
}

fn page_in_memory(
  punches: PunchesInMemory,
  period: Period,
  cutoff: Moment,
  after: PayrollKey?,
  limit: Size,
) -> List<PunchRow> {
  claim follow_on(result, after)
  claim every (id, punch) in result { punches.row(id) == punch and period.has(cutoff, punch) }
  claim if store_orders_keys() and limit > 0 {
    every id: PunchId {
      if punches.row(id) is some(punch)
          and period.has(cutoff, punch)
          and is_after((id, punch), after) {
        is_on_or_past(result, (id, punch))
      }
    }
  }

  page = payroll_page(punches, period, cutoff, after, limit)
  check_payroll_page(page, period, cutoff, after)

  // The store words a walk's bounds in its own terms, and these steps translate them.
  prove if limit > 0 {
    every id: PunchId {
      if punches.row(id) is some(punch)
          and punch.aside is none
          and is_through(payroll_key((id, punch)), cutoff)
          and not (period.after is some(start) and is_through(payroll_key((id, punch)), start))
          and not (after is some(cursor) and is_through(payroll_key((id, punch)), cursor)) {
        is_on_or_past(page, (id, punch))
      }
    }
  }

  prove every key: PayrollKey { is_through(key, cutoff) == (key.0 <= cutoff) } by {
    is_through_time(key, cutoff)
  }

  proof if period.after is some(start) {
    prove every key: PayrollKey { is_through(key, start) == (key.0 <= start) } by {
      is_through_time(key, start)
    }
  }

  page
}

spec fn is_on_or_past(page: [PunchRow], row: PunchRow) -> Bool {
  page.any(each => each.0 == row.0)
    or (page.last() is some(last) and payroll_key(last) <= payroll_key(row))
}

// Whether a walk that goes `through(bound)` has this key.
spec fn is_through(key: PayrollKey, bound: store.Prefix<PayrollKey>) -> Bool {
  bound.follows(key) or bound.covers(key)
}

proof fn is_through_time(key: PayrollKey, time: Moment) {
  claim is_through(key, time) == (key.0 <= time)
}

// The store compares a key with a cursor as `<=` does. The prover can't show that of a key with a
// text in the middle, so it's a condition of the claims above, and it's tested.
spec fn store_orders_keys() -> Bool {
  every key: PayrollKey {
    every cursor: PayrollKey { is_through(key, cursor) == (key <= cursor) }
  }
}

test "the store orders keys as the proof supposes" (key: PayrollKey, other: PayrollKey) {
  var punches: PunchesInMemory = store.Table()
  punches.put((key.1, key.2), SavedPunch { worker: "ann", kind: :start, at: key.0, aside: none })
  cursor = each(other, (key.0, other.1, other.2), (key.0, key.1, other.2), key)
  expect punches.all_by(it => it.payroll).through(cursor).count() == Int(key <= cursor)
}
