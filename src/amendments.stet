// A fault's amendments, picked out from among its remarks.
import ./proving { Amendment }
import ./records { Remark }
import ./rulebook { RemarkRow, replaced_since }
import ./state { State }

// Oldest first.
pub fn of(db: State, number: Int) -> List<Amendment> {
  claim every moment: Moment {
    result.first_where(it => it.at >= moment)?.had
      == replaced_since(db.remarks.entries(), number, moment)
  }

  rows = db.remarks.all().under(number).to_list()
  proof own_rows_are_enough(rows, db.remarks.entries(), number)
  rows.filter_map(row => as_amendment(row))
}

fn as_amendment(row: RemarkRow) -> Amendment? {
  ((_, id), remark) = row
  :amended(was, _) = remark.kind else return none
  Amendment { id, at: remark.signed.at, had: was }
}

// ## Lemmas

proof fn own_rows_are_enough(rows: [RemarkRow], all: [RemarkRow], number: Int) {
  require is_in_order(rows), is_in_order(all)
  require every row in rows { row.0.0 == number and all.has(row) }
  require every row in all { row.0.0 != number or rows.has(row) }
  claim every moment: Moment {
    rows.filter_map(row => as_amendment(row)).first_where(it => it.at >= moment)?.had
      == replaced_since(all, number, moment)
  }

  prove every moment: Moment {
    replaced_since(rows, number, moment) == replaced_since(all, number, moment)
  } by {
    other_faults_are_skipped(rows, all, number, moment)
  }

  prove every moment: Moment {
    rows.filter_map(row => as_amendment(row)).first_where(it => it.at >= moment)?.had
      == replaced_since(rows, number, moment)
  } by {
    comments_are_skipped(rows, number, moment)
  }
}

spec fn is_in_order(rows: [RemarkRow]) -> Bool {
  every i in 0..rows.size {
    every j in 0..i { rows[j].0 < rows[i].0 }
  }
}

proof fn other_faults_are_skipped(
  rows: [RemarkRow],
  all: [RemarkRow],
  number: Int,
  moment: Moment,
) {
  require is_in_order(rows), is_in_order(all)
  require every row in rows { all.has(row) }
  require every row in all { row.0.0 != number or rows.has(row) }
  claim replaced_since(rows, number, moment) == replaced_since(all, number, moment)

  at = rows.find_where(row => rulebook.is_amendment_since(row, number, moment))
  among_all = all.find_where(row => rulebook.is_amendment_since(row, number, moment))
  prove (at is none) == (among_all is none)
  if at is some(i) and among_all is some(j) {
    prove all.has(rows[i]) and rows.has(all[j])
    prove all[j].0 <= rows[i].0
    prove rows[i].0 <= all[j].0
    prove rows[i] == all[j]
  }
}

proof fn comments_are_skipped(rows: [RemarkRow], number: Int, moment: Moment) {
  require every row in rows { row.0.0 == number }
  claim rows.filter_map(row => as_amendment(row)).first_where(it => it.at >= moment)?.had
    == replaced_since(rows, number, moment)

  if rows.size > 0 { comments_are_skipped(rows[..rows.size - 1], number, moment) }
}
