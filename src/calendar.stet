// The lost days, which everyone can see and the principal enters.
import calls
import time
import server/backend { Staff, Tx, User }
import ../share/lost_days { LostDays }
import ../share/school_time { today }
import ../share/scope { Scope }
import ./clashes
import ./classes
import ./meaning
import ./state { State }

pub data Entry { key id: Text, lost: LostDays, class_names: Scope }

// Gives the earliest first.
export query list(_: User, db: State) -> List<Entry> {
  all_classes = classes.in_order(db)
  entries = db.lost_days.all().map(row => {
    lost = row.value()
    Entry { id: row.key(), lost, class_names: classes.names_in(lost.class_ids, all_classes) }
  })

  entries.sorted_by(entry => entry.lost.first_day)
}

// The days may have passed already, since a closure is often entered afterward.
// allow(mass-assignment): the principal chooses every field of the row.
export mutation add(_: Staff, edit db: State, edit tx: Tx, lost: LostDays) {
  lose_days(edit db, tx.new_id(), lost, tx.now)
}

export mutation remove(_: Staff, edit db: State, edit tx: Tx, id: Text) {
  reopen_days(edit db, id, tx.now)
}

pub fn lose_days(edit db: State, id: Str, lost: LostDays, now: Moment) {
  if lost.last_day < lost.first_day { fail calls.invalid("The last day is before the first.") }
  if lost.last_period < lost.first_period {
    fail calls.invalid("The last period is before the first.")
  }

  if [lost.first_day, lost.last_day].any(day => time.days_between(today(now), day).abs() > 366) {
    fail calls.invalid("Choose dates within a year of today.")
  }

  classes.refuse_removed(db, lost.class_ids)
  db.lost_days.insert(id, lost)
}

pub fn reopen_days(edit db: State, id: Str, now: Moment) {
  // It never gives a teacher another class in a period that they borrowed and held.
  claim if succeeds {
    every loan_id: Text, other_id: Text {
      if db.loans.row(loan_id) is some(loan)
          and loan.slot < db.next_slot(now)
          and meaning.borrower_also_has(db, loan, other_id) {
        meaning.borrower_also_has(old db, loan, other_id)
      }
    }
  }

  lost = db.lost_days.get(id) else return
  before = copy db
  db.lost_days.remove(id)
  clashes.refuse_after_removing_lost_days(before, db, lost, now)
}
