// The rows that state.stet saves.
import time { Date }
import server/store
import ../share/loan_status { Status }
import ../share/lost_days { LostDays }
import ../share/names { NoteText, SubjectName }
import ../share/outlook { PeriodCount }
import ../share/school_time { Slot }
import ../share/scope { Scope }

// `next` is the first period that hadn't begun when the bells were changed.
pub data BellChange { made_on: Date, next: Slot }

// A subject as it's taught to one class. Those that share a name share a color.
pub data Subject { class_id: Text, name: SubjectName, teacher_id: Text, color: Int }

pub data SubjectIndexes { class: store.Index<Text>, teacher: store.Index<Text> }

pub SubjectIndexes is store.Indexes<Text, Subject> {
  fn add_keys(edit self, _id: Text, subject: Subject) {
    @class.add(subject.class_id)
    @teacher.add(subject.teacher_id)
  }
}

pub data LostDayIndexes { date: store.Index<Date> }

pub LostDayIndexes is store.Indexes<Text, LostDays> {
  fn add_keys(edit self, _id: Text, lost: LostDays) {
    claim every date: Date {
      @date.has(date) == ((old @date).has(date) or lost.first_day <= date <= lost.last_day)
    }

    dates = lost.first_day.through(lost.last_day)
    for done, date in dates {
      invariant every day: Date {
        @date.has(day) == ((old @date).has(day) or dates[..done].has(day))
      }

      @date.add(date)
    }
  }
}

pub type FollowedDay = Int where 1 <= it <= 5  // Monday to Friday

// A Saturday that runs on another weekday's timetable.
pub data MakeUpDay { follows: FollowedDay, class_ids: Scope = scope.whole_school }

// How many periods a subject's teacher said that it needed, on `counted_on`. `taught` has the
// lessons that it had from then until `start`, and the rest are found from the timetable.
pub data Count { periods: PeriodCount, start: Slot, counted_on: Date, taught: List<Slot> = [] }

// One side of a loan. The teacher is kept too, so that nobody inherits another's promise.
pub data Party { subject_id: Text, teacher_id: Text }

// A loan of one period, from the moment that it's asked for.
pub data Loan {
  class_id: Text,
  slot: Slot,
  lender: Party,
  borrower: Party,
  status: Status,
  changed_at: Moment,
  bundle_id: Text? = none,  // This is shared by the periods that a plan asked of one subject.
}

pub data LoanIndexes {
  lent: store.Index<(Slot, Text)>,  // the accepted ones, by period and class id
  borrowed: store.Index<Text>,      // the same, by the borrowing subject's id
  open: store.Index<Int>,           // those that are asked for or accepted, by their period's rank
  teacher: store.Index<Text>,
  unanswered: store.Index<Text>,  // those that are asked for, by their bundle's id
}

pub LoanIndexes is store.Indexes<Text, Loan> {
  fn add_keys(edit self, _id: Text, loan: Loan) {
    if loan.status == :accepted {
      // The store refuses any change that would lend a period to a second borrower.
      @lent.add_unique((loan.slot, loan.class_id))
      @borrowed.add(loan.borrower.subject_id)
    }

    if loan.status.is_open() { @open.add(loan.slot.rank()) }
    @teacher.add(loan.lender.teacher_id)
    @teacher.add(loan.borrower.teacher_id)
    if loan.status == :asked and loan.bundle_id is some(bundle_id) { @unanswered.add(bundle_id) }
  }
}

// What one teacher wrote to the other, when asking or declining.
pub data Note { text: NoteText }
