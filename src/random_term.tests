// Plays random terms on the app and on a slow model, and compares the two after every change. The
// model works out for itself which calls are allowed, and which loans are cancelled.
//
// random_term/driver.tests has the steps, and random_term/comparisons.tests what's compared.
import ./random_term/comparisons
import ./random_term/driver { DaysToExam, HalfHours, Short, Step, take_step }
import ./random_term/played_term {
  Ahead, Class, Hour, Place, Subject, Teacher, Weekday, classmates_of, in_other_class, new_term,
  other_class, subject_of,
}
import ./random_term/principal { Closing }
import ./random_term/teachers { Borrowing }
import ./slow_model { class_of }

// It begins with many loans, and then leaves their lenders with little or nothing to spare. One
// of the six subjects has no count.
test "whatever happens in a term, every figure, answer and cancellation matches the model" (
  opening: [Borrowing; 12],
  tight: [Bool; 5],
  steps: [Step; 36],
) {
  set_time_limit(120s)
  var played = new_term()
  for subject in 0..5 { take_step(edit played, :count(subject, 2)) }
  for borrowing in opening { take_step(edit played, :borrow(borrowing)) }
  for subject in 0..5 {
    take_step(edit played, :count(subject, if tight[subject] { 0 } else { 1 }))
  }

  for step in steps { take_step(edit played, step) }
}

type FromExam = Int where -2 <= it <= 2  // in days

// Few of those terms get as far as their exams. Here the next date is set within two days of them.
test "whatever happens around the exams, only counts for the next ones let a subject lend" (
  opening: [Borrowing; 3],
  arrival: (FromExam, HalfHours),
  meanwhile: [Step; 5],
  next_exam: DaysToExam,
  recounts: [Subject; 3],
  next_term: [(Borrowing, Step); 4],
) {
  set_time_limit(120s)
  var played = new_term()
  for subject in 0..5 { take_step(edit played, :count(subject, 2)) }
  for borrowing in opening { take_step(edit played, :borrow(borrowing)) }

  // The term begins 16 nights before its exams.
  for nights in [6, 6, 4 + arrival.0] { take_step(edit played, :sleep(nights, arrival.1)) }
  for step in meanwhile { take_step(edit played, step) }
  take_step(edit played, :move_exam(next_exam))
  for subject in recounts { take_step(edit played, :count(subject, 2)) }
  for (borrowing, step) in next_term {
    take_step(edit played, :borrow(borrowing))
    take_step(edit played, step)
  }
}

// Few of those terms send a plan. Here anything may happen between planning, sending and answering.
data Round {
  subject: Subject,
  short: Short,
  recounted: Recounted,
  spare: Plenty,
  unasked: [Place; 2],
  bundle: Place,
  declined: [Place; 2],
  steps: [Step; 3],
}

// Which of the subject's two lenders first give a count that leaves them plenty to spare.
type Recounted = first | second | both
type Plenty = Int where 2 <= it <= 4

fn Recounted.of(self, lenders: [Subject]) -> List<Subject> {
  match self {
    :first => [lenders[0]]
    :second => [lenders[1]]
    :both => lenders.list()
  }
}

test "whatever happens around a catch-up, every plan and answer matches the model" (
  requests: [(Subject, Ahead); 3],
  rounds: [Round; 6],
) {
  set_time_limit(120s)
  var played = new_term()
  for subject in 0..6 { take_step(edit played, :count(subject, 2)) }
  for (borrower, ahead) in requests { take_step(edit played, :ask(borrower, ahead)) }
  for Round { subject, short, recounted, spare, unasked, bundle, declined, steps } in rounds {
    for lender in recounted.of(classmates_of(subject)) {
      teachers.count(edit played, lender, spare)
      comparisons.settle(edit played)
    }

    for step in [
      Step.plan(subject, short),
      steps[0],
      :send(unasked),
      steps[1],
      :answer(bundle, declined),
      steps[2],
    ] {
      take_step(edit played, step)
    }
  }
}

// Few of those terms have a make-up day for one class, since it nearly always clashes. Here the
// other class may first lose some of that Saturday, and the changes are aimed at the day.
data Weekend {
  subject: Subject,
  follows: Weekday,
  is_whole_school: Bool,
  lost_hours: (Hour, Hour),
  is_cleared: [Bool; 3],
  borrowers: [Subject; 2],
  arrival: HalfHours,
  upsets: [Upset; 6],
}

const days_to_saturday = 5  // A term begins on a Monday.

type Upset = undo | call_off | give(Subject, is_saturday: Bool, Hour) | pass_on(Subject, Teacher)

fn Weekend.step_for(self, upset: Upset) -> Step {
  match upset {
    :undo => :remove_make_up(0)
    :call_off => :reopen(0)
    :give(subject, is_saturday, hour) =>
      :assign(subject, if is_saturday { 6 } else { @follows }, hour, false)
    :pass_on(subject, teacher) => :hand_over(subject, teacher)
  }
}

test "whatever happens around a make-up day, the weeks, counts, plans and loans match the model" (
  weekend: Weekend,
  afterward: [Step; 3],
) {
  set_time_limit(120s)
  Weekend { subject, follows, lost_hours, borrowers, upsets, .. } = weekend
  other = in_other_class(subject)
  var played = new_term()
  for hour in 1..=3 {
    if weekend.is_cleared[hour - 1] { take_step(edit played, :assign(other, 6, hour, true)) }
  }

  take_step(edit played, :lose(Closing {
    only: class_of(other),
    first_day: :ahead(days_to_saturday),
    is_two_days: false,
    hours: lost_hours,
  }))

  for counted in 0..6 { take_step(edit played, :count(counted, 2)) }
  for step in [
    Step.borrow(Borrowing { borrower: borrowers[0], ahead: days_to_saturday, is_chained: true }),
    :make_up(0, follows, if weekend.is_whole_school { none } else { class_of(subject) }),
    :borrow(Borrowing { borrower: borrowers[1], ahead: days_to_saturday, is_chained: true }),
    :plan(subject, 5),
  ] {
    take_step(edit played, step)
  }

  for i, upset in upsets {
    if i == 2 {
      take_step(edit played, :sleep(days_to_saturday, weekend.arrival))
    }

    take_step(edit played, weekend.step_for(upset))
  }

  for step in afterward { take_step(edit played, step) }
}

// Few of those terms remove lost days that let someone borrow. Here one class is away on Tuesday,
// the other's periods are borrowed, and the changes are aimed at that day once it's over.
type Hindsight =
  | call_off(Place)
  | also_lose(only: Class?, Hour)
  | move(Subject, Hour, is_cleared: Bool)
  | give_to_newcomer(Subject)
  | drop(Subject)

// It's taken on Wednesday.
fn Hindsight.step(self) -> Step {
  tuesday = 2
  match self {
    :call_off(place) => :reopen(place)
    :also_lose(only, hour) =>
      :lose(Closing { only, first_day: :ago(1), is_two_days: false, hours: (hour, hour) })
    :move(subject, hour, is_cleared) => :assign(subject, tuesday, hour, is_cleared)
    :give_to_newcomer(subject) => :hand_to_newcomer(subject)
    :drop(subject) => :replace(subject)
  }
}

test "whatever happens after a trip, it's called off just if that gives nobody two classes" (
  away: Class,
  borrowers: [Teacher; 3],
  afterward: [Hindsight; 5],
) {
  set_time_limit(120s)
  var played = new_term()
  for subject in 0..6 { take_step(edit played, :count(subject, 2)) }
  trip = Closing { only: away, first_day: :ahead(1), is_two_days: false, hours: (1, 3) }
  take_step(edit played, :lose(trip))
  for teacher in borrowers {
    borrower = subject_of(other_class(away), teacher)
    take_step(edit played, :borrow(Borrowing { borrower, ahead: 1, is_chained: false }))
  }

  take_step(edit played, :sleep(2, 0))
  for change in afterward { take_step(edit played, change.step()) }
  take_step(edit played, :reopen(0))
}
