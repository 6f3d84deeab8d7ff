// Plays random terms on the app and on a slow model, and compares the two after every change. The
// model works out for itself which calls are allowed, and which loans are cancelled.
//
// random_term/driver.tests has the steps, and random_term/comparisons.tests what's compared.
import ./random_term/comparisons
import ./random_term/driver { Step, take_step }
import ./random_term/played_term {
  Ahead, Choice, FromExam, HalfHours, Hour, Short, Subject, Teacher, Weekday, new_term,
}
import ./random_term/principal { Closing }
import ./random_term/teachers { Borrowing, Ticks }
import ./slow_model { class_of }
import ./testing/saved_rows { put_account }

// It begins with many loans, and then leaves their lenders with little or nothing to spare.
test "whatever happens in a term, every figure, answer and cancellation matches the model" (
  opening: [Borrowing; 10],
  tight: [Bool; 5],
  steps: [Step; 30],
) {
  set_time_limit(120s)
  var played = new_term()
  for subject in 0..5 { take_step(edit played, :count(subject, 2)) }
  for borrowing in opening { take_step(edit played, :borrow(borrowing)) }
  for subject in 0..5 {
    take_step(edit played, :count(subject, if tight[subject] { 0 } else { 1 }))
  }

  for step in steps { take_step(edit played, step) }
}

// Few of those terms get as far as their exams. Here the next date is set within two days of them.
test "whatever happens around the exams, only counts for the next ones let a subject lend" (
  opening: [Borrowing; 3],
  arrival: (FromExam, HalfHours),
  meanwhile: [Step; 4],
  next_exam: Ahead,
  recounts: [Subject; 3],
  next_term: [(Borrowing, Step); 4],
) {
  set_time_limit(120s)
  var played = new_term()
  for subject in 0..5 { take_step(edit played, :count(subject, 2)) }
  for borrowing in opening { take_step(edit played, :borrow(borrowing)) }
  for nights in [6, 6, 4 + arrival.0] { take_step(edit played, :sleep(nights, arrival.1)) }
  for step in meanwhile { take_step(edit played, step) }
  take_step(edit played, :move_exam(next_exam))
  for subject in recounts { take_step(edit played, :count(subject, 2)) }
  for (borrowing, step) in next_term {
    take_step(edit played, :borrow(borrowing))
    take_step(edit played, step)
  }
}

// Few of those terms send a plan. Here anything may happen between planning, sending and answering.
data Round { subject: Subject, short: Short, ticks: [Ticks; 2], choice: Choice, steps: [Step; 3] }

test "whatever happens around a catch-up, every plan and answer matches the model" (
  requests: [(Subject, Ahead); 3],
  rounds: [Round; 5],
) {
  set_time_limit(120s)
  var played = new_term()
  for subject in 0..6 { take_step(edit played, :count(subject, 2)) }
  for (borrower, ahead) in requests { take_step(edit played, :ask(borrower, ahead)) }
  for Round { subject, short, ticks, choice, steps } in rounds {
    for colleague in [(subject + 1) % 3, (subject + 2) % 3] {
      if (choice + colleague) % 3 == 0 { continue }
      teachers.count(edit played, 3 * class_of(subject) + colleague, 2 + choice % 3)
      comparisons.settle(edit played)
    }

    for step in [
      Step.plan(subject, short),
      steps[0],
      :send(ticks[0]),
      steps[1],
      :answer(choice, ticks[1]),
      steps[2],
    ] {
      take_step(edit played, step)
    }
  }
}

// Few of those terms have a make-up day for one class, since it nearly always clashes. Here the
// other class may first lose some of that Saturday, and the changes are aimed at the day.
data Weekend {
  subject: Subject,
  follows: Weekday,
  is_whole_school: Bool,
  lost_hours: (Hour, Hour),
  is_cleared: [Bool; 3],
  borrowers: [Subject; 2],
  arrival: HalfHours,
  upsets: [Upset; 6],
}

type Upset = undo | call_off | give(Subject, is_saturday: Bool, Hour) | pass_on(Subject, Teacher)

fn Weekend.step_for(self, upset: Upset) -> Step {
  match upset {
    :undo => :remove_make_up(0)
    :call_off => :reopen(0)
    :give(subject, is_saturday, hour) =>
      :place(subject, if is_saturday { 6 } else { @follows }, hour, false)
    :pass_on(subject, teacher) => :hand_over(subject, teacher)
  }
}

test "whatever happens around a make-up day, the weeks, counts, plans and loans match the model" (
  weekend: Weekend,
  afterward: [Step; 3],
) {
  set_time_limit(120s)
  Weekend { subject, follows, lost_hours, borrowers, upsets, .. } = weekend
  other = Subject((subject + 3) % 6)
  var played = new_term()
  for hour in 1..=3 {
    if weekend.is_cleared[hour - 1] { take_step(edit played, :place(other, 6, hour, true)) }
  }

  // It's Monday, so Saturday is five days ahead, and eight from where a Closing counts.
  take_step(edit played, :lose(Closing {
    subject: other,
    ahead: 8,
    is_two_days: false,
    hours: lost_hours,
  }))

  for counted in 0..6 { take_step(edit played, :count(counted, 2)) }
  for step in [
    Step.borrow(Borrowing { borrower: borrowers[0], ahead: 5, is_chained: true }),
    :make_up(0, follows, if weekend.is_whole_school { none } else { subject }),
    :borrow(Borrowing { borrower: borrowers[1], ahead: 5, is_chained: true }),
    :plan(subject, 5),
  ] {
    take_step(edit played, step)
  }

  for i, upset in upsets {
    if i == 2 { take_step(edit played, :sleep(5, weekend.arrival)) }
    take_step(edit played, weekend.step_for(upset))
  }

  for step in afterward { take_step(edit played, step) }
}

// Few of those terms remove lost days that let someone borrow. Here one class is away on Tuesday,
// the other's periods are borrowed, and the changes are aimed at that day once it's over.
type Hindsight =
  | call_off(Choice)
  | also_lose(Subject?, Hour)
  | move(Subject, Hour, is_cleared: Bool)
  | give_to_newcomer(Subject)
  | drop(Subject)

test "whatever happens after a trip, it's called off just if that gives nobody two classes" (
  away: Subject,
  borrowers: [Teacher; 3],
  afterward: [Hindsight; 5],
) {
  set_time_limit(120s)
  var played = new_term()
  newcomer = put_account(edit played.accounts, "kiran")
  played.db.names.put(newcomer, "kiran")
  played.teacher_ids.push(newcomer)
  for subject in 0..6 { take_step(edit played, :count(subject, 2)) }

  // A Closing counts from three days ago.
  take_step(edit played, :lose(Closing {
    subject: away,
    ahead: 4,
    is_two_days: false,
    hours: (1, 3),
  }))

  for teacher in borrowers {
    borrower = Subject(3 * (1 - class_of(away)) + teacher)
    take_step(edit played, :borrow(Borrowing { borrower, ahead: 1, is_chained: false }))
  }

  take_step(edit played, :sleep(2, 0))
  for change in afterward {
    take_step(edit played, match change {
      :call_off(choice) => :reopen(choice)
      :also_lose(subject, hour) =>
        :lose(Closing { subject, ahead: 2, is_two_days: false, hours: (hour, hour) })
      :move(subject, hour, is_cleared) => :place(subject, 2, hour, is_cleared)
      :give_to_newcomer(subject) => {
        principal.hand_over(edit played, subject, newcomer)
        :wait(0)
      }
      :drop(subject) => :replace(subject)
    })
  }

  take_step(edit played, :reopen(0))
}
