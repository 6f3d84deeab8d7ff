// The steps that a random term is made of.
import ../slow_model { class_of }
import ./comparisons
import ./played_term { Ahead, Class, Hour, Place, Subject, Teacher, Term, Weekday }
import ./principal { Closing }
import ./teachers { Action, Borrowing }

pub type Short = Int where 1 <= it <= 5
pub type HalfHours = Int where 0 <= it <= 8
pub type DaysToExam = Int where 8 <= it <= 22
type Spare = Int where -1 <= it <= 2
type Saturday = Int where 0 <= it <= 2  // in weeks from this one
type Nights = Int where 1 <= it <= 6

pub type Step =
  | borrow(Borrowing)
  | ask(borrower: Subject, Ahead)
  | act(Action, deal: Place)
  | plan(Subject, Short)
  | send(unticked: [Place; 2])
  | answer(bundle: Place, unticked: [Place; 2])
  | withdraw_bundle(Place)
  | count(Subject, Spare)
  | lose(Closing)
  | reopen(closure: Place)
  | make_up(Saturday, follows: Weekday, only: Class?)
  | remove_make_up(Place)
  | assign(Subject, Weekday, Hour, is_cleared: Bool)  // It may clear its class's period instead.
  | hand_over(Subject, Teacher)
  | hand_to_newcomer(Subject)
  | replace(Subject)
  | set_disabled(Teacher, is_disabled: Bool)
  | move_exam(DaysToExam)
  | set_bells(after_eight: HalfHours, has_fourth: Bool)
  | wait(HalfHours)
  | sleep(Nights, until_after_eight: HalfHours)

// Takes a step on both the app and the model, and then compares them.
pub fn take_step(edit played: Term, step: Step) {
  match step {
    :borrow(borrowing) => teachers.borrow(edit played, borrowing)
    :ask(borrower, ahead) => _ = teachers.ask_from(edit played, borrower, ahead)
    :act(action, place) => teachers.act_on_one(edit played, action, place)
    :plan(subject, short) => teachers.plan(edit played, subject, short)
    :send(unticked) => _ = teachers.send(edit played, unticked: unticked)
    :answer(place, unticked) => if teachers.some_bundle(played, place) is some(id) {
      _ = teachers.answer(edit played, id, unticked: unticked)
    }
    :withdraw_bundle(place) => if teachers.some_bundle(played, place) is some(id) {
      teachers.withdraw_bundle(edit played, id)
    }
    :count(subject, spare) => teachers.count(edit played, subject, spare)
    :lose(closing) => principal.lose(edit played, closing)
    :reopen(place) => principal.reopen(edit played, place)
    :make_up(saturday, follows, only) =>
      principal.make_up(edit played, principal.saturday(played, saturday), follows, only)
    :remove_make_up(place) => principal.remove_make_up(edit played, place)
    :assign(subject, weekday, hour, is_cleared) => {
      placed: Int? = if is_cleared { none } else { subject }
      principal.assign(edit played, class_of(subject), weekday, hour, placed)
    }
    :hand_over(subject, teacher) =>
      principal.hand_over(edit played, subject, copy played.teacher_ids[teacher])
    :hand_to_newcomer(subject) => principal.hand_over(edit played, subject, copy played.newcomer_id)
    :replace(subject) => principal.replace_subject(edit played, subject)
    :set_disabled(teacher, is_disabled) =>
      principal.set_disabled(edit played, copy played.teacher_ids[teacher], is_disabled)
    :move_exam(days) => principal.move_exam(edit played, played.model.today + days)
    :set_bells(first, has_fourth) =>
      principal.set_bells(edit played, after_eight(first), if has_fourth { 4 } else { 3 })
    :wait(half_hours) => played.model.pass_time(30 * half_hours)
    :sleep(nights, until) =>
      played.model.pass_time(nights * 24 * 60 + after_eight(until) - played.model.clock)
  }

  comparisons.compare_all(edit played)
}

// Gives a time of day, in minutes since midnight.
fn after_eight(half_hours: HalfHours) -> Int { 8 * 60 + 30 * half_hours }
