// The steps that a random term is made of.
import ../slow_model { class_of }
import ./comparisons
import ./played_term {
  Ahead, Choice, HalfHours, Hour, Saturday, Short, Spare, Subject, Teacher, Term, Weekday,
}
import ./principal { Closing }
import ./teachers { Action, Borrowing, Ticks }

// A subject stands for its class where a step needs one. A count is given as how many it leaves
// spare, so that lenders are often close to their limit.
pub type Step =
  | borrow(Borrowing)
  | ask(borrower: Subject, Ahead)
  | act(Action, Choice)
  | plan(Subject, Short)
  | send(Ticks)
  | answer(Choice, Ticks)
  | withdraw_bundle(Choice)
  | count(Subject, Spare)
  | lose(Closing)
  | reopen(Choice)
  | make_up(Saturday, follows: Weekday, only: Subject?)
  | remove_make_up(Choice)
  | place(Subject, Weekday, Hour, is_cleared: Bool)
  | hand_over(Subject, Teacher)
  | replace(Subject)
  | set_disabled(Teacher, is_disabled: Bool)
  | move_exam(Ahead)
  | set_bells(after_eight: HalfHours, has_fourth: Bool)
  | wait(HalfHours)
  | sleep(nights: Weekday, until_after_eight: HalfHours)

pub fn take_step(edit played: Term, step: Step) {
  match step {
    :borrow(borrowing) => teachers.borrow(edit played, borrowing)
    :ask(borrower, ahead) => _ = teachers.ask_from(edit played, borrower, ahead)
    :act(action, choice) => teachers.act_on_one(edit played, action, choice)
    :plan(subject, short) => teachers.plan(edit played, subject, short)
    :send(ticks) => _ = teachers.send(edit played, ticks)
    :answer(choice, ticks) => if teachers.some_bundle(played, choice) is some(id) {
      _ = teachers.answer(edit played, id, ticks)
    }
    :withdraw_bundle(choice) => if teachers.some_bundle(played, choice) is some(id) {
      teachers.withdraw_bundle(edit played, id)
    }
    :count(subject, spare) => teachers.count(edit played, subject, spare)
    :lose(closing) => principal.lose(edit played, closing)
    :reopen(choice) => principal.reopen(edit played, choice)
    :make_up(saturday, follows, only) => {
      principal.make_up(
        edit played,
        principal.saturday(played, saturday),
        follows,
        only.map(subject => class_of(subject)),
      )
    }
    :remove_make_up(choice) => principal.remove_make_up(edit played, choice)
    :place(subject, weekday, period, is_cleared) => {
      principal.place(
        edit played,
        class_of(subject),
        weekday,
        period,
        if is_cleared { none } else { subject },
      )
    }
    :hand_over(subject, teacher) =>
      principal.hand_over(edit played, subject, copy played.teacher_ids[teacher])
    :replace(subject) => principal.replace_subject(edit played, subject)
    :set_disabled(teacher, is_disabled) =>
      principal.set_disabled(edit played, copy played.teacher_ids[teacher], is_disabled)
    :move_exam(ahead) => principal.move_exam(edit played, played.model.today + ahead + 8)
    :set_bells(start, has_fourth) =>
      principal.set_bells(edit played, 480 + 30 * start, if has_fourth { 4 } else { 3 })
    :wait(half_hours) => played.model.pass_time(30 * half_hours)
    :sleep(nights, until) =>
      played.model.pass_time(nights * 24 * 60 + 480 + 30 * until - played.model.clock)
  }

  comparisons.compare_all(edit played)
}
