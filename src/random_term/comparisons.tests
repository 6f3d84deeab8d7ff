// Compares the app with the slow model.
import time { Date }
import server/backend
import ../../share/loan_status { Status }
import ../../share/outlook { Finish, Outlook }
import ../loan_lists
import ../projection
import ../schedule
import ../slow_model { Lesson, Model, Stage, class_of, lessons_of_days }
import ../weeks
import ./played_term { Term, class_ids, date_of, slot_of }

// This is done after every step.
pub fn compare_all(edit played: Term) {
  settle(edit played)
  check_for_harm(played)
  compare_figures(played)
  compare_lists(played)
  for teacher_id in played.teacher_ids + [played.newcomer_id] {
    for monday in 1..=played.model.today by 7 { compare_week(played, teacher_id, monday) }
  }
}

table stage_of(status: Status) -> Stage {
  :asked        => :asked
  :accepted     => :accepted
  :declined     => :declined
  :withdrawn    => :withdrawn
  :given_back   => :given_back
  :cancelled(_) => :cancelled
}

// The app has to have cancelled just what the model does, each for a reason that's true. Whatever
// the change was, its warning has to have counted just the accepted ones.
pub fn settle(edit played: Term) {
  lent = played.model.deals_at(:accepted)
  was_open = played.model.deals_at(:asked) + lent
  played.model.settle()
  expect replace(edit played.warned, 0) == lent.size - played.model.deals_at(:accepted).size
  expect played.db.loans.size() == played.model.deals.size
  for position, deal in played.model.deals {
    status = played.db.loans.get(deal.id)?.status else panic("the loan is gone")
    expect stage_of(status) == deal.stage
    if status is :cancelled(reason) and was_open.has(position) {
      expect played.model.obstacles(deal).has(reason)
    }
  }
}

// These hold whatever the order of cancelling should be.
fn check_for_harm(played: Term) {
  lent = played.model.deals_at(:accepted).map(position => played.model.deals[position])
  for deal in lent {
    expect played.model.spare(deal.lender) is some(spare) and spare >= 0
    expect lent.count(other => other.lesson == deal.lesson) == 1
  }

  for lesson in lessons_of_days(0, played.model.today, played.model.exam - 1) {
    if played.model.is_to_come(lesson) and played.model.teacher_in(lesson) is some(teacher_id) {
      expect played.model.teacher_in(Lesson { ..lesson, class: 1 }) != teacher_id
    }
  }
}

fn compare_figures(played: Term) {
  for subject, id in played.subject_ids {
    expect projection.outlook(played.db, id, played.now()) == outlook_in(played.model, subject)
  }

  for class, class_id in class_ids {
    for lesson in lessons_of_days(class, 1, played.model.exam - 1) {
      expect schedule.teacher_of(played.db, class_id, slot_of(lesson))
        == played.model.teacher_in(lesson)
    }
  }
}

// The lists have a loan as agreed or held just if its borrower has, or had, the lesson.
fn compare_lists(played: Term) {
  var given = List<(Date, Int, Text)>()
  for deal in played.model.deals {
    loan = played.db.loans.get(deal.id) else panic("the loan is gone")
    stage = loan_lists.stage_of(played.db, loan, played.now())
    is_given = deal.stage is :accepted and not played.model.is_lost(deal.lesson)
    expect (stage is :agreed) == (is_given and played.model.is_to_come(deal.lesson))
    expect (stage is :held) == (is_given and not played.model.is_to_come(deal.lesson))
    expect (stage is :lost) == (deal.stage is :accepted and not is_given)
    if is_given {
      given.push((loan.slot.date, loan.slot.period, loan.class_id))
    }
  }

  lines = loan_lists.register(backend.fake_user("principal"), played.db, played.now())
  expect lines.map(it => (it.date, it.period, copy it.class_name)).sorted() == given.sorted()
}

// In a period that has begun, a teacher who borrowed a class is shown that one alone.
fn compare_week(played: Term, teacher_id: Str, monday: Int) {
  week = weeks.mine(backend.fake_user(teacher_id), played.db, played.now(), date_of(monday))
  own = List.filled_by(6, subject => subject).filter(it => played.model.teachers[it] == teacher_id)
  expect week.saturday_follows
    == own.filter_map(it => played.model.followed(monday + 5, class_of(it))).first()
  for at in lessons_of_days(0, monday, monday + 5) {
    shown = week.lessons.filter(it => it.slot == slot_of(at))
    taught = shown.filter(it => it.subject.teacher_id == teacher_id)
    var expected = played.model.borrowed_classes(teacher_id, at)
    if expected.is_empty() or played.model.is_to_come(at) {
      expected.extend(played.model.weekly_classes(teacher_id, at))
    } else {
      expect shown.size == 1
    }

    expect taught.map(it => copy it.subject.class_id).sorted()
      == expected.map(class => Text(class_ids[class])).sorted()
  }
}

pub fn outlook_in(model: Model, subject: Int) -> Outlook? {
  needed = try model.needed(subject)
  available = model.coming(subject, model.exam).size
  if needed == 0 { return Outlook { needed, available, finish: :done } }
  end = if needed <= available {
    model.exam
  } else {
    max(model.exam, model.first_day_to_come()) + 365
  }

  finish: Finish = match model.coming(subject, end).get(needed - 1) {
    some(last) => :on(date_of(last.day))
    none => :not_in_sight
  }

  Outlook { needed, available, finish }
}
