// What the principal does in a random term. Each step is taken on the app and on the model, and
// expects the app to allow it just if the model does.
import ../../share/lost_days { LostDays }
import ../../share/scope { Scope }
import ../calendar
import ../make_up_days
import ../slow_model { Closure, MakeUp, class_of, lessons_of_days }
import ../subjects
import ../term
import ../weekly { Cell }
import ./played_term {
  Class, Hour, Place, Term, Weekday, bells_of, class_ids, date_of, item_at, other_class,
  subject_row,
}

type DaysAgo = Int where 1 <= it <= 3
type DaysAhead = Int where 1 <= it <= 11
pub type Day = ago(DaysAgo) | today | ahead(DaysAhead)

// It's for the whole school unless it's `only` for one class.
pub data Closing { only: Class?, first_day: Day, is_two_days: Bool, hours: (Hour, Hour) }

fn scope_of(only: Class?) -> Scope {
  if only is some(class) { [class_ids[class]] } else { scope.whole_school }
}

pub fn lose(edit played: Term, closing: Closing) {
  first = match closing.first_day {
    :ago(days) => played.model.today - days
    :today => played.model.today
    :ahead(days) => played.model.today + days
  }

  last = if closing.is_two_days { first + 1 } else { first }
  (a, b) = closing.hours
  lost = LostDays {
    occasion: "Event",
    first_day: date_of(first),
    last_day: date_of(last),
    first_period: min(a, b),
    last_period: max(a, b),
    class_ids: scope_of(closing.only),
  }

  id: Text = "closure {played.changes}"
  expect played.sets_up(:add_lost_days(lost), (edit db, edit tx) => {
    calendar.lose_days(edit db, id, lost, tx.now)
  })

  lessons = (lessons_of_days(0, first, last) + lessons_of_days(1, first, last)).filter(lesson => {
    min(a, b) <= lesson.hour <= max(a, b) and (closing.only is none or closing.only == lesson.class)
  })

  played.model.closures.push(Closure { id, lessons })
}

pub fn reopen(edit played: Term, place: Place) {
  closure = item_at(played.model.closures, place) else return
  var reopened = copy played.model
  reopened.closures.retain(other => other.id != closure.id)
  is_allowed =
    reopened.past_clashes() == played.model.past_clashes() and not reopened.has_make_up_clash()
  expect is_allowed == played.sets_up(:remove_lost_days(closure.id), (edit db, edit tx) => {
    calendar.reopen_days(edit db, closure.id, tx.now)
  })

  if is_allowed { played.model = reopened }
}

// With no weeks ahead, it's the Saturday of this week, which runs from Monday.
pub fn saturday(played: Term, weeks_ahead: Int) -> Int {
  monday = played.model.today - (played.model.today - 1) % 7
  monday + 5 + 7 * weeks_ahead
}

pub fn make_up(edit played: Term, day: Int, follows: Int, only: Class?) {
  var added = copy played.model
  added.make_ups[day] = MakeUp {
    follows,
    classes: if only is some(class) { [class] } else { [0, 1] },
  }

  is_allowed = day > played.model.today
    and follows <= 5
    and not played.model.make_ups.has(day)
    and not added.has_make_up_clash()
  details = make_up_days.Details { date: date_of(day), follows, class_ids: scope_of(only) }

  expect is_allowed == played.sets_up(:add_make_up_day(details), (edit db, edit tx) => {
    make_up_days.add_day(edit db, details, tx.now)
  })

  if is_allowed { played.model = added }
}

pub fn remove_make_up(edit played: Term, place: Place) {
  day = item_at(played.model.make_ups.keys(), place) else return
  is_allowed = day > played.model.today
  expect is_allowed == played.sets_up(:remove_make_up_day(date_of(day)), (edit db, edit tx) => {
    make_up_days.remove_day(edit db, date_of(day), tx.now)
  })

  if is_allowed { _ = played.model.make_ups.swap_remove(day) }
}

pub fn assign(edit played: Term, class: Int, weekday: Weekday, period: Hour, subject: Int?) {
  other = played.model.weekly.get((weekday, period, other_class(class)))
  would_clash =
    (subject, other) is (some(a), some(b)) and played.model.teachers[a] == played.model.teachers[b]
  var changed = copy played.model
  changed.forget_lost_lessons(class)
  _ = changed.weekly.swap_remove((weekday, period, class))
  if subject is some(placed) { changed.weekly[(weekday, period, class)] = placed }

  is_allowed =
    period <= played.model.bells.size and not would_clash and not changed.has_make_up_clash()
  cell = Cell { class_id: class_ids[class], weekday, period, subject_id: none }
  id = subject.map(it => copy played.subject_ids[it])
  expect is_allowed == played.sets_up(:assign(cell, id), (edit db, edit tx) => {
    weekly.place(edit db, cell, id, tx.now)
  })

  if is_allowed { played.model = changed }
}

pub fn hand_over(edit played: Term, subject: Int, teacher_id: Str) {
  var changed = copy played.model
  changed.teachers[subject] = teacher_id
  would_clash = changed.has_make_up_clash()
    or played.model.weekly.any(((weekday, hour, class), owner) => {
      other = played.model.weekly.get((weekday, hour, other_class(class)))
      owner == subject and other.map(it => played.model.teachers[it]) == teacher_id
    })

  id = copy played.subject_ids[subject]
  expect would_clash != played.sets_up(:hand_over(id, teacher_id), (edit db, edit tx) => {
    subjects.save_over(edit db, id, subject_row(subject, teacher_id), tx.now)
  })

  if would_clash or played.model.teachers[subject] == teacher_id { return }
  played.model.teachers[subject] = teacher_id
  played.model.void_deals_of(subject)
}

// Removes a subject, and gives its teacher a new one that has no periods and no count.
pub fn replace_subject(edit played: Term, subject: Int) {
  (id, new_id) = (copy played.subject_ids[subject], Text("subject from {played.changes}"))
  expect played.sets_up(
    :remove_subject(id),
    (edit db, edit tx) => subjects.remove_with_periods(edit db, id, tx.now),
  )
  row = subject_row(subject, played.model.teachers[subject])
  expect played.saves("principal", (edit db, edit _tx) => db.subjects.insert(new_id, row))
  played.subject_ids[subject] = new_id

  played.model.forget_lost_lessons(class_of(subject))
  played.model.weekly.retain((_, owner) => owner != subject)
  _ = played.model.counts.swap_remove(subject)
  played.model.void_deals_of(subject)
}

// That edits only the accounts, but like any change it ends by looking for loans to cancel.
pub fn set_disabled(edit played: Term, teacher_id: Text, is_disabled: Bool) {
  played.model.disabled.retain(id => id != teacher_id)
  if is_disabled { played.model.disabled.push(teacher_id) }
  expect played.saves("principal", (edit _db, edit _tx) => {})
}

pub fn move_exam(edit played: Term, day: Int) {
  expect played.sets_up(:move_exam(date_of(day)), (edit db, edit tx) => {
    term.move_exam(edit db, date_of(day), tx.now)
  })

  played.model.set_exam(day)
}

pub fn set_bells(edit played: Term, first: Int, size: Int) {
  bells = List.filled_by(size, i => first + 60 * i)
  is_allowed = played.model.weekly.all(((_, hour, _), _) => hour <= size)
  expect is_allowed == played.saves("principal", (edit db, edit tx) => {
    term.change_bells(edit db, bells_of(bells), tx.now)
  })

  if not is_allowed { return }
  played.model.bells = bells
  played.model.ring_bells()
}
