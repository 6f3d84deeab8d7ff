// Plays random terms on the app and on a slow model, and compares the two after every change. The
// model works out for itself which calls are allowed, and which loans are cancelled.
import calls { Edit }
import time { Date }
import server/backend { Tx }
import server/saved_state
import ../share/loan_status { Status }
import ../share/lost_days { LostDays }
import ../share/outlook { Finish, Outlook, PeriodCount }
import ../share/school_time { Slot, days_after, march }
import ./calendar
import ./lending
import ./loans { Wish }
import ./progress
import ./projection
import ./roles { Role }
import ./rows
import ./schedule
import ./school { monday_afternoon }
import ./slow_model { Deal, Lesson, Model, Stage, class_of, lessons_of_days }
import ./state { State }
import ./term
import ./weekly { Cell }

const class_ids: [Str] = ["9A", "9B"]
const teacher_ids: [Str] = ["meera", "ravi", "anjali"]

type Subject = Int where 0 <= it < 6
type Ahead = Int where 0 <= it <= 14
type Hour = Int where 1 <= it <= slow_model.max_hours
type Spare = Int where -1 <= it <= 2
type Weekday = Int where 1 <= it <= 6
type Choice = Int where 0 <= it < 12

// A subject stands for its class where a step needs one. A count is given as how many it leaves
// spare, so that lenders are often close to their limit.
type Step =
  | borrow(Borrowing)
  | ask(borrower: Subject, Ahead)
  | accept(Choice)
  | count(Subject, Spare)
  | lose(Subject, Ahead, from: Hour)
  | place(Subject, Weekday, Hour)
  | move_exam(Ahead)
  | sleep(nights: Weekday)

// With `is_chained`, the lender then tries to borrow the other class in the period that they lent.
data Borrowing { borrower: Subject, ahead: Ahead, is_chained: Bool }

type Term { db: State, model: Model, subject_ids: List<Text>, changes: Int = 0 }

// Three teachers each take both classes. Those have two or three periods a day, so most periods
// have one teacher free.
fn new_term() -> Term {
  var db = State { exam: date_of(17) }, model = Model { exam: 17, teachers: [] }
  subject_ids = List.filled_by(6, subject => Text("subject {subject}"))
  for name in teacher_ids { db.names.put(name, name) }
  for name in class_ids { db.classes.put(name, name) }
  for subject, id in subject_ids {
    (class_id, teacher_id) = (class_ids[class_of(subject)], teacher_ids[subject % 3])
    db.subjects.put(id, rows.Subject { class_id, name: id, teacher_id, color: 0 })
    model.teachers.push(teacher_id)
  }

  for class in 0..2 {
    for Lesson { day, hour, .. } in lessons_of_days(class, 1, 6) {
      if hour == 3 and day % 2 == class { continue }
      subject = 3 * class + (day + hour + class * (1 + day % 2)) % 3
      db.timetable.put((day, hour, class_ids[class]), subject_ids[subject])
      model.weekly[(day, hour, class)] = subject
    }
  }

  Term { db, model, subject_ids }
}

fn date_of(day: Int) -> Date { days_after(march(1), day - 1) }
fn slot_of(lesson: Lesson) -> Slot { Slot { date: date_of(lesson.day), period: lesson.hour } }

// No two changes are made in the same millisecond, so it's clear which was accepted last.
fn Term.now(self) -> Moment { monday_afternoon + 24h * (@model.today - 1) + 1ms * @changes }

// Makes a change as the store does, and returns whether it was saved.
fn Term.saves<E>(edit self, user_id: Str, change: fn(edit State, edit Tx) fails E) -> Bool {
  @changes += 1
  role = if user_id == "principal" { Role.principal } else { Role.teacher }
  var after = copy @db, tx = saved_state.fake_tx(user_id, @now(), role.rank())
  change(edit after, edit tx) catch _ { return false }
  lending.cancel_impossible_loans(edit after, tx.now)
  saved_state.run_rules(@db, after, edit tx)
  expect tx.broken_rule is none
  @db = after
  true
}

// ## Loans

// Returns whether a request was made.
fn Term.ask(edit self, borrower: Int, lesson: Lesson) -> Bool {
  lender = @model.owner(lesson) else return false
  var deal = Deal { id: "", lesson, lender, borrower, stage: :asked }
  teacher_id = copy @model.teachers[borrower]
  is_repeat = @model.deals.any(other => {
    other.lesson == lesson
      and other.stage is :asked
      and @model.teachers[other.borrower] == teacher_id
  })

  is_allowed =
    @model.teachers[lender] != teacher_id and not is_repeat and @model.obstacles(deal).is_empty()
  wish = Wish {
    borrower_id: @subject_ids[borrower],
    lender_id: @subject_ids[lender],
    slot: slot_of(lesson),
  }

  expect is_allowed == @saves(teacher_id, (edit db, edit tx) => {
    deal.id = loans.ask(backend.fake_user(teacher_id), edit db, edit tx, wish, none)
  })

  if is_allowed { @model.deals.push(deal) }
  is_allowed
}

// Tries each of the class's periods from that day on, until one can be asked for.
fn Term.ask_from(edit self, borrower: Int, ahead: Int) -> Bool {
  for lesson in lessons_of_days(class_of(borrower), @model.today + ahead, @model.exam) {
    if @ask(borrower, lesson) { return true }
  }

  false
}

fn Term.accept(edit self, position: Int) {
  deal = copy @model.deals[position]
  is_allowed = deal.stage is :asked and @model.obstacles(deal).is_empty()
  expect is_allowed == @saves(copy @model.teachers[deal.lender], (edit db, edit tx) => {
    loans.accept(edit db, edit tx, deal.id)
  })

  if not is_allowed { return }
  _ = @model.deals.remove(position)
  @model.deals.push(Deal { ..deal, stage: :accepted })
  @settle()
}

fn Term.borrow(edit self, borrowing: Borrowing) {
  if not @ask_from(borrowing.borrower, borrowing.ahead) { return }
  Deal { lesson, lender, .. } = copy @model.deals[@model.deals.size - 1]
  @accept(@model.deals.size - 1)
  if borrowing.is_chained and @ask((lender + 3) % 6, Lesson { ..lesson, class: 1 - lesson.class }) {
    @accept(@model.deals.size - 1)
  }
}

// ## Counts, and the principal's changes

fn Term.count(edit self, subject: Int, spare: Int) {
  needed = max(0, @model.coming(subject, @model.exam).size - spare)
  (teacher_id, id) = (copy @model.teachers[subject], copy @subject_ids[subject])
  typed = Edit.of(@model.needed.get(subject).map(it => PeriodCount(it)), some(PeriodCount(needed)))
  expect @saves(teacher_id, (edit db, edit tx) => {
    _ = progress.set_count(backend.fake_user(teacher_id), edit db, edit tx, id, typed)
  })

  @model.needed[subject] = needed
}

fn Term.lose(edit self, class: Int, day: Int, first_period: Hour) {
  lost = LostDays {
    occasion: "Event",
    first_day: date_of(day),
    last_day: date_of(day),
    first_period,
    class_ids: [class_ids[class]],
  }

  expect @saves("principal", (edit db, edit tx) => {
    calendar.lose_days(edit db, tx.new_id(), lost, tx.now)
  })

  for lesson in lessons_of_days(class, day, day) {
    if lesson.hour >= first_period { @model.lost.add(lesson) }
  }
}

fn Term.place(edit self, subject: Int, weekday: Weekday, period: Hour) {
  (class, id) = (class_of(subject), copy @subject_ids[subject])
  other = @model.weekly.get((weekday, period, 1 - class))
  is_allowed = other.map(it => @model.teachers[it]) != @model.teachers[subject]
  cell = Cell { class_id: class_ids[class], weekday, period, subject_id: none }
  expect is_allowed
    == @saves("principal", (edit db, edit tx) => { weekly.place(edit db, cell, id, tx.now) })

  if is_allowed { @model.weekly[(weekday, period, class)] = subject }
}

fn Term.move_exam(edit self, day: Int) {
  expect @saves("principal", (edit db, edit tx) => term.move_exam(edit db, date_of(day), tx.now))
  @model.exam = day
}

fn Term.take_step(edit self, step: Step) {
  match step {
    :borrow(borrowing) => @borrow(borrowing)
    :ask(borrower, ahead) => _ = @ask_from(borrower, ahead)
    :accept(choice) => {
      waiting = @model.deals_at(:asked)
      if not waiting.is_empty() { @accept(waiting[choice % waiting.size]) }
    }
    :count(subject, spare) => @count(subject, spare)
    :lose(subject, ahead, from) => @lose(class_of(subject), @model.today + ahead + 1, from)
    :place(subject, weekday, period) => @place(subject, weekday, period)
    :move_exam(ahead) => @move_exam(@model.today + ahead + 8)
    :sleep(nights) => if @model.today + nights < @model.exam { @model.sleep(nights) }
  }

  @settle()
  @check_for_harm()
  @compare_figures()
}

// ## Comparing the two

table stage_of(status: Status) -> Stage {
  :asked        => :asked
  :accepted     => :accepted
  :declined     => :declined
  :withdrawn    => :withdrawn
  :given_back   => :given_back
  :cancelled(_) => :cancelled
}

// The app has to have cancelled just what the model does, each for a reason that's true.
fn Term.settle(edit self) {
  was_open = @model.deals_at(:asked) + @model.deals_at(:accepted)
  @model.settle()
  expect @db.loans.size() == @model.deals.size
  for position, deal in @model.deals {
    status = @db.loans.get(deal.id)?.status else panic("the loan is gone")
    expect stage_of(status) == deal.stage
    if status is :cancelled(reason) and was_open.has(position) {
      expect @model.obstacles(deal).has(reason)
    }
  }
}

// These hold whatever the order of cancelling should be.
fn Term.check_for_harm(self) {
  lent = @model.deals_at(:accepted).map(position => @model.deals[position])
  for deal in lent {
    expect @model.spare(deal.lender) is some(spare) and spare >= 0
    expect lent.count(other => other.lesson == deal.lesson) == 1
  }

  for lesson in lessons_of_days(0, @model.today, @model.exam - 1) {
    if @model.is_to_come(lesson) and @model.teacher_in(lesson) is some(teacher_id) {
      expect @model.teacher_in(Lesson { ..lesson, class: 1 }) != teacher_id
    }
  }
}

fn Term.compare_figures(self) {
  for subject, id in @subject_ids {
    expect projection.outlook(@db, id, @now()) == outlook_in(@model, subject)
  }

  for class, class_id in class_ids {
    for lesson in lessons_of_days(class, @model.today, @model.exam - 1) {
      if not @model.is_to_come(lesson) { continue }
      expect schedule.teacher_of(@db, class_id, slot_of(lesson)) == @model.teacher_in(lesson)
    }
  }
}

fn outlook_in(model: Model, subject: Int) -> Outlook? {
  needed = try model.needed.get(subject)
  available = model.coming(subject, model.exam).size
  if needed == 0 { return Outlook { needed, available, finish: :done } }
  end = if needed <= available { model.exam } else { model.exam + 365 }
  finish: Finish = match model.coming(subject, end).get(needed - 1) {
    some(last) => :on(date_of(last.day))
    none => :not_in_sight
  }

  Outlook { needed, available, finish }
}

// It begins with many loans, and then leaves their lenders with little or nothing to spare.
test "whatever happens in a term, every figure, answer and cancellation matches the model" (
  opening: [Borrowing; 10],
  tight: [Bool; 5],
  steps: [Step; 30],
) {
  set_time_limit(120s)
  var played = new_term()
  for subject in 0..5 { played.take_step(:count(subject, 2)) }
  for borrowing in opening { played.take_step(:borrow(borrowing)) }
  for subject in 0..5 {
    played.take_step(:count(subject, if tight[subject] { 0 } else { 1 }))
  }

  for step in steps { played.take_step(step) }
}
