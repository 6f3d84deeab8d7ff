// Plays random terms at the small school, beside a slow model that shares no code with the app's.
// The model numbers days from Monday 1 March, and takes each lesson off its count as it's held.
import time { Date }
import server/saved_state
import ../share/lost_days { LostDays }
import ../share/outlook { Finish, Outlook }
import ../share/school_time { Slot, days_after, march }
import ./calendar
import ./lending
import ./loans
import ./progress
import ./projection
import ./school { loan, monday_afternoon, small_state }
import ./state { State }
import ./term
import ./weekly { Cell }

const subject_ids: [Str] = ["9A Maths", "9A History", "9A Science", "9B Maths", "9B Science"]
const teacher_ids: [Str] = ["meera", "ravi", "anjali", "meera", "anjali"]

type Subject = Int where 0 <= it < 5
type Ahead = Int where 1 <= it <= 14
type Hour = Int where 1 <= it <= 3
type Spare = Int where -1 <= it <= 2
type Weekday = Int where 1 <= it <= 6

// A subject stands for its class where a step needs one. A count is given as how many it leaves
// spare, so that lenders are often close to their limit.
type Step =
  | borrow(borrower: Subject, first_choice: Ahead)
  | count(Subject, Spare)
  | lose(Subject, Ahead, from: Hour)
  | place(Subject, Weekday, Hour)
  | move_exam(Ahead)
  | sleep(nights: Weekday)

fn class_of(subject: Int) -> Text { subject_ids[subject].cut(' ').0 }
fn date_of(day: Int) -> Date { days_after(march(1), day - 1) }

type Model {
  today: Int = 1,
  exam: Int = 29,
  weekly: Map<(Int, Int, Text), Int> = Map(),  // by weekday, period and class
  lost: Set<(Int, Int, Text)> = Set(),         // by day, period and class
  lent_to: Map<(Int, Int, Text), Int> = Map(),
  needed: Map<Int, Int> = Map(),
}

fn Model.now(self) -> Moment { monday_afternoon + 24h * (@today - 1) }

fn Model.owner(self, day: Int, hour: Int, class: Str) -> Int? {
  if @lost.has((day, hour, class)) { none } else { @weekly.get(((day - 1) % 7 + 1, hour, class)) }
}

fn Model.taught(self, day: Int, hour: Int, class: Str) -> Int? {
  owner = try @owner(day, hour, class)
  @lent_to.get((day, hour, class)) else owner
}

// The day of each of a subject's lessons, after today and before `end`.
fn Model.lessons(self, subject: Int, end: Int) -> List<Int> {
  var days = List<Int>()
  for day in @today + 1..end {
    for hour in 1..=3 {
      if @taught(day, hour, class_of(subject)) == subject { days.push(day) }
    }
  }

  days
}

fn Model.spare(self, subject: Int) -> Int? {
  @lessons(subject, @exam).size - (try @needed.get(subject))
}

fn Model.finish(self, subject: Int, needed: Int) -> Finish {
  if needed == 0 { return :done }
  end = if needed <= @lessons(subject, @exam).size { @exam } else { @exam + 365 }
  day = @lessons(subject, end).get(needed - 1) else return :not_in_sight
  :on(date_of(day))
}

fn Model.classes_of(self, teacher: Str, day: Int, hour: Int) -> Int {
  ["9A", "9B"].count(class => @taught(day, hour, class) is some(it) and teacher_ids[it] == teacher)
}

// Tries each period from `first_choice` on, until one can be borrowed.
fn borrow(edit db: State, model: Model, borrower: Int, first_choice: Int) {
  class = class_of(borrower)
  for day in first_choice..=model.exam {
    for hour in 1..=3 {
      lender = model.owner(day, hour, class) else continue
      if teacher_ids[lender] == teacher_ids[borrower] { continue }
      is_possible = day < model.exam
        and not model.lent_to.has((day, hour, class))
        and model.classes_of(teacher_ids[borrower], day, hour) == 0
        and (model.spare(lender) else 0) >= 1

      id: Text = "{db.loans.size()}"
      slot = Slot { date: date_of(day), period: hour }
      db.loans.put(id, loan(db, subject_ids[lender], subject_ids[borrower], slot))
      var tx = saved_state.fake_tx(teacher_ids[lender], model.now(), 0)
      expect (loans.accept(edit db, edit tx, id) fails _) != is_possible
      if is_possible {
        expect lending.obstacle(db, db.loans.get(id) else panic("it's saved"), model.now()) is none
        return
      }

      db.loans.remove(id)
    }
  }
}

fn take_step(edit db: State, edit model: Model, step: Step) {
  match step {
    :borrow(borrower, ahead) => borrow(edit db, model, borrower, model.today + ahead)
    :count(subject, spare) => {
      needed = max(0, model.lessons(subject, model.exam).size - spare)
      progress.save_count(edit db, subject_ids[subject], needed, model.now())
      model.needed[subject] = needed
    }
    :lose(subject, ahead, first_period) => {
      (day, class) = (model.today + ahead, class_of(subject))
      lost = LostDays {
        occasion: "Event",
        first_day: date_of(day),
        last_day: date_of(day),
        first_period,
        class_ids: [class],
      }

      calendar.lose_days(edit db, "{db.lost_days.size()}", lost, model.now())
      for hour in first_period..=3 { model.lost.add((day, hour, class)) }
    }
    :place(subject, weekday, period) => {
      class_id = class_of(subject)
      other = model.weekly.get((weekday, period, if class_id == "9A" { "9B" } else { "9A" }))
      if other is some(it) and teacher_ids[it] == teacher_ids[subject] { return }
      cell = Cell { class_id, weekday, period, subject_id: none }
      weekly.place(edit db, cell, Text(subject_ids[subject]), model.now())
      model.weekly[(weekday, period, class_id)] = subject
    }
    :move_exam(ahead) => {
      model.exam = model.today + ahead + 10
      term.move_exam(edit db, date_of(model.exam), model.now())
    }
    :sleep(nights) => {
      if model.today + nights >= model.exam { return }
      for subject in model.needed.keys() {
        held = model.lessons(subject, model.today + nights + 1).size
        model.needed[subject] = max(0, (model.needed.get(subject) else 0) - held)
      }

      model.today += nights
    }
  }
}

fn position_of(subject_id: Str) -> Int {
  subject_ids.find(subject_id) else panic("no such subject")
}

// The model goes by the app for which loans are left, and then looks for the harm in them.
fn check(db: State, edit model: Model) {
  model.lent_to.clear()
  var lenders = List<Int>()
  for saved in db.loans.all().values().filter(it => it.status == :accepted) {
    key = (time.days_between(march(1), saved.slot.date) + 1, Int(saved.slot.period), saved.class_id)
    expect not model.lent_to.has(key)
    model.lent_to[key] = position_of(saved.borrower.subject_id)
    if key.0 > model.today { lenders.push(position_of(saved.lender.subject_id)) }
  }

  for lender in lenders { expect model.spare(lender) is some(spare) and spare >= 0 }
  for day in model.today + 1..model.exam {
    for hour in 1..=3 {
      expect teacher_ids.all(teacher => model.classes_of(teacher, day, hour) <= 1)
    }
  }

  for subject, needed in model.needed {
    available = model.lessons(subject, model.exam).size
    expect projection.outlook(db, subject_ids[subject], model.now())
      == Outlook { needed, available, finish: model.finish(subject, needed) }
  }
}

test "whatever happens in a term, every figure and every answer matches the model" (
  steps: [Step; 30],
) {
  set_time_limit(120s)
  var db = small_state(), model = Model {}
  for (key, id) in db.timetable.all().to_list() {
    model.weekly[(key.0, Int(key.1), key.2)] = position_of(id)
  }

  for subject in 0..4 { take_step(edit db, edit model, :count(subject, 2)) }

  for step in steps {
    take_step(edit db, edit model, step)
    lending.cancel_impossible_loans(edit db, model.now())
    check(db, edit model)
  }
}
