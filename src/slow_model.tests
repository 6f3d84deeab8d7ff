// A slow model of a school with two classes, written from NOTES.md. It calls none of the app's
// code. Days are numbered from Monday 1 March, and subjects and classes from 0.
import ../share/loan_status { Obstacle }

pub const max_hours = 3

pub data Lesson { day: Int, hour: Int, class: Int }

// It doesn't say why a loan was cancelled, since several reasons may be true at once.
pub type Stage = asked | accepted | declined | withdrawn | given_back | cancelled

pub data Deal { id: Text, lesson: Lesson, lender: Int, borrower: Int, stage: Stage }

pub data Model {
  today: Int = 1,
  exam: Int,
  teachers: List<Text>,  // by subject
  weekly: Map<(Int, Int, Int), Int> = Map(),  // by weekday, hour and class
  lost: Set<Lesson> = Set(),
  needed: Map<Int, Int> = Map(),
  deals: List<Deal> = [],  // A deal moves to the end when it's accepted.
}

pub fn class_of(subject: Int) -> Int { subject / 3 }

// ## Who has which lesson

pub fn Model.is_to_come(self, lesson: Lesson) -> Bool { lesson.day > @today }

pub fn Model.owner(self, lesson: Lesson) -> Int? {
  @weekly.get(((lesson.day - 1) % 7 + 1, lesson.hour, lesson.class))
}

fn Model.borrower(self, lesson: Lesson) -> Int? {
  @deals.first_where(deal => deal.stage is :accepted and deal.lesson == lesson)?.borrower
}

fn Model.subject_in(self, lesson: Lesson) -> Int? {
  owner = try @owner(lesson)
  if @lost.has(lesson) { none } else { @borrower(lesson) else owner }
}

pub fn Model.teacher_in(self, lesson: Lesson) -> Text? { @teachers[try @subject_in(lesson)] }

pub fn Model.has_other_class(self, subject: Int, lesson: Lesson) -> Bool {
  @teacher_in(Lesson { ..lesson, class: 1 - lesson.class }) == @teachers[subject]
}

pub fn lessons_of_days(class: Int, first: Int, last: Int) -> List<Lesson> {
  var lessons = List<Lesson>()
  for day in first..=last {
    for hour in 1..=max_hours { lessons.push(Lesson { day, hour, class }) }
  }

  lessons
}

// A subject's lessons that are still to come, before the day `end`.
pub fn Model.coming(self, subject: Int, end: Int) -> List<Lesson> {
  lessons_of_days(class_of(subject), @today, end - 1)
    .filter(lesson => @is_to_come(lesson) and @subject_in(lesson) == subject)
}

// ## Counts

pub fn Model.spare(self, subject: Int) -> Int? {
  @coming(subject, @exam).size - (try @needed.get(subject))
}

// Each lesson comes off its subject's count as it's held.
pub fn Model.sleep(edit self, nights: Int) {
  for subject in @needed.keys() {
    held = @coming(subject, @today + nights + 1).size
    @needed[subject] = max(0, (@needed.get(subject) else 0) - held)
  }

  @today += nights
}

// ## Loans

// All that stops this deal from being accepted now.
pub fn Model.obstacles(self, deal: Deal) -> List<Obstacle> {
  var found = @lapses(deal)
  if @borrower(deal.lesson) is not none { found.push(:already_lent) }
  if @has_other_class(deal.borrower, deal.lesson) { found.push(:borrower_busy) }
  match @spare(deal.lender) {
    none => found.push(:lender_not_counted)
    some(spare) => if spare < 1 { found.push(:lender_cannot_spare) }
  }

  found
}

fn Model.lapses(self, deal: Deal) -> List<Obstacle> {
  var found = List<Obstacle>()
  if not @is_to_come(deal.lesson) { found.push(:begun) }
  if deal.lesson.day >= @exam { found.push(:exam_time) }
  if @lost.has(deal.lesson) { found.push(:period_lost) }
  if @owner(deal.lesson) != deal.lender { found.push(:timetable_changed) }
  found
}

// The positions of the deals at this stage whose lessons are still to come.
pub fn Model.deals_at(self, stage: Stage) -> List<Int> {
  List.filled_by(@deals.size, i => i)
    .filter(i => @deals[i].stage == stage and @is_to_come(@deals[i].lesson))
}

fn Model.first_clash(self) -> Int? {
  @deals_at(:accepted).first_where(i => @has_other_class(@deals[i].borrower, @deals[i].lesson))
}

fn Model.last_from_late_lender(self) -> Int? {
  @deals_at(:accepted).last_where(i => (@spare(@deals[i].lender) else -1) < 0)
}

// Cancels what a change has made impossible, one deal at a time.
pub fn Model.settle(edit self) {
  accepted = @deals_at(:accepted)
  for i in accepted {
    if not @lapses(@deals[i]).is_empty() { @deals[i].stage = :cancelled }
  }

  while @first_clash() is not none or @last_from_late_lender() is not none {
    while @first_clash() is some(i) { @deals[i].stage = :cancelled }
    while @last_from_late_lender() is some(i) { @deals[i].stage = :cancelled }
  }

  while accepted.first_where(i => @obstacles(@deals[i]).is_empty()) is some(spared) {
    @deals[spared].stage = :accepted
  }

  for i in @deals_at(:asked) {
    if @obstacles(@deals[i]).any(it => it is not :lender_not_counted | :lender_cannot_spare) {
      @deals[i].stage = :cancelled
    }
  }
}
