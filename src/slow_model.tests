// A slow model of a school with two classes, written from NOTES.md. It calls none of the app's
// code. Days are numbered from Monday 1 March, and subjects and classes from 0.
import ../share/loan_status { Obstacle }

pub const max_hours = 4

pub data Lesson { day: Int, hour: Int, class: Int }

// It doesn't say why a loan was cancelled, since several reasons may be true at once.
pub type Stage = asked | accepted | declined | withdrawn | given_back | cancelled

// A deal is void once either of its subjects has been removed or handed over.
pub data Deal {
  id: Text,
  lesson: Lesson,
  lender: Int,
  borrower: Int,
  asked_by: Text,
  stage: Stage,
  bundle: Text? = none,
  is_void: Bool = false,
}

pub data Closure { id: Text, lessons: List<Lesson> }

pub data MakeUp { follows: Int, classes: List<Int> }

// These have the subject's lessons that have gone by since it needed `given`, even lost ones.
// Those that are `earlier` were before its class's timetable or the exam date last changed.
pub data Count { given: Int, earlier: List<Lesson> = [], since: List<Lesson> = [] }

// Times of day are in minutes since midnight.
pub data Model {
  today: Int = 1,
  clock: Int,
  bells: List<Int>,
  hours_begun: Int,  // of today's
  exam: Int,
  teachers: List<Text>,  // by subject
  disabled: List<Text> = [],
  weekly: Map<(Int, Int, Int), Int> = Map(),  // by weekday, hour and class
  closures: List<Closure> = [],
  make_ups: Map<Int, MakeUp> = Map(),  // by day
  counts: Map<Int, Count> = Map(),
  deals: List<Deal> = [],  // A deal moves to the end when it's accepted.
}

pub fn class_of(subject: Int) -> Int { subject / 3 }

// ## Who has which lesson

pub fn Model.is_to_come(self, lesson: Lesson) -> Bool {
  (lesson.day, lesson.hour) > (@today, @hours_begun)
}

pub fn Model.first_day_to_come(self) -> Int {
  if @hours_begun == max_hours { @today + 1 } else { @today }
}

pub fn Model.is_lost(self, lesson: Lesson) -> Bool {
  @closures.any(closure => closure.lessons.has(lesson))
}

// The weekday that a class follows on this day, if it's a make-up day for it.
pub fn Model.followed(self, day: Int, class: Int) -> Int? {
  make_up = try @make_ups.get(day)
  if make_up.classes.has(class) { make_up.follows } else { none }
}

pub fn Model.owner(self, lesson: Lesson) -> Int? {
  weekday = @followed(lesson.day, lesson.class) else ((lesson.day - 1) % 7 + 1)
  @weekly.get((weekday, lesson.hour, lesson.class))
}

fn Model.accepted_deal(self, lesson: Lesson) -> Deal? {
  @deals.first_where(deal => deal.stage is :accepted and deal.lesson == lesson)
}

fn Model.borrower(self, lesson: Lesson) -> Int? { @accepted_deal(lesson)?.borrower }

fn Model.subject_in(self, lesson: Lesson) -> Int? {
  owner = try @owner(lesson)
  if @is_lost(lesson) { none } else { @borrower(lesson) else owner }
}

// Whoever borrowed a lesson has it, whatever has become of their subject or the weekly period.
pub fn Model.teacher_in(self, lesson: Lesson) -> Text? {
  if @is_lost(lesson) { return none }
  @accepted_deal(lesson)?.asked_by else @teachers[try @owner(lesson)]
}

pub fn Model.has_other_class(self, subject: Int, lesson: Lesson) -> Bool {
  @teacher_in(Lesson { ..lesson, class: 1 - lesson.class }) == @teachers[subject]
}

// The classes that a teacher borrowed at the time of this lesson, whatever has changed since.
pub fn Model.borrowed_classes(self, teacher: Str, at: Lesson) -> List<Int> {
  @deals
    .filter(deal => deal.stage is :accepted and deal.asked_by == teacher)
    .filter(deal => (deal.lesson.day, deal.lesson.hour) == (at.day, at.hour))
    .map(deal => deal.lesson.class)
}

// The classes that the present timetable gives them then, apart from any whose period was lent. If
// they'd have taught both, it's the one that had a make-up day.
pub fn Model.weekly_classes(self, teacher: Str, at: Lesson) -> List<Int> {
  classes = [0, 1].filter(class => {
    lesson = Lesson { ..at, class }
    @owner(lesson) is some(subject) and @teachers[subject] == teacher and @borrower(lesson) is none
  })

  had_both = classes.count(class => not @is_lost(Lesson { ..at, class })) == 2
    and not @is_to_come(at)
    and at.day < @exam
  if had_both {
    classes.filter(class => @followed(at.day, class) is not none)
  } else {
    classes
  }
}

// Whether a teacher would have both classes in a lesson that's to come, if nothing were lent.
pub fn Model.has_make_up_clash(self) -> Bool {
  unlent = Model { ..self, deals: [] }
  @make_ups.keys().flat_map(day => lessons_of_days(0, day, day)).any(lesson => {
    @is_to_come(lesson)
      and unlent.teacher_in(lesson) is some(teacher)
      and unlent.teacher_in(Lesson { ..lesson, class: 1 }) == teacher
  })
}

// 9A's lessons that have begun, and whose teacher is down for 9B at the same time.
pub fn Model.past_clashes(self) -> List<Lesson> {
  lessons_of_days(0, 1, @today).filter(lesson => {
    not @is_to_come(lesson)
      and @teacher_in(lesson) is some(teacher)
      and @teacher_in(Lesson { ..lesson, class: 1 }) == teacher
  })
}

pub fn lessons_of_days(class: Int, first: Int, last: Int) -> List<Lesson> {
  var lessons = List<Lesson>()
  for day in first..=last {
    for hour in 1..=max_hours { lessons.push(Lesson { day, hour, class }) }
  }

  lessons
}

// A subject's lessons that are still to come, before the day `end`.
pub fn Model.coming(self, subject: Int, end: Int) -> List<Lesson> {
  lessons_of_days(class_of(subject), @today, end - 1)
    .filter(lesson => @is_to_come(lesson) and @subject_in(lesson) == subject)
}

// ## Counts and time

pub fn Model.needed(self, subject: Int) -> Int? {
  count = try @counts.get(subject)
  max(0, count.given - (count.earlier + count.since).count(lesson => not @is_lost(lesson)))
}

pub fn Model.spare(self, subject: Int) -> Int? {
  @coming(subject, @exam).size - (try @needed(subject))
}

pub fn Model.set_count(edit self, subject: Int, given: Int) { @counts[subject] = Count { given } }

pub fn Model.is_exam_time(self) -> Bool { @today >= @exam }

// A date that's set once the exams have begun starts a new term.
pub fn Model.set_exam(edit self, day: Int) {
  if @is_exam_time() { @counts = Map() }
  for class in 0..2 { @forget_lost_lessons(class) }
  @exam = day
}

// Once a class's timetable has changed, its lost lessons stay lost, even if a closure is removed.
pub fn Model.forget_lost_lessons(edit self, class: Int) {
  for subject, count in copy @counts {
    if class_of(subject) != class { continue }
    held = count.since.filter(lesson => not @is_lost(lesson))
    @counts[subject] = Count { given: count.given, earlier: count.earlier + held }
  }
}

// Begins today's lessons, one by one, as far as the clock has got. The last bell ends the day.
pub fn Model.ring_bells(edit self) {
  rung = @bells.count(bell => bell <= @clock)
  while @hours_begun < if rung == @bells.size { max_hours } else { rung } {
    @hours_begun += 1
    if @is_exam_time() { continue }
    for class in 0..2 {
      lesson = Lesson { day: @today, hour: @hours_begun, class }
      owner = @owner(lesson) else continue
      subject = @borrower(lesson) else owner
      if edit @counts.get(subject) is some(count) { count.since.push(lesson) }
    }
  }
}

pub fn Model.pass_time(edit self, minutes: Int) {
  @clock += minutes
  @ring_bells()
  while @clock >= 24 * 60 {
    @clock -= 24 * 60
    @today += 1
    @hours_begun = 0
    @ring_bells()
  }
}

// ## Loans

// All that stops this deal from being accepted now, apart from a disabled teacher.
pub fn Model.obstacles(self, deal: Deal) -> List<Obstacle> {
  var found = @lapses(deal)
  if @borrower(deal.lesson) is not none { found.push(:already_lent) }
  if @has_other_class(deal.borrower, deal.lesson) { found.push(:borrower_busy) }
  match @spare(deal.lender) {
    none => found.push(:lender_not_counted)
    some(spare) => if spare < 1 { found.push(:lender_cannot_spare) }
  }

  found
}

// A disabled teacher stops a deal from being asked for or accepted, but never gets it cancelled.
pub fn Model.may_go_ahead(self, deal: Deal) -> Bool {
  @obstacles(deal).is_empty()
    and not [deal.lender, deal.borrower].any(subject => @disabled.has(@teachers[subject]))
}

fn Model.lapses(self, deal: Deal) -> List<Obstacle> {
  var found = List<Obstacle>()
  if not @is_to_come(deal.lesson) { found.push(:begun) }
  if deal.lesson.day >= @exam { found.push(:exam_time) }
  if @is_lost(deal.lesson) { found.push(:period_lost) }
  if @owner(deal.lesson) != deal.lender { found.push(:timetable_changed) }
  if deal.is_void { found.push(:teacher_changed) }
  found
}

pub fn Model.void_deals_of(edit self, subject: Int) {
  for edit deal in @deals {
    if deal.lender == subject or deal.borrower == subject { deal.is_void = true }
  }
}

// The positions of the deals at this stage whose lessons are still to come.
pub fn Model.deals_at(self, stage: Stage) -> List<Int> {
  List
    .filled_by(@deals.size, i => i)
    .filter(i => @deals[i].stage == stage and @is_to_come(@deals[i].lesson))
}

fn Model.first_clash(self) -> Int? {
  @deals_at(:accepted).first_where(i => @has_other_class(@deals[i].borrower, @deals[i].lesson))
}

fn Model.last_from_late_lender(self) -> Int? {
  @deals_at(:accepted).last_where(i => (@spare(@deals[i].lender) else -1) < 0)
}

// Tries every group of these deals that only a lender's last spare period stands in the way of, for
// one in which each subject borrows as many as it lends. Those with later deals are tried later.
fn Model.first_even_exchange(self, positions: [Int]) -> List<Int>? {
  tight = positions.filter(i => {
    @obstacles(@deals[i]) == [:lender_cannot_spare] and @spare(@deals[i].lender) == 0
  })

  for bits in 1..1 << tight.size {
    group = List.filled_by(tight.size, i => i).filter(i => (bits >> i) & 1 == 1).map(i => tight[i])
    lenders = group.map(i => @deals[i].lender).sorted()
    if lenders == group.map(i => @deals[i].borrower).sorted() { return group }
  }

  none
}

// Cancels what a change has made impossible, one deal at a time.
pub fn Model.settle(edit self) {
  accepted = @deals_at(:accepted)
  for i in accepted {
    if not @lapses(@deals[i]).is_empty() { @deals[i].stage = :cancelled }
  }

  while @first_clash() is not none or @last_from_late_lender() is not none {
    while @first_clash() is some(i) { @deals[i].stage = :cancelled }
    while @last_from_late_lender() is some(i) { @deals[i].stage = :cancelled }
  }

  loop {
    while accepted.first_where(i => @obstacles(@deals[i]).is_empty()) is some(spared) {
      @deals[spared].stage = :accepted
    }

    group = @first_even_exchange(accepted) else break
    for spared in group { @deals[spared].stage = :accepted }
  }

  for i in @deals_at(:asked) {
    if @obstacles(@deals[i]).any(it => it is not :lender_not_counted | :lender_cannot_spare) {
      @deals[i].stage = :cancelled
    }
  }
}

// ## Catching up

// The deals that the plan for this subject would ask for, in date order, and how many it lacks.
pub fn Model.plan(self, borrower: Int) -> (List<Deal>, Int) {
  (teacher, class) = (@teachers[borrower], class_of(borrower))
  waiting = @deals_at(:asked).map(i => @deals[i]).filter(deal => deal.asked_by == teacher)
  var wanted = -(@spare(borrower) else 0)
  for lender in 3 * class..3 * class + 3 {
    if @disabled.has(@teachers[lender]) { continue }
    asked = waiting.count(deal => deal.borrower == borrower and deal.lender == lender)
    wanted -= min(asked, max(0, @spare(lender) else 0))
  }

  if wanted <= 0 { return ([], 0) }
  askable = lessons_of_days(class, @today + 1, @exam - 1).filter_map(lesson => {
    lender = try @owner(lesson)
    deal = Deal { id: "", lesson, lender, borrower, asked_by: teacher, stage: :asked }
    is_skipped = @teachers[lender] == teacher
      or @deals.any(it => it.stage is :declined and it.asked_by == teacher and it.lesson == lesson)
      or waiting.any(it => (it.lesson.day, it.lesson.hour) == (lesson.day, lesson.hour))
    if is_skipped or not @may_go_ahead(deal) { none } else { some(deal) }
  })

  borrowed = @deals_at(:accepted).map(i => @deals[i])
  var chosen = List<Deal>()
  for _ in 0..wanted {
    extra = (borrowed + waiting + chosen).filter(deal => deal.borrower == borrower)
    ranked = askable.filter(deal => not chosen.has(deal)).map(deal => {
      left = (@spare(deal.lender) else 0) - (waiting + chosen).count(it => it.lender == deal.lender)
      (extra.count(it => it.lesson.day == deal.lesson.day), left, copy deal)
    })

    // `askable` is in date order, and the sort keeps that among equals.
    best = ranked.filter(it => it.1 > 0).sorted_by(it => (it.0, -it.1))
    if best.first() is some(first) { chosen.push(first.2) }
  }

  (askable.filter(deal => chosen.has(deal)), wanted - chosen.size)
}

// Whether these deals could all be accepted, one after another.
pub fn Model.may_all_go_ahead(self, deals: [Deal]) -> Bool {
  var after = copy self
  for deal in deals {
    if not after.may_go_ahead(deal) { return false }
    after.deals.push(Deal { ..deal, stage: :accepted })
  }

  true
}

// The positions of a bundle's deals that are still waiting, in date order.
pub fn Model.waiting_in(self, bundle: Str) -> List<Int> {
  @deals_at(:asked).filter(i => @deals[i].bundle == bundle)
}
