// Plays random terms on the app and on a slow model, and compares the two after every change. The
// model works out for itself which calls are allowed, and which loans are cancelled.
import calls { Edit }
import time { Date, TimeOfDay }
import server/backend { Tx }
import server/members { Members }
import server/saved_state
import ../share/loan_status { Status }
import ../share/lost_days { LostDays }
import ../share/outlook { Finish, Outlook, PeriodCount }
import ../share/school_time { Bells, Slot, days_after, march, moment }
import ./asking { Pick, Wish }
import ./bundles
import ./calendar
import ./cancellations
import ./catch_up
import ./dry_runs { Proposal }
import ./loan_lists
import ./loans
import ./make_up_days
import ./progress
import ./projection
import ./roles { Role }
import ./rows
import ./schedule
import ./slow_model { Closure, Deal, Lesson, MakeUp, Model, Stage, class_of, lessons_of_days }
import ./state { State }
import ./subjects
import ./term
import ./testing/saved_rows { put_account, with_disabled }
import ./weekly { Cell }
import ./weeks

const class_ids: [Str] = ["9A", "9B"]
const teacher_names: [Str] = ["meera", "ravi", "anjali"]

type Subject = Int where 0 <= it < 6
type Ahead = Int where 0 <= it <= 14
type Hour = Int where 1 <= it <= slow_model.max_hours
type Spare = Int where -1 <= it <= 2
type Weekday = Int where 1 <= it <= 6
type Choice = Int where 0 <= it < 12
type FromExam = Int where -2 <= it <= 2
type Teacher = Int where 0 <= it < 3
type Short = Int where 1 <= it <= 5
type Saturday = Int where 0 <= it <= 2  // in weeks from this one
type HalfHours = Int where 0 <= it <= 8

// A subject stands for its class where a step needs one. A count is given as how many it leaves
// spare, so that lenders are often close to their limit.
type Step =
  | borrow(Borrowing)
  | ask(borrower: Subject, Ahead)
  | act(Action, Choice)
  | plan(Subject, Short)
  | send(Ticks)
  | answer(Choice, Ticks)
  | withdraw_bundle(Choice)
  | count(Subject, Spare)
  | lose(Closing)
  | reopen(Choice)
  | make_up(Saturday, follows: Weekday, only: Subject?)
  | remove_make_up(Choice)
  | place(Subject, Weekday, Hour, is_cleared: Bool)
  | hand_over(Subject, Teacher)
  | replace(Subject)
  | set_disabled(Teacher, is_disabled: Bool)
  | move_exam(Ahead)
  | set_bells(after_eight: HalfHours, has_fourth: Bool)
  | wait(HalfHours)
  | sleep(nights: Weekday, until_after_eight: HalfHours)

type Action = accept | decline | withdraw | give_back

// The periods to untick, by their place in the list. A place may be past its end.
data Ticks { unticked: (Choice, Choice) }

// It begins up to three days ago, and is for the whole school if it has no subject.
data Closing { subject: Subject?, ahead: Ahead, is_two_days: Bool, hours: (Hour, Hour) }

// With `is_chained`, the lender then tries to borrow the other class in the period that they lent.
data Borrowing { borrower: Subject, ahead: Ahead, is_chained: Bool }

// `warned` is how many loans the page would have said that the latest change cancels. `on_screen`
// has the plan that was last looked at, which may be out of date by the time that it's sent.
type Term {
  db: State,
  accounts: Members,  // with nobody disabled
  model: Model,
  teacher_ids: List<Text>,
  subject_ids: List<Text>,
  changes: Int = 0,
  warned: Int = 0,
  on_screen: List<(Deal, Pick)> = [],
}

// Three teachers each take both classes. Those have two or three periods a day, so most periods
// have one teacher free.
fn new_term() -> Term {
  var model = Model { clock: 540, bells: [540, 600, 660], hours_begun: 1, exam: 17, teachers: [] }
  var db = State { exam: date_of(model.exam), bells: bells_of(model.bells) }
  subject_ids = List.filled_by(6, subject => Text("subject {subject}"))
  var accounts = saved_state.fake_tx("", moment(1, "00:00")).members, teacher_ids = List<Text>()
  for name in teacher_names {
    id = put_account(edit accounts, name)
    db.names.put(id, name)
    teacher_ids.push(id)
  }

  for name in class_ids { db.classes.put(name, name) }
  for subject, id in subject_ids {
    db.subjects.put(id, subject_row(subject, teacher_ids[subject % 3]))
    model.teachers.push(teacher_ids[subject % 3])
  }

  for class in 0..2 {
    for Lesson { day, hour, .. } in lessons_of_days(class, 1, 6) {
      if hour > 3 or (hour == 3 and day % 2 == class) { continue }
      subject = 3 * class + (day + hour + class * (1 + day % 2)) % 3
      db.timetable.put((day, hour, class_ids[class]), subject_ids[subject])
      model.weekly[(day, hour, class)] = subject
    }
  }

  Term { db, accounts, model, teacher_ids, subject_ids }
}

fn subject_row(subject: Int, teacher_id: Str) -> rows.Subject {
  rows.Subject { class_id: class_ids[class_of(subject)], name: "Subject", teacher_id, color: 0 }
}

fn date_of(day: Int) -> Date { days_after(march(1), day - 1) }
fn slot_of(lesson: Lesson) -> Slot { Slot { date: date_of(lesson.day), period: lesson.hour } }

fn bells_of(minutes: [Int]) -> Bells {
  Bells.of(minutes.filter_map(it => TimeOfDay.of(it / 60, it % 60, 0))) else panic("not rising")
}

// No two changes are made in the same millisecond, so it's clear which was accepted last.
fn Term.now(self) -> Moment {
  moment(1, "00:00") + 24h * (@model.today - 1) + 1m * @model.clock + 1ms * @changes
}

// Makes a change as the store does, and returns whether it was saved.
fn Term.saves<E>(edit self, user_id: Str, change: fn(edit State, edit Tx) fails E) -> Bool {
  @changes += 1
  role = if user_id == "principal" { Role.principal } else { Role.teacher }
  var after = copy @db, tx = saved_state.fake_tx(user_id, @now(), role.rank())
  tx.members = with_disabled(@accounts, @model.disabled)
  change(edit after, edit tx) catch _ { return false }
  cancellations.cancel_impossible_loans(edit after, tx.now)
  saved_state.run_rules(@db, after, edit tx)
  expect tx.broken_rule is none
  @db = after
  true
}

// Asks what a change would cancel, as the page does, and then makes it as the principal.
fn Term.sets_up<E>(edit self, proposal: Proposal, change: fn(edit State, edit Tx) fails E) -> Bool {
  @warned = dry_runs.cancelled_by(@db, proposal, @now()).size catch _ { 0 }
  @saves("principal", change)
}

// ## Loans

fn Term.is_new_request(self, deal: Deal) -> Bool {
  is_repeat = @model.deals.any(other => {
    other.lesson == deal.lesson
      and other.stage is :asked
      and @model.teachers[other.borrower] == deal.asked_by
  })

  @model.teachers[deal.lender] != deal.asked_by and not is_repeat
}

// Returns whether a request was made.
fn Term.ask(edit self, borrower: Int, lesson: Lesson) -> Bool {
  lender = @model.owner(lesson) else return false
  teacher_id = copy @model.teachers[borrower]
  var deal = Deal { id: "", lesson, lender, borrower, asked_by: teacher_id, stage: :asked }
  is_allowed = @is_new_request(deal) and @model.may_go_ahead(deal)
  wish = Wish {
    borrower_id: @subject_ids[borrower],
    lender_id: @subject_ids[lender],
    teacher_id: @model.teachers[lender],
    slot: slot_of(lesson),
  }

  expect is_allowed == @saves(teacher_id, (edit db, edit tx) => {
    deal.id = loans.ask(backend.fake_user(teacher_id), edit db, edit tx, wish, none)
  })

  if is_allowed { @model.deals.push(deal) }
  is_allowed
}

// Tries each of the class's periods from that day on, until one can be asked for.
fn Term.ask_from(edit self, borrower: Int, ahead: Int) -> Bool {
  for lesson in lessons_of_days(class_of(borrower), @model.today + ahead, @model.exam) {
    if @ask(borrower, lesson) { return true }
  }

  false
}

table Action.stages(self) -> (Stage, Stage) {
  :accept    => (:asked, :accepted)
  :decline   => (:asked, :declined)
  :withdraw  => (:asked, :withdrawn)
  :give_back => (:accepted, :given_back)
}

fn Term.act(edit self, action: Action, position: Int) {
  (deal, (from, to)) = (copy @model.deals[position], action.stages())
  is_allowed = deal.stage == from and @model.is_to_come(deal.lesson) and match action {
    :accept => deal.bundle is none and @model.may_go_ahead(deal)
    :decline => deal.bundle is none
    :give_back => not @model.has_other_class(deal.lender, deal.lesson)
    :withdraw => true
  }

  subject = if action is :accept | :decline { deal.lender } else { deal.borrower }
  user = backend.fake_user(@model.teachers[subject])
  if action is :give_back {
    @warned = dry_runs.of_giving_back(user, @db, @now(), deal.id).size catch _ { 0 }
  }

  expect is_allowed == @saves(user.id, (edit db, edit tx) => match action {
    :accept => loans.accept(edit db, edit tx, deal.id)
    :decline => loans.decline(edit db, edit tx, deal.id, none)
    :withdraw => loans.withdraw(edit db, edit tx, deal.id)
    :give_back => loans.give_back(edit db, edit tx, deal.id)
  })

  if not is_allowed { return }
  _ = @model.deals.remove(position)
  @model.deals.push(Deal { ..deal, stage: to })
  @settle()
}

// Acts on a deal that's at the right stage, even if its period has begun, or now and then on any.
fn Term.act_on_one(edit self, action: Action, choice: Int) {
  positions = List
    .filled_by(@model.deals.size, i => i)
    .filter(i => choice >= 10 or @model.deals[i].stage == action.stages().0)
  if not positions.is_empty() { @act(action, positions[choice % positions.size]) }
}

fn Term.borrow(edit self, borrowing: Borrowing) {
  if not @ask_from(borrowing.borrower, borrowing.ahead) { return }
  Deal { lesson, lender, .. } = copy @model.deals[@model.deals.size - 1]
  @act(:accept, @model.deals.size - 1)
  if borrowing.is_chained and @ask((lender + 3) % 6, Lesson { ..lesson, class: 1 - lesson.class }) {
    @act(:accept, @model.deals.size - 1)
  }
}

// ## Plans and bundles

fn Ticks.of<T: Copy>(self, listed: [T]) -> List<T> {
  places = List.filled_by(listed.size, i => i)
  places.filter(i => i != @unticked.0 and i != @unticked.1).map(i => copy listed[i])
}

const all_ticked = Ticks { unticked: (11, 11) }

// Puts a subject behind, and looks at its plan.
fn Term.plan(edit self, subject: Int, short: Int) {
  @count(subject, -short)
  @settle()
  user = backend.fake_user(@model.teachers[subject])
  accounts = with_disabled(@accounts, @model.disabled)
  if @model.disabled.has(user.id) { return }

  shown = catch_up.plan_for(@db, accounts, user, @subject_ids[subject], @now())
  (deals, uncovered) = @model.plan(subject)
  @on_screen = deals.map(deal => {
    (lender_id, teacher_id) = (@subject_ids[deal.lender], @model.teachers[deal.lender])
    (copy deal, Pick { slot: slot_of(deal.lesson), lender_id, teacher_id })
  })

  expect shown.picks == @on_screen.map(it => copy it.1) and shown.uncovered == uncovered
  expect shown.picks.is_empty() != shown.why_empty.is_empty()
  if deals.is_empty() { return }

  // A class has only two lenders, so these are all the orders.
  preview = catch_up.preview_for(@db, accounts, user, @subject_ids[subject], shown.picks, @now())
  for is_reversed in [false, true] {
    var tried = copy self
    sent = tried.send(all_ticked)
    for bundle in if is_reversed { sent.reversed() } else { sent } {
      expect tried.answer(bundle, all_ticked)
    }

    expect tried.model.spare(subject) == (@model.spare(subject) else 0) + deals.size
    for (id, shift) in preview.shifts {
      expect shift.after == outlook_in(tried.model, @subject_ids.find(id) else panic("it's gone"))
    }
  }
}

// Sends what's on the screen as its subject's present teacher, and returns the bundles' ids.
fn Term.send(edit self, ticks: Ticks) -> List<Text> {
  borrower = @on_screen.first()?.0.borrower else return []
  (ticked, teacher_id) = (ticks.of(@on_screen), copy @model.teachers[borrower])
  deals = ticked.map(((deal, pick)) => Deal {
    ..deal,
    asked_by: teacher_id,
    is_void: (pick.lender_id, pick.teacher_id)
      != (@subject_ids[deal.lender], @model.teachers[deal.lender]),
  })

  is_allowed = not deals.is_empty()
    and deals.all(deal => @is_new_request(deal))
    and @model.may_all_go_ahead(deals)
  (user, id, before) = (backend.fake_user(teacher_id), copy @subject_ids[borrower], copy @db)
  expect is_allowed == @saves(teacher_id, (edit db, edit tx) => {
    bundles.send(user, edit db, edit tx, id, ticked.map(it => copy it.1), none)
  })

  if not is_allowed { return [] }
  made = @db.loans.all().to_list().filter(row => not before.loans.has(row.0))
  var bundle_ids = Map<Int, Text>()  // by lender
  for deal in deals {
    (loan_id, loan) =
      made.first_where(row => row.1.slot == slot_of(deal.lesson)) else panic("it wasn't saved")
    bundle = loan.bundle_id else panic("it's in no bundle")
    expect bundle_ids.get_or_insert(deal.lender, bundle) == bundle
    @model.deals.push(Deal { ..deal, id: loan_id, bundle })
  }

  expect Set.of(bundle_ids.values()).size == bundle_ids.size
  @settle()
  bundle_ids.values()
}

// Returns whether the answer was saved.
fn Term.answer(edit self, bundle: Str, ticks: Ticks) -> Bool {
  waiting = @model.waiting_in(bundle).map(i => @model.deals[i])
  (ticked, lender) = (ticks.of(waiting), copy @model.teachers[@deal_in(bundle).lender])
  is_allowed = not waiting.is_empty() and @model.may_all_go_ahead(ticked)
  expect is_allowed == @saves(lender, (edit db, edit tx) => {
    bundles.answer(edit db, edit tx, bundle, ticked.reversed().map(deal => copy deal.id), none)
  })

  if not is_allowed { return false }
  @model.deals.retain(deal => not waiting.has(deal))
  for deal in waiting {
    @model.deals.push(Deal { ..deal, stage: if ticked.has(deal) { :accepted } else { :declined } })
  }

  @settle()
  true
}

fn Term.withdraw_bundle(edit self, bundle: Str) {
  (waiting, borrower) = (@model.waiting_in(bundle), copy @deal_in(bundle).asked_by)
  expect waiting.is_empty()
    != @saves(borrower, (edit db, edit tx) => { bundles.withdraw(edit db, edit tx, bundle) })

  for i in waiting { @model.deals[i].stage = :withdrawn }
}

fn Term.deal_in(self, bundle: Str) -> Deal {
  @model.deals.first_where(deal => deal.bundle == bundle) else panic("there's no such bundle")
}

// Picks a bundle that's unanswered, even if its periods have begun, or now and then any.
fn Term.some_bundle(self, choice: Int) -> Text? {
  ids = @model.deals
    .filter(it => choice >= 10 or it.stage is :asked)
    .filter_map(it => copy it.bundle)
  if ids.is_empty() { none } else { ids[choice % ids.size] }
}

// ## Counts, and the principal's changes

fn Term.count(edit self, subject: Int, spare: Int) {
  needed = PeriodCount(max(0, @model.coming(subject, @model.exam).size - spare))
  (teacher_id, id) = (copy @model.teachers[subject], copy @subject_ids[subject])
  user = backend.fake_user(teacher_id)
  @warned = dry_runs.of_count(user, @db, @now(), id, needed).size
  typed = Edit.of(@model.needed(subject).map(it => PeriodCount(it)), some(needed))
  is_allowed = not @model.is_exam_time()
  expect is_allowed == @saves(teacher_id, (edit db, edit tx) => {
    _ = progress.set_count(user, edit db, edit tx, id, typed)
  })

  if is_allowed { @model.set_count(subject, needed) }
}

fn Term.lose(edit self, closing: Closing) {
  first = @model.today + closing.ahead - 3
  last = if closing.is_two_days { first + 1 } else { first }
  (a, b) = closing.hours
  class = closing.subject.map(subject => class_of(subject))
  lost = LostDays {
    occasion: "Event",
    first_day: date_of(first),
    last_day: date_of(last),
    first_period: min(a, b),
    last_period: max(a, b),
    class_ids: if class is some(only) { [class_ids[only]] } else { [] },
  }

  id: Text = "closure {@changes}"
  expect @sets_up(:add_lost_days(lost), (edit db, edit tx) => {
    calendar.lose_days(edit db, id, lost, tx.now)
  })

  lessons = (lessons_of_days(0, first, last) + lessons_of_days(1, first, last)).filter(lesson => {
    min(a, b) <= lesson.hour <= max(a, b) and (class is none or class == lesson.class)
  })

  @model.closures.push(Closure { id, lessons })
}

fn Term.reopen(edit self, choice: Int) {
  if @model.closures.is_empty() { return }
  var reopened = copy @model
  closure = reopened.closures.remove(choice % reopened.closures.size)
  is_allowed = reopened.past_clashes() == @model.past_clashes() and not reopened.has_make_up_clash()
  expect is_allowed == @sets_up(:remove_lost_days(closure.id), (edit db, edit tx) => {
    calendar.reopen_days(edit db, closure.id, tx.now)
  })

  if is_allowed { @model = reopened }
}

fn Term.saturday(self, weeks_ahead: Int) -> Int { (@model.today - 1) / 7 * 7 + 6 + 7 * weeks_ahead }

fn Term.make_up(edit self, day: Int, follows: Int, only: Int?) {
  var added = copy @model
  added.make_ups[day] = MakeUp {
    follows,
    classes: if only is some(class) { [class] } else { [0, 1] },
  }

  is_allowed = day > @model.today
    and follows <= 5
    and not @model.make_ups.has(day)
    and not added.has_make_up_clash()
  details = make_up_days.Details {
    date: date_of(day),
    follows,
    class_ids: if only is some(class) { [class_ids[class]] } else { [] },
  }

  expect is_allowed == @sets_up(:add_make_up_day(details), (edit db, edit tx) => {
    make_up_days.add_day(edit db, details, tx.now)
  })

  if is_allowed { @model = added }
}

fn Term.remove_make_up(edit self, choice: Int) {
  if @model.make_ups.is_empty() { return }
  day = @model.make_ups.keys()[choice % @model.make_ups.size]
  is_allowed = day > @model.today
  expect is_allowed == @sets_up(:remove_make_up_day(date_of(day)), (edit db, edit tx) => {
    make_up_days.remove_day(edit db, date_of(day), tx.now)
  })

  if is_allowed { _ = @model.make_ups.swap_remove(day) }
}

fn Term.place(edit self, class: Int, weekday: Weekday, period: Hour, subject: Int?) {
  other = @model.weekly.get((weekday, period, 1 - class))
  would_clash = (subject, other) is (some(a), some(b)) and @model.teachers[a] == @model.teachers[b]
  var changed = copy @model
  changed.forget_lost_lessons(class)
  _ = changed.weekly.swap_remove((weekday, period, class))
  if subject is some(placed) { changed.weekly[(weekday, period, class)] = placed }

  is_allowed = period <= @model.bells.size and not would_clash and not changed.has_make_up_clash()
  cell = Cell { class_id: class_ids[class], weekday, period, subject_id: none }
  id = subject.map(it => copy @subject_ids[it])
  expect is_allowed == @sets_up(:assign(cell, id), (edit db, edit tx) => {
    weekly.place(edit db, cell, id, tx.now)
  })

  if is_allowed { @model = changed }
}

fn Term.hand_over(edit self, subject: Int, teacher_id: Str) {
  var changed = copy @model
  changed.teachers[subject] = teacher_id
  would_clash = changed.has_make_up_clash()
    or @model.weekly.any(((weekday, hour, class), owner) => {
      other = @model.weekly.get((weekday, hour, 1 - class))
      owner == subject and other.map(it => @model.teachers[it]) == teacher_id
    })

  id = copy @subject_ids[subject]
  expect would_clash != @sets_up(:hand_over(id, teacher_id), (edit db, edit tx) => {
    subjects.save_over(edit db, id, subject_row(subject, teacher_id), tx.now)
  })

  if would_clash or @model.teachers[subject] == teacher_id { return }
  @model.teachers[subject] = teacher_id
  @model.void_deals_of(subject)
}

// Removes a subject, and gives its teacher a new one that has no periods and no count.
fn Term.replace(edit self, subject: Int) {
  (id, new_id) = (copy @subject_ids[subject], Text("subject from {@changes}"))
  expect @sets_up(
    :remove_subject(id),
    (edit db, edit tx) => subjects.remove_with_periods(edit db, id, tx.now),
  )
  row = subject_row(subject, @model.teachers[subject])
  expect @saves("principal", (edit db, edit _tx) => db.subjects.insert(new_id, row))
  @subject_ids[subject] = new_id

  @model.forget_lost_lessons(class_of(subject))
  @model.weekly.retain((_, owner) => owner != subject)
  _ = @model.counts.swap_remove(subject)
  @model.void_deals_of(subject)
}

// That edits only the accounts, but like any change it ends by looking for loans to cancel.
fn Term.set_disabled(edit self, teacher_id: Text, is_disabled: Bool) {
  @model.disabled.retain(id => id != teacher_id)
  if is_disabled { @model.disabled.push(teacher_id) }
  expect @saves("principal", (edit _db, edit _tx) => {})
}

fn Term.move_exam(edit self, day: Int) {
  expect @sets_up(:move_exam(date_of(day)), (edit db, edit tx) => {
    term.move_exam(edit db, date_of(day), tx.now)
  })

  @model.set_exam(day)
}

fn Term.set_bells(edit self, first: Int, size: Int) {
  bells = List.filled_by(size, i => first + 60 * i)
  is_allowed = @model.weekly.all(((_, hour, _), _) => hour <= size)
  expect is_allowed == @saves("principal", (edit db, edit tx) => {
    term.change_bells(edit db, bells_of(bells), tx.now)
  })

  if not is_allowed { return }
  @model.bells = bells
  @model.ring_bells()
}

fn Term.take_step(edit self, step: Step) {
  match step {
    :borrow(borrowing) => @borrow(borrowing)
    :ask(borrower, ahead) => _ = @ask_from(borrower, ahead)
    :act(action, choice) => @act_on_one(action, choice)
    :plan(subject, short) => @plan(subject, short)
    :send(ticks) => _ = @send(ticks)
    :answer(choice, ticks) => if @some_bundle(choice) is some(id) { _ = @answer(id, ticks) }
    :withdraw_bundle(choice) => if @some_bundle(choice) is some(id) { @withdraw_bundle(id) }
    :count(subject, spare) => @count(subject, spare)
    :lose(closing) => @lose(closing)
    :reopen(choice) => @reopen(choice)
    :make_up(saturday, follows, only) => {
      @make_up(@saturday(saturday), follows, only.map(subject => class_of(subject)))
    }
    :remove_make_up(choice) => @remove_make_up(choice)
    :place(subject, weekday, period, is_cleared) => {
      @place(class_of(subject), weekday, period, if is_cleared { none } else { subject })
    }
    :hand_over(subject, teacher) => @hand_over(subject, copy @teacher_ids[teacher])
    :replace(subject) => @replace(subject)
    :set_disabled(teacher, is_disabled) => @set_disabled(copy @teacher_ids[teacher], is_disabled)
    :move_exam(ahead) => @move_exam(@model.today + ahead + 8)
    :set_bells(start, has_fourth) => @set_bells(480 + 30 * start, if has_fourth { 4 } else { 3 })
    :wait(half_hours) => @model.pass_time(30 * half_hours)
    :sleep(nights, until) => @model.pass_time(nights * 24 * 60 + 480 + 30 * until - @model.clock)
  }

  @settle()
  @check_for_harm()
  @compare_figures()
  @compare_lists()
  for teacher_id in @teacher_ids {
    for monday in 1..=@model.today by 7 { @compare_week(teacher_id, monday) }
  }
}

// ## Comparing the two

table stage_of(status: Status) -> Stage {
  :asked        => :asked
  :accepted     => :accepted
  :declined     => :declined
  :withdrawn    => :withdrawn
  :given_back   => :given_back
  :cancelled(_) => :cancelled
}

// The app has to have cancelled just what the model does, each for a reason that's true. Whatever
// the change was, its warning has to have counted just the accepted ones.
fn Term.settle(edit self) {
  lent = @model.deals_at(:accepted)
  was_open = @model.deals_at(:asked) + lent
  @model.settle()
  expect replace(edit @warned, 0) == lent.size - @model.deals_at(:accepted).size
  expect @db.loans.size() == @model.deals.size
  for position, deal in @model.deals {
    status = @db.loans.get(deal.id)?.status else panic("the loan is gone")
    expect stage_of(status) == deal.stage
    if status is :cancelled(reason) and was_open.has(position) {
      expect @model.obstacles(deal).has(reason)
    }
  }
}

// These hold whatever the order of cancelling should be.
fn Term.check_for_harm(self) {
  lent = @model.deals_at(:accepted).map(position => @model.deals[position])
  for deal in lent {
    expect @model.spare(deal.lender) is some(spare) and spare >= 0
    expect lent.count(other => other.lesson == deal.lesson) == 1
  }

  for lesson in lessons_of_days(0, @model.today, @model.exam - 1) {
    if @model.is_to_come(lesson) and @model.teacher_in(lesson) is some(teacher_id) {
      expect @model.teacher_in(Lesson { ..lesson, class: 1 }) != teacher_id
    }
  }
}

fn Term.compare_figures(self) {
  for subject, id in @subject_ids {
    expect projection.outlook(@db, id, @now()) == outlook_in(@model, subject)
  }

  for class, class_id in class_ids {
    for lesson in lessons_of_days(class, 1, @model.exam - 1) {
      expect schedule.teacher_of(@db, class_id, slot_of(lesson)) == @model.teacher_in(lesson)
    }
  }
}

// The lists have a loan as agreed or held just if its borrower has, or had, the lesson.
fn Term.compare_lists(self) {
  var given = List<(Date, Int, Text)>()
  for deal in @model.deals {
    loan = @db.loans.get(deal.id) else panic("the loan is gone")
    stage = loan_lists.stage_of(@db, loan, @now())
    is_given = deal.stage is :accepted and not @model.is_lost(deal.lesson)
    expect (stage is :agreed) == (is_given and @model.is_to_come(deal.lesson))
    expect (stage is :held) == (is_given and not @model.is_to_come(deal.lesson))
    expect (stage is :lost) == (deal.stage is :accepted and not is_given)
    if is_given {
      given.push((loan.slot.date, loan.slot.period, loan.class_id))
    }
  }

  lines = loan_lists.register(backend.fake_user("principal"), @db, @now())
  expect lines.map(it => (it.date, it.period, copy it.class_name)).sorted() == given.sorted()
}

// In a period that has begun, a teacher who borrowed a class is shown that one alone.
fn Term.compare_week(self, teacher_id: Str, monday: Int) {
  week = weeks.mine(backend.fake_user(teacher_id), @db, @now(), date_of(monday))
  own = List.filled_by(6, subject => subject).filter(it => @model.teachers[it] == teacher_id)
  expect week.saturday_follows
    == own.filter_map(it => @model.followed(monday + 5, class_of(it))).first()
  for at in lessons_of_days(0, monday, monday + 5) {
    shown = week.lessons.filter(it => it.slot == slot_of(at))
    taught = shown.filter(it => it.subject.teacher_id == teacher_id)
    var expected = @model.borrowed_classes(teacher_id, at)
    if expected.is_empty() or @model.is_to_come(at) {
      expected.extend(@model.weekly_classes(teacher_id, at))
    } else {
      expect shown.size == 1
    }

    expect taught.map(it => copy it.subject.class_id).sorted()
      == expected.map(class => Text(class_ids[class])).sorted()
  }
}

fn outlook_in(model: Model, subject: Int) -> Outlook? {
  needed = try model.needed(subject)
  available = model.coming(subject, model.exam).size
  if needed == 0 { return Outlook { needed, available, finish: :done } }
  end = if needed <= available {
    model.exam
  } else {
    max(model.exam, model.first_day_to_come()) + 365
  }

  finish: Finish = match model.coming(subject, end).get(needed - 1) {
    some(last) => :on(date_of(last.day))
    none => :not_in_sight
  }

  Outlook { needed, available, finish }
}

// It begins with many loans, and then leaves their lenders with little or nothing to spare.
test "whatever happens in a term, every figure, answer and cancellation matches the model" (
  opening: [Borrowing; 10],
  tight: [Bool; 5],
  steps: [Step; 30],
) {
  set_time_limit(120s)
  var played = new_term()
  for subject in 0..5 { played.take_step(:count(subject, 2)) }
  for borrowing in opening { played.take_step(:borrow(borrowing)) }
  for subject in 0..5 {
    played.take_step(:count(subject, if tight[subject] { 0 } else { 1 }))
  }

  for step in steps { played.take_step(step) }
}

// Few of those terms get as far as their exams. Here the next date is set within two days of them.
test "whatever happens around the exams, only counts for the next ones let a subject lend" (
  opening: [Borrowing; 3],
  arrival: (FromExam, HalfHours),
  meanwhile: [Step; 4],
  next_exam: Ahead,
  recounts: [Subject; 3],
  next_term: [(Borrowing, Step); 4],
) {
  set_time_limit(120s)
  var played = new_term()
  for subject in 0..5 { played.take_step(:count(subject, 2)) }
  for borrowing in opening { played.take_step(:borrow(borrowing)) }
  for nights in [6, 6, 4 + arrival.0] { played.take_step(:sleep(nights, arrival.1)) }
  for step in meanwhile { played.take_step(step) }
  played.take_step(:move_exam(next_exam))
  for subject in recounts { played.take_step(:count(subject, 2)) }
  for (borrowing, step) in next_term {
    played.take_step(:borrow(borrowing))
    played.take_step(step)
  }
}

// Few of those terms send a plan. Here anything may happen between planning, sending and answering.
data Round { subject: Subject, short: Short, ticks: [Ticks; 2], choice: Choice, steps: [Step; 3] }

test "whatever happens around a catch-up, every plan and answer matches the model" (
  requests: [(Subject, Ahead); 3],
  rounds: [Round; 5],
) {
  set_time_limit(120s)
  var played = new_term()
  for subject in 0..6 { played.take_step(:count(subject, 2)) }
  for (borrower, ahead) in requests { played.take_step(:ask(borrower, ahead)) }
  for Round { subject, short, ticks, choice, steps } in rounds {
    for colleague in [(subject + 1) % 3, (subject + 2) % 3] {
      if (choice + colleague) % 3 == 0 { continue }
      played.count(3 * class_of(subject) + colleague, 2 + choice % 3)
      played.settle()
    }

    for step in [
      Step.plan(subject, short),
      steps[0],
      :send(ticks[0]),
      steps[1],
      :answer(choice, ticks[1]),
      steps[2],
    ] {
      played.take_step(step)
    }
  }
}

// Few of those terms have a make-up day for one class, since it nearly always clashes. Here the
// other class may first lose some of that Saturday, and the changes are aimed at the day.
data Weekend {
  subject: Subject,
  follows: Weekday,
  is_whole_school: Bool,
  lost_hours: (Hour, Hour),
  is_cleared: [Bool; 3],
  borrowers: [Subject; 2],
  arrival: HalfHours,
  upsets: [Upset; 6],
}

type Upset = undo | call_off | give(Subject, is_saturday: Bool, Hour) | pass_on(Subject, Teacher)

fn Weekend.step_for(self, upset: Upset) -> Step {
  match upset {
    :undo => :remove_make_up(0)
    :call_off => :reopen(0)
    :give(subject, is_saturday, hour) =>
      :place(subject, if is_saturday { 6 } else { @follows }, hour, false)
    :pass_on(subject, teacher) => :hand_over(subject, teacher)
  }
}

test "whatever happens around a make-up day, the weeks, counts, plans and loans match the model" (
  weekend: Weekend,
  afterward: [Step; 3],
) {
  set_time_limit(120s)
  Weekend { subject, follows, lost_hours, borrowers, upsets, .. } = weekend
  other = Subject((subject + 3) % 6)
  var played = new_term()
  for hour in 1..=3 {
    if weekend.is_cleared[hour - 1] { played.take_step(:place(other, 6, hour, true)) }
  }

  // It's Monday, so Saturday is five days ahead, and eight from where a Closing counts.
  played.take_step(:lose(Closing {
    subject: other,
    ahead: 8,
    is_two_days: false,
    hours: lost_hours,
  }))

  for counted in 0..6 { played.take_step(:count(counted, 2)) }
  for step in [
    Step.borrow(Borrowing { borrower: borrowers[0], ahead: 5, is_chained: true }),
    :make_up(0, follows, if weekend.is_whole_school { none } else { subject }),
    :borrow(Borrowing { borrower: borrowers[1], ahead: 5, is_chained: true }),
    :plan(subject, 5),
  ] {
    played.take_step(step)
  }

  for i, upset in upsets {
    if i == 2 { played.take_step(:sleep(5, weekend.arrival)) }
    played.take_step(weekend.step_for(upset))
  }

  for step in afterward { played.take_step(step) }
}

// Few of those terms remove lost days that let someone borrow. Here one class is away on Tuesday,
// the other's periods are borrowed, and the changes are aimed at that day once it's over.
type Hindsight =
  | call_off(Choice)
  | also_lose(Subject?, Hour)
  | move(Subject, Hour, is_cleared: Bool)
  | give_to_newcomer(Subject)
  | drop(Subject)

test "whatever happens after a trip, it's called off just if that gives nobody two classes" (
  away: Subject,
  borrowers: [Teacher; 3],
  afterward: [Hindsight; 5],
) {
  set_time_limit(120s)
  var played = new_term()
  newcomer = put_account(edit played.accounts, "kiran")
  played.db.names.put(newcomer, "kiran")
  played.teacher_ids.push(newcomer)
  for subject in 0..6 { played.take_step(:count(subject, 2)) }

  // A Closing counts from three days ago.
  played.take_step(:lose(Closing { subject: away, ahead: 4, is_two_days: false, hours: (1, 3) }))
  for teacher in borrowers {
    borrower = Subject(3 * (1 - class_of(away)) + teacher)
    played.take_step(:borrow(Borrowing { borrower, ahead: 1, is_chained: false }))
  }

  played.take_step(:sleep(2, 0))
  for change in afterward {
    played.take_step(match change {
      :call_off(choice) => :reopen(choice)
      :also_lose(subject, hour) =>
        :lose(Closing { subject, ahead: 2, is_two_days: false, hours: (hour, hour) })
      :move(subject, hour, is_cleared) => :place(subject, 2, hour, is_cleared)
      :give_to_newcomer(subject) => {
        played.hand_over(subject, newcomer)
        :wait(0)
      }
      :drop(subject) => :replace(subject)
    })
  }

  played.take_step(:reopen(0))
}
