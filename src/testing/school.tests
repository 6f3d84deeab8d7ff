// A school that's small enough to work out by hand. Scenes begin after the last period of Monday
// 1 March, and its exams begin on Monday 29 March. That leaves three Mondays, and four of each
// other day.
//
//     Subject      Teacher   Weekly periods        Before the exam
//     9A Maths     Meera     Mon 1, Tue 1           7
//     9A History   Ravi      Tue 2, Thu 2, Fri 3   12
//     9A Science   Anjali    Wed 1                  4
//     9B Maths     Meera     Tue 2                  4
//     9B Science   Anjali    Tue 1, Thu 2           8
import calls { Edit, Seen }
import server/scenarios { TestClient }
import ../../share/lost_days { LostDays }
import ../../share/names { NoteText }
import ../../share/outlook { Outlook }
import ../../share/school_time { Period, Slot, Weekday, march, slot }
import ../asking { Pick, Wish }
import ../bundles
import ../calendar
import ../catch_up { Plan }
import ../classes
import ../loans
import ../make_up_days
import ../people
import ../progress
import ../subjects { Details }
import ../term
import ./days { holiday }
import ./steps { add_subject, set_count }
import ./users { id_of, invited, principal }

pub const maths_a: [(Weekday, Period)] = [(1, 1), (2, 1)]
pub const history_a: [(Weekday, Period)] = [(2, 2), (4, 2), (5, 3)]
pub const science_a: [(Weekday, Period)] = [(3, 1)]
pub const maths_b: [(Weekday, Period)] = [(2, 2)]
pub const science_b: [(Weekday, Period)] = [(2, 1), (4, 2)]

pub data School {
  head: TestClient,
  meera: TestClient,
  ravi: TestClient,
  anjali: TestClient,
  class_a: Text,
  class_b: Text,
  maths: Text,  // This and the next two are 9A's.
  history: Text,
  science: Text,
  maths_b: Text,
  science_b: Text,
  first_teachers: Map<Text, (TestClient, Text)> = Map(),  // with their own ids, by subject id
}

pub fn small_school() -> School {
  head = principal()
  (meera, meera_id) = invited("Meera Iyer")
  (ravi, ravi_id) = invited("Ravi Nair")
  (anjali, anjali_id) = invited("Anjali Das")
  _ = head.send(Server.term.set_exam(Edit.of(none, march(29))))
  (class_a, class_b) = (head.send(Server.classes.add("9A")), head.send(Server.classes.add("9B")))
  var school = School {
    maths: add_subject(head, class_a, "Maths", meera_id, maths_a),
    history: add_subject(head, class_a, "History", ravi_id, history_a),
    science: add_subject(head, class_a, "Science", anjali_id, science_a),
    maths_b: add_subject(head, class_b, "Maths", meera_id, maths_b),
    science_b: add_subject(head, class_b, "Science", anjali_id, science_b),
    head,
    meera,
    ravi,
    anjali,
    class_a,
    class_b,
  }

  for id in [school.maths, school.maths_b] { school.first_teachers[id] = (school.meera, meera_id) }
  for id in [school.science, school.science_b] {
    school.first_teachers[id] = (school.anjali, anjali_id)
  }

  school.first_teachers[school.history] = (school.ravi, ravi_id)
  school
}

// Meera needs 9 periods of 9A Maths and has 7. Ravi can spare two of his 12.
pub fn school_in_need() -> School {
  school = small_school()
  set_count(school.meera, school.maths, 9)
  set_count(school.ravi, school.history, 10)
  school
}

// 9A Maths is 5 short. History can spare 4, and Science 2.
pub fn school_behind() -> School {
  school = small_school()
  set_count(school.meera, school.maths, 12)
  set_count(school.ravi, school.history, 8)
  set_count(school.anjali, school.science, 2)
  school
}

// The same, with 9B's counts too. Its Maths has none to spare, and its Science 2.
pub fn school_all_counted() -> School {
  school = school_behind()
  set_count(school.meera, school.maths_b, 4)
  set_count(school.anjali, school.science_b, 6)
  school
}

// ## The principal's changes

// Gives one of 9A's subjects to the teacher who was invited by that name.
pub fn School.hand_over(self, subject_id: Str, teacher: Str) {
  taught = @head.send(Server.subjects.of_class(@class_a)).subjects
  subject = taught.first_where(it => it.id == subject_id) else panic("no such subject")
  was = Details { name: subject.name, teacher_id: subject.teacher_id }
  handed_over = Details { ..was, teacher_id: id_of(@head, teacher) }
  _ = @head.send(Server.subjects.update(subject_id, Edit.of(was, handed_over)))
}

// Gives each of 9A's subjects this name, followed by a digit.
pub fn School.rename_subjects(self, name: Str) {
  for number, subject in @head.send(Server.subjects.of_class(@class_a)).subjects {
    was = Details { name: subject.name, teacher_id: subject.teacher_id }
    renamed = Details { ..was, name: "{name}{number}" }
    _ = @head.send(Server.subjects.update(subject.id, Edit.of(was, renamed)))
  }
}

pub fn School.remove_subjects(self, class_id: Text) {
  for subject in @head.send(Server.subjects.of_class(class_id)).subjects {
    @head.send(Server.subjects.remove(Seen.of(subject)))
  }
}

pub fn School.remove_class(self, class_id: Text) {
  @remove_subjects(class_id)
  @head.send(Server.classes.remove(class_id))
}

pub fn School.set_disabled(self, teacher: Str, is_disabled: Bool) {
  @head.send(Server.people.set_disabled(id_of(@head, teacher), is_disabled))
}

pub fn School.make_up(self, details: make_up_days.Details) {
  @head.send(Server.make_up_days.add(details))
}

// ## Borrowing
// These take subjects' ids, and act as the teachers that those began with.

fn School.first_teacher(self, subject_id: Str) -> (TestClient, Text) {
  @first_teachers.get(subject_id) else panic("no such subject")
}

pub fn School.wish(self, borrower_id: Str, lender_id: Str, at: Slot) -> Wish {
  Wish { borrower_id, lender_id, teacher_id: @first_teacher(lender_id).1, slot: at }
}

// Returns the request's id.
pub fn School.ask(
  self,
  borrower_id: Str,
  lender_id: Str,
  at: Slot,
  note: NoteText? = none,
) -> Text {
  @first_teacher(borrower_id).0.send(Server.loans.ask(@wish(borrower_id, lender_id, at), note))
}

// Asks for a period, which its teacher accepts. Returns the loan's id.
pub fn School.borrow(
  self,
  borrower_id: Str,
  lender_id: Str,
  at: Slot,
  note: NoteText? = none,
) -> Text {
  id = @ask(borrower_id, lender_id, at, note: note)
  @first_teacher(lender_id).0.send(Server.loans.accept(id))
  id
}

// Each of these is for Ravi's third period on a Friday.

pub fn School.meera_asks(self, day: Int, note: NoteText? = none) -> Text {
  @ask(@maths, @history, slot(day, 3), note: note)
}

pub fn School.meera_borrows(self, day: Int, note: NoteText? = none) -> Text {
  @borrow(@maths, @history, slot(day, 3), note: note)
}

pub fn School.anjali_asks(self, day: Int) -> Text { @ask(@science, @history, slot(day, 3)) }
pub fn School.anjali_borrows(self, day: Int) -> Text { @borrow(@science, @history, slot(day, 3)) }

// 9B loses these days, and Meera borrows History's second period on the first. Returns their id.
pub fn School.borrow_during_trip(self, first: Int, last: Int) -> Text {
  trip = LostDays { ..holiday(first), last_day: march(last), class_ids: [@class_b] }
  @head.send(Server.calendar.add(trip))
  _ = @borrow(@maths, @history, slot(first, 2))
  copy @head.send(Server.calendar.list())[0].id
}

// ## Catching up on 9A Maths

pub fn School.maths_plan(self) -> Plan { @meera.send(Server.catch_up.plan(@maths)) }

// The days in the plan for 9A Maths, History's and then Science's, and how many are uncovered.
pub fn School.planned(self) -> (List<Int>, List<Int>, Int) {
  found = @maths_plan()
  (days_from(found, @history), days_from(found, @science), found.uncovered)
}

fn days_from(found: Plan, lender_id: Str) -> List<Int> {
  found.picks.filter(pick => pick.lender_id == lender_id).map(pick => Int(pick.slot.date.day))
}

// Anjali has asked for History's Fri 5, and Meera for 9B's second period on Thu 4. Returns the id
// of Anjali's request.
pub fn School.ask_around_the_plan(self) -> Text {
  rival = @anjali_asks(5)
  expect @planned() == ([4, 5, 11], [3, 10], 0)
  set_count(@anjali, @science_b, 6)
  _ = @ask(@maths_b, @science_b, slot(4, 2))
  rival
}

pub fn School.send_plan(self, note: NoteText? = none) {
  @send_picks(@maths_plan().picks, note: note)
}

pub fn School.send_picks(self, picks: List<Pick>, note: NoteText? = none) {
  @meera.send(Server.bundles.send(@maths, picks, note))
}

// ## The figures

pub fn School.outlook(self, subject_id: Str) -> Outlook {
  found = @head.send(Server.progress.of_school()).first_where(it => it.subject.id == subject_id)
  found?.outlook else panic("it has no count")
}

// How many periods 9A's Maths and History have before the exam.
pub fn School.available(self) -> (Int, Int) {
  (@outlook(@maths).available, @outlook(@history).available)
}

// What 9A's Maths, History and Science have to spare.
pub fn School.margins(self) -> List<Int> {
  [@maths, @history, @science].map(id => @outlook(id).spare())
}
