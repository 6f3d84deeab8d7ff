// A school that's small enough to work out by hand. Scenes begin after the last period of Monday
// 1 March, and its exams begin on Monday 29 March. That leaves three Mondays, and four of each
// other day.
//
//     Subject      Teacher   Weekly periods        Before the exam
//     9A Maths     Meera     Mon 1, Tue 1           7
//     9A History   Ravi      Tue 2, Thu 2, Fri 3   12
//     9A Science   Anjali    Wed 1                  4
//     9B Maths     Meera     Tue 2                  4
//     9B Science   Anjali    Tue 1, Thu 2           8
import calls { Edit, Seen }
import server/members { Members }
import server/saved_state
import server/scenarios { TestClient, day, move_clock, wait }
import ../share/outlook { Outlook, PeriodCount }
import ../share/school_time { Period, Slot, Weekday, march, moment, slot }
import ./account { principal }
import ./asking { Wish }
import ./classes
import ./people { id_of, invited }
import ./progress
import ./rows { Count, Loan, Party, Subject }
import ./state { State, database }
import ./subjects { Details }
import ./term
import ./weekly { Cell }

const maths_a: [(Weekday, Period)] = [(1, 1), (2, 1)]
const history_a: [(Weekday, Period)] = [(2, 2), (4, 2), (5, 3)]
const science_a: [(Weekday, Period)] = [(3, 1)]
const maths_b: [(Weekday, Period)] = [(2, 2)]
const science_b: [(Weekday, Period)] = [(2, 1), (4, 2)]

// ## As saved rows, whose ids are "meera", "9A", "9A Maths" and so on

pub fn small_state() -> State {
  var db = State { exam: march(29) }
  for name in ["meera", "ravi", "anjali"] { db.names.put(name, name) }
  for name in ["9A", "9B"] { db.classes.put(name, name) }
  put_subject(edit db, "9A", "Maths", "meera", maths_a)
  put_subject(edit db, "9A", "History", "ravi", history_a)
  put_subject(edit db, "9A", "Science", "anjali", science_a)
  put_subject(edit db, "9B", "Maths", "meera", maths_b)
  put_subject(edit db, "9B", "Science", "anjali", science_b)
  db
}

pub const monday_afternoon = moment(1, "14:30")

// The same, with one subject's count given as the scene begins.
pub fn counted(subject_id: Str, periods: PeriodCount) -> State {
  var db = small_state()
  put_count(edit db, subject_id, periods)
  db
}

// Ravi has twelve periods of History before the exam.
pub fn ravi_needs(periods: PeriodCount) -> State { counted("9A History", periods) }

pub fn put_count(edit db: State, subject_id: Str, periods: PeriodCount) {
  db.counts.put(subject_id, Count { periods, start: slot(2, 1), counted_on: march(1) })
}

// A request between two subjects, which is later than every loan so far.
pub fn loan(db: State, lender_id: Str, borrower_id: Str, at: Slot) -> Loan {
  Loan {
    class_id: lender_id.cut(' ').0,
    slot: at,
    lender: party(db, lender_id),
    borrower: party(db, borrower_id),
    status: :asked,
    changed_at: moment(1, "08:00") + 1s * db.loans.size(),
  }
}

fn party(db: State, subject_id: Str) -> Party {
  Party {
    subject_id,
    teacher_id: db.subjects.get(subject_id)?.teacher_id else panic("no such subject"),
  }
}

// Saves an accepted loan, without asking whether it's possible.
pub fn put_loan(edit db: State, lender_id: Str, borrower_id: Str, at: Slot) {
  accepted = Loan { ..loan(db, lender_id, borrower_id, at), status: :accepted }
  db.loans.put("loan {db.loans.size()}", accepted)
}

fn put_subject(
  edit db: State,
  class_id: Str,
  name: Str,
  teacher_id: Str,
  weekly: [(Weekday, Period)],
) {
  id: Text = "{class_id} {name}"
  db.subjects.put(id, Subject { class_id, name, teacher_id, color: 0 })
  for (weekday, period) in weekly { db.timetable.put((weekday, period, class_id), id) }
}

// ## Accounts, for a test that has no server

// Returns the new account's id.
pub fn put_account(edit accounts: Members, name: Str) -> Text {
  var tx = saved_state.fake_tx("", monday_afternoon)
  tx.members = copy accounts
  added = members.add_account(edit tx, "{name}@example.com", members.no_password(), database)
  accounts = tx.members
  copy added.id
}

pub fn with_disabled(accounts: Members, ids: [Text]) -> Members {
  var tx = saved_state.fake_tx("", monday_afternoon)
  tx.members = copy accounts
  for id in ids {
    members.disable(edit tx, id, members.allowed_by_app(), database)
  }

  tx.members
}

// ## In a scene

pub data School {
  head: TestClient,
  meera: TestClient,
  ravi: TestClient,
  anjali: TestClient,
  class_a: Text,
  class_b: Text,
  maths: Text,  // This and the next two are 9A's.
  history: Text,
  science: Text,
  maths_b: Text,
  science_b: Text,
  first_teachers: Map<Text, Text> = Map(),  // by subject id
}

pub fn small_school() -> School {
  head = principal()
  (meera, meera_id) = invited("Meera Iyer")
  (ravi, ravi_id) = invited("Ravi Nair")
  (anjali, anjali_id) = invited("Anjali Das")
  _ = head.send(Server.term.set_exam(Edit.of(none, march(29))))
  (class_a, class_b) = (head.send(Server.classes.add("9A")), head.send(Server.classes.add("9B")))
  var school = School {
    maths: add_subject(head, class_a, "Maths", meera_id, maths_a),
    history: add_subject(head, class_a, "History", ravi_id, history_a),
    science: add_subject(head, class_a, "Science", anjali_id, science_a),
    maths_b: add_subject(head, class_b, "Maths", meera_id, maths_b),
    science_b: add_subject(head, class_b, "Science", anjali_id, science_b),
    head,
    meera,
    ravi,
    anjali,
    class_a,
    class_b,
  }

  for id in [school.maths, school.maths_b] { school.first_teachers[id] = meera_id }
  for id in [school.science, school.science_b] { school.first_teachers[id] = anjali_id }
  school.first_teachers[school.history] = ravi_id
  school
}

// It names the teacher that the lending subject began with.
pub fn School.wish(self, borrower_id: Str, lender_id: Str, at: Slot) -> Wish {
  teacher_id = @first_teachers.get(lender_id) else panic("no such subject")
  Wish { borrower_id, lender_id, teacher_id, slot: at }
}

pub fn add_subject(
  head: TestClient,
  class_id: Str,
  name: Str,
  teacher_id: Str,
  weekly: [(Weekday, Period)],
) -> Text {
  id = head.send(Server.subjects.add(class_id, Details { name, teacher_id }))
  for (weekday, period) in weekly {
    assign(head, Cell { class_id, weekday, period, subject_id: none }, id)
  }

  id
}

pub fn assign(head: TestClient, cell: Cell, subject_id: Text?) {
  head.send(Server.weekly.assign(Seen.of(cell), subject_id))
}

// Gives one of 9A's subjects to the teacher who was invited by that name.
pub fn School.hand_over(self, subject_id: Str, teacher: Str) {
  taught = @head.send(Server.subjects.of_class(@class_a)).subjects
  subject = taught.first_where(it => it.id == subject_id) else panic("no such subject")
  was = Details { name: subject.name, teacher_id: subject.teacher_id }
  handed_over = Details { ..was, teacher_id: id_of(@head, teacher) }
  _ = @head.send(Server.subjects.update(subject_id, Edit.of(was, handed_over)))
}

pub fn set_count(teacher: TestClient, subject_id: Str, periods: PeriodCount) {
  shown = teacher.send(Server.progress.mine()).first_where(it => it.subject.id == subject_id)
  _ = teacher.send(Server.progress.set_count(subject_id, Edit.of(shown?.outlook?.needed, periods)))
}

pub fn School.outlook(self, subject_id: Str) -> Outlook {
  found = @head.send(Server.progress.of_school()).first_where(it => it.subject.id == subject_id)
  found?.outlook else panic("it has no count")
}

// How many periods 9A's Maths and History have before the exam.
pub fn School.available(self) -> (Int, Int) {
  (@outlook(@maths).available, @outlook(@history).available)
}

// The server takes a moment to notice that its clock has been moved.
pub fn skip_days(days: Int) {
  move_clock(day * days)
  wait(3s)
}
