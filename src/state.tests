// These tests break each rule in `State.rules` on purpose. The mutations never do, so nothing else
// would notice if a rule were weakened or removed.
import ../share/school_time { bells_at, march, moment, slot }
import ./calendar { holiday }
import ./school { counted }

// Returns the name of the rule that stops `user_id` from making this edit, or none.
fn broken_rule(user_id: Str, make_edit: fn(edit State)) -> Text? {
  before = counted("9A History", 10)
  role = if user_id == "principal" { Role.principal } else { Role.teacher }
  var after = copy before, tx = saved_state.fake_tx(user_id, moment(2, "15:00"), role.rank())
  make_edit(edit after)
  saved_state.run_rules(before, after, edit tx)
  (tx.broken_rule?.text()).map(line => copy Str(line))
}

test "only the principal names someone else" {
  expect broken_rule(each("meera", "principal"), db => db.names.put("meera", "M")) is none
  expect broken_rule("ravi", db => db.names.put("meera", "M"))
    == "only the principal names someone else"
}

fn set_up(edit db: State, part: Int) {
  match part {
    0 => db.classes.put("9C", "9C")
    1 => db.exam = Date.of(2027, 12, 1)
    2 => db.bells = bells_at(["09:00", "10:00", "11:00"])
    3 => _ = db.subjects.update("9A Maths", subject => { subject.name = "Algebra" })
    4 => db.lost_days.put("holi", holiday(22))
    else => db.timetable.remove((1, 1, "9A"))
  }
}

test "only the principal sets up the school" {
  part = each(0..6)
  expect broken_rule("principal", db => set_up(edit db, part)) is none
  expect broken_rule("meera", db => set_up(edit db, part))
    == "only the principal sets up the school"
}

test "a subject has a class and a teacher" {
  rule = "a subject has a class and a teacher"
  expect broken_rule("principal", db => db.classes.remove("9A")) == rule
  expect broken_rule("principal", db => db.names.remove("ravi")) == rule
}

test "a weekly period has a bell and a subject" {
  key = each((7, 1, "9A"), (1, 9, "9A"), (1, 8, "9B"))
  expect broken_rule("principal", db => db.timetable.put(key, "9A Maths"))
    == "a weekly period has a bell and a subject"
}

test "the timetable gives no teacher two classes" {
  rule = "the timetable gives no teacher two classes"
  expect broken_rule("principal", db => db.timetable.put((1, 1, "9B"), "9B Science")) is none
  expect broken_rule("principal", db => db.timetable.put((1, 1, "9B"), "9B Maths")) == rule
  expect broken_rule("principal", db => {
    _ = db.subjects.update("9A History", subject => { subject.teacher_id = "meera" })
  }) == rule
}

test "only its teacher says how many periods a subject needs" {
  rule = "only its teacher says how many periods a subject needs"
  up_to_date = Count { periods: 9, start: slot(3, 1), counted_on: march(1) }
  lower = Count { ..up_to_date, periods: 2 }
  expect broken_rule("ravi", db => db.counts.put("9A History", lower)) is none
  expect broken_rule("principal", db => db.counts.put("9A History", up_to_date)) is none

  other = each("meera", "principal")
  expect broken_rule(other, db => db.counts.put("9A History", lower)) == rule
  expect broken_rule(other, db => db.counts.remove("9A History")) == rule
}
