// These tests break each rule in `State.rules` on purpose. The mutations never do, so nothing else
// would notice if a rule were weakened or removed.
import time { TimeOfDay }

// Returns the name of the rule that stops `user_id` from making this edit, or none.
fn broken_rule(user_id: Str, make_edit: fn(edit State)) -> Text? {
  before = State {}
  role = if user_id == "principal" { Role.principal } else { Role.teacher }
  var after = copy before, tx = saved_state.fake_tx(user_id, Moment.epoch(), role.rank())
  make_edit(edit after)
  saved_state.run_rules(before, after, edit tx)
  (tx.broken_rule?.text()).map(line => copy Str(line))
}

test "only the principal names someone else" {
  expect broken_rule(each("meera", "principal"), db => db.names.put("meera", "M")) is none
  expect broken_rule("ravi", db => db.names.put("meera", "M"))
    == "only the principal names someone else"
}

fn set_up(edit db: State, part: Int) {
  match part {
    0 => db.classes.put("9C", "9C")
    1 => db.exam = Date.of(2027, 12, 1)
    else => db.bells = [TimeOfDay.from_ms_since_midnight(0)]
  }
}

test "only the principal sets up the school" {
  part = each(0..3)
  expect broken_rule("principal", db => set_up(edit db, part)) is none
  expect broken_rule("meera", db => set_up(edit db, part))
    == "only the principal sets up the school"
}
