import calls { Edit }
import server/scenarios
import ../share/school_time { march, slot }
import ./calendar { holiday }
import ./loans { Wish, anjali_asks, meera_asks }
import ./main { play }
import ./people { id_of }
import ./school { School, assign, set_count, skip_days, small_school }
import ./weekly { Cell }
import ./loan_lists
import ./term

// 9A Maths is 5 short. History can spare 4, and Science 2.
pub fn school_behind() -> School {
  school = small_school()
  set_count(school.meera, school.maths, 12)
  set_count(school.ravi, school.history, 8)
  set_count(school.anjali, school.science, 2)
  school
}

pub fn maths_plan(school: School) -> Plan { school.meera.send(Server.catch_up.plan(school.maths)) }

// The days in the plan for 9A Maths, History's and then Science's, and how many are uncovered.
pub fn planned(school: School) -> (List<Int>, List<Int>, Int) {
  found = maths_plan(school)
  (days_from(found, school.history), days_from(found, school.science), found.uncovered)
}

fn days_from(found: Plan, lender_id: Str) -> List<Int> {
  found.picks.filter(pick => pick.lender_id == lender_id).map(pick => Int(pick.slot.date.day))
}

fn meera_asks_science(school: School, day: Int) {
  wish = Wish { borrower_id: school.maths, lender_id: school.science, slot: slot(day, 1) }
  _ = school.meera.send(Server.loans.ask(wish, none))
}

test "a plan takes from whoever has the most left, and saves nothing" with scenarios {
  play(() => {
    school = school_behind()
    expect maths_plan(school).picks.map(pick => pick.slot)
      == [slot(3, 1), slot(4, 2), slot(5, 3), slot(10, 1), slot(11, 2)]
    expect planned(school) == ([4, 5, 11], [3, 10], 0)
    expect school.meera.send(Server.loan_lists.mine()).is_empty()
    expect school.ravi.send(Server.catch_up.plan(school.maths)) fails e and e.kind is :forbidden
  })
}

// Anjali has asked for History's Fri 5, and Meera for 9B's second period on Thu 4. Returns the id
// of Anjali's request.
pub fn ask_around_the_plan(school: School) -> Text {
  rival = anjali_asks(school, 5)
  expect planned(school) == ([4, 5, 11], [3, 10], 0)
  set_count(school.anjali, school.science_b, 6)
  wish = Wish { borrower_id: school.maths_b, lender_id: school.science_b, slot: slot(4, 2) }
  _ = school.meera.send(Server.loans.ask(wish, none))
  rival
}

test "a plan ignores others' requests, and skips a time that its teacher has asked for"
    with scenarios {
  play(() => {
    school = school_behind()
    _ = ask_around_the_plan(school)
    expect planned(school) == ([5, 11, 12], [3, 10], 0)
  })
}

test "waiting requests make a plan smaller, unless their lender is disabled" with scenarios {
  play(() => {
    school = school_behind()
    _ = meera_asks(school, 26)
    meera_asks_science(school, 24)
    expect planned(school) == ([4, 5], [3], 0)
    school.head.send(Server.people.set_disabled(id_of(school.head, "Anjali"), true))
    expect planned(school) == ([4, 5, 11], [], 1)
  })
}

test "waiting requests count only up to what their lender can spare" with scenarios {
  play(() => {
    school = school_behind()
    for day in [5, 12, 19, 26] { _ = meera_asks(school, day) }
    expect planned(school) == ([], [3], 0)
    set_count(school.ravi, school.history, 11)
    expect planned(school) == ([], [3, 10], 2)
  })
}

test "a plan puts two periods on one day only when it has to" with scenarios {
  play(() => {
    school = school_behind()
    cell = Cell { class_id: school.class_a, weekday: 4, period: 4, subject_id: none }
    assign(school.head, cell, school.science)
    set_count(school.anjali, school.science, 4)
    expect maths_plan(school).picks.map(pick => pick.slot)
      == [slot(3, 1), slot(4, 2), slot(5, 3), slot(10, 1), slot(11, 2)]

    _ = school.head.send(Server.term.set_exam(Edit.of(march(29), march(8))))
    set_count(school.meera, school.maths, 6)
    set_count(school.ravi, school.history, 0)
    set_count(school.anjali, school.science, 0)
    expect planned(school) == ([4, 5], [3, 4], 1)
    expect maths_plan(school).picks[2].slot == slot(4, 4)
  })
}

test "a plan leaves out today's periods, which can still be asked for" with scenarios {
  play(() => {
    school = school_behind()
    scenarios.move_clock(40h)  // to 6:30 am on Wed 3
    scenarios.wait(3s)
    expect planned(school) == ([4, 5, 11, 12], [10], 0)
    meera_asks_science(school, 3)
  })
}

fn reasons(school: School) -> List<Text> { maths_plan(school).why_empty }

test "an empty plan says why" with scenarios {
  play(() => {
    school = small_school()
    expect reasons(school) == ["Say how many periods you still need first."]
    set_count(school.meera, school.maths, 7)
    expect reasons(school) == ["This subject isn't behind."]

    set_count(school.meera, school.maths, 8)
    set_count(school.ravi, school.history, 12)
    expect reasons(school) == [
      "Ravi Nair has no period of History to spare.",
      "Anjali Das hasn't said how many periods Science still needs.",
    ]

    set_count(school.ravi, school.history, 11)
    expect reasons(school) == []
    _ = meera_asks(school, 5)
    expect reasons(school) == ["The requests that are waiting would cover what you're short."]

    set_count(school.meera, school.maths, 9)
    school.head.send(Server.people.set_disabled(id_of(school.head, "Anjali"), true))
    expect reasons(school) == [
      "Ravi Nair can spare 1 period of History, and you've already asked for that many.",
      "Anjali Das's account is disabled, so Science can't lend.",
    ]

    // History is left with Tue 2, when Meera has 9B.
    set_count(school.ravi, school.history, 0)
    _ = school.head.send(Server.term.set_exam(Edit.of(march(29), march(3))))
    expect reasons(school)[0].starts_with("Ravi Nair can spare 1 period of History, but from")
    skip_days(2)
    expect reasons(school) == ["The exams have begun."]
  })
}
