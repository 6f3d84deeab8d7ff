import calls { Edit }
import test_tabs { BrowserTab, css }
import server/scenarios
import ../share/names { NoteText }
import ../share/school_time { march, slot }
import ./calendar
import ./loan_lists
import ./main { play }
import ./term
import ./testing/days { holiday }
import ./testing/school { School, school_behind, small_school }
import ./testing/steps { assign, lend, set_count, skip_days }
import ./weekly { Cell }

fn meera_asks_science(school: School, day: Int) {
  _ = school.ask(school.maths, school.science, slot(day, 1))
}

test "a plan takes from whoever has the most left, and saves nothing" with scenarios {
  play(() => {
    school = school_behind()
    expect school.maths_plan().picks.map(pick => pick.slot)
      == [slot(3, 1), slot(4, 2), slot(5, 3), slot(10, 1), slot(11, 2)]
    expect school.planned() == ([4, 5, 11], [3, 10], 0)
    expect school.meera.send(Server.loan_lists.mine()).is_empty()
    expect school.ravi.send(Server.catch_up.plan(school.maths)) fails e and e.kind is :forbidden
  })
}

test "a plan ignores others' requests, and skips a time that its teacher has asked for"
    with scenarios {
  play(() => {
    school = school_behind()
    _ = school.ask_around_the_plan()
    expect school.planned() == ([5, 11, 12], [3, 10], 0)
  })
}

test "waiting requests make a plan smaller, unless their lender is disabled" with scenarios {
  play(() => {
    school = school_behind()
    _ = school.meera_asks(26)
    meera_asks_science(school, 24)
    expect school.planned() == ([4, 5], [3], 0)
    school.set_disabled("Anjali", true)
    expect school.planned() == ([4, 5, 11], [], 1)
  })
}

test "waiting requests count only up to what their lender can spare" with scenarios {
  play(() => {
    school = school_behind()
    for day in [5, 12, 19, 26] { _ = school.meera_asks(day) }
    expect school.planned() == ([], [3], 0)
    set_count(school.ravi, school.history, 11)
    expect school.planned() == ([], [3, 10], 2)
  })
}

test "a plan puts two periods on one day only when it has to" with scenarios {
  play(() => {
    school = school_behind()
    cell = Cell { class_id: school.class_a, weekday: 4, period: 4, subject_id: none }
    assign(school.head, cell, school.science)
    set_count(school.anjali, school.science, 4)
    expect school.maths_plan().picks.map(pick => pick.slot)
      == [slot(3, 1), slot(4, 2), slot(5, 3), slot(10, 1), slot(11, 2)]

    _ = school.head.send(Server.term.set_exam(Edit.of(march(29), march(8))))
    set_count(school.meera, school.maths, 6)
    set_count(school.ravi, school.history, 0)
    set_count(school.anjali, school.science, 0)
    expect school.planned() == ([4, 5], [3, 4], 1)
    expect school.maths_plan().picks[2].slot == slot(4, 4)
  })
}

test "a plan leaves out today's periods, which can still be asked for" with scenarios {
  play(() => {
    school = school_behind()
    scenarios.move_clock(40h)  // to 6:30 am on Wed 3
    scenarios.wait(3s)
    expect school.planned() == ([4, 5, 11, 12], [10], 0)
    meera_asks_science(school, 3)
  })
}

fn reasons(school: School) -> List<Text> { school.maths_plan().why_empty }

test "an empty plan says why" with scenarios {
  play(() => {
    school = small_school()
    expect reasons(school) == ["Say how many periods you still need first."]
    set_count(school.meera, school.maths, 7)
    expect reasons(school) == ["This subject isn't behind."]

    set_count(school.meera, school.maths, 8)
    set_count(school.ravi, school.history, 12)
    expect reasons(school) == [
      "Ravi Nair has no period of History to spare.",
      "Anjali Das hasn't said how many periods Science still needs.",
    ]

    set_count(school.ravi, school.history, 11)
    expect reasons(school) == []
    _ = school.meera_asks(5)
    expect reasons(school) == ["The requests that are waiting would cover what you're short."]

    set_count(school.meera, school.maths, 9)
    school.set_disabled("Anjali", true)
    expect reasons(school) == [
      "Ravi Nair can spare 1 period of History, and you've already asked for that many.",
      "Anjali Das's account is disabled, so Science can't lend.",
    ]

    // History is left with Tue 2, when Meera has 9B.
    set_count(school.ravi, school.history, 0)
    _ = school.head.send(Server.term.set_exam(Edit.of(march(29), march(3))))
    expect reasons(school)[0].starts_with("Ravi Nair can spare 1 period of History, but from")
    skip_days(2)
    expect reasons(school) == ["The exams have begun."]
  })
}

// ## The page

fn open_plan(school: School) -> BrowserTab {
  tab = school.meera.open_tab("/")
  tab.click("Plan a catch-up for 9A Maths")
  tab
}

fn listed(tab: BrowserTab) -> List<Text> { tab.texts(css(".periods .when")) }

// A subject's finishing date and margin now, and then if the ticked periods were accepted.
fn figures(tab: BrowserTab, subject: Str) -> List<Text> {
  tab.texts(css("dl[aria-label='{subject}'] dd > *"))
}

test "a teacher sees a plan and what it would do, and sends it with a note"
    with scenarios, test_tabs {
  play(() => {
    school = school_behind()
    tab = open_plan(school)
    expect tab.texts(css("section h2")) == ["Your Maths", "Ravi Nair", "Anjali Das"]
    expect listed(tab) == [
      "Thu 4 Mar, period 2",
      "Fri 5 Mar, period 3",
      "Thu 11 Mar, period 2",
      "Wed 3 Mar, period 1",
      "Wed 10 Mar, period 1",
    ]

    expect figures(tab, "Maths") == ["Mon 12 Apr", "5 periods short", "Tue 23 Mar", "None to spare"]
    expect figures(tab, "History") == ["Thu 18 Mar", "4 to spare", "Thu 25 Mar", "1 to spare"]
    expect figures(tab, "Science") == ["Wed 10 Mar", "2 to spare", "Wed 24 Mar", "None to spare"]

    tab.type("A note, if you like", "x".repeat(301))
    tab.click("Ask for 5 periods")
    expect tab.is_visible("Keep the note to 300 characters.")
    tab.type("A note, if you like", "I was ill")
    tab.click("Ask for 5 periods")
    expect tab.address() == "/" and tab.texts(css(".awaited")) == ["5 requests waiting"]
    expect school.ravi.send(Server.loan_lists.to_answer()).map(it => it.borrower.note)
      == [some("I was ill")]

    // Only a subject that's behind is offered a plan, and a lender isn't waiting for anything.
    ravi = school.ravi.open_tab("/")
    expect ravi.count(css(".awaited")) == 0 and not ravi.screen().contains("Plan a catch-up")
    skip_days(3)
    tab.reload()
    expect tab.texts(css(".awaited")) == ["3 requests waiting"]
  })
}

test "a plan that's out of date is refused, and replaced by a fresh one with the note kept"
    with scenarios, test_tabs {
  play(() => {
    school = school_behind()
    tab = open_plan(school)
    tab.type("A note, if you like", "I was ill")
    _ = school.head.send(Server.calendar.add(holiday(5)))
    scenarios.wait(2s)
    expect listed(tab).has("Fri 5 Mar, period 3")

    tab.click("Ask for 5 periods")
    expect tab.has_text(css(".refusal"), "Fri 5 Mar, period 3: That period is lost to Holiday.")
    expect school.meera.send(Server.loan_lists.mine()).is_empty()
    expect listed(tab).map(it => copy it.cut(',').0)
      == ["Thu 4 Mar", "Thu 11 Mar", "Fri 12 Mar", "Wed 3 Mar", "Wed 10 Mar"]
    expect tab.is_focused(css(".refusal"))
    expect tab.value("A note, if you like") == "I was ill"

    tab.click("Wed 10 Mar, period 1")
    expect figures(tab, "Maths")[2..] == ["Mon 29 Mar", "1 period short"]
    tab.click("Ask for 4 periods")
    expect tab.texts(css(".awaited")) == ["4 requests waiting"]
    expect school.anjali.send(Server.loan_lists.to_answer()).map(it => it.borrower.note)
      == [some("I was ill")]
  })
}

test "a plan with nothing ticked can't be sent, and a fresh one can be had"
    with scenarios, test_tabs {
  play(() => {
    school = school_behind()
    set_count(school.ravi, school.history, 12)
    tab = open_plan(school)
    expect tab.has_text(css(".uncovered"), "3 periods remain uncovered")
    for day in [3, 10] { tab.click("Wed {day} Mar, period 1") }
    expect tab.is_disabled("Ask for 0 periods")
    expect figures(tab, "Science") == ["Wed 10 Mar", "2 to spare", "Wed 10 Mar", "2 to spare"]

    set_count(school.ravi, school.history, 8)
    scenarios.wait(2s)
    tab.click("Plan afresh")
    expect not tab.is_disabled("Ask for 5 periods") and tab.count(css(".uncovered")) == 0
  })
}

test "the page says why a plan is empty, and how many periods are uncovered"
    with scenarios, test_tabs {
  play(() => {
    school = small_school()
    set_count(school.meera, school.maths, 8)
    tab = open_plan(school)
    expect tab.has_text(css(".uncovered"), "1 period remains uncovered")
    expect tab.is_visible("Ravi Nair hasn't said how many periods History still needs.")
    expect tab.count(css("main form")) == 0
  })
}

test "a colleague with two subjects is listed once, and gets a bundle for each"
    with scenarios, test_tabs {
  play(() => {
    school = school_behind()
    school.hand_over(school.science, "Ravi")
    tab = open_plan(school)
    expect tab.texts(css("section h2")) == ["Your Maths", "Ravi Nair"]
    expect tab.texts(css(".periods small"))
      == ["Science", "History", "History", "Science", "History"]
    tab.click("Ask for 5 periods")
    expect school.ravi.send(Server.loan_lists.to_answer()).map(it => it.bundled.size) == [2, 3]
  })
}

test "a plan, its bundles and their notices fit a phone, with the longest names"
    with scenarios, test_tabs {
  set_time_limit(120s)
  play(() => {
    school = school_behind()
    for (teacher, name) in [(school.meera, "Meera Iyer"), (school.ravi, "Ravi Nair")] {
      _ = teacher.send(Server.account.rename(Edit.of(name, "W".repeat(100))))
    }

    school.rename_subjects("W".repeat(39))

    (meera, ravi) =
      (school.meera.open_tab("/catch-up/{school.maths}"), school.ravi.open_tab("/loans"))
    for tab in [meera, ravi] { tab.resize(360, 740) }
    expect listed(meera).size == 5 and not meera.overflows_horizontally(css("html, main, section"))

    school.send_plan(note: NoteText("W".repeat(300)))
    for tab in [meera, ravi] {
      tab.visit("/loans")
      expect tab.count(css(".bundle")) > 0
      expect not tab.overflows_horizontally(css("html, .bundle"))
    }

    lend(school.ravi, [4])
    meera.visit("/")
    expect meera.count(css(".notices p")) == 1
    expect not meera.overflows_horizontally(css(".notices, .subject .actions"))
  })
}
