import calls { Edit, ExportCall }
import test_tabs { BrowserTab, css }
import server/scenarios { kill, start }
import ../share/lost_days { LostDays }
import ../share/outlook { Finish }
import ../share/school_time { april, march, slot }
import ./calendar
import ./classes
import ./dry_runs
import ./loan_lists
import ./loans
import ./main { play }
import ./testing/days { holiday, like_tuesday }
import ./testing/school { School, school_behind }
import ./testing/steps { assign, lend, mail_to, news_for, refusals, set_count, skip_days }
import ./weekly { Cell }
import ./weeks

// The call that removes the first one.
fn removal(school: School) -> ExportCall<()> {
  Server.make_up_days.remove(Seen.of(listed(school)[0]))
}

fn listed(school: School) -> List<Entry> { school.meera.send(Server.make_up_days.list()) }

fn finishes(school: School) -> List<Finish> {
  [school.maths, school.history, school.science].map(id => school.outlook(id).finish)
}

test "a make-up day counts toward finishing dates, outlasts a restart, and can be removed"
    with scenarios {
  play(() => {
    school = school_behind()
    school.make_up(like_tuesday(13))
    for _ in 0..2 {
      expect school.margins() == [-4, 5, 2]
      expect finishes(school) == [:on(april(6)), :on(march(16)), :on(march(10))]
      kill()
      start([])
    }

    school.head.send(removal(school))
    expect school.margins() == [-5, 4, 2] and finishes(school)[0] == :on(april(12))
  })
}

test "a make-up day for one class leaves the others alone, and goes with its last class"
    with scenarios {
  play(() => {
    school = school_behind()
    set_count(school.anjali, school.science_b, 6)
    school.make_up(like_tuesday(13, [school.class_a]))
    expect school.margins() == [-4, 5, 2] and school.outlook(school.science_b).spare() == 2
    expect finishes(school) == [:on(april(6)), :on(march(16)), :on(march(10))]

    school.make_up(like_tuesday(20, [school.class_b, school.class_a]))
    school.make_up(like_tuesday(27))
    expect listed(school).map(it => it.class_names.join(", ")) == ["9A", "9A, 9B", ""]
    skip_days(each(0, 28))
    school.remove_class(school.class_a)
    expect listed(school).map(it => (it.date, it.class_names.join(", ")))
      == [(march(20), "9B"), (march(27), "")]
  })
}

test "a make-up day's period is planned and lent, and its loan goes with the day" with scenarios {
  play(() => {
    school = school_behind()
    school.make_up(Details { date: march(6), follows: 4 })
    expect school.planned() == ([4, 5, 6, 11], [3], 0)
    expect school.maths_plan().picks[3].slot == slot(6, 2)
    school.send_plan()
    lend(school.ravi, [4, 5, 6, 11])
    lend(school.anjali, [3])
    expect finishes(school)[0] == :on(march(23))

    expect school.head.send(Server.dry_runs.of_proposal(:remove_make_up_day(march(6))))
      == ["9A on Sat 6 Mar, period 2, lent to Meera Iyer"]
    scenarios.wait(5s)
    since = scenarios.checkpoint()
    school.head.send(removal(school))
    off = "The loan of 9A on Sat 6 Mar, period 2 is off. "
      + "The timetable has changed, and History no longer has that period."
    expect news_for(school.meera).has(off) and news_for(school.ravi) == [off]
    expect mail_to("meera", since) == [off] and mail_to("ravi", since) == [off]
    expect school.head.send(Server.loan_lists.register()).size == 4
    expect school.margins() == [-1, 1, 1]
  })
}

fn give_saturday(school: School, class_id: Str, period: Int, subject_id: Text) {
  assign(school.head, Cell { class_id, weekday: 6, period, subject_id: none }, subject_id)
}

// History has periods 1 and 2 on Saturdays, and has lent those of Sat 13 to Maths and to Science.
fn school_with_saturday_loans() -> School {
  school = school_behind()
  for (period, borrower_id) in [(1, school.maths), (2, school.science)] {
    give_saturday(school, school.class_a, period, school.history)
    _ = school.borrow(borrower_id, school.history, slot(13, period))
  }

  school
}

test "a new make-up day cancels just the loans whose period changes hands" with scenarios {
  play(() => {
    school = school_with_saturday_loans()
    expect school.head.send(Server.dry_runs.of_proposal(:add_make_up_day(like_tuesday(13))))
      == ["9A on Sat 13 Mar, period 1, lent to Meera Iyer"]
    school.make_up(like_tuesday(13))
    expect school.meera.send(Server.loan_lists.mine()).map(it => it.stage) == [:cancelled]
    expect school.anjali.send(Server.loan_lists.mine()).map(it => it.stage) == [:agreed]
    expect school.margins() == [-4, 10, 3]
  })
}

test "lost days go by date, whatever timetable a make-up day follows" with scenarios {
  play(() => {
    school = school_behind()
    school.make_up(like_tuesday(13))
    school.head.send(Server.calendar.add(holiday(9)))
    expect school.margins() == [-5, 4, 2]
    school.head.send(Server.calendar.add(LostDays { ..holiday(13), last_period: 1 }))
    expect school.margins() == [-6, 4, 2]
  })
}

test "a make-up day's periods take counts down, and it can't be removed once it has come"
    with scenarios {
  play(() => {
    school = school_behind()
    school.make_up(like_tuesday(6))
    for days in [5, 2] {
      skip_days(days)
      if days == 5 {
        (maths, history) = (school.outlook(school.maths), school.outlook(school.history))
        expect (maths.needed, maths.available, history.needed, history.available) == (10, 6, 4, 9)
      }

      expect school.head.send(removal(school)) fails e
        and e.message == "A make-up day can't be removed once its date has come."
    }

    // A later timetable doesn't alter what was taught then.
    cell = Cell { class_id: school.class_a, weekday: 2, period: 2, subject_id: school.history }
    assign(school.head, cell, none)
    expect school.outlook(school.history).needed == 4
  })
}

test "a make-up day has to make sense, and only the principal adds or removes one" with scenarios {
  play(() => {
    school = school_behind()
    school.make_up(like_tuesday(13, [school.class_a]))
    out_of_range = "Choose a Saturday after today, and within a year."
    not_a_weekday = "A make-up day has to follow a weekday from Monday to Friday."
    mistakes = [
      (like_tuesday(12), "Choose a Saturday. That date is a Friday."),
      (Details { date: Date { year: 2027, month: 2, day: 27 }, follows: 2 }, out_of_range),
      (Details { date: Date { year: 2028, month: 3, day: 4 }, follows: 2 }, out_of_range),
      (Details { date: march(20), follows: 0 }, not_a_weekday),
      (Details { date: march(20), follows: 6 }, not_a_weekday),
      (Details { date: march(20), follows: 7 }, not_a_weekday),
      (
        like_tuesday(13, [school.class_b]),
        "Sat 13 Mar is already a make-up day. To change it, remove it first.",
      ),
      (like_tuesday(20, ["gone"]), "That class has been removed."),
    ]

    for (details, message) in mistakes {
      expect school.make_up(details) fails e and e.message == message
    }

    for call in [Server.make_up_days.add(like_tuesday(20)), removal(school)] {
      expect school.meera.send(call) fails e and e.kind is :forbidden
    }

    expect listed(school).map(it => it.date) == [march(13)]
    school.make_up(Details { date: Date { year: 2028, month: 2, day: 26 }, follows: 5 })
    skip_days(5)
    expect school.make_up(like_tuesday(6)) fails e and e.message == out_of_range
  })
}

test "a make-up day isn't added if it would give a teacher two classes" with scenarios {
  play(() => {
    school = school_behind()
    give_saturday(school, school.class_b, 1, school.maths_b)
    expect school.make_up(like_tuesday(13, [school.class_a])) fails e
      and e.message.starts_with("That would give Meera Iyer both 9A and 9B in period 1")
    expect listed(school).is_empty()

    school.make_up(like_tuesday(6, [school.class_a, school.class_b]))
    school.head.send(Server.calendar.add(LostDays { ..holiday(13), class_ids: [school.class_b] }))
    school.make_up(like_tuesday(13, [school.class_a]))
    expect school.margins() == [-3, 6, 2]
  })
}

test "a make-up day that has been replaced isn't removed from a stale screen" with scenarios {
  play(() => {
    school = school_behind()
    school.make_up(like_tuesday(13))
    stale = removal(school)
    school.head.send(removal(school))
    school.make_up(Details { date: march(13), follows: 3 })
    expect school.head.send(stale) fails _
    expect school.margins() == [-5, 4, 3]
  })
}

// ## On the Calendar

fn add_on_page(tab: BrowserTab, date: Str, weekday: Str, class_name: Str? = none) {
  tab.click("Add a make-up day")
  tab.type("Saturday", date)
  tab.type("Follows", "{weekday}'s timetable")
  if class_name is some(name) {
    tab.type("Only these classes", name)
    tab.click(css("[role=option]", text: name))
  }

  tab.click("Add")
}

// How many of each weekday are left, from Monday to Saturday.
fn tally(tab: BrowserTab) -> Text {
  tab.texts(css(".stats dd:first-of-type")).map(text => text.replace(" left", "")).join(" ")
}

test "everyone sees the make-up days in the month, the list and the tally"
    with scenarios, test_tabs {
  play(() => {
    school = school_behind()
    (office, staffroom) = (school.head.open_tab("/calendar"), school.meera.open_tab("/calendar"))
    add_on_page(office, "2027-03-20", "Tuesday", class_name: "9A")
    expect tally(office) == "3 4 4 4 4 4"
    add_on_page(office, "2027-03-13", "Tuesday")
    add_on_page(office, "2027-04-03", "Friday")

    scenarios.wait(2s)
    expect tally(staffroom) == "3 5 4 4 4 3"
    expect staffroom.texts(css(".make-up :is(span, small)"))
      == ["13", "As Tue", "20", "As Tue", "9A", "3", "As Fri"]
    expect staffroom.texts(css(".make-up-days li")) == [
      "Tuesday's timetable Sat 13 Mar · Whole school",
      "Tuesday's timetable Sat 20 Mar · 9A",
      "Friday's timetable Sat 3 Apr · Whole school",
    ]
    expect not staffroom.is_visible("Add a make-up day")
      and staffroom.count(css(".make-up-days button")) == 0

    // If it's lost, it's a Tuesday that's lost.
    school.head.send(Server.calendar.add(holiday(13)))
    scenarios.wait(2s)
    expect tally(office) == "3 4 4 4 4 3"
    expect office.texts(css(".stats div:has(.danger) dt")) == ["Tuesdays"]

    office.click("Remove the make-up day on Sat 13 Mar")
    office.click("Remove")
    expect office.texts(css(".stats div:has(.danger) dt")) == ["Saturdays"]
    expect listed(school).size == 2
  })
}

test "the principal is told why a make-up day is refused, and can put it right"
    with scenarios, test_tabs {
  play(() => {
    school = school_behind()
    tab = school.head.open_tab("/calendar")
    add_on_page(tab, "2027-03-12", "Thursday")
    expect tab.is_visible("Choose a Saturday. That date is a Friday.") and listed(school).is_empty()
    tab.type("Saturday", "2027-03-13")
    tab.click("Add")
    expect listed(school) == [Entry { date: march(13), follows: 4, class_names: [] }]
  })
}

test "the week's editor says which make-up day is in a period's way" with scenarios, test_tabs {
  play(() => {
    school = school_behind()
    school.make_up(like_tuesday(13, [school.class_a]))
    tab = school.head.open_tab("/setup/{school.class_b}")
    tab.click("Saturday, period 1: free")
    expect tab.screen().contains("both 9A and 9B in period 1 of the make-up day on Sat 13 Mar.")
    expect tab.is_visible("Saturday, period 1: free")
  })
}

test "the principal is warned before adding or removing a make-up day cancels a loan"
    with scenarios, test_tabs {
  play(() => {
    school = school_with_saturday_loans()
    tab = school.head.open_tab("/calendar")
    add_on_page(tab, "2027-03-13", "Tuesday")
    expect tab.is_visible("This would cancel 1 loan")
    tab.click("Go back")
    expect listed(school).is_empty()
    tab.click("Add")
    tab.click("Go ahead")
    expect school.margins() == [-4, 10, 3]

    school.make_up(Details { date: march(6), follows: 5 })
    _ = school.meera_borrows(6)
    scenarios.wait(2s)
    for (answer, days_left) in [("Go back", 2), ("Go ahead", 1)] {
      tab.click("Remove the make-up day on Sat 6 Mar")
      tab.click("Remove")
      expect tab.is_visible("This would cancel 1 loan")
      tab.click(answer)
      expect listed(school).size == days_left
    }
  })
}

test "from its own date on, a make-up day is still listed, but has no Remove"
    with scenarios, test_tabs {
  (days, can_remove, is_earlier, offered) = each(
    (4, true, false, "2027-03-06"),
    (5, false, false, "2027-03-13"),
    (6, false, true, "2027-03-13"),
  )
  play(() => {
    school = school_behind()
    school.make_up(like_tuesday(6))
    skip_days(days)
    tab = school.head.open_tab("/calendar")
    expect tab.is_visible("Earlier make-up days") == is_earlier
    if is_earlier { tab.click("Earlier make-up days") }
    expect tab.is_visible("Sat 6 Mar · Whole school")
    expect tab.is_visible("Remove the make-up day on Sat 6 Mar") == can_remove
    tab.click("Add a make-up day")
    expect tab.value("Saturday") == offered
  })
}

test "make-up days fit a phone, with the longest names" with scenarios, test_tabs {
  set_time_limit(120s)
  play(() => {
    school = school_behind()
    _ = school.head.send(Server.classes.rename(school.class_a, Edit.of("9A", "W".repeat(20))))
    school.make_up(Details {
      date: march(6),
      follows: 3,
      class_ids: [school.class_a, school.class_b],
    })

    (office, staffroom) = (school.head.open_tab("/calendar"), school.meera.open_tab("/"))
    for width in [1280, 360] {
      for tab in [office, staffroom] { tab.resize(width, 740) }
      expect staffroom.is_visible("Wednesday's timetable")
      expect not staffroom.overflows_horizontally(css("html, tbody th"))
    }

    expect not office.overflows_horizontally(css("html, main, .make-up, .follows, .make-up-days"))
    office.click("Add a make-up day")
    expect not office.overflows_horizontally(css("html, dialog"))
  })
}

// ## At the same time

test "of a make-up day and a weekly period that clash, just one is saved" with scenarios {
  play(() => {
    school = school_behind()
    cell = Cell { class_id: school.class_b, weekday: 6, period: 1, subject_id: none }
    placing = (school.head, Server.weekly.assign(Seen.of(cell), school.maths_b))
    adding = (school.head, Server.make_up_days.add(like_tuesday(13, [school.class_a])))
    simulate(only: [], () => {
      expect refusals([placing, adding]) == 1
      lessons = school.meera.send(Server.weeks.mine(march(13))).lessons
      expect lessons.count(it => it.slot == slot(13, 1)) == 1
    })
  })
}

test "a period that's accepted as its make-up day is removed doesn't stay lent" with scenarios {
  play(() => {
    school = school_behind()
    school.make_up(like_tuesday(13))
    accepting = Server.loans.accept(school.ask(school.science, school.history, slot(13, 2)))
    sends = [(school.ravi, accepting), (school.head, removal(school))]
    simulate(only: [], () => {
      _ = refusals(sends)
      expect school.anjali.send(Server.loan_lists.mine()).map(it => it.stage) == [:cancelled]
      expect school.margins() == [-5, 4, 2]
    })
  })
}
