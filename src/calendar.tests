import calls
import test_tabs { css }
import server/scenarios { wait }
import ../share/school_time { march }
import ./main { play }
import ./testing/days { holiday }
import ./testing/school { School, school_all_counted, school_in_need, small_school }
import ./testing/steps { assign, set_count, skip_days }
import ./testing/users { invited, principal }
import ./weekly { Cell }

test "the calendar lists lost days, and counts the weekdays that are left"
    with scenarios, test_tabs {
  play(() => {
    school = small_school()
    (office, staffroom) = (school.head.open_tab("/calendar"), school.ravi.open_tab("/calendar"))
    office.click("Lose Mon 22 Mar")
    office.type("Occasion", "Holi")
    office.type("Last day, if more than one", "2027-03-23")
    office.click("Add")

    office.click("Lose Thu 4 Mar")
    office.type("Occasion", "Sports heats")
    office.click("All day")
    office.type("From period", "5")
    office.type("Only these classes", "9b")
    office.click(css("[role=option]", text: "9B"))
    office.click("Add")

    wait(2s)
    expect staffroom.texts(css(".list small"))
      == ["Thu 4 Mar · periods 5 to 8 · 9B", "Mon 22 Mar to Tue 23 Mar"]
    expect staffroom.texts(css(".stats dd:first-of-type"))
      == ["2 left", "3 left", "4 left", "4 left", "4 left", "4 left"]
    expect staffroom.texts(css(".closed span")) == ["22", "23"]
    expect staffroom.texts(css(".cut-short:not(.closed) span")) == ["4"]
    expect staffroom.texts(css(".exam span")) == ["29"]
    expect staffroom.attribute(css(".exam"), "style") == "grid-column-start: 1;"
    expect not staffroom.is_visible("Add lost days") and not staffroom.is_visible("Remove Holi")

    office.click("Remove Holi")
    office.click("Remove")
    expect office.texts(css(".stats dd:first-of-type"))
      == ["3 left", "4 left", "4 left", "4 left", "4 left", "4 left"]
  })
}

test "lost days have to make sense" with scenarios {
  play(() => {
    mistakes = [
      (LostDays { ..holiday(9), last_day: march(8) }, "The last day is before the first."),
      (
        LostDays { ..holiday(9), first_period: 3, last_period: 2 },
        "The last period is before the first.",
      ),
      (
        LostDays { ..holiday(9), last_day: time.Date { year: 9999, month: 3, day: 9 } },
        "Choose dates within a year of today.",
      ),
      (LostDays { ..holiday(9), class_ids: ["gone"] }, "That class has been removed."),
    ]

    for (lost, message) in mistakes {
      expect principal().send(Server.calendar.add(lost)) fails e and e.message == message
    }
  })
}

test "the principal is told if removing lost days would count them as taught"
    with scenarios, test_tabs {
  (day, is_told) = each((1, true), (2, false))
  play(() => {
    principal().send(Server.calendar.add(LostDays { ..holiday(day), last_day: march(5) }))
    tab = principal().open_tab("/calendar")
    tab.click("Remove Holiday")
    expect tab.screen().contains("Those that have begun will count as taught.") == is_told
  })
}

test "a trip isn't called off for a period in which its teacher took another class" with scenarios {
  play(() => {
    school = school_in_need()
    set_count(school.meera, school.maths_b, 4)
    id = school.borrow_during_trip(2, 12)

    // Meera has had 9A in her period with 9B, which then comes home early.
    skip_days(2)
    expect school.head.send(Server.calendar.remove(id)) fails e
      and e.message
        == "Meera Iyer had 9A on Tue 2 Mar, period 2, so can't have had 9B too. "
          + "That goes by the present timetable. First add the days that really were lost."

    shorter = LostDays { ..holiday(2), last_day: march(3), class_ids: [school.class_b] }
    school.head.send(Server.calendar.add(shorter))
    school.head.send(Server.calendar.remove(id))
    expect (school.outlook(school.maths_b).needed, school.outlook(school.maths_b).available)
      == (4, 3)
  })
}

fn hand_maths_to_kiran(school: School) {
  _ = invited("Kiran Rao")
  school.hand_over(school.maths, "Kiran")
}

type Afterward = handed_over | period_cleared | class_removed

test "a trip that freed a borrower isn't called off, whatever became of the subject or the period"
    with scenarios {
  afterward = each(Afterward.handed_over, :period_cleared, :class_removed)
  play(() => {
    school = school_all_counted()
    id = school.borrow_during_trip(2, 12)
    skip_days(2)
    tuesday = Cell { class_id: school.class_a, weekday: 2, period: 2, subject_id: school.history }
    match afterward {
      :handed_over => hand_maths_to_kiran(school)
      :period_cleared => assign(school.head, tuesday, none)
      :class_removed => school.remove_class(school.class_a)
    }

    had = if afterward is :class_removed { "a removed class" } else { "9A" }
    expect school.head.send(Server.calendar.remove(id)) fails e
      and e.message.starts_with("Meera Iyer had {had} on Tue 2 Mar, period 2, so can't have had 9B")
      and e.message.contains("goes by the present timetable")
    expect school.outlook(school.maths_b).needed == 4

    school.head.send(Server.calendar.add(LostDays { ..holiday(2), class_ids: [school.class_b] }))
    school.head.send(Server.calendar.remove(id))
    outlook = school.outlook(school.maths_b)
    expect (outlook.needed, outlook.available) == (4, 3)
  })
}

test "whoever has taken a subject over didn't have the period that it borrowed" with scenarios {
  has_9b_then = each(false, true)
  play(() => {
    school = school_all_counted()
    id = school.borrow_during_trip(4, 4)
    skip_days(4)
    if has_9b_then {
      // Anjali can only take Maths once it's out of her way on Tuesdays.
      tuesday = Cell { class_id: school.class_a, weekday: 2, period: 1, subject_id: school.maths }
      assign(school.head, tuesday, none)
      school.hand_over(school.maths, "Anjali")
    } else {
      hand_maths_to_kiran(school)
    }

    expect school.outlook(school.science_b).needed == 5
    school.head.send(Server.calendar.remove(id))
    expect school.outlook(school.science_b).needed == 4
  })
}

test "a class can be removed though a period that was borrowed had been lost for it alone"
    with scenarios {
  play(() => {
    school = school_all_counted()
    id = school.borrow_during_trip(2, 12)
    skip_days(2)
    school.head.send(Server.calendar.add(LostDays { ..holiday(2), class_ids: [school.class_a] }))
    school.head.send(Server.calendar.remove(id))
    expect school.outlook(school.maths_b).needed == 3

    // That lost day is now all that keeps Meera from having had both.
    id_of_9a = copy school.head.send(Server.calendar.list())[0].id
    expect school.head.send(Server.calendar.remove(id_of_9a)) fails e
      and e.message.starts_with("Meera Iyer had 9A")
    school.remove_class(school.class_a)
    expect school.head.send(Server.calendar.list()).is_empty()
  })
}

test "a removed class's trip doesn't become the whole school's" with scenarios {
  play(() => {
    head = principal()
    (a, b) = (head.send(Server.classes.add("9A")), head.send(Server.classes.add("9B")))
    _ = head.send(Server.calendar.add(LostDays { ..holiday(8), class_ids: [a] }))
    _ = head.send(Server.calendar.add(LostDays { ..holiday(9), class_ids: [a, b] }))
    head.send(Server.classes.remove(a))
    expect head.send(Server.calendar.list()).map(entry => entry.lost.class_ids) == [[b]]
  })
}
