import test_tabs { css }
import server/scenarios { kill, start, wait }
import ../share/lost_days { LostDays }
import ../share/school_time { days_after, march }
import ./account
import ./calendar
import ./main { play }
import ./people
import ./term
import ./testing/days { holiday }
import ./testing/school { school_in_need, small_school }
import ./testing/steps { add_subject, assign, set_count, skip_days }
import ./testing/users { invited, principal }
import ./weekly { Cell }

test "only a subject's teacher keeps its count, which outlasts a restart" with scenarios {
  play(() => {
    school = small_school()
    for other in [school.head, school.meera] {
      expect set_count(other, school.history, 3) fails e
        and e.message == "History in 9A is taught by Ravi Nair."
    }

    set_count(school.ravi, school.history, 3)
    kill()
    start([])
    expect school.outlook(school.history)
      == Outlook { needed: 3, available: 12, finish: :on(march(5)) }
  })
}

test "a new timetable doesn't change how many periods have been held" with scenarios {
  play(() => {
    school = small_school()
    set_count(school.ravi, school.history, 10)
    skip_days(7)
    tuesday = Cell { class_id: school.class_a, weekday: 2, period: 2, subject_id: school.history }
    assign(school.head, tuesday, none)
    expect school.outlook(school.history)
      == Outlook { needed: 7, available: 6, finish: :on(days_after(march(31), 1)) }
  })
}

test "the days of the exams aren't counted as taught, and the count ends with them" with scenarios {
  play(() => {
    school = small_school()
    set_count(school.ravi, school.history, 20)
    skip_days(20)
    _ = school.head.send(Server.term.set_exam(Edit.of(march(29), march(23))))
    skip_days(7)
    expect school.outlook(school.history).needed == 11
    _ = school.head.send(Server.term.set_exam(Edit.of(march(23), days_after(march(31), 60))))
    expect school.ravi.send(Server.progress.mine()).map(it => it.outlook) == [none]
  })
}

test "a closure goes back on the counts, even if the exam or the timetable was changed first"
    with scenarios {
  is_exam_moved = each(true, false)
  play(() => {
    school = small_school()
    set_count(school.ravi, school.history, 11)

    // The rains close the school for the rest of the week, which has three of Ravi's lessons.
    skip_days(5)
    if is_exam_moved {
      _ = school.head.send(Server.term.set_exam(Edit.of(march(29), march(30))))
    } else {
      saturday = Cell { class_id: school.class_a, weekday: 6, period: 1, subject_id: none }
      assign(school.head, saturday, school.maths)
    }

    school.head.send(Server.calendar.add(LostDays { ..holiday(2), last_day: march(5) }))
    expect school.outlook(school.history).needed == 11
    expect school.anjali_asks(12) fails e
      and e.message == "Ravi Nair needs that period to finish History before the exam."
  })
}

// ## Through the page

test "a teacher enters a count, and sees when they'll finish" with scenarios, test_tabs {
  play(() => {
    tab = small_school().meera.open_tab("/")
    expect tab.texts(css("article .badge")) == ["Not counted", "Not counted"]
    tab.click("Update the count for 9A Maths")
    tab.type("Periods you still need", "-1")
    tab.click("Save")
    expect tab.is_visible("Enter a number of periods from 0 to 999.")
    tab.type("Periods you still need", "9")
    tab.click("Save")
    expect tab.texts(css("article .badge")) == ["2 periods short", "Not counted"]
    expect tab.texts(css("article dd")) == ["9", "7", "Tue 30 Mar"]

    skip_days(15)
    tab.reload()
    expect tab.texts(css("article dd")) == ["4", "2", "Tue 30 Mar"]
    expect tab.is_visible("You last counted on Mon 1 Mar. Is it still right?")
  })
}

test "the subjects that are furthest behind are listed first" with scenarios, test_tabs {
  play(() => {
    school = small_school()
    set_count(school.meera, school.maths, 9)
    set_count(school.meera, school.maths_b, 4)
    set_count(school.ravi, school.history, 6)
    set_count(school.anjali, school.science_b, 9)
    tab = school.head.open_tab("/progress")
    expect tab.is_visible("Exams begin on Mon 29 Mar, in 28 days.")
    expect tab.texts(css(".stats dd")) == ["2", "1", "1", "0", "1"]
    expect tab.texts(css("tbody strong")) == ["Maths", "Science", "Maths", "History", "Science"]
    expect tab.texts(css("tbody td:nth-of-type(2)")) == ["9A", "9B", "9B", "9A", "9A"]
    expect tab.texts(css("tbody td:nth-of-type(4)")) == ["9", "9", "4", "6", ""]
    expect tab.texts(css("tbody td:nth-of-type(5)")) == ["7", "8", "4", "12", ""]
    expect tab.texts(css("tbody .badge"))
      == ["2 periods short", "1 period short", "None to spare", "6 to spare", "Not counted"]
    expect tab.texts(css(".finish > span"))
      == ["Tue 30 Mar", "Tue 30 Mar", "Tue 23 Mar", "Fri 12 Mar"]

    // The 28 days until the exam take 75% of a bar. History needs 12 of them, and 9A Maths 30.
    expect tab.attribute(css("tr:nth-child(4) .before-exam"), "style") == "width: 33%;"
    expect tab.attribute(css("tr:nth-child(1) .after-exam"), "style") == "width: 6%;"
  })
}

// The page, the box that a table scrolls in, and its cells. A heading may reach a little past its
// own cell, as the data table draws it, but not past that box.
const page_or_table = "html, :has(> table), td"

test "the whole of Progress fits in 1280 pixels, even with a long name" with scenarios, test_tabs {
  play(() => {
    school = small_school()
    (teacher, id) = invited("Lakshminarayanan Venkataraman")
    subject_id = add_subject(school.head, school.class_a, "Computer Applications", id, [(6, 1)])
    set_count(teacher, subject_id, 17)
    tab = school.head.open_tab("/progress")
    tab.resize(1280, 800)
    expect tab.is_visible("Margin") and tab.is_visible("13 periods short")
    expect not tab.overflows_horizontally(css(page_or_table))
  })
}

// Each name is as long as it may be, in the widest letter, and has either words or no spaces at
// all.
test "every table fits in 1280 pixels, whatever the names in it" with scenarios, test_tabs {
  set_time_limit(120s)
  letters = each("WWWWWWWWWW", "WWWW WWWWW")
  address = each("/progress", "/loans?show=school", "/people", "/timetable")
  play(() => {
    school = small_school()
    head = copy school.head
    head.send(
      Server.people.invite("Ann", "{"w".repeat(64)}@{"w".repeat(60)}.example.com", :teacher)
    )
    set_count(school.meera, school.maths, 999)
    set_count(school.ravi, school.history, 1)
    _ = school.meera_borrows(5)
    for (teacher, name) in [(school.meera, "Meera Iyer"), (school.ravi, "Ravi Nair")] {
      _ = teacher.send(Server.account.rename(Edit.of(name, letters.repeat(10))))
    }

    _ = head.send(Server.classes.rename(school.class_a, Edit.of("9A", letters.repeat(2))))
    school.rename_subjects(letters.repeat(4).first_bytes(39))

    tab = head.open_tab(address)
    tab.resize(1280, 800)
    expect tab.has_text(css("tbody"), letters.repeat(10))
    expect not tab.overflows_horizontally(css(page_or_table))
  })
}

test "a new principal is shown what's left to set up" with scenarios, test_tabs {
  play(() => {
    tab = principal().open_tab("/")
    expect tab.count(css(".checklist li")) == 4 and tab.count(css(".done")) == 0
    for address in ["/progress", "/timetable", "/calendar", "/loans"] {
      tab.visit(address)
      expect tab.screen().contains(" yet") or tab.screen().contains("No request is waiting")
    }

    school = small_school()
    tab.visit("/")
    expect tab.texts(css(".checklist li:not(.done) a"))
      == ["Enter the festivals and other lost days"]
    school.head.send(Server.calendar.add(holiday(6)))
    wait(2s)
    expect not tab.is_visible("Get the term ready")
  })
}

test "the principal's first screen has who is behind, and the loans to come"
    with scenarios, test_tabs {
  play(() => {
    school = school_in_need()
    set_count(school.anjali, school.science_b, 11)
    for day in [12, 5] { _ = school.anjali_borrows(day) }

    skip_days(5)
    tab = school.head.open_tab("/")
    expect tab.is_visible("Behind: 2 of 5 subjects")
      and tab.is_visible("2 subjects have no count yet.")
    expect tab.texts(css(".behind .badge")) == ["3 periods short", "2 periods short"]
    expect tab.texts(css(".coming small")) == ["Fri 12 Mar, period 3 · Anjali Das"]
    expect tab.has_text(css(".coming li"), "9A has Science in place of History")
  })
}
