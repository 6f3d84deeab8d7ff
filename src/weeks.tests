import calls { Seen }
import test_tabs { BrowserTab, css }
import server/scenarios { wait }
import ../share/lost_days { LostDays }
import ../share/school_time { march, slot }
import ./calendar
import ./loan_lists
import ./main { play }
import ./subjects
import ./testing/days { holiday, like_tuesday }
import ./testing/school { School, school_all_counted, school_in_need, small_school }
import ./testing/steps { assign, cell_text, set_count, skip_days }
import ./testing/users { invited }
import ./weekly { Cell }

test "a class's week shows its lessons, lost periods and exams" with scenarios, test_tabs {
  play(() => {
    school = small_school()
    _ = school.head.send(Server.calendar.add(LostDays { ..holiday(9), first_period: 2 }))
    tab = school.ravi.open_tab("/timetable")
    expect cell_text(tab, 2, 2) == "History / Ravi Nair" and cell_text(tab, 2, 3) == ""
    tab.click("9B")
    tab.click("Next week")
    expect tab.is_visible("8 Mar to 13 Mar")
    expect cell_text(tab, 2, 1) == "Science / Anjali Das"
      and cell_text(tab, 2, 2) == "Maths / Holiday"
    for _ in 0..3 { tab.click("Next week") }
    expect cell_text(tab, 2, 1) == "Science / Exams"
  })
}

test "a teacher's week has their own lessons with every class" with scenarios, test_tabs {
  play(() => {
    tab = small_school().meera.open_tab("/")
    expect tab.texts(css("tbody strong")) == ["9A", "9A", "9B"]
      and cell_text(tab, 2, 2) == "9B / Maths"
    expect tab.count(css(".over")) == 1
    expect tab.texts(css("tbody th small"))
      == ["Today", "2 Mar", "3 Mar", "4 Mar", "5 Mar", "6 Mar"]
  })
}

test "once Saturday's last period has begun, this week is the next" with scenarios {
  play(() => {
    ravi = small_school().ravi
    skip_days(4)
    expect ravi.send(Server.weeks.mine(none)).monday == march(1)
    skip_days(1)
    expect ravi.send(Server.weeks.mine(none)).monday == march(8)
    expect ravi.send(Server.weeks.mine(Date { year: 9999, month: 12, day: 31 })).lessons.size == 3
  })
}

test "a screen that's left open overnight moves on to the new day" with scenarios, test_tabs {
  play(() => {
    school = school_in_need()
    tab = school.ravi.open_tab("/")
    skip_days(1)
    wait(2m)
    expect tab.is_visible("Exams begin on Mon 29 Mar, in 27 days.")
    expect tab.texts(css(".figures dd")) == ["9", "11", "Tue 23 Mar"]
  })
}

test "a loan that was held keeps its lender when the timetable changes" with scenarios {
  play(() => {
    school = school_in_need()
    _ = school.meera_borrows(5)
    skip_days(5)
    friday = Cell { class_id: school.class_a, weekday: 5, period: 3, subject_id: school.history }
    assign(school.head, friday, school.science)
    lessons = school.head.send(Server.weeks.of_class(school.class_a, march(5))).lessons
    expect lessons.filter_map(lesson => lesson.lent_by?.name) == ["History"]
  })
}

test "a removed subject's loans are cancelled, and those that were held stay counted"
    with scenarios {
  play(() => {
    school = school_in_need()
    for day in [5, 12] { _ = school.meera_borrows(day) }

    skip_days(5)
    history = school.head.send(Server.subjects.of_class(school.class_a)).subjects[1]
    school.head.send(Server.subjects.remove(Seen.of(history)))
    expect school.meera.send(Server.loan_lists.mine()).map(it => it.stage) == [:held, :cancelled]
    expect (school.outlook(school.maths).needed, school.outlook(school.maths).available) == (7, 6)
    expect school.meera.send(Server.weeks.mine(march(12))).lessons.size == 3
  })
}

// ## Make-up days

fn saturday_heading(tab: BrowserTab) -> List<Text> {
  tab.texts(css("tbody tr:nth-child(6) th small"))
}

test "a teacher's week marks a make-up day, and has that weekday's lessons"
    with scenarios, test_tabs {
  play(() => {
    school = small_school()
    school.make_up(like_tuesday(13))
    tab = school.meera.open_tab("/")
    expect saturday_heading(tab) == ["6 Mar"]
    tab.click("Next week")
    expect saturday_heading(tab) == ["13 Mar", "Tuesday's timetable"]
    expect cell_text(tab, 6, 1) == "9A / Maths" and cell_text(tab, 6, 2) == "9B / Maths"
  })
}

test "a make-up day for one class is marked only for it and its teachers"
    with scenarios, test_tabs {
  play(() => {
    school = small_school()
    school.make_up(like_tuesday(13, [school.class_a]))
    school.make_up(like_tuesday(20, [school.class_b]))
    tab = school.meera.open_tab("/?week=2027-03-13")
    expect tab.is_visible("Tuesday's timetable")
    expect tab.texts(css("tbody tr:nth-child(6) strong")) == ["9A"]
      and cell_text(tab, 6, 1) == "9A / Maths"

    tab.visit("/timetable?week=2027-03-13")
    expect tab.is_visible("Tuesday's timetable") and cell_text(tab, 6, 2) == "History / Ravi Nair"
    tab.click("9B")
    expect saturday_heading(tab) == ["13 Mar"]
      and tab.count(css("tbody tr:nth-child(6) strong")) == 0

    // Anjali has no lesson with 9A on Tuesdays, and Ravi doesn't teach 9B.
    expect school.anjali.send(Server.weeks.mine(march(13))).saturday_follows == 2
    expect school.ravi.send(Server.weeks.mine(march(20))).saturday_follows is none
  })
}

test "a make-up day's period can be asked for on the borrowing screen" with scenarios, test_tabs {
  play(() => {
    school = school_in_need()
    school.make_up(like_tuesday(13, [school.class_a]))
    tab = school.meera.open_tab("/borrow/{school.maths}?week=2027-03-13")
    expect tab.is_visible("Tuesday's timetable") and cell_text(tab, 6, 2) == "History / 3 to spare"
    tab.click("Ask for Sat 13 Mar, period 2")
    tab.click("Send request")
    expect cell_text(tab, 6, 2) == "History / You've asked"
  })
}

test "a make-up day that's over shows a teacher one class, whatever the timetable has said since"
    with scenarios, test_tabs {
  play(() => {
    school = small_school()
    school.make_up(like_tuesday(6, [school.class_a]))
    skip_days(7)
    for period in [1, 2] {
      cell = Cell { class_id: school.class_b, weekday: 6, period, subject_id: none }
      assign(school.head, cell, school.maths_b)
    }

    tab = school.meera.open_tab("/?week=2027-03-01")
    expect cell_text(tab, 6, 1) == "9A / Maths" and cell_text(tab, 6, 2) == "9B / Maths"
  })
}

// ## Earlier weeks

// Meera borrowed 9A in period 3 on Friday the 5th. On the 8th, she's given 9B then each week.
fn school_after_loan() -> School {
  school = small_school()
  set_count(school.ravi, school.history, 8)
  _ = school.meera_borrows(5)
  skip_days(7)
  friday = Cell { class_id: school.class_b, weekday: 5, period: 3, subject_id: none }
  assign(school.head, friday, school.maths_b)
  school
}

const from_present_timetable = "This earlier week is drawn from the present weekly timetable."

test "a teacher's earlier week shows the class that they borrowed, and no other"
    with scenarios, test_tabs {
  play(() => {
    tab = school_after_loan().meera.open_tab("/")
    expect tab.is_visible("8 Mar to 13 Mar") and cell_text(tab, 5, 3) == "9B / Maths"
    expect not tab.is_visible(from_present_timetable)
    tab.click("Previous week")
    expect cell_text(tab, 5, 3) == "9A / Maths, from Ravi Nair"
    expect tab.is_visible(from_present_timetable)
  })
}

test "a class's week says what it's drawn from, once its last period has begun"
    with scenarios, test_tabs {
  play(() => {
    ravi = small_school().ravi
    skip_days(4)
    tab = ravi.open_tab("/timetable?week=2027-03-01")
    expect tab.is_visible("1 Mar to 6 Mar") and not tab.is_visible(from_present_timetable)
    skip_days(1)
    tab.reload()
    expect tab.is_visible(from_present_timetable)
    tab.click("This week")
    expect tab.is_visible("8 Mar to 13 Mar") and not tab.is_visible(from_present_timetable)
  })
}

test "a loan that was held stays in its borrower's week, whatever becomes of its subject"
    with scenarios, test_tabs {
  play(() => {
    school = school_after_loan()
    school.hand_over(school.maths, "Ravi")
    expect cell_text(school.ravi.open_tab("/?week=2027-03-01"), 5, 3) == "9A / Lent to Meera Iyer"
    tab = school.meera.open_tab("/?week=2027-03-01")
    expect cell_text(tab, 5, 3) == "9A / Maths, from Ravi Nair"

    school.remove_subjects(school.class_a)
    tab.reload()
    expect cell_text(tab, 5, 3) == "9A / a removed subject, from Ravi Nair"
  })
}

// The lessons that a week has in the third period of Friday the 5th.
fn on_friday(week: Week) -> List<Lesson> { week.lessons.filter(it => it.slot == slot(5, 3)) }

test "after a hand-over, the teachers' weeks name who borrowed, and the class's its new teacher"
    with scenarios {
  play(() => {
    school = school_all_counted()
    _ = school.meera_borrows(5)
    skip_days(7)
    (kiran, _) = invited("Kiran Rao")
    school.hand_over(school.maths, "Kiran")

    own_week = Server.weeks.mine(march(1))
    expect school.meera.send(own_week).lessons.map(it => (it.slot, copy it.subject.id))
      == [(slot(2, 2), school.maths_b), (slot(5, 3), school.maths)]
    expect on_friday(school.ravi.send(own_week))
        .map(it => "{it.lent_by?.teacher else "nobody"} to {it.subject.teacher}")
      == ["Ravi Nair to Meera Iyer"]
    expect on_friday(kiran.send(own_week)).is_empty()

    class_week = school.head.send(Server.weeks.of_class(school.class_a, march(1)))
    expect on_friday(class_week).map(it => copy it.subject.teacher) == ["Kiran Rao"]
  })
}

test "a borrowed period that's lost afterward is one lost lesson in every week" with scenarios {
  play(() => {
    school = school_all_counted()
    _ = school.meera_borrows(5)
    skip_days(7)
    school.head.send(Server.calendar.add(LostDays { ..holiday(5), occasion: "Rain" }))
    for week in [
      school.meera.send(Server.weeks.mine(march(1))),
      school.ravi.send(Server.weeks.mine(march(1))),
      school.head.send(Server.weeks.of_class(school.class_a, march(1))),
    ] {
      [lesson] = on_friday(week) else panic("there isn't just one")
      expect lesson.subject.name == "Maths" and lesson.lost_to == "Rain"
    }
  })
}
