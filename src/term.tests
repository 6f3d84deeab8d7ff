import tasks
import test_tabs { BrowserTab, css }
import server/scenarios { kill, start, wait }
import ../share/outlook { Outlook }
import ../share/school_time { bells_at, march, moment, slot, usual_bells }
import ./calendar
import ./loan_lists
import ./loans
import ./main { play }
import ./progress
import ./testing/days { holiday }
import ./testing/saved_rows { small_state }
import ./testing/school { School, school_in_need, small_school }
import ./testing/steps { set_count, skip_days }
import ./testing/users { principal }

test "the exam has to be after today, and within a year" with scenarios, test_tabs {
  play(() => {
    tab = principal().open_tab("/setup")
    for date in ["2027-03-01", "2028-03-02"] {
      tab.type("Exams begin on", date)
      tab.click("Save exam date")
      expect tab.is_visible("Choose a date after today, and within a year.")
    }

    tab.type("Exams begin on", "2027-03-29")
    tab.click("Save exam date")
    expect principal().send(Server.term.current()).exam == march(29)
  })
}

test "an exam date isn't saved over one that the principal hasn't seen" with scenarios {
  play(() => {
    head = principal()
    _ = head.send(Server.term.set_exam(Edit.of(none, march(29))))
    expect head.send(Server.term.set_exam(Edit.of(none, march(22)))) fails _
    expect head.send(Server.term.current()).exam == march(29)
  })
}

test "the principal adds a period, whose bell has to come last" with scenarios, test_tabs {
  play(() => {
    tab = principal().open_tab("/setup")
    tab.click("Add a period")
    tab.type("Period 9", "14:00")
    tab.click("Save bells")
    expect tab.is_visible("Give 1 to 10 times, each later than the one before.")
    tab.type("Period 9", "14:40")
    tab.click("Save bells")
    expect principal().send(Server.term.current()).bells[7..] == bells_at(["14:00", "14:40"])
  })
}

test "a period that has begun stays begun when its bell is put back" with scenarios {
  play(() => {
    school = school_in_need()
    lent = school.meera_borrows(5)
    unanswered = school.ask(school.maths, school.history, slot(4, 2))

    // Each time, the day's lessons are over when the principal moves them all to the evening.
    (morning, evening) = (usual_bells, bells_at(["17:00", "17:40", "18:20"]))
    begun = "That period has already begun."
    skip_days(3)
    _ = school.head.send(Server.term.set_bells(Edit.of(morning, evening)))
    expect school.ravi.send(Server.loans.accept(unanswered)) fails e and e.message == begun
    _ = school.head.send(Server.term.set_bells(Edit.of(evening, morning)))

    skip_days(1)
    _ = school.head.send(Server.term.set_bells(Edit.of(morning, evening)))
    expect school.meera.send(Server.loans.give_back(lent)) fails e and e.message == begun
    expect (school.outlook(school.maths).needed, school.outlook(school.history).needed) == (7, 8)
    set_count(school.ravi, school.history, 99)
    expect school.head.send(Server.loan_lists.register()).size == 1
  })
}

test "bells that were changed while the clock was fast don't close the days in between" {
  var db = small_state()
  change_bells(edit db, usual_bells, moment(20, "09:00"))
  expect db.next_slot(moment(2, "09:00")) == slot(2, 2)
}

// ## A new term

// The exams begin on Monday 8 March. History will have finished by then, and 9A Maths won't.
fn school_near_exams() -> School {
  school = small_school()
  _ = school.head.send(Server.term.set_exam(Edit.of(march(29), march(8))))
  set_count(school.ravi, school.history, 2)
  set_count(school.meera, school.maths, 3)
  school
}

fn set_next_exam(school: School) {
  _ = school.head.send(Server.term.set_exam(Edit.of(march(8), march(29))))
}

// What each subject needs, beginning with 9A's Maths and History.
fn all_needs(school: School) -> List<Int?> {
  school.head.send(Server.progress.of_school()).map(it => it.outlook?.needed)
}

test "in a new term, a subject can't lend until its teacher gives a new count" with scenarios {
  play(() => {
    school = school_near_exams()
    skip_days(7)
    set_next_exam(school)
    kill()
    start([])
    expect all_needs(school) == [none, none, none, none, none]
    expect school.meera_asks(12) fails e
      and e.message == "Ravi Nair hasn't said how many periods History still needs."

    set_count(school.ravi, school.history, 8)
    expect school.outlook(school.history)
      == Outlook { needed: 8, available: 9, finish: :on(march(25)) }
    _ = school.meera_borrows(12)
    expect school.outlook(school.history)
      == Outlook { needed: 8, available: 8, finish: :on(march(26)) }

    // A closure in the last term puts nothing back.
    school.head.send(Server.calendar.add(holiday(2)))
    expect all_needs(school) == [none, 8, none, none, none]
  })
}

const too_soon_to_count = "The exams have begun, so a count given now would be cleared. The principal has to set the next date first."

test "nobody gives a count from the day the exams begin until the next date is set" with scenarios {
  days = each(7, 20)
  play(() => {
    school = school_near_exams()
    skip_days(days)
    expect set_count(school.ravi, school.history, 8) fails e and e.message == too_soon_to_count
    expect set_count(school.anjali, school.science, 8) fails e and e.message == too_soon_to_count
    expect all_needs(school) == [2, 0, none, none, none]
  })
}

fn enter_next_exam(school: School) -> BrowserTab {
  tab = school.head.open_tab("/setup")
  tab.type("Exams begin on", "2027-03-29")
  tab.click("Save exam date")
  tab
}

test "the principal is warned how many counts a new term clears, and can back out"
    with scenarios, test_tabs {
  play(() => {
    school = school_near_exams()
    skip_days(7)
    tab = enter_next_exam(school)
    expect tab.is_visible("This would clear 2 counts")
    tab.click("Go back")
    expect school.head.send(Server.term.current()).exam == march(8)
    expect all_needs(school) == [2, 0, none, none, none]
    expect tab.screen().contains("setting the next date starts a new term, and clears every count.")

    tab.click("Save exam date")
    tab.click("Start a new term")
    tab.visit("/progress")
    expect tab.is_visible("Exams begin on Mon 29 Mar, in 21 days.")
    expect tab.texts(css("tbody .badge")) == List.filled(5, Text("Not counted"))
    tab.visit("/")
    expect tab.is_visible("5 subjects have no count yet.")
  })
}

test "exams that are put back the day before keep the counts, with no warning"
    with scenarios, test_tabs {
  play(() => {
    school = school_near_exams()
    skip_days(6)
    expect enter_next_exam(school).is_visible("The exam date has been saved.")
    expect school.outlook(school.history) == Outlook { needed: 0, available: 9, finish: :done }
    expect school.outlook(school.maths)
      == Outlook { needed: 2, available: 6, finish: :on(march(9)) }
  })
}

test "a teacher's screen says why they can't count during the exams" with scenarios, test_tabs {
  play(() => {
    school = school_near_exams()
    skip_days(15)
    tab = school.meera.open_tab("/")
    expect tab.is_visible(too_soon_to_count) and tab.is_disabled("Update the count for 9A Maths")
    expect not tab.screen().contains("Say how many") and not tab.screen().contains("still right?")

    set_next_exam(school)
    wait(2s)
    expect not tab.is_visible(too_soon_to_count) and tab.is_enabled("Update the count for 9A Maths")
  })
}

test "a count that's sent as the next date is set is either refused or kept" with scenarios {
  play(() => {
    school = school_near_exams()
    skip_days(7)
    counting = Server.progress.set_count(school.science, Edit.of(none, 3))
    simulate(only: [], () => {
      statuses = tasks.map_index(2, i => if i == 0 {
        school.anjali.post_call(counting).status()
      } else {
        school.head.post_call(Server.term.set_exam(Edit.of(march(8), march(29)))).status()
      })

      expect statuses[0] < 500 and statuses[1] == 200
      expect all_needs(school)
        == [none, none, if statuses[0] == 200 { 3 } else { none }, none, none]
    })
  })
}
