import test_tabs { css }
import server/scenarios { checkpoint, wait }
import ../share/lost_days { LostDays }
import ../share/school_time { march, slot }
import ./calendar
import ./loans
import ./main { play }
import ./make_up_days
import ./testing/days { holiday }
import ./testing/school { School, school_all_counted, school_behind, school_in_need }
import ./testing/steps { mail_to, news_for, set_count, skip_days }

const accept_meera = "Accept Meera Iyer for 9A on Fri 5 Mar, period 3"

test "a request reaches its lender's open screen, who accepts it" with scenarios, test_tabs {
  play(() => {
    school = school_in_need()
    (ravi, meera) = (school.ravi.open_tab("/"), school.meera.open_tab("/loans?show=agreed"))
    _ = school.meera_asks(5, note: "Trigonometry ran long")
    wait(2s)
    expect ravi.texts(css("nav .badge")) == ["1"] and meera.count(css("nav .badge")) == 0
    expect ravi.is_visible("Your 9A History period, for Meera Iyer's Maths")
    expect ravi.texts(css("q")) == ["Trigonometry ran long"]
    expect ravi.texts(css(".effect strong")) == ["Thu 25 Mar", "Mon 29 Mar"]

    ravi.click(accept_meera)
    wait(2s)
    expect ravi.texts(css(".figures dd")) == ["10", "11", "Thu 25 Mar"]
    expect meera.is_visible("Ravi Nair's 9A History period, for your Maths")
      and meera.is_visible("Agreed (1)")
    meera.click("Give back 9A on Fri 5 Mar, period 3")
    meera.click("Give it back")
    meera.click("Earlier")
    expect meera.texts(css(".loan .badge")) == ["Given back"]
  })
}

test "the Earlier tab says how each request ended, latest first" with scenarios, test_tabs {
  play(() => {
    school = school_in_need()
    for day in [5, 19, 26] { _ = school.meera_asks(day) }
    _ = school.meera_borrows(12)
    ravi = school.ravi.open_tab("/loans")
    ravi.click("Decline Meera Iyer for 9A on Fri 19 Mar, period 3")
    ravi.type("A note, if you like", "Map test that day")
    ravi.click("Decline it")
    meera = school.meera.open_tab("/loans")
    meera.click("Withdraw 9A on Fri 26 Mar, period 3")

    skip_days(11)
    meera.visit("/loans?show=earlier")
    expect meera.texts(css(".loan .badge"))
      == ["Withdrawn", "Declined", "Held", "Not answered in time"]
    expect meera.texts(css("q")) == ["Map test that day"]
  })
}

test "a lender who can no longer spare a period can't press Accept" with scenarios, test_tabs {
  play(() => {
    school = school_in_need()
    _ = school.meera_asks(5)
    set_count(school.ravi, school.history, 12)
    tab = school.ravi.open_tab("/loans")
    expect tab.is_disabled(accept_meera)
    expect tab.is_visible("You need that period to finish History before the exam.")
  })
}

test "an acceptance whose reply is lost is saved once, with no error" with scenarios, test_tabs {
  play(() => {
    school = school_in_need()
    _ = school.meera_asks(5)
    tab = school.ravi.open_tab("/loans")
    tab.set_network(:lost_reply(1), only: "/_calls/loans/accept")
    tab.click(accept_meera)
    wait(10s)
    expect tab.is_visible("Agreed (1)") and not tab.screen().contains("already been accepted")
    expect school.available() == (8, 11)
  })
}

test "the rest of the school sees accepted loans, and nothing else" with scenarios, test_tabs {
  play(() => {
    school = school_in_need()
    _ = school.meera_borrows(5, note: "A secret")
    school.ravi.send(Server.loans.decline(school.anjali_asks(12), none))
    _ = school.meera_asks(19)
    tab = school.head.open_tab("/loans?show=school")
    expect tab.texts(css("tbody td"))
      == ["Fri 5 Mar", "3", "9A", "Ravi Nair (History)", "Meera Iyer (Maths)"]
    expect school.head.send(Server.loan_lists.mine()).is_empty()
    expect school.anjali.send(Server.loan_lists.mine()).map(loan => loan.stage) == [:declined]
  })
}

// What Maths and History still need.
fn needs(school: School) -> (Int, Int) {
  (school.outlook(school.maths).needed, school.outlook(school.history).needed)
}

test "a loan is Lost and unlisted for as long as its period is lost" with scenarios, test_tabs {
  play(() => {
    school = school_all_counted()
    _ = school.meera_borrows(5)
    skip_days(7)
    teachers = [school.meera, school.ravi].map(it => it.open_tab("/loans?show=earlier"))
    (office, since) = (school.head.open_tab("/loans?show=school"), checkpoint())
    for tab in teachers { expect tab.texts(css(".loan .badge")) == ["Held"] }
    expect needs(school) == (9, 6)

    school.head.send(Server.calendar.add(LostDays { ..holiday(5), occasion: "Rain" }))
    wait(2s)
    for tab in teachers {
      expect tab.texts(css(".loan :is(.badge, .problem)"))
        == ["Lost", "That period is lost to Rain."]
    }

    expect needs(school) == (10, 6) and not office.is_visible("Fri 5 Mar")

    school.head.send(Server.calendar.remove(school.head.send(Server.calendar.list())[0].id))
    wait(2s)
    for tab in teachers {
      expect tab.texts(css(".loan :is(.badge, .problem)")) == ["Held"]
    }

    expect needs(school) == (9, 6) and office.is_visible("Fri 5 Mar")
    for (teacher, name) in [(school.meera, "meera"), (school.ravi, "ravi")] {
      expect mail_to(name, since).is_empty() and news_for(teacher).is_empty()
    }
  })
}

test "a request that was never answered doesn't become Lost with its period"
    with scenarios, test_tabs {
  play(() => {
    school = school_all_counted()
    _ = school.meera_asks(5)
    skip_days(7)
    school.head.send(Server.calendar.add(holiday(5)))
    for teacher in [school.meera, school.ravi] {
      tab = teacher.open_tab("/loans?show=earlier")
      expect tab.texts(css(".loan :is(.badge, .problem)")) == ["Not answered in time"]
    }

    expect needs(school) == (10, 6)
  })
}

// Where Meera's loans stand, and how many the school's list has.
fn stages_and_listed(school: School) -> (List<Stage>, Int) {
  stages = school.meera.send(Server.loan_lists.mine()).map(it => it.stage)
  (stages, school.head.send(Server.loan_lists.register()).size)
}

test "a make-up day's loan is Lost with that Saturday, and not with the weekday that it follows"
    with scenarios {
  play(() => {
    school = school_all_counted()
    school.make_up(make_up_days.Details { date: march(6), follows: 4, class_ids: [school.class_a] })

    _ = school.borrow(school.maths, school.history, slot(6, 2))
    skip_days(7)
    expect stages_and_listed(school) == ([:held], 1) and needs(school) == (9, 5)
    school.head.send(Server.calendar.add(holiday(4)))
    expect stages_and_listed(school) == ([:held], 1) and needs(school) == (9, 6)
    school.head.send(Server.calendar.add(holiday(6)))
    expect stages_and_listed(school) == ([:lost], 0) and needs(school) == (10, 6)
  })
}

// ## Bundles

test "a bundle is one card and one thing to answer, with only its lender's periods"
    with scenarios, test_tabs {
  play(() => {
    school = school_behind()
    school.send_plan(note: "I was ill")
    (ravi, meera) = (school.ravi.open_tab("/"), school.meera.open_tab("/loans"))
    expect ravi.texts(css("nav .badge")) == ["1"] and meera.is_visible("Waiting (2)")
    expect ravi.texts(css(".bundle h3")) == ["3 of your 9A History periods, for Meera Iyer's Maths"]
    expect ravi.texts(css(".bundle li"))
      == ["Thu 4 Mar, period 2", "Fri 5 Mar, period 3", "Thu 11 Mar, period 2"]
    expect ravi.texts(css("q")) == ["I was ill"]
    expect ravi.texts(css(".effect strong")) == ["Thu 25 Mar", "Tue 30 Mar"]
    expect meera.texts(css(".bundle h3")) == [
      "2 of Anjali Das's 9A Science periods, for your Maths",
      "3 of Ravi Nair's 9A History periods, for your Maths",
    ]
    expect meera.texts(css(".effect strong"))
      == ["Wed 24 Mar", "Mon 5 Apr", "Thu 25 Mar", "Tue 30 Mar"]

    ravi.click("Accept all")
    wait(2s)
    expect ravi.count(css("nav .badge")) == 0
    expect meera.is_visible("Waiting (1)") and meera.is_visible("Agreed (3)")
  })
}

test "a lender sees what the ticked periods would do, and declines the rest with a note"
    with scenarios, test_tabs {
  play(() => {
    school = school_behind()
    school.send_plan()
    tab = school.ravi.open_tab("/loans")
    set_count(school.ravi, school.history, 10)
    wait(2s)
    expect tab.has_text(css(".problem"), "You can spare only 2 periods of History, and not 3.")
    expect tab.is_disabled("Accept all")

    tab.click("Fri 5 Mar, period 3")
    expect tab.texts(css(".effect strong")) == ["Fri 26 Mar", "Mon 5 Apr"]
    expect tab.texts(css(".effect .badge")) == ["None to spare", "3 periods short"]
    tab.type("A note about those you decline, if you like", "Map test")
    tab.click("Accept 2, decline 1")
    expect tab.is_visible("Agreed (2)")
    tab.click("Earlier")
    expect tab.texts(css(".loan .badge")) == ["Declined"] and tab.texts(css("q")) == ["Map test"]
  })
}

test "a lender's ticks stay as a period drops out" with scenarios, test_tabs {
  play(() => {
    school = school_behind()
    school.send_plan()
    (ravi, meera) = (school.ravi.open_tab("/loans"), school.meera.open_tab("/loans"))
    ravi.click("Fri 5 Mar, period 3")
    meera.click("Withdraw 9A on Thu 4 Mar, period 2")
    wait(2s)
    expect ravi.count(css(".bundle li")) == 2 and not ravi.is_checked("Fri 5 Mar, period 3")
    expect not ravi.screen().contains("has been withdrawn")
    ravi.click("Accept 1, decline 1")
    expect ravi.is_visible("Agreed (1)") and school.available() == (8, 11)
  })
}

test "a period that begins drops off its lender's open screen, who accepts the rest"
    with scenarios, test_tabs {
  play(() => {
    school = school_behind()
    school.send_plan()
    skip_days(2)
    scenarios.move_clock(18h + 39m)  // to just before the second bell on Thu 4
    wait(3s)
    tab = school.ravi.open_tab("/loans")
    expect tab.count(css(".bundle li")) == 3
    scenarios.move_clock(1m)
    wait(3s)
    expect tab.texts(css(".bundle li")) == ["Fri 5 Mar, period 3", "Thu 11 Mar, period 2"]
    tab.click("Accept all")
    expect tab.is_visible("Agreed (2)")
  })
}

test "a whole bundle is declined with a note, or withdrawn" with scenarios, test_tabs {
  play(() => {
    school = school_behind()
    school.send_plan()
    ravi = school.ravi.open_tab("/loans")
    ravi.click("Decline all of Meera Iyer's for 9A History")
    ravi.type("A note, if you like", "Not this month")
    ravi.click("Decline it")
    meera = school.meera.open_tab("/loans")
    meera.click("Withdraw all of 9A Science")
    meera.click("Earlier")
    expect meera.texts(css(".loan .badge"))
      == ["Declined", "Withdrawn", "Declined", "Declined", "Withdrawn"]
    expect meera.texts(css("q")) == ["Not this month", "Not this month", "Not this month"]
  })
}
