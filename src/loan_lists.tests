import test_tabs { css }
import server/scenarios { wait }
import ./loans { anjali_asks, meera_asks, school_in_need }
import ./main { play }
import ./school { set_count, skip_days }

const accept_meera = "Accept Meera Iyer for 9A on Fri 5 Mar, period 3"

test "a request reaches its lender's open screen, who accepts it" with scenarios, test_tabs {
  play(() => {
    school = school_in_need()
    (ravi, meera) = (school.ravi.open_tab("/"), school.meera.open_tab("/loans?show=agreed"))
    _ = meera_asks(school, 5, note: "Trigonometry ran long")
    wait(2s)
    expect ravi.texts(css("nav .badge")) == ["1"] and meera.count(css("nav .badge")) == 0
    expect ravi.is_visible("Your 9A History period, for Meera Iyer's Maths")
    expect ravi.texts(css("q")) == ["Trigonometry ran long"]
    expect ravi.texts(css(".effect strong")) == ["Thu 25 Mar", "Mon 29 Mar"]

    ravi.click(accept_meera)
    wait(2s)
    expect ravi.texts(css(".figures dd")) == ["10", "11", "Thu 25 Mar"]
    expect meera.is_visible("Ravi Nair's 9A History period, for your Maths")
      and meera.is_visible("Agreed (1)")
    meera.click("Give back 9A on Fri 5 Mar, period 3")
    meera.click("Give it back")
    meera.click("Earlier")
    expect meera.texts(css(".loan .badge")) == ["Given back"]
  })
}

test "Earlier says how each request ended, latest first" with scenarios, test_tabs {
  play(() => {
    school = school_in_need()
    for day in [5, 19, 26] { _ = meera_asks(school, day) }
    school.ravi.send(Server.loans.accept(meera_asks(school, 12)))
    ravi = school.ravi.open_tab("/loans")
    ravi.click("Decline Meera Iyer for 9A on Fri 19 Mar, period 3")
    ravi.type("A note, if you like", "Map test that day")
    ravi.click("Decline it")
    meera = school.meera.open_tab("/loans")
    meera.click("Withdraw 9A on Fri 26 Mar, period 3")

    skip_days(11)
    meera.visit("/loans?show=earlier")
    expect meera.texts(css(".loan .badge"))
      == ["Withdrawn", "Declined", "Held", "Not answered in time"]
    expect meera.texts(css("q")) == ["Map test that day"]
  })
}

test "a lender who can no longer spare a period can't press Accept" with scenarios, test_tabs {
  play(() => {
    school = school_in_need()
    _ = meera_asks(school, 5)
    set_count(school.ravi, school.history, 12)
    tab = school.ravi.open_tab("/loans")
    expect tab.is_disabled(accept_meera)
    expect tab.is_visible("You need that period to finish History before the exam.")
  })
}

test "an acceptance whose reply is lost is saved once, with no error" with scenarios, test_tabs {
  play(() => {
    school = school_in_need()
    _ = meera_asks(school, 5)
    tab = school.ravi.open_tab("/loans")
    tab.set_network(:lost_reply(1), only: "/_calls/loans/accept")
    tab.click(accept_meera)
    wait(10s)
    expect tab.is_visible("Agreed (1)") and not tab.screen().contains("already been accepted")
    expect school.available() == (8, 11)
  })
}

test "the rest of the school sees accepted loans, and nothing else" with scenarios, test_tabs {
  play(() => {
    school = school_in_need()
    school.ravi.send(Server.loans.accept(meera_asks(school, 5, note: "A secret")))
    school.ravi.send(Server.loans.decline(anjali_asks(school, 12), none))
    _ = meera_asks(school, 19)
    tab = school.head.open_tab("/loans?show=school")
    expect tab.texts(css("tbody td"))
      == ["Fri 5 Mar", "3", "9A", "Ravi Nair (History)", "Meera Iyer (Maths)"]
    expect school.head.send(Server.loan_lists.mine()).is_empty()
    expect school.anjali.send(Server.loan_lists.mine()).map(loan => loan.stage) == [:declined]
  })
}
