import test_tabs { css }
import server/scenarios { checkpoint, wait }
import ../share/lost_days { LostDays }
import ../share/school_time { march }
import ./bundles
import ./calendar
import ./loans
import ./main { play }
import ./testing/days { holiday }
import ./testing/school { school_behind, school_in_need }
import ./testing/steps { bundle_of, lend, mail_to, news_for, set_count, skip_days }

test "each teacher hears what concerns them, until the day is over" with scenarios {
  play(() => {
    (school, since) = (school_in_need(), checkpoint())
    (id, _) = (school.meera_asks(5), school.anjali_asks(5))
    expect mail_to("ravi", since).sorted() == [
      "Anjali Das has asked to borrow 9A on Fri 5 Mar, period 3.",
      "Meera Iyer has asked to borrow 9A on Fri 5 Mar, period 3.",
    ]

    school.ravi.send(Server.loans.accept(id))
    expect news_for(school.meera) == ["Ravi Nair has agreed to lend 9A on Fri 5 Mar, period 3."]
    expect news_for(school.anjali) == [
      "The loan of 9A on Fri 5 Mar, period 3 is off. That period has been lent to someone else.",
    ]
    expect news_for(school.ravi).is_empty() and news_for(school.head).is_empty()
    expect mail_to("meera", since) == news_for(school.meera)

    skip_days(4)
    expect news_for(school.meera).size == 1
    skip_days(1)
    expect news_for(school.meera).is_empty()
  })
}

test "both teachers hear that a loan is off, though one dismissed an older notice" with scenarios {
  play(() => {
    school = school_in_need()
    id = school.meera_borrows(5)
    _ = school.head.send(Server.calendar.add(holiday(5)))
    school.meera.send(Server.news.dismiss(id, :accepted))
    off = "The loan of 9A on Fri 5 Mar, period 3 is off. That period is lost to Holiday."
    expect news_for(school.meera) == [off] and news_for(school.ravi) == [off]
  })
}

test "a teacher reads why they were declined, and dismisses it" with scenarios, test_tabs {
  play(() => {
    school = school_in_need()
    school.ravi.send(Server.loans.decline(school.meera_asks(5, note: "Please"), "Map test"))
    tab = school.meera.open_tab("/")
    expect tab.texts(css(".notices p"))
      == ["Ravi Nair has declined to lend 9A on Fri 5 Mar, period 3. Map test"]
    tab.click("Got it: Fri 5 Mar, period 3")
    expect tab.count(css(".notices p")) == 0
  })
}

test "a lender hears that a period is theirs again" with scenarios {
  play(() => {
    school = school_in_need()
    id = school.meera_borrows(5)
    school.meera.send(Server.loans.give_back(id))
    expect news_for(school.ravi) == ["Meera Iyer has given back 9A on Fri 5 Mar, period 3."]
    expect news_for(school.meera).is_empty()
  })
}

// ## Bundles

const thu_4 = "Thu 4 Mar, period 2"
const fri_5 = "Fri 5 Mar, period 3"
const thu_11 = "Thu 11 Mar, period 2"
const wednesdays = "Wed 3 Mar, period 1; Wed 10 Mar, period 1"

test "a bundle takes one mail to ask, one to answer and one each to cancel" with scenarios {
  play(() => {
    (school, since) = (school_behind(), checkpoint())
    school.send_plan(note: "I was ill")
    expect mail_to("ravi", since)
      == ["Meera Iyer has asked to borrow 9A on {thu_4}; {fri_5}; {thu_11}."]
    expect mail_to("anjali", since) == ["Meera Iyer has asked to borrow 9A on {wednesdays}."]
    expect mail_to("principal", since).is_empty()
    expect since.outgoing_calls("MAIL ravi@example.com").all(it => not it.body.contains("was ill"))

    lend(school.anjali, [3, 10])
    lend(school.ravi, [4, 5, 11])
    expect news_for(school.meera) == [
      "Anjali Das has agreed to lend 9A on {wednesdays}.",
      "Ravi Nair has agreed to lend 9A on {thu_4}; {fri_5}; {thu_11}.",
    ]
    expect mail_to("meera", since).sorted() == news_for(school.meera)

    recount = checkpoint()
    set_count(school.ravi, school.history, 11)
    off = "The loans of 9A on {fri_5}; {thu_11} are off."
    why = "those periods to finish History before the exam."
    expect mail_to("ravi", recount) == ["{off} You need {why}"]
    expect mail_to("meera", recount) == ["{off} Ravi Nair needs {why}"]
    expect news_for(school.ravi) == mail_to("ravi", recount)
    expect news_for(school.meera)[1..]
      == ["Ravi Nair has agreed to lend 9A on {thu_4}.", "{off} Ravi Nair needs {why}"]
  })
}

test "one notice says which of a bundle's periods were lent, until it's dismissed or they're over"
    with scenarios, test_tabs {
  is_dismissed = each(true, false)
  play(() => {
    (school, since) = (school_behind(), checkpoint())
    school.send_plan()
    lend(school.ravi, [4, 11], note: "Map test")
    answer = "Ravi Nair has agreed to lend 9A on {thu_4}; {thu_11}. Ravi Nair has declined to lend 9A on {fri_5}."
    expect mail_to("meera", since) == [answer]

    skip_days(10)
    tab = school.meera.open_tab("/")
    expect tab.texts(css(".notices p")) == ["{answer} Map test"]
    if is_dismissed { tab.click("Got it: {fri_5}") } else { skip_days(1) }
    expect news_for(school.meera).is_empty()
  })
}

test "only the borrower hears of waiting periods that are cancelled, once for each change"
    with scenarios {
  play(() => {
    school = school_behind()
    school.send_plan()
    wait(5s)
    since = checkpoint()
    _ = school.head.send(Server.calendar.add(LostDays { ..holiday(4), last_day: march(5) }))
    _ = school.head.send(Server.calendar.add(holiday(11)))
    expect news_for(school.meera) == [
      "The loans of 9A on {thu_4}; {fri_5} are off. Those periods are lost to Holiday.",
      "The loan of 9A on {thu_11} is off. That period is lost to Holiday.",
    ]
    expect mail_to("meera", since).sorted() == news_for(school.meera).sorted()
    expect mail_to("ravi", since).is_empty() and news_for(school.ravi).is_empty()
  })
}

test "periods that one change cancels for different reasons share a mail" with scenarios {
  play(() => {
    school = school_behind()
    school.send_plan()
    lend(school.ravi, [4, 5, 11])
    set_count(school.ravi, school.history, 9)
    wait(5s)
    since = checkpoint()
    _ = school.head.send(Server.calendar.add(LostDays { ..holiday(2), last_day: march(4) }))
    expect mail_to("ravi", since) == [
      "The loan of 9A on {thu_4} is off. That period is lost to Holiday. The loan of 9A on {thu_11} is off. You need that period to finish History before the exam.",
    ]
    expect news_for(school.ravi) == mail_to("ravi", since)
  })
}

test "a plan that's refused, or a bundle that's withdrawn, mails nobody" with scenarios {
  play(() => {
    (school, since) = (school_behind(), checkpoint())
    stale = Server.bundles.send(school.maths, school.maths_plan().picks, none)
    _ = school.head.send(Server.calendar.add(holiday(5)))
    expect school.meera.send(stale) fails e and e.kind is :invalid
    expect ["meera", "ravi", "anjali"].all(name => mail_to(name, since).is_empty())

    school.send_plan()
    expect mail_to("ravi", since).size == 1
    school.meera.send(Server.bundles.withdraw(bundle_of(school.ravi)))
    expect mail_to("ravi", since).size == 1 and mail_to("meera", since).is_empty()
  })
}
