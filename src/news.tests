import test_tabs { css }
import server/scenarios { Checkpoint, TestClient, checkpoint, wait }
import ./calendar { holiday }
import ./loans { anjali_asks, meera_asks, school_in_need }
import ./main { play }
import ./school { skip_days }

fn news_for(teacher: TestClient) -> List<Text> {
  teacher.send(Server.news.mine()).map(notice => notice.text)
}

// The first line of each mail to someone.
fn mail_to(name: Str, since: Checkpoint) -> List<Text> {
  wait(5s)
  since.outgoing_calls("MAIL {name}@example.com").map(sent => sent.body.lines()[0])
}

test "each teacher hears what concerns them, until the day is over" with scenarios {
  play(() => {
    (school, since) = (school_in_need(), checkpoint())
    (id, _) = (meera_asks(school, 5), anjali_asks(school, 5))
    expect mail_to("ravi", since).sorted() == [
      "Anjali Das has asked to borrow 9A on Fri 5 Mar, period 3.",
      "Meera Iyer has asked to borrow 9A on Fri 5 Mar, period 3.",
    ]

    school.ravi.send(Server.loans.accept(id))
    expect news_for(school.meera) == ["Ravi Nair has agreed to lend 9A on Fri 5 Mar, period 3."]
    expect news_for(school.anjali) == [
      "The loan of 9A on Fri 5 Mar, period 3 is off. That period has been lent to someone else.",
    ]
    expect news_for(school.ravi).is_empty() and news_for(school.head).is_empty()
    expect mail_to("meera", since) == news_for(school.meera)

    skip_days(4)
    expect news_for(school.meera).size == 1
    skip_days(1)
    expect news_for(school.meera).is_empty()
  })
}

test "both teachers hear that a loan is off, though one dismissed an older notice" with scenarios {
  play(() => {
    school = school_in_need()
    id = meera_asks(school, 5)
    school.ravi.send(Server.loans.accept(id))
    _ = school.head.send(Server.calendar.add(holiday(5)))
    school.meera.send(Server.news.dismiss(id, :accepted))
    off = "The loan of 9A on Fri 5 Mar, period 3 is off. That period is lost to Holiday."
    expect news_for(school.meera) == [off] and news_for(school.ravi) == [off]
  })
}

test "a teacher reads why they were declined, and dismisses it" with scenarios, test_tabs {
  play(() => {
    school = school_in_need()
    school.ravi.send(Server.loans.decline(meera_asks(school, 5, note: "Please"), "Map test"))
    tab = school.meera.open_tab("/")
    expect tab.texts(css(".notices p"))
      == ["Ravi Nair has declined to lend 9A on Fri 5 Mar, period 3. Map test"]
    tab.click("Got it: Fri 5 Mar, period 3")
    expect tab.count(css(".notices p")) == 0
  })
}

test "a lender hears that a period is theirs again" with scenarios {
  play(() => {
    school = school_in_need()
    id = meera_asks(school, 5)
    school.ravi.send(Server.loans.accept(id))
    school.meera.send(Server.loans.give_back(id))
    expect news_for(school.ravi) == ["Meera Iyer has given back 9A on Fri 5 Mar, period 3."]
    expect news_for(school.meera).is_empty()
  })
}
