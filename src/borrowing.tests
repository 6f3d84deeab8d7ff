import calls { Edit }
import tasks
import test_tabs { BrowserTab, css }
import server/scenarios { TestClient, checkpoint, wait }
import ../share/school_time { slot }
import ./account
import ./loan_lists
import ./loans
import ./main { play }
import ./testing/school { School, school_all_counted, school_in_need }
import ./testing/steps { cell_text, mail_to, news_for, set_count }

test "a teacher sees what they can borrow and what it would do, and asks"
    with scenarios, test_tabs {
  play(() => {
    school = school_in_need()
    tab = school.meera.open_tab("/")
    tab.click("Borrow for 9A Maths")
    expect cell_text(tab, 2, 1) == "Maths / Meera Iyer"
    expect cell_text(tab, 2, 2) == "History / You're teaching"
    expect cell_text(tab, 3, 1) == "Science / Not counted"
    expect tab.texts(css("button.open small")) == ["2 to spare", "2 to spare"]
    expect tab.texts(css(".colleagues .badge")) == ["2 to spare", "Not counted"]

    // History's tenth period moves from Tuesday to Thursday, and Maths's ninth comes a day sooner.
    tab.click("Ask for Fri 5 Mar, period 3")
    expect tab.texts(css(".effect dd .muted")) == ["Tue 23 Mar", "Tue 30 Mar"]
    expect tab.texts(css(".effect strong")) == ["Thu 25 Mar", "Mon 29 Mar"]
    expect tab.texts(css(".effect .badge")) == ["1 to spare", "1 period short"]
    tab.click("Send request")
    expect cell_text(tab, 5, 3) == "History / You've asked"
  })
}

test "a request from an old screen is refused in words" with scenarios, test_tabs {
  play(() => {
    school = school_in_need()
    tab = school.meera.open_tab("/borrow/{school.maths}")
    tab.click("Ask for Fri 5 Mar, period 3")
    set_count(school.ravi, school.history, 12)
    tab.click("Send request")
    expect tab.is_visible("Ravi Nair needs that period to finish History before the exam.")
    tab.click("Cancel")
    wait(2s)
    expect cell_text(tab, 5, 3) == "History / None to spare"
    expect tab.is_visible("There's no period to ask for in this week. Try another.")
  })
}

test "a loan shows in the class's week, and in both teachers'" with scenarios, test_tabs {
  play(() => {
    school = school_in_need()
    _ = school.anjali_borrows(5)
    expect cell_text(school.head.open_tab("/timetable"), 5, 3)
      == "Science / Anjali Das, from History"
    expect cell_text(school.anjali.open_tab("/"), 5, 3) == "9A / Science, from Ravi Nair"
    expect cell_text(school.ravi.open_tab("/"), 5, 3) == "9A / Lent to Anjali Das"
    expect cell_text(school.meera.open_tab("/"), 5, 3) == ""
    expect school.meera.open_tab("/borrow/{school.maths}").count(css("button.open")) == 1
  })
}

test "nobody sees the choices for someone else's subject" with scenarios, test_tabs {
  play(() => {
    school = school_in_need()
    expect school.ravi.open_tab("/borrow/{school.maths}")
      .is_visible("Maths in 9A is taught by Meera Iyer.")
  })
}

// ## A form that's left open

const note_field = "A note, if you like"

fn write_to_ravi(school: School) -> BrowserTab {
  tab = school.meera.open_tab("/borrow/{school.maths}")
  tab.click("Ask for Fri 5 Mar, period 3")
  tab.type(note_field, "I was ill")
  expect tab.texts(css("dialog h2")) == ["Ask Ravi Nair"]
  tab
}

fn notes_to(teacher: TestClient) -> List<Text?> {
  teacher.send(Server.loan_lists.mine()).map(card => copy card.borrower.note)
}

test "a note isn't sent to someone who has taken the subject over, until the form names them"
    with scenarios, test_tabs {
  play(() => {
    school = school_all_counted()
    (tab, since) = (write_to_ravi(school), checkpoint())
    school.hand_over(school.history, "Principal")
    wait(1m)

    // A second press mustn't send it either.
    for _ in 0..2 {
      tab.click("Send request")
      for (teacher, name) in [(school.ravi, "ravi"), (school.head, "principal")] {
        expect notes_to(teacher).is_empty() and news_for(teacher).is_empty()
        expect mail_to(name, since).is_empty()
      }

      expect tab.is_visible(
        "Nothing was sent. History has changed hands, and Principal now has it."
      )
      expect tab.value(note_field) == "I was ill"
    }

    expect tab.is_visible("History is now taught by Principal.")
    tab.click("Ask them instead")
    expect tab.texts(css("dialog h2")) == ["Ask Principal"]
    expect not tab.screen().contains("changed hands")
    tab.click("Send request")
    expect tab.is_visible("You've asked Principal.")
    expect notes_to(school.head) == [some("I was ill")] and notes_to(school.ravi).is_empty()
    expect mail_to("principal", since).size == 1
  })
}

test "a teacher who has only changed their name still gets the request" with scenarios, test_tabs {
  play(() => {
    school = school_all_counted()
    tab = write_to_ravi(school)
    _ = school.ravi.send(Server.account.rename(Edit.of("Ravi Nair", "Dr R. Nair")))
    wait(1m)
    tab.click("Send request")
    expect notes_to(school.ravi) == [some("I was ill")]
  })
}

test "a request that's sent as its subject is handed over never reaches the new teacher"
    with scenarios {
  play(() => {
    school = school_all_counted()
    asking = Server.loans.ask(school.wish(school.maths, school.history, slot(5, 3)), "I was ill")
    simulate(only: [], () => {
      _ = tasks.map_index(2, i => {
        if i == 0 {
          _ = school.meera.post_call(asking)
        } else {
          school.hand_over(school.history, "Principal")
        }
      })

      expect notes_to(school.head).is_empty()
      expect school.ravi.send(Server.loan_lists.to_answer()).is_empty()
    })
  })
}
