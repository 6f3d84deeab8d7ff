import test_tabs
import server/scenarios
import ../share/school_time { bells_at, march }
import ./account { principal }
import ./main { play }

test "the exam has to be after today, and within a year" with scenarios, test_tabs {
  play(() => {
    tab = principal().open_tab("/setup")
    for date in ["2027-03-01", "2028-03-02"] {
      tab.type("Exams begin on", date)
      tab.click("Save exam date")
      expect tab.is_visible("Choose a date after today, and within a year.")
    }

    tab.type("Exams begin on", "2027-03-29")
    tab.click("Save exam date")
    expect principal().send(Server.term.current()).exam == march(29)
  })
}

test "an exam date isn't saved over one that the principal hasn't seen" with scenarios {
  play(() => {
    head = principal()
    _ = head.send(Server.term.set_exam(Edit.of(none, march(29))))
    expect head.send(Server.term.set_exam(Edit.of(none, march(22)))) fails _
    expect head.send(Server.term.current()).exam == march(29)
  })
}

test "the principal adds a period, whose bell has to come last" with scenarios, test_tabs {
  play(() => {
    tab = principal().open_tab("/setup")
    tab.click("Add a period")
    tab.type("Period 9", "14:00")
    tab.click("Save bells")
    expect tab.is_visible("Give 1 to 10 times, each later than the one before.")
    tab.type("Period 9", "14:40")
    tab.click("Save bells")
    expect principal().send(Server.term.current()).bells[7..] == bells_at(["14:00", "14:40"])
  })
}
