import test_tabs { BrowserTab, css }
import server/scenarios
import ../share/school_time { slot }
import ./loan_lists
import ./loans
import ./main { play }
import ./testing/school { School, school_in_need }
import ./testing/steps { set_count }

// Ravi has lent Meera both of his spare periods, and she has asked for a third.
fn school_with_loans() -> School {
  school = school_in_need()
  ids = [5, 12, 19].map(day => school.meera_asks(day))
  for id in ids[..2] { school.ravi.send(Server.loans.accept(id)) }
  school
}

fn warns(tab: BrowserTab, days: [Int]) -> Bool {
  listed = days.map(day => "9A on Fri {day} Mar, period 3, lent to Meera Iyer").join("; ")
  tab.is_visible("{listed}. The teachers will be told.")
}

test "a teacher is warned before a higher count takes a loan back" with scenarios, test_tabs {
  play(() => {
    school = school_with_loans()
    tab = school.ravi.open_tab("/")
    tab.click("Update the count for 9A History")
    tab.type("Periods you still need", "100")
    tab.click("Save")
    expect tab.is_visible("This would cancel 2 loans") and warns(tab, [5, 12])
    tab.click("Go back")
    expect school.available() == (9, 10)

    tab.type("Periods you still need", "11")
    tab.click("Save")
    expect warns(tab, [12])
    tab.click("Go ahead")
    expect school.available() == (8, 11) and school.outlook(school.history).needed == 11
  })
}

test "the principal is warned before each change that cancels a loan" with scenarios, test_tabs {
  play(() => {
    school = school_with_loans()
    tab = school.head.open_tab("/setup")
    tab.type("Exams begin on", "2027-03-26")
    tab.click("Save exam date")
    expect warns(tab, [12])
    tab.click("Go back")

    tab.visit("/setup/{school.class_a}")
    tab.click("Friday, period 3: History")
    expect warns(tab, [5, 12])
    tab.click("Go back")
    tab.click("Change History")
    tab.type("Teacher", "princ")
    tab.click(css("[role=option]", text: "Principal"))
    tab.click("Save")
    expect warns(tab, [5, 12])
    tab.click("Go back")
    expect school.available() == (9, 10)

    tab.visit("/calendar")
    tab.click("Lose Fri 5 Mar")
    tab.type("Occasion", "Bandh")
    tab.click("Add")
    expect warns(tab, [5])
    tab.click("Go ahead")
    expect school.available() == (8, 10)
  })
}

test "the principal is warned before calling off a trip that freed a borrower"
    with scenarios, test_tabs {
  play(() => {
    school = school_in_need()
    _ = school.borrow_during_trip(2, 2)
    tab = school.head.open_tab("/calendar")
    tab.click("Remove Holiday")
    tab.click("Remove")
    expect tab.is_visible("This would cancel 1 loan")
    tab.click("Go ahead")
    expect school.available() == (7, 12)
  })
}

// Meera has borrowed one of Ravi's periods, and so could spare one of hers for Anjali.
fn school_with_chain() -> School {
  school = school_in_need()
  set_count(school.meera, school.maths, 7)
  _ = school.meera_borrows(5)
  _ = school.borrow(school.science, school.maths, slot(8, 1))
  school
}

const anjalis_loan = "9A on Mon 8 Mar, period 1, lent to Anjali Das. The teachers will be told."

test "a borrower is warned before giving a period back cancels another loan"
    with scenarios, test_tabs {
  play(() => {
    school = school_with_chain()
    tab = school.meera.open_tab("/loans?show=agreed")
    for (answer, loans_left) in [("Go back", 2), ("Go ahead", 0)] {
      tab.click("Give back 9A on Fri 5 Mar, period 3")
      tab.click("Give it back")
      expect tab.is_visible(anjalis_loan)
      tab.click(answer)
      expect school.head.send(Server.loan_lists.register()).size == loans_left
    }
  })
}

test "the principal is warned before removing a subject cancels other subjects' loans"
    with scenarios, test_tabs {
  play(() => {
    school = school_with_chain()
    tab = school.head.open_tab("/setup/{school.class_a}")
    tab.click("Change History")
    for (answer, loans_left) in [("Go back", 2), ("Go ahead", 0)] {
      tab.click("Remove subject")
      tab.click("Remove")
      expect tab.is_visible("9A on Fri 5 Mar, period 3, lent to Meera Iyer; {anjalis_loan}")
      tab.click(answer)
      expect school.head.send(Server.loan_lists.register()).size == loans_left
    }
  })
}
