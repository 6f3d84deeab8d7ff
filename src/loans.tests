import calls
import tasks
import server/scenarios { kill, start }
import ../share/school_time { march, slot }
import ./calendar
import ./dry_runs
import ./main { play }
import ./testing/days { holiday }
import ./testing/school { school_in_need }
import ./testing/steps { refusals, set_count, skip_days }

test "a period changes hands when it's accepted, and again when it's given back" with scenarios {
  play(() => {
    school = school_in_need()
    id = school.meera_asks(5)
    expect school.available() == (7, 12)
    school.ravi.send(Server.loans.accept(id))
    expect school.available() == (8, 11) and school.outlook(school.history).finish == :on(march(25))
    school.meera.send(Server.loans.give_back(id))
    expect school.available() == (7, 12)
  })
}

test "a lender can't accept more than they can spare, until they need fewer" with scenarios {
  play(() => {
    school = school_in_need()
    ids = [5, 12, 19].map(day => school.meera_asks(day))
    for id in ids[..2] { school.ravi.send(Server.loans.accept(id)) }
    expect school.ravi.send(Server.loans.accept(ids[2])) fails e
      and e.message == "You need that period to finish History before the exam."
    expect school.meera_asks(26) fails e
      and e.message == "Ravi Nair needs that period to finish History before the exam."

    set_count(school.ravi, school.history, 9)
    school.ravi.send(Server.loans.accept(ids[2]))
    expect school.available() == (10, 9)
  })
}

test "only the lender answers, and only the borrower withdraws or gives back" with scenarios {
  play(() => {
    school = school_in_need()
    id = school.meera_asks(5)
    for outsider in [school.head, school.anjali] {
      for call in [
        Server.loans.accept(id),
        Server.loans.decline(id, none),
        Server.loans.withdraw(id),
        Server.loans.give_back(id),
      ] {
        expect outsider.send(call) fails e and e.kind is :not_found
      }

      expect outsider.send(Server.dry_runs.of_giving_back(id)) fails e and e.kind is :not_found
    }

    expect school.meera.send(Server.loans.accept(id)) fails e and e.kind is :forbidden
    expect school.meera.send(Server.loans.decline(id, none)) fails e and e.kind is :forbidden
    expect school.ravi.send(Server.loans.withdraw(id)) fails e and e.kind is :forbidden
    school.ravi.send(Server.loans.accept(id))
    expect school.ravi.send(Server.loans.give_back(id)) fails e and e.kind is :forbidden
  })
}

test "a request that makes no sense is refused, with the reason" with scenarios {
  play(() => {
    school = school_in_need()
    _ = school.anjali_borrows(12)
    _ = school.meera_asks(5)
    wish = school.wish(school.maths, school.history, slot(5, 3))
    mistakes = [
      (wish, "You've already asked for that period."),
      (Wish { ..wish, borrower_id: school.science }, "Science in 9A is taught by Anjali Das."),
      (
        Wish { ..wish, borrower_id: school.maths_b },
        "You can only borrow a period with the same class.",
      ),
      (school.wish(school.maths, school.maths, slot(5, 3)), "That period is already yours."),
      (Wish { ..wish, slot: slot(2, 2) }, "You have another class in that period."),
      (Wish { ..wish, slot: slot(12, 3) }, "That period has been lent to someone else."),
      (Wish { ..wish, slot: slot(30, 2) }, "That period isn't before the exam."),

      // Anjali has borrowed this period, and can't lend it on.
      (
        school.wish(school.maths, school.science, slot(12, 3)),
        "The timetable has changed, and Science no longer has that period.",
      ),
    ]

    for (mistake, message) in mistakes {
      expect school.meera.send(Server.loans.ask(mistake, none)) fails e and e.message == message
    }
  })
}

test "someone whose screen is out of date is told what has happened" with scenarios {
  play(() => {
    school = school_in_need()
    (first, rival, withdrawn) = (school.meera_asks(5), school.anjali_asks(5), school.meera_asks(12))
    school.ravi.send(Server.loans.accept(first))
    school.meera.send(Server.loans.withdraw(withdrawn))
    expect school.ravi.send(Server.loans.accept(rival)) fails e
      and e.message == "That has been cancelled. That period has been lent to someone else."
    expect school.ravi.send(Server.loans.accept(withdrawn)) fails e
      and e.message == "That request has been withdrawn."
    expect school.meera.send(Server.loans.withdraw(first)) fails e
      and e.message == "That request has already been accepted."
  })
}

test "nothing can be done about a period that has begun" with scenarios {
  play(() => {
    school = school_in_need()
    (lent, unanswered) = (school.meera_borrows(5), school.meera_asks(12))
    skip_days(11)
    begun = "That period has already begun."
    expect school.ravi.send(Server.loans.accept(unanswered)) fails e and e.message == begun
    expect school.meera.send(Server.loans.give_back(lent)) fails e and e.message == begun
    expect school.anjali_asks(12) fails e and e.message == begun

    // Meera has had her three periods and the borrowed one, and Ravi five of his six.
    expect (school.outlook(school.maths).needed, school.outlook(school.history).needed) == (5, 5)
  })
}

test "a period can't be given back to a lender who has taken another class" with scenarios {
  play(() => {
    school = school_in_need()
    set_count(school.meera, school.maths_b, 1)
    lent = school.borrow(school.science_b, school.maths_b, slot(2, 2))
    _ = school.borrow(school.maths, school.history, slot(2, 2))
    expect school.anjali.send(Server.loans.give_back(lent)) fails e
      and e.message == "Meera Iyer has taken another class in that period, so can't have it back."
  })
}

test "a new holiday takes back the loan that its lender now needs" with scenarios {
  play(() => {
    school = school_in_need()
    for day in [5, 12] { _ = school.meera_borrows(day) }

    _ = school.head.send(Server.calendar.add(holiday(4)))
    expect school.available() == (8, 10) and school.outlook(school.history).finish == :on(march(26))
  })
}

test "a loan is made once, even if it's sent again after the server is killed" with scenarios {
  play(() => {
    school = school_in_need()
    (id, same_call) = (school.meera_asks(5), school.ravi.with_header("idempotency-key", "k1"))
    same_call.send(Server.loans.accept(id))
    kill()
    start([])
    same_call.send(Server.loans.accept(id))
    expect school.available() == (8, 11)
  })
}

// ## At the same time

test "of four acceptances at once, only the two that the lender can spare are saved"
    with scenarios {
  play(() => {
    school = school_in_need()
    accepting =
      [5, 12, 19, 26].map(day => (school.ravi, Server.loans.accept(school.meera_asks(day))))
    simulate(only: [], () => {
      expect refusals(accepting) == 2 and school.available() == (9, 10)
    })
  })
}

test "a period that's accepted for two borrowers at once goes to one" with scenarios {
  play(() => {
    school = school_in_need()
    ids = [school.meera_asks(5), school.anjali_asks(5)]
    simulate(only: [], () => {
      expect refusals(ids.map(id => (school.ravi, Server.loans.accept(id)))) == 1
      expect school.outlook(school.history).available == 11
    })
  })
}

test "two lenders can't both give one teacher the same period" with scenarios {
  play(() => {
    school = school_in_need()
    set_count(school.anjali, school.science_b, 1)
    for_a = school.ask(school.maths, school.history, slot(4, 2))
    for_b = school.ask(school.maths_b, school.science_b, slot(4, 2))
    accepting = [
      (school.ravi, Server.loans.accept(for_a)),
      (school.anjali, Server.loans.accept(for_b)),
    ]
    simulate(only: [], () => { expect refusals(accepting) == 1 })
  })
}

test "a lender stays on time if a holiday is entered as they accept" with scenarios {
  play(() => {
    school = school_in_need()
    accepting = [5, 12].map(day => (school.ravi, Server.loans.accept(school.meera_asks(day))))
    closing = (school.head, Server.calendar.add(holiday(4)))
    simulate(only: [], () => {
      // The second acceptance is either refused, or saved and then cancelled.
      expect refusals([accepting[0], closing, accepting[1]]) <= 1
      expect school.available() == (8, 10)
    })
  })
}
