import calls
import server/scenarios { TestClient }
import ../share/lost_days { LostDays }
import ../share/school_time { Slot, march, slot }
import ./calendar
import ./dry_runs
import ./loan_lists { LoanCard, Stage }
import ./loans
import ./main { play }
import ./testing/days { holiday }
import ./testing/school { school_all_counted, school_behind }
import ./testing/steps { bundle_of, ids_on, lend, lending_of, refusals, set_count, skip_days }
import ./testing/users { id_of }

// The days of a teacher's periods that are at this stage.
fn days_at(teacher: TestClient, stage: Stage) -> List<Int> {
  cards = teacher.send(Server.loan_lists.mine()).filter(card => card.stage == stage)
  cards.flat_map(card => slots_on(card)).map(at => Int(at.date.day)).sorted()
}

fn slots_on(card: LoanCard) -> List<Slot> {
  if card.bundled.is_empty() { [card.slot] } else { card.bundled.map(period => period.slot) }
}

fn waiting_days(teacher: TestClient) -> List<Int> { days_at(teacher, :waiting) }

test "a plan asks each lender for their own periods, and holds none of them" with scenarios {
  play(() => {
    school = school_behind()
    school.send_plan(note: "I was ill")
    expect waiting_days(school.ravi) == [4, 5, 11] and waiting_days(school.anjali) == [3, 10]
    expect waiting_days(school.head).is_empty()
    expect school.anjali.send(Server.loan_lists.mine()).all(it => it.borrower.note == "I was ill")
    expect school.available() == (7, 12) and school.planned() == ([], [], 0)
  })
}

type Upset = lost | recounted | asked_singly | disabled | handed_over

test "a plan that's out of date isn't sent, and its teacher is told which and why" with scenarios {
  science = "Wed 3 Mar, period 1; Wed 10 Mar, period 1"
  moved = "One of the two subjects has been removed or given to another teacher."
  (upset, message) = each<(Upset, Text)>(
    (:lost, "Fri 5 Mar, period 3: That period is lost to Holiday."),
    (:recounted, "{science}: Anjali Das can spare only 1 period of Science, and not 2."),
    (:asked_singly, "You've already asked for Fri 5 Mar, period 3."),
    (:disabled, "{science}: Anjali Das's account is disabled, so they can't lend a period."),
    (:handed_over, "{science}: {moved}"),
  )

  play(() => {
    school = school_behind()
    picks = school.maths_plan().picks
    match upset {
      :lost => school.head.send(Server.calendar.add(holiday(5)))
      :recounted => set_count(school.anjali, school.science, 3)
      :asked_singly => _ = school.meera_asks(5)
      :disabled => school.set_disabled("Anjali", true)
      :handed_over => school.hand_over(school.science, "Ravi")
    }

    expect school.send_picks(picks) fails e and e.message == message and e.code == "plan_is_stale"
    expect waiting_days(school.meera) == if upset is :asked_singly { [5] } else { [] }
  })
}

test "a lender who has none to spare is said to need one period, but to be short for a plan"
    with scenarios {
  play(() => {
    school = school_all_counted()
    picks = school.maths_plan().picks
    set_count(school.ravi, school.history, 12)
    expect school.meera_asks(5) fails e
      and e.message == "Ravi Nair needs that period to finish History before the exam."
    expect school.send_picks(picks) fails e
      and e.message
        == "Thu 4 Mar, period 2; Fri 5 Mar, period 3; Thu 11 Mar, period 2: "
          + "Ravi Nair can spare no period of History, and not 3."
  })
}

test "a disabled lender is named before a lost day for one period, but after it for a plan"
    with scenarios {
  play(() => {
    school = school_all_counted()
    picks = school.maths_plan().picks
    school.head.send(Server.calendar.add(LostDays { ..holiday(5), occasion: "Rain" }))
    school.set_disabled("Ravi", true)
    disabled = "Ravi Nair's account is disabled, so they can't lend a period."
    expect school.meera_asks(5) fails e and e.message == disabled
    expect school.send_picks(picks) fails e
      and e.message
        == "Fri 5 Mar, period 3: That period is lost to Rain. "
          + "Thu 4 Mar, period 2; Thu 11 Mar, period 2: {disabled}"
  })
}

test "a plan that makes no sense is refused, with the reason" with scenarios {
  play(() => {
    school = school_behind()
    [science, history, ..] = school.maths_plan().picks else panic("the plan is too short")
    own = Pick {
      slot: slot(8, 1),
      lender_id: school.maths,
      teacher_id: id_of(school.head, "Meera"),
    }

    mistakes: List<(List<Pick>, Text)> = [
      ([], "Tick at least one period."),
      ([history, science, history], "A period can only be asked for once."),
      ([history, own], "That period is already yours."),
      (
        [Pick { ..history, slot: slot(2, 2) }],
        "Tue 2 Mar, period 2: You have another class in that period.",
      ),
      (
        [Pick { ..science, lender_id: school.science_b, slot: slot(4, 2) }],
        "Thu 4 Mar, period 2: The timetable has changed, and Science no longer has that period.",
      ),
    ]

    for (picks, message) in mistakes {
      expect school.send_picks(picks) fails e and e.message == message
    }

    expect school.anjali.send(Server.bundles.send(school.maths, [history], none)) fails e
      and e.kind is :forbidden
    expect waiting_days(school.meera).is_empty()
  })
}

// ## Answering

test "a plan is accepted in full in either order, and the last period goes back first"
    with scenarios {
  is_ravi_first = each(true, false)
  play(() => {
    school = school_behind()
    school.send_plan()
    if is_ravi_first { lend(school.ravi, [4, 5, 11]) }
    lend(school.anjali, [3, 10])
    if not is_ravi_first { lend(school.ravi, [4, 5, 11]) }
    outlooks = [school.maths, school.history, school.science].map(id => school.outlook(id))
    expect outlooks.map(it => (it.finish, it.spare()))
      == [(:on(march(23)), 0), (:on(march(25)), 1), (:on(march(24)), 0)]

    expect school.ravi.send(Server.dry_runs.of_count(school.history, 11)).size == 2
    set_count(school.ravi, school.history, 11)
    expect days_at(school.ravi, :agreed) == [4] and days_at(school.ravi, :cancelled) == [5, 11]
    expect school.outlook(school.history).finish == :on(march(26))
    expect school.outlook(school.maths).spare() == -2
  })
}

test "a lender accepts just as many as they can spare, and a plan skips what they declined"
    with scenarios {
  play(() => {
    school = school_behind()
    school.send_plan()
    set_count(school.ravi, school.history, 10)
    expect lend(school.ravi, [4, 5, 11]) fails e
      and e.message.ends_with("You can spare only 2 periods of History, and not 3.")
    expect waiting_days(school.ravi) == [4, 5, 11]

    lend(school.ravi, [4, 11], note: "Map test")
    expect days_at(school.ravi, :agreed) == [4, 11] and days_at(school.ravi, :declined) == [5]
    expect school.ravi.send(Server.loan_lists.mine()).map(it => it.lender.note)
      == [none, some("Map test"), none]
    expect school.outlook(school.maths).spare() == -3 and waiting_days(school.meera) == [3, 10]
    expect school.planned() == ([], [], 1)

    set_count(school.ravi, school.history, 8)
    expect school.planned() == ([12], [], 0)
    _ = school.meera_asks(5)
  })
}

test "a period that's lent to someone else drops out of its bundle" with scenarios {
  play(() => {
    school = school_behind()
    rival = school.ask_around_the_plan()
    school.send_plan()
    stale = lending_of(school.ravi, [5, 11, 12])
    school.ravi.send(Server.loans.accept(rival))
    expect school.ravi.send(stale) fails e
      and e.message
        == "Fri 5 Mar, period 3: That has been cancelled. That period has been lent to someone else."
    expect waiting_days(school.ravi) == [11, 12]
  })
}

test "a period that has begun drops out of its bundle" with scenarios {
  play(() => {
    school = school_behind()
    school.send_plan()
    stale = lending_of(school.ravi, [4, 5, 11])
    skip_days(3)
    expect school.ravi.send(stale) fails e
      and e.message == "Thu 4 Mar, period 2: That period has already begun."
    expect waiting_days(school.ravi) == [5, 11]

    lend(school.ravi, [5, 11])
    expect days_at(school.meera, :unanswered) == [3, 4] and waiting_days(school.meera) == [10]
    expect school.outlook(school.maths).spare() == -3 and school.planned() == ([12], [17], 0)
  })
}

test "a borrower withdraws one period or the whole bundle, until it's answered" with scenarios {
  play(() => {
    school = school_behind()
    school.send_plan()
    (history, science) = (bundle_of(school.ravi), bundle_of(school.anjali))
    school.meera.send(Server.loans.withdraw(ids_on(school.ravi, [5])[0]))
    school.meera.send(Server.bundles.withdraw(science))
    expect waiting_days(school.meera) == [4, 11] and days_at(school.meera, :withdrawn) == [3, 5, 10]

    first = copy ids_on(school.ravi, [4])[0]
    lend(school.ravi, [4, 11])
    expect school.meera.send(Server.bundles.withdraw(history)) fails e
      and e.message == "None of those periods is waiting any more."
    school.meera.send(Server.loans.give_back(first))
    expect days_at(school.meera, :agreed) == [11]
  })
}

test "a bundle from a disabled teacher can only be declined" with scenarios {
  play(() => {
    school = school_behind()
    school.send_plan()
    school.set_disabled("Meera", true)
    expect lend(school.ravi, [4]) fails e and e.message.contains("Meera Iyer's account is disabled")
    lend(school.ravi, [])
    expect days_at(school.ravi, :declined) == [4, 5, 11]
  })
}

test "only its lender answers a bundle, and only as a whole" with scenarios {
  play(() => {
    school = school_behind()
    school.send_plan()
    (bundle_id, id) = (bundle_of(school.ravi), copy ids_on(school.ravi, [4])[0])
    answers = [lending_of(school.ravi, [4]), lending_of(school.ravi, [])]
    withdrawal = Server.bundles.withdraw(bundle_id)
    for call in answers {
      for outsider in [school.head, school.anjali] {
        expect outsider.send(call) fails e and e.kind is :not_found
        expect outsider.send(withdrawal) fails e and e.kind is :not_found
      }

      expect school.meera.send(call) fails e and e.kind is :forbidden
    }

    expect school.ravi.send(withdrawal) fails e and e.kind is :forbidden
    for call in [
      Server.loans.accept(id),
      Server.loans.decline(id, none),
      Server.bundles.answer(bundle_id, [id, id], none),
      Server.bundles.answer(bundle_id, [id, school.meera_asks(26)], none),
    ] {
      expect school.ravi.send(call) fails e and e.kind is :invalid
    }

    expect waiting_days(school.ravi) == [4, 5, 11, 26]
  })
}

// ## At the same time

test "a plan that's sent twice at once is saved once" with scenarios {
  play(() => {
    school = school_behind()
    sending = (school.meera, Server.bundles.send(school.maths, school.maths_plan().picks, none))
    simulate(only: [], () => {
      expect refusals([sending, sending]) == 1 and waiting_days(school.meera) == [3, 4, 5, 10, 11]
    })
  })
}

test "a plan that's sent as a day is lost is saved whole or not at all" with scenarios {
  play(() => {
    school = school_behind()
    sending = (school.meera, Server.bundles.send(school.maths, school.maths_plan().picks, none))
    closing = (school.head, Server.calendar.add(holiday(5)))
    simulate(only: [], () => {
      was_refused = refusals([sending, closing]) == 1
      expect waiting_days(school.meera) == if was_refused { [] } else { [3, 4, 10, 11] }
    })
  })
}

test "of two answers to a bundle and its withdrawal at once, just one is saved, and whole"
    with scenarios {
  play(() => {
    school = school_behind()
    school.send_plan()
    racing = [
      (school.ravi, lending_of(school.ravi, [4, 5])),
      (school.ravi, lending_of(school.ravi, [11])),
      (school.meera, Server.bundles.withdraw(bundle_of(school.ravi))),
    ]

    simulate(only: [], () => {
      expect refusals(racing) == 2
      expect school.ravi.send(Server.loan_lists.mine()).map(card => card.stage).list() is [
        :agreed, :agreed, :declined,
      ]
        | [:declined, :declined, :agreed]
        | [:withdrawn, :withdrawn, :withdrawn]
    })
  })
}

test "a bundle and a request that a lender can't both spare aren't both accepted" with scenarios {
  play(() => {
    school = school_behind()
    school.send_plan()
    whole = (school.ravi, lending_of(school.ravi, [4, 5, 11]))
    single = (school.ravi, Server.loans.accept(school.anjali_asks(26)))
    set_count(school.ravi, school.history, 9)
    simulate(only: [], () => {
      expect refusals([whole, single]) == 1
      outcome = (days_at(school.ravi, :agreed), waiting_days(school.ravi))
      expect outcome == ([4, 5, 11], [26]) or outcome == ([26], [4, 5, 11])
    })
  })
}
