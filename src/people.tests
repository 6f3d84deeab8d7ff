import calls
import tasks
import test_tabs { css }
import server/scenarios { anonymous, checkpoint, wait }
import ../share/school_time { slot }
import ./loan_lists
import ./loans
import ./main { play }
import ./people
import ./reset
import ./testing/school { school_in_need, small_school }
import ./testing/steps { cell_text, set_count }
import ./testing/users { id_of, invited, mailed_code, principal, signed_in }

test "the principal invites a deputy, demotes them, and disables them" with scenarios, test_tabs {
  play(() => {
    (office, since) = (principal().open_tab("/people"), checkpoint())
    office.click("Invite someone")
    office.type("Their name", "ann")
    office.type("Their email", "ann@example.com")
    office.type("Their role", "Principal")
    office.click("Send invitation")
    expect office.texts(css("tbody .badge")) == ["Invited"]
    anonymous().send(Server.reset.set_password(mailed_code("ann", since), "a-password"))

    ann = signed_in("ann")
    expect ann.send(Server.people.list()).size == 2
    office.click("Change ann@example.com")
    office.click("Make a teacher")
    expect ann.send(Server.people.list()) fails e and e.kind is :forbidden
    office.click("Change ann@example.com")
    office.click("Disable")
    expect ann.send(Server.people.list()) fails e and e.kind is :signed_out
  })
}

test "a teacher can't invite, promote or disable anyone" with scenarios {
  play(() => {
    ((ann, ann_id), (_, bo_id)) = (invited("ann"), invited("bo"))
    inviting = Server.people.invite("cy", "cy@example.com", :teacher)
    expect ann.send(inviting) fails e and e.kind is :forbidden
    expect ann.send(Server.people.set_role(ann_id, :principal)) fails e and e.kind is :forbidden
    expect ann.send(Server.people.set_disabled(bo_id, true)) fails e and e.kind is :forbidden
  })
}

test "a principal can disable another, even the first, but not themselves" with scenarios {
  play(() => {
    ((ann, ann_id), first) = (invited("ann", :principal), principal())
    ann.send(Server.people.set_disabled(id_of(ann, "principal"), true))
    expect first.send(Server.people.list()) fails e and e.kind is :signed_out
    expect ann.send(Server.people.set_disabled(ann_id, true)) fails e and e.kind is :forbidden
  })
}

// ## Lending and borrowing while a teacher is disabled

const meera_cannot_borrow = "Meera Iyer's account is disabled, so they can't borrow a period."
const meera_cannot_lend = "Meera Iyer's account is disabled, so they can't lend a period."

test "a disabled teacher's request can't be accepted until they're enabled again"
    with scenarios, test_tabs {
  play(() => {
    school = small_school()
    set_count(school.ravi, school.history, 8)
    waiting = school.meera_asks(5)
    _ = school.meera_borrows(12)
    (tab, accept) = (school.ravi.open_tab("/"), "Accept Meera Iyer for 9A on Fri 5 Mar, period 3")
    school.set_disabled("Meera", true)
    expect school.ravi.send(Server.loans.accept(waiting)) fails e
      and e.message == meera_cannot_borrow
    wait(2s)
    expect tab.is_visible(meera_cannot_borrow) and tab.is_disabled(accept)
    expect tab.count(css(".effect")) == 0
    expect school.ravi.send(Server.loan_lists.mine()).map(it => it.stage) == [:waiting, :agreed]
    expect school.outlook(school.history).available == 11

    school.set_disabled("Meera", false)
    wait(2s)
    tab.click(accept)
    expect school.outlook(school.history).available == 10
  })
}

test "a disabled teacher's periods can't be asked for until they're handed over"
    with scenarios, test_tabs {
  play(() => {
    school = small_school()
    set_count(school.meera, school.maths, 5)
    school.set_disabled("Meera", true)
    expect school.ask(school.history, school.maths, slot(8, 1)) fails e
      and e.message == meera_cannot_lend
    tab = school.ravi.open_tab("/borrow/{school.history}?week=2027-03-08")
    expect cell_text(tab, 1, 1) == "Maths / Teacher's account is disabled"
    expect tab.count(css("button.open")) == 0

    _ = invited("Priya Rao")
    school.hand_over(school.maths, "Priya")
    wait(2s)
    tab.click("Ask for Mon 8 Mar, period 1")
    tab.click("Send request")
    expect cell_text(tab, 1, 1) == "Maths / You've asked"
  })
}

test "a colleague can decline or withdraw a request that waits on a disabled teacher"
    with scenarios, test_tabs {
  play(() => {
    school = small_school()
    set_count(school.meera, school.maths, 5)
    set_count(school.ravi, school.history, 8)
    _ = school.meera_asks(5)
    _ = school.ask(school.history, school.maths, slot(8, 1))
    school.set_disabled("Meera", true)
    tab = school.ravi.open_tab("/loans")
    expect tab.texts(css(".problem")) == [meera_cannot_borrow, meera_cannot_lend]
    tab.click("Withdraw 9A on Mon 8 Mar, period 1")
    tab.click("Decline Meera Iyer for 9A on Fri 5 Mar, period 3")
    tab.click("Decline it")
    expect school.ravi.send(Server.loan_lists.mine()).map(it => it.stage) == [:declined, :withdrawn]
  })
}

test "an acceptance that's sent as its borrower is disabled either stands or is refused"
    with scenarios {
  play(() => {
    school = school_in_need()
    sends = [
      (school.ravi, Server.loans.accept(school.meera_asks(5))),
      (school.head, Server.people.set_disabled(id_of(school.head, "Meera"), true)),
    ]
    simulate(only: [], () => {
      statuses = tasks.map_index(2, i => sends[i].0.post_call(sends[i].1).status())
      expect statuses[0] < 500 and statuses[1] == 200
      expect school.ravi.send(Server.loan_lists.mine()).map(it => it.stage)
        == [if statuses[0] == 200 { :agreed } else { :waiting }]
    })
  })
}
