import calls { Edit }
import server/access_test { Customer }
import server/scenarios { TestClient, anonymous }
import server/two_worlds
import ../share/names { NoteText }
import ../share/school_time { Slot, march, slot }
import ./asking { Pick, Wish }
import ./borrowing
import ./bundles
import ./catch_up
import ./classes
import ./dry_runs
import ./loan_lists
import ./loans
import ./main { play }
import ./make_up_days
import ./people
import ./term
import ./testing/days { holiday, like_tuesday }
import ./testing/school { school_behind, school_in_need }
import ./testing/steps { add_subject, bundle_of, ids_on, lend, set_count }
import ./testing/users { id_of, invited, principal }
import ./weekly { Cell }

// This finds each export by itself, and fails if a teacher can use one that isn't listed below, or
// if someone who has signed out or left can use any. Teachers all work on one timetable, so what
// one may do to another's rows is tested with each feature.
test "each route is kept to those who may use it" with scenarios {
  set_time_limit(5m)
  access_test.run(play, set_up_users, [:shared("/*")])
}

// This plays a scene twice, changing only a secret, and fails if any route then sends an outsider
// something different.
test "only the principal can tell what a teacher's email address is" with scenarios {
  set_time_limit(5m)
  two_worlds.run(play, worlds => {
    (head, (bo, _)) = (principal(), invited("bo"))
    _ = worlds.secretly_either(
      owner: head,
      outsiders: [bo, anonymous()],
      () => head.post_call(Server.people.invite("Ann", "ann@example.com", :teacher)),
      () => head.post_call(Server.people.invite("Ann", "amy@example.com", :teacher)),
    )

    for outsider in [bo, anonymous()] { try_calendar_calls(outsider, 5) }
  })
}

test "only its two teachers can tell what a request's note says" with scenarios {
  set_time_limit(5m)
  compare_requests((slot(5, 3), "I was ill"), (slot(5, 3), "They are slow"))
}

test "only its two teachers can tell which period was asked for" with scenarios {
  set_time_limit(5m)
  compare_requests((slot(5, 3), "Please"), (slot(4, 2), "Please"))
}

test "only its two teachers can tell that a request was made, or how it ended" with scenarios {
  set_time_limit(5m)
  is_declined = each(false, true)
  two_worlds.run(play, worlds => {
    school = school_in_need()
    wish = school.wish(school.maths, school.history, slot(5, 3))
    outsiders = [school.head, school.anjali, anonymous()]
    _ = worlds.secretly(owner: school.meera, outsiders: outsiders, () => {
      reply = school.meera.post_call(Server.loans.ask(wish, "I was ill"))
      id = copy school.meera.send(Server.loan_lists.mine())[0].id
      if is_declined { school.ravi.send(Server.loans.decline(id, "They are slow")) }
      reply
    })

    // These are the calls that would find the request. Anjali would like the same period.
    id = school.meera.send(Server.loan_lists.mine()).first()?.id else "no request"
    pick = Pick {
      slot: slot(12, 3),
      lender_id: school.history,
      teacher_id: id_of(school.head, "Ravi"),
    }

    for outsider in outsiders {
      _ = outsider.post_call(Server.borrowing.choices(school.science, march(5)))
      _ = outsider.post_call(Server.loans.ask(Wish { ..wish, borrower_id: school.science }, none))
      _ = outsider.post_call(Server.loans.give_back(id))
      _ = outsider.post_call(Server.dry_runs.of_giving_back(id))
      try_calendar_calls(outsider, 5)
      _ = outsider.post_call(Server.bundles.send(school.science, [pick], none))
      try_bundle_calls(outsider, id, id)
    }
  })
}

test "a lender can't tell what else was in the plan that their bundle came from" with scenarios {
  set_time_limit(5m)
  two_worlds.run(play, worlds => {
    school = school_behind()
    picks = school.maths_plan().picks
    only_history = picks.filter(pick => pick.lender_id == school.history)
    _ = worlds.secretly_either(
      owner: school.meera,
      outsiders: [school.ravi, school.head, anonymous()],
      () => school.meera.post_call(Server.bundles.send(school.maths, picks, "I was ill")),
      () => school.meera.post_call(Server.bundles.send(school.maths, only_history, "I was ill")),
    )

    // These are the calls that would find Anjali's bundle.
    own = Server.bundles.preview(bundle_of(school.ravi), ids_on(school.ravi, [4, 5, 11]))
    _ = school.ravi.post_call(own)
    id = school.anjali.send(Server.loan_lists.to_answer()).first()?.id else "no bundle"
    try_bundle_calls(school.ravi, id, "{id}-0")
    try_calendar_calls(school.head, 3)
  })
}

// `day` is one that a secret request may be for.
fn try_calendar_calls(outsider: TestClient, day: Int) {
  _ = outsider.post_call(Server.dry_runs.of_proposal(:add_lost_days(holiday(day))))
  _ = outsider.post_call(Server.dry_runs.of_proposal(:add_make_up_day(like_tuesday(13))))
  _ = outsider.post_call(Server.make_up_days.add(like_tuesday(13)))
}

fn try_bundle_calls(outsider: TestClient, bundle_id: Text, loan_id: Text) {
  _ = outsider.post_call(Server.bundles.preview(bundle_id, [loan_id]))
  _ = outsider.post_call(Server.bundles.withdraw(bundle_id))
  _ = outsider.post_call(Server.loans.withdraw(loan_id))
  _ = outsider.post_call(Server.loans.give_back(loan_id))
  _ = outsider.post_call(Server.bundles.answer(bundle_id, [], none))
}

test "only its two teachers can tell that a bundle was sent, or declined" with scenarios {
  set_time_limit(5m)
  is_declined = each(false, true)
  two_worlds.run(play, worlds => {
    school = school_behind()
    set_count(school.anjali, school.science, 6)
    picks = school.maths_plan().picks
    outsiders = [school.head, school.anjali, anonymous()]
    _ = worlds.secretly(owner: school.meera, outsiders: outsiders, () => {
      reply = school.meera.post_call(Server.bundles.send(school.maths, picks, "I was ill"))
      if is_declined { lend(school.ravi, [], note: "They are slow") }
      reply
    })

    // Anjali is behind too, and would like the same periods.
    wanted = school.anjali.send(Server.catch_up.plan(school.science)).picks
    id = school.meera.send(Server.loan_lists.mine()).first()?.id else "no bundle"
    for outsider in outsiders {
      try_bundle_calls(outsider, id, "{id}-0")
      try_calendar_calls(outsider, 5)
      _ = outsider.post_call(Server.catch_up.preview(school.science, wanted))
      _ = outsider.post_call(Server.bundles.send(school.science, wanted, none))
    }
  })
}

// Meera asks Ravi for one period or the other, with its note.
fn compare_requests(one: (Slot, NoteText), other: (Slot, NoteText)) {
  two_worlds.run(play, worlds => {
    school = school_in_need()
    wish = school.wish(school.maths, school.history, one.0)
    outsiders = [school.head, school.anjali, anonymous()]
    _ = worlds.secretly_either(
      owner: school.meera,
      outsiders: outsiders,
      () => school.meera.post_call(Server.loans.ask(wish, one.1)),
      () => school.meera.post_call(Server.loans.ask(Wish { ..wish, slot: other.0 }, other.1)),
    )

    // These are the calls that would find the secret, and that the test can't make up.
    id = copy school.meera.send(Server.loan_lists.mine())[0].id
    for outsider in outsiders {
      _ = outsider.post_call(Server.loans.give_back(id))
      _ = outsider.post_call(Server.dry_runs.of_giving_back(id))
      try_calendar_calls(outsider, 5)
      try_bundle_calls(outsider, id, id)
    }
  })
}

// What a teacher may use comes after `except`, so that a route that's added later is refused too.
const not_for_teachers = """
  /_calls/* except /_calls/session /_calls/sign_out /_calls/account/* /_calls/reset/*
  /_calls/classes/list /_calls/term/current /_calls/calendar/list /_calls/progress/* /_calls/weeks/*
  /_calls/loans/* /_calls/borrowing/* /_calls/loan_lists/* /_calls/news/* /_calls/dry_runs/of_count
  /_calls/dry_runs/of_giving_back /_calls/catch_up/* /_calls/bundles/* /_calls/make_up_days/list
  """

const not_for_visitors = """
  /_calls/* except /_calls/session /_calls/sign_out /_calls/account/sign_in /_calls/reset/*
  """

// This is called for each of two teachers, on one server.
fn set_up_users(name: Str) -> Customer {
  head = principal()
  ((teacher, teacher_id), (signed_out, lender_id)) = (invited(name), invited("old-{name}"))
  (leaver, leaver_id) = invited("left-{name}")
  head.send(Server.people.set_disabled(leaver_id, true))
  class_id = head.send(Server.classes.add(name))
  subject_id = add_subject(head, class_id, "Maths", teacher_id, [(1, 1)])
  art_id = add_subject(head, class_id, "Art", lender_id, [(1, 2), (2, 2)])
  _ = head.send(Server.term.set_exam(Edit.of(head.send(Server.term.current()).exam, march(29))))
  set_count(signed_out, art_id, 0)
  borrow_in_each_way(teacher, subject_id, art_id, lender_id)
  _ = signed_out.send(Server.bundles.preview(bundle_of(signed_out), ids_on(signed_out, [2, 9])))
  expect signed_out.post("/_calls/sign_out", "").status() == 204
  cell = Cell { class_id, weekday: 1, period: 1, subject_id }
  _ = head.send(Server.dry_runs.of_proposal(:assign(cell, subject_id)))
  _ = head.send(Server.dry_runs.of_proposal(:hand_over(subject_id, teacher_id)))
  _ = head.send(Server.dry_runs.of_proposal(:add_lost_days(holiday(5))))
  _ = head.send(Server.dry_runs.of_proposal(:add_make_up_day(like_tuesday(13))))
  _ = head.send(Server.dry_runs.of_proposal(:remove_make_up_day(march(13))))
  _ = head.send(Server.dry_runs.of_proposal(:move_exam(march(29))))
  _ = head.send(Server.dry_runs.counts_cleared(march(29)))
  Customer {
    people: [copy teacher],
    staff: [head],
    refused: [
      (teacher, not_for_teachers),
      (signed_out, not_for_visitors),
      (leaver, not_for_visitors),
    ],
  }
}

// The test can't make up these calls.
fn borrow_in_each_way(teacher: TestClient, subject_id: Text, lender_id: Text, teacher_id: Text) {
  set_count(teacher, subject_id, 6)
  wish = Wish { borrower_id: subject_id, lender_id, teacher_id, slot: slot(8, 2) }
  _ = teacher.send(Server.borrowing.preview(wish))
  _ = teacher.send(Server.loans.ask(wish, none))
  picks = teacher.send(Server.catch_up.plan(subject_id)).picks
  _ = teacher.send(Server.catch_up.preview(subject_id, picks))
  teacher.send(Server.bundles.send(subject_id, picks, none))
}
