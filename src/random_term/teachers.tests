// What teachers do in a random term. Each step is taken on the app and on the model, and expects
// the app to allow it just if the model does.
import calls { Edit }
import sim { Sim }
import server/backend
import ../../share/outlook { PeriodCount }
import ../asking { Pick, Wish }
import ../bundles
import ../catch_up
import ../dry_runs
import ../loans
import ../progress
import ../slow_model { Deal, Lesson, Stage, class_of, lessons_of_days }
import ../testing/saved_rows { with_disabled }
import ./comparisons { outlook_in, settle }
import ./played_term { Ahead, Place, Subject, Term, in_other_class, item_at, other_class, slot_of }

pub type Action = accept | decline | withdraw | give_back

// With `is_chained`, the lender then tries to borrow the other class in the period that they lent.
pub data Borrowing { borrower: Subject, ahead: Ahead, is_chained: Bool }

// ## Counts

// A count is given as how many it leaves spare, so that lenders are often close to their limit.
pub fn count(edit played: Term, subject: Int, spare: Int) {
  needed = PeriodCount(max(0, played.model.coming(subject, played.model.exam).size - spare))
  (teacher_id, id) = (copy played.model.teachers[subject], copy played.subject_ids[subject])
  user = backend.fake_user(teacher_id)
  played.warned = dry_runs.of_count(user, played.db, played.now(), id, needed).size
  typed = Edit.of(played.model.needed(subject).map(it => PeriodCount(it)), some(needed))
  is_allowed = not played.model.is_exam_time()
  expect is_allowed == played.saves(teacher_id, (edit db, edit tx) => {
    _ = progress.set_count(user, edit db, edit tx, id, typed)
  })

  if is_allowed { played.model.set_count(subject, needed) }
}

// ## Loans

fn is_new_request(played: Term, deal: Deal) -> Bool {
  is_repeat = played.model.deals.any(other => {
    other.lesson == deal.lesson
      and other.stage is :asked
      and played.model.teachers[other.borrower] == deal.asked_by
  })

  played.model.teachers[deal.lender] != deal.asked_by and not is_repeat
}

// Returns whether a request was made.
fn ask(edit played: Term, borrower: Int, lesson: Lesson) -> Bool {
  lender = played.model.owner(lesson) else return false
  teacher_id = copy played.model.teachers[borrower]
  var deal = Deal { id: "", lesson, lender, borrower, asked_by: teacher_id, stage: :asked }
  is_allowed = is_new_request(played, deal) and played.model.may_go_ahead(deal)
  wish = Wish {
    borrower_id: played.subject_ids[borrower],
    lender_id: played.subject_ids[lender],
    teacher_id: played.model.teachers[lender],
    slot: slot_of(lesson),
  }

  expect is_allowed == played.saves(teacher_id, (edit db, edit tx) => {
    deal.id = loans.ask(backend.fake_user(teacher_id), edit db, edit tx, wish, none)
  })

  if is_allowed { played.model.deals.push(deal) }
  is_allowed
}

// Tries each of the class's periods from that day on, until one can be asked for.
pub fn ask_from(edit played: Term, borrower: Int, ahead: Int) -> Bool {
  for lesson in lessons_of_days(class_of(borrower), played.model.today + ahead, played.model.exam) {
    if ask(edit played, borrower, lesson) { return true }
  }

  false
}

table Action.stages(self) -> (Stage, Stage) {
  :accept    => (:asked, :accepted)
  :decline   => (:asked, :declined)
  :withdraw  => (:asked, :withdrawn)
  :give_back => (:accepted, :given_back)
}

fn act(edit played: Term, action: Action, position: Int) {
  (deal, (from, to)) = (copy played.model.deals[position], action.stages())
  is_allowed = deal.stage == from and played.model.is_to_come(deal.lesson) and match action {
    :accept => deal.bundle is none and played.model.may_go_ahead(deal)
    :decline => deal.bundle is none
    :give_back => not played.model.has_other_class(deal.lender, deal.lesson)
    :withdraw => true
  }

  subject = if action is :accept | :decline { deal.lender } else { deal.borrower }
  user = backend.fake_user(played.model.teachers[subject])
  if action is :give_back {
    played.warned = dry_runs.of_giving_back(user, played.db, played.now(), deal.id).size catch _ {
      0
    }
  }

  expect is_allowed == played.saves(user.id, (edit db, edit tx) => match action {
    :accept => loans.accept(edit db, edit tx, deal.id)
    :decline => loans.decline(edit db, edit tx, deal.id, none)
    :withdraw => loans.withdraw(edit db, edit tx, deal.id)
    :give_back => loans.give_back(edit db, edit tx, deal.id)
  })

  if not is_allowed { return }
  _ = played.model.deals.remove(position)
  played.model.deals.push(Deal { ..deal, stage: to })
  settle(edit played)
}

// Acts on a deal that's at the right stage, even if its period has begun, or now and then on any.
pub fn act_on_one(edit played: Term, action: Action, place: Place) {
  takes_any = now_and_then()
  positions = List
    .filled_by(played.model.deals.size, i => i)
    .filter(i => takes_any or played.model.deals[i].stage == action.stages().0)
  if item_at(positions, place) is some(position) { act(edit played, action, position) }
}

fn now_and_then() -> Bool { Sim.below(6) == 0 }

pub fn borrow(edit played: Term, borrowing: Borrowing) {
  if not ask_from(edit played, borrowing.borrower, borrowing.ahead) { return }
  Deal { lesson, lender, .. } = copy played.model.deals[played.model.deals.size - 1]
  act(edit played, :accept, played.model.deals.size - 1)
  same_time = Lesson { ..lesson, class: other_class(lesson.class) }
  if borrowing.is_chained and ask(edit played, in_other_class(lender), same_time) {
    act(edit played, :accept, played.model.deals.size - 1)
  }
}

// ## Plans and bundles

fn without_places<T: Copy>(listed: [T], unticked: [Place]) -> List<T> {
  List.filled_by(listed.size, i => i).filter(i => not unticked.has(i)).map(i => copy listed[i])
}

// Puts a subject behind, and looks at its plan.
pub fn plan(edit played: Term, subject: Int, short: Int) {
  count(edit played, subject, -short)
  settle(edit played)
  user = backend.fake_user(played.model.teachers[subject])
  accounts = with_disabled(played.accounts, played.model.disabled)
  if played.model.disabled.has(user.id) { return }

  shown = catch_up.plan_for(played.db, accounts, user, played.subject_ids[subject], played.now())
  (deals, uncovered) = played.model.plan(subject)
  played.on_screen = deals.map(deal => {
    (lender_id, teacher_id) = (played.subject_ids[deal.lender], played.model.teachers[deal.lender])
    (copy deal, Pick { slot: slot_of(deal.lesson), lender_id, teacher_id })
  })

  expect shown.picks == played.on_screen.map(it => copy it.1) and shown.uncovered == uncovered
  expect shown.picks.is_empty() != shown.why_empty.is_empty()
  if deals.is_empty() { return }

  // A class has only two lenders, so these are all the orders.
  preview = catch_up.preview_for(
    played.db,
    accounts,
    user,
    played.subject_ids[subject],
    shown.picks,
    played.now(),
  )
  for is_reversed in [false, true] {
    var tried = copy played
    sent = send(edit tried)
    for bundle in if is_reversed { sent.reversed() } else { sent } {
      expect answer(edit tried, bundle)
    }

    expect tried.model.spare(subject) == (played.model.spare(subject) else 0) + deals.size
    for (id, shift) in preview.shifts {
      expect shift.after
        == outlook_in(tried.model, played.subject_ids.find(id) else panic("it's gone"))
    }
  }
}

// Sends what's on the screen as its subject's present teacher, and returns the bundles' ids.
pub fn send(edit played: Term, unticked: [Place] = []) -> List<Text> {
  borrower = played.on_screen.first()?.0.borrower else return []
  (ticked, teacher_id) =
    (without_places(played.on_screen, unticked), copy played.model.teachers[borrower])
  deals = ticked.map(((deal, pick)) => Deal {
    ..deal,
    asked_by: teacher_id,
    is_void: (pick.lender_id, pick.teacher_id)
      != (played.subject_ids[deal.lender], played.model.teachers[deal.lender]),
  })

  is_allowed = not deals.is_empty()
    and deals.all(deal => is_new_request(played, deal))
    and played.model.may_all_go_ahead(deals)
  (user, id, before) =
    (backend.fake_user(teacher_id), copy played.subject_ids[borrower], copy played.db)
  expect is_allowed == played.saves(teacher_id, (edit db, edit tx) => {
    bundles.send(user, edit db, edit tx, id, ticked.map(it => copy it.1), none)
  })

  if not is_allowed { return [] }
  made = played.db.loans.all().to_list().filter(row => not before.loans.has(row.0))
  var bundle_ids = Map<Int, Text>()  // by lender
  for deal in deals {
    (loan_id, loan) =
      made.first_where(row => row.1.slot == slot_of(deal.lesson)) else panic("it wasn't saved")
    bundle = loan.bundle_id else panic("it's in no bundle")
    expect bundle_ids.get_or_insert(deal.lender, bundle) == bundle
    played.model.deals.push(Deal { ..deal, id: loan_id, bundle })
  }

  expect Set.of(bundle_ids.values()).size == bundle_ids.size
  settle(edit played)
  bundle_ids.values()
}

// Returns whether the answer was saved.
pub fn answer(edit played: Term, bundle: Str, unticked: [Place] = []) -> Bool {
  waiting = played.model.waiting_in(bundle).map(i => played.model.deals[i])
  (ticked, lender) =
    (without_places(waiting, unticked), copy played.model.teachers[deal_in(played, bundle).lender])
  is_allowed = not waiting.is_empty() and played.model.may_all_go_ahead(ticked)
  expect is_allowed == played.saves(lender, (edit db, edit tx) => {
    bundles.answer(edit db, edit tx, bundle, ticked.reversed().map(deal => copy deal.id), none)
  })

  if not is_allowed { return false }
  played.model.deals.retain(deal => not waiting.has(deal))
  for deal in waiting {
    played.model.deals.push(Deal {
      ..deal,
      stage: if ticked.has(deal) { :accepted } else { :declined },
    })
  }

  settle(edit played)
  true
}

pub fn withdraw_bundle(edit played: Term, bundle: Str) {
  (waiting, borrower) = (played.model.waiting_in(bundle), copy deal_in(played, bundle).asked_by)
  expect waiting.is_empty()
    != played.saves(borrower, (edit db, edit tx) => { bundles.withdraw(edit db, edit tx, bundle) })

  for i in waiting { played.model.deals[i].stage = :withdrawn }
}

fn deal_in(played: Term, bundle: Str) -> Deal {
  played.model.deals.first_where(deal => deal.bundle == bundle) else panic("there's no such bundle")
}

// Picks a bundle that's unanswered, even if its periods have begun, or now and then any.
pub fn some_bundle(played: Term, place: Place) -> Text? {
  takes_any = now_and_then()
  deals = played.model.deals.filter(it => takes_any or it.stage is :asked)
  item_at(deals.filter_map(it => copy it.bundle), place)
}
