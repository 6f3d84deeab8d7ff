// Helps a teacher to choose a period to ask for.
import time { Date }
import server/backend { Now, User }
import server/http
import server/members { Members }
import ../share/outlook { Outlook }
import ../share/loan_status { Obstacle }
import ../share/school_time { Slot }
import ./access
import ./asking { Wish }
import ./lending
import ./progress { Progress }
import ./projection
import ./rows { Loan }
import ./state { State, database }
import ./subjects
import ./weeks { Week }

pub type Chance = open(spare: Int) | asked | lender_disabled | blocked(Obstacle)

// Whether the teacher can ask for a colleague's period.
pub data Offer { slot: Slot, chance: Chance }

pub data Choices { own: Progress, colleagues: List<Progress>, week: Week, offers: List<Offer> }

export query choices(
  user: User,
  http_request: http.Request,
  now: Now,
  subject_id: Text,
  day: Date?,
) -> Choices {
  accounts = database.members()
  database.read(http_request, db => choices_for(db, accounts, user, subject_id, day, now))
}

fn choices_for(
  db: State,
  accounts: Members,
  user: User,
  subject_id: Str,
  day: Date?,
  now: Moment,
) -> Choices {
  class_id = access.own_subject(db, user, subject_id).class_id
  others = subjects.in_class(db, class_id).filter(subject => subject.teacher_id != user.id)
  colleagues = others.map(subject => progress.progress_of(db, subject, now))
  week = weeks.class_week(db, class_id, day, now)

  var offers = List<Offer>()
  for lesson in week.lessons {
    if lesson.lent_by is not none { continue }
    lender = colleagues.first_where(it => it.subject.id == lesson.subject.id) else continue
    wish = Wish {
      borrower_id: subject_id,
      lender_id: lender.subject.id,
      teacher_id: lender.subject.teacher_id,
      slot: lesson.slot,
    }

    request = asking.request_for_wish(db, user, wish, now)
    offers.push(Offer { slot: lesson.slot, chance: chance_of(db, accounts, request, lender, now) })
  }

  own = progress.progress_of(db, subjects.label(db, subject_id), now)
  Choices { own, colleagues, week, offers }
}

// The borrower is the one who is looking, so only the lender can be disabled.
fn chance_of(db: State, accounts: Members, request: Loan, lender: Progress, now: Moment) -> Chance {
  match lending.hindrance(db, accounts, request, now) {
    some(:disabled(_)) => :lender_disabled
    some(:obstacle(obstacle)) => :blocked(obstacle)
    none if asking.is_repeat(db, request) => :asked
    none => :open(lender.outlook?.spare() else 0)
  }
}

// A subject's outlook as it is, and as it would be after a loan.
pub data Shift { before: Outlook?, after: Outlook? }
pub data Effect { lender: Shift, borrower: Shift }

// Returns none if the loan can't be made.
pub fn effect_of(db: State, accounts: Members, request: Loan, now: Moment) -> Effect? {
  if lending.hindrance(db, accounts, request, now) is not none { return none }
  joint_effect(db, [request], now)
}

// The effect of some requests to one subject, which the caller has found can be lent together.
pub fn joint_effect(db: State, requests: [Loan], now: Moment) -> Effect? {
  (first, trial) = (try requests.first(), with_accepted(db, requests))
  Effect {
    lender: shift(db, trial, first.lender.subject_id, now),
    borrower: shift(db, trial, first.borrower.subject_id, now),
  }
}

pub fn with_accepted(db: State, requests: [Loan]) -> State {
  var trial = copy db
  for index, request in requests {
    trial.loans.put("trial {index}", Loan { ..request, status: :accepted })
  }

  trial
}

pub fn shift(db: State, trial: State, subject_id: Str, now: Moment) -> Shift {
  Shift {
    before: projection.outlook(db, subject_id, now),
    after: projection.outlook(trial, subject_id, now),
  }
}

export query preview(user: User, http_request: http.Request, now: Now, wish: Wish) -> Effect? {
  accounts = database.members()
  database.read(http_request, db => {
    effect_of(db, accounts, asking.request_for_wish(db, user, wish, now), now)
  })
}
