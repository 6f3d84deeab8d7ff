// The plan that a teacher is shown for a subject that's behind. Nothing here is saved.
import server/backend { Now, User }
import server/http
import server/members { Members }
import ../share/school_time { exams_have_begun, today }
import ../share/wording { periods }
import ./access
import ./account
import ./asking { Pick }
import ./borrowing { Shift }
import ./loan_text
import ./planning { Lender, Selection }
import ./projection
import ./rows { Party }
import ./state { State, database }
import ./subjects { SubjectLabel }

// `picks` is in date order, and `lenders` has their subjects. If there are none, `why_empty` has a
// sentence for each reason.
pub data Plan {
  own: SubjectLabel,
  lenders: List<SubjectLabel>,
  picks: List<Pick>,
  uncovered: Int,
  why_empty: List<Text>,
}

export query plan(user: User, http_request: http.Request, now: Now, subject_id: Text) -> Plan {
  accounts = database.members()
  database.read(http_request, db => plan_for(db, accounts, user, subject_id, now))
}

pub fn plan_for(db: State, accounts: Members, user: User, subject_id: Str, now: Moment) -> Plan {
  class_id = access.own_subject(db, user, subject_id).class_id
  found = planning.select(db, accounts, class_id, Party { subject_id, teacher_id: user.id }, now)
  picks = found.requests.map(it => Pick {
    slot: it.slot,
    lender_id: it.lender.subject_id,
    teacher_id: it.lender.teacher_id,
  })

  Plan {
    own: subjects.label(db, subject_id),
    lenders: subjects.in_class(db, class_id)
      .filter(it => picks.any(pick => pick.lender_id == it.id)),
    picks,
    uncovered: found.wanted - picks.size,
    why_empty: if picks.is_empty() { why_empty(db, subject_id, found, now) } else { [] },
  }
}

fn why_empty(db: State, subject_id: Str, found: Selection, now: Moment) -> List<Text> {
  if exams_have_begun(db.exam, today(now)) { return ["The exams have begun."] }
  outlook = projection.outlook(db, subject_id, now)
    else return ["Say how many periods you still need first."]
  if outlook.spare() >= 0 { return ["This subject isn't behind."] }
  if found.wanted == 0 {
    return ["The requests that are waiting would cover what you're short."]
  }

  if found.lenders.is_empty() { return ["Nobody else teaches this class."] }
  found.lenders.map(lender => why_not_from(db, lender))
}

fn why_not_from(db: State, lender: Lender) -> Text {
  Lender { party, allowance, left } = lender
  (teacher, subject) = (account.name_of(db, party.teacher_id), loan_text.subject_name(db, party))
  match allowance {
    :disabled(_) => "{teacher}'s account is disabled, so {subject} can't lend."
    :not_counted => "{teacher} hasn't said how many periods {subject} still needs."
    :spare(0) => "{teacher} has no period of {subject} to spare."
    :spare(spare) if left <= 0 =>
      "{teacher} can spare {periods(spare)} of {subject}, and you've already asked for that many."
    :spare(spare) => "{teacher} can spare {periods(spare)} of {subject}, but from tomorrow on, each was declined or is at a time when you teach or have a request waiting."
  }
}

// How each of the class's subjects stands, and would if the ticked periods were all accepted. If
// they can't be asked for, it has the `problem`, and no shift has an `after`.
pub data Preview { shifts: List<(Text, Shift)>, problem: Text? }

export query preview(
  user: User,
  http_request: http.Request,
  now: Now,
  subject_id: Text,
  ticked: List<Pick>,
) -> Preview {
  accounts = database.members()
  database.read(http_request, db => preview_for(db, accounts, user, subject_id, ticked, now))
}

pub fn preview_for(
  db: State,
  accounts: Members,
  user: User,
  subject_id: Str,
  ticked: [Pick],
  now: Moment,
) -> Preview {
  requests = asking.requests_for_plan(db, user, subject_id, ticked, now)
  ids = subjects.ids_in_class(db, access.subject(db, subject_id).class_id)
  if asking.problem_with_plan(db, accounts, requests, user.id, now) is some(problem) {
    shifts =
      ids.map(id => (copy id, Shift { before: projection.outlook(db, id, now), after: none }))
    return Preview { shifts, problem }
  }

  trial = borrowing.with_accepted(db, requests)
  Preview { shifts: ids.map(id => (copy id, borrowing.shift(db, trial, id, now))), problem: none }
}
