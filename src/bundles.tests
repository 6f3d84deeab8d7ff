import calls { Edit }
import server/scenarios { TestClient }
import ../share/school_time { slot }
import ./calendar { holiday }
import ./catch_up { maths_plan, planned, school_behind }
import ./loan_lists
import ./loans { meera_asks }
import ./main { play }
import ./people { id_of }
import ./school { School, set_count }
import ./subjects { Details }

pub fn send_plan(school: School, note: NoteText? = none) {
  send_picks(school, maths_plan(school).picks, note: note)
}

fn send_picks(school: School, picks: List<Pick>, note: NoteText? = none) {
  school.meera.send(Server.bundles.send(school.maths, picks, note))
}

// The days of a teacher's periods that are waiting.
fn waiting_days(teacher: TestClient) -> List<Int> {
  cards = teacher.send(Server.loan_lists.mine()).filter(card => card.stage is :waiting)
  cards.map(card => Int(card.slot.date.day))
}

test "each lender is asked for their own periods, and nothing is held" with scenarios {
  play(() => {
    school = school_behind()
    send_plan(school, note: "I was ill")
    expect waiting_days(school.ravi) == [4, 5, 11] and waiting_days(school.anjali) == [3, 10]
    expect waiting_days(school.head).is_empty()
    expect school.anjali.send(Server.loan_lists.mine()).all(it => it.borrower.note == "I was ill")
    expect school.available() == (7, 12) and planned(school) == ([], [], 0)
  })
}

type Upset = lost | recounted | asked_singly | disabled | handed_over

test "a plan that's out of date isn't sent, and its teacher is told which and why" with scenarios {
  science = "Wed 3 Mar, period 1; Wed 10 Mar, period 1"
  moved = "One of the two subjects has been removed or given to another teacher."
  (upset, message) = each<(Upset, Text)>(
    (:lost, "Fri 5 Mar, period 3: That period is lost to Holiday."),
    (:recounted, "{science}: Anjali Das can spare only 1 period of Science, and not 2."),
    (:asked_singly, "You've already asked for Fri 5 Mar, period 3."),
    (:disabled, "{science}: Anjali Das's account is disabled, so they can't lend a period."),
    (:handed_over, "Wed 3 Mar, period 1: {moved} Wed 10 Mar, period 1: {moved}"),
  )

  play(() => {
    school = school_behind()
    (picks, head) = (maths_plan(school).picks, copy school.head)
    match upset {
      :lost => _ = head.send(Server.calendar.add(holiday(5)))
      :recounted => set_count(school.anjali, school.science, 3)
      :asked_singly => _ = meera_asks(school, 5)
      :disabled => head.send(Server.people.set_disabled(id_of(head, "Anjali"), true))
      :handed_over => {
        was = Details { name: "Science", teacher_id: id_of(head, "Anjali") }
        now = Details { ..was, teacher_id: id_of(head, "Ravi") }
        _ = head.send(Server.subjects.update(school.science, Edit.of(was, now)))
      }
    }

    expect send_picks(school, picks) fails e and e.message == message and e.code == "plan_is_stale"
    expect waiting_days(school.meera) == if upset is :asked_singly { [5] } else { [] }
  })
}

test "a plan that makes no sense is refused, with the reason" with scenarios {
  play(() => {
    school = school_behind()
    [science, history, ..] = maths_plan(school).picks else panic("the plan is too short")
    own = Pick {
      slot: slot(8, 1),
      lender_id: school.maths,
      teacher_id: id_of(school.head, "Meera"),
    }

    mistakes: List<(List<Pick>, Text)> = [
      ([], "Tick at least one period."),
      ([history, science, history], "A period can only be asked for once."),
      ([history, own], "That period is already yours."),
      (
        [Pick { ..history, slot: slot(2, 2) }],
        "Tue 2 Mar, period 2: You have another class in that period.",
      ),
      (
        [Pick { ..science, lender_id: school.science_b, slot: slot(4, 2) }],
        "Thu 4 Mar, period 2: The timetable has changed, and Science no longer has that period.",
      ),
    ]

    for (picks, message) in mistakes {
      expect send_picks(school, picks) fails e and e.message == message
    }

    expect school.anjali.send(Server.bundles.send(school.maths, [history], none)) fails e
      and e.kind is :forbidden
    expect waiting_days(school.meera).is_empty()
  })
}
