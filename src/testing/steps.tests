// What one person does in a scene, and what they're shown. The steps that need the whole school
// are its methods, in school.tests.
import calls { Edit, ExportCall, Seen }
import tasks
import test_tabs { BrowserTab, css }
import server/scenarios { Checkpoint, TestClient, day, move_clock, wait }
import ../../share/names { NoteText }
import ../../share/outlook { PeriodCount }
import ../../share/school_time { Period, Weekday }
import ../bundles
import ../loan_lists
import ../news
import ../progress
import ../subjects { Details }
import ../weekly { Cell }

pub fn add_subject(
  head: TestClient,
  class_id: Str,
  name: Str,
  teacher_id: Str,
  weekly: [(Weekday, Period)],
) -> Text {
  id = head.send(Server.subjects.add(class_id, Details { name, teacher_id }))
  for (weekday, period) in weekly {
    assign(head, Cell { class_id, weekday, period, subject_id: none }, id)
  }

  id
}

pub fn assign(head: TestClient, cell: Cell, subject_id: Text?) {
  head.send(Server.weekly.assign(Seen.of(cell), subject_id))
}

pub fn set_count(teacher: TestClient, subject_id: Str, periods: PeriodCount) {
  shown = teacher.send(Server.progress.mine()).first_where(it => it.subject.id == subject_id)
  _ = teacher.send(Server.progress.set_count(subject_id, Edit.of(shown?.outlook?.needed, periods)))
}

// The server takes a moment to notice that its clock has been moved.
pub fn skip_days(days: Int) {
  move_clock(day * days)
  wait(3s)
}

// Sends the calls together, and returns how many were refused.
pub fn refusals(sends: [(TestClient, ExportCall<()>)]) -> Int {
  replies = tasks.map_index(sends.size, i => sends[i].0.post_call(sends[i].1))
  expect replies.all(reply => reply.status() < 500)
  replies.count(reply => reply.status() != 200)
}

// ## Bundles

// The id of the one bundle that's waiting for a lender.
pub fn bundle_of(lender: TestClient) -> Text {
  cards = lender.send(Server.loan_lists.to_answer())
  cards.first_where(card => not card.bundled.is_empty())?.id else panic("there's no bundle")
}

pub fn ids_on(lender: TestClient, days: [Int]) -> List<Text> {
  periods = lender.send(Server.loan_lists.to_answer()).flat_map(card => copy card.bundled)
  periods.filter(period => days.has(period.slot.date.day)).map(period => copy period.id)
}

// The call that lends those days of it, and declines the rest.
pub fn lending_of(lender: TestClient, days: [Int], note: NoteText? = none) -> ExportCall<()> {
  Server.bundles.answer(bundle_of(lender), ids_on(lender, days), note)
}

pub fn lend(lender: TestClient, days: [Int], note: NoteText? = none) {
  lender.send(lending_of(lender, days, note: note))
}

// ## What they're shown

pub fn news_for(teacher: TestClient) -> List<Text> {
  teacher.send(Server.news.mine()).map(notice => notice.text)
}

// The first line of each mail to someone.
pub fn mail_to(name: Str, since: Checkpoint) -> List<Text> {
  wait(5s)
  since.outgoing_calls("MAIL {name}@example.com").map(sent => sent.body.lines()[0])
}

// What a week's grid shows in one period.
pub fn cell_text(tab: BrowserTab, weekday: Int, period: Int) -> Text {
  tab.texts(css("tbody tr:nth-child({weekday}) td:nth-of-type({period}) :is(strong, small)"))
    .join(" / ")
}
