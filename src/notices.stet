// Tells teachers what has happened to their loans, on their first screen and by mail.
import error
import json { Json }
import smtp
import server/jobs
import server/mail
import server/saved_state { Tx }
import ../share/loan_status { Status }
import ../share/wording { periods, slot_text, slots_text }
import ./account
import ./loan_text
import ./mail_settings { Mailer }
import ./rows { Loan }
import ./state { State, database }

// This runs at the end of every change, so it also covers the loans that were cancelled.
pub fn tell_teachers(before: State, edit after: State, edit tx: Tx) {
  var changes = List<(Text, Loan, Bool)>()
  _ = after.loans.all_changes(before.loans, (id, was, saved) => {
    if saved is some(loan) { changes.push((id, loan, was?.status == :accepted)) }
    true
  })

  // A teacher gets one mail for each bundle, and one for each loan that isn't in any.
  var letters = Map<(Text, Text), List<Text>>()
  for (id, loan, was_accepted) in changes {
    for teacher_id in audience(loan, was_accepted) {
      // A new request needs no notice, since it stays on the screen until it's answered.
      if loan.status != :asked { after.notices.put((teacher_id, id), loan.status) }
      letters.get_or_insert((teacher_id, loan.bundle_id else id), []).push(id)
    }
  }

  for (teacher_id, _), ids in letters {
    LoanMail {}.add(edit tx, teacher_id, Letter {
      teacher_id,
      loan_id: ids[0],
      other_ids: ids[1..],
    })
  }
}

fn audience(loan: Loan, was_accepted: Bool) -> List<Text> {
  (lender, borrower) = (loan.lender.teacher_id, loan.borrower.teacher_id)
  match loan.status {
    :asked | :given_back => [lender]
    :accepted | :declined => [borrower]
    :withdrawn => []
    :cancelled(_) => if was_accepted { [lender, borrower] } else { [borrower] }
  }
}

// Says where a loan stands now, or several of one bundle's.
pub fn summary(db: State, loans: [Loan], reader_id: Str) -> Text {
  first = loans.first() else return ""
  lender = account.name_of(db, first.lender.teacher_id)
  borrower = account.name_of(db, first.borrower.teacher_id)
  class_name = loan_text.class_name(db, first)
  openings: [(Status, Text); 5] = [
    (:asked, "{borrower} has asked to borrow"),
    (:accepted, "{lender} has agreed to lend"),
    (:declined, "{lender} has declined to lend"),
    (:withdrawn, "{borrower} no longer wants"),
    (:given_back, "{borrower} has given back"),
  ]

  in_order = loans.sorted_by(loan => loan.slot)
  var sentences = List<Text>()
  for (status, opening) in openings {
    slots = in_order.filter(loan => loan.status == status).map(loan => loan.slot)
    if not slots.is_empty() {
      sentences.push("{opening} {class_name} on {slots_text(slots)}.")
    }
  }

  cancelled = in_order.filter_map(loan => {
    if loan.status is :cancelled(reason) { some((copy loan, reason)) } else { none }
  })

  for (slots, why) in loan_text.explain_each(db, cancelled, reader_id) {
    (noun, verb): (Str, Str) = if slots.size == 1 { ("loan", "is") } else { ("loans", "are") }
    sentences.push("The {noun} of {class_name} on {slots_text(slots)} {verb} off. {why}")
  }

  sentences.join(" ")
}

// `other_ids` has the rest of the loan's bundle that the mail is about.
data Letter { teacher_id: Text, loan_id: Text, other_ids: List<Text> = [] }

Letter is Json { is_saved = true }

data LoanMail {}

LoanMail is jobs.Queue {
  name = "loan_mail"
  Value = Letter
}

// Sends the mail until the server stops. account_mail logs what's wrong with the settings.
pub fn send_mail() {
  mailer = mail_settings.mailer() catch _ { return }
  site_url = mail_settings.site_url() catch _ { return }
  LoanMail {}.run_calls(database, :one_peer, job => send(mailer, site_url, job.value))
}

// This reads the loans afresh on each try, so a mail that's held up is still true when it's sent.
fn send(mailer: Mailer, site_url: Href, letter: Letter) {
  Letter { teacher_id, loan_id, other_ids } = letter
  db = database.state()
  teacher = database.members().get(teacher_id) else return
  loan = db.loans.get(loan_id) else return
  if teacher.disabled { return }
  loans = [loan] + other_ids.filter_map(id => db.loans.get(id))

  address = smtp.Address.parse_international(teacher.name)
    else fail jobs.give_up(error.other("bad address"))
  message = smtp.Mail {
    sender: smtp.Mailbox { name: "", address: mailer.sender },
    to: [smtp.Mailbox { name: "", address }],
    subject: "About {if loans.size == 1 { slot_text(loan.slot) } else { periods(loans.size) }}",
    text: "{summary(db, loans, teacher_id)}\n\n{site_url}\n",
  }

  with mail.Transport = mailer.relay { jobs.require_sent(mail.try_send("", message)) }
}
