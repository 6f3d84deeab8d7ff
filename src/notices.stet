// Tells teachers what has happened to their loans, on their first screen and by mail.
import error
import json { Json }
import smtp
import server/jobs
import server/mail
import server/saved_state { Tx }
import ../share/wording { slot_text }
import ./account
import ./loan_text
import ./mail_settings { Mailer }
import ./rows { Loan }
import ./state { State, database }

// This runs at the end of every change, so it also covers the loans that were cancelled.
pub fn tell_teachers(before: State, edit after: State, edit tx: Tx) {
  var changes = List<(Text, Loan, Bool)>()
  _ = after.loans.all_changes(before.loans, (id, was, saved) => {
    if saved is some(loan) { changes.push((id, loan, was?.status == :accepted)) }
    true
  })

  for (id, loan, was_accepted) in changes {
    for teacher_id in audience(loan, was_accepted) {
      // A new request needs no notice, since it stays on the screen until it's answered.
      if loan.status != :asked { after.notices.put((teacher_id, id), loan.status) }
      LoanMail {}.add(edit tx, teacher_id, Letter { teacher_id, loan_id: id })
    }
  }
}

fn audience(loan: Loan, was_accepted: Bool) -> List<Text> {
  (lender, borrower) = (loan.lender.teacher_id, loan.borrower.teacher_id)
  match loan.status {
    :asked | :given_back => [lender]
    :accepted | :declined => [borrower]
    :withdrawn => []
    :cancelled(_) => if was_accepted { [lender, borrower] } else { [borrower] }
  }
}

// Says where a loan stands now.
pub fn sentence(db: State, loan: Loan, reader_id: Str) -> Text {
  lender = account.name_of(db, loan.lender.teacher_id)
  borrower = account.name_of(db, loan.borrower.teacher_id)
  period = "{loan_text.class_name(db, loan)} on {slot_text(loan.slot)}"
  match loan.status {
    :asked => "{borrower} has asked to borrow {period}."
    :accepted => "{lender} has agreed to lend {period}."
    :declined => "{lender} has declined to lend {period}."
    :withdrawn => "{borrower} no longer wants {period}."
    :given_back => "{borrower} has given back {period}."
    :cancelled(reason) => {
      "The loan of {period} is off. {loan_text.explain(db, loan, reason, reader_id)}"
    }
  }
}

data Letter { teacher_id: Text, loan_id: Text }

Letter is Json { is_saved = true }

data LoanMail {}

LoanMail is jobs.Queue {
  name = "loan_mail"
  Value = Letter
}

// Sends the mail until the server stops. account_mail logs what's wrong with the settings.
pub fn send_mail() {
  mailer = mail_settings.mailer() catch _ { return }
  site_url = mail_settings.site_url() catch _ { return }
  LoanMail {}.run_calls(database, :one_peer, job => send(mailer, site_url, job.value))
}

// This reads the loan afresh on each try, so a mail that's held up is still true when it's sent.
fn send(mailer: Mailer, site_url: Href, letter: Letter) {
  Letter { teacher_id, loan_id } = letter
  db = database.state()
  teacher = database.members().get(teacher_id) else return
  loan = db.loans.get(loan_id) else return
  if teacher.disabled { return }

  address = smtp.Address.parse_international(teacher.name)
    else fail jobs.give_up(error.other("bad address"))
  message = smtp.Mail {
    sender: smtp.Mailbox { name: "", address: mailer.sender },
    to: [smtp.Mailbox { name: "", address }],
    subject: "About {slot_text(loan.slot)}",
    text: "{sentence(db, loan, teacher_id)}\n\n{site_url}\n",
  }

  with mail.Transport = mailer.relay { jobs.require_sent(mail.try_send("", message)) }
}
