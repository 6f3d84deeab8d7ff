import time
import ../../share/wording { date_text }
import ../../src/term { Term }

// Says how long there is to go, under a screen's heading.
pub view ExamLine(current: Term) {
  <p>
    match current.exam {
      none => "The principal hasn't set the exam date yet."
      some(exam) if exam <= current.today => {
        "Exams began on {date_text(exam)}. The principal hasn't set the next date yet."
      }
      some(exam) => {
        days = time.days_between(current.today, exam)
        "Exams begin on {date_text(exam)}, in {days.with_noun("day", "days")}."
      }
    }
  </p>
}
