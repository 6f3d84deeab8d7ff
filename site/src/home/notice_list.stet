// What has happened to a teacher's loans since they last looked.
import ../../../share/loan_status { Status }
import ../../../share/wording { slot_text }
import ../../../src/news { Notice }

pub view NoticeList(notices: List<Notice>) {
  <div class="stack notices" role="status">
    for notice in notices {
      <div class="alert {tone(notice.status)}">
        <p>
          {notice.text}
          if notice.note is some(note) { " " <q>{note}</q> }
        </p>
        <button
          class="ghost small"
          aria-label="Got it: {slot_text(notice.slot)}"
          on.click={await Server.news.dismiss(notice.loan_id, notice.status)}
        >
          "Got it"
        </button>
      </div>
    }
  </div>
}

table tone(status: Status) -> Literal {
  :accepted     => "success"
  :cancelled(_) => "danger"
  else          => "warning"
}
