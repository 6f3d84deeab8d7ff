// How a subject's standing is shown, wherever it appears.
import time { Date }
import ../../share/outlook { Finish, Outlook, Standing, standing }
import ../../share/wording { date_text, periods }

pub table standing_name(of: Standing) -> Str {
  :behind       => "Behind"
  :just_in_time => "Just in time"
  :on_time      => "On time"
  :finished     => "Finished"
  :not_counted  => "Not counted"
}

table tone(of: Standing) -> Literal {
  :behind               => "danger"
  :just_in_time         => "warning"
  :on_time or :finished => "success"
  :not_counted          => "muted"
}

pub fn finish_text(finish: Finish) -> Text {
  match finish {
    :done => "Finished"
    :on(date) => date_text(date)
    :not_in_sight => "Not within a year"
  }
}

pub view StandingBadge(outlook: Outlook?) {
  live current = standing(outlook)
  live spare = outlook?.spare() else 0

  <span class="badge {tone(@current)}">
    match @current {
      :behind => "{periods(-@spare)} short"
      :on_time => "{@spare} to spare"
      :just_in_time => "None to spare"
      :finished | :not_counted => "{standing_name(@current)}"
    }
  </span>
}

// A bar from today to the finishing date. The exam is always three quarters of the way along, so
// that bars can be compared, and whatever runs past it is red.
pub view Timeline(finish: Finish, today: Date, exam: Date) {
  live length = match finish {
    :done => 0
    :on(date) => bar_length(time.days_between(today, date) + 1, time.days_between(today, exam))
    :not_in_sight => 100
  }

  <div class="timeline" aria-hidden="true">
    <span class="before-exam" style.width="{min(@length, exam_at)}%"></span>
    <span class="after-exam" style.width="{max(@length - exam_at, 0)}%"></span>
    <span class="exam-line" style.inset-inline-start="{exam_at}%"></span>
  </div>
}

const exam_at = 75

fn bar_length(days_needed: Int, days_left: Int) -> Int {
  if days_left <= 0 { 100 } else { min((days_needed * exam_at).ceil_div(days_left), 100) }
}
