// A dated week of lessons.
import icons { Icon }
import time { Date }
import ../../share/school_time { days_after }
import ../../share/wording { day_and_month, short_weekday, timetable_of }
import ../../src/weeks { Lesson, Week }
import ./period_grid { PeriodGrid }
import ./subject_color { hue }

// `tile` draws one lesson.
pub view WeekGrid(label: Str, week: Week, tile: view(Lesson)) {
  if days_after(week.monday, 5) < week.next.date {
    <p class="muted">"This earlier week is drawn from the present weekly timetable."</p>
  }
  <PeriodGrid label={label} bells={week.bells}>
    view day(weekday) {
      date = days_after(week.monday, weekday - 1)
      <div class.today={date == week.today}>
        {short_weekday(weekday)}
        <small>
          if date == week.today { "Today" } else { {day_and_month(date)} }
        </small>
        if weekday == 6 and week.saturday_follows is some(followed) {
          <small class="make-up">{timetable_of(followed)}</small>
        }
      </div>
    }
    view cell(weekday, period) {
      lessons =
        week.lessons.filter(it => it.slot.date.weekday() == weekday and it.slot.period == period)
      <div class="lessons" class.over={lessons.any(it => it.slot < week.next)}>
        for lesson in lessons key lesson.subject.id { tile(lesson) }
        if lessons.is_empty() { <div class="period free"></div> }
      </div>
    }
  </PeriodGrid>
}

// A class's week names each subject and its teacher, and a teacher's names each class and subject.
pub type Viewpoint = class | teacher(id: Text)

pub view LessonTile(lesson: Lesson, viewpoint: Viewpoint) {
  live subject = lesson.subject
  live is_lent_out = viewpoint is :teacher(id) and id != @subject.teacher_id

  <div
    class="period tinted"
    class.lost={lesson.lost_to is not none}
    class.borrowed={lesson.lent_by is not none and not @is_lent_out}
    class.lent-out={@is_lent_out}
    style.--hue="{hue(@subject.color)}"
  >
    <strong>
      if viewpoint is :class { {@subject.name} } else { {@subject.class_name} }
    </strong>
    <small>{caption(lesson, viewpoint)}</small>
  </div>
}

fn caption(lesson: Lesson, viewpoint: Viewpoint) -> Text {
  Lesson { subject, lent_by, lost_to, .. } = lesson
  if lost_to is some(occasion) { return occasion }
  match (viewpoint, lent_by) {
    (:class, none) => subject.teacher
    (:class, some(lender)) => "{subject.teacher}, from {lender.name}"
    (:teacher(id), _) if id != subject.teacher_id => "Lent to {subject.teacher}"
    (:teacher(_), none) => subject.name
    (:teacher(_), some(lender)) => "{subject.name}, from {lender.teacher}"
  }
}

// `on.choose` is sent a day of the week to show, or none for the present one.
pub view WeekPicker(week: Week, on.choose: Date?) {
  <div class="row picker">
    <button
      class="ghost icon"
      aria-label="Previous week"
      on.click={on.choose(days_after(week.monday, -7))}
    >
      <Icon name={icons.chevron_left}/>
    </button>
    <span class="dates">
      "{day_and_month(week.monday)} to {day_and_month(days_after(week.monday, 5))}"
    </span>
    <button
      class="ghost icon"
      aria-label="Next week"
      on.click={on.choose(days_after(week.monday, 7))}
    >
      <Icon name={icons.chevron_right}/>
    </button>
    <button class="small" on.click={on.choose(none)}>"This week"</button>
  </div>
}
