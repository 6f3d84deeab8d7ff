// A dated week of lessons.
import icons { Icon }
import time { Date }
import ../../share/school_time { days_after }
import ../../share/wording { day_and_month, short_weekday }
import ../../src/weeks { Lesson, Week }
import ./period_grid { PeriodGrid }
import ./subject_color { hue }

// `tile` draws one lesson.
pub view WeekGrid(label: Str, week: Week, tile: view(Lesson)) {
  <PeriodGrid label={label} bells={week.bells}>
    view day(weekday) {
      date = days_after(week.monday, weekday - 1)
      <div class.today={date == week.today}>
        {short_weekday(weekday)}
        <small>
          if date == week.today { "Today" } else { {day_and_month(date)} }
        </small>
      </div>
    }
    view cell(weekday, period) {
      lessons =
        week.lessons.filter(it => it.slot.date.weekday() == weekday and it.slot.period == period)
      <div class="lessons" class.over={lessons.any(it => it.slot < week.next)}>
        for lesson in lessons key lesson.subject.id { tile(lesson) }
        if lessons.is_empty() { <div class="period free"></div> }
      </div>
    }
  </PeriodGrid>
}

// A class's week names the subject and its teacher, and a teacher's names the class and the
// subject.
pub type Viewpoint = class | teacher

pub view LessonTile(lesson: Lesson, viewpoint: Viewpoint) {
  live subject = lesson.subject

  <div
    class="period tinted"
    class.lost={lesson.lost_to is not none}
    style.--hue="{hue(@subject.color)}"
  >
    <strong>
      if viewpoint is :class { {@subject.name} } else { {@subject.class_name} }
    </strong>
    <small>{caption(lesson, viewpoint)}</small>
  </div>
}

fn caption(lesson: Lesson, viewpoint: Viewpoint) -> Text {
  if lesson.lost_to is some(occasion) { return occasion }
  if viewpoint is :class { lesson.subject.teacher } else { lesson.subject.name }
}

// `on.choose` is sent a day of the week to show, or none for the present one.
pub view WeekPicker(week: Week, on.choose: Date?) {
  <div class="row picker">
    <button
      class="ghost icon"
      aria-label="Previous week"
      on.click={on.choose(days_after(week.monday, -7))}
    >
      <Icon name={icons.chevron_left}/>
    </button>
    <span class="dates">
      "{day_and_month(week.monday)} to {day_and_month(days_after(week.monday, 5))}"
    </span>
    <button
      class="ghost icon"
      aria-label="Next week"
      on.click={on.choose(days_after(week.monday, 7))}
    >
      <Icon name={icons.chevron_right}/>
    </button>
    <button class="small" on.click={on.choose(none)}>"This week"</button>
  </div>
}
