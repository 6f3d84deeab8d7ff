// Any class's week.
import calls
import time { Date }
import ../../src/classes
import ../../src/weeks
import ./layout { Shell }
import ./week_view { LessonTile, WeekGrid, WeekPicker }

view TimetableScreen(edit class: Text? = none, edit week: Date? = none) at "/timetable" in Shell {
  live all_classes = await Server.classes.list()
  live chosen = @all_classes.get(@all_classes.find_where(it => it.id == @class) else 0)

  <title>"Timetable"</title>
  <main class="flow">
    <header><h1>"Timetable"</h1></header>
    if @chosen is some(chosen) {
      <div class="row classes" role="group" aria-label="Class">
        for offered in @all_classes {
          <button
            class="small"
            aria-pressed={offered.id == chosen.id}
            on.click={@class = offered.id}
          >
            {offered.name}
          </button>
        }
      </div>
      <ClassWeek class={chosen} day={edit @week}/>
    } else {
      <p class="empty">"The principal hasn't added any classes yet."</p>
    }
  </main>
}

view ClassWeek(class: classes.Class, edit day: Date?) {
  live fetched = Server.weeks.of_class(class.id, @day)
  live shown = calls.keep_previous(@fetched)

  if @shown.value is some(week) {
    <section aria-busy={@fetched is none}>
      <header>
        <h2>"Class {class.name}"</h2>
        <WeekPicker week={week} on.choose={@day = value}/>
      </header>
      <WeekGrid label="Class {class.name}" week={week}>
        view tile(lesson) { <LessonTile lesson={lesson} viewpoint={:class}/> }
      </WeekGrid>
    </section>
  }
}
