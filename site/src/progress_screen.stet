// Every subject's finishing date, with those that are furthest behind first.
import fields
import time { Date }
import extra/data_table { Column, DataTable, FilterOption }
import ../../share/outlook { Standing, standing }
import ../../share/wording { day_and_month }
import ../../src/progress { Progress }
import ../../src/term { Term }
import ./exam_line { ExamLine }
import ./layout { Shell }
import ./outlook_views { StandingBadge, Timeline, finish_text, standing_name }

// What the table sorts, searches and filters by. The cells are drawn from the Progress at `index`.
data Line {
  index: Int,
  subject: Text,
  class: Text,
  teacher: Text,
  needed: Int?,
  available: Int?,
  finish: Date?,
  spare: Int?,
  standing: Standing,
}

Line is fields.Fields

fn line(index: Int, progress: Progress) -> Line {
  Progress { subject, outlook, .. } = progress
  Line {
    index,
    subject: subject.name,
    class: subject.class_name,
    teacher: subject.teacher,
    needed: outlook?.needed,
    available: outlook?.available,
    finish: if outlook?.finish is some(:on(date)) { date } else { none },
    spare: outlook?.spare(),
    standing: standing(outlook),
  }
}

fn columns() -> List<Column> {
  standings = Standing.all.map(it => FilterOption { value: it.name, label: standing_name(it) })
  [
    data_table.column("subject", "Subject", cell_class: "wrap"),
    data_table.column("class", "Class", filter: true, cell_class: "wrap"),
    data_table.column("teacher", "Teacher", filter: true, cell_class: "wrap"),
    data_table.column("needed", "Needs"),
    data_table.column("available", "Has"),
    data_table.column("finish", "Finishes"),
    data_table.column("spare", "Margin", cell_class: "card-top"),
    data_table.column("standing", "Standing", options: standings, hidden: true),
  ]
}

view ProgressScreen() at "/progress" in Shell {
  live current = await Server.term.current()
  live subjects = await Server.progress.of_school()
  live lines = List.filled_by(@subjects.size, index => line(index, @subjects[index]))
  live table = data_table.table(@lines, it => "{it.index}", columns(), default_sort: "spare")

  <title>"Progress"</title>
  <main class="flow">
    <header>
      <hgroup><h1>"Progress"</h1><ExamLine current={@current}/></hgroup>
    </header>
    <dl class="stats">
      for shown in Standing.all {
        count = @lines.count(it => it.standing == shown)
        <div>
          <dt>{standing_name(shown)}</dt>
          <dd class.danger={shown is :behind and count > 0}>"{count}"</dd>
        </div>
      }
    </dl>
    <DataTable table={@table} label="Subjects" empty="The principal hasn't added any subjects yet.">
      view cell(row, field) {
        progress = @subjects.get(row.index) else return
        match field {
          "subject" => <strong>{row.subject}</strong>
          "teacher" => <Teacher progress={progress}/>
          "finish" => <FinishCell progress={progress} current={@current}/>
          "spare" => <StandingBadge outlook={progress.outlook}/>
          else => "{@table.cell_text(row, field)}"
        }
      }
    </DataTable>
    <p class="muted">
      "Needs and Has count periods before the exam. Each bar runs from today to the finishing date, and the line across it is the exam."
    </p>
  </main>
}

view Teacher(progress: Progress) {
  {progress.subject.teacher}
  if progress.counted_on is some(date) {
    <small class="muted">"Counted {day_and_month(date)}"</small>
  }
}

view FinishCell(progress: Progress, current: Term) {
  if (progress.outlook, current.exam) is (some(outlook), some(exam)) {
    <div class="finish">
      <span>{finish_text(outlook.finish)}</span>
      <Timeline finish={outlook.finish} today={current.today} exam={exam}/>
    </div>
  }
}
