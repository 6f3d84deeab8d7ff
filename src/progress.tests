import server/scenarios { kill, start }
import ../share/school_time { days_after, march }
import ./main { play }
import ./school { assign, set_count, skip_days, small_school }
import ./weekly { Cell }
import ./term

test "only a subject's teacher keeps its count, which outlasts a restart" with scenarios {
  play(() => {
    school = small_school()
    for other in [school.head, school.meera] {
      expect set_count(other, school.history, 3) fails e
        and e.message == "History in 9A is taught by Ravi Nair."
    }

    set_count(school.ravi, school.history, 3)
    kill()
    start([])
    expect school.outlook(school.history)
      == Outlook { needed: 3, available: 12, finish: :on(march(5)) }
  })
}

test "a new timetable doesn't change how many periods have been held" with scenarios {
  play(() => {
    school = small_school()
    set_count(school.ravi, school.history, 10)
    skip_days(7)
    tuesday = Cell { class_id: school.class_a, weekday: 2, period: 2, subject_id: school.history }
    assign(school.head, tuesday, none)
    expect school.outlook(school.history)
      == Outlook { needed: 7, available: 6, finish: :on(days_after(march(31), 1)) }
  })
}

test "the days of the last exams aren't counted as taught when the next are set" with scenarios {
  play(() => {
    school = small_school()
    set_count(school.ravi, school.history, 20)
    skip_days(20)
    _ = school.head.send(Server.term.set_exam(Edit.of(march(29), march(23))))
    skip_days(7)
    _ = school.head.send(Server.term.set_exam(Edit.of(march(23), days_after(march(31), 60))))
    expect school.outlook(school.history).needed == 11
  })
}
