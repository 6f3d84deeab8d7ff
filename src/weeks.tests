import test_tabs { BrowserTab, css }
import server/scenarios
import ../share/lost_days { LostDays }
import ../share/school_time { march }
import ./calendar { holiday }
import ./main { play }
import ./school { skip_days, small_school }

// What a week's grid shows in one period.
pub fn cell_text(tab: BrowserTab, weekday: Int, period: Int) -> Text {
  tab.texts(css("tbody tr:nth-child({weekday}) td:nth-of-type({period}) :is(strong, small)"))
    .join(" / ")
}

test "a class's week shows its lessons, lost periods and exams" with scenarios, test_tabs {
  play(() => {
    school = small_school()
    _ = school.head.send(Server.calendar.add(LostDays { ..holiday(9), first_period: 2 }))
    tab = school.ravi.open_tab("/timetable")
    expect cell_text(tab, 2, 2) == "History / Ravi Nair" and cell_text(tab, 2, 3) == ""
    tab.click("9B")
    tab.click("Next week")
    expect tab.is_visible("8 Mar to 13 Mar")
    expect cell_text(tab, 2, 1) == "Science / Anjali Das"
      and cell_text(tab, 2, 2) == "Maths / Holiday"
    for _ in 0..3 { tab.click("Next week") }
    expect cell_text(tab, 2, 1) == "Science / Exams"
  })
}

test "a teacher's week has their own lessons with every class" with scenarios, test_tabs {
  play(() => {
    tab = small_school().meera.open_tab("/")
    expect tab.texts(css("tbody strong")) == ["9A", "9A", "9B"]
      and cell_text(tab, 2, 2) == "9B / Maths"
    expect tab.count(css(".over")) == 1
  })
}

test "once Saturday's last period has begun, this week is the next" with scenarios {
  play(() => {
    ravi = small_school().ravi
    skip_days(4)
    expect ravi.send(Server.weeks.mine(none)).monday == march(1)
    skip_days(1)
    expect ravi.send(Server.weeks.mine(none)).monday == march(8)
    expect ravi.send(Server.weeks.mine(Date { year: 9999, month: 12, day: 31 })).lessons.size == 3
  })
}
