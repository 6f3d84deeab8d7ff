import calls { Edit }
import test_tabs { css }
import server/scenarios
import ../share/school_time { bells_at, usual_bells }
import ./main { play }
import ./subjects
import ./term
import ./testing/school { small_school }
import ./testing/steps { assign }

test "the principal picks a subject, and presses periods to place or clear it"
    with scenarios, test_tabs {
  play(() => {
    school = small_school()
    tab = school.head.open_tab("/setup/{school.class_b}")
    expect tab.texts(css("tbody strong")) == ["Science", "Maths", "Science"]
    tab.click("Place Science")
    tab.click("Saturday, period 8: free")
    tab.click("Tuesday, period 2: Maths")
    tab.click("Thursday, period 2: Science")
    expect tab.is_visible("Saturday, period 8: Science")
      and tab.is_visible("Thursday, period 2: free")
    expect tab.texts(css(".subjects small")) == ["Meera Iyer · 0 a week", "Anjali Das · 3 a week"]

    expect tab.texts(css("tbody small")) == ["Anjali Das has 9A"]
    expect tab.is_disabled("Wednesday, period 1: free")
  })
}

test "the timetable can't give a teacher two classes at once" with scenarios {
  play(() => {
    school = small_school()
    monday = Cell { class_id: school.class_b, weekday: 1, period: 1, subject_id: none }
    expect assign(school.head, monday, school.maths_b) fails e
      and e.message == "That would give Meera Iyer both 9A and 9B on Monday in period 1."

    expect school.hand_over(school.history, "Anjali") fails e
      and e.message == "That would give Anjali Das both 9A and 9B on Thursday in period 2."
  })
}

test "a period isn't assigned from an old screen, or to another class's subject" with scenarios {
  play(() => {
    school = small_school()
    cell = Cell { class_id: school.class_a, weekday: 1, period: 1, subject_id: none }
    expect assign(school.head, cell, school.history) fails e and e.message.contains("changed since")
    expect assign(school.head, Cell { ..cell, period: 8 }, school.maths_b) fails e
      and e.message == "That subject belongs to another class."
    expect assign(school.head, Cell { ..cell, period: 9 }, school.maths) fails e
      and e.message == "The day no longer has a period 9."
  })
}

test "a period's bell stays while a class has that period" with scenarios {
  play(() => {
    school = small_school()
    shorter = Edit.of(usual_bells, bells_at(["09:00", "10:00"]))
    expect school.head.send(Server.term.set_bells(shorter)) fails e
      and e.message == "9A still has a subject in period 3. Clear that first."

    history = school.head.send(Server.subjects.of_class(school.class_a)).subjects[1]
    school.head.send(Server.subjects.remove(Seen.of(history)))
    expect school.head.send(Server.term.set_bells(shorter)).size == 2
  })
}
