import calls
import test_tabs { css }
import server/scenarios
import ../share/lost_days { LostDays }
import ./calendar
import ./main { play }
import ./make_up_days
import ./testing/days { holiday, like_tuesday }
import ./testing/school { school_all_counted, small_school }
import ./testing/users { principal }

test "the principal adds classes, which are listed by standard" with scenarios, test_tabs {
  play(() => {
    tab = principal().open_tab("/setup")
    for name in ["10A", " 9B ", "9A", "9a"] {
      tab.type("New class", name)
      tab.click("Add class")
    }

    expect tab.is_visible("There's already a class called 9A.")
    expect tab.texts(css(".class-tiles strong")) == ["9A", "9B", "10A"]
  })
}

test "a class can't be given another's name" with scenarios {
  play(() => {
    head = principal()
    (id, _) = (head.send(Server.classes.add("9A")), head.send(Server.classes.add("9B")))
    expect head.send(Server.classes.rename(id, Edit.of("9A", "9b"))) fails e
      and e.message == "There's already a class called 9B."
    expect head.send(Server.classes.rename(id, Edit.of("9A", "9a"))) == "9a"
  })
}

test "each class's tile counts its subjects and weekly periods" with scenarios, test_tabs {
  play(() => {
    expect small_school().head.open_tab("/setup").texts(css(".class-tiles small"))
      == ["3 subjects, 6 periods a week", "2 subjects, 3 periods a week"]
  })
}

test "a removed class is taken off its lost days and make-up days, which go with their last class"
    with scenarios {
  play(() => {
    school = school_all_counted()
    (head, class_b) = (copy school.head, copy school.class_b)
    tenth = head.send(Server.classes.add("10A"))
    head.send(Server.calendar.add(LostDays { ..holiday(9), class_ids: [class_b, tenth] }))
    school.make_up(like_tuesday(13, [class_b, tenth]))

    head.send(Server.classes.remove(tenth))
    expect head.send(Server.calendar.list()).map(it => copy it.class_names) == [["9B"]]
    expect head.send(Server.make_up_days.list()).map(it => copy it.class_names) == [["9B"]]
    expect [school.maths_b, school.science_b].map(id => school.outlook(id).available) == [4, 8]

    school.remove_class(class_b)
    expect head.send(Server.calendar.list()).is_empty()
    expect head.send(Server.make_up_days.list()).is_empty()
    expect school.available() == (7, 12)
  })
}
