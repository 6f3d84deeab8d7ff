import test_tabs { css }
import server/scenarios
import ./account { principal }
import ./main { play }
import ./school { small_school }

test "the principal adds classes, which are listed by standard" with scenarios, test_tabs {
  play(() => {
    tab = principal().open_tab("/setup")
    for name in ["10A", " 9B ", "9A", "9a"] {
      tab.type("New class", name)
      tab.click("Add class")
    }

    expect tab.is_visible("There's already a class called 9A.")
    expect tab.texts(css(".class-tiles strong")) == ["9A", "9B", "10A"]
  })
}

test "a class can't be given another's name" with scenarios {
  play(() => {
    head = principal()
    (id, _) = (head.send(Server.classes.add("9A")), head.send(Server.classes.add("9B")))
    expect head.send(Server.classes.rename(id, Edit.of("9A", "9b"))) fails e
      and e.message == "There's already a class called 9B."
    expect head.send(Server.classes.rename(id, Edit.of("9A", "9a"))) == "9a"
  })
}

test "each class's tile counts its subjects and weekly periods" with scenarios, test_tabs {
  play(() => {
    expect small_school().head.open_tab("/setup").texts(css(".class-tiles small"))
      == ["3 subjects, 6 periods a week", "2 subjects, 3 periods a week"]
  })
}
