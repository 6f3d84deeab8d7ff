import test_tabs { css }
import server/scenarios
import ./account { principal }
import ./main { play }

test "the principal adds classes, which are listed by standard" with scenarios, test_tabs {
  play(() => {
    tab = principal().open_tab("/setup")
    for name in ["10A", " 9B ", "9A", "9a"] {
      tab.type("New class", name)
      tab.click("Add class")
    }

    expect tab.is_visible("There's already a class called 9A.")
    expect tab.texts(css(".class-tiles strong")) == ["9A", "9B", "10A"]
  })
}

test "a class can't be given another's name" with scenarios {
  play(() => {
    head = principal()
    (id, _) = (head.send(Server.classes.add("9A")), head.send(Server.classes.add("9B")))
    expect head.send(Server.classes.rename(id, Edit.of("9A", "9b"))) fails e
      and e.message == "There's already a class called 9B."
    expect head.send(Server.classes.rename(id, Edit.of("9A", "9a"))) == "9a"
  })
}
