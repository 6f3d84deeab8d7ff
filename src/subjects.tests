import calls
import test_tabs { css }
import server/scenarios
import ./classes
import ./main { play }
import ./people
import ./testing/users { id_of, invited, principal }

test "the principal adds a subject, hands it over and removes it" with scenarios, test_tabs {
  play(() => {
    _ = (invited("Meera Iyer"), invited("Ravi Nair"))
    class_id = principal().send(Server.classes.add("9A"))
    tab = principal().open_tab("/setup/{class_id}")
    tab.click("Add a subject")
    tab.type("Subject", "Maths")
    tab.type("Teacher", "mee")
    tab.click(css("[role=option]", text: "Meera Iyer"))
    tab.click("Add")
    expect tab.has_text(css(".subjects li"), "Meera Iyer")

    tab.click("Change Maths")
    tab.type("Teacher", "ravi")
    tab.click(css("[role=option]", text: "Ravi Nair"))
    tab.click("Save")
    expect tab.has_text(css(".subjects li"), "Ravi Nair")

    tab.click("Change Maths")
    tab.click("Remove subject")
    tab.click("Remove")
    tab.click("Remove class")
    expect tab.address() == "/setup" and principal().send(Server.classes.list()).is_empty()
  })
}

test "a subject needs a name of its own, and a teacher who is still here" with scenarios {
  play(() => {
    (head, (_, meera)) = (principal(), invited("Meera Iyer"))
    class_id = head.send(Server.classes.add("9A"))
    _ = head.send(Server.subjects.add(class_id, Details { name: "Maths", teacher_id: meera }))
    expect head.send(Server.subjects.add(class_id, Details {
      name: "maths ",
      teacher_id: meera,
    })) fails e and e.message == "This class already has maths."

    head.send(Server.people.set_disabled(meera, true))
    for teacher_id in [meera, "nobody"] {
      expect head.send(Server.subjects.add(class_id, Details { name: "Art", teacher_id })) fails e
        and e.message == "That teacher has left the school. Choose another."
    }
  })
}

test "a subject keeps its class and its invited teacher from being removed" with scenarios {
  play(() => {
    head = principal()
    head.send(Server.people.invite("Meera Iyer", "meera@example.com", :teacher))
    (class_id, teacher_id) = (head.send(Server.classes.add("9A")), id_of(head, "Meera"))
    _ = head.send(Server.subjects.add(class_id, Details { name: "Maths", teacher_id }))
    expect head.send(Server.classes.remove(class_id)) fails e
      and e.message == "Remove this class's subjects first."
    expect head.send(Server.people.withdraw(teacher_id)) fails e
      and e.message == "Give their subjects to someone else first."
  })
}
