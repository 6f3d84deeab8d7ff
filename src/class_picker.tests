// "Only these classes", in the forms for lost days and for a make-up day.
import test_tabs { BrowserTab, css }
import server/scenarios
import ./calendar
import ./catch_up { school_all_counted }
import ./main { play }
import ./make_up_days
import ./school { School }

const field = "Only these classes"
const pick_or_clear = "Pick the class from the list, or clear the text in Only these classes."

fn pick(tab: BrowserTab, name: Str) {
  tab.type(field, name)
  tab.click(css("[role=option]", text: name))
}

// The classes of each lost day and make-up day that has been saved.
fn saved(school: School) -> List<List<Text>> {
  school.head.send(Server.calendar.list()).map(it => copy it.class_names)
    + school.head.send(Server.make_up_days.list()).map(it => copy it.class_names)
}

// What 9A's Maths and History and 9B's Science have to spare.
fn margins(school: School) -> List<Int> {
  [school.maths, school.history, school.science_b].map(id => school.outlook(id).spare())
}

type Sending = at_once | after_leaving_the_field | by_enter

test "a lost day isn't saved while a class is only typed" with scenarios, test_tabs {
  sending = each(Sending.at_once, :after_leaving_the_field, :by_enter)
  play(() => {
    school = school_all_counted()
    tab = school.head.open_tab("/calendar")
    tab.click("Lose Tue 9 Mar")
    tab.type("Occasion", "Trip")
    typed = if sending is :by_enter { "9A, 9B" } else { "9B" }
    tab.type(field, typed)
    if sending is :after_leaving_the_field { tab.focus("Occasion") }
    if sending is :by_enter { tab.press("enter") } else { tab.click("Add") }
    expect saved(school).is_empty() and tab.is_visible(pick_or_clear)
    expect tab.value("Occasion") == "Trip" and tab.value(field) == typed

    pick(tab, "9B")
    tab.click("Add")
    expect saved(school) == [["9B"]] and margins(school) == [-5, 4, 1]
  })
}

test "nor is a make-up day, even if another class is picked" with scenarios, test_tabs {
  play(() => {
    school = school_all_counted()
    tab = school.head.open_tab("/calendar")
    tab.click("Add a make-up day")
    tab.type("Saturday", "2027-03-13")
    tab.type("Follows", "Tuesday's timetable")
    tab.type(field, "9A")
    tab.click("Add")
    expect saved(school).is_empty() and tab.is_visible(pick_or_clear)

    pick(tab, "9A")
    tab.type(field, "9B")
    tab.click("Add")
    expect saved(school).is_empty() and tab.is_visible(pick_or_clear)

    tab.type(field, "")
    tab.click("Add")
    expect saved(school) == [["9A"]] and margins(school) == [-4, 5, 2]
  })
}
