// "Only these classes", in the forms for lost days and for a make-up day.
import test_tabs { BrowserTab, css }
import server/scenarios { TestClient }
import ./calendar
import ./classes
import ./main { play }
import ./make_up_days
import ./testing/school { school_all_counted }
import ./testing/users { principal }

const field = "Only these classes"
const pick_or_clear = "Pick the class from the list, or clear the text in “Only these classes”."

// The classes of each lost day and make-up day that has been saved.
fn saved(head: TestClient) -> List<List<Text>> {
  head.send(Server.calendar.list()).map(it => copy it.class_names)
    + head.send(Server.make_up_days.list()).map(it => copy it.class_names)
}

type Sending = at_once | after_leaving_the_field | by_enter

test "a lost day isn't saved while a class is only typed" with scenarios, test_tabs {
  sending = each(Sending.at_once, :after_leaving_the_field, :by_enter)
  play(() => {
    school = school_all_counted()
    tab = school.head.open_tab("/calendar")
    tab.click("Lose Tue 9 Mar")
    tab.type("Occasion", "Trip")
    typed = if sending is :by_enter { "9A, 9B" } else { "9B" }
    tab.type(field, typed)
    if sending is :after_leaving_the_field { tab.focus("Occasion") }
    if sending is :by_enter { tab.press("enter") } else { tab.click("Add") }
    expect saved(school.head).is_empty() and tab.is_visible(pick_or_clear)
    expect tab.value("Occasion") == "Trip" and tab.value(field) == typed

    tab.type(field, "9B")
    tab.click(css("[role=option]", text: "9B"))
    tab.click("Add")
    expect saved(school.head) == [["9B"]] and school.margins() == [-5, 4, 2]
    expect school.outlook(school.science_b).spare() == 1
  })
}

test "a make-up day isn't saved while a class is only typed, even if another is picked"
    with scenarios, test_tabs {
  play(() => {
    school = school_all_counted()
    tab = school.head.open_tab("/calendar")
    tab.click("Add a make-up day")
    tab.type("Saturday", "2027-03-13")
    tab.type("Follows", "Tuesday's timetable")
    tab.type(field, "9A")
    tab.click("Add")
    expect saved(school.head).is_empty() and tab.is_visible(pick_or_clear)

    for key in ["arrowdown", "enter"] { tab.press_in(field, key) }
    tab.type(field, "9B")
    tab.click("Add")
    expect saved(school.head).is_empty() and tab.is_visible(pick_or_clear)

    tab.type(field, "")
    tab.click("Add")
    expect saved(school.head) == [["9A"]] and school.margins() == [-4, 5, 2]
    expect school.outlook(school.science_b).spare() == 2
  })
}

table Words | text: Str {
  nothing   | ""
  space     | " "
  part      | "9"
  one_class | "9b"
  both      | "9A, 9B"
  no_class  | "Seniors"
}

type Gesture = write(Words) | paste(Words) | pick_first | backspace | close_list | leave

fn make(tab: BrowserTab, gesture: Gesture) {
  option = css("[role=option]")
  match gesture {
    :write(words) => tab.type(field, words.text)
    :paste(words) => tab.paste(field, words.text)
    :pick_first => if tab.texts(option).first() is some(name) {
      tab.click(css("[role=option]", text: name))
    }
    :backspace => tab.press_in(field, "backspace")
    :close_list => if tab.count(option) > 0 { tab.press("escape") }
    :leave => tab.focus("Cancel")
  }
}

test "whatever is done in the class picker, a day is saved for just the classes that it shows" (
  is_make_up: Bool,
  gestures: [Gesture; 5],
) with scenarios, test_tabs {
  set_time_limit(120s)
  names: List<Text> = ["9A", "9B"]
  play(() => {
    head = principal()
    for name in names { _ = head.send(Server.classes.add(name)) }
    tab = head.open_tab("/calendar")
    tab.click(if is_make_up { "Add a make-up day" } else { "Add lost days" })
    if not is_make_up { tab.type("Occasion", "Trip") }
    for gesture in gestures { make(tab, gesture) }

    chips = names.filter(name => tab.texts(css("dialog"))[0].contains("{name} ×"))
    typed = tab.value(field)
    tab.press_in("Add", "enter")
    if typed.is_blank() {
      expect saved(head) == [chips]
    } else {
      expect saved(head).is_empty() and tab.value(field) == typed
      expect tab.is_visible(pick_or_clear)
    }
  })
}
