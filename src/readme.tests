// The example in README.md, step by step. If this has to change, so does that.
import test_tabs { BrowserTab, css, open_tab }
import server/scenarios { checkpoint, wait }
import ./main { play }
import ./testing/users { mailed_code, sign_in_by_form }

fn go_to(tab: BrowserTab, screen: Str) { tab.click(css("header nav a", text: screen)) }

fn add_subject(office: BrowserTab, name: Str, teacher: Str, period: Int) {
  office.click("Add a subject")
  office.type("Subject", name)
  office.type("Teacher", teacher)
  office.click(css("[role=option]", text: teacher))
  office.click("Add")
  office.click("Tuesday, period {period}: free")
}

fn give_count(tab: BrowserTab, subject: Str, periods: Int) {
  go_to(tab, "Home")
  tab.click("Update the count for 9A {subject}")
  tab.type("Periods you still need", "{periods}")
  tab.click("Save")
}

fn card(tab: BrowserTab) -> List<Text> { tab.texts(css("article.subject :is(.badge, dd)")) }

test "the README's example goes from an empty school to an accepted loan"
    with scenarios, test_tabs {
  play(() => {
    (office, since) = (open_tab("/"), checkpoint())
    sign_in_by_form(office, "principal", "a-password")
    go_to(office, "People")
    office.click("Invite someone")
    office.type("Their name", "Ravi Nair")
    office.type("Their email", "ravi@example.com")
    office.click("Send invitation")

    ravi = open_tab("/reset#{mailed_code("ravi", since)}", browser: "private window")
    ravi.type("Password", "another-password")
    ravi.click("Set password")
    ravi.click("Sign in with it")
    sign_in_by_form(ravi, "ravi", "another-password")

    go_to(office, "Set up")
    office.type("Exams begin on", "2027-03-29")
    office.click("Save exam date")
    office.type("New class", "9A")
    office.click("Add class")
    office.click(css(".class-tiles a"))
    add_subject(office, "Maths", "Principal", 1)
    add_subject(office, "History", "Ravi Nair", 2)

    give_count(office, "Maths", 5)
    give_count(ravi, "History", 3)
    expect card(office) == ["1 period short", "5", "4", "Tue 30 Mar"]
    expect card(ravi) == ["1 to spare", "3", "4", "Tue 16 Mar"]

    office.click("Borrow for 9A Maths")
    office.click("Ask for Tue 2 Mar, period 2")
    office.click("Send request")
    expect office.is_visible("You've asked Ravi Nair.")
    wait(2s)
    ravi.click("Accept Principal for 9A on Tue 2 Mar, period 2")
    expect ravi.is_visible("You've lent the period to Principal.")

    go_to(office, "Home")
    expect office.is_visible("Ravi Nair has agreed to lend 9A on Tue 2 Mar, period 2.")
    expect card(office) == ["None to spare", "5", "5", "Tue 23 Mar"]
    expect card(ravi) == ["None to spare", "3", "3", "Tue 23 Mar"]
  })
}
