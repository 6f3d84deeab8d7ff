// The links that go around every screen.
import test_tabs { BrowserTab, css }
import server/scenarios { TestClient }
import ./main { play }
import ./testing/school { school_behind }

data Link { label: Text, address: Text, heading: Text }

const for_teachers: List<Link> = [
  Link { label: "Home", address: "/", heading: "Namaste" },
  Link { label: "Loans", address: "/loans", heading: "Loans" },
  Link { label: "Progress", address: "/progress", heading: "Progress" },
  Link { label: "Timetable", address: "/timetable", heading: "Timetable" },
  Link { label: "Calendar", address: "/calendar", heading: "Calendar" },
]

const for_principals: List<Link> = for_teachers + [
  Link { label: "Set up", address: "/setup", heading: "Set up the school" },
  Link { label: "People", address: "/people", heading: "People" },
]

fn expect_opened(tab: BrowserTab, link: Link) {
  expect tab.address() == link.address and tab.has_text(css("h1"), link.heading)
  expect tab.texts(css("header nav [aria-current=page]")) == [link.label]
}

test "every link in the navigation opens its screen, from every screen" with scenarios, test_tabs {
  set_time_limit(120s)
  is_principal = each(false, true)
  play(() => {
    school = school_behind()
    (user, links, inner): (TestClient, List<Link>, List<Text>) = if is_principal {
      (school.head, for_principals, ["/account", "/setup/{school.class_a}"])
    } else {
      (
        school.meera,
        for_teachers,
        ["/account", "/borrow/{school.maths}", "/catch-up/{school.maths}"],
      )
    }

    tab = user.open_tab("/")
    for screen in links.map(link => copy link.address) + inner {
      for link in links {
        tab.visit(screen)

        // This fails for a new link, until it's listed above.
        expect tab.texts(css("header nav a")) == links.map(it => copy it.label)
        tab.click(css("header nav a", text: link.label))
        expect_opened(tab, link)
      }
    }
  })
}

test "each link in the navigation opens by a press or by the keyboard, on a phone too"
    with scenarios, test_tabs {
  set_time_limit(120s)
  width = each(1280, 390)
  play(() => {
    tab = school_behind().head.open_tab("/account")
    tab.resize(width, 800)
    for place, link in for_principals {
      tab.visit("/account")
      tab.click(css("header nav a", text: link.label))
      expect_opened(tab, link)

      tab.visit("/account")
      tab.focus("Borrowed Periods")
      for _ in 0..=place { tab.press("tab") }
      tab.press("enter")
      expect_opened(tab, link)
    }
  })
}
