// The links that go around every screen.
import test_tabs { BrowserTab, css }
import server/scenarios
import ./catch_up { school_behind }
import ./main { play }

fn is_home(tab: BrowserTab) -> Bool {
  tab.address() == "/"
    and tab.has_text(css("h1"), "Namaste")
    and tab.texts(css("nav [aria-current=page]")) == ["Home"]
}

test "Home opens by a press or by the keyboard, and on a phone too" with scenarios, test_tabs {
  set_time_limit(120s)
  width = each(1280, 390)
  play(() => {
    tab = school_behind().meera.open_tab("/loans")
    tab.resize(width, 800)
    tab.click("Home")
    expect is_home(tab)

    tab.visit("/loans")
    tab.focus("Borrowed Periods")
    tab.press("tab")
    expect tab.is_focused("Home")
    tab.press("enter")
    expect is_home(tab)
  })
}
