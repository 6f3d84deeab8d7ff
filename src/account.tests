import test_tabs { open_tab }
import server/scenarios
import ./main { play }
import ./testing/users { invited, principal, sign_in_by_form }

test "signing in takes the right password, which its owner can change" with scenarios, test_tabs {
  play(() => {
    (_, tab) = (invited("ann"), open_tab("/"))
    sign_in_by_form(tab, "ann", "a-wrong-one")
    expect tab.is_visible("Those details don't match an account.")
    sign_in_by_form(tab, "ann", "a-password")
    tab.visit("/account")
    tab.type("Current password", "a-password")
    tab.type("New password", "another-password")
    tab.click("Change password")
    expect tab.is_visible("Your password has been changed.")
  })
}

test "people can correct their own names" with scenarios, test_tabs {
  play(() => {
    tab = principal().open_tab("/account")
    tab.type("Your name, as colleagues see it", "Lakshmi Menon")
    tab.click("Save name")
    expect principal().send(Server.account.me()).name == "Lakshmi Menon"
  })
}
