import test_tabs { open_tab }
import server/scenarios
import ./helpers { invited, moderator, sign_in_by_form }
import ./main { play }

test "signing in takes the right password, which its owner can change" with scenarios, test_tabs {
  play(() => {
    (_, tab) = (invited("ann"), open_tab("/"))
    sign_in_by_form(tab, "ann", "a-wrong-one")
    expect tab.is_visible("Those details don't match an account.")
    sign_in_by_form(tab, "ann", "a-password")
    tab.visit("/account")
    tab.type("Current password", "a-password")
    tab.type("New password", "another-password")
    tab.click("Change password")
    expect tab.is_visible("Your password has been changed.")
  })
}

test "someone changes their name, and signs out" with scenarios, test_tabs {
  play(() => {
    tab = moderator().open_tab("/account")
    tab.type("Your name", "Aunt Rose")
    tab.click("Save name")
    expect moderator().send(Server.account.me()).name == "Aunt Rose"
    tab.click("Your menu")
    tab.click("Sign out")
    expect tab.is_visible("Sign in") and not tab.is_visible("Aunt Rose")
  })
}
