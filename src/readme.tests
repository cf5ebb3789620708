// Follows README.md's example in one browser, so that it stays true. Change the two together.
import test_tabs { BrowserTab, css, open_tab }
import server/scenarios { checkpoint }
import ./helpers { mailed_code, sign_in_by_form }
import ./main { play }

fn open_thread_as(tab: BrowserTab, name: Str) {
  tab.click("Your menu")
  tab.click("Sign out")
  sign_in_by_form(tab, name, "a-password")
  tab.click("Should we hire an aide?")
}

test "README.md's example leads from an empty server to a plan" with scenarios, test_tabs {
  play(() => {
    (tab, since) = (open_tab("/"), checkpoint())
    sign_in_by_form(tab, "admin", "a-password")
    tab.click("Family")
    tab.click("Save settings")
    for name in ["Ann", "Bo"] {
      tab.type("Their name", name)
      tab.type("Their email", "{name.lower_ascii()}@example.com")
      tab.click("Send the invitation")
    }

    for name in ["Ann", "Bo"] {
      tab.visit("/reset#{mailed_code(name, since)}")
      tab.type("Password", "a-password")
      tab.click("Set password")
      tab.click("Sign in with it")
    }

    sign_in_by_form(tab, "ann", "a-password")
    tab.click("Start a thread")
    tab.type("What needs deciding?", "Should we hire an aide?")
    tab.click("Costs")
    tab.type("What should everyone know?", "Mom needs help in the mornings.")
    tab.type("Decide by", "2027-03-08")
    tab.click("Start the thread")

    (anns, bos) = ("I can't do every morning.", "I can pay, but I live too far away.")
    tab.click("Call a time-out")
    tab.click("Pause for a day")
    tab.type("Your private statement", anns)
    tab.click("Save statement")
    open_thread_as(tab, "bo")
    expect tab.value("Your private statement") == "" and not tab.screen().contains(anns)
    tab.type("Your private statement", bos)
    tab.click("Save statement")
    open_thread_as(tab, "admin")
    tab.click("End the pause now")
    tab.click("End it for everyone")
    expect tab.texts(css(".statement .prose")) == [anns, bos]

    open_thread_as(tab, "ann")
    tab.type("Your proposal", "Hire the aide.")
    tab.click("It has a cost")
    tab.type("Cost in dollars", "2,400")
    tab.type("How often", "Monthly")
    for name in ["Ann", "Bo"] { tab.click(css(".payer label", text: name)) }
    tab.click("Split equally")
    tab.click("Propose")
    tab.click("Back proposal 1")
    open_thread_as(tab, "bo")
    tab.click("Back proposal 1")
    tab.click("Agree and close")
    expect tab.is_visible("Agreed by everyone")
    tab.click("Plan")
    expect tab.texts(css(".pledge :is(h2, .what > span)"))
      == ["Ann", "$1,200.00 a month", "Bo", "$1,200.00 a month", "Parent's funds"]
  })
}
