import test_tabs { css, open_blank_tab }
import server/scenarios
import ./helpers {
  invited, march, moderator, move_family_to, new_thread, sign_in_by_form, start_thread,
}
import ./main { play }
import ./threads

with scenarios

test "the moderator names the space, and is offered their own time zone" with test_tabs {
  play(() => {
    tab = open_blank_tab()
    tab.set_time_zone("Europe/Berlin")
    tab.visit("/family")
    sign_in_by_form(tab, "admin", "a-password")
    tab.type("What you call this space", "Mom's care")
    tab.click("Use Europe/Berlin")
    tab.click("Save settings")
    expect tab.texts(css(".brand")) == ["Mom's care"]
    expect moderator().send(Server.family.settings()).time_zone == "Europe/Berlin"
    expect tab.value("Time zone") == "Europe/Berlin"

    tab.type("Time zone", "new york")
    tab.click("America/New York")
    tab.click("Save settings")
    expect moderator().send(Server.family.settings()).time_zone == "America/New_York"
  })
}

test "a deadline is midnight where the family lives, and stays if they move" {
  play(() => {
    ann = invited("Ann")
    move_family_to("Pacific/Honolulu")  // where it's still February 28
    last_night = march(1).plus_days(-1) else never
    _ = ann.send(Server.threads.start(new_thread("Tonight?", last_night)))
    move_family_to("Asia/Tokyo")
    _ = start_thread(ann, 10)
    expect ann.send(Server.threads.open()).map(it => "{it.deadline}")
      == ["2027-03-01T10:00:00.000Z", "2027-03-10T15:00:00.000Z"]
  })
}

test "only the moderator changes the settings, and only to a real time zone" {
  play(() => {
    expect move_family_to("Narnia") fails e and e.message == "Choose a time zone from the list."
    was = moderator().send(Server.family.settings())
    renaming = Edit.of(was, Settings { ..was, name: "Ann's way" })
    expect invited("Ann").send(Server.family.change_settings(renaming)) fails e
      and e.kind is :forbidden
  })
}
