// The example in README.md, a step at a time.
import test_tabs { css, open_tab, role }
import server/scenarios { checkpoint }
import ./helpers { mailed_code, sign_in_by_form }
import ./main { play }

with scenarios, test_tabs

test "the example leads from the first sign-in to the figures that it gives" {
  set_time_limit(2m)
  play(() => {
    (tab, since) = (open_tab("/"), checkpoint())
    sign_in_by_form(tab, "admin", "a-password")
    for target in ["Invite the owners", "Invite someone"] { tab.click(target) }
    tab.type("Their name", "Ann")
    tab.type("Their email", "ann@example.com")
    tab.click("Invite")
    code = mailed_code("ann", since)

    for target in ["Engines", "New engine"] { tab.click(target) }
    tab.type("Name or class", "Jenny")
    tab.type("Number", "7802")
    tab.type("Owner", "Ann (ann@example.com)")
    tab.click("Save engine")

    for target in ["Seasons", "New season"] { tab.click(target) }
    tab.type("Name", "Summer")
    tab.type("First day", "2026-06-01")
    tab.type("Last day", "2026-06-30")
    tab.click("Save season")

    for target in ["Overview", "Hire an engine"] { tab.click(target) }
    tab.type("Engine", "7802 Jenny (Ann)")
    tab.type("Daily fee (£)", "400")
    tab.type("Minimum days", "5")
    tab.type("Maximum days", "8")
    tab.click("Hire it")

    for target in ["Roster", "Book Jenny on Sat 6 Jun"] { tab.click(target) }
    for day in ["Sun 7 Jun", "Sat 13 Jun", "Sun 14 Jun"] { tab.click(role(:button, day)) }
    tab.click("Book 4 days")
    for day in ["Sat 6 Jun", "Sun 7 Jun"] { tab.click("Worked: Jenny on {day}") }
    for target in ["Didn't run: Jenny on Sat 13 Jun", "Lost to an engine fault"] {
      tab.click(target)
    }

    tab.type("What was the fault?", "Leaking tubes")
    tab.click("Record it")
    for target in ["Didn't run: Jenny on Sun 14 Jun", "Canceled by the railway", "Record it"] {
      tab.click(target)
    }

    tab.visit("/reset#{code}")
    tab.type("Password", "anns-long-password")
    for target in ["Set password", "Sign in with it"] { tab.click(target) }
    sign_in_by_form(tab, "ann", "anns-long-password")
    expect tab.texts(css("h1, .stats dt, .stats dd:first-of-type, .balance .badge")) == [
      "My engines",
      "Fees earned",
      "£800",
      "Guarantee top-up",
      "£800",
      "Due if the season ended now",
      "£1,600",
      "Owed £800",
    ]
  })
}
