import test_tabs { css }
import server/scenarios
import ./helpers { invited, joined, refusal, season_details, signed_in }
import ./main { play }

test "a manager adds seasons and edits one, and the newest is listed first"
    with scenarios, test_tabs {
  play(() => {
    manager = signed_in("admin")
    tab = manager.open_tab("/seasons")
    expect tab.has_text(css(".empty"), "There are no seasons yet.")
    _ = manager.send(Server.seasons.add(season_details("Autumn", "09-01", "10-31")))
    tab.click("New season")
    tab.type("Name", "Spring")
    tab.type("First day", "2027-01-02")
    tab.type("Last day", "2027-01-01")
    tab.click("Save season")
    expect tab.is_visible("A season can't end before it begins.")
    tab.type("Last day", "2027-05-31")
    tab.click("Save season")
    tab.click("Edit Autumn")
    tab.type("Last day", "2027-11-07")
    tab.click("Save season")
    expect tab.texts(css(".season h2")) == ["Autumn", "Spring"]
    expect tab.texts(css(".season hgroup p"))
      == ["1 September 2027 to 7 November 2027", "2 January 2027 to 31 May 2027"]
  })
}

test "seasons can't share a day, or run for more than a year" with scenarios {
  play(() => {
    manager = signed_in("admin")
    _ = manager.send(Server.seasons.add(season_details("Spring", "01-02", "05-31")))
    expect refusal(manager, Server.seasons.add(season_details("Summer", "05-31", "08-31")))
      == "Those dates overlap Spring, which runs from 2 January 2027 to 31 May 2027."

    var summer = season_details("Summer", "06-01", "08-31")
    summer.last_day = Date { year: 2028, month: 6, day: 1 }
    expect refusal(manager, Server.seasons.add(summer))
      == "A season can't run for more than a year."
    summer.last_day = Date { year: 2028, month: 5, day: 31 }
    _ = manager.send(Server.seasons.add(summer))
  })
}

test "only a manager can add a season" with scenarios, test_tabs {
  play(() => {
    ((clerk, _), owner) = (invited("cy", :clerk), joined("ann"))
    adding = Server.seasons.add(season_details("Spring", "01-02", "05-31"))
    expect not clerk.open_tab("/seasons").is_visible("New season")
    expect refusal(clerk, adding) == "Only a manager can do that."
    expect owner.send(adding) fails e and e.kind is :forbidden
  })
}
