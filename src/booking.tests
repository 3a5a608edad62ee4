// Booking days through the page.
import test_tabs { css }
import server/scenarios { wait }
import ./helpers { busy_railway, open_railway, statuses }
import ./main { play }

with scenarios

test "a clerk picks days in two months, and is told what they cost" with test_tabs {
  play(() => {
    railway = busy_railway()
    tab = railway.clerk.open_tab("{railway.jenny.address()}")
    tab.click("Book days")
    for day in ["Sun 28 Mar", "Sat 27 Mar"] { tab.click(day) }
    expect tab.texts(css(".allowance p")) == [
      "Sat 27 Mar, Sun 28 Mar",
      "The guarantee already pays for this. 4 days left before the maximum.",
    ]

    tab.click("Next month")
    for day in ["Thu 1 Apr", "Fri 2 Apr", "Sat 3 Apr", "Sun 4 Apr", "Mon 5 Apr"] { tab.click(day) }
    expect tab.is_visible("That's 1 day over the maximum of 8.")
    tab.click("Book 7 days")
    expect tab.is_visible("That would make 9 days booked or worked, and the maximum is 8.")
    tab.click("Thu 1 Apr")
    expect tab.is_visible("This adds £1,600 to the season's cost. 0 days left before the maximum.")
    tab.type("Duty, if you know it", "Easter")
    tab.click("Book 6 days")
    expect tab.texts(css(".month .is-booked")) == ["6", "27", "28", "2", "3", "4", "5"]
    expect tab.count(css("td", text: "Easter")) == 6
  })
}

test "a day is booked once, whatever the network does" with test_tabs {
  play(() => {
    railway = open_railway()
    tab = railway.clerk.open_tab("{railway.jenny.address()}")
    tab.click("Book days")
    tab.click("Sat 6 Mar")
    tab.set_network(each(:lost_request(1), :lost_reply(1), :repeat(5s)))
    tab.click("Book 1 day")
    wait(45s)
    expect statuses(railway.ann, railway.jenny) == [:booked] and tab.count(css("dialog")) == 0
  })
}
