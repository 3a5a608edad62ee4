// An offer or a challenge that takes another's place on a screen that's open.
import test_tabs { BrowserTab, css }
import server/scenarios { wait }
import ../share/pay { DailyFee, Terms }
import ./challenges
import ./helpers { book, challenge, open_railway, propose, record, statuses, usual_terms }
import ./main { play }
import ./overview
import ./proposals

with scenarios, test_tabs

fn at_fee(daily_fee: DailyFee) -> Terms { Terms { ..usual_terms, daily_fee } }

fn says_changed(tab: BrowserTab) -> Bool {
  tab.screen().contains("That wasn't saved, because this has changed since you opened it.")
}

test "an offer that replaces one that was taken back isn't accepted at the first press" {
  is_swapped = each(true, false)
  play(() => {
    railway = open_railway()
    (manager, jenny) = (railway.manager, railway.jenny)
    tab = railway.ann.open_tab("{jenny.address()}")
    generous = propose(manager, jenny, at_fee(900))
    wait(1s)
    if is_swapped {
      manager.send(Server.proposals.drop(generous))
      wait(1s)
      _ = propose(manager, jenny, at_fee(90))
      wait(1s)
      tab.click("Accept")
      expect says_changed(tab) and tab.texts(css(".total dd")) == ["£2,000"]
    }

    tab.click("Accept")
    expect tab.texts(css(".total dd")) == if is_swapped { ["£450"] } else { ["£4,500"] }
  })
}

test "a challenge that replaces one that was withdrawn isn't upheld at the first press" {
  play(() => {
    railway = open_railway()
    (ann, clerk, jenny) = (railway.ann, railway.clerk, railway.jenny)
    book(clerk, jenny, ["02-07"])
    record(clerk, jenny, "02-07", :fault, "Tubes")
    first = challenge(ann, jenny, "02-07", :canceled)
    tab = clerk.open_tab("{jenny.address()}?day=2027-02-07")
    ann.send(Server.challenges.withdraw(first))
    _ = challenge(ann, jenny, "02-07", :worked)
    wait(1s)
    tab.click("Uphold and correct the entry")
    expect says_changed(tab) and statuses(ann, jenny) == [:fault]
    expect ann.send(Server.challenges.open_count()) == 1
    tab.click("Uphold and correct the entry")
    expect statuses(ann, jenny) == [:worked]
  })
}
