// An offer or a challenge that takes another's place on a screen that's open.
import calls { Seen }
import test_tabs { BrowserTab, css }
import server/scenarios { wait }
import ../share/pay { DailyFee, Terms }
import ./challenges
import ./helpers {
  Railway, book, busy_railway, challenge, open_day, open_railway, propose, record, statuses,
  usual_terms,
}
import ./main { play }
import ./overview
import ./proposals

with scenarios, test_tabs

fn at_fee(daily_fee: DailyFee) -> Terms { Terms { ..usual_terms, daily_fee } }

// The page and the server each have their own words around these.
fn says_changed(tab: BrowserTab) -> Bool {
  tab.screen().contains("because this has changed since you")
}

test "an offer that replaces one that was taken back isn't accepted at the first press" {
  is_swapped = each(true, false)
  play(() => {
    railway = open_railway()
    (manager, jenny) = (railway.manager, railway.jenny)
    tab = railway.ann.open_tab("{jenny.address()}")
    generous = propose(manager, jenny, at_fee(900))
    wait(1s)
    if is_swapped {
      manager.send(Server.proposals.drop(generous))
      wait(1s)
      _ = propose(manager, jenny, at_fee(90))
      wait(1s)
      tab.click("Accept")
      expect tab.is_focused("Accept")
      expect says_changed(tab) and tab.texts(css(".total dd")) == ["£2,000"]
    }

    tab.click("Accept")
    expect tab.texts(css(".total dd")) == if is_swapped { ["£450"] } else { ["£4,500"] }
  })
}

test "a challenge that replaces one that was withdrawn isn't upheld at the first press" {
  play(() => {
    railway = open_railway()
    (ann, clerk, jenny) = (railway.ann, railway.clerk, railway.jenny)
    book(clerk, jenny, ["02-07"])
    record(clerk, jenny, "02-07", :fault, "Tubes")
    first = challenge(ann, jenny, "02-07", :canceled)
    tab = open_day(clerk, jenny, "02-07")
    ann.send(Server.challenges.withdraw(first))
    _ = challenge(ann, jenny, "02-07", :worked)
    wait(1s)
    tab.click("Uphold and correct the entry")
    expect says_changed(tab) and statuses(ann, jenny) == [:fault]
    expect ann.send(Server.challenges.open_count()) == 1
    tab.click("Uphold and correct the entry")
    expect statuses(ann, jenny) == [:worked]
  })
}

// Each button that decides, and the screen that it's pressed on.
table Press | label: Str                     | is_on_offer: Bool {
  accept    | "Accept"                       | true
  decline   | "Decline"                      | true
  take_back | "Take them back"               | true
  withdraw  | "Withdraw it"                  | false
  uphold    | "Uphold and correct the entry" | false
  on_roster | "Uphold and correct the entry" | false
  from_list | "Reject"                       | false
}

// What happens between the opening of the screen and the press.
table Story         | is_swap: Bool {
  left_alone        | false
  arrives           | false
  replaced_and_left | false
  replaced_at_once  | true
  replaced_later    | true
  replaced_and_back | true
  dialog_was_closed | true
  press_is_late     | true
}

// Makes the first or the second of two offers, or of two challenges to 7 February.
fn put(railway: Railway, press: Press, is_first: Bool) {
  if press.is_on_offer {
    _ = propose(railway.manager, railway.jenny, at_fee(if is_first { 900 } else { 90 }))
  } else {
    _ = challenge(railway.ann, railway.jenny, "02-07", if is_first { :canceled } else { :worked })
  }
}

fn take_away(railway: Railway) {
  page = railway.ann.send(Server.overview.hire(railway.jenny))
  if page.hire.proposal is some(offer) {
    railway.manager.send(Server.proposals.drop(Seen.of(offer)))
  }

  for open in page.challenges.filter(it => it.stage is :open) {
    railway.ann.send(Server.challenges.withdraw(open.id))
  }
}

fn swap(railway: Railway, press: Press, is_first: Bool = false, gap: Duration = 1s) {
  take_away(railway)
  wait(gap)
  put(railway, press, is_first)
  wait(gap)
}

fn is_undecided(railway: Railway) -> Bool {
  page = railway.ann.send(Server.overview.hire(railway.jenny))
  page.hire.proposal is not none or page.challenges.any(it => it.stage is :open)
}

fn open_screen(railway: Railway, press: Press) -> BrowserTab {
  match press {
    :accept | :decline | :withdraw => railway.ann.open_tab("{railway.jenny.address()}")
    :take_back | :uphold => railway.manager.open_tab("{railway.jenny.address()}")
    :on_roster => railway.clerk.open_tab("/roster?month=2027-02")
    :from_list => railway.clerk.open_tab("/challenges")
  }
}

// Opens 7 February, unless it's open already.
fn click_the_day(tab: BrowserTab, press: Press) {
  if tab.count(css(".day-dialog")) > 0 { return }
  tab.click(match press {
    :on_roster => css("button[aria-label^='Jenny on Sun 7 Feb']")
    :from_list => css(".waiting button")
    else => css("button[aria-label^='Sun 7 Feb']")
  })
}

test "a press is refused just when it's the first on something that has replaced another" {
  set_time_limit(5m)
  (press, story) = (each(Press.all), each(Story.all))
  play(() => {
    railway = busy_railway()
    if story is not :arrives { put(railway, press, true) }
    tab = open_screen(railway, press)
    if story is :arrives { swap(railway, press) }
    if not press.is_on_offer or story is :dialog_was_closed { click_the_day(tab, press) }
    match story {
      :left_alone | :arrives | :press_is_late => {}
      :replaced_at_once => swap(railway, press, gap: 0s)
      :replaced_later => swap(railway, press, gap: 1h)
      :replaced_and_back => for is_first in [false, true] { swap(railway, press, is_first) }
      :dialog_was_closed => {
        tab.click("Close")
        swap(railway, press)
      }
      :replaced_and_left => {
        swap(railway, press)
        if not press.is_on_offer { tab.click("Close") }
        tab.click("Payments")
        tab.back()
      }
    }

    wait(1s)
    if not press.is_on_offer { click_the_day(tab, press) }
    if press is :from_list { tab.type("Your answer to the owner", "No.") }
    if story.is_swap {
      if story is :press_is_late { tab.set_network(:late_request(5s)) }
      tab.click(press.label)
      if story is :press_is_late { swap(railway, press) }
      wait(10s)
      expect says_changed(tab) and is_undecided(railway)
      if press is :from_list { tab.type("Your answer to the owner", "No.") }
    }

    tab.click(press.label)
    expect not is_undecided(railway)
  })
}

test "the list's card counts as having shown a challenge" {
  play(() => {
    railway = busy_railway()
    put(railway, :from_list, true)
    tab = open_screen(railway, :from_list)
    swap(railway, :from_list)
    click_the_day(tab, :from_list)
    tab.click("Uphold and correct the entry")
    expect says_changed(tab) and is_undecided(railway)
  })
}

test "deciding on one day's challenge doesn't count as having read another day's new one" {
  play(() => {
    railway = open_railway()
    (ann, clerk, jenny) = (railway.ann, railway.clerk, railway.jenny)
    book(clerk, jenny, ["02-07", "02-13"])
    record(clerk, jenny, "02-07", :fault, "Tubes")
    record(clerk, jenny, "02-13", :canceled)
    first = challenge(ann, jenny, "02-07", :canceled)
    _ = challenge(ann, jenny, "02-13", :worked)
    tab = clerk.open_tab("/challenges")
    ann.send(Server.challenges.withdraw(first))
    _ = challenge(ann, jenny, "02-07", :worked)
    wait(1s)

    tab.click("Answer Jenny on Sat 13 Feb")
    tab.click("Uphold and correct the entry")
    expect statuses(ann, jenny) == [:fault, :worked]
    tab.click("Close")
    tab.click("Answer Jenny on Sun 7 Feb")
    tab.click("Uphold and correct the entry")
    expect says_changed(tab) and statuses(ann, jenny) == [:fault, :worked]
    tab.click("Uphold and correct the entry")
    expect statuses(ann, jenny) == [:worked, :worked]
  })
}

test "a double click is one press" {
  press = each(Press.accept, Press.withdraw, Press.uphold)
  play(() => {
    railway = busy_railway()
    put(railway, press, true)
    tab = open_screen(railway, press)
    if not press.is_on_offer { click_the_day(tab, press) }
    swap(railway, press, gap: 3s)
    tab.double_click(press.label)
    expect says_changed(tab) and is_undecided(railway)
  })
}

test "doing something else doesn't count as having read a new offer" {
  what = each("saves during the swap", "decides much later")
  play(() => {
    railway = busy_railway()
    put(railway, :accept, true)
    tab = open_screen(railway, :accept)
    if what != "saves during the swap" { swap(railway, :accept, gap: 11m) }
    click_the_day(tab, :accept)
    tab.click("Challenge this entry")
    tab.type("What happened?", "She ran.")
    tab.set_network(:late_request(5s))
    tab.click("Send the challenge")
    if what == "saves during the swap" { swap(railway, :accept) }
    wait(10s)
    tab.click("Withdraw it")
    tab.click("Close")
    tab.click("Accept")
    expect says_changed(tab) and is_undecided(railway)
    wait(1s)
    tab.click("Accept")
    expect not is_undecided(railway)
  })
}

test "nobody is stopped by a replacement that they made on that screen" {
  press = each(Press.take_back, Press.withdraw)
  play(() => {
    railway = busy_railway()
    put(railway, press, true)
    tab = open_screen(railway, press)
    if press.is_on_offer {
      tab.click("More")
      tab.click("Propose new terms")
      tab.type("Daily fee (£)", "90")
      tab.click("Propose them")
    } else {
      click_the_day(tab, press)
      tab.click("Withdraw it")
      tab.click("Challenge this entry")
      tab.type("What happened?", "She ran.")
      tab.click("Send the challenge")
    }

    wait(1s)
    tab.click(press.label)
    expect not is_undecided(railway)
  })
}
