// Challenges, through the page.
import test_tabs { css }
import server/scenarios { becomes_true }
import ../share/pay { Status }
import ./challenges
import ./helpers {
  Railway, book, busy_railway, challenge, date_of, day_address, open_day, open_railway, record,
  refusal, seen_day,
}
import ./main { play }

with scenarios

test "an owner challenges a fault, the clerk upholds it, and the pay goes up" with test_tabs {
  play(() => {
    railway = busy_railway()
    owner = railway.ann.open_tab("{railway.jenny.address()}")
    owner.click("Sun 7 Feb: Lost to an engine fault")
    owner.click("Challenge this entry")
    expect owner.texts(css("dialog fieldset label")) == ["Worked", "Canceled by the railway"]
    owner.click(css("input[value=canceled]"))
    owner.type("What happened?", "There was no crew.")
    expect owner.texts(css(".effect"))
      == ["The guarantee would go from 4 to 5 days. The total due would go from £1,600 to £2,000."]
    owner.click("Send the challenge")
    expect owner.is_visible("Withdraw it") and not owner.is_visible("Reject")

    clerk = railway.clerk.open_tab("/roster?month=2027-02")
    clerk.click("Jenny on Sun 7 Feb: Lost to an engine fault, challenged")
    expect clerk.is_visible("There was no crew.") and not clerk.is_visible("Record it")
    clerk.type("Your answer to the owner", "Quite right.")
    clerk.click("Uphold and correct the entry")

    expect becomes_true(15s, () => owner.count(css(".timeline li")) == 5)
    expect owner.texts(css(".timeline p"))[2..] == [
      "Challenged, asking for “Canceled by the railway”: There was no crew.",
      "Challenge upheld",
      "Canceled by the railway: Quite right.",
    ]
    owner.click("Close")
    expect owner.texts(css(".total dd")) == ["£2,000"]
  })
}

test "a rejected challenge shows its reason, and can't be raised again" with test_tabs {
  play(() => {
    railway = busy_railway()
    _ = challenge(railway.ann, railway.jenny, "02-07", :worked)
    address = day_address(railway.jenny, "02-07")
    clerk = railway.clerk.open_tab(address)
    clerk.click("Reject")
    expect clerk.is_visible("Tell the owner why the entry stands.")
    clerk.type("Your answer to the owner", "She never left the shed.")
    clerk.click("Reject")

    owner = railway.ann.open_tab(address)
    expect owner.is_visible("Challenge rejected: She never left the shed.")
    owner.click("Challenge this entry")
    expect owner.texts(css("dialog fieldset label")) == ["Canceled by the railway"]
  })
}

test "an answer that arrives after a withdrawal is refused, and says so" with test_tabs {
  play(() => {
    railway = busy_railway()
    _ = challenge(railway.ann, railway.jenny, "02-07", :worked)
    address = day_address(railway.jenny, "02-07")
    (clerk, owner) = (railway.clerk.open_tab(address), railway.ann.open_tab(address))
    clerk.set_network(:late_request(2s))
    clerk.click("Uphold and correct the entry")
    owner.click("Withdraw it")
    expect becomes_true(10s, () => clerk.is_visible("That challenge has already been withdrawn."))
    expect owner.is_visible("Challenge this entry")
  })
}

test "staff see every challenge, and an owner only their own" with test_tabs {
  play(() => {
    railway = busy_railway()
    bess = railway.hire_bess()
    book(railway.clerk, bess, ["02-20"])
    _ = challenge(railway.ann, railway.jenny, "02-07", :canceled)
    _ = challenge(railway.bo, bess, "02-20", :worked)
    railway.ann.send(
      Server.challenges.withdraw(challenge(railway.ann, railway.jenny, "02-13", :worked))
    )

    owner = railway.bo.open_tab("/challenges")
    expect owner.texts(css("h2")) == ["7802 Bess, Sat 20 Feb"]
      and owner.texts(css("nav .badge")) == ["1"]
    expect owner.texts(css(".versions dd")) == ["Booked", "Worked"]

    clerk = railway.clerk.open_tab("/challenges")
    expect clerk.texts(css(".waiting h2")) == ["7802 Jenny, Sun 7 Feb", "7802 Bess, Sat 20 Feb"]
    expect clerk.texts(css("nav .badge")) == ["2"]
    clerk.click("Answer Bess on Sat 20 Feb")
    clerk.type("Your answer to the owner", "Sorry.")
    clerk.click("Uphold and correct the entry")
    clerk.click("Close")
    expect clerk.texts(css("nav .badge")) == ["1"]
    expect clerk.texts(css("tbody td")).chunks(5).map(row => row.join("|"))
      == ["13 February 2027|Jenny|Worked|Withdrawn|", "20 February 2027|Bess|Worked|Upheld|Sorry."]
  })
}

test "a rejection leaves an owner free to ask for something else, until nothing is left"
    with test_tabs {
  is_upheld = each(true, false)
  play(() => {
    var railway = open_railway()
    (ann, clerk, jenny) = (copy railway.ann, copy railway.clerk, copy railway.jenny)
    book(clerk, jenny, ["02-07"])
    record(clerk, jenny, "02-07", :fault, "Tubes")
    first = challenge(ann, jenny, "02-07", :worked)
    clerk.send(
      Server.challenges.answer(first, false, "We called it off before the fault was found")
    )
    answered = "The railway has already answered a challenge to this entry."
    expect refusal(ann, Server.challenges.raise(seen_day(ann, jenny, "02-07"), :worked, "Again"))
      == answered

    tab = open_day(ann, jenny, "02-07")
    tab.click("Challenge this entry")
    expect tab.texts(css("dialog fieldset label")) == ["Canceled by the railway"]
    tab.type("What happened?", "Then you canceled it.")
    tab.click("Send the challenge")
    second = copy clerk.send(Server.challenges.list())[1].challenge.id
    clerk.send(Server.challenges.answer(second, is_upheld, "We've looked."))
    tab.reload()
    expect tab.texts(css(".total dd")) == if is_upheld { ["£2,000"] } else { ["£1,600"] }
    if is_upheld { return }

    expect tab.is_visible("The railway has answered a challenge to this entry, so it stands.")
    expect not tab.is_visible("Challenge this entry")
    for claimed in [Status.worked, :canceled] {
      expect refusal(ann, Server.challenges.raise(seen_day(ann, jenny, "02-07"), claimed, "Again"))
        == answered
    }

    railway.close_on(date_of("06-08"))
    expect railway.summary().total == 1600
  })
}

fn choices_offered(railway: Railway, date: Str) -> List<Text> {
  tab = open_day(railway.ann, railway.jenny, date)
  tab.click("Challenge this entry")
  tab.texts(css("dialog fieldset label"))
}

fn ask_in_vain(railway: Railway, date: Str, claimed: Status) {
  id = challenge(railway.ann, railway.jenny, date, claimed)
  railway.clerk.send(Server.challenges.answer(id, false, "No."))
}

test "all of a day's early rejections lapse when it comes, and a later one doesn't bring them back"
    with test_tabs {
  play(() => {
    var railway = open_railway()
    book(railway.clerk, railway.jenny, ["03-06"])
    for claimed in [Status.fault, :canceled] { ask_in_vain(railway, "03-06", claimed) }
    expect open_day(railway.ann, railway.jenny, "03-06").is_visible(
      "The railway has answered a challenge to this entry, so it stands until the day comes."
    )

    railway.skip_to(date_of("03-06"))
    expect choices_offered(railway, "03-06")
      == ["Worked", "Canceled by the railway", "Lost to an engine fault"]
    ask_in_vain(railway, "03-06", :worked)
    expect choices_offered(railway, "03-06")
      == ["Canceled by the railway", "Lost to an engine fault"]
  })
}
