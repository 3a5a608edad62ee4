import test_tabs { css }
import server/scenarios
import ./helpers { book, busy_railway, open_railway, propose, refusal, usual_terms }
import ./main { play }
import ./overview

with scenarios

test "new terms count only once the owner accepts, and the old ones stay on show" with test_tabs {
  play(() => {
    railway = busy_railway()
    manager = railway.manager.open_tab("{railway.jenny.address()}")
    manager.click("More")
    manager.click("Propose new terms")
    manager.click("Propose them")
    expect manager.is_visible("Those are the terms already.")
    manager.type("Daily fee (£)", "450")
    manager.type("Minimum days", "3")
    manager.click("Propose them")
    expect manager.is_visible("Take them back") and not manager.is_visible("Accept")

    owner = railway.ann.open_tab("/")
    expect owner.texts(css(".total dd")) == ["£1,600"]
    owner.click("Read them")
    expect owner.texts(css(".proposal p")) == [
      "£450 a day, for 3 to 8 days, in place of £400 a day, for 5 to 8 days.",
      "They'd apply to the whole season. The total due would go from £1,600 to £900.",
    ]
    owner.click("Accept")
    expect owner.texts(css(".total dd")) == ["£900"] and not owner.is_visible("Accept")
    expect owner.is_visible("Until 1 March 2027, the terms were £400 a day, for 5 to 8 days.")
  })
}

test "an owner can't be made to accept terms that they haven't seen" {
  play(() => {
    railway = open_railway()
    (manager, ann, jenny) = (railway.manager, railway.ann, railway.jenny)
    generous = propose(manager, jenny, Terms { ..usual_terms, daily_fee: 500 })
    mean = propose(manager, jenny, Terms { ..usual_terms, daily_fee: 50 })
    expect ann.send(Server.proposals.accept(generous)) fails e and e.code == "changed_elsewhere"
    expect refusal(manager, Server.proposals.accept(mean)) == "Only the engine's owner can do that."
    expect railway.clerk.send(Server.proposals.drop(mean)) fails e and e.kind is :forbidden

    (if each(true, false) { ann } else { manager }).send(Server.proposals.drop(mean))
    expect refusal(ann, Server.proposals.accept(mean)) == "Those terms are no longer on offer."
    expect ann.send(Server.overview.hire(jenny)).hire.terms == usual_terms
  })
}

test "a lower maximum can't be accepted once more days than that are booked" {
  play(() => {
    railway = open_railway()
    lower = propose(railway.manager, railway.jenny, Terms {
      daily_fee: 400,
      minimum_days: 1,
      maximum_days: 2,
    })

    book(railway.clerk, railway.jenny, ["03-06", "03-07", "03-08"])
    expect refusal(railway.ann, Server.proposals.accept(lower))
      == "The log has 3 days booked or worked, so the maximum can't be 2."
  })
}
