// Paying several hires at once.
import tasks
import test_tabs { BrowserTab, css }
import server/scenarios { becomes_true, checkpoint, last_as_reply, wait }
import ../share/hire_id { HireId }
import ./helpers {
  Railway, balance, invited, news_for, pay_run, paying, refusal, three_hires, work,
}
import ./main { play }
import ./payments

with scenarios

fn payment_count(railway: Railway) -> Int {
  railway.clerk.send(Server.payments.books()).hires.sum(hire => hire.payments.size)
}

fn run_total(tab: BrowserTab) -> Text { tab.texts(css(".pay-run [role=status]")).join("") }

test "a run is refused if an amount has changed, and a fresh one pays all three" with test_tabs {
  // The change may reach the screen before the press, and the manager may pick some more after it.
  seen_when = each("never", "after picking", "while picking")
  play(() => {
    (railway, _, bess) = three_hires()
    tab = railway.manager.open_tab("/payments")
    for name in ["Jenny", "Bess"] { tab.click("Pay 7802 {name} for Spring") }
    expect run_total(tab) == "£2,600 for 2 hires"
    if seen_when != "while picking" {
      tab.click("Pay 7802 Clara for Spring")
      expect run_total(tab) == "£2,850.50 for 3 hires"
    }

    tab.type(css("input[type=date]"), "2027-02-28")
    tab.type("Reference, if any", "BACS 0228")
    since = checkpoint()
    if seen_when == "never" { tab.hide() }
    work(railway.clerk, bess, ["02-14"])
    if seen_when == "never" {
      tab.show()
    } else {
      expect becomes_true(15s, () => tab.is_visible("Owed £2,400"))
    }

    if seen_when == "while picking" { tab.click("Pay 7802 Clara for Spring") }
    tab.click("Record the pay run")
    expect tab.has_text(css(".pay-run"), "changed")
    expect payment_count(railway) == 0
    expect news_for("ann", since).is_empty() and news_for("bo", since).is_empty()

    expect run_total(tab) == "£3,450.50 for 3 hires"
    tab.click("Record the pay run")
    expect tab.is_visible("Every hire is settled.")
    expect tab.texts(css("td:nth-child(4)")).sorted() == ["£2,400", "£250.50", "£800"]
    expect tab.count(css("td", text: "BACS 0228")) == 3
    expect tab.count(css("td", text: "28 February 2027")) == 3
    for name in ["ann", "bo"] {
      expect news_for(name, since).size == 1
      expect last_as_reply(since.outgoing_calls("MAIL {name}")).body.lines() == [
        "The railway has recorded a pay run that includes you.",
        "",
        "To see the details, open https://app.example/payments",
      ]
    }
  })
}

test "only what's picked is paid, once, whatever the network does" with test_tabs {
  play(() => {
    (railway, clara, bess) = three_hires()
    railway.manager.send(paying(railway.jenny, 100))
    wait(30s)
    (tab, since) = (railway.manager.open_tab("/payments"), checkpoint())
    expect tab.is_disabled("Record the pay run")
    tab.click("Pick all that are owed")
    expect run_total(tab) == "£2,750.50 for 3 hires"
    tab.click("Pay 7802 Bess for Spring")
    expect run_total(tab) == "£950.50 for 2 hires"
    tab.set_network(each(:ok, :lost_request(1), :lost_reply(1), :repeat(5s)))
    tab.click("Record the pay run")
    wait(45s)
    expect balance(railway.ann, railway.jenny) == "£800 payable, £800 paid, Settled £0"
    expect balance(railway.ann, clara) == "£250.50 payable, £250.50 paid, Settled £0"
    expect balance(railway.bo, bess) == "£1,800 payable, £0 paid, Owed £1,800"
    expect news_for("ann", since).size == 1 and news_for("bo", since).is_empty()

    // A hire that's owed again isn't still picked.
    work(railway.clerk, clara, ["02-07"])
    expect becomes_true(15s, () => tab.is_visible("Owed £250.50"))
    expect tab.is_disabled("Record the pay run")
    for client in [railway.clerk, railway.bo] {
      expect client.open_tab("/payments").count(css(".pay-run, .owner-balances input")) == 0
    }
  })
}

test "a run that's refused for any reason records nothing, and mails nobody" {
  play(() => {
    (railway, clara, bess) = three_hires()
    (manager, jenny) = (railway.manager, railway.jenny)
    manager.send(paying(clara, 250.50))
    wait(30s)
    since = checkpoint()
    changed =
      "What's owed has changed since you saw it, so nothing was recorded. Check the new total."
    for (call, message) in [
      (pay_run([]), "Pick at least one hire."),
      (pay_run([(jenny, 800), (bess, 1799.99)]), changed),
      (pay_run([(jenny, 800), (bess, 1800.01)]), changed),
      (pay_run([(jenny, 900), (bess, 1700)]), changed),
      (pay_run([(jenny, 800), (clara, 250.50)]), changed),
      (pay_run([(jenny, 800), (clara, 0)]), "Only a hire that's owed something can be paid."),
      (pay_run([(jenny, 800), (jenny, 800)]), "The most that can be paid is £0."),
      (pay_run([(jenny, 800), (HireId { ..bess, engine_id: "x" }, 1)]), "There's no such hire."),
      (pay_run([(jenny, 800)], "03-02"), "The date can't be later than today."),
    ] {
      expect refusal(manager, call) == message
    }

    expect refusal(railway.clerk, pay_run([(jenny, 800)])) == "Only a manager can do that."
    expect railway.ann.post_call(pay_run([(jenny, 800)])).status() == 403
    expect payment_count(railway) == 1 and news_for("ann", since).is_empty()
  })
}

test "if two runs and a payment race for one hire, just one is saved, and all of it" {
  play(() => {
    (railway, clara, bess) = three_hires()
    (manager, other, jenny) = (railway.manager, invited("di", :manager).0, railway.jenny)
    attempts = [
      manager.new_call(pay_run([(clara, 250.50), (jenny, 800)])),
      other.new_call(pay_run([(bess, 1800), (jenny, 800)])),
      other.new_call(paying(jenny, 1)),
    ]

    simulate(only: [], () => {
      replies = tasks.map_index(3, i => attempts[i].send().status())
      expect replies.count(status => status == 200) == 1
      paid = manager.send(Server.payments.books()).hires.sum(hire => hire.balance.paid)
      expect paid == if replies[0] == 200 { 1050.50 } else if replies[1] == 200 { 2600 } else { 1 }
    })
  })
}
