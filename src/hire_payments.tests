// The payments on a hire's page, and its balance on its owner's first screen.
import test_tabs { BrowserTab, css }
import server/scenarios { kill, start, wait }
import ../share/pay { Terms }
import ./helpers {
  Railway, balance, date_of, invited, paying, propose, refunding, spreadsheet, usual_terms, voiding,
  worked_railway,
}
import ./main { play }
import ./payments
import ./proposals

with scenarios, test_tabs

fn figures(tab: BrowserTab) -> Text {
  tab.texts(css(".payments dt, .payments dd:first-of-type")).join(" ")
}

fn listed(tab: BrowserTab) -> List<Text> {
  tab.texts(css(".payments td:nth-child(-n+4)")).chunks(4).map(row => row.join("|"))
}

// Jenny was paid £800, and then Ann accepted £100 a day.
fn paid_ahead_railway() -> Railway {
  railway = worked_railway()
  railway.manager.send(paying(railway.jenny, 800, "02-28", "BACS 0228"))
  cheaper = propose(railway.manager, railway.jenny, Terms { ..usual_terms, daily_fee: 100 })
  railway.ann.send(Server.proposals.accept(cheaper))
  railway
}

test "an owner reads what's payable, paid and owed, and who recorded each payment" {
  play(() => {
    railway = worked_railway()
    tab = railway.ann.open_tab("{railway.jenny.address()}")
    expect figures(tab) == "Payable £800 Paid £0 Owed £800"
    expect tab.is_visible("No payments have been recorded.")

    railway.manager.send(paying(railway.jenny, 500, "02-28", "BACS 0228"))
    tab.visit("/")
    expect tab.texts(css(".balance span")) == ["Owed £300", "£800 payable, £500 paid"]
    tab.click("Open the log of Jenny")
    expect figures(tab) == "Payable £800 Paid £500 Owed £300"

    invited("di", :manager).0.send(paying(railway.jenny, 300, "02-27"))
    tab.reload()
    expect figures(tab) == "Payable £800 Paid £800 Settled £0"
    expect listed(tab)
      == ["28 February 2027|Payment|£500|BACS 0228", "27 February 2027|Payment|£300|"]
    expect tab.texts(css(".payments td:nth-child(5)"))
      == ["Railway manager, 1 Mar 2027, 09:00", "di, 1 Mar 2027, 09:00"]
    tab.visit("/")
    expect tab.texts(css(".balance span")) == ["Settled", "£800 payable, £800 paid"]
  })
}

test "what's paid ahead is overpaid once the season closes" {
  play(() => {
    var railway = paid_ahead_railway()
    tab = railway.ann.open_tab("/")
    expect tab.texts(css(".balance .badge")) == ["Paid ahead £600"]
    tab.click("Open the log of Jenny")
    expect figures(tab) == "Payable £200 Paid £800 Paid ahead £600"

    railway.close_on(date_of("06-08"))
    later = railway.ann.open_tab("/", browser: "later")
    expect later.texts(css(".balance .badge")) == ["Overpaid £300"]
    later.click("Open the log of Jenny")
    expect figures(later) == "Payable £500 Paid £800 Overpaid £300"
  })
}

test "the spreadsheet ends with what isn't void, what's paid and the balance" {
  play(() => {
    railway = paid_ahead_railway()
    (manager, jenny) = (railway.manager, railway.jenny)
    manager.send(refunding(jenny, 99))
    manager.send(voiding(manager, jenny))
    manager.send(Server.payments.record(jenny, :refund, 100.50, date_of("03-01"), "=1+1"))
    expect spreadsheet(railway.ann.open_tab("{jenny.address()}"))[4..] == [
      "|Total so far|||500.00",
      "2027-03-01|Refund||'=1+1|-100.50",
      "2027-02-28|Payment||BACS 0228|800.00",
      "|Paid|||699.50",
      "|Paid ahead||£200 is payable|499.50",
    ]
  })
}

test "a manager records a payment, after each wrong amount and date is refused" {
  play(() => {
    railway = worked_railway()
    tab = railway.manager.open_tab("{railway.jenny.address()}")
    expect not tab.is_visible("Record a refund")
    tab.click("Record a payment")
    expect tab.value("Date") == "2027-03-01"
    tab.type("Reference, if any", "é".repeat(60))
    for (amount, date, message) in [
      ("800.01", "2027-02-28", "The most that can be paid is £800."),
      ("0", "2027-02-28", "Enter an amount above 0."),
      ("-5", "2027-02-28", "Enter an amount above 0."),
      ("1.005", "2027-02-28", "Enter a plain number such as 1.50, with at most 2 decimal places."),
      ("500", "2027-03-02", "The date can't be later than today."),
    ] {
      tab.type("Amount (£)", amount)
      tab.type("Date", date)
      tab.click("Record the payment")
      expect tab.texts(css(".field-error")) == [message]
    }

    tab.type("Date", "2027-02-28")
    tab.click("Record the payment")
    expect listed(tab) == ["28 February 2027|Payment|£500|{"é".repeat(60)}"]
    expect figures(tab) == "Payable £800 Paid £500 Owed £300" and tab.count(css("dialog")) == 0

    for client in [railway.clerk, railway.ann] {
      other = client.open_tab("{railway.jenny.address()}")
      expect listed(other) == listed(tab)
      expect other.count(css(".payments .actions")) == 0
        and tab.count(css(".payments .actions")) == 2
    }
  })
}

test "a payment is saved once, whatever the network does" {
  play(() => {
    railway = worked_railway()
    tab = railway.manager.open_tab("{railway.jenny.address()}")
    tab.click("Record a payment")
    tab.type("Amount (£)", "100")
    tab.set_network(each(:lost_request(1), :lost_reply(1), :repeat(5s)))
    tab.click("Record the payment")
    if each(false, true) {
      kill()
      start([])
    }

    wait(45s)
    expect balance(railway.ann, railway.jenny) == "£800 payable, £100 paid, Owed £700"
    expect tab.count(css("dialog")) == 0
  })
}

test "a refund and its payment are voided, and stay on the page but not in the spreadsheet" {
  play(() => {
    var railway = paid_ahead_railway()
    railway.close_on(date_of("06-08"))
    tab = railway.manager.open_tab("{railway.jenny.address()}")
    expect not tab.is_visible("Record a payment")
    tab.click("Record a refund")
    tab.type("Amount (£)", "300")
    tab.click("Record the refund")
    expect figures(tab) == "Payable £500 Paid £500 Settled £0"

    tab.click("Void the refund of £300 on 8 June 2027")
    for reason in [" ", "é".repeat(501)] {
      tab.type("Reason, for the owner", reason)
      tab.click("Void it")
      expect tab.texts(css(".field-error")) == ["Give a reason, in up to 500 characters."]
    }

    tab.type("Reason, for the owner", "It bounced")
    tab.click("Void it")
    tab.click("Void the payment of £800 on 28 February 2027")
    tab.type("Reason, for the owner", "Wrong engine")
    tab.click("Void it")
    expect tab.count(css(".payments td button")) == 0

    owner = railway.ann.open_tab("{railway.jenny.address()}")
    expect figures(owner) == "Payable £500 Paid £0 Owed £500"
    expect listed(owner) == [
      "8 June 2027|Refund Void It bounced Voided by Railway manager, 8 Jun 2027, 09:01|£300|",
      "28 February 2027|Payment Void Wrong engine Voided by Railway manager, 8 Jun 2027, 09:01|£800|BACS 0228",
    ]
    expect spreadsheet(owner)[4..]
      == ["|Final total|||500.00", "|Paid|||0.00", "|Owed||£500 is payable|500.00"]
  })
}
