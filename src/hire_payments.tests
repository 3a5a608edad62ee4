// The payments on a hire's page, and its balance on its owner's first screen.
import csv
import test_tabs { BrowserTab, css }
import server/scenarios { becomes_true, wait }
import ../share/pay { Terms }
import ./helpers {
  Railway, date_of, paying, propose, record, refunding, usual_terms, voiding, worked_railway,
}
import ./main { play }
import ./people { invited }
import ./payments
import ./proposals

with scenarios, test_tabs

fn figures(tab: BrowserTab) -> Text {
  tab.texts(css(".payments dt, .payments dd:first-of-type")).join(" ")
}

fn listed(tab: BrowserTab) -> List<Text> {
  tab.texts(css(".payments td:nth-child(-n+4)")).chunks(4).map(row => row.join("|"))
}

fn spreadsheet(tab: BrowserTab) -> List<Text> {
  tab.click("More")
  tab.click("Download as a spreadsheet")
  file = tab.downloads().last() else panic("nothing was downloaded")
  csv.rows(file.text(), ',').map(row => row.join("|"))
}

// Jenny was paid £800, and then Ann accepted £100 a day.
fn paid_ahead_railway() -> Railway {
  railway = worked_railway()
  railway.manager.send(paying(railway.jenny, 800, "02-28", "BACS 0228"))
  cheaper = propose(railway.manager, railway.jenny, Terms { ..usual_terms, daily_fee: 100 })
  railway.ann.send(Server.proposals.accept(cheaper))
  railway
}

test "an owner reads what's payable, paid and owed, and who recorded each payment" {
  play(() => {
    railway = worked_railway()
    tab = railway.ann.open_tab("{railway.jenny.address()}")
    expect figures(tab) == "Payable £800 Paid £0 Owed £800"
    expect tab.is_visible("No payments have been recorded.")

    railway.manager.send(paying(railway.jenny, 500, "02-28", "BACS 0228"))
    tab.visit("/")
    expect tab.texts(css(".balance span")) == ["Owed £300", "£800 payable, £500 paid"]
    tab.click("Open the log of Jenny")
    expect figures(tab) == "Payable £800 Paid £500 Owed £300"

    invited("di", :manager).0.send(paying(railway.jenny, 300, "02-27"))
    tab.reload()
    expect figures(tab) == "Payable £800 Paid £800 Settled £0"
    expect listed(tab)
      == ["28 February 2027|Payment|£500|BACS 0228", "27 February 2027|Payment|£300|"]
    expect tab.texts(css(".payments td:nth-child(5)"))
      == ["Railway manager, 1 Mar 2027, 09:00", "di, 1 Mar 2027, 09:00"]
    tab.visit("/")
    expect tab.texts(css(".balance span")) == ["Settled", "£800 payable, £800 paid"]
  })
}

test "what's paid ahead is overpaid once the season closes" {
  play(() => {
    var railway = paid_ahead_railway()
    tab = railway.ann.open_tab("/")
    expect tab.texts(css(".balance .badge")) == ["Paid ahead £600"]
    tab.click("Open the log of Jenny")
    expect figures(tab) == "Payable £200 Paid £800 Paid ahead £600"

    railway.close_on("06-08")
    later = railway.ann.open_tab("/", browser: "later")
    expect later.texts(css(".balance .badge")) == ["Overpaid £300"]
    later.click("Open the log of Jenny")
    expect figures(later) == "Payable £500 Paid £800 Overpaid £300"
  })
}

test "the spreadsheet ends with what isn't void, what's paid and the balance" {
  play(() => {
    railway = paid_ahead_railway()
    (manager, jenny) = (railway.manager, railway.jenny)
    manager.send(refunding(jenny, 99))
    manager.send(voiding(manager, jenny))
    manager.send(Server.payments.record(jenny, :refund, 100.50, date_of("03-01"), "=1+1"))
    expect spreadsheet(railway.ann.open_tab("{jenny.address()}"))[4..] == [
      "|Total so far|||500.00",
      "2027-03-01|Refund||'=1+1|-100.50",
      "2027-02-28|Payment||BACS 0228|800.00",
      "|Paid|||699.50",
      "|Paid ahead||£200 is payable|499.50",
    ]
  })
}
