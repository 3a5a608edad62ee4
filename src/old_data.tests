// The data folders in old_data/, each of which a scene saved with an earlier build.
import test_tabs { css }
import server/scenarios { move_clock }
import ./helpers { search_table, signed_in }
import ./main { play_with_files }

with scenarios, test_tabs

// This is from the last build before there were payments. It has `busy_railway`, whose season
// closed on 8 June 2027 with a final total of £1,600 for Jenny.
const closed_before_payments = embed "old_data/closed_before_payments/"

// This is from the last build that didn't save an invitation's date, and its Spring is still open.
// Ann asked in vain for Jenny's fault on 7 February to be "Worked". Di has Daisy and no password,
// and was invited again on 1 June.
const open_before_reinvitations = embed "old_data/open_before_reinvitations/"

fn play_on(saved_files: [(Str, [u8])], scene: fn()) {
  files = saved_files.map(((name, bytes)) => ("data/{name}", bytes))
  play_with_files(files.map(((name, bytes)) => (name[..], bytes[..])), () => {
    move_clock(24h * 100)
    scene()
  })
}

test "a history from before there were moves reads as it did" {
  play_on(closed_before_payments, () => {
    tab = signed_in("ann").open_tab("/")
    tab.click("Open the log of Jenny")
    tab.click("Latest changes")
    lines = tab.texts(css("tbody td:nth-child(3)"))
    expect lines[..3] == List.filled(3, Text("Canceled by the railway"))
    expect lines[3..5] == ["Lost to an engine fault", "Worked"]
    expect lines[5..] == List.filled(5, Text("Booked"))
  })
}

test "a season that closed before there were payments is owed in full, and can be settled" {
  set_time_limit(2m)
  play_on(closed_before_payments, () => {
    tab = signed_in("admin").open_tab("/payments")
    expect tab.texts(css(".everyone dd")) == ["£1,600"]
    expect tab.is_visible("No payments have been recorded.")
    tab.click(css(".owner-balances a"))
    tab.click("Record a payment")
    tab.type("Amount (£)", "1600")
    tab.type("Date", "2026-12-31")
    tab.type("Reference, if any", "Cheque 104")
    tab.click("Record the payment")

    tab.visit("/payments")
    tab.resize(390, 800)
    expect tab.is_visible("Every hire is settled.")
    _ = search_table(tab, "Cheque 104")
    expect tab.texts(css("td:nth-child(-n+5)"))
      == ["31 December 2026", "7802 Jenny ann, Spring", "Payment", "£1,600", "Cheque 104"]
    expect not tab.overflows_horizontally(css("html, td"))
  })
}

test "a saved rejection stops only what it was for" {
  play_on(open_before_reinvitations, () => {
    tab = signed_in("ann").open_tab("/")
    tab.click("Open the log of Jenny")
    tab.click("Sun 7 Feb: Lost to an engine fault")
    tab.click("Challenge this entry")
    expect tab.texts(css("dialog fieldset label")) == ["Canceled by the railway"]
  })
}

test "an invitation from before they were saved doesn't count" {
  play_on(open_before_reinvitations, () => {
    expect signed_in("admin").open_tab("/seasons").texts(css(".checklist li"))[..2] == [
      "The earliest closing is 8 June 2027, seven whole days after its last day, 31 May 2027",
      "di has never chosen a password, so invite them again on or after 31 May 2027",
    ]
  })
}
