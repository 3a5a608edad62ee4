// The data folders in old_data/, each of which a scene saved with an earlier build.
import test_tabs { css }
import server/scenarios { Checkpoint, last_as_reply, move_clock, wait }
import ../share/hire_id { HireId }
import ./engines
import ./helpers { day_address, open_day, search_table, signed_in }
import ./main { play_with_files }
import ./overview

with scenarios, test_tabs

// This is from the last build before there were payments. It has `busy_railway`, whose season
// closed on 8 June 2027 with a final total of £1,600 for Jenny.
const closed_before_payments = embed "old_data/closed_before_payments/"

// This is from the last build that didn't save an invitation's date, and its Spring is still open.
// Ann asked in vain for Jenny's fault on 7 February to be "Worked". Di has Daisy and no password,
// and was invited again on 1 June.
const open_before_reinvitations = embed "old_data/open_before_reinvitations/"

// This is from the last build whose notices had optional fields for their link. Its relay was down
// on 1 March, while Ann's Clara was hired and dropped, Jenny's 7 February became a fault, Spring's
// dates changed and a pay run paid for Jenny's 6 February.
const with_unsent_mail = embed "old_data/with_unsent_mail/"

// This is from the same build, which had a type each for an enabling and an invitation. Bo, who has
// Bess, was enabled on 3 June. Di has Daisy and no password, and was invited again on 5 June. In
// Summer, Ann has asked in vain for Jenny's booking on 20 June to be canceled.
const with_restarted_weeks = embed "old_data/with_restarted_weeks/"

// The scene is played on 9 June, unless `days_later` says otherwise.
fn play_on(saved_files: [(Str, [u8])], days_later: Int = 100, scene: fn()) {
  files = saved_files.map(((name, bytes)) => ("data/{name}", bytes))
  play_with_files(files.map(((name, bytes)) => (name[..], bytes[..])), () => {
    move_clock(24h * days_later)
    scene()
  })
}

test "a history from before there were moves reads as it did" {
  play_on(closed_before_payments, () => {
    tab = signed_in("ann").open_tab("/")
    tab.click("Open the log of Jenny")
    tab.click("Latest changes")
    lines = tab.texts(css("tbody td:nth-child(3)"))
    expect lines[..3] == List.filled(3, Text("Canceled by the railway"))
    expect lines[3..5] == ["Lost to an engine fault", "Worked"]
    expect lines[5..] == List.filled(5, Text("Booked"))
  })
}

test "a season that closed before there were payments is owed in full, and can be settled" {
  set_time_limit(2m)
  play_on(closed_before_payments, () => {
    tab = signed_in("admin").open_tab("/payments")
    expect tab.texts(css(".everyone dd")) == ["£1,600"]
    expect tab.is_visible("No payments have been recorded.")
    tab.click(css(".owner-balances a"))
    tab.click("Record a payment")
    tab.type("Amount (£)", "1600")
    tab.type("Date", "2026-12-31")
    tab.type("Reference, if any", "Cheque 104")
    tab.click("Record the payment")

    tab.visit("/payments")
    tab.resize(390, 800)
    expect tab.is_visible("Every hire is settled.")
    _ = search_table(tab, "Cheque 104")
    expect tab.texts(css("td:nth-child(-n+5)"))
      == ["31 December 2026", "7802 Jenny ann, Spring", "Payment", "£1,600", "Cheque 104"]
    expect not tab.overflows_horizontally(css("html, td"))
  })
}

test "a saved rejection stops only what it was for" {
  play_on(open_before_reinvitations, () => {
    tab = signed_in("ann").open_tab("/")
    tab.click("Open the log of Jenny")
    tab.click("Sun 7 Feb: Lost to an engine fault")
    tab.click("Challenge this entry")
    expect tab.texts(css("dialog fieldset label")) == ["Canceled by the railway"]
  })
}

test "an invitation from before they were saved doesn't count" {
  play_on(open_before_reinvitations, () => {
    expect signed_in("admin").open_tab("/seasons").texts(css(".checklist li"))[..2] == [
      "The earliest closing is 8 June 2027, seven whole days after its last day, 31 May 2027",
      "di has never chosen a password, so invite them again on or after 31 May 2027",
    ]
  })
}

test "a saved enabling, invitation and early rejection still count" {
  play_on(with_restarted_weeks, () => {
    expect signed_in("admin").open_tab("/seasons").texts(css(".checklist li"))[3..] == [
      "The earliest closing is 13 June 2027, seven whole days after di was invited again on 5 June 2027",
      "Every day is recorded",
      "No challenge is open",
    ]

    bos = signed_in("bo").open_tab("/")
    bos.click("Open the log of Bess")
    expect bos.is_visible("This season won't close before 11 June 2027.")

    ann = signed_in("ann")
    anns = open_day(ann, ann.send(Server.overview.season(none)).hires[0].id, "06-20")
    anns.click("Challenge this entry")
    expect anns.texts(css("dialog fieldset label")) == ["Lost to an engine fault"]
  })
}

test "mail that an earlier build couldn't send is sent once, with its link" {
  play_on(with_unsent_mail, days_later: 0, () => {
    wait(1h)
    manager = signed_in("admin")
    jenny = copy manager.send(Server.overview.season(none)).hires[0].id
    clara = HireId { ..jenny, engine_id: manager.send(Server.engines.list())[0].id }
    expected: List<(Text, Text)> = [
      ("Clara: the railway has dropped its hire for Spring.", "/"),
      ("Clara: the railway has made a hire for Spring.", "{clara.address()}"),
      ("Jenny: Sun 7 Feb is now logged as “Lost to an engine fault”.", day_address(jenny, "02-07")),
      ("Spring: the railway has changed the season's dates.", "/?season={jenny.season_id}"),
      ("The railway has recorded a pay run that includes you.", "/payments"),
    ]

    sent = Checkpoint {}.outgoing_calls("MAIL ann@example.com").map(it => last_as_reply([it]).body)
    expect sent.map(body => body.lines().join("|")).sorted() == expected.map(
      ((news, link)) => "{news}||To see the details, open https://app.example{link}"
    )
  })
}
