// The week that owners get to challenge the log, before a season can close.
import calls { Edit, Seen }
import tasks
import test_tabs { css }
import time { Date }
import server/scenarios { TestClient, anonymous, becomes_true, checkpoint, kill, move_clock, start }
import ../share/hire_id { HireId }
import ../share/pay { Terms }
import ./challenges
import ./closing
import ./engines
import ./helpers {
  Railway, book, challenge, date_of, engine_details, hire_engine, id_of, mailed_code, news_for,
  open_railway, record, refusal, removal, season_details, signed_in, usual_terms, work,
}
import ./hires
import ./log
import ./main { play }
import ./overview
import ./people
import ./reset
import ./seasons { SeasonDetails }

with scenarios

fn too_early(date: Str) -> Text {
  "Spring can't close before {date} 2027, since owners get a week to challenge the log."
}

fn why_not_close(railway: Railway) -> Text { refusal(railway.manager, railway.closing_as_seen()) }

// The season is refused on the day before this one, and closes on it.
fn expect_first_closing(edit railway: Railway, day: Int, month: Int) {
  name = "{day} {time.month_names[month - 1]}"
  railway.skip_to(Date { year: 2027, month, day: day - 1 })
  expect why_not_close(railway) == too_early(name)
  railway.skip_to(Date { year: 2027, month, day })
  railway.manager.send(railway.closing_as_seen())
}

fn set_disabled(railway: Railway, id: Str, is_disabled: Bool) {
  railway.clerk.send(Server.people.set_disabled(id, is_disabled))
}

test "a season closes once seven whole days have passed since its last" {
  play(() => {
    var railway = open_railway()
    railway.skip_to(date_of("05-31"))
    expect why_not_close(railway) == too_early("8 June")
    expect_first_closing(edit railway, day: 8, month: 6)
  })
}

test "an owner is heard before faults take her guarantee, and only an upheld challenge adds a week" {
  is_upheld = each(false, true)
  play(() => {
    var railway = open_railway()
    jenny = copy railway.jenny
    railway.manager.send(removal(railway.manager, jenny))
    terms = Terms { daily_fee: 600, minimum_days: 30, maximum_days: 40 }
    railway.manager.send(Server.hires.add(jenny.season_id, jenny.engine_id, terms))
    expect railway.summary().total == 18_000

    january = date_of("01-02").through(date_of("01-31"))
    railway.clerk.send(Server.log.book(jenny, january, ""))
    for date in january {
      record(railway.clerk, jenny, "01-{date.day.zero_pad(2)}", :fault, "Cold")
    }

    railway.edit_season("Spring", "01-02", "03-01")
    expect why_not_close(railway) == too_early("9 March")

    railway.skip_to(date_of("03-08"))
    id = challenge(railway.ann, jenny, "01-15", :canceled)
    railway.clerk.send(Server.challenges.answer(id, is_upheld, "We've looked."))
    expect_first_closing(edit railway, day: if is_upheld { 16 } else { 9 }, month: 3)
    expect railway.summary().total == if is_upheld { 600 } else { 0 }
  })
}

// Bo's Bess, who worked on 6 February.
fn worked_bess(railway: Railway) -> HireId {
  bess = railway.hire_bess()
  work(railway.clerk, bess, ["02-06"])
  bess
}

test "a change to just a note restarts the wait" {
  play(() => {
    var railway = open_railway()
    bess = worked_bess(railway)
    railway.skip_to(date_of("06-05"))
    record(railway.clerk, bess, "02-06", :worked, "Smith drove.")
    expect_first_closing(edit railway, day: 13, month: 6)
  })
}

test "a change to either date restarts the wait, and a new name neither restarts nor ends it" {
  (first, last) = each(("01-03", "05-31"), ("01-02", "04-30"))
  play(() => {
    var railway = open_railway()
    railway.skip_to(date_of("06-05"))
    railway.edit_season("Springtime", first, last)
    railway.skip_to(date_of("06-07"))
    railway.edit_season("Spring", first, last)
    expect_first_closing(edit railway, day: 13, month: 6)
  })
}

test "a disabled owner is still mailed, and has her week once she's enabled" {
  play(() => {
    var railway = open_railway()
    book(railway.clerk, railway.jenny, ["05-22"])
    railway.skip_to(date_of("05-20"))
    set_disabled(railway, railway.ann_id, true)
    railway.skip_to(date_of("05-25"))
    since = checkpoint()
    record(railway.clerk, railway.jenny, "05-22", :fault, "Tubes")
    expect news_for("ann", since)
      == ["Jenny: Sat 22 May is now logged as “Lost to an engine fault”."]

    railway.skip_to(date_of("06-10"))
    expect why_not_close(railway) == "Spring can't close while an owner is disabled. Enable ann."
    set_disabled(railway, railway.ann_id, false)
    expect_first_closing(edit railway, day: 18, month: 6)
  })
}

test "nothing is held up by someone who has no hire in the season, or who wasn't disabled" {
  is_enabled_again = each(false, true)
  play(() => {
    var railway = open_railway()
    summer = railway.manager.send(Server.seasons.add(season_details("Summer", "06-01", "08-31")))
    bess = hire_engine(railway.manager, summer, engine_details("Bess", railway.bo_id), usual_terms)
    railway.skip_to(date_of("06-05"))
    set_disabled(railway, railway.ann_id, false)
    set_disabled(railway, railway.bo_id, true)
    if is_enabled_again {
      set_disabled(railway, railway.bo_id, false)

      // He had no hire in Spring when he was enabled, and a new hire has nothing to challenge.
      railway.manager.send(Server.hires.add(railway.season_id, bess.engine_id, usual_terms))
    }

    expect_first_closing(edit railway, day: 8, month: 6)
  })
}

fn checklist_lines(railway: Railway) -> List<Text> {
  railway.clerk.open_tab("/seasons").texts(css(".checklist li"))
}

test "the checklist gives the earliest date and its reason, and names each disabled owner once"
    with test_tabs {
  set_time_limit(2m)
  play(() => {
    var railway = open_railway()
    bess = worked_bess(railway)
    _ = railway.hire_from_ann("Clara")
    expect checklist_lines(railway)[0]
      == "The earliest closing is 8 June 2027, seven whole days after its last day, 31 May 2027"

    railway.skip_to(date_of("06-05"))
    record(railway.clerk, bess, "02-06", :worked, "Smith drove.")
    expect checklist_lines(railway)[0]
      == "The earliest closing is 13 June 2027, seven whole days after the log of Bess changed on 5 June 2027"

    railway.skip_to(date_of("06-06"))
    railway.edit_season("Spring", "01-03", "05-31")
    expect checklist_lines(railway)[0]
      == "The earliest closing is 14 June 2027, seven whole days after its dates changed on 6 June 2027"

    railway.skip_to(date_of("06-14"))
    tab = railway.manager.open_tab("/seasons")
    expect tab.is_enabled("Close Spring")
    for id in [railway.ann_id, railway.bo_id] { set_disabled(railway, id, true) }
    expect becomes_true(15s, () => tab.is_visible("bo is disabled, and can't challenge"))
    expect tab.is_disabled("Close Spring")
      and tab.texts(css(".checklist li"))[1..] == [
        "ann is disabled, and can't challenge",
        "bo is disabled, and can't challenge",
        "Every day is recorded",
        "No challenge is open",
      ]

    set_disabled(railway, railway.ann_id, false)
    expect checklist_lines(railway)[..2] == [
      "The earliest closing is 22 June 2027, seven whole days after ann was enabled on 14 June 2027",
      "bo is disabled, and can't challenge",
    ]
  })
}

fn promise_to(owner: TestClient, hire: HireId) -> List<Text> {
  lines = owner.open_tab("{hire.address()}").texts(css(".masthead p"))
  lines.filter(line => line.contains("close before"))
}

test "a hire's page gives its own date, and nothing that happens to another owner changes it"
    with test_tabs {
  is_note = each(true, false)
  play(() => {
    var railway = open_railway()
    bess = worked_bess(railway)
    railway.skip_to(date_of("06-05"))
    anns_page = railway.ann.send(Server.overview.hire(railway.jenny))
    if is_note {
      record(railway.clerk, bess, "02-06", :worked, "Smith drove.")
    } else {
      for is_disabled in [true, false] { set_disabled(railway, railway.bo_id, is_disabled) }
    }

    expect promise_to(signed_in("bo"), bess) == ["This season won't close before 13 June 2027."]
    expect promise_to(railway.ann, railway.jenny) == ["This season won't close before 8 June 2027."]
    expect railway.ann.send(Server.overview.hire(railway.jenny)) == anns_page

    expect_first_closing(edit railway, day: 13, month: 6)
    expect promise_to(railway.ann, railway.jenny).is_empty()
  })
}

test "whoever is hired in another owner's place can't tell when they were enabled" {
  play(() => {
    var railway = open_railway()
    railway.skip_to(date_of("06-05"))
    bess = railway.hire_bess()
    for is_disabled in [true, false] { set_disabled(railway, railway.bo_id, is_disabled) }
    railway.manager.send(removal(railway.manager, bess))
    sale = Edit.of(engine_details("Bess", railway.bo_id), engine_details("Bess", railway.ann_id))
    _ = railway.manager.send(Server.engines.update(bess.engine_id, sale))
    railway.manager.send(Server.hires.add(bess.season_id, bess.engine_id, usual_terms))
    expect railway.ann.send(Server.overview.hire(bess)).wait?.cause == some(:last_day)
  })
}

test "the week is counted in London's days" {
  play(() => {
    var railway = open_railway()
    bess = worked_bess(railway)
    railway.skip_to(date_of("06-04"))
    move_clock(14h + 30m)  // It's half past midnight on 5 June, and still 4 June in UTC.
    record(railway.clerk, bess, "02-06", :worked, "Smith drove.")
    expect_first_closing(edit railway, day: 13, month: 6)
  })
}

test "a season that runs to the last date there is can be shown, and can't close" with test_tabs {
  play(() => {
    (manager, last_day) = (signed_in("admin"), Date { year: 9999, month: 12, day: 31 })
    _ = manager.send(Server.seasons.add(SeasonDetails {
      name: "Far",
      first_day: last_day,
      last_day,
    }))

    expect manager.open_tab("/seasons").has_text(css(".checklist"), "closing is the year 10000")
    closing = Server.closing.close(Seen.of(manager.send(Server.closing.checklists())[0].summary))
    expect refusal(manager, closing).starts_with("Far can't close before the year 10000")
  })
}

// ## An owner who has never chosen a password

// Five faults have taken Di's Daisy, who is returned after the railway, from £2,000 to £0. Di was
// invited on 1 March and again on 20 May, and it's now 8 June.
fn railway_without_di() -> (Railway, HireId) {
  var railway = open_railway()
  daisy = railway.hire_from_invitee("di", "Daisy")
  dates = ["02-06", "02-07", "02-13", "02-14", "02-20"]
  book(railway.clerk, daisy, dates)
  for date in dates { record(railway.clerk, daisy, date, :fault, "Tubes") }
  railway.skip_to(date_of("05-20"))
  railway.invite("di")
  railway.skip_to(date_of("06-08"))
  (railway, daisy)
}

fn invite_again(date: Str, name: Str = "di") -> Text {
  "{name} has never chosen a password, so invite them again on or after {date} 2027"
}

fn held_up_by_di(date: Str) -> Text {
  "Spring can't close while an owner can't sign in. {invite_again(date)}."
}

test "an owner with no password holds up the closing, until a week after she's invited again"
    with test_tabs {
  play(() => {
    var railway = railway_without_di().0
    expect why_not_close(railway) == held_up_by_di("31 May")
    tab = railway.manager.open_tab("/seasons")
    expect tab.is_visible(invite_again("31 May")) and tab.is_disabled("Close Spring")
    anns_page = railway.ann.send(Server.overview.hire(railway.jenny))

    tab.click(invite_again("31 May"))
    tab.click("Change di@example.com")
    tab.click("Invite again")
    kill()
    start([])
    expect checklist_lines(railway) == [
      "The earliest closing is 16 June 2027, seven whole days after di was invited again on 8 June 2027",
      "Every day is recorded",
      "No challenge is open",
    ]
    expect promise_to(railway.ann, railway.jenny) == ["This season won't close before 8 June 2027."]
    expect railway.ann.send(Server.overview.hire(railway.jenny)) == anns_page
    expect_first_closing(edit railway, day: 16, month: 6)
  })
}

test "a later correction needs another invitation, unless she has chosen a password" {
  has_chosen = each(true, false)
  play(() => {
    (opened, daisy) = railway_without_di()
    var railway = copy opened
    since = checkpoint()
    railway.invite("di")
    code = mailed_code("di", since)
    railway.skip_to(date_of("06-09"))
    if has_chosen {
      anonymous().send(Server.reset.set_password(code, "a-password"))
    }

    railway.skip_to(date_of("06-10"))
    record(railway.clerk, daisy, "02-06", :canceled)
    if not has_chosen {
      railway.skip_to(date_of("06-18"))
      expect why_not_close(railway) == held_up_by_di("10 June")
      railway.invite("di")
    }

    expect_first_closing(edit railway, day: if has_chosen { 18 } else { 26 }, month: 6)
  })
}

test "whatever else holds up a closing, the refusal says whom to invite" {
  play(() => {
    railway = railway_without_di().0
    set_disabled(railway, id_of(railway.clerk, "di"), true)
    advice = "{invite_again("31 May")}."
    expect why_not_close(railway)
      == "Spring can't close while an owner is disabled. Enable di. {advice}"
    book(railway.clerk, railway.jenny, ["02-06"])
    expect why_not_close(railway) == "Spring can't close with 1 day still to record. {advice}"
    _ = challenge(railway.ann, railway.jenny, "02-06", :worked)
    expect why_not_close(railway) == "Spring can't close with 1 challenge open. {advice}"
  })
}

test "a first invitation doesn't count, and a second restarts no week for a later hire" {
  is_invited_again = each(true, false)
  play(() => {
    var railway = open_railway()
    railway.skip_to(date_of("06-05"))
    railway.invite("di")
    if is_invited_again { railway.invite("di") }
    engine = engine_details("Daisy", id_of(railway.clerk, "di"))
    _ = hire_engine(railway.manager, railway.season_id, engine, usual_terms)
    if is_invited_again {
      expect_first_closing(edit railway, day: 8, month: 6)
    } else {
      expect why_not_close(railway) == held_up_by_di("31 May")
    }
  })
}

test "each owner with no password is named with their own date, until they're invited again"
    with test_tabs {
  play(() => {
    var railway = open_railway()
    _ = railway.hire_from_invitee("di", "Daisy")
    edith = railway.hire_from_invitee("ed", "Edith")
    work(railway.clerk, edith, ["02-06"])
    railway.skip_to(date_of("06-03"))
    record(railway.clerk, edith, "02-06", :canceled)

    railway.skip_to(date_of("06-12"))
    (di, ed) = (invite_again("31 May"), invite_again("3 June", name: "ed"))
    expect checklist_lines(railway)[1..]
      == [di, ed, "Every day is recorded", "No challenge is open"]
    expect why_not_close(railway) == "Spring can't close while an owner can't sign in. {di}. {ed}."
    railway.invite("di")
    expect why_not_close(railway) == "Spring can't close while an owner can't sign in. {ed}."

    railway.skip_to(date_of("06-14"))
    railway.invite("ed")
    expect_first_closing(edit railway, day: 22, month: 6)
    expect railway.summary().total == 6000
  })
}

// The closing dates and the invitations that the checklists ask for, with the latest season first.
fn dates_and_invitations(railway: Railway) -> List<Text> {
  checklist_lines(railway)
    .filter(line => line != "Every day is recorded" and line != "No challenge is open")
    .map(line => Text(line.cut(',').0.strip_prefix("The earliest closing is ") else line))
}

test "one invitation can count for one season, and be too early for the next" with test_tabs {
  play(() => {
    var railway = open_railway()
    daisy = railway.hire_from_invitee("di", "Daisy")
    summer = railway.manager.send(Server.seasons.add(season_details("Summer", "06-01", "06-05")))
    railway.manager.send(Server.hires.add(summer, daisy.engine_id, usual_terms))

    railway.skip_to(date_of("06-03"))
    railway.invite("di")
    expect dates_and_invitations(railway)
      == ["13 June 2027", invite_again("5 June"), "11 June 2027"]
    railway.skip_to(date_of("06-05"))
    railway.invite("di")
    expect dates_and_invitations(railway) == ["13 June 2027", "13 June 2027"]
  })
}

test "an open screen closes the season at the first press, once an owner has chosen a password"
    with test_tabs {
  play(() => {
    var railway = open_railway()
    railway.skip_to(date_of("06-08"))
    since = checkpoint()
    railway.invite("di")
    code = mailed_code("di", since)
    engine = engine_details("Daisy", id_of(railway.clerk, "di"))
    _ = hire_engine(railway.manager, railway.season_id, engine, usual_terms)
    tab = railway.manager.open_tab("/seasons")
    expect tab.is_disabled("Close Spring")
    anonymous().send(Server.reset.set_password(code, "a-password"))
    expect becomes_true(15s, () => tab.is_enabled("Close Spring"))
    tab.click("Close Spring")
    tab.click("Close it for good")
    expect tab.is_visible("Closed on 8 June 2027")
  })
}

test "if an invitation races the closing, the season closes only if that came first" {
  play(() => {
    var railway = railway_without_di().0
    railway.invite("di")
    railway.skip_to(date_of("06-16"))
    attempts = [
      railway.manager.new_call(railway.closing_as_seen()),
      railway.clerk.new_call(Server.people.invite("di", "di@example.com", :owner)),
    ]

    simulate(only: [], () => {
      replies = tasks.map_index(2, i => attempts[i].send().status())
      wait = railway.summary().wait
      expect replies == if wait is none { [200, 200] } else { [400, 200] }
      expect wait is none or wait?.since == date_of("06-16")
    })
  })
}
