// All the helpers that the scenes share. A scene starts on Monday 1 March 2027, inside `play`,
// which is in main.tests.
//
// `Server.FILE.NAME(…)` makes the call that the page would. A client's `send` sends it and returns
// the result, or fails as it would on the page. `post_call` returns the whole reply.
import calls { Edit, Seen }
import csv
import random
import test_tabs { BrowserTab, css }
import time { Date }
import server/scenarios {
  Checkpoint, Reply, TestClient, anonymous, as_user, becomes_true, checkpoint, last_as_reply,
  move_clock, wait,
}
import ../share/hire_id { HireId }
import ../share/joining { anyone_may_join }
import ../share/pay { Amount, Pounds, Status, Terms }
import ../share/wording
import ./account
import ./challenges { ChallengeId }
import ./closing
import ./engines { EngineDetails }
import ./hires
import ./log
import ./overview
import ./payments { Owing }
import ./people
import ./proposals { Proposal }
import ./reset
import ./roles { Role }
import ./seasons { SeasonDetails }
import ./shown_log { Day }

// A date in 2027, from its month and day, as in "03-01".
pub fn date_of(month_and_day: Str) -> Date {
  Date.parse("2027-{month_and_day}") else panic("that isn't a date")
}

pub fn pick<T: Copy>(choices: [T], edit rng: random.Rng) -> T { choices[rng.below(choices.size)] }

// Returns what a client is told when the server refuses their call.
pub fn refusal<T: Owned>(client: TestClient, call: calls.ExportCall<T>) -> Text {
  _ = client.send(call) catch error { return error.message }
  "The call wasn't refused."
}

// ## People

// The settings in `play` add an admin, who is `signed_in("admin")`.
pub fn signed_in(name: Str) -> TestClient {
  signing_in = Server.account.sign_in("{name}@example.com", "a-password")
  as_user(name).with_login(anonymous().post_call(signing_in))
}

// Returns someone whom the admin has invited, and their account's id.
pub fn invited(name: Str, role: Role = :owner) -> (TestClient, Text) {
  (admin, since) = (signed_in("admin"), checkpoint())
  admin.send(Server.people.invite(name, "{name}@example.com", role))
  anonymous().send(Server.reset.set_password(mailed_code(name, since), "a-password"))
  (signed_in(name), id_of(admin, name))
}

// The clerk invites an owner, for the first time or again.
pub fn Railway.invite(self, name: Str) {
  @clerk.send(Server.people.invite(name, "{name}@example.com", :owner))
}

pub fn id_of(staff: TestClient, name: Str) -> Text {
  everyone = staff.send(Server.people.list())
  copy (everyone.first_where(it => it.email == "{name}@example.com") else panic("not listed")).id
}

pub fn joined(name: Str) -> TestClient {
  if not anyone_may_join { return invited(name).0 }
  since = checkpoint()
  _ = post_join(name, none)
  as_user(name).with_login(post_join(name, mailed_code(name, since)))
}

pub fn post_join(name: Str, code: Text?) -> Reply {
  anonymous().post_call(Server.account.join(name, "{name}@example.com", "a-password", code))
}

pub fn join_by_form(tab: BrowserTab, name: Str) {
  if not anyone_may_join {
    _ = invited(name)
    return sign_in_by_form(tab, name, "a-password")
  }

  tab.click("Create an account")
  tab.type("Email", "{name}@example.com")
  tab.type("Name", name)
  tab.type("Password", "a-password")
  since = checkpoint()
  tab.click("Join")
  tab.type("Code", mailed_code(name, since))
  tab.click("Join")
}

pub fn sign_in_by_form(tab: BrowserTab, name: Str, password: Str) {
  tab.type("Email", "{name}@example.com")
  tab.type("Password", password)
  tab.click("Sign in")
}

// ## Railways to start from

// The season Spring runs from 2 January to 31 May, and Ann's engine Jenny is hired for it, at £400
// a day for 5 to 8 days. Bo has no engine yet.
pub data Railway {
  manager: TestClient,
  clerk: TestClient,
  ann: TestClient,
  bo: TestClient,
  ann_id: Text,
  bo_id: Text,
  season_id: Text,
  jenny: HireId,
}

pub const usual_terms = Terms { daily_fee: 400, minimum_days: 5, maximum_days: 8 }

pub fn open_railway() -> Railway {
  manager = signed_in("admin")
  ((clerk, _), (ann, ann_id), (bo, bo_id)) = (invited("cy", :clerk), invited("ann"), invited("bo"))
  season_id = manager.send(Server.seasons.add(season_details("Spring", "01-02", "05-31")))
  jenny = hire_engine(manager, season_id, engine_details("Jenny", ann_id), usual_terms)
  Railway { manager, clerk, ann, bo, ann_id, bo_id, season_id, jenny }
}

// Jenny has worked one day, lost one to a fault and two to cancellations, and has one to come. So
// her guarantee is 4 days, of which 2 are neither worked nor booked.
pub fn busy_railway() -> Railway {
  railway = open_railway()
  (clerk, jenny) = (railway.clerk, railway.jenny)
  book(clerk, jenny, ["02-06", "02-07", "02-13", "02-14", "03-06"], duty: "Green timetable")
  record(clerk, jenny, "02-06", :worked)
  record(clerk, jenny, "02-07", :fault, "Leaking tubes")
  record(clerk, jenny, "02-13", :canceled, "Snow")
  record(clerk, jenny, "02-14", :canceled, "Snow")
  railway
}

// Jenny has worked two days, so £2,000 is due, and £800 is payable and owed.
pub fn worked_railway() -> Railway {
  railway = open_railway()
  work(railway.clerk, railway.jenny, ["02-06", "02-07"])
  wait(30s)  // so that the mail about her hire has gone
  railway
}

// Ann's Clara is also owed £250.50 for one day, and Bo's Bess £1,800 for three. They come in that
// order, after the railway.
pub fn three_hires() -> (Railway, HireId, HireId) {
  railway = worked_railway()
  clara = railway.hire_from_ann("Clara", Terms { ..usual_terms, daily_fee: 250.50 })
  bess = railway.hire_bess(Terms { ..usual_terms, daily_fee: 600 })
  work(railway.clerk, clara, ["02-06"])
  work(railway.clerk, bess, ["02-06", "02-07", "02-13"])
  wait(30s)
  (railway, clara, bess)
}

// Jenny has worked four days, and has three booked. Ann's 4566 Clara, who is returned after the
// railway, has nothing in her log.
pub fn uneven_railway() -> (Railway, HireId) {
  railway = open_railway()
  work(railway.clerk, railway.jenny, ["02-06", "02-07", "02-13", "02-14"])
  book(railway.clerk, railway.jenny, ["03-06", "03-07", "03-13"], duty: "Red timetable")
  engine = EngineDetails { number: "4566", name: "Clara", owner_id: railway.ann_id }
  terms = Terms { ..usual_terms, daily_fee: 250 }
  clara = hire_engine(railway.manager, railway.season_id, engine, terms)
  wait(30s)  // so that the mail about the hires has gone
  (railway, clara)
}

// ## Seasons

pub fn season_details(name: Str, first: Str, last: Str) -> SeasonDetails {
  SeasonDetails { name, first_day: date_of(first), last_day: date_of(last) }
}

// Moves the clock on to a date. A session lasts for a month, so everyone who can signs in again.
pub fn Railway.skip_to(edit self, date: Date) {
  today = @manager.send(Server.overview.season(none)).today
  move_clock(24h * time.days_between(today, date))
  (@manager, @clerk) = (signed_in("admin"), signed_in("cy"))
  for person in @manager.send(Server.people.list()) {
    if person.id == @ann_id and not person.is_disabled { @ann = signed_in("ann") }
    if person.id == @bo_id and not person.is_disabled { @bo = signed_in("bo") }
  }
}

// What the manager's screen would show of a season now.
pub fn season_summary(manager: TestClient, season_id: Str) -> closing.Summary {
  summaries = manager.send(Server.closing.checklists()).map(it => it.summary)
  summaries.first_where(it => it.season.id == season_id) else panic("a season is never removed")
}

pub fn Railway.summary(self) -> closing.Summary { season_summary(@manager, @season_id) }

pub fn Railway.closing_as_seen(self) -> calls.ExportCall<()> {
  Server.closing.close(Seen.of(@summary()))
}

pub fn Railway.close_on(edit self, date: Date) {
  @skip_to(date)
  @manager.send(@closing_as_seen())
  wait(30s)  // so that any mail has gone
}

// Gives Spring this name and these dates.
pub fn Railway.edit_season(self, name: Str, first: Str, last: Str) {
  change = Edit.of(@summary().season.details, season_details(name, first, last))
  _ = @manager.send(Server.seasons.update(@season_id, change))
}

// ## Hires

pub fn engine_details(name: Str, owner_id: Str) -> EngineDetails {
  EngineDetails { number: "7802", name, owner_id }
}

pub fn hire_engine(
  manager: TestClient,
  season_id: Str,
  engine: EngineDetails,
  terms: Terms,
) -> HireId {
  engine_id = manager.send(Server.engines.add(engine))
  manager.send(Server.hires.add(season_id, engine_id, terms))
  HireId { season_id, engine_id }
}

// Hires another of Ann's engines for Spring.
pub fn Railway.hire_from_ann(self, name: Str, terms: Terms = usual_terms) -> HireId {
  hire_engine(@manager, @season_id, engine_details(name, @ann_id), terms)
}

// Hires Bo's Bess for Spring.
pub fn Railway.hire_bess(self, terms: Terms = usual_terms) -> HireId {
  hire_engine(@manager, @season_id, engine_details("Bess", @bo_id), terms)
}

// Hires an engine for Spring from someone who is invited for it, and doesn't use their link.
pub fn Railway.hire_from_invitee(self, owner: Str, name: Str) -> HireId {
  @invite(owner)
  hire_engine(@manager, @season_id, engine_details(name, id_of(@clerk, owner)), usual_terms)
}

// The call that removes a hire, as someone's screen would show it now.
pub fn removal(client: TestClient, hire: HireId) -> calls.ExportCall<()> {
  Server.hires.remove(Seen.of(client.send(Server.overview.hire(hire)).hire))
}

// Proposes terms, and returns the proposal as its owner would see it.
pub fn propose(manager: TestClient, hire: HireId, terms: Terms) -> Seen<Proposal> {
  shown = manager.send(Server.overview.hire(hire)).hire
  _ = manager.send(
    Server.proposals.propose(hire, Edit.of(shown.proposal?.proposed else shown.terms, terms))
  )
  Seen.of(Proposal { hire, current: shown.terms, proposed: terms })
}

// ## The log

pub fn booking(hire: HireId, dates: [Str], duty: Str = "") -> calls.ExportCall<()> {
  Server.log.book(hire, dates.map(date => date_of(date)), duty)
}

pub fn book(clerk: TestClient, hire: HireId, dates: [Str], duty: Str = "") {
  clerk.send(booking(hire, dates, duty))
}

// An entry as someone's screen would show it now.
pub fn seen_day(client: TestClient, hire: HireId, date: Str) -> Seen<Day> {
  days = client.send(Server.overview.hire(hire)).hire.days
  Seen.of(days.first_where(day => day.date == date_of(date)) else panic("that isn't in the log"))
}

pub fn record(clerk: TestClient, hire: HireId, date: Str, status: Status, note: Str = "") {
  clerk.send(Server.log.record(seen_day(clerk, hire, date), status, note))
}

pub fn work(clerk: TestClient, hire: HireId, dates: [Str]) {
  book(clerk, hire, dates)
  for date in dates { record(clerk, hire, date, :worked) }
}

// The call that moves a day, as someone's screen would show it now.
pub fn moving(client: TestClient, from: HireId, date: Str, to: HireId) -> calls.ExportCall<()> {
  Server.log.move(seen_day(client, from, date), to)
}

pub fn challenge(
  owner: TestClient,
  hire: HireId,
  date: Str,
  claimed: Status,
  reason: Str = "I was there.",
) -> ChallengeId {
  owner.send(Server.challenges.raise(seen_day(owner, hire, date), claimed, reason))
  all = owner.send(Server.overview.hire(hire)).challenges
  copy (all.last_where(it => it.id.date == date_of(date)) else panic("it wasn't saved")).id
}

pub fn statuses(client: TestClient, hire: HireId) -> List<Status> {
  client.send(Server.overview.hire(hire)).hire.days.map(day => day.status)
}

// ## Payments

pub fn paying(
  hire: HireId,
  amount: Amount,
  date: Str = "03-01",
  reference: Str = "",
) -> calls.ExportCall<()> {
  Server.payments.record(hire, :payment, amount, date_of(date), reference)
}

pub fn refunding(hire: HireId, amount: Amount) -> calls.ExportCall<()> {
  Server.payments.record(hire, :refund, amount, date_of("03-01"), "")
}

// A run of these hires, for which the manager saw these amounts.
pub fn pay_run(lines: [(HireId, Pounds)], date: Str = "03-01") -> calls.ExportCall<()> {
  owings = lines.map(((hire, amount)) => Owing { hire, amount })
  Server.payments.run(Seen.of(owings), date_of(date), "")
}

// The call that voids the payment or refund at this place in a hire's list.
pub fn voiding(
  client: TestClient,
  hire: HireId,
  place: Int = 0,
  reason: Str = "A mistake",
) -> calls.ExportCall<()> {
  Server.payments.void(client.send(Server.overview.hire(hire)).payments[place].id, reason)
}

// As in "£800 payable, £500 paid, Owed £300".
pub fn balance(client: TestClient, hire: HireId) -> Text {
  shown = client.send(Server.overview.hire(hire)).hire.balance
  (label, amount) = wording.standing(shown)
  "{wording.money(shown.payable)} payable, {wording.money(shown.paid)} paid, {label} {wording.money(amount)}"
}

// ## Screens

pub fn day_address(hire: HireId, date: Str) -> Text { "{hire.address()}?day={date_of(date)}" }

// Opens a hire's page, with one day's dialog over it.
pub fn open_day(client: TestClient, hire: HireId, date: Str) -> BrowserTab {
  client.open_tab(day_address(hire, date))
}

// Searches the table on a screen, and returns one column of the rows that are left.
pub fn search_table(tab: BrowserTab, search: Str, column: Int = 1) -> List<Text> {
  tab.type(css("input[type=search]"), search)
  wait(1s)
  tab.texts(css("tbody td:nth-child({column})"))
}

// Downloads the spreadsheet from a hire's page, and returns its rows with bars between the cells.
pub fn spreadsheet(tab: BrowserTab) -> List<Text> {
  tab.click("More")
  tab.click("Download as a spreadsheet")
  file = tab.downloads().last() else panic("nothing was downloaded")
  csv.rows(file.text(), ',').map(row => row.join("|"))
}

// ## Mail

// Returns the code in the newest mail to them, which starts with that or with a link that ends in
// it.
pub fn mailed_code(name: Str, since: Checkpoint) -> Text {
  to_them: Text = "MAIL {name.lower_ascii()}@example.com"
  expect becomes_true(20s, () => not since.outgoing_calls(to_them).is_empty())
  line = copy last_as_reply(since.outgoing_calls(to_them)).body.lines()[0]
  Text(line.cut('#').1 else line)
}

// The first line of each mail that someone has been sent.
pub fn news_for(name: Str, since: Checkpoint) -> List<Text> {
  wait(30s)
  since.outgoing_calls("MAIL {name}@example.com")
    .map(sent => Text(last_as_reply([sent]).body.lines()[0]))
}
