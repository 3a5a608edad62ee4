// Drawn runs through a whole season, from its first booking to after it has closed. The server has
// to accept and refuse just what season_model.tests does, and show the same figures at every step.
import calls { Edit, Seen }
import random
import time { Date }
import server/scenarios { TestClient, kill, start, wait }
import ../share/hire_id { HireId }
import ../share/pay { Amount, Balance, Kind, Pounds, Status, Terms }
import ../share/stage { Stage }
import ./challenges
import ./helpers {
  Railway, book, date_of, id_of, open_railway, pick, record, season_details, signed_in, usual_terms,
  voiding,
}
import ./hires
import ./log
import ./main { play }
import ./overview { HirePage }
import ./payments { Owing }
import ./people
import ./proposals { Proposal }
import ./season_model { Figures, ModelHire, ModelPayment, Step, after_moving, last_day, week }
import ./seasons
import ./shown_log { Day }

with scenarios

// These are small, so that a few steps reach a maximum or use up a guarantee.
const offers: List<Terms> = [
  Terms { daily_fee: 250.50, minimum_days: 3, maximum_days: 4 },
  Terms { daily_fee: 333.33, minimum_days: 5, maximum_days: 6 },
  Terms { daily_fee: 0.01, minimum_days: 2, maximum_days: 2 },
  Terms { daily_fee: 100_000, minimum_days: 0, maximum_days: 3 },
]

// Day 3 is 1 March, when a scene starts.
fn date_on(day: Int) -> Date {
  date_of("02-26").plus_days(day) else panic("that's in range")
}

data Hired { id: HireId, owner: TestClient, name: Text, model: ModelHire }

data Run { railway: Railway, fleet: List<Hired>, today: Int = 3, is_closed: Bool = false }

test "a whole season agrees with a plain model" (seed: u16) {
  set_time_limit(5m)
  play(() => {
    var run = open_season(), rng = random.new(seed)
    for _ in 0..80 { run.take_any_step(edit rng) }
    run.wind_up(edit rng)
    for _ in 0..14 { run.take_any_step(edit rng) }
  })
}

// The runs above soon pass the last day that could be moved.
test "days that are moved to and fro, among other steps, agree with the model" (seed: u8) {
  set_time_limit(5m)
  play(() => {
    var run = open_season(), rng = random.new(seed)
    run.take_step(1, :book([4, 5]))
    for _ in 0..15 {
      run.move_a_day(rng.below(run.fleet.size), edit rng)
      run.take_any_step(edit rng)
    }
  })
}

// The first runs seldom challenge one entry twice.
test "challenges that are rejected and raised again agree with the model" (seed: u8) {
  set_time_limit(5m)
  play(() => {
    var run = open_season(), rng = random.new(seed)
    run.take_step(0, :book([0, 4]))
    for _ in 0..20 {
      (day, status) = (pick([0, 4], edit rng), pick(Status.all, edit rng))
      match rng.below(10) {
        0 => run.pass_a_day()
        1 => run.take_step(0, :record(day, status))
        else => run.take_step(0, :challenge(day, status))
      }

      if run.fleet[0].model.open.has(day) { run.take_step(0, :end_challenge(day, :rejected)) }
    }
  })
}

test "whatever an owner does alone, staff have at most four challenges a day to load" (seed: u8) {
  set_time_limit(5m)
  play(() => {
    var run = open_season(), rng = random.new(seed)
    run.take_step(0, :book([0, 5]))
    (id, owner) = (copy run.fleet[0].id, copy run.fleet[0].owner)
    for _ in 0..40 {
      page = owner.send(Server.overview.hire(id))
      (day, claimed) = (pick([0, 5], edit rng), pick([Status.worked, :canceled, :fault], edit rng))
      _ = match page.challenges.first_where(
        it => it.id.date == date_on(day) and it.stage is :open
      ) {
        some(open) => owner.post_call(Server.challenges.withdraw(open.id))
        none => owner.post_call(Server.challenges.raise(seen_on(page, day), claimed, "Again"))
      }
    }

    listed = run.railway.clerk.send(Server.challenges.list())
    for day in [0, 5] {
      expect listed.count(it => it.challenge.id.date == date_on(day)) <= 4
    }
  })
}

// Jenny also has a day in an earlier season, which mustn't count in this one.
fn open_season() -> Run {
  railway = open_railway()
  manager = railway.manager
  railway.edit_season("Spring", "02-26", "03-03")
  winter = manager.send(Server.seasons.add(season_details("Winter", "01-01", "02-24")))
  manager.send(Server.hires.add(winter, railway.jenny.engine_id, offers[1]))
  in_winter = HireId { ..railway.jenny, season_id: winter }
  book(manager, in_winter, ["02-24"])
  record(manager, in_winter, "02-24", :fault, "Frozen")

  bess = railway.hire_bess(offers[0])
  var fleet: List<Hired> = [
    Hired { id: bess, owner: railway.bo, name: "bo", model: ModelHire { terms: offers[0] } },
    Hired {
      id: railway.jenny,
      owner: railway.ann,
      name: "ann",
      model: ModelHire { terms: usual_terms },
    },
  ]

  for edit hired in fleet { hired.model.restart_wait() }
  Run { railway, fleet }
}

fn Run.take_any_step(edit self, edit rng: random.Rng) {
  match rng.below(48) {
    0 => @pass_a_day()
    1 | 2 => @try_closing()
    3 => {
      kill()
      start([])
    }
    4 | 5 => @edit_season(first_day: pick(["02-25", "02-26"], edit rng))
    6 | 7 => @enable(rng.below(@fleet.size), is_disabled_first: rng.below(2) == 0)
    8..=14 => @pay(rng.below(@fleet.size), edit rng)
    15..=17 => @void(rng.below(@fleet.size), edit rng)
    18 => @pay_everyone(error: pick([Pounds.units(0), 0, 0.01], edit rng))
    19..=21 => @move_a_day(rng.below(@fleet.size), edit rng)
    else => {
      engine = rng.below(@fleet.size)
      @take_step(engine, draw_step(@fleet[engine].model, edit rng))
    }
  }
}

// A step may have to be refused, but it's always about an entry or a challenge that's there.
fn draw_step(model: ModelHire, edit rng: random.Rng) -> Step {
  booking = Step.book(List.filled_by(1 + rng.below(2), _ => rng.below(last_day + 2)))
  if model.log.is_empty() { return booking }
  (day, status) = (pick(model.log.keys(), edit rng), pick(Status.all, edit rng))
  match rng.below(14) {
    0..=2 => booking
    3..=5 => :record(day, status)
    6 => :unbook(day)
    7 => :propose(pick(offers, edit rng))
    8 => pick([Step.accept, :accept, :decline], edit rng)
    9..=11 if not model.open.is_empty() => :end_challenge(
      pick(model.open.keys(), edit rng),
      pick([Stage.upheld, :rejected, :withdrawn], edit rng),
    )
    else => :challenge(day, status)
  }
}

// Ends every challenge and records every day, in a drawn way, until the season closes. Until its
// first wait would be over, anything else may happen too.
fn Run.wind_up(edit self, edit rng: random.Rng) {
  while not @is_closed {
    for _ in 0..if @today <= last_day + week + 1 { 2 } else { 0 } { @take_any_step(edit rng) }
    for engine in 0..@fleet.size {
      for day in @fleet[engine].model.open.keys() {
        @take_step(engine, :end_challenge(day, pick([Stage.upheld, :rejected], edit rng)))
      }

      for day, status in copy @fleet[engine].model.log {
        if status is :booked {
          @take_step(engine, :record(day, pick([Status.worked, :canceled, :fault], edit rng)))
        }
      }
    }

    @try_closing()
    @pass_a_day()
  }
}

fn Run.pass_a_day(edit self) {
  wait(24h)
  @today += 1
  for edit hired in @fleet { hired.model.pass_midnight(@today) }
  @compare()
}

// The first day may stay as it is, and then at most the name changes.
fn Run.edit_season(edit self, first_day: Str) {
  if @is_closed { return }
  if @railway.summary().season.details.first_day != date_of(first_day) {
    for edit hired in @fleet { hired.model.restart_wait() }
  }

  @railway.edit_season("Spring {@today}", first_day, "03-03")
  @compare()
}

fn Run.enable(edit self, engine: Int, is_disabled_first: Bool) {
  (clerk, name) = (copy @railway.clerk, copy @fleet[engine].name)
  if is_disabled_first {
    clerk.send(Server.people.set_disabled(id_of(clerk, name), true))
    expect @railway.manager.post_call(@railway.closing_as_seen()).status() == 400
    @fleet[engine].model.restart_wait()
  }

  clerk.send(Server.people.set_disabled(id_of(clerk, name), false))
  if is_disabled_first { @fleet[engine].owner = signed_in(name) }
  @compare()
}

// Tries to give one of an engine's days to the other.
fn Run.move_a_day(edit self, engine: Int, edit rng: random.Rng) {
  (giver, taker) = (copy @fleet[engine], copy @fleet[1 - engine])
  if giver.model.log.is_empty() { return }
  (day, clerk) = (pick(giver.model.log.keys(), edit rng), copy @railway.clerk)
  expect clerk.send(Server.overview.destinations(giver.id, date_on(day))).map(it => it.id)
    == [copy taker.id].filter(_ => not taker.model.log.has(day))

  next = if @is_closed { none } else { after_moving(giver.model, taker.model, day, @today) }
  seen = seen_on(clerk.send(Server.overview.hire(giver.id)), day)
  expect clerk.post_call(Server.log.move(seen, taker.id)).status()
    == if next is none { 400 } else { 200 }
  if next is some((gave, took)) {
    @fleet[engine].model = gave
    @fleet[1 - engine].model = took
  }

  @compare()
  for index, hired in @fleet {
    other = if index == 0 { "Jenny" } else { "Bess" }
    for place, line in clerk.send(Server.overview.hire(hired.id)).history {
      expect line.other_engine?.name
        == if hired.model.moved_lines.has(place) { some(Text(other)) } else { none }
    }
  }
}

// The amount is at or near the difference, and the kind is usually the one that would settle it.
fn Run.pay(edit self, engine: Int, edit rng: random.Rng) {
  gap = @fleet[engine].model.payable(@is_closed) - @fleet[engine].model.paid()
  kind = pick([if gap < 0 { Kind.refund } else { :payment }, pick(Kind.all, edit rng)], edit rng)
  amounts = [gap.abs(), gap.abs(), gap.abs() + 0.01, gap.abs() - 0.01, 0.01]
  amount = pick(amounts.filter_map(it => Amount.of(it)), edit rng)
  day = @today + pick([-400, -1, 0, 0, 0, 1], edit rng)
  is_allowed =
    @fleet[engine].model.try_paying(ModelPayment { kind, amount, day }, @today, @is_closed)
  @expect_of_manager(
    Server.payments.record(@fleet[engine].id, kind, amount, date_on(day), ""),
    is_allowed,
  )
}

fn Run.void(edit self, engine: Int, edit rng: random.Rng) {
  order = @fleet[engine].model.listed_order()
  if order.is_empty() { return }
  place = rng.below(order.size)
  is_allowed = @fleet[engine].model.try_voiding(order[place])
  @expect_of_manager(voiding(@railway.manager, @fleet[engine].id, place), is_allowed)
}

// `error` is how far out the last amount is that the manager saw.
fn Run.pay_everyone(edit self, error: Pounds) {
  var seen = List<Owing>()
  for edit hired in @fleet {
    amount = hired.model.payable(@is_closed) - hired.model.paid()
    if amount <= 0 { continue }
    seen.push(Owing { hire: hired.id, amount })
    if error == 0 {
      hired.model.payments.push(ModelPayment { kind: :payment, amount, day: @today })
    }
  }

  if seen.is_empty() { return }
  seen[seen.size - 1].amount += error
  @expect_of_manager(Server.payments.run(Seen.of(seen), date_on(@today), ""), error == 0)
}

fn Run.expect_of_manager(self, call: calls.ExportCall<()>, is_allowed: Bool) {
  expect @railway.manager.post_call(call).status() == if is_allowed { 200 } else { 400 }
  @compare()
}

fn Run.try_closing(edit self) {
  is_ready = @fleet.all(it => it.model.open.is_empty() and it.model.count(:booked) == 0)
  may_close = is_ready and @fleet.all(it => it.model.days_to_wait == 0) and not @is_closed
  expect @railway.manager.post_call(@railway.closing_as_seen()).status()
    == if may_close { 200 } else { 400 }
  if may_close { @is_closed = true }
  @compare()
}

fn Run.take_step(edit self, engine: Int, step: Step) {
  next = if @is_closed { none } else { @fleet[engine].model.after(step, @today) }
  expect (step, @send(@fleet[engine], step).status())
    == (step, if next is none { 400 } else { 200 })
  if next is some(model) { @fleet[engine].model = model }
  @compare()
}

// A note goes with its status, so recording the same status again changes nothing.
fn note_for(status: Status) -> Text {
  if status is :booked { "" } else { status.name }
}

fn Run.send(self, hired: Hired, step: Step) -> scenarios.Reply {
  Hired { id, owner, model, .. } = hired
  (clerk, page) = (@railway.clerk, owner.send(Server.overview.hire(id)))
  offer =
    Seen.of(Proposal { hire: id, current: model.terms, proposed: model.proposed else model.terms })
  match step {
    :book(days) => clerk.post_call(Server.log.book(id, days.map(day => date_on(day)), ""))
    :record(day, status) =>
      clerk.post_call(Server.log.record(seen_on(page, day), status, note_for(status)))
    :unbook(day) => clerk.post_call(Server.log.unbook(seen_on(page, day)))
    :challenge(day, status) =>
      owner.post_call(Server.challenges.raise(seen_on(page, day), status, "I was there."))
    :end_challenge(day, stage) => {
      open = page.challenges.first_where(it => it.id.date == date_on(day) and it.stage is :open)
        else panic("the model has that challenge open")
      if stage is :withdrawn { return owner.post_call(Server.challenges.withdraw(open.id)) }
      clerk.post_call(Server.challenges.answer(open.id, stage is :upheld, note_for(open.claimed)))
    }
    :propose(terms) =>
      @railway.manager.post_call(Server.proposals.propose(id, Edit.of(offer.value.proposed, terms)))
    :accept => owner.post_call(Server.proposals.accept(offer))
    :decline => owner.post_call(Server.proposals.drop(offer))
  }
}

fn seen_on(page: HirePage, day: Int) -> Seen<Day> {
  Seen.of(
    page.hire.days.first_where(it => it.date == date_on(day)) else panic("the model has that day")
  )
}

// Compares what each owner, the clerk and the manager are shown with the model.
fn Run.compare(self) {
  roster = @railway.clerk.send(Server.overview.roster(@railway.season_id)).hires
  expect roster.size == @fleet.size
  books = @railway.clerk.send(Server.payments.books()).hires
  var total: Pounds = 0
  for index, hired in @fleet {
    page = hired.owner.send(Server.overview.hire(hired.id))
    compare_page(page, hired.model, @is_closed)
    expect roster[index] == page.hire
    expect hired.owner.send(Server.overview.season(@railway.season_id)).hires == [page.hire]
    expect books.filter(it => it.id == hired.id).map(it => (it.balance, it.payments))
      == [(page.hire.balance, page.payments)]
    total += hired.model.figures().fees + hired.model.figures().top_up
  }

  summary = @railway.summary()
  expect summary.total == total
  expect summary.open_challenges == @fleet.sum(it => it.model.open.size)
  expect summary.booked_days == @fleet.sum(it => it.model.count(:booked))
  expect (summary.season.closed_on is not none) == @is_closed
}

fn compare_page(page: HirePage, model: ModelHire, is_closed: Bool) {
  hire = page.hire
  expect page.wait.map(wait => wait.is_over(page.today))
    == if is_closed { none } else { some(model.days_to_wait == 0) }
  expect hire.terms == model.terms
  expect hire.proposal?.proposed == if is_closed { none } else { model.proposed }
  expect hire.days.map(day => (day.date, day.status))
    == model.log.map((day, status) => (date_on(day), status)).sorted_by(it => it.0)
  expect page.history.map(line => (line.date, line.status))
    == model.history.map(((day, status)) => (date_on(day), status))

  // The other engine isn't this owner's.
  expect page.history.all(line => line.other_engine is none)
  expect page.challenges.filter(it => it.stage is :open).map(it => (it.id.date, it.claimed))
    == model.open.map((day, status) => (date_on(day), status)).sorted_by(it => it.0)

  expect Figures {
    fees: hire.due.fees,
    top_up: hire.due.top_up,
    unused_cost: hire.outlook.unused_cost,
  } == model.figures()

  expect hire.due.total == hire.due.fees + hire.due.top_up
  expect hire.balance
    == Balance { payable: model.payable(is_closed), paid: model.paid(), is_final: is_closed }
  expect page.payments.map(it => ModelPayment {
    kind: it.kind,
    amount: it.amount,
    day: time.days_between(date_on(0), it.date),
    is_void: it.voiding is not none,
  }) == model.listed_order().map(index => model.payments[index])
}
