// An owner's first screen, with a card for each of their engines in a season.
import ../../share/wording
import ../../src/overview { HireSummary, Overview }
import ./balance { BalanceLine }
import ./gauge { GaugeWithKey }
import ./locomotive { EngineName, Locomotive }
import ./season_picker { SeasonPicker }
import ./season_words

pub view MyEngines(shown: Overview, on.pick_season: Text) {
  <title>"My engines"</title>
  <header>
    <hgroup>
      <h1>"My engines"</h1>
      if shown.season is some(season) { <p>{season_words.heading(season)}</p> }
    </hgroup>
    <SeasonPicker shown={shown} on.pick={on.pick_season(value)}/>
  </header>
  if shown.hires.is_empty() {
    <div class="empty">
      <Locomotive livery={:green}/>
      <p>"Your engines will be here once the railway's manager has hired them for a season."</p>
    </div>
  }
  for hire in shown.hires { <EngineCard hire={hire} shown={shown}/> }
}

view EngineCard(hire: HireSummary, shown: Overview) {
  live next = hire.days.first_where(day => day.status is :booked and day.date >= shown.today)
  live is_closed = shown.season?.closed_on is not none

  <article class="card stack my-engine">
    <header class="masthead">
      <Locomotive livery={hire.plate.livery}/>
      <hgroup>
        <h2><EngineName plate={hire.plate}/></h2>
        <p>{wording.terms(hire.terms)}</p>
      </hgroup>
    </header>
    if hire.proposal is not none {
      <div class="alert warning">
        <span>
          "The railway has proposed new terms. " <a href={hire.id.address()}>"Read them"</a>
        </span>
      </div>
    }
    <PayFigures hire={hire} is_closed={@is_closed}/>
    <BalanceLine balance={hire.balance}/>
    <GaugeWithKey hire={hire}/>
    <div class="row">
      if @next is some(day) {
        <p>"Next out on " <strong>{wording.day(day.date)}</strong></p>
      } else if not @is_closed {
        <p class="muted">"No days are booked ahead."</p>
      }
      <a class="button end" href={hire.id.address()} aria-label="Open the log of {hire.plate.name}">
        "Open the log"
      </a>
    </div>
  </article>
}

pub view PayFigures(hire: HireSummary, is_closed: Bool) {
  live due = hire.due

  <dl class="stats">
    <div>
      <dt>"Fees earned"</dt>
      <dd>{wording.money(@due.fees)}</dd>
      <dd>"{wording.days(hire.tally.worked)} worked"</dd>
    </div>
    <div>
      <dt>"Guarantee top-up"</dt>
      <dd>{wording.money(@due.top_up)}</dd>
      <dd>
        if @due.top_up_days == 0 {
          "The guarantee is met"
        } else {
          "{wording.days(@due.top_up_days)} short of the guarantee"
        }
      </dd>
    </div>
    <div class="total">
      <dt>
        if is_closed { "Final total" } else { "Due if the season ended now" }
      </dt>
      <dd>{wording.money(@due.total)}</dd>
      if hire.outlook.total > @due.total {
        <dd>"{wording.money(hire.outlook.total)} if every booked day runs"</dd>
      }
    </div>
  </dl>
}
