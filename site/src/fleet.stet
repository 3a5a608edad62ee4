// The staff's first screen: what a season costs, and which engines have unused days.
import ../../share/wording
import ../../src/overview { HireSummary, Overview }
import ./fleet_table { FleetTable }
import ./gauge { GaugeWithKey }
import ./hire_form { HireDialog }
import ./locomotive { EngineName }
import ./season_picker { NoSeasons, SeasonPicker }
import ./season_words

pub view Fleet(shown: Overview, is_manager: Bool, on.pick_season: Text) {
  var is_hiring = false

  <title>"Overview"</title>
  if shown.season is none { <NoSeasons/> }

  season = shown.season else return
  is_closed = season.closed_on is not none

  <header>
    <hgroup><h1>"The hired fleet"</h1><p>{season_words.heading(season)}</p></hgroup>
    <SeasonPicker shown={shown} on.pick={on.pick_season(value)}/>
    if is_manager and not is_closed {
      <button class="primary" on.click={@is_hiring = true}>"Hire an engine"</button>
    }
  </header>
  if shown.hires.is_empty() {
    <p class="empty">"No engines are hired for this season."</p>
  } else {
    <FleetFigures hires={shown.hires} is_closed={is_closed}/>
    <UnusedEngines hires={shown.hires} is_closed={is_closed}/>
    <section><h2>"Every hire"</h2><FleetTable hires={shown.hires}/></section>
  }
  if @is_hiring {
    <HireDialog
      season={season}
      hired={shown.hires.map(hire => hire.id.engine_id)}
      on.close={@is_hiring = false}
    />
  }
}

view FleetFigures(hires: [HireSummary], is_closed: Bool) {
  <dl class="stats">
    <div>
      <dt>"Fees earned"</dt>
      <dd>{wording.money(hires.sum(hire => hire.due.fees))}</dd>
      <dd>"{wording.days(hires.sum(hire => hire.tally.worked))} worked"</dd>
    </div>
    <div>
      <dt>"Guarantee top-ups"</dt>
      <dd>{wording.money(hires.sum(hire => hire.due.top_up))}</dd>
      <dd>"{wording.days(hires.sum(hire => hire.due.top_up_days))} short of the guarantees"</dd>
    </div>
    <div class="total">
      <dt>
        if is_closed { "Final total" } else { "Due if the season ended now" }
      </dt>
      <dd>{wording.money(hires.sum(hire => hire.due.total))}</dd>
      if not is_closed {
        <dd>"{wording.money(hires.sum(hire => hire.outlook.total))} if every booked day runs"</dd>
      }
    </div>
    <div>
      <dt>"Guaranteed but unused"</dt>
      <dd>{wording.money(hires.sum(hire => hire.outlook.unused_cost))}</dd>
      <dd>
        "{wording.days(hires.sum(hire => hire.outlook.unused_days))} neither worked nor booked"
      </dd>
    </div>
  </dl>
}

// The engine that wastes most comes first.
view UnusedEngines(hires: [HireSummary], is_closed: Bool) {
  live unused = hires
    .filter(hire => hire.outlook.unused_days > 0)
    .sorted_by(hire => -hire.outlook.unused_cost.units)

  <section class="unused-engines">
    <hgroup>
      <h2>
        if is_closed { "Guaranteed but unused" } else { "Paying for without using" }
      </h2>
      <p>
        if @unused.is_empty() {
          "None. Every guaranteed day is worked or booked."
        } else if not is_closed {
          "The guarantee pays for these days anyway, so booking them costs nothing more in fees."
        }
      </p>
    </hgroup>
    <div class="cards">
      for hire in @unused {
        <article class="card stack">
          <h3><a class="quiet" href={hire.id.address()}><EngineName plate={hire.plate}/></a></h3>
          <p class="amount">
            <strong>{wording.money(hire.outlook.unused_cost)}</strong>
            " for {hire.outlook.unused_days.with_noun("unused day", "unused days")}"
          </p>
          <GaugeWithKey hire={hire}/>
        </article>
      }
    </div>
  </section>
}
