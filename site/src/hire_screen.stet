// One engine's season, as its owner and the staff both see it.
import ../../share/hire_id { HireId }
import ../../share/wording
import ../../src/overview
import ./gauge { GaugeWithKey }
import ./layout { Shell }
import ./locomotive { EngineName, Locomotive }
import ./log_table { LogTable }
import ./my_engines { PayFigures }
import ./season_calendar { SeasonCalendar }
import ./season_words
import ./statement { Statement }

view HireScreen(season_id: Text, engine_id: Text) at "/hires/{season_id}/{engine_id}" in Shell {
  live page = await Server.overview.hire(HireId { season_id, engine_id })
  live hire = @page.hire
  live is_closed = @page.season.closed_on is not none

  <title>"{@hire.plate.name}, {@page.season.details.name}"</title>
  <header class="masthead">
    <Locomotive livery={@hire.plate.livery}/>
    <hgroup>
      <h1><EngineName plate={@hire.plate}/></h1>
      <p>"Hired from {@hire.owner_name} at {wording.terms(@hire.terms)}"</p>
      <p>{season_words.heading(@page.season)}</p>
    </hgroup>
  </header>
  <PayFigures hire={@hire} is_closed={@is_closed}/>
  <GaugeWithKey hire={@hire}/>
  <div class="columns">
    <section class="wide"><h2>"The season"</h2><SeasonCalendar page={@page}/></section>
    <section><h2>"How it's worked out"</h2><Statement hire={@hire}/></section>
  </div>
  <section><h2>"The log"</h2><LogTable hire={@hire}/></section>
}
