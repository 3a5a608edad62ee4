// One engine's season, as its owner and the staff both see it.
import time { Date }
import viewport
import widgets/tabs
import ../../share/hire_id { HireId }
import ../../share/wording
import ../../src/overview { HirePage }
import ./day_dialog { DayDialog }
import ./gauge { GaugeWithKey }
import ./hire_actions { HireActions }
import ./hire_payments { HirePayments }
import ./history_table { HistoryTable }
import ./layout { Shell }
import ./locomotive { EngineName, Locomotive }
import ./log_table { LogTable }
import ./my_engines { PayFigures }
import ./proposal { ProposalNotice }
import ./season_calendar { SeasonCalendar }
import ./season_words
import ./statement { Statement }
import ./swaps

view HireScreen(
  season_id: Text,
  engine_id: Text,
  edit day: Date? = none,
) at "/hires/{season_id}/{engine_id}" in Shell {
  live page = await Server.overview.hire(HireId { season_id, engine_id })
  live hire = @page.hire
  live is_closed = @page.season.closed_on is not none
  live memory = swaps.memory()

  // A phone has the calendars last. A style could move them, but not for a screen reader.
  live is_phone = viewport.width < 576  // the 36rem of style.css

  <title>"{@hire.plate.name}, {@page.season.details.name}"</title>
  <header class="masthead">
    <Locomotive livery={@hire.plate.livery}/>
    <hgroup>
      <h1><EngineName plate={@hire.plate}/></h1>
      <p>"Hired from {@hire.owner_name} at {wording.terms(@hire.terms)}"</p>
      <p>{season_words.heading(@page.season)}</p>
      if @page.wait is some(wait) {
        <p>"This season won't close before {wait.end_in_words()}."</p>
      }
    </hgroup>
    <HireActions page={@page} memory={@memory}/>
  </header>
  if @hire.proposal is some(proposed) {
    <ProposalNotice page={@page} proposal={proposed} memory={@memory}/>
  }
  <PayFigures hire={@hire} is_closed={@is_closed}/>
  <GaugeWithKey hire={@hire}/>
  <div class="season-columns">
    if not @is_phone { <CalendarSection page={@page} on.open={@day = value}/> }
    <section><h2>"How it's worked out"</h2><Statement hire={@hire}/></section>
  </div>
  <HirePayments page={@page}/>
  <LogSection page={@page} on.open={@day = value}/>
  if @is_phone { <CalendarSection page={@page} on.open={@day = value}/> }
  if @day is some(date) {
    <DayDialog key={date} id={@hire.id} date={date} memory={@memory} on.close={@day = none}/>
  }
}

view CalendarSection(page: HirePage, on.open: Date) {
  <section><h2>"The season"</h2><SeasonCalendar page={page} on.open={on.open(value)}/></section>
}

table LogTab | label: Str {
  days       | "Day by day"
  changes    | "Latest changes"
}

view LogSection(page: HirePage, on.open: Date) {
  var selected = LogTab.days

  <section>
    <h2>"The log"</h2>
    if page.may.act_as_owner {
      <p class="muted">"Open a day to see its history, or to challenge it."</p>
    }
    <tabs.Tabs
      id="log"
      aria-label="The log"
      items={LogTab.all}
      selected={@selected}
      on.select={@selected = value}
    >
      view label(tab) { {tab.label} }
    </tabs.Tabs>
    <tabs.Panel id="log">
      match @selected {
        :days => <LogTable hire={page.hire} on.open={on.open(value)}/>
        :changes => <HistoryTable changes={page.history}/>
      }
    </tabs.Panel>
  </section>
}
