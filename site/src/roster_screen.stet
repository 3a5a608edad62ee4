// The clerk's screen, for booking engines and recording their days.
import time { YearMonth }
import ../../src/overview { Overview }
import ../../src/seasons { Season }
import ./booking_dialog { BookingDialog }
import ./calendar { StatusKey }
import ./day_dialog { DayDialog }
import ./days_to_record { DaysToRecord }
import ./layout { Shell }
import ./month_picker { MonthPicker }
import ./roster_grid { RosterGrid, Slot }
import ./season_picker { NoSeasons, SeasonPicker }
import ./season_words
import ./swaps

view RosterScreen(edit season: Text? = none, edit month: YearMonth? = none) at "/roster" in Shell {
  live shown = await Server.overview.roster(@season)

  <title>"Roster"</title>
  if @shown.season is none { <NoSeasons/> }

  current = @shown.season else return

  <header>
    <hgroup><h1>"Roster"</h1><p>{season_words.heading(current)}</p></hgroup>
    <SeasonPicker shown={@shown} on.pick={@season = value}/>
  </header>
  if @shown.hires.is_empty() {
    <p class="empty">
      "There's nothing to roster until a manager has hired an engine for this season."
    </p>
  } else {
    <Roster
      key={current.id}
      shown={@shown}
      season={current}
      month={month_picker.month_in(current.details, @month else @shown.today.year_month())}
      on.pick_month={@month = value}
    />
  }
}

view Roster(shown: Overview, season: Season, month: YearMonth, on.pick_month: YearMonth) {
  live memory = swaps.memory()
  var opened: Slot? = none
  var booking: Slot? = none

  <div class="row">
    <MonthPicker season={season.details} month={month} on.pick={on.pick_month(value)}/>
  </div>
  <RosterGrid
    hires={shown.hires}
    season={season}
    month={month}
    today={shown.today}
    on.open={@opened = value}
    on.book={@booking = value}
  />
  <StatusKey/>
  if season.closed_on is none {
    <DaysToRecord hires={shown.hires} today={shown.today} on.open={@opened = value}/>
  }
  if @opened is some(slot) {
    <DayDialog id={slot.hire} date={slot.date} memory={@memory} on.close={@opened = none}/>
  }
  if @booking is some(slot) and shown.hires.first_where(it => it.id == slot.hire) is some(hire) {
    <BookingDialog
      hire={hire}
      season={season.details}
      today={shown.today}
      first={slot.date}
      on.close={@booking = none}
    />
  }
}
