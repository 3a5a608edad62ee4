// The staff's list of seasons.
import ../../share/wording
import ../../src/account
import ../../src/closing { Checklist }
import ./layout { Shell }
import ./season_checklist { SeasonChecklist }
import ./season_form { SeasonDialog }

view SeasonsScreen() at "/seasons" in Shell {
  live me = await Server.account.me()
  live checklists = await Server.closing.checklists()
  var is_adding = false

  <title>"Seasons"</title>
  <header>
    <h1>"Seasons"</h1>
    if @me.is_manager {
      <button class="primary" on.click={@is_adding = true}>"New season"</button>
    }
  </header>
  if @checklists.is_empty() {
    <p class="empty">
      "There are no seasons yet. A manager adds one, and then hires engines for it."
    </p>
  }
  for checklist in @checklists key checklist.summary.season.id {
    <SeasonCard checklist={checklist} is_manager={@me.is_manager}/>
  }
  if @is_adding {
    <SeasonDialog season={none} on.close={@is_adding = false}/>
  }
}

view SeasonCard(checklist: Checklist, is_manager: Bool) {
  live summary = checklist.summary
  live season = @summary.season
  live details = @season.details
  var is_editing = false

  <article class="card stack season">
    <header class="row">
      <hgroup>
        <h2><a class="quiet" href="/?season={@season.id}">{@details.name}</a></h2>
        <p>{wording.period(@details.first_day, @details.last_day)}</p>
      </hgroup>
      if @season.closed_on is some(date) {
        <span class="badge end">"Closed on {wording.full_date(date)}"</span>
      } else if is_manager {
        <button class="end" aria-label="Edit {@details.name}" on.click={@is_editing = true}>
          "Edit"
        </button>
      }
    </header>
    <p class="amount">
      <strong>{wording.money(@summary.total)}</strong>
      " due for {@summary.hire_count.with_noun("engine", "engines")}"
    </p>
    if @summary.wait is some(wait) {
      <SeasonChecklist checklist={checklist} wait={wait} may_close={is_manager}/>
    }
    if @is_editing {
      <SeasonDialog season={@season} on.close={@is_editing = false}/>
    }
  </article>
}
