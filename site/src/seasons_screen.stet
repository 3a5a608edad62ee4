// The staff's list of seasons.
import ../../share/wording
import ../../src/account
import ../../src/seasons { Season }
import ./layout { Shell }
import ./season_form { SeasonDialog }

view SeasonsScreen() at "/seasons" in Shell {
  live me = await Server.account.me()
  live all_seasons = await Server.seasons.list()
  var is_adding = false

  <title>"Seasons"</title>
  <header>
    <h1>"Seasons"</h1>
    if @me.is_manager {
      <button class="primary" on.click={@is_adding = true}>"New season"</button>
    }
  </header>
  if @all_seasons.is_empty() {
    <p class="empty">
      "There are no seasons yet. A manager adds one, and then hires engines for it."
    </p>
  }
  for season in @all_seasons {
    <SeasonCard season={season} may_change={@me.is_manager}/>
  }
  if @is_adding {
    <SeasonDialog season={none} on.close={@is_adding = false}/>
  }
}

view SeasonCard(season: Season, may_change: Bool) {
  live details = season.details
  var is_editing = false

  <article class="card stack season">
    <header class="row">
      <hgroup>
        <h2>{@details.name}</h2>
        <p>{wording.period(@details.first_day, @details.last_day)}</p>
      </hgroup>
      if may_change {
        <button class="end" aria-label="Edit {@details.name}" on.click={@is_editing = true}>
          "Edit"
        </button>
      }
    </header>
    if @is_editing {
      <SeasonDialog season={season} on.close={@is_editing = false}/>
    }
  </article>
}
