// Chooses which season a screen shows.
import ../../src/overview { Overview }
import ./locomotive { Locomotive }

pub view SeasonPicker(shown: Overview, on.pick: Text) {
  if shown.seasons.size > 1 {
    <select
      class="season-picker"
      aria-label="Season"
      value={shown.season?.id else ""}
      on.change={on.pick(value)}
    >
      for season in shown.seasons { <option value={season.id}>{season.details.name}</option> }
    </select>
  }
}

// What staff see on a new railway.
pub view NoSeasons() {
  <div class="empty">
    <Locomotive livery={:green}/>
    <h1>"Let's get up steam"</h1>
    <ol class="first-steps">
      <li><a href="/people">"Invite the owners"</a> ", and your roster clerk."</li>
      <li><a href="/engines">"Add their engines"</a> "."</li>
      <li><a href="/seasons">"Add a season"</a> ", and come back here to hire engines for it."</li>
    </ol>
    <p>"Adding engines and seasons takes a manager."</p>
  </div>
}
