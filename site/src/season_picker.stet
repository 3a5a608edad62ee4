// Chooses which season a screen shows.
import ../../src/overview { Overview }

pub view SeasonPicker(shown: Overview, on.pick: Text) {
  if shown.seasons.size > 1 {
    <select
      class="season-picker"
      aria-label="Season"
      value={shown.season?.id else ""}
      on.change={on.pick(value)}
    >
      for season in shown.seasons { <option value={season.id}>{season.details.name}</option> }
    </select>
  }
}
