// The dialog that adds a season, or edits the one that it's given.
import editing { Draft }
import widgets/dialog
import ../../src/seasons { Season }
import ./layout { Field, FormButtons }

pub view SeasonDialog(season: Season?, on.close) {
  live title = if season is none { "New season" } else { "Edit season" }
  var draft = Draft.of(season?.details)

  <dialog.Dialog aria-label={@title} on.close={on.close()}>
    <form
      edits={edit @draft}
      key={season?.id else ""}
      on.submit={
        if season is some(saved) {
          await Server.seasons.update(saved.id, form)
        } else {
          _ = await Server.seasons.add(form)
        }
        on.close()
      }
    >
      <h2>{@title}</h2>
      <Field label="Name" value={edit @draft.name} placeholder="2027 season" required/>
      <div class="field-row">
        <Field label="First day" type="date" value={edit @draft.first_day} required/>
        <Field label="Last day" type="date" value={edit @draft.last_day} required/>
      </div>
      <FormButtons submit="Save season" on.cancel={on.close()}/>
    </form>
  </dialog.Dialog>
}
