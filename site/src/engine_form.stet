// The dialog that adds an engine, or edits the one that it's given.
import editing { Draft }
import widgets/dialog
import ../../share/livery { Livery }
import ../../src/engines { Engine }
import ../../src/people { Person }
import ./layout { Field, FormButtons }

pub view EngineDialog(engine: Engine?, owners: [Person], on.close) {
  live title = if engine is none { "New engine" } else { "Edit engine" }
  var draft = Draft.of(engine?.details)

  <dialog.Dialog aria-label={@title} on.close={on.close()}>
    <form
      edits={edit @draft}
      key={engine?.id else ""}
      on.submit={
        if engine is some(saved) {
          await Server.engines.update(saved.id, form)
        } else {
          _ = await Server.engines.add(form)
        }
        on.close()
      }
    >
      <h2>{@title}</h2>
      <Field
        label="Name or class"
        value={edit @draft.name}
        placeholder="Lady of the Vale"
        required
      />
      <div class="field-row">
        <Field label="Number" value={edit @draft.number} placeholder="7802" required/>
        <label>
          "Livery"
          <select value={edit @draft.livery}>
            for choice in Livery.all { <option value={choice.name}>{choice.label}</option> }
          </select>
        </label>
      </div>
      <label>
        "Owner"
        <select value={edit @draft.owner_id} required>
          <option value="">"Choose an owner"</option>
          for owner in owners {
            <option value={owner.id}>"{owner.name} ({owner.email})"</option>
          }
        </select>
      </label>
      <p class="muted">
        if engine is none {
          "If they aren't listed, " <a href="/people">"invite them"</a> " first."
        } else {
          "A new owner gets the hires that are made from now on. Those already made stay as they are."
        }
      </p>
      <FormButtons submit="Save engine" on.cancel={on.close()}/>
    </form>
  </dialog.Dialog>
}
