// The dialog that hires an engine for a season.
import editing { Draft }
import widgets/dialog
import ../../share/pay { Terms }
import ../../share/railway
import ../../share/wording
import ../../src/engines
import ../../src/hires
import ../../src/seasons { Season }
import ./layout { Field, FormButtons }

// `hired` has the ids of the engines that the season already has.
pub view HireDialog(season: Season, hired: List<Text>, on.close) {
  live all_engines = Server.engines.list()
  live choices = (@all_engines else []).filter(engine => not hired.has(engine.id))
  var draft = Draft<Terms>.blank()

  <dialog.Dialog aria-label="Hire an engine" on.close={on.close()}>
    <form
      edits={edit @draft}
      key={season.id}
      on.submit={
        await Server.hires.add(season.id, form)
        on.close()
      }
    >
      <h2>"Hire an engine for {season.details.name}"</h2>
      <label>
        "Engine"
        <select name="engine_id" required>
          <option value="">"Choose an engine"</option>
          for engine in @choices {
            <option value={engine.id}>
              "{engine.plate.number} {engine.plate.name} ({engine.owner_name})"
            </option>
          }
        </select>
      </label>
      if @all_engines is not none and @choices.is_empty() {
        <p class="muted">
          "There's no engine left to hire. " <a href="/engines">"Add one"</a> " first."
        </p>
      }
      <TermsFields terms={edit @draft}/>
      <FormButtons submit="Hire it" on.cancel={on.close()}/>
    </form>
  </dialog.Dialog>
}

pub view TermsFields(edit terms: Draft<Terms>) {
  <div class="field-row">
    <Field
      label="Daily fee ({railway.currency_sign})"
      inputmode="decimal"
      value={edit @terms.daily_fee}
      required
    />
    <Field label="Minimum days" inputmode="numeric" value={edit @terms.minimum_days} required/>
    <Field label="Maximum days" inputmode="numeric" value={edit @terms.maximum_days} required/>
  </div>
  <p class="muted" role="status">
    if @terms.value() is some(typed) {
      least = wording.money(pay.fees_for(typed, typed.minimum_days))
      most = wording.money(pay.fees_for(typed, typed.maximum_days))
      "With no faults, the season will cost from {least} to {most}."
    } else {
      "The minimum is paid whether or not the engine is used."
    }
  </p>
}
