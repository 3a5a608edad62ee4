// The staff's list of the engines that the railway can hire.
import ../../src/account
import ../../src/engines { Engine }
import ../../src/people { Person }
import ./engine_form { EngineDialog }
import ./layout { Shell }
import ./locomotive { EngineName, Locomotive }

view EnginesScreen() at "/engines" in Shell {
  live me = await Server.account.me()
  live all_engines = await Server.engines.list()
  live everyone = await Server.people.list()
  live owners = @everyone.filter(person => person.role is :owner)
  var is_adding = false

  <title>"Engines"</title>
  <header>
    <h1>"Engines"</h1>
    if @me.is_manager {
      <button class="primary" on.click={@is_adding = true}>"New engine"</button>
    }
  </header>
  if @all_engines.is_empty() {
    <p class="empty">"There are no engines yet. A manager adds each one, in its owner's name."</p>
  }
  <div class="cards">
    for engine in @all_engines {
      <EngineCard engine={engine} owners={@owners} may_change={@me.is_manager}/>
    }
  </div>
  if @is_adding {
    <EngineDialog engine={none} owners={@owners} on.close={@is_adding = false}/>
  }
}

view EngineCard(engine: Engine, owners: [Person], may_change: Bool) {
  var is_editing = false

  <article class="card stack engine">
    <div class="row">
      <Locomotive livery={engine.plate.livery}/>
      if may_change {
        <button class="end" aria-label="Edit {engine.plate.name}" on.click={@is_editing = true}>
          "Edit"
        </button>
      }
    </div>
    <hgroup>
      <h2><EngineName plate={engine.plate}/></h2><p>"Owned by {engine.owner_name}"</p>
    </hgroup>
    if @is_editing {
      <EngineDialog engine={engine} owners={owners} on.close={@is_editing = false}/>
    }
  </article>
}
