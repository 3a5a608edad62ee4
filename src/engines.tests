import calls { Edit }
import test_tabs { css }
import server/members
import server/saved_state
import server/scenarios
import ./helpers { engine_details, id_of, invited, refusal, signed_in }
import ./main { play }
import ./people

test "a manager adds an engine, and later gives it a new owner" with scenarios, test_tabs {
  play(() => {
    ((_, ann), (_, bo)) = (invited("ann"), invited("bo"))
    tab = signed_in("admin").open_tab("/engines")
    tab.click("New engine")
    tab.type("Name or class", "Jenny")
    tab.type("Number", "1369")
    tab.type("Owner", ann)
    tab.click("Save engine")
    expect tab.texts(css(".engine h2, .engine hgroup p")) == ["1369 Jenny", "Owned by ann"]
    tab.click("Edit Jenny")
    tab.type("Owner", bo)
    tab.click("Save engine")
    expect tab.texts(css(".engine h2, .engine hgroup p")) == ["1369 Jenny", "Owned by bo"]
  })
}

test "nobody is both an owner and one of the staff" with scenarios {
  play(() => {
    (manager, (_, clerk_id)) = (signed_in("admin"), invited("cy", :clerk))
    expect refusal(manager, Server.engines.add(engine_details("Jenny", clerk_id)))
      == access.staff_cannot_own

    manager.send(Server.people.invite("ann", "ann@example.com", :owner))
    ann_id = id_of(manager, "ann")
    _ = manager.send(Server.engines.add(engine_details("Jenny", ann_id)))
    expect refusal(manager, Server.people.set_role(ann_id, :clerk)) == access.staff_cannot_own
    expect refusal(manager, Server.people.invite("ann", "ann@example.com", :clerk))
      == access.staff_cannot_own
  })
}

test "an engine always has an owner with an account" with scenarios {
  play(() => {
    manager = signed_in("admin")
    expect refusal(manager, Server.engines.add(engine_details("Jenny", "nobody")))
      == "Choose an owner."

    manager.send(Server.people.invite("ann", "ann@example.com", :owner))
    ann_id = id_of(manager, "ann")
    _ = manager.send(Server.engines.add(engine_details("Jenny", ann_id)))
    expect refusal(manager, Server.people.withdraw(ann_id)).starts_with("They have an engine here")
  })
}

fn manor(number: Str, name: Str, owner_id: Str) -> EngineDetails {
  EngineDetails { number, name, owner_id }
}

test "an engine can't be added twice, or be changed into another" with scenarios {
  play(() => {
    (manager, (_, ann)) = (signed_in("admin"), invited("ann"))
    taken = "There's already an engine 7820 Dinmore Manor."
    _ = manager.send(Server.engines.add(manor("7820", "Dinmore Manor", ann)))
    expect refusal(manager, Server.engines.add(manor("7820", " dinmore MANOR ", ann))) == taken

    other = manor("7821", "Dinmore Manor", ann)
    id = manager.send(Server.engines.add(other))
    renumbering = Edit.of(other, manor("7820", "Dinmore Manor", ann))
    expect refusal(manager, Server.engines.update(id, renumbering)) == taken
  })
}

test "either of two copies that are already saved can have its livery changed" {
  var db = state.sample_state(), tx = saved_state.fake_tx("manager", Moment.epoch())
  ann = members.add_account(edit tx, "ann", members.no_password(), state.database).id
  saved = rows.Engine { number: "7820", name: "Dinmore Manor", livery: :green, owner_id: ann }
  for id in ["one", "other"] { db.engines.insert(id, saved) }
  id = each("one", "other")
  save(edit db, tx, id, EngineDetails { ..details_of(saved), livery: :blue })
  expect db.engines.get(id)?.livery == some(:blue)
}
