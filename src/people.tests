import test_tabs { css, open_tab }
import server/scenarios { anonymous, checkpoint }
import ./helpers { id_of, invited, join_by_form, mailed_code, open_railway, signed_in }
import ./main { play }
import ./people
import ./reset

test "a manager invites someone as a clerk, demotes them, and disables them"
    with scenarios, test_tabs {
  play(() => {
    (office, since) = (signed_in("admin").open_tab("/"), checkpoint())
    office.click("Account")
    office.click("People")
    office.click("Invite someone")
    office.type("Their name", "ann")
    office.type("Their email", "ann@example.com")
    office.type("Their role", "clerk")
    office.click("Invite")
    anonymous().send(Server.reset.set_password(mailed_code("ann", since), "a-password"))

    ann = signed_in("ann")
    expect ann.send(Server.people.list()).size == 2
    office.click("Change ann@example.com")
    office.click("Make owner")
    expect ann.send(Server.people.list()) fails e and e.kind is :forbidden
    office.click("Change ann@example.com")
    office.click("Disable")
    expect ann.send(Server.people.list()) fails e and e.kind is :signed_out
  })
}

test "a clerk can't give a role, or change their equals or a manager" with scenarios {
  play(() => {
    ((ann, _), _) = (invited("ann", :clerk), invited("bo", :clerk))
    inviting = Server.people.invite("cy", "cy@example.com", :clerk)
    expect ann.send(inviting) fails e and e.kind is :forbidden
    for person in ann.send(Server.people.list()) {
      expect ann.send(Server.people.set_disabled(person.id, true)) fails e and e.kind is :forbidden
    }
  })
}

test "a manager can disable another, even the first, but not themselves" with scenarios {
  play(() => {
    ((ann, ann_id), first) = (invited("ann", :manager), signed_in("admin"))
    ann.send(Server.people.set_disabled(id_of(ann, "admin"), true))
    expect first.send(Server.people.list()) fails e and e.kind is :signed_out
    expect ann.send(Server.people.set_disabled(ann_id, true)) fails e and e.kind is :forbidden
  })
}

test "withdrawing an invitation ends its link, and a visitor can still join"
    with scenarios, test_tabs {
  play(() => {
    (railway, since) = (open_railway(), checkpoint())
    railway.invite("di")
    code = mailed_code("di", since)
    office = railway.clerk.open_tab("/people")
    office.click("Change di@example.com")
    office.click("Withdraw the invitation")
    expect office.texts(css("tbody td:first-child")) == ["ann", "bo", "cy", "Railway manager"]

    dis = open_tab("/reset#{code}", browser: "Di's")
    dis.type("Password", "a-password")
    dis.click("Set password")
    expect dis.is_visible("This link has been used or has expired.")

    eds = open_tab("/", browser: "Ed's")
    join_by_form(eds, "ed")
    expect eds.texts(css("h1, .empty p")) == [
      "My engines",
      "Your engines will be here once the railway's manager has hired them for a season.",
    ]
  })
}
