// What staff do to other people's accounts. Each can change those of a lower rank, and managers can
// also demote or disable each other. Nobody can change their own, so a manager is always left.
//
// Nothing here sets a password or an address, since whoever can do that can sign in as anyone, and
// read what's private to them. People choose their own passwords, by a link that's mailed to them.
import calls
import server/backend { After, Staff, Tx }
import server/members
import server/password_reset
import ./access
import ./account
import ./account { UserName }
import ./account_mail
import ./roles
import ./roles { Role }
import ./rows
import ./state { database, State }
import ./today { today }

// If the role went to whoever joined first, a stranger could take over a new server. If no manager
// can sign in, a new ADMIN_EMAIL adds another, who can then disable the old ones.
pub fn add_first_admin() {
  members.add_admin_from_env_with(
    "ADMIN_EMAIL",
    "ADMIN_PASSWORD",
    database,
    Role.manager.rank(),
    (draft, admin) => { draft.state.names.insert(admin.id, "Railway manager") },
  )
}

pub data Person {
  key id: Text,
  name: Text,
  email: Text,
  role: Role,
  is_invited: Bool,
  is_disabled: Bool,
  may_change: Bool,
}

export query list(staff: Staff) -> List<Person> {
  database.members().list().items.map(member => Person {
    id: member.id,
    name: account.name_of(database.state(), member.id),
    email: member.name,
    role: roles.with_rank(member.role),
    is_invited: member.invited,
    is_disabled: member.disabled,
    may_change: member.role < staff.role
      or (member.role == staff.role
        and staff.role >= Role.manager.rank()
        and member.id != staff.id),
  })
}

// Adds a member, and mails them a link. Until they've used it, inviting them again sends a new one.
// Checking the mail settings needs a port, which a transaction can't use. So this returns `After`,
// and Invitation's `save` is the transaction.
export mutation invite(_: Staff, name: UserName, email: Text, role: Role) -> After<Invitation, ()> {
  account_mail.check_can_send()
  After(Invitation { name, email, role })
}

data Invitation { name: UserName, email: Text, role: Role }

Invitation is backend.Change {
  fn save(self, staff: Staff, edit db: State, edit tx: Tx) {
    if @role is not :owner { access.check_manager(staff) }
    id = send_invitation(staff, edit db, edit tx, @email)
    give_role(staff, db, edit tx, id, @role)
    db.names.put(id, @name)
  }
}

// Returns the account's id. An owner who's invited again may have had no way to sign in, so their
// week starts again. They already have a name, which someone who is new doesn't.
pub fn send_invitation(staff: Staff, edit db: State, edit tx: Tx, email: Str) -> Text {
  claim if succeeds and db.names.has(result) {
    every key: rows.HireKey {
      if db.hires.row(key)?.owner == result {
        db.reinvitations.get(result)?.date_for(key) == today(tx.now)
      }
    }
  }

  id = copy password_reset.invite(edit tx, email, members.as_staff(staff), database).id
  if db.names.has(id) { db.reinvitations.put(id, week_restart(db, id, tx.now)) }
  id
}

fn week_restart(db: State, owner_id: Str, now: Moment) -> rows.WeekRestart {
  rows.WeekRestart { on: today(now), hires: db.hires.all_with_key(it => it.owner, owner_id).keys() }
}

// Removes someone who hasn't accepted, which ends their link and frees their address.
export mutation withdraw(staff: Staff, edit db: State, edit tx: Tx, id: Text) {
  if access.is_an_owner(db, id) {
    fail calls.invalid(
      "They have an engine here, so their account has to stay. You can disable it."
    )
  }

  members.withdraw_invitation(edit tx, id, members.as_staff(staff), database)
  db.names.remove(id)
}

export mutation set_role(staff: Staff, edit db: State, edit tx: Tx, id: Text, role: Role) {
  access.check_manager(staff)
  give_role(staff, db, edit tx, id, role)
}

pub fn give_role(staff: Staff, db: State, edit tx: Tx, id: Str, role: Role) {
  claim if succeeds and role != :owner { not owns_anything(db, id) }

  if role is not :owner and access.is_an_owner(db, id) {
    fail calls.invalid(access.staff_cannot_own)
  }

  members.set_role(edit tx, id, role.rank(), members.as_staff(staff), database)
}

spec fn owns_anything(db: State, id: Str) -> Bool {
  (any engine_id: Text { db.engines.row(engine_id)?.owner_id == id })
    or any key: rows.HireKey { db.hires.row(key)?.owner == id }
}

// For someone who has left. They're signed out and can't sign in, and their rows stay.
export mutation set_disabled(
  staff: Staff,
  edit db: State,
  edit tx: Tx,
  id: Text,
  is_disabled: Bool,
) {
  if is_disabled {
    members.disable(edit tx, id, members.as_staff(staff), database)
  } else {
    enable(staff, edit db, edit tx, id)
  }
}

// An owner couldn't challenge anything while they were disabled, so their week starts again.
pub fn enable(staff: Staff, edit db: State, edit tx: Tx, id: Str) {
  spec was_disabled = (old tx).members.get(id)?.disabled == true
  claim if succeeds and was_disabled {
    every key: rows.HireKey {
      if db.hires.row(key)?.owner == id { db.enablings.get(id)?.date_for(key) == today(tx.now) }
    }
  }

  claim if succeeds and was_disabled { not db.reinvitations.has(id) }
  claim if not was_disabled {
    identical(db.enablings, (old db).enablings)
      and identical(db.reinvitations, (old db).reinvitations)
  }

  if tx.members.get(id)?.disabled == true {
    db.enablings.put(id, week_restart(db, id, tx.now))

    // Disabling them ended any link, so even an invitation from earlier today no longer counts.
    db.reinvitations.remove(id)
  }

  members.enable(edit tx, id, members.as_staff(staff), database)
}
