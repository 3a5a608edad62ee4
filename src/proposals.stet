// Changing a hire's terms. A manager proposes new ones, and they count once the owner accepts.
import calls { Edit, Seen }
import time { Date }
import server/backend { Staff, Tx, User }
import server/private_rows { Private }
import ../share/hire_id { HireId }
import ../share/pay { Terms }
import ../share/wording
import ./access { VisibleHire }
import ./notices
import ./rows { Hire }
import ./state { State }
import ./today { today }

pub data Proposal { hire: HireId, current: Terms, proposed: Terms }
pub data EarlierTerms { terms: Terms, replaced_on: Date }

// A proposal lapses when its season closes.
pub fn proposal_of(db: State, hire: VisibleHire) -> Proposal? {
  if access.season_of(db, hire).is_closed() { return none }
  Proposal { hire: hire.id(), current: hire.saved.terms, proposed: try hire.saved.proposed }
}

pub fn earlier_terms(hire: VisibleHire) -> List<EarlierTerms> {
  hire.saved.earlier.map(it => EarlierTerms { terms: it.terms, replaced_on: it.replaced_on })
}

// This replaces any proposal that's still waiting.
// allow(mass-assignment): A manager sets every one of the terms.
export mutation propose(
  staff: Staff,
  edit db: State,
  edit tx: Tx,
  id: HireId,
  change: Edit<Terms>,
) -> Terms {
  access.check_manager(staff)
  hire = access.hire_to_change(db, User.of_staff(staff), id)
  terms = change.over(hire.saved.proposed else hire.saved.terms)
  if terms == hire.saved.terms { fail calls.invalid("Those are the terms already.") }
  check_fits_log(db, hire, terms)
  save(edit db, hire, Hire { ..hire.saved, proposed: terms })
  notices.tell_owner(db, edit tx, hire, "the railway has proposed new terms")
  terms
}

// allow(mass-assignment): The terms that were seen are only compared.
export mutation accept(user: User, edit db: State, edit tx: Tx, seen: Seen<Proposal>) {
  hire = access.own_hire(db, user, seen.value.hire)
  terms = proposed_as_seen(db, hire, seen)
  var changed = Hire { ..hire.saved, terms, proposed: none }
  changed.earlier.push(rows.ReplacedTerms { terms: hire.saved.terms, replaced_on: today(tx.now) })
  save(edit db, hire, changed)
}

// The owner declines a proposal, or a manager takes it back.
// allow(mass-assignment): The terms that were seen are only compared.
export mutation drop(user: User, edit db: State, seen: Seen<Proposal>) {
  hire = access.hire_to_negotiate(db, user, seen.value.hire)
  _ = proposed_as_seen(db, hire, seen)
  save(edit db, hire, Hire { ..hire.saved, proposed: none })
}

fn proposed_as_seen(db: State, hire: VisibleHire, seen: Seen<Proposal>) -> Terms {
  proposal = proposal_of(db, hire) else fail calls.invalid("Those terms are no longer on offer.")
  seen.check_unchanged(proposal)
  proposal.proposed
}

fn check_fits_log(db: State, hire: VisibleHire, terms: Terms) {
  taken = db.days_taken(hire)
  if taken > terms.maximum_days {
    fail calls.invalid(
      "The log has {wording.days(taken)} booked or worked, so the maximum can't be {terms.maximum_days}."
    )
  }
}

// More days may have been booked since the terms were proposed, so they're tested again.
fn save(edit db: State, hire: VisibleHire, changed: Hire) {
  check_fits_log(db, hire, changed.terms)
  db.hires.put(hire.key, Private(hire.owner_id, changed))
}
