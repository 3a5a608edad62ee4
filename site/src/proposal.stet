// New terms: the manager's dialog that proposes them, and the notice that asks the owner.
import calls
import editing { Draft }
import widgets/dialog
import ../../share/pay
import ../../share/wording
import ../../src/overview { HirePage, HireSummary }
import ../../src/proposals { Proposal }
import ./hire_form { TermsFields }
import ./layout { FormButtons }

pub view ProposeDialog(hire: HireSummary, on.close) {
  var draft = Draft.of(hire.proposal?.proposed else hire.terms)

  <dialog.Dialog aria-label="Propose new terms" on.close={on.close()}>
    <form
      edits={edit @draft}
      key={hire.id}
      on.submit={
        await Server.proposals.propose(hire.id, form)
        on.close()
      }
    >
      <h2>"Propose new terms"</h2>
      <p>"Nothing changes until {hire.owner_name} accepts. They then apply to the whole season."</p>
      <TermsFields terms={edit @draft}/>
      <FormButtons submit="Propose them" on.cancel={on.close()}/>
    </form>
  </dialog.Dialog>
}

pub view ProposalNotice(page: HirePage, proposal: Proposal) {
  live decision = calls.deciding_on(proposal)
  live new_total = pay.pay_due(proposal.proposed, page.hire.tally).total

  <div class="panel row spread proposal">
    <div>
      <h2>"The railway has proposed new terms"</h2>
      <p>
        <strong>{wording.terms(proposal.proposed)}</strong>
        ", in place of {wording.terms(proposal.current)}."
      </p>
      <p class="muted">
        "They'd apply to the whole season. {wording.effect_on_total(page.hire.due.total, @new_total)}"
      </p>
    </div>
    <div class="row">
      if page.may.act_as_owner {
        <button class="primary" on.click={await Server.proposals.accept(@decision.seen)}>
          "Accept"
        </button>
        <button on.click={await Server.proposals.drop(@decision.seen)}>"Decline"</button>
      } else if page.may.manage {
        <button on.click={await Server.proposals.drop(@decision.seen)}>"Take them back"</button>
      }
    </div>
  </div>
}
