// New terms: the manager's dialog that proposes them, and the notice that asks the owner.
import calls { Seen }
import editing { Draft }
import widgets/dialog
import ../../share/pay
import ../../share/wording
import ../../src/overview { HirePage, HireSummary }
import ../../src/proposals { Proposal }
import ./hire_form { TermsFields }
import ./layout { FormButtons }
import ./swaps

pub view ProposeDialog(hire: HireSummary, memory: swaps.memory, on.close) {
  var draft = Draft.of(hire.proposal?.proposed else hire.terms)

  <dialog.Dialog aria-label="Propose new terms" on.close={on.close()}>
    <form
      edits={edit @draft}
      key={hire.id}
      on.submit={
        await Server.proposals.propose(hire.id, form)
        memory.start_over((hire.id, none))
        on.close()
      }
    >
      <h2>"Propose new terms"</h2>
      <p>"Nothing changes until {hire.owner_name} accepts. They then apply to the whole season."</p>
      <TermsFields terms={edit @draft}/>
      <FormButtons submit="Propose them" on.cancel={on.close()}/>
    </form>
  </dialog.Dialog>
}

pub view ProposalNotice(page: HirePage, proposal: Proposal, memory: swaps.memory) {
  live new_total = pay.pay_due(proposal.proposed, page.hire.tally).total

  // allow(unchecked-edit): The screen's memory stops a decision on an offer that has changed.
  live seen = Seen.of(proposal)

  fn accept() {
    await memory.decide(:offer(proposal), () => await Server.proposals.accept(@seen))
  }

  fn drop() {
    await memory.decide(:offer(proposal), () => await Server.proposals.drop(@seen))
  }

  <swaps.Shown matter={:offer(proposal)} memory={memory}/>
  <div class="panel row spread proposal">
    <div>
      <h2>"The railway has proposed new terms"</h2>
      <p>
        <strong>{wording.terms(proposal.proposed)}</strong>
        ", in place of {wording.terms(proposal.current)}."
      </p>
      <p class="muted">
        "They'd apply to the whole season. {wording.effect_on_total(page.hire.due.total, @new_total)}"
      </p>
    </div>
    <div class="row">
      if page.may.act_as_owner {
        <swaps.Button memory={memory} class="primary" on.press={await accept()}>
          "Accept"
        </swaps.Button>
        <swaps.Button memory={memory} on.press={await drop()}>"Decline"</swaps.Button>
      } else if page.may.manage {
        <swaps.Button memory={memory} on.press={await drop()}>"Take them back"</swaps.Button>
      }
    </div>
  </div>
}
