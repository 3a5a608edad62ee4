// The form in which a manager pays the hires that they've picked all that each is owed.
import calls
import time { Date }
import widgets/toasts
import ../../share/hire_id { HireId }
import ../../share/wording
import ../../src/payments { HireAccount, Owing }
import ./payment_forms { DateAndReference }

pub view PayRun(hires: [HireAccount], today: Date, edit picked: List<HireId>) {
  live owed = hires
    .map(hire => Owing { hire: hire.id, amount: hire.balance.owed() })
    .filter(it => it.amount > 0)
  live run = @owed.filter(it => @picked.has(it.hire))
  live total = wording.money(@run.sum(it => it.amount))
  live decision = calls.deciding_on(@run)

  if @owed.is_empty() { return }

  // allow(unchecked-edit): This form only adds payments, and suggests today's date.
  <form
    class="panel pay-run"
    on.submit={
      await Server.payments.run(@decision.seen, form)
      toasts.show("The pay run is recorded.", kind: :success)
      @picked = []
      form.reset()
    }
  >
    <h2>"A pay run"</h2>
    <p class="amount" role="status">
      if @run.is_empty() {
        "Pick hires above, and each gets a payment of all that it's owed."
      } else {
        <strong>{@total}</strong> " for {@run.size.with_noun("hire", "hires")}"
      }
    </p>
    <div class="field-row"><DateAndReference today={today}/></div>
    <footer>
      <button class="primary" disabled={@run.is_empty()}>"Record the pay run"</button>
      <button type="button" on.click={@picked = @owed.map(it => it.hire)}>
        "Pick all that are owed"
      </button>
    </footer>
  </form>
}
