// How a hire's balance is shown.
import ../../share/pay { Balance }
import ../../share/wording

// As in "Owed £300", or just "Settled".
pub view BalanceBadge(balance: Balance) {
  live standing = wording.standing(balance)

  if balance.is_settled() {
    <span class="badge success">{@standing.0}</span>
  } else {
    <span class="badge" class.warning={balance.owed() > 0}>
      "{@standing.0} {wording.money(@standing.1)}"
    </span>
  }
}

pub view BalanceLine(balance: Balance) {
  <p class="row balance">
    <BalanceBadge balance={balance}/>
    <span class="muted">
      "{wording.money(balance.payable)} payable, {wording.money(balance.paid)} paid"
    </span>
  </p>
}

pub view BalanceFigures(balance: Balance) {
  live standing = wording.standing(balance)

  <dl class="stats balance">
    <div>
      <dt>"Payable"</dt>
      <dd>{wording.money(balance.payable)}</dd>
      <dd>
        if balance.is_final { "The final total" } else { "Any top-up waits for the closing" }
      </dd>
    </div>
    <div><dt>"Paid"</dt><dd>{wording.money(balance.paid)}</dd></div>
    <div><dt>{@standing.0}</dt><dd>{wording.money(@standing.1)}</dd></div>
  </dl>
}
