// What's still to settle in every season, by owner, and then every payment and refund.
import ../../share/hire_id { HireId }
import ../../share/pay
import ../../share/wording
import ../../src/account
import ../../src/payments { HireAccount }
import ./all_payments_table { AllPaymentsTable }
import ./balance { BalanceBadge }
import ./layout { Shell }
import ./locomotive { EngineName }
import ./pay_run { PayRun }

view PaymentsScreen() at "/payments" in Shell {
  live me = await Server.account.me()
  live books = await Server.payments.books()
  live unsettled = @books.hires.filter(hire => not hire.balance.is_settled())
  var picked: List<HireId> = []

  <title>"Payments"</title>
  <header>
    <hgroup>
      <h1>"Payments"</h1><p>"This covers every season. A top-up is owed once its season closes."</p>
    </hgroup>
  </header>
  if @unsettled.is_empty() {
    <p class="empty">"Every hire is settled."</p>
  } else {
    if @me.is_staff { <Totals hires={@unsettled} class="stats everyone"/> }
    <div class="cards">
      for hires in by_owner(@unsettled) key hires[0].owner_id {
        <OwnerCard hires={hires} may_pay={@me.is_manager} picked={edit @picked}/>
      }
    </div>
  }
  if @me.is_manager {
    <PayRun hires={@unsettled} today={@books.today} picked={edit @picked}/>
  }
  <section><h2>"All payments and refunds"</h2><AllPaymentsTable hires={@books.hires}/></section>
}

// Two owners may have the same name, so this goes by their ids.
fn by_owner(hires: [HireAccount]) -> List<List<HireAccount>> {
  var groups = Map<Text, List<HireAccount>>()
  for hire in hires.sorted_by(it => (it.season_began, it.plate.name.lower_ascii())) {
    groups.get_or_insert(hire.owner_id, []).push(hire)
  }

  groups.values().sorted_by(group => group[0].owner_name.lower_ascii())
}

view OwnerCard(hires: [HireAccount], may_pay: Bool, edit picked: List<HireId>) {
  <article class="card stack owner-balances">
    <h2>{hires[0].owner_name}</h2>
    <Totals hires={hires} class="stats"/>
    <ul class="list">
      for hire in hires {
        <li>
          if may_pay and hire.balance.owed() > 0 {
            <input
              type="checkbox"
              aria-label="Pay {hire.plate.number} {hire.plate.name} for {hire.season_name}"
              checked={@picked.has(hire.id)}
              on.change={
                if checked { @picked.push(hire.id) } else { @picked.retain(id => id != hire.id) }
              }
            />
          }
          <div>
            <a class="quiet" href={hire.id.address()}><EngineName plate={hire.plate}/></a>
            <small>{hire.season_name}</small>
          </div>
          <BalanceBadge balance={hire.balance}/>
        </li>
      }
    </ul>
  </article>
}

view Totals(hires: [HireAccount], ...dl) {
  live balances = hires.map(hire => hire.balance)
  live totals = pay.totals(@balances)

  <dl ...>
    <div><dt>"Total owed"</dt><dd>{wording.money(@totals.owed)}</dd></div>
    if @totals.excess > 0 {
      <div>
        <dt>"Total {wording.excess(@balances)}"</dt><dd>{wording.money(@totals.excess)}</dd>
      </div>
    }
  </dl>
}
