// The dialogs in which a manager records a payment or a refund, or voids one.
import time { Date }
import widgets/dialog
import widgets/toasts
import ../../share/pay { Kind }
import ../../share/railway
import ../../share/wording
import ../../src/overview { HirePage }
import ../../src/payments { Payment }
import ./layout { Field, FormButtons }
import ./locomotive { EngineName }

pub view PaymentDialog(page: HirePage, kind: Kind, on.close) {
  live hire = page.hire

  <dialog.Dialog aria-label="Record a {kind.name}" on.close={on.close()}>
    // allow(unchecked-edit): This form only adds a payment, and suggests today's date.
    <form
      on.submit={
        await Server.payments.record(@hire.id, kind, form)
        toasts.show("The {kind.name} is recorded.", kind: :success)
        on.close()
      }
    >
      <hgroup>
        <h2>"Record a {kind.name}"</h2>
        <p>
          <EngineName plate={@hire.plate}/>
          ", {if kind is :payment { "to" } else { "from" }} {@hire.owner_name}"
        </p>
      </hgroup>
      <p class="muted" role="status">
        "It can be up to {wording.money(@hire.balance.most(kind))}."
      </p>
      <Field label="Amount ({railway.currency_sign})" name="amount" inputmode="decimal" required/>
      <DateAndReference today={page.today}/>
      <FormButtons submit="Record the {kind.name}" on.cancel={on.close()}/>
    </form>
  </dialog.Dialog>
}

pub view DateAndReference(today: Date) {
  <Field label="Date" name="date" type="date" value="{today}" required/>
  <Field label="Reference, if any" name="reference"/>
}

pub view VoidDialog(payment: Payment, on.close) {
  <dialog.Dialog aria-label="Void a {payment.kind.name}" on.close={on.close()}>
    <form
      on.submit={
        await Server.payments.void(payment.id, form)
        on.close()
      }
    >
      <h2>"Void the {describe(payment)}?"</h2>
      <p>"It will stay in view, but no longer count. This can't be undone."</p>
      <div><label>"Reason, for the owner" <textarea name="reason" required></textarea></label></div>
      <FormButtons submit="Void it" on.cancel={on.close()}/>
    </form>
  </dialog.Dialog>
}

pub fn describe(payment: Payment) -> Text {
  "{payment.kind.name} of {wording.money(payment.amount)} on {wording.full_date(payment.date)}"
}
