// The part of a hire's page that says what's been paid.
import ../../share/pay { Kind }
import ../../src/overview { HirePage }
import ../../src/payments { Payment }
import ./balance { BalanceFigures }
import ./hire_payments_table { HirePaymentsTable }
import ./payment_forms { PaymentDialog, VoidDialog }

pub view HirePayments(page: HirePage) {
  var recording: Kind? = none
  var voiding: Payment? = none

  <section class="payments">
    <header>
      <h2>"Payments"</h2>
      for kind in Kind.all if page.may.pay and page.hire.balance.most(kind) > 0 {
        <button class="actions" on.click={@recording = kind}>"Record a {kind.name}"</button>
      }
    </header>
    <BalanceFigures balance={page.hire.balance}/>
    if page.payments.is_empty() {
      <p class="muted">"No payments have been recorded."</p>
    } else {
      <HirePaymentsTable listed={page.payments} may_void={page.may.pay} on.void={@voiding = value}/>
    }
  </section>
  if @recording is some(kind) {
    <PaymentDialog page={page} kind={kind} on.close={@recording = none}/>
  }
  if @voiding is some(payment) {
    <VoidDialog key={payment.id} payment={payment} on.close={@voiding = none}/>
  }
}
