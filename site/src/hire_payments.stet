// The part of a hire's page that says what's been paid.
import ../../src/overview { HirePage }
import ./balance { BalanceFigures }
import ./payments_table { HirePaymentsTable }

pub view HirePayments(page: HirePage) {
  <section class="payments">
    <header><h2>"Payments"</h2></header>
    <BalanceFigures balance={page.hire.balance}/>
    if page.payments.is_empty() {
      <p class="muted">"No payments have been recorded."</p>
    } else {
      <HirePaymentsTable listed={page.payments}/>
    }
  </section>
}
