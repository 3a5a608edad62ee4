// The only way for another module to reach the payments and refunds. As with the log, each of these
// takes a hire that the caller may see.
part of state

// These are in the order that they were recorded.
pub fn State.payments_of(self, hire: VisibleHire) -> List<(PaymentKey, Payment)> {
  @payments_under(hire.key)
}

fn State.payments_under(self, hire: HireKey) -> List<(PaymentKey, Payment)> {
  @payments.all().under(hire).to_list()
}

pub fn State.has_payments(self, hire: VisibleHire) -> Bool { @payments.count_under(hire.key) > 0 }

pub fn State.payment(self, hire: VisibleHire, id: Str) -> Payment? { @payments.get((hire.key, id)) }

pub fn State.add_payment(edit self, edit tx: Tx, hire: VisibleHire, payment: Payment) {
  @payments.insert((hire.key, tx.new_id()), payment)
}

pub fn State.void_payment(edit self, hire: VisibleHire, id: Str, voiding: rows.Voiding) {
  payment = @payment(hire, id) else panic("the caller has found it")
  @payments.put((hire.key, id), Payment { ..payment, voiding })
}
