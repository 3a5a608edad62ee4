// The only way for another module to reach the payments and refunds. As with the log, each of these
// takes a hire that the caller may see.
part of state

// These are in the order that they were recorded.
pub fn State.payments_of(self, hire: VisibleHire) -> List<(PaymentKey, Payment)> {
  claim result == @saved_payments(hire.key)

  @payments_under(hire.key)
}

fn State.payments_under(self, hire: HireKey) -> List<(PaymentKey, Payment)> {
  claim result == @saved_payments(hire)

  found = @payments.all().under(hire).to_list()
  prove every (key, _) in found { key.0 == hire }
  prove every (key, payment) in found { identical(@payments.row(key), some(payment)) }
  prove every it in found { @payments.entries().has(it) }
  prove every it in found { @saved_payments(hire).has(it) }
  prove every it in @saved_payments(hire) { found.has(it) }
  proof same_members_sorted(found, @saved_payments(hire), (a, b) => a.0 < b.0)
  found
}

// What proofs mean by a hire's payments: all of the saved ones that have its key.
pub spec fn State.saved_payments(self, hire: HireKey) -> List<(PaymentKey, Payment)> {
  @payments.entries().filter(((key, _)) => key.0 == hire)
}

pub fn State.has_payments(self, hire: VisibleHire) -> Bool { @payments.count_under(hire.key) > 0 }

pub fn State.payment(self, hire: VisibleHire, id: Str) -> Payment? { @payments.get((hire.key, id)) }

pub fn State.add_payment(edit self, edit tx: Tx, hire: VisibleHire, payment: Payment) {
  claim has_paid_just(old self, self, hire.key, owed.pence_in(payment))

  @payments.insert((hire.key, tx.new_id()), payment)
}

pub fn State.void_payment(edit self, hire: VisibleHire, id: Str, voiding: rows.Voiding) {
  claim if (old self).payment(hire, id) is some(was) {
    has_paid_just(old self, self, hire.key, -owed.pence_in(was))
  }

  payment = @payment(hire, id) else panic("the caller has found it")
  @payments.put((hire.key, id), Payment { ..payment, voiding })
}

// ## For the proofs

// Whether what's paid on this hire has gone up by so much, and no other hire's payments differ.
pub spec fn has_paid_just(before: State, after: State, hire: HireKey, pence: Int) -> Bool {
  owed.pence_paid(after, hire) == owed.pence_paid(before, hire) + pence
    and every other: HireKey { other == hire or after.has_same_payments(before, other) }
}

pub spec fn State.has_same_payments(self, other: State, hire: HireKey) -> Bool {
  @saved_payments(hire) == other.saved_payments(hire)
    and @payments.count_in(:under(hire)) == other.payments.count_in(:under(hire))
}

// What's true at each line of a pay run.
pub spec fn has_only_settled(before: State, after: State) -> Bool {
  (every hire: HireKey {
    after.has_same_payments(before, hire)
      or (owed.pence_to_pay(before, hire) > 0 and owed.pence_to_pay(after, hire) == 0)
  })
    and every key: PaymentKey {
      identical(after.payments.row(key), before.payments.row(key))
        or (owed.pence_to_pay(before, key.0) > 0 and owed.pence_to_pay(after, key.0) == 0)
    }
}
