import tasks
import server/scenarios { checkpoint, kill, last_as_reply, start }
import ../share/pay { Terms }
import ./challenges
import ./helpers {
  balance, challenge, date_of, invited, news_for, paying, propose, record, refunding, refusal,
  usual_terms, voiding, worked_railway,
}
import ./main { play }
import ./overview
import ./proposals

with scenarios

test "a manager pays a hire in two parts, and its owner is mailed no figure" {
  play(() => {
    railway = worked_railway()
    (manager, ann, jenny) = (railway.manager, railway.ann, railway.jenny)
    expect balance(ann, jenny) == "£800 payable, £0 paid, Owed £800"
    since = checkpoint()
    manager.send(paying(jenny, 500, "02-28", "BACS 0228"))
    expect balance(ann, jenny) == "£800 payable, £500 paid, Owed £300"
    expect news_for("ann", since).size == 1 and news_for("bo", since).is_empty()
    expect last_as_reply(since.outgoing_calls("MAIL ann")).body.lines() == [
      "Jenny: the railway has recorded a payment.",
      "",
      "To see the details, open https://app.example{jenny.address()}",
    ]

    expect refusal(manager, paying(jenny, 300.01)) == "The most that can be paid is £300."
    expect refusal(manager, paying(jenny, 1, "03-02")) == "The date can't be later than today."
    expect refusal(manager, refunding(jenny, 0.01)) == "The most that can be refunded is £0."
    expect refusal(railway.clerk, paying(jenny, 1)) == "Only a manager can do that."
    expect ann.post_call(paying(jenny, 1)).status() == 403
    expect news_for("ann", since).size == 1

    manager.send(paying(jenny, 300))
    expect balance(ann, jenny) == "£800 payable, £800 paid, Settled £0"
  })
}

test "the server refuses what a form would, if it's sent anyway" {
  play(() => {
    railway = worked_railway()
    (manager, jenny) = (railway.manager, railway.jenny)
    manager.send(paying(jenny, 500))
    payment = manager.new_call(paying(jenny, 7.77, reference: "REF"))
    mistake = manager.new_call(voiding(manager, jenny, reason: "WHY"))
    for (call, sent, forged) in [
      (payment, "7.77", "0"),
      (payment, "7.77", "-1"),
      (payment, "7.77", "1.005"),
      (payment, "7.77", "92233720368547758.07"),
      (payment, "REF", "x".repeat(61)),
      (mistake, "WHY", " "),
      (mistake, "WHY", "x".repeat(501)),
    ] {
      expect (forged, manager.post(call.path, call.body.replace(sent, forged)).status())
        == (forged, 400)
    }

    expect balance(manager, jenny) == "£800 payable, £500 paid, Owed £300"
    for call in [payment, mistake] { expect manager.post(call.path, call.body).status() == 200 }
  })
}

test "if two managers each pay most of what's owed at once, one is refused" {
  play(() => {
    railway = worked_railway()
    managers = [copy railway.manager, invited("di", :manager).0]
    attempts = managers.map(manager => manager.new_call(paying(railway.jenny, 500)))
    simulate(only: [], () => {
      expect tasks.map_index(2, i => attempts[i].send().status()).sorted() == [200, 400]
      expect balance(railway.ann, railway.jenny) == "£800 payable, £500 paid, Owed £300"
    })
  })
}

test "a payment that's sent again is saved once, even after a restart" {
  play(() => {
    railway = worked_railway()
    railway.manager.send(paying(railway.jenny, 500))

    // A page sends each try of a call with the same key.
    manager = railway.manager.with_header("idempotency-key", "6f1c0d52-8a7e-4b39-9d14-2c5e7a90b3f8")
    attempt = manager.new_call(paying(railway.jenny, 100))
    for _ in 0..2 {
      for _ in 0..2 { expect attempt.send().status() == 200 }
      kill()
      start([])
      expect balance(railway.ann, railway.jenny) == "£800 payable, £600 paid, Owed £200"
    }
  })
}

test "a correction leaves a hire paid ahead, and its top-up is paid after the closing" {
  is_challenged = each(true, false)
  play(() => {
    var railway = worked_railway()
    jenny = copy railway.jenny
    railway.manager.send(paying(jenny, 800))
    if is_challenged {
      id = challenge(railway.ann, jenny, "02-07", :fault)
      railway.clerk.send(Server.challenges.answer(id, true, "Tubes"))
    } else {
      record(railway.clerk, jenny, "02-07", :fault, "Tubes")
    }

    expect balance(railway.ann, jenny) == "£400 payable, £800 paid, Paid ahead £400"
    expect refusal(railway.manager, paying(jenny, 0.01)) == "The most that can be paid is £0."

    railway.close_on(date_of("06-08"))
    expect balance(railway.ann, jenny) == "£1,600 payable, £800 paid, Owed £800"
    railway.skip_to(date_of("06-09"))
    checklist = railway.summary()
    railway.manager.send(paying(jenny, 800, "06-09"))
    expect balance(railway.ann, jenny) == "£1,600 payable, £1,600 paid, Settled £0"
    expect railway.summary() == checklist and checklist.total == 1600
  })
}

test "cheaper terms leave a hire overpaid, and a refund has to be voided before its payment" {
  play(() => {
    var railway = worked_railway()
    jenny = copy railway.jenny
    railway.manager.send(paying(jenny, 800))
    cheaper = propose(railway.manager, jenny, Terms { ..usual_terms, daily_fee: 100 })
    expect balance(railway.ann, jenny) == "£800 payable, £800 paid, Settled £0"
    railway.ann.send(Server.proposals.accept(cheaper))
    expect balance(railway.ann, jenny) == "£200 payable, £800 paid, Paid ahead £600"

    railway.close_on(date_of("06-08"))
    expect balance(railway.ann, jenny) == "£500 payable, £800 paid, Overpaid £300"
    expect refusal(railway.manager, refunding(jenny, 300.01))
      == "The most that can be refunded is £300."
    since = checkpoint()
    railway.manager.send(refunding(jenny, 300))
    expect balance(railway.ann, jenny) == "£500 payable, £500 paid, Settled £0"
    expect news_for("ann", since) == ["Jenny: the railway has recorded a refund."]

    (refund, payment) = (voiding(railway.manager, jenny, 0), voiding(railway.manager, jenny, 1))
    expect refusal(railway.manager, payment)
      == "That would take what's paid below £0. Void a refund first."
    railway.manager.send(refund)
    expect balance(railway.ann, jenny) == "£500 payable, £800 paid, Overpaid £300"
    railway.manager.send(payment)
    expect balance(railway.ann, jenny) == "£500 payable, £0 paid, Owed £500"
    expect news_for("ann", since)[1..]
      == ["Jenny: the railway has voided a refund.", "Jenny: the railway has voided a payment."]
  })
}

test "a payment is voided once, by a manager, and neither restarts the week" {
  play(() => {
    var railway = worked_railway()
    (jenny, since) = (copy railway.jenny, checkpoint())
    railway.skip_to(date_of("06-05"))
    railway.manager.send(paying(jenny, 500, "06-05"))
    mistake = voiding(railway.manager, jenny, reason: "Wrong engine")
    expect refusal(railway.clerk, mistake) == "Only a manager can do that."
    expect railway.ann.post_call(mistake).status() == 403
    railway.manager.send(mistake)
    expect balance(railway.ann, jenny) == "£800 payable, £0 paid, Owed £800"
    expect refusal(railway.manager, mistake) == "That payment is already void."
    expect news_for("ann", since)
      == ["Jenny: the railway has recorded a payment.", "Jenny: the railway has voided a payment."]

    railway.close_on(date_of("06-08"))
    expect balance(railway.ann, jenny) == "£2,000 payable, £0 paid, Owed £2,000"
  })
}

test "if two voids and a refund race, what's paid doesn't go below nothing" {
  play(() => {
    railway = worked_railway()
    (manager, jenny) = (railway.manager, railway.jenny)
    manager.send(paying(jenny, 800))
    record(railway.clerk, jenny, "02-07", :canceled)
    attempts = [
      manager.new_call(refunding(jenny, 400)),
      manager.new_call(voiding(manager, jenny)),
      invited("di", :manager).0.new_call(voiding(manager, jenny)),
    ]

    simulate(only: [], () => {
      replies = tasks.map_index(3, i => attempts[i].send().status())
      expect replies.sorted() == [200, 400, 400]
      expect railway.ann.send(Server.overview.hire(jenny)).hire.balance.paid
        == if replies[0] == 200 { 400 } else { 0 }
    })
  })
}

test "payments go by date, newest first, and then the last recorded comes first" {
  play(() => {
    railway = worked_railway()
    for (date, reference) in [("02-20", "a"), ("03-01", "b"), ("01-01", "c"), ("02-20", "d")] {
      railway.manager.send(paying(railway.jenny, 1, date, reference))
    }

    page = railway.ann.send(Server.overview.hire(railway.jenny))
    expect page.payments.map(it => it.reference) == ["b", "d", "a", "c"]
  })
}
