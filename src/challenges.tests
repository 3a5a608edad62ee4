import tasks
import test_tabs { css }
import server/scenarios
import ./helpers {
  book, busy_railway, challenge, date_of, open_day, record, refusal, seen_day, statuses,
}
import ./main { play }
import ./overview

with scenarios

test "upholding a challenge to a fault corrects the entry, and restores the guarantee" {
  play(() => {
    railway = busy_railway()
    id = challenge(railway.ann, railway.jenny, "02-07", :canceled)
    expect railway.ann.send(Server.overview.hire(railway.jenny)).hire.due.total == 1600
    railway.clerk.send(Server.challenges.answer(id, true, "We had no crew."))
    hire = railway.ann.send(Server.overview.hire(railway.jenny)).hire
    expect hire.days[1].status is :canceled and hire.days[1].note == "We had no crew."
    expect hire.due.total == 2000
    expect refusal(railway.manager, Server.challenges.answer(id, false, "No."))
      == "That challenge has already been upheld."
  })
}

test "a day that becomes a fault by a challenge still has to say what the fault was" {
  play(() => {
    railway = busy_railway()
    id = challenge(railway.ann, railway.jenny, "02-13", :fault)
    expect refusal(railway.clerk, Server.challenges.answer(id, true, each("", " ")))
      == "Say what the fault was, since it lowers the guarantee."
    railway.clerk.send(Server.challenges.answer(id, true, "Frozen injector"))
    day = copy railway.ann.send(Server.overview.hire(railway.jenny)).hire.days[2]
    expect day.status is :fault and day.note == "Frozen injector"
  })
}

test "a rejection needs a reason, and stands until the entry is changed" {
  play(() => {
    railway = busy_railway()
    (ann, clerk, jenny) = (railway.ann, railway.clerk, railway.jenny)
    id = challenge(ann, jenny, "02-13", :worked)
    expect refusal(clerk, Server.challenges.answer(id, false, " "))
      == "Tell the owner why the entry stands."
    clerk.send(Server.challenges.answer(id, false, "The line was shut."))
    expect statuses(ann, jenny)[2] is :canceled
    expect refusal(ann, Server.challenges.raise(seen_day(ann, jenny, "02-13"), :worked, "Again"))
      == "The railway has already answered a challenge to this entry."
    record(clerk, jenny, "02-13", :fault, "Frozen")
    _ = challenge(ann, jenny, "02-13", :worked)
  })
}

test "a rejection that was made before its day stands only until that day comes" with test_tabs {
  play(() => {
    var railway = busy_railway()
    jenny = copy railway.jenny
    record(railway.clerk, jenny, "03-06", :fault, "Tubes")
    first = challenge(railway.ann, jenny, "03-06", :canceled)
    railway.clerk.send(Server.challenges.answer(first, false, "She's in bits."))

    railway.skip_to(date_of("03-05"))
    again = Server.challenges.raise(seen_day(railway.ann, jenny, "03-06"), :canceled, "Again")
    expect refusal(railway.ann, again)
      == "The railway has already answered a challenge to this entry, so it stands until Sat 6 Mar."
    early = open_day(railway.ann, jenny, "03-06")
    expect not early.is_visible("Challenge this entry")
    expect early.has_text(css("dialog"), "so it stands until the day comes.")

    railway.skip_to(date_of("03-06"))
    on_the_day = open_day(railway.ann, jenny, "03-06")
    on_the_day.click("Challenge this entry")
    expect on_the_day.texts(css("dialog fieldset label")) == ["Worked", "Canceled by the railway"]
    second = challenge(railway.ann, jenny, "03-06", :worked, "She ran after all.")
    railway.clerk.send(Server.challenges.answer(second, false, "That was another engine."))

    railway.skip_to(date_of("03-07"))
    third = Server.challenges.raise(seen_day(railway.ann, jenny, "03-06"), :worked, "Again")
    expect refusal(railway.ann, third)
      == "The railway has already answered a challenge to this entry."
    record(railway.clerk, jenny, "03-06", :fault, "Tubes, and a spring")
    _ = challenge(railway.ann, jenny, "03-06", :worked)
  })
}

test "a challenged entry is left alone until the challenge ends" {
  play(() => {
    railway = busy_railway()
    (ann, clerk, jenny) = (railway.ann, railway.clerk, railway.jenny)
    id = challenge(ann, jenny, "03-06", :canceled)
    seen = seen_day(clerk, jenny, "03-06")
    for call in [Server.log.record(seen, :fault, "Tubes"), Server.log.unbook(seen)] {
      expect refusal(clerk, call) == "The owner has challenged Sat 6 Mar, so answer that first."
    }

    expect refusal(ann, Server.challenges.raise(seen, :fault, "Also"))
      == "You've already challenged Sat 6 Mar."
    ann.send(Server.challenges.withdraw(id))
    record(clerk, jenny, "03-06", :fault, "Tubes")
  })
}

test "a challenge has to ask for something that could be so" {
  play(() => {
    railway = busy_railway()
    (ann, jenny) = (railway.ann, railway.jenny)
    expect refusal(
      ann,
      Server.challenges.raise(seen_day(ann, jenny, "02-07"), each(:fault, :booked), "So"),
    ) == "Choose what the entry should say instead."
    expect refusal(ann, Server.challenges.raise(seen_day(ann, jenny, "03-06"), :worked, "So"))
      == "Sat 6 Mar hasn't come yet, so it can't have been worked."
  })
}

test "upholding a challenge can't take an engine past its maximum" {
  play(() => {
    railway = busy_railway()
    (clerk, jenny) = (railway.clerk, railway.jenny)
    book(clerk, jenny, ["04-01", "04-02", "04-03", "04-04", "04-05", "04-06"])
    upholding = Server.challenges.answer(challenge(railway.ann, jenny, "02-13", :worked), true, "")
    expect refusal(clerk, upholding)
      == "That would make 9 days booked or worked, and the maximum is 8."
    record(clerk, jenny, "04-06", :canceled)
    clerk.send(upholding)
  })
}

test "only the owner raises or withdraws a challenge, and only staff answer" {
  play(() => {
    railway = busy_railway()
    raising = Server.challenges.raise(seen_day(railway.ann, railway.jenny, "02-13"), :worked, "So")
    id = challenge(railway.ann, railway.jenny, "02-07", :worked)
    for call in [raising, Server.challenges.withdraw(id)] {
      expect refusal(railway.manager, call) == "Only the engine's owner can do that."
      expect refusal(railway.bo, call) == "There's no such hire."
    }

    expect railway.ann.send(Server.challenges.answer(id, true, "")) fails e and e.kind is :forbidden
  })
}

test "if a challenge is upheld, rejected and withdrawn at once, just one of those happens" {
  play(() => {
    railway = busy_railway()
    id = challenge(railway.ann, railway.jenny, "02-07", :worked)
    attempts = [
      railway.clerk.new_call(Server.challenges.answer(id, true, "Yes.")),
      railway.manager.new_call(Server.challenges.answer(id, false, "No.")),
      railway.ann.new_call(Server.challenges.withdraw(id)),
    ]

    simulate(only: [], () => {
      replies = tasks.map_index(3, i => attempts[i].send().status())
      expect replies.sorted() == [200, 400, 400]
      expect (statuses(railway.ann, railway.jenny)[1] is :worked) == (replies[0] == 200)
    })
  })
}

test "a day's fourth challenge can't be withdrawn, so staff get to answer it" with test_tabs {
  play(() => {
    railway = busy_railway()
    (ann, jenny) = (railway.ann, railway.jenny)
    for _ in 0..3 {
      ann.send(Server.challenges.withdraw(challenge(ann, jenny, "02-07", :worked)))
    }

    tab = open_day(ann, jenny, "02-07")
    tab.click("Challenge this entry")
    expect tab.is_visible("This day has had several challenges, so this one can't be withdrawn.")
    id = challenge(ann, jenny, "02-07", :worked)
    expect refusal(ann, Server.challenges.withdraw(id))
      == "Only a day's first 3 challenges can be withdrawn, so the railway has to answer this one."
    tab.reload()
    expect tab.is_visible("I was there.") and not tab.is_visible("Withdraw it")

    // Other days aren't affected, and the owner is still heard.
    ann.send(Server.challenges.withdraw(challenge(ann, jenny, "02-13", :worked)))
    railway.clerk.send(Server.challenges.answer(id, true, ""))
    expect statuses(ann, jenny)[1] is :worked
  })
}

test "a replaced challenge is refused just as anything else that has changed is" {
  expect Seen.of(1).check_unchanged(2) fails usual and usual == refusal_as_changed()
}

test "a challenge that has ended is refused as that, even on a day that has had too many" {
  play(() => {
    railway = busy_railway()
    (ann, jenny) = (railway.ann, railway.jenny)
    for _ in 0..3 {
      ann.send(Server.challenges.withdraw(challenge(ann, jenny, "02-07", :worked)))
    }

    fourth = challenge(ann, jenny, "02-07", :worked)
    railway.clerk.send(Server.challenges.answer(fourth, false, "No."))
    expect refusal(ann, Server.challenges.withdraw(fourth))
      == "That challenge has already been rejected."
    _ = challenge(ann, jenny, "02-07", :canceled)
    expect refusal(ann, Server.challenges.withdraw(fourth)) == refusal_as_changed().message
  })
}
