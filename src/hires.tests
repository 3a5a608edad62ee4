import server/scenarios { day, move_clock }
import ./helpers { date_of, open_railway, propose, refusal, removal, usual_terms }
import ./main { play }
import ./overview
import ./proposals

test "an engine is hired once for a season, and only by a manager" with scenarios {
  play(() => {
    railway = open_railway()
    hiring = Server.hires.add(railway.season_id, railway.jenny.engine_id, usual_terms)
    expect refusal(railway.manager, hiring) == "Jenny is already hired for Spring."
    expect refusal(railway.clerk, removal(railway.manager, railway.jenny))
      == "Only a manager can do that."
    railway.manager.send(removal(railway.manager, railway.jenny))
    expect refusal(railway.clerk, hiring) == "Only a manager can do that."
    railway.manager.send(hiring)
  })
}

test "terms that make no sense are refused, even if they skip the page" with scenarios {
  play(() => {
    railway = open_railway()
    railway.manager.send(removal(railway.manager, railway.jenny))
    hiring = Server.hires.add(railway.season_id, railway.jenny.engine_id, usual_terms)
    for (sent, tampered) in [(`"minimum_days":5`, `"minimum_days":9`), (`400.00`, `-400.00`)] {
      expect railway.manager.post(hiring.path, hiring.body.replace(sent, tampered)).status() == 400
    }
  })
}

test "a removal that arrives late leaves the hire that took the mistaken one's place"
    with scenarios {
  play(() => {
    railway = open_railway()
    (manager, jenny) = (railway.manager, railway.jenny)
    late = removal(manager, jenny)
    manager.send(removal(manager, jenny))
    manager.send(Server.hires.add(jenny.season_id, jenny.engine_id, Terms {
      ..usual_terms,
      daily_fee: 450,
    }))

    expect manager.send(late) fails e and e.code == "changed_elsewhere"
  })
}

test "after a week the railway can't drop an idle engine" with scenarios {
  play(() => {
    railway = open_railway()
    move_clock(day * 8)
    expect refusal(railway.manager, removal(railway.manager, railway.jenny))
      == "This engine was first hired for the season over a week ago, so the railway is held to it."
  })
}

test "the railway can't get out of terms that the owner has accepted" with scenarios {
  play(() => {
    railway = open_railway()
    (manager, ann, jenny) = (railway.manager, railway.ann, railway.jenny)
    ann.send(Server.proposals.accept(propose(manager, jenny, Terms {
      ..usual_terms,
      daily_fee: 900,
    })))

    expect refusal(manager, removal(manager, jenny))
      == "The owner has accepted terms for this hire, so the railway is held to it."
    page = manager.send(Server.overview.hire(jenny))
    expect page.hire.due.total == 4500 and not page.may.remove
  })
}

test "the week for dropping runs from the first hire, and not from the one that replaced it"
    with scenarios {
  date = each("03-08", "03-09")
  play(() => {
    var railway = open_railway()
    jenny = copy railway.jenny
    railway.skip_to(date_of("03-06"))
    railway.manager.send(removal(railway.manager, jenny))
    railway.manager.send(Server.hires.add(jenny.season_id, jenny.engine_id, usual_terms))
    railway.skip_to(date_of(date))
    expect railway.manager.send(Server.overview.hire(jenny)).may.remove == (date == "03-08")
    expect railway.manager.post_call(removal(railway.manager, jenny)).status()
      == if date == "03-08" { 200 } else { 400 }
  })
}
