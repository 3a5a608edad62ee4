import server/scenarios { day, move_clock }
import ./helpers { open_railway, propose, refusal, usual_terms }
import ./main { play }
import ./overview
import ./proposals

test "an engine is hired once for a season, and only by a manager" with scenarios {
  play(() => {
    railway = open_railway()
    hiring = Server.hires.add(railway.season_id, railway.jenny.engine_id, usual_terms)
    expect refusal(railway.manager, hiring) == "Jenny is already hired for Spring."
    expect refusal(railway.clerk, Server.hires.remove(railway.jenny))
      == "Only a manager can do that."
    railway.manager.send(Server.hires.remove(railway.jenny))
    expect refusal(railway.clerk, hiring) == "Only a manager can do that."
    railway.manager.send(hiring)
  })
}

test "terms that make no sense are refused, even if they skip the page" with scenarios {
  play(() => {
    railway = open_railway()
    railway.manager.send(Server.hires.remove(railway.jenny))
    hiring = Server.hires.add(railway.season_id, railway.jenny.engine_id, usual_terms)
    for (sent, tampered) in [(`"minimum_days":5`, `"minimum_days":9`), (`400.00`, `-400.00`)] {
      expect railway.manager.post(hiring.path, hiring.body.replace(sent, tampered)).status() == 400
    }
  })
}

test "after a week the railway can't drop an idle engine" with scenarios {
  play(() => {
    railway = open_railway()
    move_clock(day * 8)
    expect refusal(railway.manager, Server.hires.remove(railway.jenny))
      == "This hire is over a week old, so the railway is held to it."
  })
}

test "the railway can't get out of terms that the owner has accepted" with scenarios {
  play(() => {
    railway = open_railway()
    (manager, ann, jenny) = (railway.manager, railway.ann, railway.jenny)
    ann.send(Server.proposals.accept(propose(manager, jenny, Terms {
      ..usual_terms,
      daily_fee: 900,
    })))

    expect refusal(manager, Server.hires.remove(jenny))
      == "The owner has accepted terms for this hire, so the railway is held to it."
    page = manager.send(Server.overview.hire(jenny))
    expect page.hire.due.total == 4500 and not page.may.remove
  })
}
