import calls { Edit }
import random
import time { Date }
import server/scenarios { TestClient, checkpoint, last_as_reply, wait }
import ../share/hire_id { HireId }
import ../share/pay { Terms }
import ./challenges
import ./engines { EngineDetails }
import ./helpers {
  Railway, book, challenge, date_of, day_address, engine_details, news_for, open_railway, pick,
  propose, record, removal, usual_terms,
}
import ./hires
import ./main { play }
import ./overview
import ./people

with scenarios

test "an owner is mailed when a day could cost them money, and not for the rest" {
  play(() => {
    railway = open_railway()
    (clerk, jenny, since) = (railway.clerk, railway.jenny, checkpoint())
    book(clerk, jenny, ["02-06", "02-07", "02-13"])
    record(clerk, jenny, "02-06", :worked)
    record(clerk, jenny, "02-13", :canceled)
    expect news_for("ann", since).is_empty()

    record(clerk, jenny, "02-07", :fault, "Tubes")
    expect news_for("ann", since)
      == ["Jenny: Sun 7 Feb is now logged as “Lost to an engine fault”."]
    expect last_as_reply(since.outgoing_calls("MAIL ann"))
      .contains("https://app.example{day_address(jenny, "02-07")}")
    record(clerk, jenny, "02-06", :canceled)
    expect news_for("ann", since)[1]
      == "Jenny: Sat 6 Feb is now logged as “Canceled by the railway”."
    expect news_for("bo", since).is_empty()
  })
}

test "an owner is mailed an answer or a proposal, even if their account is disabled" {
  play(() => {
    railway = open_railway()
    (manager, jenny, since) = (railway.manager, railway.jenny, checkpoint())
    book(manager, jenny, ["02-06"])
    manager.send(
      Server.challenges.answer(challenge(railway.ann, jenny, "02-06", :worked), false, "No.")
    )
    expect news_for("ann", since) == ["Jenny: your challenge to Sat 6 Feb was rejected."]
    _ = propose(manager, jenny, Terms { ..usual_terms, daily_fee: 450 })
    expect news_for("ann", since)[1] == "Jenny: the railway has proposed new terms."

    manager.send(Server.people.set_disabled(railway.ann_id, true))
    _ = propose(manager, jenny, Terms { ..usual_terms, daily_fee: 500 })
    expect news_for("ann", since).size == 3
  })
}

test "an owner is mailed when a hire is made or dropped" {
  play(() => {
    since = checkpoint()
    var railway = open_railway()
    jenny = copy railway.jenny
    railway.skip_to(date_of("03-06"))
    railway.manager.send(removal(railway.manager, jenny))
    wait(30s)
    expect last_as_reply(since.outgoing_calls("MAIL ann")).body.lines()[2]
      == "To see the details, open https://app.example/"

    cheaper = Terms { ..usual_terms, daily_fee: 1 }
    railway.manager.send(Server.hires.add(jenny.season_id, jenny.engine_id, cheaper))

    // Her first mail was her invitation.
    expect news_for("ann", since)[1..] == [
      "Jenny: the railway has made a hire for Spring.",
      "Jenny: the railway has dropped its hire for Spring.",
      "Jenny: the railway has made a hire for Spring.",
    ]
    expect last_as_reply(since.outgoing_calls("MAIL ann")).body.lines()[2]
      == "To see the details, open https://app.example{jenny.address()}"
  })
}

test "a change of dates sends one mail to each owner in the season, and a new name sends none" {
  play(() => {
    railway = open_railway()
    wait(30s)
    since = checkpoint()
    _ = railway.hire_from_ann("Clara")
    expect news_for("ann", since) == ["Clara: the railway has made a hire for Spring."]

    railway.edit_season("Spring", "01-02", "06-30")
    expect news_for("ann", since)[1..] == ["Spring: the railway has changed the season's dates."]
    expect last_as_reply(since.outgoing_calls("MAIL ann")).body.lines()[2]
      == "To see the details, open https://app.example/?season={railway.season_id}"
    railway.edit_season("Springtime", "01-02", "06-30")
    expect news_for("ann", since).size == 2 and news_for("bo", since).is_empty()
  })
}

// The hires that someone's first screen shows, and the dates of their season.
fn deal_of(client: TestClient) -> (List<HireId>, (Date, Date)?) {
  shown = client.send(Server.overview.season(none))
  dates = shown.season.map(it => (it.details.first_day, it.details.last_day))
  (shown.hires.map(hire => hire.id), dates)
}

// Hires, drops or sells one of the engines, or edits the season. The server may refuse.
fn meddle(railway: Railway, edit rng: random.Rng) {
  manager = railway.manager
  engine = pick(manager.send(Server.engines.list()), edit rng)
  id = HireId { season_id: railway.season_id, engine_id: engine.id }
  match rng.below(5) {
    0 => {
      owner_id = if engine.details.owner_id == railway.ann_id {
        railway.bo_id
      } else {
        railway.ann_id
      }

      sale = Edit.of(engine.details, EngineDetails { ..engine.details, owner_id })
      _ = manager.send(Server.engines.update(engine.id, sale))
    }
    1 if deal_of(manager).0.has(id) => manager.send(removal(manager, id))
    2 | 3 => {
      name = pick(["Spring", "Été", "Two\r\nlines"], edit rng)
      railway.edit_season(
        name,
        pick(["01-02", "01-03"], edit rng),
        pick(["05-31", "12-31"], edit rng),
      )
    }
    else => _ = manager.post_call(Server.hires.add(id.season_id, id.engine_id, usual_terms))
  }
}

test "whatever a manager does, an owner gets one mail just when their deal changes" (seed: u8) {
  set_time_limit(5m)
  play(() => {
    railway = open_railway()
    for name in ["Bess", "Clara"] {
      _ = railway.manager.send(Server.engines.add(engine_details(name, railway.ann_id)))
    }

    wait(30s)
    var rng = random.new(seed)
    owners = [("ann", railway.ann), ("bo", railway.bo)]
    for _ in 0..20 {
      (since, deals) = (checkpoint(), owners.map(((_, owner)) => deal_of(owner)))
      meddle(railway, edit rng)
      for i, (name, owner) in owners {
        news = news_for(name, since)
        expect news.size == if deal_of(owner) == deals[i] { 0 } else { 1 }

        // No name here has a digit, so one could only be a fee or a number of days.
        expect not news.any(line => line.bytes.any(byte => byte.is_digit()))
      }
    }
  })
}
