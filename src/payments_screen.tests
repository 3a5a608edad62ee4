// The screen of what's still to settle, and of every payment.
import calls { Edit }
import test_tabs { BrowserTab, css }
import server/scenarios { anonymous, checkpoint, wait }
import ../share/hire_id { HireId }
import ../share/pay { Terms }
import ./engines
import ./helpers {
  balance, date_of, engine_details, hire_engine, mailed_code, news_for, open_railway, paying,
  record, refusal, season_details, three_hires, usual_terms, voiding, work,
}
import ./hires
import ./main { play }
import ./overview
import ./people
import ./reset
import ./seasons

with scenarios, test_tabs

fn totals(tab: BrowserTab) -> Text { tab.texts(css(".everyone :is(dt, dd)")).join(" ") }

// Each owner's name and totals, and then their hires.
fn owners(tab: BrowserTab) -> Text {
  tab.texts(css(".owner-balances :is(h2, dt, dd, a, small, .badge)")).join("|")
}

test "with nothing to settle and nothing paid, the screen says so" {
  play(() => {
    railway = open_railway()
    for client in [railway.manager, railway.bo] {
      tab = client.open_tab("/")
      tab.click(css("nav a", text: "Payments"))
      expect tab.is_visible("Every hire is settled.")
      expect tab.is_visible("No payments have been recorded.")
    }
  })
}

test "staff see what's owed by owner, and an owner sees just their own" {
  play(() => {
    (railway, _, _) = three_hires()
    anns = "ann|Total owed|£1,050.50|7802 Clara|Spring|Owed £250.50|7802 Jenny|Spring|Owed £800"
    bos = "bo|Total owed|£1,800|7802 Bess|Spring|Owed £1,800"
    for staff in [railway.manager, railway.clerk] {
      tab = staff.open_tab("/payments")
      expect totals(tab) == "Total owed £2,850.50" and owners(tab) == "{anns}|{bos}"
    }

    expect owners(railway.ann.open_tab("/payments")) == anns
    tab = railway.bo.open_tab("/payments")
    expect owners(tab) == bos and not tab.received_text().contains("Jenny")
  })
}

test "what's paid ahead isn't netted, and stays with its owner when the engine is sold" {
  play(() => {
    (railway, _, bess) = three_hires()
    (manager, jenny) = (railway.manager, railway.jenny)
    bos_tabs = ["/", "/payments", "{bess.address()}"].map(it => railway.bo.open_tab(it))
    bos_screens = bos_tabs.map(tab => tab.screen())
    manager.send(paying(jenny, 800, reference: "BACS 1"))
    record(railway.clerk, jenny, "02-07", :canceled)

    anns = "ann|Total owed|£250.50|Total paid ahead|£400|7802 Clara|Spring|Owed £250.50|7802 Jenny|Spring|Paid ahead £400"
    for is_sold in [false, true] {
      if is_sold {
        sale =
          Edit.of(engine_details("Jenny", railway.ann_id), engine_details("Jenny", railway.bo_id))
        _ = manager.send(Server.engines.update(jenny.engine_id, sale))
      }

      expect totals(manager.open_tab("/payments")) == "Total owed £2,050.50 Total paid ahead £400"
      tab = railway.ann.open_tab("/payments")
      expect owners(tab) == anns and tab.count(css("td", text: "BACS 1")) == 1
      for it in bos_tabs { it.reload() }
      expect bos_tabs.map(it => it.screen()) == bos_screens
    }

    expect refusal(railway.bo, Server.overview.hire(jenny)) == "There's no such hire."
    manager.send(Server.people.set_disabled(railway.ann_id, true))
    wait(30s)
    since = checkpoint()
    manager.send(voiding(manager, jenny))
    expect balance(manager, jenny) == "£400 payable, £0 paid, Owed £400"
    expect news_for("ann", since).size == 1 and news_for("bo", since).is_empty()
  })
}

test "every season is covered, and two owners with one name have their own totals" {
  play(() => {
    var railway = open_railway()
    (manager, jenny) = (copy railway.manager, copy railway.jenny)
    since = checkpoint()
    manager.send(Server.people.invite("ann", "other@example.com", :owner))
    anonymous().send(Server.reset.set_password(mailed_code("other", since), "a-password"))
    namesake = manager.send(Server.people.list()).first_where(it => it.email == "other@example.com")
      else panic("she was just invited")
    _ = hire_engine(manager, railway.season_id, engine_details("Clara", namesake.id), usual_terms)
    summer = manager.send(Server.seasons.add(season_details("Summer", "06-01", "08-31")))
    manager.send(Server.hires.add(summer, jenny.engine_id, Terms { ..usual_terms, daily_fee: 10 }))
    railway.close_on(date_of("06-08"))
    work(railway.clerk, HireId { ..jenny, season_id: summer }, ["06-05"])

    tab = railway.clerk.open_tab("/payments")
    expect totals(tab) == "Total owed £4,010"
    expect owners(tab)
      == "ann|Total owed|£2,000|7802 Clara|Spring|Owed £2,000|ann|Total owed|£2,010|7802 Jenny|Spring|Owed £2,000|7802 Jenny|Summer|Owed £10"
  })
}

test "the list has every hire's payments, newest first, settled or not" {
  play(() => {
    (railway, clara, bess) = three_hires()
    for (hire, date) in [(bess, "02-20"), (railway.jenny, "02-21"), (clara, "02-20")] {
      railway.manager.send(paying(hire, 250.50, date))
    }

    railway.manager.send(paying(bess, 1, "02-20"))
    tab = railway.clerk.open_tab("/payments")
    expect tab.texts(css("td:nth-child(-n+4)")).chunks(4).map(row => row.join("|")) == [
      "21 February 2027|7802 Jenny ann, Spring|Payment|£250.50",
      "20 February 2027|7802 Bess bo, Spring|Payment|£1",
      "20 February 2027|7802 Clara ann, Spring|Payment|£250.50",
      "20 February 2027|7802 Bess bo, Spring|Payment|£250.50",
    ]
    expect not owners(tab).contains("Clara")
  })
}
