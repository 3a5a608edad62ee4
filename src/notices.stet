// Mail that tells an owner of something that they may want to act on. It has a link and no figures,
// so that terms are only ever shown to someone who has signed in.
import error
import json { Json }
import smtp
import time { Date }
import server/backend { Staff, Tx, User }
import server/jobs
import server/mail
import ./access { VisibleHire }
import ./mail_settings { Mailer }
import ./state { database, State }

// It links to the day, the hire or the season that it names, or else to the owner's first screen.
// A pay run's links to the Payments screen.
data Notice {
  owner_id: Text,
  season_id: Text? = none,
  engine_id: Text? = none,
  day: Date? = none,
  is_pay_run: Bool = false,
  subject: Text,
}

Notice is Json { is_saved = true }

data Notices {}

Notices is jobs.Queue {
  name = "notices"
  Value = Notice
}

// The notice is saved in the same change as its cause, so a crash can't lose it.
pub fn tell_owner(db: State, edit tx: Tx, hire: VisibleHire, news: Str, day: Date? = none) {
  notice = Notice {
    owner_id: hire.owner_id,
    season_id: hire.key.season_id,
    engine_id: hire.key.engine_id,
    day,
    subject: "{access.engine_of(db, hire).name}: {news}",
  }

  Notices {}.add(edit tx, hire.owner_id, notice)
}

// The hire's page has gone with it.
pub fn tell_of_drop(db: State, edit tx: Tx, hire: VisibleHire) {
  (engine, season) = (access.engine_of(db, hire), access.season_of(db, hire))
  notice = Notice {
    owner_id: hire.owner_id,
    subject: "{engine.name}: the railway has dropped its hire for {season.name}",
  }

  Notices {}.add(edit tx, hire.owner_id, notice)
}

// An owner gets just one, however many hires they have.
pub fn tell_of_new_dates(db: State, edit tx: Tx, staff: Staff, season_id: Str, name: Str) {
  hires = access.hires_in(db, User.of_staff(staff), season_id)
  subject = "{name}: the railway has changed the season's dates"
  for owner_id in Set.of(hires.map(hire => hire.owner_id)) {
    Notices {}.add(edit tx, owner_id, Notice { owner_id, season_id, subject })
  }
}

// So does an owner who has several hires in a pay run.
pub fn tell_of_pay_run(edit tx: Tx, hires: [VisibleHire]) {
  subject = "The railway has recorded a pay run that includes you"
  for owner_id in Set.of(hires.map(hire => hire.owner_id)) {
    Notices {}.add(edit tx, owner_id, Notice { owner_id, is_pay_run: true, subject })
  }
}

// Runs until the server stops. `account_mail.send_links` logs what's wrong with the settings.
pub fn send_all() {
  (mailer, site_url) = (mail_settings.mailer(), mail_settings.site_url()) catch _ { return }
  Notices {}.run_calls(
    database,
    :one_peer,
    job => send(mailer, site_url, job.value, job.idempotency_key),
  )
}

// A disabled owner is mailed too, or staff could change their log unseen.
fn send(mailer: Mailer, site_url: Href, notice: Notice, key: Str) {
  owner = database.members().get(notice.owner_id) else return
  address =
    smtp.Address.parse_international(owner.name) else fail jobs.give_up(error.other("bad address"))
  message = smtp.Mail {
    sender: smtp.Mailbox { name: "", address: mailer.sender },
    to: [smtp.Mailbox { name: "", address }],
    subject: notice.subject,
    text: "{notice.subject}.\n\nTo see the details, open {link(site_url, notice)}\n",
  }

  with mail.Transport = mailer.relay { jobs.require_sent(mail.try_send(key, message)) }
}

fn link(site_url: Href, notice: Notice) -> Href {
  if notice.is_pay_run { return "{site_url}/payments" }
  season_id = notice.season_id else return "{site_url}/"
  engine_id = notice.engine_id else return "{site_url}/?season={season_id}"
  hire: Href = "{site_url}/hires/{season_id}/{engine_id}"
  if notice.day is some(day) { "{hire}?day={day}" } else { hire }
}
