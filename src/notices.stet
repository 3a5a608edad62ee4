// Mail that tells an owner of something that they may want to act on. It has a link and no figures,
// so that terms are only ever shown to someone who has signed in.
import error
import json { Json }
import smtp
import time { Date }
import server/backend { Staff, Tx, User }
import server/jobs
import ../share/hire_id { HireId }
import ./access { VisibleHire }
import ./mail_settings { Mailer }
import ./state { database, State }

data Notice { owner_id: Text, subject: Text, link: Link }

type Link =
  | first_screen
  | season(id: Text)
  | hire(id: HireId)
  | day(hire: HireId, date: Date)
  | payments

Notice is Json {
  is_saved = true
  version = 2

  fn upgrade(take old: NoticeV1) -> Notice {
    Notice { owner_id: old.owner_id, subject: old.subject, link: old.link() }
  }
}

data Notices {}

Notices is jobs.Queue {
  name = "notices"
  Value = Notice
}

// The notice is saved in the same change as its cause, so a crash can't lose it.
fn tell(edit tx: Tx, owner_id: Str, subject: Str, link: Link) {
  Notices {}.add(edit tx, owner_id, Notice { owner_id, subject, link })
}

pub fn tell_owner(db: State, edit tx: Tx, hire: VisibleHire, news: Str, day: Date? = none) {
  link: Link = if day is some(date) { :day(hire.id(), date) } else { :hire(hire.id()) }
  tell(edit tx, hire.owner_id, "{access.engine_of(db, hire).name}: {news}", link)
}

// The hire's page has gone with it.
pub fn tell_of_drop(db: State, edit tx: Tx, hire: VisibleHire) {
  (engine, season) = (access.engine_of(db, hire), access.season_of(db, hire))
  subject = "{engine.name}: the railway has dropped its hire for {season.name}"
  tell(edit tx, hire.owner_id, subject, :first_screen)
}

// An owner gets just one, however many hires they have.
pub fn tell_of_new_dates(db: State, edit tx: Tx, staff: Staff, season_id: Str, name: Str) {
  hires = access.hires_in(db, User.of_staff(staff), season_id)
  subject = "{name}: the railway has changed the season's dates"
  for owner_id in Set.of(hires.map(hire => hire.owner_id)) {
    tell(edit tx, owner_id, subject, :season(season_id))
  }
}

// So does an owner who has several hires in a pay run.
pub fn tell_of_pay_run(edit tx: Tx, hires: [VisibleHire]) {
  subject = "The railway has recorded a pay run that includes you"
  for owner_id in Set.of(hires.map(hire => hire.owner_id)) {
    tell(edit tx, owner_id, subject, :payments)
  }
}

// Runs until the server stops. `account_mail.send_links` logs what's wrong with the settings.
pub fn send_all() {
  (mailer, site_url) = (mail_settings.mailer(), mail_settings.site_url()) catch _ { return }
  Notices {}.run_calls(
    database,
    :one_peer,
    job => send(mailer, site_url, job.value, job.idempotency_key),
  )
}

// A disabled owner is mailed too, or staff could change their log unseen.
fn send(mailer: Mailer, site_url: Href, notice: Notice, key: Str) {
  owner = database.members().get(notice.owner_id) else return
  address =
    smtp.Address.parse_international(owner.name) else fail jobs.give_up(error.other("bad address"))
  text = "{notice.subject}.\n\nTo see the details, open {notice.link.address(site_url)}\n"
  mailer.send(address, notice.subject, text, key: key)
}

fn Link.address(self, site_url: Href) -> Href {
  match self {
    :first_screen => "{site_url}/"
    :season(id) => "{site_url}/?season={id}"
    :hire(id) => "{site_url}/hires/{id.season_id}/{id.engine_id}"
    :day(id, date) => "{site_url}/hires/{id.season_id}/{id.engine_id}?day={date}"
    :payments => "{site_url}/payments"
  }
}

// ## A notice that an earlier build saved, and hadn't yet sent

data NoticeV1 {
  owner_id: Text,
  season_id: Text? = none,
  engine_id: Text? = none,
  day: Date? = none,
  is_pay_run: Bool = false,
  subject: Text,
}

NoticeV1 is Json

fn NoticeV1.link(self) -> Link {
  if @is_pay_run { return :payments }
  season_id = @season_id else return :first_screen
  hire = HireId { season_id, engine_id: @engine_id else return :season(season_id) }
  if @day is some(date) { :day(hire, date) } else { :hire(hire) }
}
