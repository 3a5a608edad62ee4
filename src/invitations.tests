// Drawn runs of a season's last weeks, with an owner who hasn't used her invitation. The model is
// written from NOTES.md, and its days count from 1 March.
import random
import server/scenarios { anonymous, checkpoint, kill, start, wait }
import ../share/hire_id { HireId }
import ./helpers {
  Railway, date_of, engine_details, hire_engine, id_of, mailed_code, open_railway, pick, record,
  refusal, usual_terms, work,
}
import ./main { play }
import ./people
import ./reset

with scenarios

type Step =
  | pass_a_day
  | pass_a_week
  | invite
  | disable_and_enable
  | correct_one_of_hers
  | correct_another_owners
  | change_dates
  | use_the_link
  | restart_server

data Run {
  railway: Railway,
  hers: List<HireId>,
  code: Text,
  today: Int = 0,
  week_from: Int = 2,      // Spring's last day, until something restarts the week.
  her_week_from: Int = 2,  // The same, if her hires were the only ones.
  link_from: Int? = 0,     // When her latest link was mailed, unless she's been disabled since.
  has_password: Bool = false,
}

fn open_run() -> Run {
  (railway, since) = (open_railway(), checkpoint())
  railway.edit_season("Spring", "01-02", "03-03")
  railway.invite("di")
  code = mailed_code("di", since)
  hers = ["Daisy", "Dora"].map(name => {
    engine = engine_details(name, id_of(railway.clerk, "di"))
    hire_engine(railway.manager, railway.season_id, engine, usual_terms)
  })

  for hire in hers + [railway.jenny] { work(railway.clerk, hire, ["02-06"]) }
  Run { railway, hers, code }
}

fn Run.restart_her_week(edit self) {
  @week_from = max(@week_from, @today)
  @her_week_from = max(@her_week_from, @today)
}

fn Run.pass(edit self, days: Int) {
  @today += days
  @railway.skip_to(date_of("03-01").plus_days(@today) else panic("that's in range"))
}

fn Run.take_step(edit self, step: Step, number: Int) {
  clerk = copy @railway.clerk
  match step {
    :pass_a_day => @pass(1)
    :pass_a_week => @pass(8)
    :invite => if not @has_password {
      wait(30s)  // so that any other mail has gone
      since = checkpoint()
      @railway.invite("di")
      (@code, @link_from) = (mailed_code("di", since), @today)
      @restart_her_week()
    }
    :disable_and_enable => {
      for is_disabled in [true, false] {
        clerk.send(Server.people.set_disabled(id_of(clerk, "di"), is_disabled))
      }

      @link_from = none
      @restart_her_week()
    }
    :correct_one_of_hers => {
      record(clerk, @hers[number % 2], "02-06", :fault, "Tube {number}")
      @restart_her_week()
    }
    :correct_another_owners => {
      record(clerk, @railway.jenny, "02-06", :fault, "Tube {number}")
      @week_from = max(@week_from, @today)
    }
    :change_dates => {
      @railway.edit_season("Spring", "01-{(3 + number).zero_pad(2)}", "03-03")
      @restart_her_week()
    }
    :use_the_link => if not @has_password {
      reply = anonymous().post_call(Server.reset.set_password(@code, "a-password"))
      @has_password = reply.status() == 200
      expect @has_password == (@link_from is some(day) and @today < day + 7)
    }
    :restart_server => {
      kill()
      start([])
    }
  }
}

// Returns whether it closed.
fn Run.try_closing(self) -> Bool {
  has_way_in = @has_password or (@link_from is some(day) and day >= @her_week_from)
  said = refusal(@railway.manager, @railway.closing_as_seen())
  is_closed = @railway.summary().season.closed_on is not none
  expect is_closed == (has_way_in and @today > @week_from + 7)
  expect said.contains("di has never chosen a password, so invite them again") == not has_way_in
  is_closed
}

test "no season closes on an owner who had no way in, and staff can always close it" (seed: u8) {
  set_time_limit(3m)
  play(() => {
    var run = open_run(), rng = random.new(seed)
    steps = Step.all[..] + [Step.pass_a_day, :pass_a_week, :invite]
    for number in 0..16 {
      run.take_step(pick(steps, edit rng), number)
      if run.try_closing() { return }
    }

    for step in [Step.pass_a_week, :invite, :pass_a_week] { run.take_step(step, 0) }
    expect run.try_closing()
  })
}

test "an invitation doesn't count once a disabling has ended its link, even on the same day" {
  steps = each([Step.invite, :disable_and_enable], [Step.disable_and_enable, :invite])
  play(() => {
    var run = open_run()
    for step in [Step.pass_a_week, steps[0], steps[1], :pass_a_week] { run.take_step(step, 0) }
    expect run.try_closing() == (steps[1] is :invite)
  })
}
