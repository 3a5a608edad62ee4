// Every challenge that someone may see. Those that wait for an answer come first.
import locale
import ../../share/wording
import ../../src/account
import ../../src/challenges { ChallengeId, ListedChallenge }
import ./calendar { StatusBadge }
import ./day_dialog { DayDialog }
import ./layout { Shell }
import ./locomotive { EngineName }
import ./settled_table { SettledTable }
import ./swaps

view ChallengesScreen() at "/challenges" in Shell {
  live me = await Server.account.me()
  live listed = await Server.challenges.list()
  live waiting = @listed.filter(it => it.challenge.stage is :open)
  live settled = @listed.filter(it => it.challenge.stage is not :open).reversed()
  live memory = swaps.memory()
  var opened: ChallengeId? = none

  <title>"Challenges"</title>
  <header>
    <hgroup>
      <h1>"Challenges"</h1><p>"A season can't close while one of its challenges is open."</p>
    </hgroup>
  </header>
  if @waiting.is_empty() {
    <p class="empty">
      "No challenges are open."
      if not @me.is_staff {
        " If an entry looks wrong, open that day in your engine's log."
      }
    </p>
  } else {
    <div class="cards">
      for item in @waiting key item.challenge.id {
        <swaps.Shown matter={:challenge(item.challenge.id)} memory={@memory}/>
        <WaitingCard
          item={item}
          verb={if @me.is_staff { "Answer" } else { "Open" }}
          on.open={@opened = item.challenge.id}
        />
      }
    </div>
  }
  if not @settled.is_empty() {
    <section>
      <h2>"Settled"</h2><SettledTable settled={@settled} on.open={@opened = value}/>
    </section>
  }
  if @opened is some(id) {
    <DayDialog id={id.hire} date={id.date} memory={@memory} on.close={@opened = none}/>
  }
}

view WaitingCard(item: ListedChallenge, verb: Str, on.open) {
  live challenge = item.challenge
  live day = wording.day(@challenge.id.date)

  <article class="card stack waiting">
    <h2><EngineName plate={item.plate}/>", {@day}"</h2>
    <dl class="versions">
      <dt>"The log says"</dt>
      <dd><StatusBadge status={@challenge.logged}/></dd>
      <dt>"The owner says"</dt>
      <dd><StatusBadge status={@challenge.claimed}/></dd>
    </dl>
    <blockquote>{@challenge.reason}</blockquote>
    <div class="row spread">
      <small class="muted">"{item.owner_name}, {locale.moment_date(@challenge.raised_at)}"</small>
      <button aria-label="{verb} {item.plate.name} on {@day}" on.click={on.open()}>{verb}</button>
    </div>
  </article>
}
