// Stops the first decision on an offer or a challenge that has replaced another on a screen.
//
// `calls.deciding_on` won't do for these. It forgets what was shown once its panel or dialog has
// gone, and can take someone else's change for the person's own.
import calls { CallError }
import time { Date }
import ../../share/hire_id { HireId }
import ../../src/challenges { ChallengeId }
import ../../src/proposals { Proposal }

pub type Matter = offer(Proposal) | challenge(ChallengeId)

// A hire has one offer at a time, and each of its days has one open challenge.
pub type Place = (HireId, Date?)

fn Matter.place(self) -> Place {
  match self {
    :offer(proposal) => (proposal.hire, none)
    :challenge(id) => (id.hire, id.date)
  }
}

// These are the words that the other decisions are refused in.
const changed =
  "That wasn't saved, because this has changed since you opened it. Please check it and try again."

// Each screen has one of these, which it passes to whatever shows an offer or a challenge.
pub helper memory() {
  pub var last_shown = Map<Place, Matter>()
  var swapped = Set<Place>()  // A decision on any of these is refused.
  var just_refused: Place? = none

  pub fn note(matter: Matter) {
    place = matter.place()
    if @last_shown.get(place) is some(last) and last != matter {
      @swapped.add(place)
      if @just_refused == place { @just_refused = none }
    }

    @last_shown[place] = matter
  }

  // Takes what's there now as the first, since the person has put it there or been told of it.
  pub fn start_over(place: Place) {
    _ = @last_shown.swap_remove(place)
    _ = @swapped.swap_remove(place)
  }

  // A refusal counts as having been read once the person presses afresh.
  pub fn begin_press() {
    if @just_refused.take() is some(place) { _ = @swapped.swap_remove(place) }
  }

  // Call this from a `Button`, or from the form that one sends.
  pub fn decide(matter: Matter, send: fn() fails CallError) {
    place = matter.place()
    if @swapped.has(place) {
      @just_refused = place
      fail calls.invalid(changed)
    }

    await send() catch error {
      // The server knew of a swap before the screen did.
      if error.code == "changed_elsewhere" { start_over(place) }
      fail error
    }
  }
}

// Draw this wherever an offer or an open challenge is shown.
pub view Shown(matter: Matter, memory: memory) {
  task note {
    restart on matter, memory.last_shown.has(matter.place())

    memory.note(matter)
  }
}

// A button that decides. The second half of a double click isn't a new press, so it's refused too.
pub view Button(memory: memory, children: view(), on.press, ...button) {
  <button
    on.click={
      if event.click_count <= 1 { memory.begin_press() }
      await on.press()
    }
    ...
  >
    children()
  </button>
}
