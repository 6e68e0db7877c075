// Where the player is, what to look out for there, and how each boat is doing.
import locale
import ../fleet
import ../rules/levels { levels }
import ../session
import ../words

const daily_tip = "Each day brings a new tide, and it's the same one for everybody. There's always a way to land them all."

pub view Heading() {
  live title = match session.stage {
    :beach(number) => levels[number].name
    :day(date) => locale.date(date)
  }

  live kind = if session.stage is :beach(number) {
    "Beach {number + 1} of {levels.size}"
  } else {
    "The day's tide"
  }

  <hgroup>
    <h1>"Bringing In the Pirogues"</h1>
    <h2>{@title}</h2>
    <p>
      {@kind}
      if session.best_here is some(best) { " · your best is {best} waves" }
    </p>
  </hgroup>
}

pub view Briefing() {
  <section class="briefing" aria-label="This beach">
    <p class="goal">"Land every boat bow first in her own place."</p>
    <p class="tip">
      if session.stage is :beach(number) { {levels[number].tip} } else { {daily_tip} }
    </p>
    <ul>
      for number, boat in session.bay.boats key number {
        livery = fleet.livery(number)
        <li>
          <span class="disc" style.background-color={livery.color} style.color={livery.ink}>
            "{number + 1}"
          </span>
          <span class="boat-name">{livery.title}</span>
          <span class="condition" data-condition={words.condition(session.bay.beach, boat)}>
            {words.condition(session.bay.beach, boat)}
          </span>
          <span class="sr-only">{words.whereabouts(boat)}</span>
        </li>
      }
    </ul>
    <p class="sr-only">{words.landmarks(session.bay.beach)}</p>
  </section>
}
