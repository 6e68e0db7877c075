// Where the player is, what to look out for there, and how each boat is doing.
import ../fleet
import ../rules/levels { levels }
import ../session
import ../words

pub view Heading() {
  <hgroup>
    <h1>"Bringing In the Pirogues"</h1>
    if session.stage is :beach(number) {
      <h2>{levels[number].name}</h2>
      <p>
        "Beach {number + 1} of {levels.size}"
        if session.best_at(session.stage) is some(best) { " · your best is {best} waves" }
      </p>
    }
  </hgroup>
}

pub view Briefing() {
  <section class="briefing" aria-label="This beach">
    <p class="goal">"Land every boat bow first in her own place."</p>
    if session.stage is :beach(number) { <p class="tip">{levels[number].tip}</p> }
    <ul>
      for number, boat in session.bay.boats key number {
        livery = fleet.livery(number)
        <li>
          <span class="disc" style.background-color={livery.color} style.color={livery.ink}>
            "{number + 1}"
          </span>
          <span class="boat-name">{livery.title}</span>
          <span class="condition" data-condition={words.condition(session.bay.beach, boat)}>
            {words.condition(session.bay.beach, boat)}
          </span>
          <span class="sr-only">{words.whereabouts(boat)}</span>
        </li>
      }
    </ul>
  </section>
}
