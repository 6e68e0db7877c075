// The whole tide, with the waves that have broken faded out.
import ../breaking
import ../rules/wave { Wave }
import ../session
import ../words

pub view Forecast() {
  live used = session.waves_spent
  live puzzle = session.game.puzzle
  live is_all_home = session.bay.is_all_home()

  <section class="forecast" aria-label="Forecast">
    <header>
      <h2>"The tide"</h2>
      <p class="tally">"{@used} of {@puzzle.tide.size} waves · par {@puzzle.par}"</p>
    </header>
    <ol>
      for i, coming in @puzzle.tide key i {
        <li
          class.spent={i < @used}
          class.spare={i >= @puzzle.par}
          aria-current={if i == @used and not @is_all_home { "step" } else { none }}
          aria-hidden={i < @used}
        >
          <Swell of={coming} is_spare={i >= @puzzle.par}/>
        </li>
      }
    </ol>
    // A screen reader is told this with each of those waves.
    <p class="key" aria-hidden="true">"beyond par"</p>
    if @is_all_home {
      <p class="next">"All the boats are home."</p>
    } else if (breaking.passage?.wave else session.game.forecast().first()) is some(next) {
      <p class="next">
        if breaking.is_under_way { "Now" } else { "Next" }
        ": surges "
        <b>"{next.strength}"</b>
        ", leans "
        <b>{next.lean.name}</b>
        ", drags back {wave.backwash}"
      </p>
    } else {
      <p class="next">"No more waves are coming."</p>
    }
  </section>
}

// A breaker that's as tall as the wave is strong, and curls the way that it leans.
view Swell(of: Wave, is_spare: Bool) {
  <svg
    viewBox="-20 -45 40 84"
    role="img"
    aria-label="{words.wave(of)}{if is_spare { ", beyond par" } else { "" }}"
  >
    <g transform="scale({if of.lean == :left { -1 } else { 1 }} 1)">
      <g transform="scale(1 {F64(of.strength) / 4.0})">
        <path
          class="water"
          d="M -18 0 C -14 -16 -10 -40 5 -40 C 14 -40 18 -33 17 -26 C 11 -31 5 -27 5 -19 C 5 -9 11 -3 18 0 Z"
        />
        <path class="crest" d="M -5 -34 C 2 -44 19 -41 17 -26 C 12 -33 4 -37 -5 -34 Z"/>
      </g>
      <path class="lean" d="M -9 29 H 9 m -5 -4.5 l 5 4.5 l -5 4.5"/>
    </g>
    <text y="20">"{of.strength}"</text>
  </svg>
}
