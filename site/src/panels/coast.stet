// The map of Senegal's coast, from which the player picks a beach or today's tide.
import icons { Icon }
import locale
import widgets/dialog
import ../honors
import ../rules/levels { levels }
import ../rules/stage { Stage }
import ../session
import ./stars { Pennant, Stars }

// The map is 200 units wide, and has a row of 50 for each beach's button.
const row_height = 50

// Where each beach is on the map, in the order of `levels`. Those round Dakar are spread apart.
const spots: List<(Int, Int)> = [
  (122, 572), (120, 516), (116, 412), (104, 380), (90, 344), (66, 306),
  (36, 300), (20, 272), (38, 246), (74, 218), (108, 152), (150, 52),
]

const coastline = "M 158 -10 L 150 52 Q 138 104 108 152 Q 92 194 74 218 Q 58 238 38 246"
  + " Q 16 254 20 272 Q 22 302 36 300 Q 50 290 66 306 Q 82 320 90 344 L 104 380 Q 114 392 116 412"
  + " Q 140 410 130 430 Q 134 446 160 456 Q 118 460 120 516 Q 118 538 156 546 Q 118 548 122 572 L 134 610"

pub view CoastMap(on.close) {
  live earned = List.filled_by(levels.size, number => stars_at(number)).sum()
  live pennants = List
    .filled_by(levels.size, number => Stage.beach(number))
    .count(stage => honors.has_pennant(stage))

  fn go(stage: Stage) {
    session.sail_to(stage)
    on.close()
  }

  <dialog.Dialog class="coast light" aria-label="The coast" on.close={on.close()}>
    <header>
      <div>
        <h2>"The coast"</h2>
        <p class="total">"{@earned} of {3 * levels.size} stars"</p>
        <p class="total-pennants">"{@pennants} of {levels.size} pennants"</p>
      </div>
      <TodaysTide on.choose={go(today())}/>
      <button class="ghost icon" aria-label="Close" on.click={on.close()}>
        <Icon name={icons.x}/>
      </button>
    </header>
    <div class="chart">
      <Land/>
      <ol>
        for number, level in levels key number {
          has_pennant = honors.has_pennant(:beach(number))
          <li>
            <button
              class="plain stop"
              aria-label="{level.name}, {stars_at(number)} of 3 stars{if has_pennant { " and a pennant" } else { "" }}"
              aria-current={if session.stage == :beach(number) { "true" } else { none }}
              autofocus={session.stage == :beach(number)}
              on.click={go(:beach(number))}
            >
              <span class="ordinal">"{number + 1}"</span>
              <span class="stop-name">{level.name}</span>
              if has_pennant { <Pennant/> }
              <Stars earned={stars_at(number)}/>
            </button>
          </li>
        }
      </ol>
    </div>
  </dialog.Dialog>
}

view TodaysTide(on.choose) {
  var day = today()
  live earned = honors.stars_at(@day)

  // The map may be left open past midnight, which in any time zone is at a whole minute.
  task follow_the_date {
    loop {
      await sleep(1m - Duration.from_ms(Clock.now().ms().floor_mod(60_000)))
      if today() != @day { @day = today() }
    }
  }

  <button
    class="today"
    aria-label="Today's tide"
    aria-describedby="today-earned"
    on.click={on.choose()}
  >
    <Icon name={icons.sunrise}/>
    <span>"Today's tide"</span>
    <span id="today-earned" class="honors">
      <Stars earned={@earned}/>
      if honors.has_pennant(@day) { <Pennant/> }
    </span>
  </button>
}

fn today() -> Stage {
  :day(locale.local_date(Clock.now()) else panic("the browser doesn't know its own date"))
}

fn stars_at(number: Size) -> Int { honors.stars_at(:beach(number)) }

// The land, with a line from each beach to its button.
view Land() {
  <svg viewBox="0 0 200 {row_height * levels.size}" preserveAspectRatio="none" aria-hidden="true">
    <path class="shallows" d={coastline}/>
    <path class="land" d="{coastline} H 210 V -10 Z"/>
    <text class="ocean" transform="translate(52 450) rotate(-90)">"Atlantic Ocean"</text>
    for number, (x, y) in spots key number {
      row = (levels.size - number) * row_height - row_height / 2
      <g class.here={session.stage == :beach(number)} class.landed={stars_at(number) > 0}>
        <path class="leader" d="M {x} {y} C {x + 50} {y} 160 {row} 200 {row}"/>
        <path class="pin" d="M {x} {y} h 0.01"/>
      </g>
    }
  </svg>
}
