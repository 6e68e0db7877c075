// The sea, the sand and everything on them that's part of the puzzle but never moves.
import ../fleet
import ../rules/beach { Beach }
import ../rules/grid { Area }
import ./pirogue { Hull }
import ./pose

// The scenery runs this far past the grid, so that it fills any window.
pub const margin = 4000

// The water's edge, from left to right. It keeps to the edges of the squares, with rounded corners,
// so that there's no doubt which ones are dry.
pub fn waterline(shoreline: [Int]) -> Text {
  var path = "M {-margin} {shoreline[0] * 100}"
  for column in 1..shoreline.size {
    (x, from, to) = (column * 100, shoreline[column - 1] * 100, shoreline[column] * 100)
    if from == to { continue }
    bend = if to > from { 36 } else { -36 }
    path.add(" H {x - 36} Q {x} {from} {x} {from + bend} V {to - bend} Q {x} {to} {x + 36} {to}")
  }

  path + " H {margin}"
}

pub view SeaAndSand(shoreline: List<Int>) {
  live edge = waterline(shoreline)

  <defs>
    <linearGradient id="depths" gradientUnits="userSpaceOnUse" x1="0" y1="-100" x2="0" y2="720">
      <stop offset="0" stop-color="#0a4a6b"/>
      <stop offset="0.55" stop-color="#11869c"/>
      <stop offset="1" stop-color="#45c2b8"/>
    </linearGradient>
    <pattern id="ripples" width="330" height="210" patternUnits="userSpaceOnUse">
      <path
        class="ripple"
        d="M 20 40 q 14 10 28 0 q 14 10 28 0 M 190 95 q 12 9 24 0 q 12 9 24 0 q 12 9 24 0 M 90 170 q 12 9 24 0 q 12 9 24 0"
      />
    </pattern>
    <pattern id="grains" width="190" height="150" patternUnits="userSpaceOnUse">
      <path
        class="grain"
        d="M 20 30 h 1 M 64 92 h 3 M 130 44 h 1 M 160 120 h 2 M 96 134 h 1 M 142 52 h 1 M 30 112 h 1"
      />
    </pattern>
  </defs>
  <rect x={-margin} y={-margin} width={2 * margin} height={2 * margin} fill="url(#depths)"/>
  <rect x={-margin} y={-margin} width={2 * margin} height={2 * margin} fill="url(#ripples)"/>
  <path class="shallows" d={@edge}/>
  <path class="sea-grid" d={grid_lines()}/>
  <path class="floats" d="M -8 792 V -8 H 908 V 792"/>
  <path class="lace" d={@edge}/>
  <path class="foam" d={@edge}/>
  <path class="sand" d="{@edge} V {margin} H {-margin} Z"/>
  <path fill="url(#grains)" d="{@edge} V {margin} H {-margin} Z"/>
  <path class="sand-grid" d={grid_lines()}/>
}

// The grid is drawn twice: pale on the water, and then dark on the sand that covers part of that.
fn grid_lines() -> Text {
  var path = ""
  for column in 0..=grid.columns { path.add("M {column * 100} 0 V {grid.rows * 100} ") }
  for row in 0..=grid.rows { path.add("M 0 {row * 100} H {grid.columns * 100} ") }
  path
}

// The strip of sand where one boat belongs, with a faint lane that leads to it through the water.
pub view Place(number: Size, column: Int, first_dry_row: Int, is_filled: Bool) {
  live livery = fleet.livery(number)
  live top = first_dry_row * 100

  <g class="place" class.filled={is_filled} transform="translate({column * 100} 0)">
    <path class="lane" d="M 50 15 V {@top - 20}" stroke={@livery.color}/>
    <rect
      class="strip"
      x="9"
      y={@top + 9}
      width="82"
      height={1082 - @top}
      rx="18"
      fill={@livery.color}
      stroke={@livery.color}
    />
    <path
      class="arrow"
      d="M 32 {@top + 36} l 18 16 l 18 -16 M 32 {@top + 56} l 18 16 l 18 -16"
      stroke={@livery.color}
    />
    <text class="place-name" transform="translate(41 1078) rotate(90)">{@livery.title}</text>
    <path class="marker" d="M 22 1096 h 56 v 38 l -28 20 l -28 -20 z" fill={@livery.color}/>
    if is_filled {
      <path class="tick" d="M 36 1122 l 10 10 l 18 -21" stroke={@livery.ink}/>
    } else {
      <text class="place-number" x="50" y="1132" fill={@livery.ink}>"{number + 1}"</text>
    }
  </g>
}

pub view Obstacle(beach: Beach, area: Area) {
  live corner = grid.Square { column: area.left, row: area.top }
  live spot = pose.middle(@corner)

  if beach.is_dry(@corner) {
    <Neighbor x={@spot.x} y={@spot.y} length={area.bottom - area.top + 1} paint={area.left}/>
  } else {
    <Rock x={@spot.x} y={@spot.y} turn={area.left * 70}/>
  }
}

// Other families' boats are sun-bleached, so that they can't be taken for the player's.
table FadedPaint | color: Literal | trim: Literal {
  sky            | "#a9c3c6"      | "#d9a08a"
  clay           | "#d6b095"      | "#8fb3ae"
  sage           | "#b4c2a0"      | "#d8b56e"
  chalk          | "#ddd0b6"      | "#9db0c9"
}

pub view Neighbor(x: F64, y: F64, length: Int, paint: Int) {
  live faded = FadedPaint.all[paint.floor_mod(FadedPaint.all.size)]

  <g class="neighbor" transform="translate({x} {y}) rotate(90)">
    <Hull length={length} color={@faded.color} trim={@faded.trim}/>
    <path class="tarpaulin" d={pirogue.outline(length, 12)} fill={@faded.color}/>
    for lashing in 20..(length - 1) * 100 - 30 by 44 {
      <path class="lashing" d="M {lashing} -22 l 12 44"/>
    }
  </g>
}

view Rock(x: F64, y: F64, turn: Int) {
  <g class="rock" transform="translate({x} {y}) rotate({turn})">
    <circle class="wash" r="45"/>
    <path
      class="basalt"
      d="M -38 -8 L -22 -33 L 8 -39 L 33 -22 L 39 10 L 20 35 L -12 38 L -33 20 Z"
    />
    <path class="facet" d="M -22 -14 L -2 -27 L 20 -14 L 14 10 L -12 12 Z"/>
    <path class="crack" d="M -12 12 L -20 28 M 14 10 L 28 20 M -2 -27 L 4 -37"/>
  </g>
}
