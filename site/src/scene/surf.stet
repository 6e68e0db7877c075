// The white water of the wave that's breaking.
import ../rules/wave { Wave }
import ./motion { backwash_begins, eased, surge_ends }

// A line of scallops, which is the wave's front edge.
fn front() -> Text {
  "M -2600 0" + " q 30 42 70 6 q 45 50 100 -2 q 26 30 60 -4".repeat(27)
}

pub view Surf(of: Wave, progress: F64) {
  // A stronger wave runs further up the sand.
  live run_up = 660.0 + 65.0 * F64(of.strength)

  // It rushes in at full speed, and slows as it climbs the beach.
  live advance = 2.0 * eased(progress, -surge_ends, surge_ends) - 1.0
  live retreat = eased(progress, backwash_begins, 1.0)
  live y = -160.0 + (@run_up + 160.0) * @advance - (@run_up - 480.0) * @retreat

  // It comes in at a slant, and straightens as it meets the beach.
  live side = if of.lean == :left { -1.0 } else { 1.0 }
  live x = @side * 260.0 * @advance
  live slant = @side * -9.0 * (1.0 - @advance)

  <defs>
    <linearGradient id="spray" gradientUnits="userSpaceOnUse" x1="0" y1="-380" x2="0" y2="30">
      <stop offset="0" stop-color="#45c2b8" stop-opacity="0"/>
      <stop offset="0.45" stop-color="#5fd0c6" stop-opacity="0.65"/>
      <stop offset="1" stop-color="#e4fbf6" stop-opacity="0.9"/>
    </linearGradient>
  </defs>
  <g
    class="surf"
    transform="translate({@x.to_fixed(1)} {@y.to_fixed(1)}) rotate({@slant.to_fixed(2)} 450 0)"
    opacity={(min(progress * 8.0, 1.0) * (1.0 - @retreat * @retreat)).to_fixed(2)}
  >
    <path d="{front()} V -380 H -2600 Z" fill="url(#spray)"/>
    <path class="lip" d={front()} stroke-width={10 + 4 * of.strength}/>
    for line in 1..of.strength {
      <path
        class="streak"
        d={front()}
        transform="translate({line * 83} {line * -58})"
        opacity={0.8 - 0.18 * F64(line)}
      />
    }
  </g>
}
