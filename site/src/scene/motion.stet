// Where each boat is drawn while a wave breaks. `progress` runs from 0 to 1, through the swing,
// the surge and the backwash in turn, so the picture only makes the moves that the rules made.
import math { pi }
import ../rules/boat { Boat, End }
import ../rules/wave { Passage }
import ./pose { Point, Pose }

// The swing waits a moment, for the wave to come into sight.
const swing_begins = 0.1
pub const swing_ends = 0.4
pub const surge_ends = 0.68
pub const backwash_begins = 0.74

// How far the free end of a boat moves when it tugs at the rope but has no room to swing.
const tug = 7.0

pub fn pose_during(passage: Passage, number: Size, progress: F64) -> Pose {
  if progress >= backwash_begins {
    reach = F64(wave.backwash) * eased(progress, backwash_begins, 1.0)
    return drifting(passage.surged.boats[number], passage.after.boats[number], reach)
  }

  if progress >= swing_ends {
    reach = F64(passage.wave.strength) * eased(progress, swing_ends, surge_ends)
    return drifting(passage.swung.boats[number], passage.surged.boats[number], reach)
  }

  boat = passage.before.boats[number]
  if number != passage.hold.boat or passage.before.beach.is_home(boat) { return pose.at_rest(boat) }
  swinging(
    boat,
    passage.swung.boats[number],
    passage.hold.end,
    eased(progress, swing_begins, swing_ends),
  )
}

// Goes smoothly from 0 to 1 as `progress` goes from `start` to `end`.
pub fn eased(progress: F64, start: F64, end: F64) -> F64 {
  part = ((progress - start) / (end - start)).clamp(0.0, 1.0)
  part * part * (3.0 - 2.0 * part)
}

// The water has gone `reach` squares so far. Every boat keeps pace with it until that boat stops.
fn drifting(from: Boat, to: Boat, reach: F64) -> Pose {
  start = pose.at_rest(from)
  rows = F64(to.stern.row - from.stern.row).clamp(-reach, reach)
  Pose { ..start, stern: Point { ..start.stern, y: start.stern.y + rows * pose.square_size } }
}

fn swinging(from: Boat, to: Boat, held: End, part: F64) -> Pose {
  span = F64(from.length - 1) * pose.square_size
  turn = if from == to {
    (tug / span).to_degrees() * (4.0 * pi * part).sin()
  } else {
    quarter_turn(from, to) * part
  }

  pose.about(
    pose.middle(from.end(held)),
    pose.offset_of(from, held),
    pose.degrees(from.heading) + turn,
  )
}

// 90 for a clockwise swing, and -90 for the other way.
pub fn quarter_turn(from: Boat, to: Boat) -> F64 {
  difference = pose.degrees(to.heading) - pose.degrees(from.heading)
  if difference == 90.0 or difference == -270.0 { 90.0 } else { -90.0 }
}
