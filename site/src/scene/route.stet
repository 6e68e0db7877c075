// The way that the boats glide from one position of a game to another. Going straight there would
// take some through a rock or one another, so they keep to the water that the waves took them over.
//
// Each wave has two legs: the held boat's swing, and then the others' drift, which is the surge and
// the backwash in one. Legs are numbered through the whole game, and leg n joins stops n and n + 1.
import ../rules/attempt { Attempt }
import ../rules/bay { Bay }
import ../rules/boat { Boat, End }
import ../rules/flow { keeps_order }
import ../rules/game { Game }
import ../rules/wave { Passage }
import ./motion
import ./pose { Point, Pose }

// Where the boats are drawn at one moment, and the leg that they're on.
pub data Frame { leg: Size, poses: List<Pose> }

pub fn at_rest(game: Game) -> Frame {
  Frame { leg: max(2 * game.waves_used() - 1, 0), poses: game.bay().boats.map(pose.at_rest) }
}

// A moment in the wave that came after `earlier` others.
pub fn in_wave(passage: Passage, earlier: Size, progress: F64) -> Frame {
  Frame {
    leg: 2 * earlier + if progress < motion.swing_ends { 0 } else { 1 },
    poses: List.filled_by(
      passage.before.boats.size,
      number => motion.pose_during(passage, number, progress),
    ),
  }
}

fn bay_at(game: Game, stop: Size) -> read Bay {
  require stop <= 2 * game.waves_used()

  if stop == 0 { return game.puzzle.start }
  passage = game.passages[(stop - 1) / 2]
  if stop % 2 == 1 { passage.swung } else { passage.after }
}

// The stop that a route makes for has the boats just where the game has them.
pub proof fn the_last_stop_is_the_game(attempt: Attempt) {
  claim bay_at(attempt.furthest, 2 * attempt.game.waves_used()) == attempt.game.bay()
}

// A leg is a swing that the rules made, or else each boat goes straight in or out, and none gets to
// the other side of a boat or an obstacle. That holds whichever way the leg is taken.
pub proof fn no_leg_takes_a_boat_through_anything(game: Game, leg: Size) {
  require leg < 2 * game.waves_used()

  spec passage = game.passages[leg / 2]
  spec near = bay_at(game, leg)
  spec far = bay_at(game, leg + 1)
  claim if leg % 2 == 0 { far == near.swung(passage.hold, passage.wave.lean) }
  claim if leg % 2 == 1 {
    keeps_order(near.beach, near.boats, far.boats)
      and keeps_order(near.beach, far.boats, near.boats)
      and every i, boat in near.boats {
        far.boats[i].stern.column == boat.stern.column and far.boats[i].heading == boat.heading
      }
  }
}

// Going along a leg, to the stop at one of its ends.
data Step { leg: Size, stop: Size }

fn steps(from_leg: Size, to_stop: Size) -> List<Step> {
  // They begin on the leg that the boats are on, end at that stop, and leave out no leg between.
  claim result.first()?.leg == from_leg and result.last()?.stop == to_stop
  claim every step in result { step.leg <= step.stop <= step.leg + 1 }
  claim every i in 1..result.size { result[i].leg <= result[i - 1].stop <= result[i].leg + 1 }

  if from_leg < to_stop {
    List.filled_by(to_stop - from_leg, i => Step { leg: from_leg + i, stop: from_leg + i + 1 })
  } else {
    List.filled_by(from_leg - to_stop + 1, i => Step { leg: from_leg - i, stop: from_leg - i })
  }
}

// A step as it's drawn. `length` is how far the boat that moves most has to go.
data Stretch { from: Frame, to: List<Boat>, held: End, length: F64 }

pub type Route { stretches: List<Stretch>, end: Frame }

// The way to the attempt's game, from a frame of its waves played or ahead. It's none if no boat
// has to move.
pub fn Route.plan(from: Frame, attempt: Attempt) -> Route? {
  var stretches = List<Stretch>(), poses = from.poses
  for step in steps(from.leg, 2 * attempt.game.waves_used()) {
    boats = bay_at(attempt.furthest, step.stop).boats
    var length = 0.0
    for number, boat in boats { length = max(length, distance(poses[number], boat)) }
    if length > 0.0 {
      held = attempt.furthest.passages[step.leg / 2].hold.end
      stretches.push(Stretch { from: Frame { leg: step.leg, poses }, to: boats, held, length })
    }

    poses = boats.map(pose.at_rest)
  }

  if stretches.is_empty() { none } else { Route { stretches, end: at_rest(attempt.game) } }
}

// `progress` runs from 0 to 1, and each stretch takes a share of it that goes by its length.
pub fn Route.frame(self, progress: F64) -> Frame {
  var gone = progress * @stretches.sum(stretch => stretch.length)
  for stretch in @stretches {
    if gone < stretch.length {
      return stretch.frame(motion.eased(gone, 0.0, stretch.length))
    }

    gone -= stretch.length
  }

  @end
}

fn Stretch.frame(self, part: F64) -> Frame {
  Frame {
    leg: @from.leg,
    poses: List.filled_by(@to.size, i => between(@from.poses[i], @to[i], @held, part)),
  }
}

// The `held` end goes in a straight line, or keeps still, and the boat turns about it.
fn between(from: Pose, to: Boat, held: End, part: F64) -> Pose {
  offset = pose.offset_of(to, held)
  (start, end) = (from.forward(offset), pose.middle(to.end(held)))
  pivot = Point { x: start.x + (end.x - start.x) * part, y: start.y + (end.y - start.y) * part }
  pose.about(pivot, offset, from.degrees + turn(from, to) * part)
}

// The shorter way round, in degrees clockwise.
fn turn(from: Pose, to: Boat) -> F64 {
  (pose.degrees(to.heading) - from.degrees + 180.0).floor_mod(360.0) - 180.0
}

// On one leg a boat either swings or drifts, and this is how far her free end goes.
fn distance(from: Pose, to: Boat) -> F64 {
  arc = turn(from, to).abs().to_radians() * pose.offset_of(to, :bow)
  max(arc, (pose.middle(to.stern).y - from.stern.y).abs())
}
