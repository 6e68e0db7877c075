import ../rules/helpers as rules { Pick }
import ../rules/stage { Stage }
import ./helpers { are_apart, is_near, keel, keel_of }

// A press that leaves this many waves played, and is cut short at that percentage by the next.
data Press { waves: u8, cut: u8 }

fn played(beach: Size, picks: [Pick]) -> Attempt {
  puzzle = Stage.beach(beach).puzzle()
  holds = picks.map(pick => pick.hold_in(puzzle.start))
  Attempt.replaying(puzzle, holds, [], false)
}

fn keels(frame: Frame, bay: Bay) -> List<List<Point>> {
  List.filled_by(bay.boats.size, i => keel(frame.poses[i], bay.boats[i].length))
}

fn expect_near(one: Frame, other: Frame, bay: Bay, limit: F64) {
  others = keels(other, bay)
  for i, points in keels(one, bay) { expect is_near(points, others[i], limit) }
}

fn expect_no_collision(frame: Frame, bay: Bay) {
  hulls = keels(frame, bay)
  obstacles = bay.beach.obstacles.map(keel_of)
  for i, one in hulls {
    expect hulls[..i].all(other => are_apart(one, other))
    expect obstacles.all(obstacle => are_apart(one, obstacle))
  }
}

// Watches a whole glide over this many waves, in steps that are too short to hop over anything.
fn watch(way: Route, from: Frame, bay: Bay, waves: Size) {
  expect_near(way.frame(0.0), from, bay, 0.001)
  moments = 30 * waves
  var before = from
  for moment in 0..=moments {
    now = way.frame(F64(moment) / F64(moments))
    expect_near(now, before, bay, 50.0)
    expect_no_collision(now, bay)
    before = now
  }

  expect_near(before, Frame { leg: 0, poses: bay.boats.map(pose.at_rest) }, bay, 0.001)
}

// Guet Ndar is the most crowded beach, and Fass Boye has rocks and a boat of each length.
test "however waves and glides are cut short, no boat jumps or touches anything, and all arrive" (
  picks: [Pick; 5],
  wave_cut: u8,
  presses: [Press; 3],
) {
  for beach in [11, 10] {
    var attempt = played(beach, picks)
    last = attempt.game.waves_used() - 1
    var drawn = in_wave(attempt.game.passages[last], last, F64(wave_cut % 101) / 100.0)
    for press in presses {
      attempt.undo(picks.size)
      for _ in 0..press.waves % (picks.size + 1) { attempt.redo() }
      bay = attempt.game.bay()
      if Route.plan(drawn, attempt) is some(way) {
        watch(way, drawn, bay, (drawn.leg / 2 - attempt.game.waves_used()).abs() + 1)
        drawn = way.frame(F64(press.cut % 101) / 100.0)
      } else {
        expect_near(drawn, at_rest(attempt.game), bay, 0.001)
      }
    }
  }
}

test "from rest, Undo and Redo move only the boats that the wave moved, and never the held end" (
  picks: [Pick; 5],
) {
  var after = played(10, picks)
  for passage in after.game.passages.reversed() {
    var before = after
    before.undo(1)
    for (from, to) in [(after, before), (before, after)] {
      planned = Route.plan(at_rest(from.game), to)
      expect (planned is none) == (passage.before == passage.after)
      way = planned else continue
      watch(way, at_rest(from.game), to.game.bay(), 1)
      for moment in 0..=10 {
        expect_stillness(passage, keels(way.frame(F64(moment) / 10.0), passage.before))
      }
    }

    after = before
  }
}

fn expect_stillness(passage: Passage, hulls: [List<Point>]) {
  for i, boat in passage.before.boats {
    resting = keel(pose.at_rest(boat), boat.length)
    if boat == passage.after.boats[i] { expect is_near(hulls[i], resting, 0.001) }
    if i == passage.hold.boat {
      end = if passage.hold.end == :stern { 0 } else { resting.size - 1 }
      expect helpers.distance(hulls[i][end], resting[end]) < 0.001
    }
  }
}
