import ../rules/bay { Hold }
import ../rules/stage { Stage }
import ../rules/wave { Wave }
import ./helpers { distance, hull_radius }

data Turn { boat: u8, end: End, wave: Wave }

const frames = 50

// The waves of a game on the most crowded beach.
fn passages(turns: [Turn]) -> List<Passage> {
  var bay = Stage.beach(11).puzzle().start
  var played = List<Passage>()
  for turn in turns {
    passage = turn.wave.break_on(bay, Hold { boat: turn.boat % 5, end: turn.end })
    bay = passage.after
    played.push(passage)
  }

  played
}

// Points a quarter of a square apart, from the middle of the stern's square to that of the bow's.
fn keel(passage: Passage, number: Size, frame: Int) -> List<Point> {
  at = pose_during(passage, number, F64(frame) / F64(frames))
  List.filled_by((passage.before.boats[number].length - 1) * 4 + 1, i => Point {
    x: at.stern.x + 25.0 * F64(i) * at.degrees.to_radians().cos(),
    y: at.stern.y + 25.0 * F64(i) * at.degrees.to_radians().sin(),
  })
}

test "in every frame the held end is still, and no two hulls touch" (turns: [Turn; 8]) {
  for passage in passages(turns) {
    pivot = pose.middle(passage.before.boats[passage.hold.boat].end(passage.hold.end))
    for frame in 0..=frames {
      keels = List.filled_by(5, number => keel(passage, number, frame))
      held = keels[passage.hold.boat]
      expect distance(held[if passage.hold.end == :stern { 0 } else { held.size - 1 }], pivot)
        < 0.001
      for i, one in keels {
        expect keels[..i].all(
          other => one.all(a => other.all(b => distance(a, b) >= 2.0 * hull_radius))
        )
      }
    }
  }
}

test "a boat goes from where it was to where it ends, without a jump" (turns: [Turn; 8]) {
  for passage in passages(turns) {
    for number in 0..5 {
      expect pose_during(passage, number, 0.0).stern.y.round()
        == pose.at_rest(passage.before.boats[number]).stern.y
      expect pose_during(passage, number, 1.0) == pose.at_rest(passage.after.boats[number])
      for frame in 0..frames {
        next = keel(passage, number, frame + 1)
        for i, point in keel(passage, number, frame) { expect distance(point, next[i]) < 50.0 }
      }
    }
  }
}
