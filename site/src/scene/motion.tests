import ../rules/helpers as rules { Turn }
import ../rules/stage { Stage }
import ./helpers { are_apart, distance, is_near, keel, keel_of }

const frames = 50

// The waves of a game on the most crowded beach, and of one on Fass Boye, which has rocks and a
// boat of each length.
fn passages(turns: [Turn]) -> List<Passage> {
  var played = List<Passage>()
  for beach in [11, 10] {
    var bay = Stage.beach(beach).puzzle().start
    for turn in turns {
      passage = turn.play(bay)
      bay = passage.after
      played.push(passage)
    }
  }

  played
}

fn keel_in(passage: Passage, number: Size, frame: Int) -> List<Point> {
  keel(pose_during(passage, number, F64(frame) / F64(frames)), passage.before.boats[number].length)
}

test "in every frame the held end is still, and no hull touches another or an obstacle" (
  turns: [Turn; 8],
) {
  for passage in passages(turns) {
    pivot = pose.middle(passage.before.boats[passage.hold.boat].end(passage.hold.end))
    obstacles = passage.before.beach.obstacles.map(keel_of)
    for frame in 0..=frames {
      keels = List.filled_by(passage.before.boats.size, number => keel_in(passage, number, frame))
      held = keels[passage.hold.boat]
      expect distance(held[if passage.hold.end == :stern { 0 } else { held.size - 1 }], pivot)
        < 0.001
      for i, one in keels {
        expect keels[..i].all(other => are_apart(one, other))
        expect obstacles.all(obstacle => are_apart(one, obstacle))
      }
    }
  }
}

test "a boat goes from where it was to where it ends, without a jump" (turns: [Turn; 8]) {
  for passage in passages(turns) {
    for number, boat in passage.before.boats {
      expect is_near(keel_in(passage, number, 0), keel(pose.at_rest(boat), boat.length), 0.001)
      expect pose_during(passage, number, 1.0) == pose.at_rest(passage.after.boats[number])
      for frame in 0..frames {
        expect is_near(keel_in(passage, number, frame), keel_in(passage, number, frame + 1), 50.0)
      }
    }
  }
}
