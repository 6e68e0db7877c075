// What one wave does to the bay.
import ./bay { Bay, Hold }
import ./boat { Lean }
import ./flow { has_drifted, is_stopped, keeps_order, stops_on_grounding, travel }

// How many squares a wave carries a boat toward the beach.
pub type Strength = Int where 1 <= it <= 4
pub data Wave { strength: Strength, lean: Lean }

// How many squares the backwash drags a boat. No more than half of the longest boat can be on the
// sand without grounding, so on a straight beach this is enough to float any such boat off.
pub const backwash = 2

// The bay at each stage of one wave.
pub data Passage { hold: Hold, wave: Wave, before: Bay, swung: Bay, surged: Bay, after: Bay }

pub fn Wave.break_on(self, bay: Bay, hold: Hold) -> Passage {
  require hold.boat < bay.boats.size
  claim never panics
  claim terminates
  claim result.hold == hold and result.wave == self and result.before == bay
  claim every stage in [result.swung, result.surged, result.after] {
    stage.beach == bay.beach and stage.boats.size == bay.boats.size
  }

  // The held end never moves.
  claim every stage in [result.swung, result.surged, result.after] {
    stage.boats[hold.boat].end(hold.end) == bay.boats[hold.boat].end(hold.end)
  }

  // Boats never pass through one another. `Bay.swung` claims the same of the swing.
  claim result.swung == bay.swung(hold, @lean)
  claim keeps_order(bay.beach, result.swung.boats, result.surged.boats)
  claim keeps_order(bay.beach, result.surged.boats, result.after.boats)

  // The surge carries every other boat exactly as far as the wave is strong, unless it's stopped.
  claim every i, boat in bay.boats {
    i == hold.boat
      or (has_drifted(boat, result.surged.boats[i], :surge, @strength)
        and (travel(boat, result.surged.boats[i], :surge) == @strength
          or is_stopped(bay.beach, result.surged.boats, result.surged.boats[i], i, :surge)))
  }

  // No wave, however strong, takes a boat past the square on which she grounds.
  claim every i, boat in result.swung.boats {
    stops_on_grounding(bay.beach, boat, result.surged.boats[i], :surge)
  }

  // The water moves neither the held boat nor any that's aground, even in the wrong place.
  claim every i, boat in result.swung.boats {
    if i == hold.boat or bay.beach.grounds(boat) {
      result.surged.boats[i] == boat and result.after.boats[i] == boat
    }
  }

  // A boat with more than half its squares on dry sand stays. Any other that isn't held is
  // dragged out two squares, or as far as there's room.
  claim every i, boat in result.surged.boats {
    if i == hold.boat or 2 * bay.beach.dry_squares(boat) > boat.length {
      result.after.boats[i] == boat
    } else {
      has_drifted(boat, result.after.boats[i], :backwash, 2)
        and (travel(boat, result.after.boats[i], :backwash) == 2
          or is_stopped(bay.beach, result.after.boats, result.after.boats[i], i, :backwash))
    }
  }

  // Whatever the player does, a boat that has been brought home is never lost again.
  claim every i, boat in bay.boats {
    if bay.beach.is_home(boat) { result.after.boats[i] == boat }
  }

  swung = bay.swung(hold, @lean)
  surged = swung.drifted(hold.boat, :surge, @strength)
  after = surged.drifted(hold.boat, :backwash, backwash)
  Passage { hold, wave: self, before: bay, swung, surged, after }
}
