// The boats off one beach, and the two ways in which they move: a swing and a drift.
import ./beach { Beach }
import ./boat { Boat, End, Lean }
import ./grid { Area }

// `boat` is a position in the bay's list of boats.
pub data Hold { boat: Size, end: End }

pub type Flow = surge | backwash

// Other files can't write these fields, so only the functions here can move a boat.
pub type Bay { pub readonly beach: Frozen<Beach>, pub readonly boats: List<Boat> }
  // No boat is off the grid, on an obstacle or on another boat.
  claim every boat in @boats { @beach.has_room_for(boat.area()) }
  claim every i, boat in @boats {
    every j, other in @boats { i == j or not boat.area().overlaps(other.area()) }
  }

// Returns none unless every boat has room.
pub fn Bay.of(take beach: Beach, take boats: List<Boat>) -> Bay? {
  for i, boat in boats {
    if not is_clear(beach, boats, boat.area(), i) { return none }
  }

  Bay { beach: Frozen.of(beach), boats }
}

// Whether the area has nothing in it, apart from the boat that's moving.
fn is_clear(beach: Beach, boats: [Boat], area: Area, moving: Int) -> Bool {
  for i, boat in boats {
    if i != moving and boat.area().overlaps(area) { return false }
  }

  beach.has_room_for(area)
}

pub fn Bay.is_all_home(self) -> Bool { @boats.all(boat => @beach.is_home(boat)) }

// A boat that's home has been made fast, so it doesn't swing.
pub fn Bay.can_swing(self, hold: Hold, lean: Lean) -> Bool {
  require hold.boat < @boats.size

  boat = @boats[hold.boat]
  not @beach.is_home(boat) and is_clear(@beach, @boats, boat.sweep(hold.end, lean), hold.boat)
}

// Swings the held boat a quarter turn, if there's room.
pub fn Bay.swung(self, hold: Hold, lean: Lean) -> Bay {
  require hold.boat < @boats.size
  spec held = @boats[hold.boat]
  claim result.beach == @beach and result.boats.size == @boats.size
  claim every i, boat in @boats { i == hold.boat or result.boats[i] == boat }
  claim result.boats[hold.boat]
    == if @can_swing(hold, lean) { held.swung(hold.end, lean) } else { held }

  // A hull never swings through another boat or an obstacle.
  claim if result.boats[hold.boat] != held {
    @beach.has_room_for(held.sweep(hold.end, lean)) and every i, boat in @boats {
      i == hold.boat or not boat.area().overlaps(held.sweep(hold.end, lean))
    }
  }

  var boats = @boats
  if @can_swing(hold, lean) { boats[hold.boat] = @boats[hold.boat].swung(hold.end, lean) }
  Bay { beach: @beach, boats }
}
