// The boats off one beach, and the two ways in which they move: a swing and a drift.
import json { Json }
import ./beach { Beach }
import ./boat { Boat, End, Lean }
import ./flow { Distance, Flow, has_drifted, is_stopped, keeps_order, stops_on_grounding, travel }
import ./grid

// `boat` is a position in the bay's list of boats.
pub data Hold { boat: Size, end: End }
Hold is Json

// Other files can't write these fields, so only the functions here can move a boat.
pub type Bay { pub readonly beach: Frozen<Beach>, pub readonly boats: List<Boat> }
  // No boat is off the grid, on an obstacle or on another boat.
  claim every boat in @boats { @beach.has_room_for(boat.area()) }
  claim every i, boat in @boats {
    every j, other in @boats { i == j or not boat.area().overlaps(other.area()) }
  }

// Returns none unless every boat has room.
pub fn Bay.of(take beach: Beach, take boats: List<Boat>) -> Bay? {
  claim (result is not none) == every i, boat in boats { beach.is_clear(boat.area(), boats, i) }
  claim if result is some(bay) { bay.boats == boats and bay.beach == beach }

  for i, boat in boats {
    if not beach.is_clear(boat.area(), boats, i) { return none }
  }

  Bay { beach: Frozen.of(beach), boats }
}

pub fn Bay.boats_home(self) -> Size { @boats.count(boat => @beach.is_home(boat)) }

pub fn Bay.is_all_home(self) -> Bool { @boats.all(boat => @beach.is_home(boat)) }

// Every end that the crew could hold.
pub fn Bay.holds(self) -> List<Hold> {
  claim every hold: Hold { result.has(hold) == (hold.boat < @boats.size) }

  var holds = List<Hold>()
  for boat in 0..@boats.size {
    for end in End.all { holds.push(Hold { boat, end }) }
  }

  holds
}

// A boat that's home has been made fast, so it doesn't swing.
pub fn Bay.can_swing(self, hold: Hold, lean: Lean) -> Bool {
  require hold.boat < @boats.size

  boat = @boats[hold.boat]
  not @beach.is_home(boat) and @beach.is_clear(boat.sweep(hold.end, lean), @boats, hold.boat)
}

// Swings the held boat a quarter turn, if there's room.
pub fn Bay.swung(self, hold: Hold, lean: Lean) -> Bay {
  require hold.boat < @boats.size
  spec held = @boats[hold.boat]
  claim result.beach == @beach and result.boats.size == @boats.size
  claim every i, boat in @boats { i == hold.boat or result.boats[i] == boat }
  claim result.boats[hold.boat]
    == if @can_swing(hold, lean) { held.swung(hold.end, lean) } else { held }

  // A hull never swings through another boat or an obstacle.
  claim if result.boats[hold.boat] != held {
    @beach.has_room_for(held.sweep(hold.end, lean)) and every i, boat in @boats {
      i == hold.boat or not boat.area().overlaps(held.sweep(hold.end, lean))
    }
  }

  var boats = @boats
  if @can_swing(hold, lean) { boats[hold.boat] = @boats[hold.boat].swung(hold.end, lean) }
  Bay { beach: @beach, boats }
}

// Lets the water carry every boat but the held one, until it has gone the distance, grounded or
// met something.
pub fn Bay.drifted(self, held: Size, flow: Flow, distance: Distance) -> Bay {
  claim result.beach == @beach and result.boats.size == @boats.size
  claim every i, boat in @boats { has_drifted(boat, result.boats[i], flow, distance) }
  claim every i, boat in @boats {
    if i == held or @beach.grounds(boat) { result.boats[i] == boat }
  }

  claim every i, boat in @boats { stops_on_grounding(@beach, boat, result.boats[i], flow) }
  claim keeps_order(@beach, @boats, result.boats)

  // A boat that's free only stops short if it has grounded, or has no room to go on.
  claim every i, boat in @boats {
    i == held
      or travel(boat, result.boats[i], flow) == distance
      or is_stopped(@beach, result.boats, result.boats[i], i, flow)
  }

  // The boats in front go first, to make room for those behind them.
  var bay = self
  for rank in 0..grid.rows {
    invariant is_partly_drifted(self, bay, held, flow, distance, rank, 0)

    for i, boat in @boats {
      invariant is_partly_drifted(self, bay, held, flow, distance, rank, i)

      if i != held and boat.stern.row == flow.row_ranked(rank) {
        bay = bay.carrying(i, flow, distance)
      }
    }
  }

  bay
}

// What's true partway through `drifted`, when it's the turn of boat `next` in this rank.
spec fn is_partly_drifted(
  start: Bay,
  now: Bay,
  held: Int,
  flow: Flow,
  distance: Int,
  rank: Int,
  next: Int,
) -> Bool {
  now.beach == start.beach
    and keeps_order(start.beach, start.boats, now.boats)
    and every i, boat in start.boats {
      moved = now.boats[i]
      own_rank = if flow == :surge { grid.rows - 1 - boat.stern.row } else { boat.stern.row }
      is_waiting = own_rank > rank or (own_rank == rank and i >= next)
      has_drifted(boat, moved, flow, distance)
        and stops_on_grounding(start.beach, boat, moved, flow)
        and if i == held or start.beach.grounds(boat) or is_waiting {
          moved == boat
        } else {
          travel(boat, moved, flow) == distance
            or is_stopped(start.beach, now.boats, moved, i, flow)
        }
    }
}

// Moves one boat a square at a time, so that it can't jump over anything.
fn Bay.carrying(self, moving: Size, flow: Flow, distance: Distance) -> Bay {
  require moving < @boats.size
  spec start = @boats[moving]
  claim result.beach == @beach and keeps_order(@beach, @boats, result.boats)
  claim every i, boat in @boats { i == moving or result.boats[i] == boat }
  claim has_drifted(start, result.boats[moving], flow, distance)
  claim if @beach.grounds(start) { result.boats[moving] == start }
  claim stops_on_grounding(@beach, start, result.boats[moving], flow)
  claim travel(start, result.boats[moving], flow) == distance
    or is_stopped(@beach, result.boats, result.boats[moving], moving, flow)

  var boat = @boats[moving]
  for gone in 0..distance {
    invariant has_drifted(start, boat, flow, gone) and travel(start, boat, flow) == gone
    invariant @beach.is_clear(start.area().spanning(boat.area()), @boats, moving)
    invariant if @beach.grounds(start) { gone == 0 }
    invariant stops_on_grounding(@beach, start, boat, flow)

    if is_stopped(@beach, @boats, boat, moving, flow) { break }
    boat = boat.shifted(flow.step())
  }

  var boats = copy @boats
  boats[moving] = boat
  Bay { beach: @beach, boats }
}
