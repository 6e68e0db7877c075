// The rules again, a square at a time, as a player would check them. The code works with whole
// rectangles, and its claims use its own tests for room, so these say what those tests mean.
import ./bay { Bay, Hold }
import ./beach { Beach }
import ./boat { Boat, Lean }
import ./flow { Flow, is_stopped }
import ./grid { Area }

spec fn is_within(area: Area, column: Int, row: Int) -> Bool {
  area.left <= column <= area.right and area.top <= row <= area.bottom
}

// The square is on the grid, and has no obstacle on it, and no boat but the one that's `moving`.
spec fn is_open(beach: Beach, boats: [Boat], moving: Int, column: Int, row: Int) -> Bool {
  0 <= column < grid.columns
    and 0 <= row < grid.rows
    and (every obstacle in beach.obstacles { not is_within(obstacle, column, row) })
    and every i, boat in boats { i == moving or not is_within(boat.area(), column, row) }
}

spec fn is_all_open(beach: Beach, boats: [Boat], moving: Int, area: Area) -> Bool {
  every column in area.left..=area.right {
    every row in area.top..=area.bottom { is_open(beach, boats, moving, column, row) }
  }
}

// How many squares a square is from the boat's stern.
spec fn steps_from_stern(boat: Boat, column: Int, row: Int) -> Int {
  (column - boat.stern.column).abs() + (row - boat.stern.row).abs()
}

// A boat's area has all of her squares, which `Boat.area` claims, and has no others.
pub proof fn an_area_is_just_the_hull(boat: Boat, column: Int, row: Int) {
  require is_within(boat.area(), column, row)

  spec offset = steps_from_stern(boat, column, row)
  claim offset < boat.length
  claim boat.square(offset).column == column and boat.square(offset).row == row
}

pub proof fn every_boat_has_her_squares_to_herself(bay: Bay) {
  claim every i, boat in bay.boats {
    every offset in 0..boat.length {
      is_open(bay.beach, bay.boats, i, boat.square(offset).column, boat.square(offset).row)
    }
  }
}

// So a boat that's afloat, and has an open square ahead of each of her own, does drift.
pub proof fn only_sand_or_a_taken_square_stops_a_boat(bay: Bay, moving: Size, flow: Flow) {
  require moving < bay.boats.size

  spec boat = bay.boats[moving]
  spec ahead = if flow == :surge { 1 } else { -1 }
  spec has_room = every offset in 0..boat.length {
    is_open(
      bay.beach,
      bay.boats,
      moving,
      boat.square(offset).column,
      boat.square(offset).row + ahead,
    )
  }

  claim is_stopped(bay.beach, bay.boats, boat, moving, flow)
    == (2 * bay.beach.dry_squares(boat) > boat.length or not has_room)

  spec area = boat.area()
  spec next = Area { ..area, top: area.top + flow.step(), bottom: area.bottom + flow.step() }
  clear_is_all_open(bay.beach, bay.boats, moving, next)
  prove if has_room { is_all_open(bay.beach, bay.boats, moving, next) } by {
    prove every column in next.left..=next.right {
      every row in next.top..=next.bottom { is_open(bay.beach, bay.boats, moving, column, row) }
    } by {
      an_area_is_just_the_hull(boat, column, row - ahead)
    }
  }
}

pub proof fn a_boat_swings_if_her_block_is_open(bay: Bay, hold: Hold, lean: Lean) {
  require hold.boat < bay.boats.size

  spec held = bay.boats[hold.boat]
  spec block = held.sweep(hold.end, lean)
  claim bay.can_swing(hold, lean)
    == (not bay.beach.is_home(held) and is_all_open(bay.beach, bay.boats, hold.boat, block))

  clear_is_all_open(bay.beach, bay.boats, hold.boat, block)
}

// The claims that a boat is made fast, or that a game is won, rest on `is_home`.
pub proof fn home_is_bow_first_in_her_place_and_more_than_half_dry(beach: Beach, boat: Boat) {
  claim beach.is_home(boat)
    == (boat.end(:bow).row > boat.end(:stern).row
      and boat.end(:bow).column == boat.place
      and 2 * beach.dry_squares(boat) > boat.length)
}

proof fn clear_is_all_open(beach: Beach, boats: [Boat], moving: Int, area: Area) {
  claim beach.is_clear(area, boats, moving) == is_all_open(beach, boats, moving, area)

  if is_all_open(beach, boats, moving, area) {
    // Two areas that overlap share the top left corner of their overlap.
    prove every other in beach.obstacles { not other.overlaps(area) } by {
      prove if other.overlaps(area) {
        is_open(beach, boats, moving, max(area.left, other.left), max(area.top, other.top))
      }
    }

    prove every i, boat in boats { i == moving or not boat.area().overlaps(area) } by {
      spec other = boat.area()
      prove if other.overlaps(area) {
        is_open(beach, boats, moving, max(area.left, other.left), max(area.top, other.top))
      }
    }
  }
}
