// The parts of a landing place that never move: the sand, and whatever is in the way.
import ./boat { Boat }
import ./grid { Area, Square }

pub data Beach {
  // For each column, the first row that's dry sand.
  shoreline: List<Int>,
  // Rocks in the water, and other families' boats on the sand.
  obstacles: List<Area>,
} where shoreline.size == grid.columns

pub fn Beach.is_dry(self, square: Square) -> Bool {
  claim result == (0 <= square.column < grid.columns and square.row >= @shoreline[square.column])

  @shoreline.get(square.column) is some(first_dry_row) and square.row >= first_dry_row
}

pub fn Beach.has_room_for(self, area: Area) -> Bool {
  area.is_on_grid() and @obstacles.all(obstacle => not obstacle.overlaps(area))
}

// Whether the area has nothing in it, apart from the boat at position `moving`.
pub fn Beach.is_clear(self, area: Area, boats: [Boat], moving: Int) -> Bool {
  for i, boat in boats {
    if i != moving and boat.area().overlaps(area) { return false }
  }

  @has_room_for(area)
}

// How many of the boat's squares rest on dry sand.
pub fn Beach.dry_squares(self, boat: Boat) -> Int {
  claim result == range_list(0, boat.length).count(offset => @is_dry(boat.square(offset)))

  var count = 0
  for offset in 0..boat.length {
    if @is_dry(boat.square(offset)) { count += 1 }
  }

  count
}

// Whether the boat is aground, so that neither a surge nor a backwash can shift it.
pub fn Beach.grounds(self, boat: Boat) -> Bool {
  // More of it is on the sand than is in the water.
  claim result == (@dry_squares(boat) > boat.length - @dry_squares(boat))

  2 * @dry_squares(boat) > boat.length
}

// Whether the boat is aground bow first in its own place.
pub fn Beach.is_home(self, boat: Boat) -> Bool {
  boat.heading == :shore and boat.stern.column == boat.place and @grounds(boat)
}
