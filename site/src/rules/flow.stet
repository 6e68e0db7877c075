// The water's two directions, and the words in which claims say what it does to a boat.
import ./beach { Beach }
import ./boat { Boat }
import ./grid { Area }

pub type Flow = surge | backwash
pub type Distance = Int where 0 <= it <= 4

// How many rows nearer to the beach one square of this flow takes a boat.
pub fn Flow.step(self) -> Int {
  if self == :surge { 1 } else { -1 }
}

// Rows are ranked from the end of the grid that the water is flowing to.
pub fn Flow.row_ranked(self, rank: Size) -> Int {
  if self == :surge { grid.rows - 1 - rank } else { rank }
}

// Whether the flow can take the boat no further. `moving` is its own position in `boats`.
pub fn is_stopped(beach: Beach, boats: [Boat], boat: Boat, moving: Int, flow: Flow) -> Bool {
  area = boat.area()
  next = Area { ..area, top: area.top + flow.step(), bottom: area.bottom + flow.step() }
  beach.grounds(boat) or not beach.is_clear(next, boats, moving)
}

// How many squares the boat has gone in the flow's direction.
pub spec fn travel(before: Boat, after: Boat, flow: Flow) -> Int {
  if flow == :surge {
    after.stern.row - before.stern.row
  } else {
    before.stern.row - after.stern.row
  }
}

// The boat has gone straight along with the flow, and no further than the distance.
pub spec fn has_drifted(before: Boat, after: Boat, flow: Flow, distance: Int) -> Bool {
  after.stern.column == before.stern.column
    and after.heading == before.heading
    and after.length == before.length
    and after.place == before.place
    and 0 <= travel(before, after, flow) <= distance
}

// The boat wasn't carried on once she had grounded: a square before the end, she was still afloat.
pub spec fn stops_on_grounding(beach: Beach, before: Boat, after: Boat, flow: Flow) -> Bool {
  after == before or not beach.grounds(after.shifted(-flow.step()))
}

// No boat has got to the other side of a boat or an obstacle that was in its path.
pub spec fn keeps_order(beach: Beach, before: [Boat], after: [Boat]) -> Bool {
  after.size == before.size and every i, boat in before {
    (every j, other in before {
      if boat.area().is_seaward_of(other.area()) { after[i].area().is_seaward_of(after[j].area()) }
    })
      and every obstacle in beach.obstacles {
        boat.area().is_seaward_of(obstacle) == after[i].area().is_seaward_of(obstacle)
      }
  }
}
