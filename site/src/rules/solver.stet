// Finds the shortest way to land every boat, for hints and for each puzzle's par.
import ./bay { Bay, Hold }
import ./boat { Boat, End, Lean }
import ./grid
import ./wave { Wave }

// Returns none if the boats can't all be landed in these waves.
pub fn solve(bay: Bay, waves: [Wave]) -> List<Hold>? {
  for allowed in 0..=waves.size {
    var search = Search {}
    if search.lands(bay, waves[..allowed]) { return search.holds }
  }

  none
}

// `holds` leads to the bay that's being tried, and `tried` has the key of each one so far.
type Search { holds: List<Hold> = [], tried: Set<Int> = Set() }

fn Search.lands(edit self, bay: Bay, waves: [Wave]) -> Bool {
  if bay.is_all_home() { return true }
  if waves.is_empty() or bay.boats.sum(fewest_swings) > waves.size { return false }

  key = key_of(bay, waves.size)
  if @tried.has(key) { return false }
  @tried.add(key)

  for hold in bay.holds() {
    @holds.push(hold)
    if @lands(waves[0].break_on(bay, hold).after, waves[1..]) { return true }
    _ = @holds.pop()
  }

  false
}

// The swings that the boat would need if it had the bay to itself and could choose its waves. Each
// wave swings only one boat, so the search can give up when these add up to more than it has.
fn fewest_swings(boat: Boat) -> Int {
  // Two swings walk a boat sideways by the distance between its ends.
  from_stern = (boat.stern.column - boat.place).abs().ceil_div(boat.length - 1)
  from_bow = (boat.end(:bow).column - boat.place).abs().ceil_div(boat.length - 1)
  match boat.heading {
    :shore => 2 * from_stern
    :sea => 2 * max(from_stern, 1)
    :left | :right => 1 + 2 * min(from_stern, max(from_bow, 1))
  }
}

// This is why the search never gives up on a bay that can still be won.
pub proof fn a_swing_saves_at_most_one(boat: Boat, held: End, lean: Lean) {
  require boat.area().is_on_grid() and 0 <= boat.place < grid.columns
  claim fewest_swings(boat.swung(held, lean)) >= fewest_swings(boat) - 1
  claim if boat.heading == :shore and boat.stern.column == boat.place { fewest_swings(boat) == 0 }
}

// A number that's different for each way that the boats can lie with this many waves left.
fn key_of(bay: Bay, waves_left: Size) -> Int {
  var key: Int = waves_left
  for boat in bay.boats {
    key = ((key * grid.columns + boat.stern.column) * grid.rows + boat.stern.row) * 4
      + Int(boat.heading)
  }

  key
}
