// Finds the shortest way to land every boat, for hints and for each puzzle's par.
import ./bay { Bay, Hold }
import ./boat { Boat, End, Lean }
import ./game { Game }
import ./grid
import ./wave { Wave }

part proofs/solver

// Whether these holds, one for each wave in turn, end with every boat home.
pub spec fn lands_all(bay: Bay, waves: [Wave], holds: [Hold]) -> Bool {
  hold = holds.first() else return bay.is_all_home()
  waves.size > 0
    and hold.boat < bay.boats.size
    and waves[0].break_on(bay, hold) returns _
    and lands_all(waves[0].break_on(bay, hold).after, waves[1..], holds[1..])
}

// Whether the boats can be landed in this many waves, and in no fewer.
pub spec fn is_fewest(count: Int, bay: Bay, waves: [Wave]) -> Bool {
  (any holds: List<Hold> { holds.size == count and lands_all(bay, waves, holds) })
    and every holds: List<Hold> {
      if lands_all(bay, waves, holds) { holds.size >= count }
    }
}

// Returns none if the boats can't all be landed in these waves.
pub fn solve(bay: Bay, waves: [Wave]) -> List<Hold>? {
  claim if result is some(holds) { holds.size <= waves.size and lands_all(bay, waves, holds) }

  // No other way is shorter, and it gives up only if there's no way at all.
  claim every other: List<Hold> {
    if lands_all(bay, waves, other) { result is some(holds) and holds.size <= other.size }
  }

  proof every_landing_is_searched_for(bay, waves)
  for allowed in 0..=waves.size {
    invariant every fewer in 0..allowed { not can_land(bay, waves[..fewer]) }

    var search = Search {}
    if search.lands(bay, waves[..allowed]) {
      proof later_waves_make_no_difference(bay, waves, allowed, search.holds)
      return search.holds
    }
  }

  none
}

// `holds` leads to the bay that's being tried, and `tried` has the key of each one so far.
type Search { holds: List<Hold> = [], tried: Set<Int> = Set() }

fn Search.lands(edit self, bay: Bay, waves: [Wave]) -> Bool {
  // A bay is skipped if it has been tried, which is safe because none of those could be won.
  proved require are_dead_ends(@tried, bay, waves)
  spec depth = old @holds.size
  claim if result {
    depth <= @holds.size <= depth + waves.size
      and @holds[..depth] == old @holds
      and lands_all(bay, waves, @holds[depth..])
  }

  claim if not result { @holds == old @holds and not can_land(bay, waves) }
  claim if not result {
    are_dead_ends(@tried, bay, waves) and adds_no_earlier(old @tried, @tried, bay, waves.size)
  }

  if bay.is_all_home() { return true }
  proof too_few_waves_land_nothing(bay, waves)
  if waves.is_empty() or bay.boats.sum(fewest_swings) > waves.size { return false }

  key = key_of(bay, waves.size)
  if @tried.has(key) { return false }
  @tried.add(key)
  spec entered = @tried
  proof entering(old @tried, @tried, bay, waves)

  for at, hold in bay.holds() {
    invariant are_dead_ends(@tried, bay, waves[1..])
      and adds_no_earlier(entered, @tried, bay, waves.size - 1)
    invariant every done in bay.holds()[..at] {
      not can_land(waves[0].break_on(bay, done).after, waves[1..])
    }

    @holds.push(hold)
    proof a_wave_keeps_the_fleet(bay, waves[0], hold)
    if @lands(waves[0].break_on(bay, hold).after, waves[1..]) { return true }
    _ = @holds.pop()
  }

  proof leaving(old @tried, entered, @tried, bay, waves)
  false
}

// The swings that the boat would need if it had the bay to itself and could choose its waves. Each
// wave swings only one boat, so the search can give up when these add up to more than it has.
fn fewest_swings(boat: Boat) -> Int {
  // Two swings walk a boat sideways by the distance between its ends.
  from_stern = (boat.stern.column - boat.place).abs().ceil_div(boat.length - 1)
  from_bow = (boat.end(:bow).column - boat.place).abs().ceil_div(boat.length - 1)
  match boat.heading {
    :shore => 2 * from_stern
    :sea => 2 * max(from_stern, 1)
    :left | :right => 1 + 2 * min(from_stern, max(from_bow, 1))
  }
}

// This is why the search never gives up on a bay that can still be won.
pub proof fn a_swing_saves_at_most_one(boat: Boat, held: End, lean: Lean) {
  require boat.area().is_on_grid() and 0 <= boat.place < grid.columns
  claim fewest_swings(boat.swung(held, lean)) >= fewest_swings(boat) - 1
  claim if boat.heading == :shore and boat.stern.column == boat.place { fewest_swings(boat) == 0 }
}

// A number that's different for each way that the boats can lie with this many waves left.
fn key_of(bay: Bay, waves_left: Size) -> Int {
  claim result == exact_key(bay.boats, waves_left)

  var key: Int = waves_left
  for boat in bay.boats {
    key = ((key * grid.columns + boat.stern.column) * grid.rows + boat.stern.row) * 4
      + Int(boat.heading)
  }

  key
}

// What the solver calls a landing is what the player calls a win, so nobody can beat its answer.
pub proof fn a_won_game_is_a_landing(game: Game) {
  claim (game.outcome() == :won) == lands_all(game.puzzle.start, game.puzzle.tide, game.holds())

  the_rest_of_a_game_lands(game, 0)
}
