// Why the search misses nothing, though it gives up early and never tries a bay twice.
part of solver

// Whether there's any way to land them all, in these waves or fewer.
spec fn can_land(bay: Bay, waves: [Wave]) -> Bool {
  bay.is_all_home()
    or (waves.size > 0 and any hold: Hold {
      hold.boat < bay.boats.size
        and waves[0].break_on(bay, hold) returns _
        and can_land(waves[0].break_on(bay, hold).after, waves[1..])
    })
}

proof fn every_landing_is_searched_for(bay: Bay, waves: [Wave]) {
  claim every holds: List<Hold> {
    if lands_all(bay, waves, holds) {
      holds.size <= waves.size and can_land(bay, waves[..holds.size])
    }
  }
}

// The same boats off the same beach, wherever they lie.
spec fn is_same_fleet(a: Bay, b: Bay) -> Bool {
  a.beach == b.beach and a.boats.size == b.boats.size and every i in 0..a.boats.size {
    a.boats[i].length == b.boats[i].length and a.boats[i].place == b.boats[i].place
  }
}

proof fn a_wave_keeps_the_fleet(bay: Bay, wave: Wave, hold: Hold) {
  require hold.boat < bay.boats.size
  claim is_same_fleet(bay, wave.break_on(bay, hold).after)
}

// The waves after the last hold play no part.
pub proof fn later_waves_make_no_difference(bay: Bay, waves: [Wave], count: Size, holds: [Hold]) {
  require count <= waves.size
  claim lands_all(bay, waves[..count], holds)
    == (holds.size <= count and lands_all(bay, waves, holds))

  if holds.size > 0 and count > 0 and holds[0].boat < bay.boats.size {
    later_waves_make_no_difference(
      waves[0].break_on(bay, holds[0]).after,
      waves[1..],
      count - 1,
      holds[1..],
    )
  }
}

proof fn the_rest_of_a_game_lands(game: Game, used: Size) {
  require used <= game.passages.size

  spec bay = if used == 0 { game.puzzle.start } else { game.passages[used - 1].after }
  claim game.bay().is_all_home() == lands_all(bay, game.puzzle.tide[used..], game.holds()[used..])

  decreases game.passages.size - used

  if used < game.passages.size { the_rest_of_a_game_lands(game, used + 1) }
}

// Giving up early.

proof fn too_few_waves_land_nothing(bay: Bay, waves: [Wave]) {
  claim if can_land(bay, waves) { bay.boats.sum(fewest_swings) <= waves.size }

  if not bay.is_all_home() and waves.size > 0 {
    prove every hold: Hold {
      if hold.boat < bay.boats.size
          and waves[0].break_on(bay, hold) returns _
          and can_land(waves[0].break_on(bay, hold).after, waves[1..]) {
        bay.boats.sum(fewest_swings) <= waves.size
      }
    } by {
      too_few_waves_land_nothing(waves[0].break_on(bay, hold).after, waves[1..])
      a_wave_saves_at_most_one(bay, waves[0], hold)
    }
  }
}

proof fn a_wave_saves_at_most_one(bay: Bay, wave: Wave, hold: Hold) {
  require hold.boat < bay.boats.size

  spec after = wave.break_on(bay, hold).after
  claim after.boats.sum(fewest_swings) >= bay.boats.sum(fewest_swings) - 1

  a_swing_saves_at_most_one(bay.boats[hold.boat], hold.end, wave.lean)
  prove every i in 0..bay.boats.size {
    i == hold.boat or fewest_swings(after.boats[i]) == fewest_swings(bay.boats[i])
  }

  prove fewest_swings(after.boats[hold.boat]) >= fewest_swings(bay.boats[hold.boat]) - 1
  one_boat_changes_the_sum(bay.boats, after.boats, hold.boat)
}

proof fn one_boat_changes_the_sum(a: [Boat], b: [Boat], held: Int) {
  require a.size == b.size
  require every i in 0..a.size {
    fewest_swings(b[i]) >= fewest_swings(a[i]) - if i == held { 1 } else { 0 }
  }

  claim b.sum(fewest_swings) >= a.sum(fewest_swings) - if 0 <= held < a.size { 1 } else { 0 }

  if a.size > 0 {
    one_boat_changes_the_sum(a[..a.size - 1], b[..b.size - 1], held)
  }
}

// Never trying a bay twice.

spec fn exact_key(boats: [Boat], waves_left: Int) -> Int {
  boat = boats.last() else return waves_left
  rest = exact_key(boats[..boats.size - 1], waves_left)
  ((rest * grid.columns + boat.stern.column) * grid.rows + boat.stern.row) * 4 + Int(boat.heading)
}

spec fn are_on_grid(boats: [Boat]) -> Bool {
  every boat in boats {
    0 <= boat.stern.column < grid.columns and 0 <= boat.stern.row < grid.rows
  }
}

proof fn a_key_gives_each_stern_and_heading(a: [Boat], m: Int, b: [Boat], n: Int) {
  require a.size == b.size and are_on_grid(a) and are_on_grid(b)
  require exact_key(a, m) == exact_key(b, n)
  claim m == n
    and every i in 0..a.size { a[i].stern == b[i].stern and a[i].heading == b[i].heading }

  if a.size > 0 {
    a_key_gives_each_stern_and_heading(a[..a.size - 1], m, b[..b.size - 1], n)
  }
}

proof fn keys_are_unique(a: Bay, m: Int, b: Bay, n: Int) {
  require is_same_fleet(a, b)
  claim if exact_key(a.boats, m) == exact_key(b.boats, n) { a == b and m == n }

  if exact_key(a.boats, m) == exact_key(b.boats, n) {
    a_key_gives_each_stern_and_heading(a.boats, m, b.boats, n)
  }
}

// Whatever has been tried, with the last of these waves still to come, can't be won.
spec fn are_dead_ends(tried: Set<Int>, fleet: Bay, waves: [Wave]) -> Bool {
  every bay: Bay {
    every left in 0..=waves.size {
      if is_same_fleet(fleet, bay) and tried.has(exact_key(bay.boats, left)) {
        not can_land(bay, waves[waves.size - left..])
      }
    }
  }
}

// The search has added no bay that has more waves to come than this.
spec fn adds_no_earlier(before: Set<Int>, after: Set<Int>, fleet: Bay, waves_left: Int) -> Bool {
  every bay: Bay {
    every left: Size {
      if is_same_fleet(fleet, bay) and left > waves_left and after.has(exact_key(bay.boats, left)) {
        before.has(exact_key(bay.boats, left))
      }
    }
  }
}

// A bay is marked before its holds are tried, which is safe because they all have fewer waves left.
proof fn entering(before: Set<Int>, entered: Set<Int>, bay: Bay, waves: [Wave]) {
  require waves.size > 0 and are_dead_ends(before, bay, waves)
  require every key in entered { before.has(key) or key == exact_key(bay.boats, waves.size) }
  claim are_dead_ends(entered, bay, waves[1..])

  prove every other: Bay {
    every left in 0..waves.size {
      if is_same_fleet(bay, other) and entered.has(exact_key(other.boats, left)) {
        not can_land(other, waves[1..][waves.size - 1 - left..])
      }
    }
  } by {
    keys_are_unique(bay, waves.size, other, left)
  }
}

// Once its holds have all failed, the bay that was marked is a dead end too.
proof fn leaving(before: Set<Int>, entered: Set<Int>, after: Set<Int>, bay: Bay, waves: [Wave]) {
  require waves.size > 0 and are_dead_ends(before, bay, waves) and not can_land(bay, waves)
  require every key in entered { before.has(key) or key == exact_key(bay.boats, waves.size) }
  require are_dead_ends(after, bay, waves[1..])
    and adds_no_earlier(entered, after, bay, waves.size - 1)
  claim are_dead_ends(after, bay, waves) and adds_no_earlier(before, after, bay, waves.size)

  prove every other: Bay {
    every left in 0..=waves.size {
      if is_same_fleet(bay, other) and after.has(exact_key(other.boats, left)) {
        not can_land(other, waves[waves.size - left..])
      }
    }
  } by {
    keys_are_unique(bay, waves.size, other, left)

    // A bay with fewer waves left was dealt with further down, where the first wave had gone.
    if left < waves.size {
      prove waves[1..][waves.size - 1 - left..] == waves[waves.size - left..]
    }
  }

  prove every other: Bay {
    every left: Size {
      if is_same_fleet(bay, other)
          and left > waves.size
          and after.has(exact_key(other.boats, left)) {
        before.has(exact_key(other.boats, left))
      }
    }
  } by {
    keys_are_unique(bay, waves.size, other, left)
  }
}
