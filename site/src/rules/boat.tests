fn at(column: Int, row: Int) -> Square { Square { column, row } }

fn boat(stern: Square, heading: Direction) -> Boat { Boat { stern, heading, length: 3, place: 0 } }

test "a boat covers the squares from its stern to its bow" {
  expect boat(at(4, 2), :shore).area() == Area { left: 4, top: 2, right: 4, bottom: 4 }
  expect boat(at(4, 2), :left).area() == Area { left: 2, top: 2, right: 4, bottom: 2 }
  expect boat(at(4, 2), :sea).end(:bow) == at(4, 0)
  expect boat(at(4, 2), :right).end(:bow) == at(6, 2)
}

test "a boat that lies broadside swings its free end toward the beach" (lean: Lean) {
  expect boat(at(4, 2), :right).swung(:stern, lean) == boat(at(4, 2), :shore)
  expect boat(at(4, 2), :right).swung(:bow, lean) == boat(at(6, 4), :sea)
}

test "a boat that lies in line swings its free end the way the wave leans" {
  expect boat(at(4, 2), :shore).swung(:bow, :left) == boat(at(2, 4), :right)
  expect boat(at(4, 2), :shore).swung(:bow, :right) == boat(at(6, 4), :left)
  expect boat(at(4, 2), :shore).swung(:stern, :left) == boat(at(4, 2), :left)
  expect boat(at(4, 2), :sea).swung(:stern, :right) == boat(at(4, 2), :right)
}

test "a swing sweeps a block with the held end in its corner" {
  expect boat(at(4, 2), :shore).sweep(:bow, :left) == Area { left: 2, top: 2, right: 4, bottom: 4 }
  expect boat(at(4, 2), :right).sweep(:stern, :left)
    == Area { left: 4, top: 2, right: 6, bottom: 4 }
}
