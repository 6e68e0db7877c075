import ./helpers { bay_with, positions }

const first_stern = Hold { boat: 0, end: :stern }

test "the held boat swings, and no other" {
  bay = bay_with("~aaA~~bB~")
  expect positions(bay.swung(first_stern, :left)) == ["1,0>1,2", "6,0>7,0"]
}

test "a boat, a rock or the edge of the bay stops a swing" {
  boat_in_the_far_corner = "~aaA~~~~~\n~~~~~~~~~\n~~~bB~~~~"
  rock = "~aaA~~~~~\n~~#~~~~~~"
  edge = "~a~~~~~~~\n~a~~~~~~~\n~A~~~~~~~"
  bay = bay_with(each(boat_in_the_far_corner, rock, edge))
  expect bay.swung(first_stern, :left) == bay
}

test "boats can't be put on top of one another" {
  bay = bay_with("~aaA~~~~~")
  expect Bay.of(bay.beach, bay.boats + bay.boats) is none
}
