const sample = """
  ~~~~~~~~~
  ~aaA~~~B~
  ~~~~~~~b~
  ~~~~~~~~~
  ~~#~~~~~~
  ~~~~~~~~~
  .~~~~~~~~
  ....=.~~~
  ....=....
  ....=....
  .1.....2.
  """

test "a chart gives the boats, their places, the shoreline and the obstacles" {
  bay = read(sample) else panic("the chart can't be read")
  expect bay.boats == [
    Boat { stern: Square { column: 1, row: 1 }, heading: :right, length: 3, place: 1 },
    Boat { stern: Square { column: 7, row: 2 }, heading: :sea, length: 2, place: 7 },
  ]
  expect bay.beach.shoreline == [6, 7, 7, 7, 7, 7, 8, 8, 8]
  expect bay.beach.obstacles == [
    Area { left: 2, top: 4, right: 2, bottom: 4 },
    Area { left: 4, top: 7, right: 4, bottom: 9 },
  ]
}

test "a chart is refused if it's the wrong size, or a boat is broken or has no place" {
  expect read("") is none
  expect read(sample.replace("~aaA~", "aa~A~")) is none
  expect read(sample.replace("~aaA~", "~aaa~")) is none
  expect read(sample.replace(".1.", "...")) is none
}

test "a tide is a strength and a lean for each wave" {
  expect read_tide("3> 1<")
    == [Wave { strength: 3, lean: :right }, Wave { strength: 1, lean: :left }]
  expect read_tide(each("5>", "0<", "3", "3^")) is none
}
