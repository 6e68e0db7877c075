import ./chart
import ./helpers { Turn, bay_of, bay_with }

fn tide(text: Str) -> List<Wave> { chart.read_tide(text) else panic("the tide can't be read") }

test "a boat is walked sideways to its place by its bow and then its stern" {
  bay = bay_with("{"~~~~~~~~~\n".repeat(4)}~~~a~~~~~\n~~~a~~~~~\n~~~A~~~~~")
  expect solve(bay, tide("1< 1> 1>"))
    == [Hold { boat: 0, end: :bow }, Hold { boat: 0, end: :stern }]
  expect solve(bay, tide("1<")) is none
  expect solve(bay, tide("1> 1>")) is none
}

const two_boats = """
  ~~~~~~~~~
  ~~~~~~~~~
  ~~~~~~~~~
  ~~aA~~~~~
  ~~~~~Bbb~
  ~~~~~~~~~
  #~~~~~~~~
  .........
  .........
  .........
  ...1...2.
  """

test "the answer lands the boats, and trying every hold finds none shorter" (
  lead_in: [Turn; 1],
  waves: [Wave; 5],
) {
  var bay = bay_of(two_boats)
  for turn in lead_in { bay = turn.play(bay).after }

  holds = solve(bay, waves)
  expect holds.map(found => found.size) == fewest_waves(bay, waves)

  if holds is some(found) {
    for i, hold in found { bay = waves[i].break_on(bay, hold).after }
    expect bay.is_all_home()
  }
}

// The plain search, which tries everything and remembers nothing.
fn fewest_waves(bay: Bay, waves: [Wave]) -> Int? {
  if bay.is_all_home() { return 0 }
  wave = try waves.first()
  bay.holds()
    .filter_map(hold => fewest_waves(wave.break_on(bay, hold).after, waves[1..]))
    .min()
    .map(n => n + 1)
}
