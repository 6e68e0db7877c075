import ./boat { Boat }
import ./grid { Square }
import ./helpers { Turn, bay_of, bay_with, positions }

const first_stern = Hold { boat: 0, end: :stern }

fn wave(strength: Strength) -> Wave { Wave { strength, lean: :right } }

test "the others surge forward by the wave's strength, and are dragged back two" {
  bay = bay_with("~aaA~~~~~\n~~~~~~~~~\n~~~~~~bB~")
  passage = wave(3).break_on(bay, first_stern)
  expect positions(passage.swung) == ["1,0>1,2", "6,2>7,2"]
  expect positions(passage.surged) == ["1,0>1,2", "6,5>7,5"]
  expect positions(passage.after) == ["1,0>1,2", "6,3>7,3"]
  expect positions(wave(1).break_on(bay, first_stern).after) == ["1,0>1,2", "6,1>7,1"]
}

const at_the_edge = """
  aA~~~~~~~
  ~~~~~~~~~
  ~~~~~~~~~
  ~~~~~~~d~
  ~~~~~c~d~
  ~~~b~c~d~
  ~~~B~C~D~
  .........
  .........
  .........
  1..2.3.4.
  """

test "half a boat on the sand isn't enough, and one square more is" {
  bay = bay_of(at_the_edge)
  expect positions(wave(1).break_on(bay, first_stern).after)[1..]
    == ["3,4>3,5", "5,3>5,5", "7,2>7,5"]
  expect positions(wave(2).break_on(bay, first_stern).after)[1..]
    == ["3,7>3,8", "5,6>5,8", "7,3>7,6"]
  expect positions(wave(3).break_on(bay, first_stern).after)[1..]
    == ["3,7>3,8", "5,6>5,8", "7,6>7,9"]
}

test "a boat that's home neither swings nor drifts" {
  landed = wave(4).break_on(bay_of(at_the_edge), first_stern).after
  after = wave(4).break_on(landed, Hold { boat: 2, end: :bow }).after
  expect after.boats[1..] == landed.boats[1..]
}

test "a boat that's aground in the wrong place can be swung off again" {
  bay = bay_with("aA~~~~~~~\n~~~~~~~~~\n~~~~~~~~~\n~~~~~b~~~\n~~~~~b~~~\n~~~~~B~~~")
  stranded = wave(4).break_on(bay, first_stern).after
  expect positions(stranded)[1] == "5,6>5,8"
  afloat = wave(1).break_on(stranded, Hold { boat: 1, end: :stern }).after
  expect positions(afloat)[1] == "5,6>7,6" and not afloat.beach.grounds(afloat.boats[1])
}

test "a held boat and a rock each stop the boat behind, and boats in a line move together" {
  bay = bay_with("bB~~cC~dD\n~~~~~~~eE\n~aA~~~~~~\n~~~~~#~~~")
  expect positions(wave(4).break_on(bay, first_stern).surged)
    == ["1,2>1,3", "0,1>1,1", "4,2>5,2", "7,4>8,4", "7,5>8,5"]
}

const crowded = """
  ~aA~~bbB~
  ~~~~~~~~~
  c~~D~~eE~
  c~~d~~~~~
  C~~d~~~#~
  ~~~d~~~~~
  ~~~~~~~~.
  ...~~....
  ..=......
  ..=......
  31.4.2.5.
  """

test "a drift matches a model in which all the boats move at once" (turns: List<Turn>) {
  var bay = bay_of(crowded)
  for turn in turns {
    hold = turn.pick.hold_in(bay)
    passage = turn.wave.break_on(bay, hold)
    expect passage.surged.boats == model_drift(passage.swung, hold.boat, 1, turn.wave.strength)
    expect passage.after.boats == model_drift(passage.surged, hold.boat, -1, 2)
    bay = passage.after
  }
}

// At each tick every boat tries to move one row. Those that can't are stuck, and so are any that
// would run into a stuck one.
fn model_drift(bay: Bay, held: Int, step: Int, ticks: Int) -> List<Boat> {
  var boats = bay.boats
  for _ in 0..ticks {
    var stuck: List<Int> = [held]
    for _ in boats {
      for i, boat in boats {
        dry = squares(boat).count(square => square.row >= bay.beach.shoreline[square.column])
        is_blocked = squares(boat.shifted(step)).any(square => {
          not (0 <= square.row <= 10)
            or bay.beach.obstacles.any(obstacle => obstacle.has(square))
            or stuck.any(j => squares(boats[j]).has(square))
        })

        if dry > boat.length / 2 or is_blocked { stuck.push(i) }
      }
    }

    for i in 0..boats.size {
      if not stuck.has(i) { boats[i] = boats[i].shifted(step) }
    }
  }

  boats
}

fn squares(boat: Boat) -> List<Square> {
  List.filled_by(boat.length, offset => boat.square(offset))
}
