import ./bay { Bay, Hold }
import ./boat { End }
import ./chart
import ./grid { Square }
import ./wave { Passage, Wave }

// A bay with the given rows of a chart at the top, open water below them, and a straight beach
// from row 7 on. The boats' places are in columns 1, 3, 5, 7 and 8.
pub fn bay_with(sea: Str) -> Bay {
  water = "~~~~~~~~~\n".repeat(7 - sea.lines().size)
  bay_of("{sea}\n{water}{".........\n".repeat(3)}.1.2.3.45")
}

pub fn bay_of(text: Str) -> Bay { chart.read(text) else panic("the chart can't be read") }

// The column and row of each boat's stern and then its bow, as in "1,0>1,2".
pub fn positions(bay: Bay) -> List<Text> {
  bay.boats.map(boat => "{describe(boat.end(:stern))}>{describe(boat.end(:bow))}")
}

fn describe(square: Square) -> Text { "{square.column},{square.row}" }

// A generated hold, which fits a fleet of any size.
pub data Pick { boat: u8, end: End }

pub fn Pick.hold_in(self, bay: Bay) -> Hold { Hold { boat: @boat % bay.boats.size, end: @end } }

// A generated wave, and the end that's held through it.
pub data Turn { pick: Pick, wave: Wave }

pub fn Turn.play(self, bay: Bay) -> Passage { @wave.break_on(bay, @pick.hold_in(bay)) }
