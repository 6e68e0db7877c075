// A slow model of the page, by the rules in README.md. playthrough.tests compares the two.
import ./rules/bay { Bay, Hold }
import ./rules/levels { levels }
import ./rules/solver
import ./rules/stage { Stage }

pub data Line { holds: List<Hold> = [], ahead: List<Hold> = [], is_helped: Bool = false }

// `left` has the game that each beach was left with, and `wiped` the one that Undo would bring
// back.
pub data Model {
  beach: Size = 0,
  now: Line = Line {},
  wiped: Line? = none,
  is_breaking: Bool = false,
  has_lookout: Bool = false,
  is_standing_down: Bool = false,
  left: Map<Size, Line> = Map(),
}

// This plays the waves afresh each time, without a Game.
pub fn Model.bay_after(self, waves: Size) -> Bay {
  puzzle = Stage.beach(@beach).puzzle()
  var now = puzzle.start
  for i, hold in @now.holds[..waves] { now = puzzle.tide[i].break_on(now, hold).after }
  now
}

pub fn Model.bay(self) -> Bay { @bay_after(@now.holds.size) }

pub fn Model.is_over(self) -> Bool {
  @bay().is_all_home() or @now.holds.size == levels[@beach].par + 3
}

// A new position cuts a wave short, and the lookout stops saying why it's off.
fn Model.move_to(edit self, take line: Line) {
  @now = line
  @is_breaking = false
  @is_standing_down = false
}

fn Model.move_on(edit self, hold: Hold) {
  ahead: List<Hold> = if @now.ahead.first() == hold { @now.ahead[1..] } else { [] }
  @move_to(Line { ..@now, holds: @now.holds + [hold], ahead })
}

fn Model.move_back_to(edit self, waves: Size) {
  @move_to(Line { ..@now, holds: @now.holds[..waves], ahead: @now.holds[waves..] + @now.ahead })
}

pub fn Model.play(edit self, hold: Hold) {
  @move_on(hold)
  @wiped = none
  @is_breaking = true
}

// These three return whether the boats glide.
pub fn Model.undo(edit self) -> Bool {
  has_wave = not @now.holds.is_empty()
  if has_wave {
    @move_back_to(@now.holds.size - 1)
  } else if @wiped.take() is some(earlier) {
    @move_to(earlier)
  }

  has_wave
}

pub fn Model.redo(edit self) -> Bool {
  @move_on(@now.ahead.first() else return false)
  true
}

pub fn Model.go_back(edit self) -> Bool {
  @move_back_to(@word().1 else return false)
  true
}

pub fn Model.restart(edit self) {
  if @now != Line {} and @wiped is none { @wiped = @now }
  @move_to(Line {})
}

pub fn Model.reload(edit self) { @open(@now) }

pub fn Model.sail_to(edit self, beach: Size) {
  if beach == @beach { return }
  @left[@beach] = if @bay().is_all_home() { Line {} } else { @now }
  @beach = beach
  @open(@left.get(beach) else Line {})
}

fn Model.open(edit self, take line: Line) {
  @move_to(line)
  @wiped = none
  if @has_lookout
      and not @now.is_helped
      and not @now.holds.is_empty()
      and not @bay().is_all_home() {
    @has_lookout = false
    @is_standing_down = true
  }
}

pub fn Model.toggle_lookout(edit self) {
  @has_lookout = not @has_lookout
  @is_standing_down = false
}

pub fn Model.note_help(edit self) {
  @now.is_helped = true
  if edit @wiped is some(earlier) { earlier.is_helped = true }
}

// The lookout has had time to speak.
pub fn Model.hear_lookout(edit self) {
  if @has_lookout and @word().0 != "" and not @now.holds.is_empty() { @note_help() }
}

// The fewest waves that the whole game could take after its first `waves`, or 99 if it's lost.
fn Model.best_after(self, waves: Size) -> Int {
  rest = solver.solve(@bay_after(waves), Stage.beach(@beach).puzzle().tide[waves..]) else return 99
  waves + rest.size
}

// The lookout's word, and how many waves Go back would leave played.
pub fn Model.word(self) -> (Text, Size?) {
  if @is_standing_down { return ("Off, to keep this game unaided.", none) }
  if not @has_lookout or @is_breaking or @is_over() { return ("", none) }
  bests = List.filled_by(@now.holds.size + 1, waves => @best_after(waves))
  (best, par) = (bests[@now.holds.size], levels[@beach].par)
  if best == par {
    ("Par is still in reach.", none)
  } else if best < 99 {
    ("Par is gone. The best now is {best} waves.", bests.find_last_where(it => it == par))
  } else {
    ("They can't all be landed from here.", bests.find_last_where(it => it < 99))
  }
}
