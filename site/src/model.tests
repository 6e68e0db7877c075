// Plays long sessions, and after each step compares the page with a slow model of it.
import random
import test_tabs { BrowserTab, css, open_tab, role, wait }
import ./helpers { coming_strengths, drawn_boats, lying, sail, spoken_waves }
import ./rules/bay { Bay, Hold }
import ./rules/boat { Boat, End }
import ./rules/levels { levels }
import ./rules/solver
import ./rules/stage { Stage }
import ./words

with test_tabs

// A wave is left breaking, so the next step may cut it short.
type Step =
  | wave(boat: Size, end: End)
  | watch
  | undo
  | redo
  | hint
  | lookout
  | go_back
  | restart
  | reload
  | sail(beach: Size)

data Line { holds: List<Hold> = [], ahead: List<Hold> = [], is_helped: Bool = false }

// `left` has the game that each beach was left with, and `wiped` the one that Undo would bring
// back.
data Model {
  beach: Size = 0,
  now: Line = Line {},
  wiped: Line? = none,
  is_breaking: Bool = false,
  has_lookout: Bool = false,
  is_standing_down: Bool = false,
  left: Map<Size, Line> = Map(),
}

// This plays the waves afresh each time, without a Game.
fn Model.bay_after(self, waves: Size) -> Bay {
  puzzle = Stage.beach(@beach).puzzle()
  var now = puzzle.start
  for i, hold in @now.holds[..waves] { now = puzzle.tide[i].break_on(now, hold).after }
  now
}

fn Model.is_over(self) -> Bool {
  @bay_after(@now.holds.size).is_all_home() or @now.holds.size == levels[@beach].par + 3
}

fn Model.note_help(edit self) {
  @now.is_helped = true
  if edit @wiped is some(earlier) { earlier.is_helped = true }
}

fn Model.open(edit self) {
  @is_standing_down = @has_lookout
    and not @now.is_helped
    and not @now.holds.is_empty()
    and not @bay_after(@now.holds.size).is_all_home()
  if @is_standing_down { @has_lookout = false }
}

// The fewest waves that the whole game could take after its first `waves`, or 99 if it's lost.
fn Model.best_after(self, waves: Size) -> Int {
  rest = solver.solve(@bay_after(waves), Stage.beach(@beach).puzzle().tide[waves..]) else return 99
  waves + rest.size
}

// The lookout's word, and how many waves Go back would leave played.
fn Model.word(self) -> (Text, Size?) {
  if @is_standing_down { return ("Off, to keep this game unaided.", none) }
  if not @has_lookout or @is_breaking or @is_over() { return ("", none) }
  bests = List.filled_by(@now.holds.size + 1, waves => @best_after(waves))
  (best, par) = (bests[@now.holds.size], levels[@beach].par)
  if best == par {
    ("Par is still in reach.", none)
  } else if best < 99 {
    ("Par is gone. The best now is {best} waves.", bests.find_last_where(it => it == par))
  } else {
    ("They can't all be landed from here.", bests.find_last_where(it => it < 99))
  }
}

// Lets enough time pass for the lookout to speak.
fn listen(edit model: Model, time: Duration) {
  wait(time)
  if model.has_lookout and model.word().0 != "" and not model.now.holds.is_empty() {
    model.note_help()
  }
}

// The tide changes at the press, and the boats follow. glide.tests has glides that are cut short.
fn watch_glide(tab: BrowserTab, model: Model) {
  expect helpers.tally(tab) == "{model.now.holds.size} of {levels[model.beach].par + 3} waves"
  wait(1250ms)
}

fn take_step(tab: BrowserTab, edit model: Model, step: Step) {
  was_breaking = replace(edit model.is_breaking, false)
  position = copy model.now.holds
  match step {
    :wave(boat, end) => {
      if was_breaking { listen(edit model, 2s) }
      now = model.bay_after(model.now.holds.size)
      if model.is_over() { return }
      hold = Hold { boat: boat % now.boats.size, end }
      model.now.holds.push(hold)
      model.now.ahead = if model.now.ahead.first() == hold { model.now.ahead[1..] } else { [] }
      model.wiped = none
      tab.click(words.hold(hold))
      expect_ghosts(tab, now.boats, model.bay_after(model.now.holds.size).boats)
      tab.click("Let the wave come")
      wait(300ms)
      model.is_breaking = true
    }
    :watch => wait(2s)
    :undo => {
      tab.press("z")
      if model.now.holds.pop() is some(hold) {
        model.now.ahead.insert(0, hold)
        watch_glide(tab, model)
      } else if model.wiped.take() is some(earlier) {
        model.now = earlier
      }
    }
    :redo => {
      tab.press("y")
      if model.now.ahead.is_empty() {
        model.is_breaking = was_breaking
      } else {
        model.now.holds.push(model.now.ahead.remove(0))
        watch_glide(tab, model)
      }
    }
    :hint => {
      if was_breaking { listen(edit model, 2s) }
      if model.is_over() { return }
      tab.press("h")
      wait(1s)
      tab.press("escape")
      model.note_help()
    }
    :lookout => {
      tab.press("l")
      model.has_lookout = not model.has_lookout
      model.is_breaking = was_breaking
    }
    :go_back => {
      tab.press("b")
      model.is_breaking = was_breaking
      if model.word().1 is some(kept) {
        model.now.ahead = model.now.holds[kept..] + model.now.ahead
        model.now.holds.truncate(kept)
        watch_glide(tab, model)
      }
    }
    :restart => {
      tab.press("r")
      if model.now != Line {} and model.wiped is none { model.wiped = model.now }
      model.now = Line {}
    }
    :reload => {
      tab.reload()
      model.wiped = none
      model.open()
    }
    :sail(number) => {
      tab.click("The coast")
      tab.click(css(".coast li:nth-child({number + 1}) button"))
      if number == model.beach {
        model.is_breaking = was_breaking
      } else {
        is_won = model.bay_after(model.now.holds.size).is_all_home()
        model.left[model.beach] = if is_won { Line {} } else { model.now }
        model.beach = number
        model.wiped = none
        model.now = model.left.get(number) else Line {}
        model.open()
        return
      }
    }
  }

  if model.has_lookout or model.now.holds != position { model.is_standing_down = false }
}

fn pose_text(boat: Boat) -> Text {
  degrees = match boat.heading {
    :right => 0
    :shore => 90
    :left => 180
    :sea => 270
  }

  lying(boat.stern.column, boat.stern.row, degrees)
}

// A boat that would move has a ghost of her own shape where she'd end up, and no other has one.
fn expect_ghosts(tab: BrowserTab, before: [Boat], after: [Boat]) {
  for i, boat in after {
    ghost = ".ghost-boat[data-number='{i + 1}']"
    if boat == before[i] {
      expect tab.count(css(ghost)) == 0
    } else {
      expect tab.attribute(css(ghost), "transform") == pose_text(boat)
      expect tab.attribute(css("{ghost} .shape"), "d")
        == tab.attribute(css(".pirogue[data-number='{i + 1}'] .planking"), "d")
    }
  }
}

// A wave is announced and marked just when it's breaking, or can still be played.
fn expect_next_wave(tab: BrowserTab, model: Model, shown: Bay, next: Str?) {
  (said, marked) = (tab.texts(css(".next")), tab.texts(css(".forecast [aria-current] text")))
  if shown.is_all_home() {
    expect marked == [] and said == ["All the boats are home."]
  } else if next is some(wave) {
    when = if model.is_breaking { "Now" } else { "Next" }
    lean = if wave[1] == '<' { "left" } else { "right" }
    expect said == ["{when}: surges {Char(wave[0])}, leans {lean}, drags back 2"]
    expect marked == ["{Char(wave[0])}"]
  } else {
    expect marked == [] and said == ["No more waves are coming."]
  }
}

fn expect_page_to_show(tab: BrowserTab, model: Model) {
  level = levels[model.beach]
  spent = model.now.holds.size - if model.is_breaking { 1 } else { 0 }
  coming = level.tide.words().list()[spent..]
  expect coming_strengths(tab) == coming.map(wave => "{Char(wave[0])}")
  expect spoken_waves(tab) == List.filled_by(coming.size, i => {
    lean = if coming[i][1] == '<' { "left" } else { "right" }
    beyond = if coming.size - i <= 3 { ", beyond par" } else { "" }
    "Strength {Char(coming[i][0])}, leaning {lean}{beyond}"
  })

  expect tab.texts(css(".tally")) == ["{spent} of {level.par + 3} waves · par {level.par}"]
  expect tab.is_disabled("Undo") == (model.now.holds.is_empty() and model.wiped is none)
  expect tab.is_disabled("Redo") == model.now.ahead.is_empty()
  expect tab.is_disabled("Restart") == (model.now == Line {})

  (word, way_back) = model.word()
  expect tab.is_checked("Lookout") == model.has_lookout
  expect tab.texts(css(".word")).join("") == word
  expect (tab.count(role(:button, "Go back")) == 1) == (way_back is not none)

  shown = model.bay_after(spent)
  expect_next_wave(tab, model, shown, coming.first())
  expect tab.texts(css(".briefing .sr-only"))
    == shown.boats.map(words.whereabouts) + [words.landmarks(shown.beach)]
  expect tab.texts(css(".condition"))
    == shown.boats.map(boat => Text(words.condition(shown.beach, boat)))
  expect tab.count(css(".place.filled")) == shown.boats_home()
  expect (tab.count(css(".surf")) == 1) == model.is_breaking
  if not model.is_breaking { expect drawn_boats(tab) == shown.boats.map(pose_text) }
}

fn follow(steps: [Step]) {
  tab = open_tab("/")
  tab.set_frame_rate(4)
  var model = Model {}
  for step in steps {
    take_step(tab, edit model, step)
    if model.has_lookout and not model.is_breaking { listen(edit model, 100ms) }
    expect_page_to_show(tab, model)
  }
}

// A page takes a second or two to open, so this plays a few long sessions and not many short ones.
test "whatever the player does, the page shows the true tide and the true boats" {
  set_time_limit(120s)
  var rng = random.new(each(0..4))
  var steps: List<Step> = [:sail(rng.below(12))]
  for _ in 0..24 {
    steps.push(match rng.below(15) {
      0 | 1 => :watch
      2 | 12 => :undo
      13 | 14 => :redo
      3 => :restart
      4 => :reload
      5 => :sail(rng.below(12))
      else => :wave(rng.below(5), End.all[rng.below(2)])
    })
  }

  follow(steps)
}

test "going to and fro among a few beaches, the player finds each game as it was left" {
  set_time_limit(120s)
  var rng = random.new(each(0..2))
  var steps = List<Step>()
  for _ in 0..8 {
    steps.push(:wave(rng.below(5), End.all[rng.below(2)]))
    steps.push([Step.watch, Step.watch, Step.reload, Step.undo][rng.below(4)])
    steps.push(:sail(rng.below(3)))
  }

  follow(steps)
}

test "each way of cutting a wave short leaves the true tide and the true boats" {
  cut = each(Step.undo, Step.restart, Step.reload, Step.sail(4), Step.sail(7))
  follow([:sail(4), :wave(1, :bow), :wave(2, :stern), cut, :wave(0, :stern), :watch, :reload])
}

test "the forecast is true however a game ends: won early, won on the last wave, or lost" {
  set_time_limit(120s)
  (rest, turn) = (Step.wave(0, :stern), Step.wave(1, :stern))
  games: List<List<Step>> = [
    [rest, rest],
    [rest, turn, rest, turn, rest],
    [rest, turn, turn, turn, turn],
  ]
  follow(each(games) + [:watch, :reload, :undo])
}

test "Undo does the right thing whichever step comes between it and Restart" {
  set_time_limit(120s)
  between = each(
    Step.watch,
    Step.hint,
    Step.restart,
    Step.reload,
    Step.sail(0),
    Step.sail(1),
    Step.wave(1, :bow),
  )
  follow([
    :wave(0, :stern),
    :wave(1, :stern),
    :restart,
    between,
    :sail(0),
    :undo,
    :undo,
    :undo,
    :undo,
  ])
}

test "the waves ahead last, or don't, whichever step comes between Undo and Redo" {
  set_time_limit(120s)
  (first, second) = (Step.wave(0, :stern), Step.wave(1, :stern))
  between = each(first, second, Step.restart, Step.reload, Step.sail(1))
  follow([first, second, :undo, :undo, between, :sail(0), :redo, :undo, :redo, :redo])
}

test "help is there for Restart to clear, whichever step comes after the hint" {
  set_time_limit(120s)
  next = each(Step.undo, Step.redo, Step.reload, Step.sail(1), Step.wave(0, :stern))
  follow([:hint, next, :sail(0), :undo, :restart, :undo, :reload, :restart, :reload])
}

test "a second Restart clears a hint's help, and doesn't lose the first one's game" {
  follow([:wave(0, :stern), :restart, :hint, :restart, :undo, :undo])
}

test "whatever the player does, the lookout's word is true and Go back goes where it should" {
  set_time_limit(120s)
  var rng = random.new(each(0..4))
  var steps: List<Step> = [:sail(1 + rng.below(3)), :lookout]
  others: List<Step> = [
    :undo, :redo, :redo, :go_back, :go_back, :restart, :reload, :hint, :lookout, :sail(1),
  ]
  for _ in 0..10 {
    steps.push(:wave(rng.below(2), End.all[rng.below(2)]))
    if rng.below(4) > 0 { steps.push(:watch) }
    steps.push(others[rng.below(others.size)])
  }

  follow(steps)
}

test "the lookout says why it's off just until the position, the beach or its switch changes" {
  set_time_limit(120s)
  next = each(
    Step.wave(1, :bow),
    Step.undo,
    Step.hint,
    Step.lookout,
    Step.restart,
    Step.reload,
    Step.sail(0),
    Step.sail(2),
  )
  follow([:wave(0, :stern), :sail(1), :lookout, :sail(0), next, :redo, :reload])
}
