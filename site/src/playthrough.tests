// Plays long sessions, and after each step compares the page with the model in model.tests.
import random
import test_tabs { BrowserTab, css, open_tab, role, wait }
import ./helpers { coming_strengths, drawn_boats, lying, sail, spoken_waves, tally }
import ./model { Line, Model }
import ./rules/bay { Bay, Hold }
import ./rules/boat { Boat, End }
import ./rules/levels { levels }
import ./words

with test_tabs

// A wave is left breaking, so the next step may cut it short.
type Step =
  | wave(boat: Size, end: End)
  | watch
  | undo
  | redo
  | hint
  | lookout
  | go_back
  | restart
  | reload
  | sail(beach: Size)

fn take_step(tab: BrowserTab, edit model: Model, step: Step) {
  match step {
    :wave(boat, end) => begin_wave(tab, edit model, boat, end)
    :watch => watch_wave(edit model)
    :undo => {
      tab.press("z")
      if model.undo() { watch_glide(tab, model) }
    }
    :redo => {
      tab.press("y")
      if model.redo() { watch_glide(tab, model) }
    }
    :hint => take_hint(tab, edit model)
    :lookout => {
      tab.press("l")
      model.toggle_lookout()
    }
    :go_back => {
      tab.press("b")
      if model.go_back() { watch_glide(tab, model) }
    }
    :restart => {
      tab.press("r")
      model.restart()
    }
    :reload => {
      tab.reload()
      model.reload()
    }
    :sail(beach) => {
      sail(tab, css(".coast li:nth-child({beach + 1}) button"))
      model.sail_to(beach)
    }
  }
}

fn begin_wave(tab: BrowserTab, edit model: Model, boat: Size, end: End) {
  if model.is_breaking { watch_wave(edit model) }
  if model.is_over() { return }
  before = model.bay()
  hold = Hold { boat: boat % before.boats.size, end }
  model.play(hold)
  tab.click(words.hold(hold))
  expect_ghosts(tab, before.boats, model.bay().boats)
  tab.click("Let the wave come")
  wait(300ms)
}

fn take_hint(tab: BrowserTab, edit model: Model) {
  if model.is_breaking { watch_wave(edit model) }
  if model.is_over() { return }
  tab.press("h")
  wait(1s)
  tab.press("escape")
  model.note_help()
}

fn watch_wave(edit model: Model) {
  wait(2s)
  model.is_breaking = false
  model.hear_lookout()
}

// The tide changes at the press, and the boats follow. glide.tests has glides that are cut short.
fn watch_glide(tab: BrowserTab, model: Model) {
  expect tally(tab) == "{model.now.holds.size} of {levels[model.beach].par + 3} waves"
  wait(1250ms)
}

fn pose_text(boat: Boat) -> Text {
  degrees = match boat.heading {
    :right => 0
    :shore => 90
    :left => 180
    :sea => 270
  }

  lying(boat.stern.column, boat.stern.row, degrees)
}

// A boat that would move has a ghost of her own shape where she'd end up, and no other has one.
fn expect_ghosts(tab: BrowserTab, before: [Boat], after: [Boat]) {
  for i, boat in after {
    ghost = ".ghost-boat[data-number='{i + 1}']"
    if boat == before[i] {
      expect tab.count(css(ghost)) == 0
    } else {
      expect tab.attribute(css(ghost), "transform") == pose_text(boat)
      expect tab.attribute(css("{ghost} .shape"), "d")
        == tab.attribute(css(".pirogue[data-number='{i + 1}'] .planking"), "d")
    }
  }
}

// A wave is announced and marked just when it's breaking, or can still be played.
fn expect_next_wave(tab: BrowserTab, model: Model, shown: Bay, next: Str?) {
  (said, marked) = (tab.texts(css(".next")), tab.texts(css(".forecast [aria-current] text")))
  if shown.is_all_home() {
    expect marked == [] and said == ["All the boats are home."]
  } else if next is some(wave) {
    when = if model.is_breaking { "Now" } else { "Next" }
    lean = if wave[1] == '<' { "left" } else { "right" }
    expect said == ["{when}: surges {Char(wave[0])}, leans {lean}, drags back 2"]
    expect marked == ["{Char(wave[0])}"]
  } else {
    expect marked == [] and said == ["No more waves are coming."]
  }
}

fn expect_page_to_show(tab: BrowserTab, model: Model) {
  level = levels[model.beach]
  spent = model.now.holds.size - if model.is_breaking { 1 } else { 0 }
  coming = level.tide.words().list()[spent..]
  expect coming_strengths(tab) == coming.map(wave => "{Char(wave[0])}")
  expect spoken_waves(tab) == List.filled_by(coming.size, i => {
    lean = if coming[i][1] == '<' { "left" } else { "right" }
    beyond = if coming.size - i <= 3 { ", beyond par" } else { "" }
    "Strength {Char(coming[i][0])}, leaning {lean}{beyond}"
  })

  expect tab.texts(css(".tally")) == ["{spent} of {level.par + 3} waves · par {level.par}"]
  expect tab.is_disabled("Undo") == (model.now.holds.is_empty() and model.wiped is none)
  expect tab.is_disabled("Redo") == model.now.ahead.is_empty()
  expect tab.is_disabled("Restart") == (model.now == Line {})

  (word, way_back) = model.word()
  expect tab.is_checked("Lookout") == model.has_lookout
  expect tab.texts(css(".word")).join("") == word
  expect (tab.count(role(:button, "Go back")) == 1) == (way_back is not none)

  shown = model.bay_after(spent)
  expect_next_wave(tab, model, shown, coming.first())
  expect tab.texts(css(".briefing .sr-only"))
    == shown.boats.map(words.whereabouts) + [words.landmarks(shown.beach)]
  expect tab.texts(css(".condition"))
    == shown.boats.map(boat => Text(words.condition(shown.beach, boat)))
  expect tab.count(css(".place.filled")) == shown.boats_home()
  expect (tab.count(css(".surf")) == 1) == model.is_breaking
  if not model.is_breaking { expect drawn_boats(tab) == shown.boats.map(pose_text) }
}

fn follow(steps: [Step]) {
  tab = open_tab("/")
  tab.set_frame_rate(4)
  var model = Model {}
  for step in steps {
    take_step(tab, edit model, step)
    if model.has_lookout and not model.is_breaking {
      wait(100ms)
      model.hear_lookout()
    }

    expect_page_to_show(tab, model)
  }
}

// A page takes a second or two to open, so this plays a few long sessions and not many short ones.
test "whatever the player does, the page shows the true tide and the true boats" {
  set_time_limit(120s)
  var rng = random.new(each(0..4))
  var steps: List<Step> = [:sail(rng.below(12))]
  for _ in 0..24 {
    steps.push(match rng.below(15) {
      0 | 1 => :watch
      2 | 12 => :undo
      13 | 14 => :redo
      3 => :restart
      4 => :reload
      5 => :sail(rng.below(12))
      else => :wave(rng.below(5), End.all[rng.below(2)])
    })
  }

  follow(steps)
}

test "going to and fro among a few beaches, the player finds each game as it was left" {
  set_time_limit(120s)
  var rng = random.new(each(0..2))
  var steps = List<Step>()
  for _ in 0..8 {
    steps.push(:wave(rng.below(5), End.all[rng.below(2)]))
    steps.push([Step.watch, Step.watch, Step.reload, Step.undo][rng.below(4)])
    steps.push(:sail(rng.below(3)))
  }

  follow(steps)
}

test "each way of cutting a wave short leaves the true tide and the true boats" {
  cut = each(Step.undo, Step.restart, Step.reload, Step.sail(4), Step.sail(7))
  follow([:sail(4), :wave(1, :bow), :wave(2, :stern), cut, :wave(0, :stern), :watch, :reload])
}

test "the forecast is true however a game ends: won early, won on the last wave, or lost" {
  set_time_limit(120s)
  (rest, turn) = (Step.wave(0, :stern), Step.wave(1, :stern))
  games: List<List<Step>> = [
    [rest, rest],
    [rest, turn, rest, turn, rest],
    [rest, turn, turn, turn, turn],
  ]
  follow(each(games) + [:watch, :reload, :undo])
}

test "Undo does the right thing whichever step comes between it and Restart" {
  set_time_limit(120s)
  between = each(
    Step.watch,
    Step.hint,
    Step.restart,
    Step.reload,
    Step.sail(0),
    Step.sail(1),
    Step.wave(1, :bow),
  )
  follow([
    :wave(0, :stern),
    :wave(1, :stern),
    :restart,
    between,
    :sail(0),
    :undo,
    :undo,
    :undo,
    :undo,
  ])
}

test "the waves ahead last, or don't, whichever step comes between Undo and Redo" {
  set_time_limit(120s)
  (first, second) = (Step.wave(0, :stern), Step.wave(1, :stern))
  between = each(first, second, Step.restart, Step.reload, Step.sail(1))
  follow([first, second, :undo, :undo, between, :sail(0), :redo, :undo, :redo, :redo])
}

test "help is there for Restart to clear, whichever step comes after the hint" {
  set_time_limit(120s)
  next = each(Step.undo, Step.redo, Step.reload, Step.sail(1), Step.wave(0, :stern))
  follow([:hint, next, :sail(0), :undo, :restart, :undo, :reload, :restart, :reload])
}

test "a second Restart clears a hint's help, and doesn't lose the first one's game" {
  follow([:wave(0, :stern), :restart, :hint, :restart, :undo, :undo])
}

test "whatever the player does, the lookout's word is true and Go back goes where it should" {
  set_time_limit(120s)
  var rng = random.new(each(0..4))
  var steps: List<Step> = [:sail(1 + rng.below(3)), :lookout]
  others: List<Step> = [
    :undo, :redo, :redo, :go_back, :go_back, :restart, :reload, :hint, :lookout, :sail(1),
  ]
  for _ in 0..10 {
    steps.push(:wave(rng.below(2), End.all[rng.below(2)]))
    if rng.below(4) > 0 { steps.push(:watch) }
    steps.push(others[rng.below(others.size)])
  }

  follow(steps)
}

test "the lookout says why it's off just until the position, the beach or its switch changes" {
  set_time_limit(120s)
  next = each(
    Step.wave(1, :bow),
    Step.undo,
    Step.hint,
    Step.lookout,
    Step.restart,
    Step.reload,
    Step.sail(0),
    Step.sail(2),
  )
  follow([:wave(0, :stern), :sail(1), :lookout, :sail(0), next, :redo, :reload])
}
