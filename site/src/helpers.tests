import json
import test_tabs { BrowserTab, css, open_blank_tab, wait }
import ./rules/bookmark { Bookmark, Extras }
import ./rules/solver
import ./rules/stage { Stage }
import ./words

// Opens the page on these saves, each of which is a key and its text.
pub fn open_on(saves: [(Text, Text)], has_touch: Bool = false) -> BrowserTab {
  tab = open_blank_tab()
  if has_touch { tab.add_touch_screen() }
  for (key, text) in saves { tab.store(:local, key, text) }
  tab.visit("/")
  tab
}

// Opens the page on a saved game, in which each of these ends has been held in turn.
pub fn open_game(
  id: Str,
  ends: [Str] = [],
  is_helped: Bool = false,
  has_touch: Bool = false,
) -> BrowserTab {
  place = Stage.from_id(id) else panic("there's no such stage")
  choices = place.puzzle().start.holds()
  holds = ends.map(
    end => choices.first_where(hold => words.hold(hold) == end) else panic("there's no such end")
  )

  var bookmark = Bookmark { stage: id, holds }
  bookmark.extras[id] = Extras { is_helped }
  open_on([("bookmark", json.encode(bookmark))], has_touch: has_touch)
}

// Holds each end in turn, and lets a wave come.
pub fn play(tab: BrowserTab, ends: [Str]) {
  for end in ends {
    tab.click(end)
    tab.click("Let the wave come")
    wait(2s)
  }
}

// The ends to hold for a win in par.
pub fn best_way(stage: Stage) -> List<Text> {
  puzzle = stage.puzzle()
  holds = solver.solve(puzzle.start, puzzle.tide) else panic("the stage can't be won")
  holds.map(words.hold)
}

// The longest that the boats may take to arrive after Undo or Redo.
pub const glide_time = 500ms

pub fn has_rings(tab: BrowserTab) -> Bool { tab.count(css(".ends.idle")) == 0 }

pub fn sail(tab: BrowserTab, destination: Str) {
  tab.click("The coast")
  tab.click(destination)
}

// What the map counts, as in "3 of 36 stars" and "1 of 12 pennants".
pub fn totals(tab: BrowserTab) -> List<Text> {
  tab.click("The coast")
  shown = tab.texts(css(".total, .total-pennants"))
  tab.click("Close")
  shown
}

// How much of the tide has gone, as in "2 of 7 waves".
pub fn tally(tab: BrowserTab) -> Text { tab.texts(css(".tally"))[0].cut_text(" · ").0 }

// With Teranga's bow after them, these win in par.
pub const three_at_kafountine = ["Teranga's bow", "Teranga's stern", "Jàmm's stern"]

// How each boat is drawn: the middle of its stern's square, and the way that it points.
pub fn drawn_boats(tab: BrowserTab) -> List<Text> {
  List.filled_by(tab.count(css(".pirogue")), i => {
    tab.attribute(css(".pirogue[data-number='{i + 1}']"), "transform")
      else panic("a boat isn't placed")
  })
}

// The waves that a screen reader is given, by their labels.
pub fn spoken_waves(tab: BrowserTab) -> List<Text> {
  var labels = List<Text>()
  for number in 1..=tab.count(css(".forecast li")) {
    wave = ".forecast li:nth-child({number})"
    if tab.attribute(css(wave), "aria-hidden") != "true" {
      labels.push(tab.name_of(css("{wave} svg")))
    }
  }

  labels
}

// The strengths of the waves that haven't been faded out.
pub fn coming_strengths(tab: BrowserTab) -> List<Text> {
  tab.texts(css(".forecast li:not(.spent) text"))
}

// What `drawn_boats` gives for a boat with its stern in this square.
pub fn lying(column: Int, row: Int, degrees: Int) -> Text {
  "translate({column * 100 + 50}.0 {row * 100 + 50}.0) rotate({degrees}.0)"
}

// What the result card gives, as in "3 of 3 stars, Pennant, Unaided!".
pub fn honors(tab: BrowserTab) -> Text {
  var parts: List<Text> = [tab.name_of(css(".result .stars"))]
  if tab.count(css(".result .pennant")) > 0 { parts.push(tab.name_of(css(".result .pennant"))) }
  (parts + tab.texts(css(".result .unaided"))).join(", ")
}

pub const unaided = "3 of 3 stars, Pennant, Unaided!"

pub const par_at_cap_skirring = ["Teranga's stern", "Teranga's stern"]

pub fn gives_notice(tab: BrowserTab) -> Bool {
  tab.has_text(css("body"), "Some saved progress couldn't be read.")
}
