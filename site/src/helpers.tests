import test_tabs { BrowserTab, css, wait }

// Holds each end in turn, and lets a wave come.
pub fn play(tab: BrowserTab, ends: [Str]) {
  for end in ends {
    tab.click(end)
    tab.click("Let the wave come")
    wait(2s)
  }
}

// How each boat is drawn: the middle of its stern's square, and the way that it points.
pub fn drawn_boats(tab: BrowserTab) -> List<Text> {
  List.filled_by(tab.count(css(".pirogue")), i => {
    tab.attribute(css(".pirogue[data-number='{i + 1}']"), "transform")
      else panic("a boat isn't placed")
  })
}

// What `drawn_boats` gives for a boat with its stern in this square.
pub fn lying(column: Int, row: Int, degrees: Int) -> Text {
  "translate({column * 100 + 50}.0 {row * 100 + 50}.0) rotate({degrees}.0)"
}
