import test_tabs { BrowserTab, css, open_tab }
import ../helpers { play }

with test_tabs

// Soumbédioune has a spit of sand, a rock and two neighbors.
fn open_soumbedioune() -> BrowserTab {
  tab = open_tab("/")
  tab.click("The coast")
  tab.click("Soumbédioune, 0 of 3 stars")
  tab
}

test "the sand, the rock and the neighbors are drawn on the squares that the chart gives" {
  tab = open_soumbedioune()
  expect tab.attribute(css(".foam"), "d")
    == "M -4000 700"
      + " H 164 Q 200 700 200 664 V 636 Q 200 600 236 600"
      + " H 464 Q 500 600 500 636 V 664 Q 500 700 536 700 H 4000"
  expect tab.count(css(".rock[transform^='translate(550 550)']")) == 1
  for x in [650, 750] {
    expect tab.count(css(".neighbor[transform^='translate({x} 850)']")) == 1
  }
}

test "each ring is on its own end of its boat, and goes with her" {
  tab = open_soumbedioune()
  expect square_under(tab, "Jàmm's stern") == (4, 3) and square_under(tab, "Jàmm's bow") == (6, 3)

  // The first wave surges three, but the rock stops Jàmm after one, and she's dragged back two.
  play(tab, ["Gaïndé's stern"])
  expect square_under(tab, "Jàmm's stern") == (4, 2) and square_under(tab, "Jàmm's bow") == (6, 2)
}

fn square_under(tab: BrowserTab, end: Str) -> (Int, Int) {
  (board, ring) = (tab.bounding_box(css(".board")), tab.bounding_box(end))
  column = (ring.x - board.x) / board.width * 9.0
  row = (ring.y - board.y) / board.height * 11.0
  (column.round().to_int_clamped(-1, 9), row.round().to_int_clamped(-1, 11))
}

test "a swing that has no room is marked as blocked, and its boat gets no ghost" {
  tab = open_soumbedioune()
  tab.click("Teranga's bow")
  expect tab.count(css(".sweep.blocked")) == 1
    and tab.count(css(".ghost-boat[data-number='1']")) == 0
  tab.click("Jàmm's bow")
  expect tab.count(css(".sweep.blocked")) == 1
  tab.click("Gaïndé's stern")
  expect tab.count(css(".sweep")) == 1 and tab.count(css(".sweep.blocked")) == 0
  expect tab.count(css(".ghost-boat[data-number='3']")) == 1
}

test "the swing's arrow starts at the free end, and turns the way that it will" {
  tab = open_tab("/")
  tab.click("Teranga's stern")
  expect tab.attribute(css(".sweep > g"), "transform") == "translate(250 650) rotate(0) scale(1 1)"
  tab.click("Teranga's bow")
  expect tab.attribute(css(".sweep > g"), "transform")
    == "translate(450 650) rotate(180) scale(1 -1)"
}
