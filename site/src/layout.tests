// What fits on the screen. These run in Chromium.
import json
import test_tabs { BoundingBox, BrowserTab, becomes_true, css, open_tab, wait }
import ./helpers { best_way, open_game, open_on, par_at_cap_skirring, play, sail }
import ./rules/levels { levels }

with test_tabs

// Go back is left out, since it comes and goes.
fn buttons(tab: BrowserTab) -> List<BoundingBox> {
  tab.bounding_boxes(css("button:not(.lookout button), .lookout label"))
}

fn expect_on_screen(tab: BrowserTab, selector: Str, width: Int, height: Int) {
  for box in tab.bounding_boxes(css(selector)) {
    expect box.x >= 0.0 and box.x + box.width <= F64(width)
    expect box.y >= 0.0 and box.y + box.height <= F64(height)
  }
}

test "on a small phone, a hint is on the screen and the buttons stay where they are" {
  set_time_limit(120s)
  (width, height) = each((360, 640), (375, 667))
  tab = open_tab("/")
  tab.resize(width, height)
  tab.set_frame_rate(4)
  sail(tab, "Guet Ndar, 0 of 3 stars")
  play(tab, ["Fatou's bow", "Teranga's bow"])
  before = buttons(tab)

  tab.click("Hint")
  expect tab.texts(css(".hint")) == ["Looking for a way…"]
  expect_on_screen(tab, ".hint", width, height)
  expect buttons(tab) == before

  wait(1s)
  expect tab.texts(css(".hint")) == ["They can't all be landed from here. Undo 2 waves."]
  expect_on_screen(tab, ".hint", width, height)
  expect buttons(tab) == before
}

// The smallest screen, some common ones, and the tightest on each side of a change of layout.
const screens: List<(Int, Int)> = [
  (360, 640), (375, 667), (360, 780), (390, 844), (430, 640), (799, 640), (768, 1024), (1024, 1025),
  (800, 640), (800, 720), (800, 799), (1100, 640), (1180, 640), (1280, 720), (1920, 1080),
]

fn expect_everything_in_view(tab: BrowserTab, width: Int, height: Int) {
  parts = ".masthead, .forecast, .board, .controls [role=status], .controls button, .lookout label"
  expect_on_screen(tab, "{parts}, .marker, .key", width, height)
  expect not tab.overflows_horizontally(css("html, .forecast, .controls, .controls button, .word"))
  expect tab.bounding_box(css(".board")).width >= 9.0 * 24.0
  expect_apart(tab, parts)
  expect_apart(tab, ".forecast h2, .tally, .key, .forecast ol")
}

fn expect_apart(tab: BrowserTab, selector: Str) {
  boxes = tab.bounding_boxes(css(selector))
  for i, box in boxes { expect not boxes[..i].any(other => other.overlaps(box)) }
}

// The longest previews that were found among some millions of positions on the busiest beaches.
const wordiest: List<(Text, Text, Text)> = [
  (
    "Yoff",
    "Jàmm's bow, Teranga's bow, Teranga's bow, Teranga's stern, Gaïndé's stern, Gaïndé's bow, Gaïndé's bow, Fatou's stern, Gaïndé's stern",
    "Gaïndé's bow",
  ),
  (
    "Guet Ndar",
    "Teranga's bow, Gaïndé's stern, Ndèye's bow, Ndèye's bow, Teranga's bow, Fatou's stern, Fatou's bow, Teranga's stern, Fatou's stern, Teranga's bow, Jàmm's bow",
    "Gaïndé's stern",
  ),
]

test "on any screen, the most words fit beside the whole game, and move no ring or button" {
  set_time_limit(120s)
  (beach, ends, end) = each(wordiest)
  tab = open_game(
    beach,
    ends.split_text(", ").list(),
    is_helped: true,
    has_touch: each(true, false),
  )
  var places = List<List<BoundingBox>>()
  for (width, height) in screens {
    tab.resize(width, height)
    places.push(buttons(tab))
  }

  for key in ["h", "l"] { tab.press(key) }
  wait(1s)
  expect tab.is_visible("Go back")
  for i, (width, height) in screens {
    tab.resize(width, height)
    tab.hover(end)
    expect tab.texts(css(".controls > [role=status]"))[0].size > 260
    expect_everything_in_view(tab, width, height)
    expect buttons(tab) == places[i]
    tab.point_at(css("main"), 1.0, 1.0)
  }
}

test "on a small phone, the lookout's word comes beside a preview, and leaves the rope alone" {
  set_time_limit(120s)
  tab = open_game(
    "Guet Ndar",
    ["Fatou's bow", "Teranga's bow"],
    is_helped: true,
    has_touch: each(true, false),
  )
  tab.resize(360, 640)
  tab.press("l")
  tab.click("Jàmm's bow")
  expect tab.texts(css(".word")) == ["Looking out…"]
  before = buttons(tab)

  wait(1s)
  expect tab.texts(css(".word")) == ["They can't all be landed from here."]
  expect tab.attribute("Jàmm's bow", "aria-pressed") == "true" and buttons(tab) == before
  expect tab.has_text(css(".controls > [role=status]"), "Holding Jàmm's bow")
  expect_everything_in_view(tab, 360, 640)
  tab.click("Go back")
  expect helpers.tally(tab) == "0 of 14 waves"
}

test "on any screen, the lookout's longest word takes no more room than none" {
  set_time_limit(120s)
  tab = open_game("Guet Ndar", ["Teranga's bow"], is_helped: true, has_touch: each(true, false))
  var rooms = List<F64>()
  for (width, height) in screens {
    tab.resize(width, height)
    rooms.push(tab.bounding_box(css(".lookout")).height)
  }

  tab.press("l")
  wait(1s)
  expect tab.texts(css(".word")) == ["Par is gone. The best now is 12 waves."]
  for i, (width, height) in screens {
    tab.resize(width, height)
    expect tab.bounding_box(css(".lookout")).height == rooms[i]
    expect_everything_in_view(tab, width, height)
  }
}

test "the buttons keep still through a whole game, whatever the forecast says" {
  set_time_limit(120s)
  ends = best_way(:beach(11))
  tab = open_game("Guet Ndar", ends.map(end => end[..]), is_helped: true)
  var places = Map<Int, List<BoundingBox>>()
  for _ in 0..=ends.size {
    for i, (width, height) in screens {
      tab.resize(width, height)
      now = tab.bounding_boxes(css(".controls button"))
      expect places.get_or_insert(i, now) == now
    }

    tab.press("z")
  }
}

test "on a small phone, the result covers no button" {
  // The beach after Bargny has the longest name.
  tab = open_game(
    "Bargny",
    best_way(:beach(5)).map(end => end[..]),
    is_helped: true,
    has_touch: true,
  )
  tab.resize(360, 640)
  expect not tab.bounding_box(css(".result")).overlaps(tab.bounding_box(css(".controls")))
}

test "on any screen, the map has room for every pennant" {
  set_time_limit(120s)
  stages = json.encode(levels.map(level => level.name) + ["2027-03-01"])
  tab = open_on([("pennants", "\{\"stages\":{stages}}")], has_touch: true)
  tab.click("The coast")
  expect tab.count(css(".coast .pennant")) == 13
  for (width, height) in screens {
    tab.resize(width, height)
    expect_on_screen(tab, ".coast button", width, height)
    expect not tab.overflows_horizontally(css(".coast, .coast header, .coast button"))
  }
}

test "on any screen, the card for a win is in view, and clear of the landed boats and the panels" {
  set_time_limit(120s)

  // Guet Ndar has a boat as far out as one can land, and Bargny has the widest button.
  beach = each(0, 5, 11)
  tab = open_game(
    levels[beach].name,
    best_way(:beach(beach)).map(end => end[..]),
    has_touch: each(true, false),
  )
  expect tab.is_visible("Unaided!")

  for (width, height) in screens + [(900, 640), (1024, 768), (1099, 640)] {
    tab.resize(width, height)
    expect becomes_true(1s, () => {
      card = tab.bounding_box(css(".result"))
      not tab.bounding_boxes(css(".pirogue, .masthead, .forecast, .controls"))
        .any(box => box.overlaps(card))
    })

    expect_on_screen(tab, ".result", width, height)
    expect not tab.overflows_horizontally(css(".result, .result button"))
  }
}

test "in a low window the card doesn't move the board, and a very low one hides the next wave" {
  (width, height, shows_next) = each((1366, 625, true), (844, 390, false))
  tab = open_tab("/")
  tab.resize(width, height)
  expect tab.is_visible("Next: surges 3, leans right, drags back 2") == shows_next
  board = tab.bounding_box(css(".board"))
  play(tab, par_at_cap_skirring)
  expect tab.is_visible("Unaided!") and tab.bounding_box(css(".board")) == board
}
