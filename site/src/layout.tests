// What fits on the screen. These run in Chromium.
import test_tabs { BoundingBox, BrowserTab, css, open_blank_tab, open_tab, wait }
import ./helpers { play }

with test_tabs

fn buttons(tab: BrowserTab) -> List<BoundingBox> { tab.bounding_boxes(css("button")) }

fn expect_on_screen(tab: BrowserTab, selector: Str, width: Int, height: Int) {
  for box in tab.bounding_boxes(css(selector)) {
    expect box.x >= 0.0 and box.x + box.width <= F64(width)
    expect box.y >= 0.0 and box.y + box.height <= F64(height)
  }
}

test "on a small phone, a hint is on the screen and the buttons stay where they are" {
  set_time_limit(120s)
  (width, height) = each((360, 640), (375, 667))
  tab = open_tab("/")
  tab.resize(width, height)
  tab.set_frame_rate(4)
  tab.click("The coast")
  tab.click("Guet Ndar, 0 of 3 stars")
  play(tab, ["Fatou's bow", "Teranga's bow"])
  before = buttons(tab)

  tab.click("Hint")
  wait(1s)
  expect tab.texts(css(".hint")) == ["They can't all be landed from here. Undo 2 waves."]
  expect_on_screen(tab, ".hint", width, height)
  expect buttons(tab) == before
}
