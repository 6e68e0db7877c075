// Asking for a hint. In a page test, work in the background takes 10 ms by the page's clock.
import test_tabs { BrowserTab, css, wait }
import ./helpers { open_game }

with test_tabs

fn hint(tab: BrowserTab) -> List<Text> { tab.texts(css(".hint")) }

test "the page answers while a hint is sought, and Undo drops it" {
  set_time_limit(120s)
  tab = open_game("Guet Ndar", ["Fatou's bow", "Teranga's bow"])
  tab.click("Hint")
  expect hint(tab) == ["Looking for a way…"]
  tab.click("Undo")
  expect tab.texts(css(".tally")) == ["1 of 14 waves · par 11"] and hint(tab) == []
  wait(1m)
  expect hint(tab) == [] and tab.count(css(".knot")) == 0
}
