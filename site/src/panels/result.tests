import test_tabs { css, open_tab, role }
import ../helpers { drawn_boats, lying, play }

with test_tabs

test "landing every boat in par earns three stars, and leads on to the next beach" {
  tab = open_tab("/")
  play(tab, ["Teranga's stern", "Teranga's bow"])
  expect tab.texts(css(".result p")) == ["You took 2 waves. It can't be done in fewer."]
  expect tab.is_visible(role(:img, "3 of 3 stars"))

  tab.click("On to Kafountine")
  expect tab.texts(css("hgroup h2, hgroup p")) == ["Kafountine", "Beach 2 of 12"]
  expect drawn_boats(tab) == [lying(2, 1, 90), lying(7, 2, 0)] and tab.count(css(".result")) == 0
}

test "a slower landing earns fewer stars, and doesn't replace the best" {
  tab = open_tab("/")
  play(tab, ["Teranga's stern", "Teranga's bow"])
  tab.click("Play again")
  play(tab, ["Teranga's stern", "Jàmm's stern", "Jàmm's stern", "Teranga's bow"])
  expect tab.texts(css(".result p")) == ["You took 4 waves. It can be done in 2."]
  expect tab.is_visible(role(:img, "1 of 3 stars")) and tab.count(css(".result .earned")) == 1
  expect tab.texts(css("hgroup p")) == ["Beach 1 of 12 · your best is 2 waves"]
}

test "when the waves run out, the last one can be taken back" {
  tab = open_tab("/")
  play(tab, ["Teranga's stern", "Jàmm's stern", "Jàmm's stern", "Jàmm's stern", "Jàmm's stern"])
  expect tab.texts(css(".result p")) == ["No more waves are coming, with 1 of 2 boats home."]
  expect tab.texts(css(".next")) == ["No more waves are coming."]
  expect tab.texts(css("hgroup p")) == ["Beach 1 of 12"]

  tab.click("Take back a wave")
  expect tab.texts(css(".tally")) == ["4 of 5 waves · par 2"] and tab.count(css(".result")) == 0
}
