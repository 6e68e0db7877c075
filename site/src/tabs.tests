// Playing in two tabs at once.
import test_tabs { css, open_tab, wait }
import ./helpers { drawn_boats, lying, play, sail }

with test_tabs

test "the sound's switch reaches another tab at once, and the lookout's only after a reload" {
  (first, second) = (open_tab("/"), open_tab("/"))
  first.click("Sound")
  first.click("Lookout")
  expect second.attribute("Sound", "aria-pressed") == "true" and not second.is_checked("Lookout")
  second.reload()
  expect second.attribute("Sound", "aria-pressed") == "true" and second.is_checked("Lookout")
}

test "two tabs keep their own games, and neither loses the other's best" {
  first = open_tab("/")
  second = open_tab("/")
  play(second, ["Teranga's stern", "Jàmm's stern", "Jàmm's stern"])
  expect drawn_boats(first) == [lying(2, 6, 0), lying(6, 1, 90)]

  play(first, ["Teranga's stern", "Teranga's bow"])
  play(second, ["Teranga's bow"])
  expect second.texts(css(".result p")) == ["You took 4 waves. It can be done in 2."]
  expect second.texts(css("hgroup p")) == ["Beach 1 of 12 · your best is 2 waves"]
}

test "playing another beach in a second tab doesn't erase the first tab's game" {
  (first, second) = (open_tab("/"), open_tab("/"))
  sail(second, "Joal, 0 of 3 stars")
  play(first, ["Teranga's stern", "Jàmm's stern"])
  play(second, ["Jàmm's bow"])
  first.reload()
  sail(first, "Cap Skirring, 0 of 3 stars")
  expect first.texts(css(".tally")) == ["2 of 5 waves · par 2"]
  sail(first, "Joal, 0 of 3 stars")
  expect first.texts(css(".tally")) == ["1 of 7 waves · par 4"]
}

test "a key with nothing to take back doesn't erase another tab's game" {
  (first, idle) = (open_tab("/"), open_tab("/"))
  play(first, ["Teranga's stern", "Jàmm's stern"])
  idle.press(each("z", "y", "r"))
  first.reload()
  expect first.texts(css(".tally")) == ["2 of 5 waves · par 2"]
}

test "undoing a Restart gives a tab its own game back, and counts as the last move" {
  (first, second) = (open_tab("/"), open_tab("/"))
  play(first, ["Teranga's stern", "Jàmm's stern"])
  first.click("Restart")
  play(second, ["Jàmm's bow"])
  first.click("Undo")
  second.reload()
  expect drawn_boats(second) == [lying(2, 6, 90), lying(6, 2, 180)]
}

test "a hint in an idle tab doesn't erase another tab's game, or count against it" {
  (first, idle) = (open_tab("/"), open_tab("/"))
  play(first, ["Teranga's stern"])
  saved = first.stored(:local, "bookmark")
  idle.click("Hint")
  wait(1s)
  expect idle.is_enabled("Restart") and first.stored(:local, "bookmark") == saved
}
