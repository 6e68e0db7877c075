// Restart, and taking it back.
import test_tabs { css, role }
import ./helpers { drawn_boats, open_game, play, three_at_kafountine }

with test_tabs

test "Undo brings back a game after two Restarts, and it's saved and can be won" {
  tab = open_game("Kafountine")
  play(tab, three_at_kafountine)
  boats = drawn_boats(tab)
  for _ in 0..2 { tab.press("r") }
  expect tab.texts(css(".tally")) == ["0 of 7 waves · par 4"]
  tab.press("z")
  expect tab.texts(css(".tally")) == ["3 of 7 waves · par 4"] and drawn_boats(tab) == boats
  tab.reload()
  expect tab.texts(css(".tally")) == ["3 of 7 waves · par 4"] and drawn_boats(tab) == boats
  play(tab, ["Teranga's bow"])
  expect tab.is_visible(role(:img, "3 of 3 stars"))
}

test "a wave after Restart ends the offer of the old game" {
  tab = open_game("Kafountine", three_at_kafountine, is_helped: true)
  tab.press("r")
  play(tab, ["Jàmm's bow"])
  tab.click("Undo")
  expect tab.texts(css(".tally")) == ["0 of 7 waves · par 4"] and tab.is_disabled("Undo")
}

test "Play again and Try again can be undone, which records nothing" {
  (ends, button): (List<Str>, Str) = if each(true, false) {
    (["Teranga's stern", "Teranga's bow"], "Play again")
  } else {
    (
      ["Teranga's stern", "Jàmm's stern", "Jàmm's stern", "Jàmm's stern", "Jàmm's stern"],
      "Try again",
    )
  }

  tab = open_game("Cap Skirring", ends, is_helped: true)
  before = tab.screen()
  tab.click(button)
  expect tab.count(css(".result")) == 0
  tab.click("Undo")
  expect tab.screen() == before and tab.stored(:local, "logbook") is none
}
