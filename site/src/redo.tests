// Bringing back the waves that were undone.
import test_tabs { role, wait }
import ./helpers {
  drawn_boats, glide_time, open_game, open_on, play, sail, tally, three_at_kafountine,
}

with test_tabs

test "the waves ahead are saved, the same hold keeps them, and another drops them" {
  tab = open_game("Kafountine")
  play(tab, three_at_kafountine)
  boats = drawn_boats(tab)
  for _ in 0..3 { tab.click("Undo") }
  sail(tab, "Joal, 0 of 3 stars")
  expect tab.is_disabled("Redo")
  tab.reload()
  sail(tab, "Kafountine, 0 of 3 stars")
  play(tab, ["Teranga's bow"])
  for _ in 0..2 { tab.click("Redo") }
  wait(glide_time)
  expect tally(tab) == "3 of 7 waves" and drawn_boats(tab) == boats

  for _ in 0..2 { tab.click("Undo") }
  wait(glide_time)
  play(tab, ["Jàmm's bow"])
  expect tab.is_disabled("Redo")
}

test "Restart clears the waves ahead, and Undo brings them back with the game" {
  tab = open_game("Kafountine")
  play(tab, three_at_kafountine)
  tab.click("Undo")
  tab.press("r")
  expect tab.is_disabled("Redo")
  tab.press("z")
  expect tally(tab) == "2 of 7 waves"
  tab.press("y")
  expect tally(tab) == "3 of 7 waves"
  wait(glide_time)
  play(tab, ["Teranga's bow"])
  expect tab.is_visible(role(:img, "3 of 3 stars")) and tab.is_visible("Unaided!")
}

test "redoing a win records nothing" {
  tab = open_game("Cap Skirring", ["Teranga's stern", "Teranga's stern"], is_helped: true)
  before = tab.screen()
  tab.click("Undo")
  tab.click("Redo")
  expect tab.screen() == before and tab.stored(:local, "logbook") is none
}

test "saved waves ahead are kept up to the first that can't be played" {
  (good, bad) = (`{"boat":0,"end":"stern"}`, `{"boat":9,"end":"bow"}`)
  extras = "\{\"Cap Skirring\":\{\"ahead\":[{good},{bad},{good}]}}"
  tab = open_on([("bookmark", "\{\"stage\":\"Cap Skirring\",\"extras\":{extras}}")])
  tab.click("Redo")
  expect tally(tab) == "1 of 5 waves" and tab.is_disabled("Redo")
}
