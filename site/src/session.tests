import test_tabs { css, open_blank_tab, open_tab, role, wait }
import ./helpers { drawn_boats, lying, play }

with test_tabs

test "landing every boat in par earns three stars, and leads on to the next beach" {
  tab = open_tab("/")
  play(tab, ["Teranga's stern", "Teranga's bow"])
  expect tab.texts(css(".result p")) == ["You took 2 waves. It can't be done in fewer."]
  expect tab.is_visible(role(:img, "3 of 3 stars"))

  tab.click("On to Kafountine")
  expect tab.texts(css("hgroup h2, hgroup p")) == ["Kafountine", "Beach 2 of 12"]
  expect drawn_boats(tab) == [lying(2, 1, 90), lying(7, 2, 0)] and tab.count(css(".result")) == 0
}

test "a slower landing earns fewer stars, and doesn't replace the best" {
  tab = open_tab("/")
  play(tab, ["Teranga's stern", "Teranga's bow"])
  tab.click("Play again")
  play(tab, ["Teranga's stern", "Jàmm's stern", "Jàmm's stern", "Teranga's bow"])
  expect tab.texts(css(".result p")) == ["You took 4 waves. It can be done in 2."]
  expect tab.is_visible(role(:img, "1 of 3 stars"))
  expect tab.texts(css("hgroup p")) == ["Beach 1 of 12 · your best is 2 waves"]
}

test "when the waves run out, the last one can be taken back" {
  tab = open_tab("/")
  play(tab, ["Teranga's stern", "Jàmm's stern", "Jàmm's stern", "Jàmm's stern", "Jàmm's stern"])
  expect tab.texts(css(".result p")) == ["No more waves are coming, with 1 of 2 boats home."]
  expect tab.texts(css(".next")) == ["No more waves are coming."]
  expect tab.texts(css("hgroup p")) == ["Beach 1 of 12"]

  tab.click("Take back a wave")
  expect tab.texts(css(".tally")) == ["4 of 5 waves · par 2"] and tab.count(css(".result")) == 0
}

test "a reload in the middle of a wave keeps that wave, and Undo still works" {
  tab = open_tab("/")
  tab.click("Teranga's stern")
  tab.click("Let the wave come")
  wait(300ms)
  tab.reload()
  expect drawn_boats(tab) == [lying(2, 6, 90), lying(6, 2, 90)]
  tab.click("Undo")
  tab.reload()
  expect drawn_boats(tab) == [lying(2, 6, 0), lying(6, 1, 90)]
}

test "a bookmark that makes no sense gives the first beach, unplayed" {
  tab = open_blank_tab()
  tab.store(
    :local,
    "bookmark",
    each(
      "nonsense",
      `{"stage":"Atlantis","holds":[{"boat":0,"end":"stern"}]}`,
      `{"stage":"Cap Skirring","holds":[{"boat":9,"end":"bow"}]}`,
    ),
  )
  tab.visit("/")
  expect drawn_boats(tab) == [lying(2, 6, 0), lying(6, 1, 90)]
}

test "two tabs keep their own games, and neither loses the other's best" {
  first = open_tab("/")
  second = open_tab("/")
  play(second, ["Teranga's stern", "Jàmm's stern", "Jàmm's stern"])
  expect drawn_boats(first) == [lying(2, 6, 0), lying(6, 1, 90)]

  play(first, ["Teranga's stern", "Teranga's bow"])
  play(second, ["Teranga's bow"])
  expect second.texts(css(".result p")) == ["You took 4 waves. It can be done in 2."]
  expect second.texts(css("hgroup p")) == ["Beach 1 of 12 · your best is 2 waves"]
}

test "a hint puts the rope on the right end, and goes when the player picks another" {
  tab = open_tab("/")
  tab.click("Hint")
  expect tab.attribute("Teranga's stern", "aria-pressed") == "true"
  expect tab.texts(css(".hint")) == ["This way, you can finish in 2 more waves."]
  tab.click("Jàmm's bow")
  expect tab.count(css(".hint")) == 0
}

test "a hint says how far to go back when the game can't be won" {
  tab = open_tab("/")
  play(tab, ["Teranga's stern", "Jàmm's stern", "Jàmm's stern", "Jàmm's stern"])
  tab.click("Jàmm's bow")
  tab.click("Hint")
  expect tab.texts(css(".hint")) == ["They can't all be landed from here. Undo 1 wave."]
  expect tab.is_disabled("Let the wave come")
  tab.click("Undo")
  expect tab.count(css(".hint")) == 0
}
