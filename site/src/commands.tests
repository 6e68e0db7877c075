import test_tabs { css, open_tab, wait }
import ./helpers { drawn_boats, lying }

with test_tabs

test "a beach can be played from the keyboard" {
  tab = open_tab("/")
  tab.press("1")
  expect tab.is_focused("Teranga's stern")
  tab.press("1")
  expect tab.attribute("Teranga's bow", "aria-pressed") == "true"
  tab.press("enter")
  wait(2s)
  expect drawn_boats(tab)[0] == lying(4, 8, 270)

  tab.press("z")
  for key in ["w", "enter"] {
    tab.press("h")
    tab.press(key)
    wait(2s)
  }

  expect tab.is_focused("On to Kafountine")
  tab.press("r")
  expect drawn_boats(tab) == [lying(2, 6, 0), lying(6, 1, 90)]
}

test "a number with no boat does nothing, and nor does a wave with no rope" {
  tab = open_tab("/")
  tab.press("3")
  tab.press("w")
  expect tab.count(css(".knot")) == 0 and tab.texts(css(".tally")) == ["0 of 5 waves · par 2"]
}

test "keys don't reach the game while the rules are open" {
  tab = open_tab("/")
  tab.press("?")
  expect tab.is_visible("The held boat swings")
  tab.press("1")
  tab.press("escape")
  expect tab.count(css("dialog")) == 0 and tab.count(css(".knot")) == 0
}

test "Escape takes the rope off" {
  tab = open_tab("/")
  tab.press("2")
  expect tab.count(css(".knot")) == 1
  tab.press("escape")
  expect tab.count(css(".knot")) == 0 and tab.is_disabled("Let the wave come")
}
