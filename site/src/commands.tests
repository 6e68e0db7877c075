import test_tabs { BrowserTab, css, open_tab, wait }
import ./helpers { drawn_boats, lying, open_game }

with test_tabs

test "a beach can be played from the keyboard" {
  tab = open_tab("/")
  tab.press("1")
  expect tab.is_focused("Teranga's stern")
  tab.press("1")
  expect tab.attribute("Teranga's bow", "aria-pressed") == "true"
  tab.press("enter")
  wait(2s)
  expect drawn_boats(tab)[0] == lying(4, 8, 270)

  tab.press("z")
  for key in ["w", "enter"] {
    tab.press("h")
    wait(1s)
    tab.press(key)
    wait(2s)
  }

  expect tab.is_focused("On to Kafountine")
  tab.press("r")
  expect drawn_boats(tab) == [lying(2, 6, 0), lying(6, 1, 90)]
}

test "a number with no boat does nothing, and nor does a wave with no rope" {
  tab = open_tab("/")
  tab.press("3")
  tab.press("w")
  expect tab.count(css(".knot")) == 0 and tab.texts(css(".tally")) == ["0 of 5 waves · par 2"]
}

test "keys don't reach the game while the rules are open" {
  tab = open_tab("/")
  tab.press("?")
  expect tab.is_visible("The held boat swings")
  tab.press("1")
  tab.press("escape")
  expect tab.count(css("dialog")) == 0 and tab.count(css(".knot")) == 0
}

test "Escape takes the rope off" {
  tab = open_tab("/")
  tab.press("2")
  expect tab.count(css(".knot")) == 1
  tab.press("escape")
  expect tab.count(css(".knot")) == 0 and tab.is_disabled("Let the wave come")
}

// A hint from here is the longest search that's been found, and takes a second or two. The page's
// clock stands still meanwhile, so it's a test's time limit that notices if the work is repeated.
fn open_a_poor_start() -> BrowserTab {
  open_game("Guet Ndar", ["Fatou's bow", "Teranga's bow"], is_helped: true)
}

fn hold_down(tab: BrowserTab, key: Str) {
  tab.key_down(key)
  for _ in 0..150 { tab.key_repeat(key) }
  tab.key_up(key)
}

test "holding H down doesn't freeze the page" {
  set_time_limit(120s)
  tab = open_a_poor_start()
  hold_down(tab, "h")
  wait(1s)
  hold_down(tab, "h")
  expect tab.texts(css(".hint")) == ["They can't all be landed from here. Undo 2 waves."]
}

test "holding Z or Y down with the lookout on doesn't freeze the page" {
  set_time_limit(120s)
  tab = open_a_poor_start()
  tab.press("l")
  for key in ["z", "y"] { hold_down(tab, key) }
  wait(1s)
  expect tab.texts(css(".word")) == ["They can't all be landed from here."]
}

test "no key that's held down keeps the page busy, on the hardest beach" {
  set_time_limit(120s)
  tab = open_a_poor_start()
  hold_down(tab, each(commands(1).map(command => Text(command.keys))))
  expect tab.texts(css("hgroup h2")) == ["Guet Ndar"]
}

test "the rules explain the paler waves, Redo, the lookout and pennants, and list their keys" {
  tab = open_tab("/")
  tab.press("?")
  expect tab.texts(css(".topic")) == ["Undo and Redo", "The lookout", "Pennants"]
  expect tab.has_text(css("dialog"), "are beyond par")
  tab.click("Keyboard")
  for label in ["Redo", "Lookout", "Go back"] { expect tab.has_text(css("dl.shortcuts"), label) }
}
