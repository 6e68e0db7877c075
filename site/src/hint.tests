// Asking for a hint. In a page test, work in the background takes 10 ms by the page's clock.
import test_tabs { BrowserTab, css, open_tab, wait }
import ./helpers { open_game, play, sail }

with test_tabs

fn said(tab: BrowserTab) -> List<Text> { tab.texts(css(".hint")) }

test "a hint puts the rope on the right end, and goes when the player picks another" {
  tab = open_tab("/")
  tab.click("Hint")
  wait(1s)
  expect tab.attribute("Teranga's stern", "aria-pressed") == "true"
  expect said(tab) == ["This way, you can finish in 2 more waves."]
  tab.click("Jàmm's bow")
  expect tab.count(css(".hint")) == 0
}

test "a hint says how far to go back when the game can't be won" {
  tab = open_tab("/")
  play(tab, ["Teranga's stern", "Jàmm's stern", "Jàmm's stern", "Jàmm's stern"])
  tab.click("Jàmm's bow")
  tab.click("Hint")
  wait(1s)
  expect said(tab) == ["They can't all be landed from here. Undo 1 wave."]
  expect tab.is_disabled("Let the wave come")
  tab.click("Undo")
  expect tab.count(css(".hint")) == 0
}

test "the page answers while a hint is sought, and Undo drops it" {
  set_time_limit(120s)
  tab = open_game("Guet Ndar", ["Fatou's bow", "Teranga's bow"], is_helped: true)
  tab.click("Hint")
  expect said(tab) == ["Looking for a way…"]
  tab.click("Undo")
  expect tab.texts(css(".tally")) == ["1 of 14 waves · par 11"] and said(tab) == []
  wait(1m)
  expect said(tab) == [] and tab.count(css(".knot")) == 0
}

// Each of these takes a hint away.
type Interruption = ring | number | escape | wave | undo | redo | restart | sail | reload

fn interrupt(tab: BrowserTab, interruption: Interruption) {
  match interruption {
    :ring => tab.click("Jàmm's stern")
    :number => tab.press("2")
    :escape => tab.press("escape")
    :wave => tab.click("Let the wave come")
    :undo => tab.click("Undo")
    :redo => tab.click("Redo")
    :restart => tab.click("Restart")
    :sail => sail(tab, "Joal, 0 of 3 stars")
    :reload => tab.reload()
  }
}

test "whatever takes a hint away drops one that's being sought, and its answer never comes" {
  set_time_limit(120s)
  interruption = each(Interruption.all)
  tab = open_game("Cap Skirring", ["Teranga's stern", "Jàmm's stern"], is_helped: true)
  tab.set_frame_rate(4)
  tab.click("Undo")
  wait(1s)
  tab.click("Jàmm's bow")
  tab.press("h")
  expect said(tab) == ["Looking for a way…"]

  interrupt(tab, interruption)
  expect said(tab) == []
  wait(5s)
  expect said(tab) == []
  if interruption is :ring | :number {
    expect tab.attribute("Jàmm's stern", "aria-pressed") == "true"
  } else {
    expect tab.count(css(".knot")) == 0
  }
}

test "pressing Hint again starts no second search" {
  tab = open_tab("/")
  tab.click("Hint")
  wait(6ms)
  tab.press("h")
  expect said(tab) == ["Looking for a way…"]
  wait(6ms)
  expect said(tab) == ["This way, you can finish in 2 more waves."]
  expect tab.is_focused("Teranga's stern")
  tab.click("Hint")
  expect said(tab) == ["This way, you can finish in 2 more waves."]
}

test "a search outlasts whatever leaves a hint on show" {
  tab = open_tab("/")
  tab.click("Hint")
  tab.hover("Jàmm's bow")
  for key in ["z", "y", "r", "w", "c"] { tab.press(key) }
  tab.click("Cap Skirring, 0 of 3 stars")
  expect said(tab) == ["Looking for a way…"]
  wait(1s)
  expect said(tab) == ["This way, you can finish in 2 more waves."]
}

test "a search that's dropped isn't help, and so leaves nothing for Restart to clear" {
  tab = open_tab("/")
  tab.click("Hint")
  tab.press("escape")
  wait(1s)
  expect tab.is_disabled("Restart")
  tab.click("Hint")
  wait(1s)
  expect tab.is_enabled("Restart")
}
