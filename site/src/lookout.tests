// The lookout. In a page test, work in the background takes 10 ms by the page's clock.
import json
import test_tabs { BrowserTab, css, open_tab, role, wait }
import ./helpers {
  drawn_boats, glide_time, has_rings, honors, open_game, open_on, par_at_cap_skirring, play, sail,
  tally, unaided,
}
import ./rules/attempt { Attempt }
import ./rules/bay { Hold }
import ./rules/bookmark { Bookmark }
import ./rules/stage { Stage }

with test_tabs

const in_reach = "Par is still in reach."
const lost = "They can't all be landed from here."

fn said(tab: BrowserTab) -> Text { tab.texts(css(".lookout [role=status]")).join("") }

fn said_after(tab: BrowserTab, key: Str) -> Text {
  tab.press(key)
  wait(1s)
  said(tab)
}

// Waits for just as long as any glide lasts, which is until the rings come back.
fn await_arrival(tab: BrowserTab) {
  if has_rings(tab) { return }
  wait(300ms)
  for _ in 300..glide_time.ms() {
    if has_rings(tab) { return }
    wait(1ms)
  }

  panic("the boats haven't arrived")
}

fn offers_go_back(tab: BrowserTab) -> Bool { tab.count(role(:button, "Go back")) == 1 }

test "Go back goes to a game that can be won, and then to par, and Redo goes forward again" {
  tab = open_tab("/")
  wait(1s)
  expect not tab.is_checked(role(:switch, "Lookout")) and said(tab) == ""
  tab.click("Lookout")
  expect said(tab) == "Looking out…"
  wait(1s)
  expect said(tab) == in_reach and not offers_go_back(tab)
  play(tab, ["Teranga's bow"])
  expect said(tab) == "Par is gone. The best now is 3 waves." and offers_go_back(tab)
  play(tab, ["Jàmm's bow"])
  expect said(tab) == lost
  boats = drawn_boats(tab)

  for expected in ["1 of 5 waves", "0 of 5 waves"] {
    tab.click("Go back")
    wait(1s)
    expect tally(tab) == expected
  }

  for _ in 0..2 { tab.click("Redo") }
  wait(1s)
  expect tally(tab) == "2 of 5 waves" and drawn_boats(tab) == boats
  expect said(tab) == lost and tab.is_disabled("Redo")
}

test "the keys work the lookout, and the switch is remembered either way" {
  tab = open_game(
    "Kafountine",
    ["Teranga's bow", "Teranga's bow", "Teranga's stern"],
    is_helped: true,
  )
  expect said_after(tab, "l") == "Par is gone. The best now is 7 waves."
  expect said_after(tab, "b") == in_reach and tally(tab) == "1 of 7 waves"
  expect said_after(tab, "y") == "Par is gone. The best now is 5 waves."
  tab.reload()
  wait(1s)
  expect said(tab) == "Par is gone. The best now is 5 waves." and tab.is_checked("Lookout")

  tab.focus("Lookout")
  expect said_after(tab, "l") == ""
  tab.reload()
  expect said_after(tab, "b") == "" and tally(tab) == "2 of 7 waves"
  expect not tab.is_checked("Lookout")
}

test "there's no word or way back while a wave is breaking or a search is on, or at the end" {
  tab = open_game("Cap Skirring", ["Teranga's bow"], is_helped: true)
  expect said_after(tab, "l") == "Par is gone. The best now is 3 waves."
  tab.press("1")
  tab.press("1")
  expect said_after(tab, "w") == "" and not offers_go_back(tab)
  tab.press("b")
  wait(1s)
  expect said(tab) == "Par is gone. The best now is 3 waves." and tally(tab) == "2 of 5 waves"

  tab.press("z")
  tab.press("b")
  expect said(tab) == "" and not offers_go_back(tab)
  await_arrival(tab)
  tab.press("b")
  expect said(tab) == "Looking out…" and not offers_go_back(tab) and tally(tab) == "1 of 5 waves"
  tab.press("y")
  wait(glide_time)
  play(tab, if each(true, false) { ["Teranga's stern"] } else { List.filled(3, "Jàmm's stern") })
  expect tab.count(css(".result")) == 1 and said(tab) == "" and not offers_go_back(tab)
}

test "the word stays through previews and hints, and Go back drops the hint" {
  tab = open_game("Cap Skirring", ["Teranga's bow"], is_helped: true)
  tab.press("l")
  tab.press("h")
  wait(1s)
  gone = "Par is gone. The best now is 3 waves."
  tab.hover("Jàmm's bow")
  for key in ["2", "escape", "h"] {
    tab.press(key)
    expect said(tab) == gone
  }

  wait(1s)
  expect said(tab) == gone and tab.count(css(".hint")) == 1
  tab.press("b")
  expect tab.count(css(".hint, .knot")) == 0
}

test "a word about a position that has been left never comes" {
  set_time_limit(120s)
  tab = open_game("Cap Skirring", ["Teranga's bow"], is_helped: true)
  tab.press("l")
  wait(5ms)
  if each(true, false) { tab.press("z") } else { sail(tab, "Joal, 0 of 3 stars") }
  always(
    () => said(tab) is "" | "Looking out…",
    () => {
      await_arrival(tab)
      wait(7ms)
    },
  )

  expect said(tab) == "Looking out…"
  wait(1s)
  expect said(tab) == in_reach
}

test "its word at the start is no help, but its word after a wave is" {
  stays_on = each(true, false)
  tab = open_tab("/")
  expect said_after(tab, "l") == in_reach and tab.is_disabled("Restart")
  if not stays_on { tab.press("l") }
  play(tab, par_at_cap_skirring)
  expect honors(tab) == if stays_on { "3 of 3 stars" } else { unaided }
}

test "a word that was shown is help after a reload, and one that was dropped isn't" {
  is_shown = each(true, false)
  tab = open_tab("/")
  play(tab, ["Teranga's stern"])
  tab.press("l")
  wait(if is_shown { 1s } else { 5ms })
  expect said_after(tab, "l") == ""
  tab.reload()
  play(tab, ["Teranga's stern"])
  expect honors(tab) == if is_shown { "3 of 3 stars" } else { unaided }
}

test "a word from before a Restart isn't shown again for free" {
  tab = open_game("Cap Skirring", ["Teranga's stern"], is_helped: true)
  expect said_after(tab, "l") == in_reach
  for key in ["l", "r"] { tab.press(key) }
  play(tab, ["Teranga's stern"])
  always(() => said(tab) != in_reach, () => tab.press("l"))
  expect said(tab) == "Looking out…"
}

test "switching it on in one tab doesn't help the game in another" {
  (first, second) = (open_tab("/"), open_tab("/"))
  play(first, ["Teranga's stern"])
  expect said_after(second, "l") == in_reach and said(first) == ""
  play(first, ["Teranga's stern"])
  expect honors(first) == unaided
}

test "holding L down flips the switch just once" {
  tab = open_tab("/")
  tab.key_down("l")
  tab.key_repeat("l")
  tab.key_up("l")
  expect tab.is_checked("Lookout")
}

const standing_down = "Off, to keep this game unaided."

// Leaves Kafountine after these waves, and comes back from a win at Cap Skirring with the lookout
// on.
fn return_to_kafountine(ends: [Str]) -> BrowserTab {
  tab = open_game("Kafountine")
  play(tab, ends)
  sail(tab, "Cap Skirring, 0 of 3 stars")
  tab.click("Lookout")
  play(tab, par_at_cap_skirring)
  tab.click("On to Kafountine")
  wait(1s)
  tab
}

test "arriving at an unhelped game switches the lookout off, so it can still earn its pennant" {
  set_time_limit(120s)
  tab = return_to_kafountine(helpers.three_at_kafountine)
  expect tally(tab) == "3 of 7 waves" and not tab.is_checked("Lookout")
  expect said(tab) == standing_down

  wants_help = each(true, false)
  if wants_help { expect said_after(tab, "l") == in_reach }
  play(tab, ["Teranga's bow"])
  expect honors(tab) == (if wants_help { "3 of 3 stars" } else { unaided }) and said(tab) == ""
}

test "arriving at a game with no wave played leaves the lookout on" {
  tab = return_to_kafountine([])
  expect tab.is_checked("Lookout") and said(tab) == in_reach
}

test "opening a game never helps it, and switches the lookout off only to keep it unaided" {
  set_time_limit(240s)

  // Cap Skirring's game is unplayed, undone, under way, lost or won. Each number is a boat whose
  // stern is held.
  games: List<(List<Size>, List<Size>, Bool)> = [
    ([], [], false),
    ([], [0], false),
    ([0], [], true),
    ([0, 1, 1, 1, 1], [], true),
    ([0, 0], [], false),
  ]
  (played, ahead, is_unfinished) = each(games)
  (is_helped, is_by_map) = (each(true, false), each(true, false))
  var saved = Bookmark {}
  saved.keep(
    "Cap Skirring",
    Attempt.replaying(
      Stage.beach(0).puzzle(),
      played.map(boat => Hold { boat, end: :stern }),
      ahead.map(boat => Hold { boat, end: :stern }),
      is_helped,
    ),
  )
  if is_by_map { saved.keep("Kafountine", Attempt(Stage.beach(1).puzzle())) }

  tab = open_on([("bookmark", json.encode(saved)), ("lookout", "true")])
  if is_by_map { sail(tab, "Cap Skirring, 0 of 3 stars") }
  wait(1s)

  after = json.decode<Bookmark>(tab.stored(:local, "bookmark") else panic("nothing is saved"))
  expect is_helped or not after.read_attempt().is_helped
  stays_on = is_helped or not is_unfinished
  expect tab.is_checked("Lookout") == stays_on and tab.stored(:local, "lookout") == "{stays_on}"
  expect (said(tab) == standing_down) == not stays_on
}
