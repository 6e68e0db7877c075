// Earning a pennant, and keeping it.
import test_tabs { BrowserTab, css, open_tab, wait }
import ./helpers { honors, open_on, par_at_cap_skirring, play, sail, totals, unaided }

with test_tabs

fn get_hint(tab: BrowserTab) {
  tab.click("Hint")
  wait(1s)
  tab.press("escape")
}

test "a hint costs the pennant until the game is begun again, and never takes one away" {
  set_time_limit(120s)
  tab = open_tab("/")
  get_hint(tab)
  tab.reload()
  play(tab, par_at_cap_skirring)
  expect honors(tab) == "3 of 3 stars"
  tab.click("Play again")
  tab.press("z")
  expect honors(tab) == "3 of 3 stars" and totals(tab) == ["3 of 36 stars", "0 of 12 pennants"]

  tab.click("Play again")
  play(tab, par_at_cap_skirring)
  expect honors(tab) == unaided and totals(tab) == ["3 of 36 stars", "1 of 12 pennants"]
  tab.reload()
  expect honors(tab) == unaided

  tab.click("Play again")
  get_hint(tab)
  play(tab, par_at_cap_skirring)
  expect honors(tab) == "3 of 3 stars" and totals(tab) == ["3 of 36 stars", "1 of 12 pennants"]
  tab.click("The coast")
  expect tab.count(css(".stop .pennant")) == 1
  expect tab.count(css("[aria-label='Cap Skirring, 3 of 3 stars and a pennant'] .pennant")) == 1
}

test "a win over par earns no pennant, even with no help" {
  tab = open_tab("/")
  play(tab, ["Teranga's bow", "Teranga's bow", "Teranga's stern"])
  expect honors(tab) == "2 of 3 stars" and totals(tab) == ["2 of 36 stars", "0 of 12 pennants"]
}

test "help lasts while the player is away, but not once a won game starts afresh" {
  tab = open_tab("/")
  get_hint(tab)
  sail(tab, "Joal, 0 of 3 stars")
  sail(tab, "Cap Skirring, 0 of 3 stars")
  play(tab, par_at_cap_skirring)
  expect honors(tab) == "3 of 3 stars"
  tab.click("On to Kafountine")
  sail(tab, "Cap Skirring, 3 of 3 stars")
  expect tab.is_disabled("Restart") and tab.is_disabled("Redo")
  play(tab, par_at_cap_skirring)
  expect honors(tab) == unaided
}

test "a hint between Restart and Undo counts against the game that comes back" {
  tab = open_tab("/")
  play(tab, ["Teranga's stern"])
  tab.press("r")
  get_hint(tab)
  tab.press("z")
  play(tab, ["Teranga's stern"])
  expect honors(tab) == "3 of 3 stars"
}

test "an old save keeps its stars, and its game counts as helped" {
  holds = `[{"boat":0,"end":"bow"},{"boat":0,"end":"stern"},{"boat":1,"end":"stern"}]`
  tab = open_on([
    ("logbook", `{"bests":{"Cap Skirring":2}}`),
    ("bookmark", "\{\"stage\":\"Kafountine\",\"holds\":{holds},\"elsewhere\":\{}}"),
  ])
  expect tab.is_disabled("Redo")
  play(tab, ["Teranga's bow"])
  expect honors(tab) == "3 of 3 stars" and totals(tab) == ["6 of 36 stars", "0 of 12 pennants"]
}

test "two tabs each earn a pennant, and neither loses the other's" {
  (first, second) = (open_tab("/"), open_tab("/"))
  sail(second, "Kafountine, 0 of 3 stars")
  play(second, helpers.three_at_kafountine)
  play(first, par_at_cap_skirring)
  play(second, ["Teranga's bow"])
  first.reload()
  expect totals(first) == ["6 of 36 stars", "2 of 12 pennants"]
}
