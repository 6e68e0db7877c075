// Opening the page on saves that have been damaged.
import test_tabs { BrowserTab, css, open_blank_tab }
import ./helpers { par_at_cap_skirring, play, sail, tally, totals }

with test_tabs

fn open_on(saves: [(Str, Str)]) -> BrowserTab {
  tab = open_blank_tab()
  for (key, text) in saves { tab.store(:local, key, text) }
  tab.visit("/")
  tab
}

fn gives_notice(tab: BrowserTab) -> Bool {
  tab.has_text(css("body"), "Some saved progress couldn't be read.")
}

test "a bad hold in one beach's game doesn't lose another's" {
  has_joal = each(true, false)
  holds = `[{"boat":0,"end":"bow"},{"boat":0,"end":"stern"}]`
  elsewhere = if has_joal { `{"Joal":[{"boat":0,"end":"keel"}]}` } else { `{}` }
  bookmark = "\{\"stage\":\"Kafountine\",\"holds\":{holds},\"elsewhere\":{elsewhere}}"
  tab = open_on([("bookmark", bookmark)])
  expect tab.texts(css("hgroup h2")) == ["Kafountine"] and tally(tab) == "2 of 7 waves"
  expect gives_notice(tab) == has_joal
  sail(tab, "Joal, 0 of 3 stars")
  expect tally(tab) == "0 of 7 waves"
}

test "a bad best or pennant doesn't lose the others, even after the next win" {
  tab = open_on([
    ("logbook", `{"bests":{"Kafountine":4,"Joal":"x"}}`),
    ("pennants", `{"stages":["Kafountine",7]}`),
  ])
  expect gives_notice(tab) and totals(tab) == ["3 of 36 stars", "1 of 12 pennants"]
  play(tab, par_at_cap_skirring)
  tab.reload()
  expect not gives_notice(tab) and totals(tab) == ["6 of 36 stars", "2 of 12 pennants"]
}

test "bests that are cut short start from nothing, with the notice" {
  tab = open_on([("logbook", `{"bests":{"Kafountine":4,"Jo`)])
  expect gives_notice(tab) and totals(tab) == ["0 of 36 stars", "0 of 12 pennants"]
}

test "a best below par is no result, and the next win replaces it" {
  tab = open_on([("logbook", `{"bests":{"Cap Skirring":0,"Kafountine":4}}`)])
  expect tab.texts(css("hgroup p")) == ["Beach 1 of 12"] and not gives_notice(tab)
  expect totals(tab)[0] == "3 of 36 stars"
  play(tab, par_at_cap_skirring)
  expect tab.texts(css("hgroup p")) == ["Beach 1 of 12 · your best is 2 waves"]
  expect totals(tab)[0] == "6 of 36 stars"
}
