// What's saved, and what comes back from it.
import test_tabs { BrowserTab, TabStorageArea, css, open_tab, wait }
import ./helpers { gives_notice, open_game, par_at_cap_skirring, play, totals }

with test_tabs

fn save_everything() -> BrowserTab {
  tab = open_tab("/")
  play(tab, par_at_cap_skirring)
  tab.click("On to Kafountine")
  play(tab, ["Teranga's bow", "Teranga's stern"])
  tab.click("Undo")
  tab.click("Lookout")
  wait(1s)
  expect tab.texts(css(".word")) == ["Par is still in reach."]
  tab.click("Sound")
  tab
}

// Players already have these saves, so no key, area or text may change.
test "each save has just this key and this text" {
  tab = save_everything()
  expect tab.stored_keys(:local).sorted() == ["bookmark", "logbook", "lookout", "pennants", "sound"]
  expect tab.stored_keys(:unsent).sorted() == ["spare-logbook", "spare-pennants"]
  expect tab.stored(:local, "bookmark")
    == `{"stage":"Kafountine","holds":[{"boat":0,"end":"bow"}],`
      + `"elsewhere":{"Cap Skirring":[{"boat":0,"end":"stern"},{"boat":0,"end":"stern"}]},`
      + `"extras":{"Cap Skirring":{"ahead":[],"is_helped":false},`
      + `"Kafountine":{"ahead":[{"boat":0,"end":"stern"}],"is_helped":true}}}`
  for logbook in [tab.stored(:local, "logbook"), tab.stored(:unsent, "spare-logbook")] {
    expect logbook == `{"bests":{"Cap Skirring":2},"pars":{"Cap Skirring":2}}`
  }

  for pennants in [tab.stored(:local, "pennants"), tab.stored(:unsent, "spare-pennants")] {
    expect pennants == `{"stages":["Cap Skirring"]}`
  }

  expect tab.stored(:local, "lookout") == "true" and tab.stored(:local, "sound") == "true"
}

test "every save that the page writes is checked for damage, but for the two switches" {
  set_time_limit(120s)
  tab = save_everything()
  for area in TabStorageArea.all {
    for key in tab.stored_keys(area) {
      intact = tab.stored(area, key)
      tab.store(area, key, "nonsense")
      tab.reload()
      expect gives_notice(tab) == (key is not "lookout" | "sound")
      tab.store(area, key, intact)
    }
  }
}

test "of a best's two saves, the lower counts unless it's below par" {
  (other, best, stars) = each((5, 5, 2), (3, 6, 1))
  (first, second) = each((6, other), (other, 6))
  tab = open_game("Kafountine")
  tab.store(:local, "logbook", "\{\"bests\":\{\"Kafountine\":{first}}}")
  tab.store(:unsent, "spare-logbook", "\{\"bests\":\{\"Kafountine\":{second}}}")
  tab.reload()
  expect tab.texts(css("hgroup p")) == ["Beach 2 of 12 · your best is {best} waves"]
  expect totals(tab)[0] == "{stars} of 36 stars" and not gives_notice(tab)
}
