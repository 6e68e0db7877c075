// What's saved, and what comes back from it.
import test_tabs { BrowserTab, TabStorageArea, css, open_tab, wait }
import ./helpers {
  drawn_boats, gives_notice, glide_time, lying, open_game, open_on, par_at_cap_skirring, play, sail,
  totals,
}

with test_tabs

fn save_everything() -> BrowserTab {
  tab = open_tab("/")
  play(tab, par_at_cap_skirring)
  tab.click("On to Kafountine")
  play(tab, ["Teranga's bow", "Teranga's stern"])
  tab.click("Undo")
  tab.click("Lookout")
  wait(1s)
  expect tab.texts(css(".word")) == ["Par is still in reach."]
  tab.click("Sound")
  tab
}

// Players already have these saves, so no key, area or text may change.
test "each save has just this key and this text" {
  tab = save_everything()
  expect tab.stored_keys(:local).sorted() == ["bookmark", "logbook", "lookout", "pennants", "sound"]
  expect tab.stored_keys(:unsent).sorted() == ["spare-logbook", "spare-pennants"]
  expect tab.stored(:local, "bookmark")
    == `{"stage":"Kafountine","holds":[{"boat":0,"end":"bow"}],`
      + `"elsewhere":{"Cap Skirring":[{"boat":0,"end":"stern"},{"boat":0,"end":"stern"}]},`
      + `"extras":{"Cap Skirring":{"ahead":[],"is_helped":false},`
      + `"Kafountine":{"ahead":[{"boat":0,"end":"stern"}],"is_helped":true}}}`
  for logbook in [tab.stored(:local, "logbook"), tab.stored(:unsent, "spare-logbook")] {
    expect logbook == `{"bests":{"Cap Skirring":2},"pars":{"Cap Skirring":2}}`
  }

  for pennants in [tab.stored(:local, "pennants"), tab.stored(:unsent, "spare-pennants")] {
    expect pennants == `{"stages":["Cap Skirring"]}`
  }

  expect tab.stored(:local, "lookout") == "true" and tab.stored(:local, "sound") == "true"
}

test "every save that the page writes is checked for damage, but for the two switches" {
  set_time_limit(120s)
  tab = save_everything()
  for area in TabStorageArea.all {
    for key in tab.stored_keys(area) {
      intact = tab.stored(area, key)
      tab.store(area, key, "nonsense")
      tab.reload()
      expect gives_notice(tab) == (key is not "lookout" | "sound")
      tab.store(area, key, intact)
    }
  }
}

test "of a best's two saves, the lower counts unless it's below par" {
  (other, best, stars) = each((5, 5, 2), (3, 6, 1))
  (first, second) = each((6, other), (other, 6))
  tab = open_game("Kafountine")
  tab.store(:local, "logbook", "\{\"bests\":\{\"Kafountine\":{first}}}")
  tab.store(:unsent, "spare-logbook", "\{\"bests\":\{\"Kafountine\":{second}}}")
  tab.reload()
  expect tab.texts(css("hgroup p")) == ["Beach 2 of 12 · your best is {best} waves"]
  expect totals(tab)[0] == "{stars} of 36 stars" and not gives_notice(tab)
}

test "a reload in the middle of a wave keeps that wave, and Undo still works" {
  tab = open_tab("/")
  tab.click("Teranga's stern")
  tab.click("Let the wave come")
  wait(300ms)
  tab.reload()
  expect drawn_boats(tab) == [lying(2, 6, 90), lying(6, 2, 90)]
  tab.click("Undo")
  tab.reload()
  expect drawn_boats(tab) == [lying(2, 6, 0), lying(6, 1, 90)]
}

test "a game that's left for another beach is there on coming back, and can still be undone" {
  tab = open_tab("/")
  play(tab, ["Teranga's stern", "Jàmm's stern"])
  sail(tab, each("Today's tide", "Joal, 0 of 3 stars"))
  tab.reload()
  sail(tab, "Cap Skirring, 0 of 3 stars")
  expect drawn_boats(tab) == [lying(2, 6, 90), lying(6, 2, 180)]
  tab.click("Undo")
  wait(glide_time)
  expect drawn_boats(tab) == [lying(2, 6, 90), lying(6, 2, 90)]
}

test "a beach that was won starts afresh on coming back, and one that was lost doesn't" {
  tab = open_tab("/")
  play(tab, ["Teranga's stern", "Teranga's bow"])
  tab.click("On to Kafountine")
  sail(tab, "Cap Skirring, 3 of 3 stars and a pennant")
  expect tab.texts(css(".tally")) == ["0 of 5 waves · par 2"]

  play(tab, ["Teranga's stern", "Jàmm's stern", "Jàmm's stern", "Jàmm's stern", "Jàmm's stern"])
  sail(tab, "Joal, 0 of 3 stars")
  sail(tab, "Cap Skirring, 3 of 3 stars and a pennant")
  tab.click("Take back a wave")
  expect tab.texts(css(".tally")) == ["4 of 5 waves · par 2"]
}

test "a game that was saved by the first release is kept when the player sails away" {
  tab = open_on([("bookmark", `{"stage":"Joal","holds":[{"boat":1,"end":"bow"}]}`)])
  sail(tab, "Mbour, 0 of 3 stars")
  sail(tab, "Joal, 0 of 3 stars")
  expect tab.texts(css(".tally")) == ["1 of 7 waves · par 4"]
}

test "while nothing can be saved, the games last as long as the page does" {
  tab = open_tab("/")
  tab.set_storage_full(true)
  play(tab, ["Teranga's stern"])
  sail(tab, "Joal, 0 of 3 stars")
  sail(tab, "Cap Skirring, 0 of 3 stars")
  expect tab.texts(css(".tally")) == ["1 of 5 waves · par 2"]
  expect tab.has_text(css("body"), "couldn't be saved")
}
