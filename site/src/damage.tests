// Opening the page on saves that have been damaged.
import test_tabs { BrowserTab, TabStorageArea, css, wait }
import time
import ./helpers {
  drawn_boats, gives_notice, lying, open_on, par_at_cap_skirring, play, sail, tally, totals,
}
import ./rules/stage { Stage }

with test_tabs

test "a bad hold in one beach's game doesn't lose another's" {
  has_joal = each(true, false)
  holds = `[{"boat":0,"end":"bow"},{"boat":0,"end":"stern"}]`
  elsewhere = if has_joal { `{"Joal":[{"boat":0,"end":"keel"}]}` } else { `{}` }
  bookmark = "\{\"stage\":\"Kafountine\",\"holds\":{holds},\"elsewhere\":{elsewhere}}"
  tab = open_on([("bookmark", bookmark)])
  expect tab.texts(css("hgroup h2")) == ["Kafountine"] and tally(tab) == "2 of 7 waves"
  expect gives_notice(tab) == has_joal
  sail(tab, "Joal, 0 of 3 stars")
  expect tally(tab) == "0 of 7 waves"
}

test "a bad best or pennant doesn't lose the others, even after the next win" {
  tab = open_on([
    ("logbook", `{"bests":{"Kafountine":4,"Joal":"x"}}`),
    ("pennants", `{"stages":["Kafountine",7]}`),
  ])
  expect gives_notice(tab) and totals(tab) == ["3 of 36 stars", "1 of 12 pennants"]
  play(tab, par_at_cap_skirring)
  tab.reload()
  expect not gives_notice(tab) and totals(tab) == ["6 of 36 stars", "2 of 12 pennants"]
}

test "bests that are cut short start from nothing, with the notice" {
  tab = open_on([("logbook", `{"bests":{"Kafountine":4,"Jo`)])
  expect gives_notice(tab) and totals(tab) == ["0 of 36 stars", "0 of 12 pennants"]
}

test "a best below par is no result, and the next win replaces it" {
  tab = open_on([("logbook", `{"bests":{"Cap Skirring":0,"Kafountine":4}}`)])
  expect tab.texts(css("hgroup p")) == ["Beach 1 of 12"] and not gives_notice(tab)
  expect totals(tab)[0] == "3 of 36 stars"
  play(tab, par_at_cap_skirring)
  expect tab.texts(css("hgroup p")) == ["Beach 1 of 12 · your best is 2 waves"]
  expect totals(tab)[0] == "6 of 36 stars"
}

const intact_saves: List<(Text, Text)> = [
  (
    "bookmark",
    `{"stage":"Kafountine","holds":[{"boat":0,"end":"bow"},{"boat":0,"end":"stern"}],`
      + `"elsewhere":{"Joal":[{"boat":1,"end":"bow"}],"Mbour":[{"boat":2,"end":"bow"}]},`
      + `"extras":{"Kafountine":{"ahead":[{"boat":1,"end":"stern"}],"is_helped":false},`
      + `"Joal":{"ahead":[{"boat":0,"end":"bow"}],"is_helped":true}}}`,
  ),
  ("logbook", `{"bests":{"Djiffer":5,"Yoff":8,"2027-03-01":9},"pars":{"Yoff":8,"Djiffer":4}}`),
  ("pennants", `{"stages":["Yoff","Kayar","2027-03-01"]}`),
]

// All the progress that the page shows, at the places that those saves name.
fn progress(tab: BrowserTab) -> List<Text> {
  var shown = List<Text>()
  for (number, name) in [(2, "Kafountine"), (4, "Joal"), (5, "Mbour")] {
    sail(tab, css(".coast li:nth-child({number}) button"))
    if not tally(tab).starts_with("0") { shown.push("{name}: {tally(tab)}") }
    if tab.is_enabled("Redo") { shown.push("{name}: a wave ahead") }
  }

  tab.click("The coast")
  for (name, button) in [
    ("Djiffer", "li:nth-child(3)"),
    ("Yoff", "li:nth-child(9)"),
    ("Kayar", "li:nth-child(10)"),
    ("Today", ".today"),
  ] {
    if tab.count(css(".coast {button} .earned")) > 0 { shown.push("{name}: stars") }
    if tab.count(css(".coast {button} .pennant")) > 0 { shown.push("{name}: a pennant") }
  }

  shown
}

const all_progress: List<Text> = [
  "Kafountine: 2 of 7 waves", "Kafountine: a wave ahead", "Joal: 1 of 7 waves",
  "Joal: a wave ahead", "Mbour: 1 of 8 waves", "Djiffer: stars", "Yoff: stars", "Yoff: a pennant",
  "Kayar: a pennant", "Today: stars", "Today: a pennant",
]

// Each has the text before a value in those saves, that value, and how the progress that may be
// lost with it begins.
const spots: List<(Text, Text, Text?)> = [
  (`"stage":`, `"Kafountine"`, "Kafountine: 2"),
  (`"holds":`, `[{"boat":0,"end":"bow"},{"boat":0,"end":"stern"}]`, "Kafountine"),
  (`{"boat":0,"end":`, `"stern"`, "Kafountine"),
  (`"Joal":`, `[{"boat":1,"end":"bow"}]`, "Joal"),
  (`"Joal":[{"boat":`, `1`, "Joal"),
  (`"Mbour":[`, `{"boat":2,"end":"bow"}`, "Mbour"),
  (`"ahead":[{"boat":1,"end":`, `"stern"`, "Kafountine: a wave ahead"),
  (`"Joal":`, `{"ahead":[{"boat":0,"end":"bow"}],"is_helped":true}`, "Joal: a wave ahead"),
  (`"is_helped":`, `false`, none),
  (`"Djiffer":`, `5`, "Djiffer"),
  (`"2027-03-01":`, `9`, "Today: stars"),
  (`"pars":`, `{"Yoff":8,"Djiffer":4}`, none),
  (`"Djiffer":`, `4`, none),
  (`"Yoff",`, `"Kayar"`, "Kayar"),
]

test "whichever value is damaged, the page says so, and only its own entry is lost" {
  set_time_limit(240s)
  (before, value, lost) = each(spots)
  junk = each("-1.5e999", `[{"a":null,"a":"\ud800"}]`)
  tab = open_on(
    intact_saves.map(((key, text)) => (key, text.replace(before + value, before + junk)))
  )
  expect gives_notice(tab)
  expect progress(tab)
    == all_progress.filter(it => not (lost is some(name) and it.starts_with(name)))
}

test "intact saves give no notice, and lose nothing" {
  tab = open_on(intact_saves)
  expect not gives_notice(tab) and progress(tab) == all_progress
}

test "whichever save is damaged, the notice lasts until a wave is played, and doesn't come back" {
  set_time_limit(120s)
  save = each(
    ("bookmark", `{"stage":"Atlantis","holds":[{"boat":0,"end":"stern"}]}`),
    ("bookmark", `{"elsewhere":{"Joal":[{"boat":2,"end":"bow"}]}}`),
    ("bookmark", `{"elsewhere":{"2027-03-01":[{"boat":3,"end":"bow"}]}}`),
    ("bookmark", `{"stage":"Jo`),
    ("logbook", `{"bests":[4]}`),
    ("logbook", `[]`),
    ("pennants", `{"stages":[null]}`),
    ("pennants", ""),
  )
  tab = open_on([save])
  tab.reload()
  tab.click("Teranga's stern")
  expect gives_notice(tab)
  tab.click("Let the wave come")
  expect not gives_notice(tab)
  tab.reload()
  expect not gives_notice(tab) and tally(tab) == "1 of 5 waves"
  expect tab.stored(:local, "{save.0}.unread") == save.1
}

test "at a beach or on a day, a best counts just if it's par or more, whatever par was saved" {
  set_time_limit(120s)
  stage = each(Stage.beach(3), Stage.day(time.date(Clock.now())))
  (over, stars) = each((-1, 0), (0, 3), (1, 2))
  (id, par) = (stage.id(), stage.puzzle().par)
  pars = each("", "\"{id}\":0", "\"{id}\":{par}", "\"{id}\":99")
  tab = open_on([("logbook", "\{\"bests\":\{\"{id}\":{par + over}},\"pars\":\{{pars}}}")])
  tab.click("The coast")
  button = if stage is :day(_) { ".today" } else { ".coast li:nth-child(4) button" }
  expect tab.count(css("{button} .earned")) == stars
  tab.click(css(button))
  expect tab.has_text(css("hgroup p"), "your best") == (stars > 0) and not gives_notice(tab)
}

test "a win's backup is salvaged too, and either save makes up for the other" {
  tab = open_on([])
  play(tab, par_at_cap_skirring)
  (area, prefix) = each((TabStorageArea.local, ""), (TabStorageArea.unsent, "spare-"))
  tab.store(area, "{prefix}logbook", `{"bests":{"Cap Skirring":"x","Joal":4}}`)
  tab.store(area, "{prefix}pennants", `{"stages":[7,"Joal"]}`)
  for is_told in [true, false] {
    tab.reload()
    expect gives_notice(tab) == is_told and totals(tab) == ["6 of 36 stars", "2 of 12 pennants"]
    tab.press("r")
    play(tab, ["Teranga's stern"])
  }
}

test "a hint takes the notice's place for a while, and only a wave ends it" {
  tab = open_on([
    (
      "bookmark",
      `{"stage":"Kafountine","holds":[{"boat":0,"end":"bow"},{"boat":0,"end":"stern"}]}`,
    ),
    ("pennants", `{"stages":[7]}`),
  ])
  expect gives_notice(tab)
  tab.press("h")
  wait(1s)
  expect tab.is_visible("This way, you can finish in 2 more waves.") and not gives_notice(tab)
  for key in ["escape", "z", "y", "r"] {
    tab.press(key)
    expect gives_notice(tab)
  }

  sail(tab, "Joal, 0 of 3 stars")
  expect gives_notice(tab)
  play(tab, ["Teranga's bow"])
  expect not gives_notice(tab)
}

test "if the current beach's name is damaged, the first beach opens and other games are kept" {
  bookmark = `{"stage":7,"holds":[{"boat":0,"end":"bow"}],`
    + `"elsewhere":{"Joal":[{"boat":1,"end":"bow"}]}}`
  tab = open_on([("bookmark", bookmark)])
  expect tab.texts(css("hgroup h2")) == ["Cap Skirring"] and tally(tab) == "0 of 5 waves"
  expect gives_notice(tab)
  sail(tab, "Joal, 0 of 3 stars")
  expect tally(tab) == "1 of 7 waves"
}

test "a bookmark that makes no sense gives the first beach, unplayed" {
  saved = each(
    "nonsense",
    `{"stage":"Atlantis","holds":[{"boat":0,"end":"stern"}]}`,
    `{"stage":"Cap Skirring","holds":[{"boat":9,"end":"bow"}]}`,
  )
  tab = open_on([("bookmark", saved)])
  expect drawn_boats(tab) == [lying(2, 6, 0), lying(6, 1, 90)]
}
