import clock { FakeClock }
import test_tabs { BrowserTab, css, open_blank_tab, open_tab, role, wait }
import time
import ../helpers { best_way, drawn_boats, lying, open_game, open_on, play, sail }

with test_tabs

expect spots.size == levels.size

test "the map shows the stars that each best has earned" {
  tab = open_on([
    ("logbook", `{"bests":{"Cap Skirring":2,"Kafountine":5,"Joal":7,"2027-01-08":6}}`),
  ])
  tab.click("The coast")
  expect tab.texts(css(".total")) == ["6 of 36 stars"]
  for label in ["Cap Skirring, 3", "Kafountine, 2", "Djiffer, 0", "Joal, 1"] {
    expect tab.is_visible("{label} of 3 stars")
  }
}

test "choosing the beach that's being played keeps its game" {
  tab = open_tab("/")
  play(tab, ["Teranga's stern"])
  sail(tab, "Cap Skirring, 0 of 3 stars")
  expect tab.texts(css(".tally")) == ["1 of 5 waves · par 2"] and tab.count(css("dialog")) == 0
}

test "leaving a big fleet in the middle of a wave leaves nothing of it behind" {
  tab = open_tab("/")
  sail(tab, "Guet Ndar, 0 of 3 stars")
  tab.click("Ndèye's bow")
  if each(true, false) { tab.click("Let the wave come") }
  wait(500ms)
  sail(tab, "Cap Skirring, 0 of 3 stars")
  wait(2s)
  expect drawn_boats(tab) == [lying(2, 6, 0), lying(6, 1, 90)] and tab.count(css(".knot")) == 0
}

fn play_the_best_way(tab: BrowserTab, stage: Stage) {
  for end in best_way(stage) { play(tab, [end]) }
}

test "the whole coast can be played for every star, with each tide shown as it's written" {
  set_time_limit(120s)
  tab = open_tab("/")
  tab.set_frame_rate(20)
  for number, level in levels {
    expect shown_tide(tab) == level.tide
    play_the_best_way(tab, :beach(number))
    tab.click(css(".result .primary"))
  }

  expect tab.texts(css(".total")) == ["36 of 36 stars"]
  expect tab.texts(css(".total-pennants")) == ["12 of 12 pennants"]
}

// The forecast in a level's notation, read from its numbers and the way that its arrows are drawn.
fn shown_tide(tab: BrowserTab) -> Text {
  var waves = List<Text>()
  for i, strength in tab.texts(css(".forecast li text")) {
    mirror = tab.attribute(css(".forecast li:nth-child({i + 1}) svg > g"), "transform")
    waves.push("{strength}{if mirror == "scale(-1 1)" { "<" } else { ">" }}")
  }

  waves.join(" ")
}

test "today's tide lasts through a reload, can be won, and is different tomorrow" {
  tab = open_tab("/")
  sail(tab, "Today's tide")
  start = drawn_boats(tab)
  tab.reload()
  expect drawn_boats(tab) == start and tab.texts(css("hgroup p")) == ["The day's tide"]

  play_the_best_way(tab, :day(time.date(Clock.now())))
  expect tab.is_visible(role(:img, "3 of 3 stars"))
  wait(24h)
  tab.click("Back to the coast")
  tab.click("Today's tide")
  expect drawn_boats(tab) != start and tab.count(css(".result")) == 0
}

test "yesterday's game is still on the screen the next day, and the map offers today's" {
  noon = time.parse("2027-01-09T12:00:00Z") else panic("there's no such time")
  with Clock = FakeClock { ms: noon.ms() } {
    tab = open_game("2027-01-08", ["Teranga's stern", "Jàmm's stern"])
    expect tab.texts(css("hgroup h2, .tally")) == ["Jan 8, 2027", "2 of 11 waves · par 8"]
    sail(tab, "Today's tide")
    expect tab.texts(css("hgroup h2, .tally")) == ["Jan 9, 2027", "0 of 9 waves · par 6"]
  }
}

test "a map that's left open past midnight opens the new day's tide" {
  tab = open_tab("/")
  tab.click("The coast")
  wait(16h)
  tab.click("Today's tide")
  expect tab.texts(css("hgroup h2")) == ["Mar 2, 2027"]
}

test "today is the player's date at the press, and midnight doesn't disturb a game" {
  set_time_limit(120s)

  // Each zone has how long it is until its midnight, and the dates on each side of that.
  (zone, left, before, after) = each(
    ("UTC", 15h, "Mar 1, 2027", "Mar 2, 2027"),
    ("Asia/Tokyo", 6h, "Mar 1, 2027", "Mar 2, 2027"),
    ("Pacific/Honolulu", 1h, "Feb 28, 2027", "Mar 1, 2027"),
  )
  tab = open_blank_tab()
  tab.set_time_zone(zone)
  tab.visit("/")
  tab.click("The coast")
  wait(left - 1m)
  tab.click("Today's tide")
  play(tab, ["Teranga's bow"])
  boats = drawn_boats(tab)

  is_map_open = each(true, false)
  if is_map_open { tab.click("The coast") }
  wait(2m)
  if not is_map_open {
    expect tab.texts(css("hgroup h2")) == [before] and drawn_boats(tab) == boats
    tab.click("The coast")
  }

  tab.click("Today's tide")
  expect tab.texts(css("hgroup h2")) == [after] and tab.is_disabled("Undo")
}

fn todays_honors(tab: BrowserTab) -> (Text, Int) {
  (tab.name_of(css(".today .stars")), tab.count(css(".today .pennant")))
}

test "today's stars and pennant are on its button until midnight, and outside the totals" {
  set_time_limit(120s)
  tab = open_tab("/")
  tab.set_frame_rate(20)
  tab.click("The coast")
  expect todays_honors(tab) == ("0 of 3 stars", 0)
  tab.click("Today's tide")
  play_the_best_way(tab, :day(time.date(Clock.now())))
  tab.click("Back to the coast")
  expect todays_honors(tab) == ("3 of 3 stars", 1)
  expect tab.texts(css(".total, .total-pennants")) == ["0 of 36 stars", "0 of 12 pennants"]

  midnight = time.parse("2027-03-02T00:00:00Z") else panic("there's no such time")
  wait(midnight - Clock.now() - 1s)
  expect todays_honors(tab) == ("3 of 3 stars", 1)
  wait(2s)
  expect todays_honors(tab) == ("0 of 3 stars", 0)
}

test "today's stars go by today's par, in an old save too" {
  (over, stars) = each((0, 3), (1, 2), (2, 1))
  day = Stage.day(time.date(Clock.now()))
  tab = open_on([("logbook", "\{\"bests\":\{\"{day.id()}\":{day.puzzle().par + over}}}")])
  tab.click("The coast")
  expect todays_honors(tab) == ("{stars} of 3 stars", 0)
}

test "a par that was saved with a win spares the map from making the day's puzzle" {
  // No real day has this par, so these stars can only have come from the save.
  tab = open_on([("logbook", `{"bests":{"2027-03-01":21},"pars":{"2027-03-01":20}}`)])
  tab.click("The coast")
  expect todays_honors(tab) == ("2 of 3 stars", 0)
}
