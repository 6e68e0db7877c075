// How the boats glide after Undo, Redo and Go back.
import random
import test_tabs { BrowserTab, css, open_tab, wait }
import ./helpers {
  drawn_boats, glide_time, has_rings, honors, lying, open_game, par_at_cap_skirring, play, sail,
  tally, unaided,
}
import ./rules/levels { levels }
import ./scene/helpers as picture

with test_tabs

fn at_start() -> List<Text> { [lying(2, 6, 0), lying(6, 1, 90)] }

fn after_one_wave() -> List<Text> { [lying(2, 6, 90), lying(6, 2, 90)] }

fn open_after_one_wave() -> BrowserTab {
  tab = open_tab("/")
  play(tab, ["Teranga's stern"])
  tab
}

fn is_turning(tab: BrowserTab) -> Bool { 0.0 < picture.numbers_in(drawn_boats(tab)[0])[2] < 90.0 }

fn press_without_a_jump(tab: BrowserTab, key: Str) {
  before = drawn_boats(tab)
  tab.press(key)
  expect drawn_boats(tab) == before
}

test "Undo changes the game and the save at once, and the boats glide back before the rings come" {
  tab = open_after_one_wave()
  tab.click("Undo")
  expect tally(tab) == "0 of 5 waves" and tab.is_enabled("Redo") and not has_rings(tab)
  expect drawn_boats(tab) == after_one_wave() and drawn_boats(open_tab("/")) == at_start()
  saved = tab.stored(:local, "bookmark")

  wait(300ms)
  expect is_turning(tab) and not has_rings(tab)
  wait(200ms)
  expect drawn_boats(tab) == at_start() and has_rings(tab)
  expect tab.stored(:local, "bookmark") == saved
}

test "redoing a win has no surf, and its card waits for the boats" {
  tab = open_tab("/")
  play(tab, par_at_cap_skirring)
  tab.click("Undo")
  wait(1s)
  tab.click("Redo")
  always(() => tab.count(css(".surf, .knot, .result")) == 0, () => wait(300ms))
  expect 250.0 < picture.numbers_in(drawn_boats(tab)[1])[1] < 650.0
  wait(200ms)
  expect drawn_boats(tab) == [lying(2, 6, 90), lying(6, 6, 90)] and honors(tab) == unaided
}

test "Go back glides within a second, and the lookout's word waits for it" {
  tab = open_game("Kafountine")
  boats = drawn_boats(tab)
  play(tab, ["Teranga's stern", "Jàmm's stern", "Teranga's stern"])
  tab.press("l")
  wait(1s)
  expect tab.texts(css(".word")) == ["Par is gone. The best now is 7 waves."]

  press_without_a_jump(tab, "b")
  expect tally(tab) == "0 of 7 waves"
  always(() => drawn_boats(tab) == boats or tab.texts(css(".word")).join("") == "", () => wait(1s))
  expect drawn_boats(tab) == boats and tab.texts(css(".word")) == ["Par is still in reach."]
}

test "Redo in the middle of Undo's glide turns the boats back from where they are" {
  tab = open_after_one_wave()
  press_without_a_jump(tab, "z")
  wait(200ms)
  expect is_turning(tab)
  press_without_a_jump(tab, "y")
  wait(glide_time)
  expect tally(tab) == "1 of 5 waves" and drawn_boats(tab) == after_one_wave()
}

test "Undo while a boat is swinging takes her back from where she is" {
  tab = open_tab("/")
  for key in ["1", "w"] { tab.press(key) }
  wait(475ms)
  expect is_turning(tab)
  press_without_a_jump(tab, "z")
  wait(glide_time)
  expect drawn_boats(tab) == at_start()
}

test "picking an end, a hint, a reload and Restart each end a glide, and then work as usual" {
  step = each("2", "enter", "h", "Hint", "reload", "r")
  tab = open_after_one_wave()
  tab.focus("Jàmm's stern")
  tab.press("z")
  wait(100ms)
  match step {
    "Hint" => tab.click(step)
    "reload" => tab.reload()
    else => tab.press(step)
  }

  expect drawn_boats(tab) == at_start() and has_rings(tab)
  always(() => drawn_boats(tab) == at_start(), () => wait(glide_time))
  expect tab.is_enabled("Redo") == (step != "r")
  expect (tab.attribute("Jàmm's stern", "aria-pressed") == "true") == (step is "2" | "enter")
  expect tab.is_visible("This way, you can finish in 2 more waves.") == (step is "h" | "Hint")
}

test "a change of beach ends a glide" {
  tab = open_after_one_wave()
  tab.press("z")
  wait(100ms)
  sail(tab, "Kafountine, 0 of 3 stars")
  expect drawn_boats(tab) == [lying(2, 1, 90), lying(7, 2, 0)] and has_rings(tab)
}

test "Restart and undoing it are instant, and with reduced motion so are Undo and Redo" {
  tab = open_after_one_wave()
  (back, forward) = each(("r", "z"), ("z", "y"))
  if back == "z" { tab.set_reduced_motion(true) }
  tab.press(back)
  expect drawn_boats(tab) == at_start() and has_rings(tab)
  tab.press(forward)
  expect drawn_boats(tab) == after_one_wave() and has_rings(tab)
}

test "a preview waits for the boats" {
  tab = open_after_one_wave()
  tab.press("z")
  tab.fire_event("Jàmm's bow", "pointerenter")
  expect tab.count(css(".ghost-boat, .sweep")) == 0
  wait(glide_time)
  expect tab.count(css(".sweep")) == 1
}

test "there's nothing to wait for if no boat has to move" {
  tab = open_tab("/")
  for key in ["1", "w", "z"] { tab.press(key) }
  expect drawn_boats(tab) == at_start() and has_rings(tab)
}

// Plays at random, and gives all that's shown and saved at the end. A hurried player cuts waves and
// glides short, and a patient one lets each finish.
fn play_at_random(seed: Int, is_hurried: Bool) -> List<Text?> {
  tab = open_tab("/", browser: if is_hurried { "hurried" } else { "patient" })
  tab.set_frame_rate(if is_hurried { 20 } else { 2 })
  var rng = random.new(seed)
  sail(tab, "{levels[rng.below(4)].name}, 0 of 3 stars")
  for _ in 0..40 {
    key = ["1", "2", "z", "z", "y"][rng.below(5)]
    is_wave = key is "1" | "2"
    if is_wave {
      // No end can be picked while a wave is breaking.
      if tab.count(css(".surf")) > 0 { wait(2s) }
      for _ in 0..=rng.below(2) { tab.press(key) }
      tab.press("w")
    } else {
      press_without_a_jump(tab, key)
    }

    pause = Duration.from_ms(rng.below(if is_wave { 1900 } else { 400 }))
    wait(if is_hurried { pause } else { 3s })
  }

  wait(2s)
  saves = ["bookmark", "logbook", "pennants"].map(slot => tab.stored(:local, slot))
  saves + [some(tab.screen()), some(drawn_boats(tab).join(", "))]
}

test "cutting waves and glides short makes no boat jump, and changes no game, save or result" {
  set_time_limit(120s)
  seed = each(0..4)
  expect play_at_random(seed, true) == play_at_random(seed, false)
}

test "Redo during a wave that was played again by hand goes on through the next, with no jump" {
  tab = open_tab("/")
  play(tab, par_at_cap_skirring)
  for key in ["z", "z", "1", "w"] { tab.press(key) }
  wait(each(400ms, 1000ms, 1700ms))
  press_without_a_jump(tab, "y")
  wait(glide_time)
  expect drawn_boats(tab) == [lying(2, 6, 90), lying(6, 6, 90)] and honors(tab) == unaided
}

test "the boats arrive within half a second of the last press, however many waves it follows" {
  set_time_limit(120s)
  ends = List.filled(14, "Teranga's stern")
  tab = open_game("Guet Ndar", ends.map(end => end[..]), is_helped: true)
  for _ in ends {
    press_without_a_jump(tab, "z")
    wait(30ms)
  }

  wait(glide_time - 30ms)
  expect drawn_boats(tab) == drawn_boats(open_game("Guet Ndar")) and has_rings(tab)
}

test "Go back takes no more than a second, even over a whole tide" {
  set_time_limit(120s)

  // The game is lost from its first wave.
  tab = open_game("Guet Ndar", List.filled(13, "Fatou's bow"), is_helped: true)
  tab.press("l")
  wait(1s)
  press_without_a_jump(tab, "b")
  expect tally(tab) == "0 of 14 waves" and not has_rings(tab)
  wait(1s)
  expect drawn_boats(tab) == drawn_boats(open_game("Guet Ndar")) and has_rings(tab)
}
