import test_tabs { BrowserTab, css, open_tab, wait }
import ./helpers { coming_strengths, drawn_boats, glide_time, honors, lying, play, sail, unaided }

with test_tabs

test "the first beach has two boats, their places and the whole tide" {
  tab = open_tab("/")
  expect drawn_boats(tab) == [lying(2, 6, 0), lying(6, 1, 90)]
  expect tab.texts(css(".place-name")) == ["Teranga", "Jàmm"]
  expect coming_strengths(tab) == ["3", "4", "3", "4", "3"]
  expect tab.texts(css(".tally")) == ["0 of 5 waves · par 2"]
  expect tab.is_disabled("Let the wave come") and tab.is_disabled("Undo")
}

test "the first beach can be won just as README.md shows, by the ring or by the keys" {
  tab = open_tab("/")
  is_by_keys = each(true, false)
  for preview in [
    "Her bow swings toward the beach. Teranga comes home.",
    "She's made fast, so the crew rests. Jàmm comes home.",
  ] {
    if is_by_keys { tab.press("1") } else { tab.click("Teranga's stern") }
    expect tab.texts(css(".guidance")) == ["Holding Teranga's stern: {preview}"]
    if is_by_keys { tab.press("w") } else { tab.click("Teranga's stern") }
    wait(2s)
  }

  expect tab.is_visible("You took 2 waves. It can't be done in fewer.") and honors(tab) == unaided
}

test "a wave does what the forecast said" {
  tab = open_tab("/")
  expect tab.texts(css(".next")) == ["Next: surges 3, leans right, drags back 2"]
  play(tab, ["Teranga's stern"])
  expect drawn_boats(tab) == [lying(2, 6, 90), lying(6, 2, 90)]
  expect tab.texts(css(".condition")) == ["Home", "Afloat"]
  expect coming_strengths(tab) == ["4", "3", "4", "3"]
  expect tab.texts(css(".next")) == ["Next: surges 4, leans left, drags back 2"]

  play(tab, ["Jàmm's stern"])
  expect drawn_boats(tab) == [lying(2, 6, 90), lying(6, 2, 180)]
  expect tab.texts(css(".tally")) == ["2 of 5 waves · par 2"]
}

test "a boat that lands stern first is stranded" {
  tab = open_tab("/")
  play(tab, ["Teranga's bow"])
  expect drawn_boats(tab)[0] == lying(4, 8, 270)
  expect tab.texts(css(".condition")) == ["Stranded", "Afloat"]
}

test "the player can change their mind, and a second press on an end lets the wave come" {
  tab = open_tab("/")
  tab.click("Teranga's bow")
  tab.click("Teranga's stern")
  expect tab.texts(css(".tally")) == ["0 of 5 waves · par 2"]
  tab.click("Teranga's stern")
  wait(2s)
  expect drawn_boats(tab)[0] == lying(2, 6, 90)
}

test "Undo takes back one wave, Restart takes back all, and both drop the rope" {
  tab = open_tab("/")
  play(tab, ["Teranga's stern", "Jàmm's stern"])
  tab.click("Jàmm's bow")
  tab.click("Undo")
  wait(glide_time)
  expect drawn_boats(tab) == [lying(2, 6, 90), lying(6, 2, 90)]
  expect tab.is_disabled("Let the wave come")

  play(tab, ["Jàmm's bow"])
  tab.click("Restart")
  expect drawn_boats(tab) == [lying(2, 6, 0), lying(6, 1, 90)]
  expect coming_strengths(tab) == ["3", "4", "3", "4", "3"]
}

test "a boat surges as far as the forecast said before it's dragged back, while the rope holds" {
  tab = open_tab("/")
  tab.click("Teranga's stern")
  tab.click("Let the wave come")
  wait(1370ms)
  expect drawn_boats(tab) == [lying(2, 6, 90), lying(6, 4, 90)]
  expect tab.attribute(css(".knot"), "cx") == "250" and tab.attribute(css(".knot"), "cy") == "650"
  expect tab.texts(css(".next")) == ["Now: surges 3, leans right, drags back 2"]
  expect tab.texts(css(".condition")) == ["Afloat", "Afloat"]
}

test "nothing can be held while a wave is breaking" {
  tab = open_tab("/")
  tab.click("Teranga's stern")
  tab.press("enter")
  wait(500ms)
  tab.press("enter")
  tab.press("enter")
  wait(3s)
  expect tab.texts(css(".tally")) == ["1 of 5 waves · par 2"]
  expect tab.is_disabled("Let the wave come")
}

test "Undo in the middle of a wave takes back just that wave" {
  tab = open_tab("/")
  play(tab, ["Teranga's stern"])
  tab.click("Jàmm's bow")
  tab.click("Let the wave come")
  wait(400ms)
  tab.click("Undo")
  expect tab.count(css(".surf")) == 0
  wait(glide_time)
  expect drawn_boats(tab) == [lying(2, 6, 90), lying(6, 2, 90)]
  wait(3s)
  expect drawn_boats(tab) == [lying(2, 6, 90), lying(6, 2, 90)]
}

test "someone who asks for less motion gets each wave's result at once" {
  tab = open_tab("/")
  tab.set_reduced_motion(true)
  tab.click("Teranga's stern")
  tab.click("Let the wave come")
  expect drawn_boats(tab) == [lying(2, 6, 90), lying(6, 2, 90)]
}

fn ghost(tab: BrowserTab, number: Int) -> Text? {
  tab.attribute(css(".ghost-boat[data-number='{number}']"), "transform")
}

test "pointing at an end previews the wave, and the boats end up where their ghosts were" {
  tab = open_tab("/")
  tab.hover("Teranga's bow")
  expect tab.texts(css(".controls > [role=status]"))
    == ["If you hold Teranga's bow: Her stern swings toward the beach. Teranga is stranded."]
  expect ghost(tab, 1) == lying(4, 8, 270) and ghost(tab, 2) == lying(6, 2, 90)
  expect tab.count(css(".verdict")) == 1 and tab.count(css(".verdict.home")) == 0
  expect tab.attribute(css(".sweep rect"), "x") == "203"
    and tab.attribute(css(".sweep rect"), "y") == "603"

  play(tab, ["Teranga's bow"])
  expect drawn_boats(tab) == [lying(4, 8, 270), lying(6, 2, 90)]
}

test "once the rope is on, the preview stays with it wherever the pointer goes" {
  tab = open_tab("/")
  tab.click("Teranga's stern")
  tab.hover("Jàmm's bow")
  expect ghost(tab, 1) == lying(2, 6, 90) and tab.count(css(".verdict.home")) == 1
}

test "each place is drawn in its boat's column, and is ticked once she's home" {
  tab = open_tab("/")
  expect tab.attribute(css(".place", showing: "Jàmm"), "transform") == "translate(600 0)"
  play(tab, ["Teranga's stern"])
  expect tab.attribute(css(".place.filled"), "transform") == "translate(200 0)"
}

test "on a phone, the longest tide, the board and the wave's button are all on the first screen" {
  tab = open_tab("/")
  tab.resize(375, 740)
  sail(tab, "Guet Ndar, 0 of 3 stars")
  expect not tab.overflows_horizontally(css("html"))
  last_wave = tab.bounding_box(css(".forecast li:last-child"))
  button = tab.bounding_box("Let the wave come")
  expect last_wave.x + last_wave.width <= 375.0 and button.y + button.height <= 740.0
}

test "pressing things at random never breaks the page" {
  set_time_limit(120s)
  tab = open_tab("/")
  tab.set_frame_rate(10)
  tab.run_random_steps(80)
}
