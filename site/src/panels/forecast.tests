import test_tabs { css, open_tab, role }
import ../helpers { play, sail, spoken_waves }

with test_tabs

test "each wave's label and height agree with its number" {
  tab = open_tab("/")
  first = ".forecast li:nth-child(1) svg"
  second = ".forecast li:nth-child(2) svg"
  expect tab.attribute(css(first), "aria-label") == "Strength 3, leaning right"
  expect tab.attribute(css(second), "aria-label") == "Strength 4, leaning left"
  expect tab.attribute(css("{first} g g"), "transform") == "scale(1 0.75)"
  expect tab.attribute(css("{second} g g"), "transform") == "scale(1 1)"
}

test "the next wave is marked, and so are the three that are beyond par" {
  tab = open_tab("/")
  expect tab.count(css(".forecast .spare")) == 3 and tab.texts(css(".key")) == ["beyond par"]
  expect tab.count(css(".forecast li:nth-child(n+3).spare")) == 3
  expect tab.count(css(".forecast li:nth-child(1)[aria-current]")) == 1
  play(tab, ["Teranga's stern"])
  expect tab.texts(css(".forecast [aria-current] text")) == ["4"]
}

test "a screen reader gets every wave that's to come, and none that has broken" {
  tab = open_tab("/")
  expect tab.count(role(:img, "Strength 3, leaning right")) == 1
  expect tab.count(role(:img, "Strength 3, leaning right, beyond par")) == 1
  play(tab, ["Teranga's stern", "Jàmm's stern"])
  expect spoken_waves(tab) == [
    "Strength 3, leaning right, beyond par",
    "Strength 4, leaning right, beyond par",
    "Strength 3, leaning left, beyond par",
  ]
  expect tab.count(role(:img, "Strength 3, leaning right")) == 0
  expect tab.count(role(:img, "Strength 3, leaning right, beyond par")) == 1
  expect tab.count(role(:img, "Strength 4, leaning left")) == 0
}

test "the weaker waves are drawn lower" {
  tab = open_tab("/")
  sail(tab, "Joal, 0 of 3 stars")
  expect tab.attribute(css(".forecast li:first-child svg g g"), "transform") == "scale(1 0.25)"
  expect tab.attribute(css(".forecast li:last-child svg g g"), "transform") == "scale(1 0.5)"
}

test "after a win the forecast says that the boats are home, until that's undone" {
  tab = open_tab("/")
  play(tab, ["Teranga's stern", "Teranga's stern"])
  expect tab.texts(css(".next")) == ["All the boats are home."]
  tab.click("Undo")
  expect tab.texts(css(".next")) == ["Next: surges 4, leans left, drags back 2"]
}
