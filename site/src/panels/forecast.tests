import test_tabs { css, open_tab }
import ../helpers { play }

with test_tabs

test "each wave's label and height agree with its number" {
  tab = open_tab("/")
  first = ".forecast li:nth-child(1) svg"
  second = ".forecast li:nth-child(2) svg"
  expect tab.attribute(css(first), "aria-label") == "Strength 3, leaning right"
  expect tab.attribute(css(second), "aria-label") == "Strength 4, leaning left"
  expect tab.attribute(css("{first} g g"), "transform") == "scale(1 0.75)"
  expect tab.attribute(css("{second} g g"), "transform") == "scale(1 1)"
}

test "the next wave is marked, and so are the three that are beyond par" {
  tab = open_tab("/")
  expect tab.count(css(".forecast .spare")) == 3
  expect tab.count(css(".forecast li:nth-child(1)[aria-current]")) == 1
  play(tab, ["Teranga's stern"])
  expect tab.texts(css(".forecast [aria-current] text")) == ["4"]
}
