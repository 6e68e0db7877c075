import test_tabs { css, open_tab }
import time
import ../helpers { sail }
import ../rules/stage { Stage }

with test_tabs

test "a screen reader is told of the rocks, the neighbors and the sand, on a beach or a day" {
  tab = open_tab("/")
  sail(tab, "Mbour, 0 of 3 stars")
  expect tab.texts(css(".briefing p.sr-only")) == [
    "There's a rock in column 4, row 6. "
      + "There are neighbors in columns 2 and 6, each in rows 8 to 10. "
      + "The sand begins at row 7 in column 1 and at row 8 in columns 2 to 9.",
  ]

  sail(tab, "Today's tide")
  today = Stage.day(time.date(Clock.now())).puzzle()
  expect tab.texts(css(".briefing p.sr-only")) == [words.landmarks(today.start.beach)]
}
