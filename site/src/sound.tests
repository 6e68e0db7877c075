import test_tabs { open_tab }
import ./fleet
import ./helpers { play }

// There's a note for each of the five boats, after the two that every run begins with.
expect notes.size == fleet.Livery.all.size + 2

test "sound is off until it's asked for, is remembered, and doesn't upset a game" with test_tabs {
  tab = open_tab("/")
  expect tab.attribute("Sound", "aria-pressed") == "false"
  tab.click("Sound")
  tab.reload()
  expect tab.attribute("Sound", "aria-pressed") == "true"

  play(tab, ["Teranga's stern", "Teranga's bow"])
  expect tab.is_visible("On to Kafountine")
}
