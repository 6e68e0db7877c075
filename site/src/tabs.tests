// Playing in two tabs at once.
import test_tabs { open_tab }

with test_tabs

test "the sound's switch reaches another tab at once, and the lookout's only after a reload" {
  (first, second) = (open_tab("/"), open_tab("/"))
  first.click("Sound")
  first.click("Lookout")
  expect second.attribute("Sound", "aria-pressed") == "true" and not second.is_checked("Lookout")
  second.reload()
  expect second.attribute("Sound", "aria-pressed") == "true" and second.is_checked("Lookout")
}
