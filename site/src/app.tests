import test_tabs { css, open_tab }

test "the page draws each boat and its place" with test_tabs {
  tab = open_tab("/")
  expect tab.texts(css(".place-name")) == ["Teranga", "Jàmm", "Gaïndé", "Fatou"]
  expect tab.count(css(".pirogue")) == 4
}
