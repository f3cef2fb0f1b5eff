import test_tabs { css, open_tab }

with test_tabs

test "the apartment has twenty squares, and starts with Ada's things in it" {
  tab = open_tab("/")
  expect tab.count(css(".tile")) == 20 and tab.count(css(".part")) == 3
  expect tab.attribute(css(".part[data-kind=kitchen]"), "data-square") == "D1"
}
