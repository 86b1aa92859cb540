import test_tabs { css, open_tab }

with test_tabs

test "the first desk is drawn from the bottom of the pile up" {
  tab = open_tab("/")
  expect tab.texts(css(".sheet")) == ["Lunch menu", "Budget 2", "Budget 1"]
  expect tab.count(css(".mug")) == 1 and tab.texts(css(".jaws")) == ["3"]
}
