import test_tabs { css, open_tab }

test "a solved building is drawn from two sides, with every court met" with test_tabs {
  tab = open_tab("/")
  expect tab.count(css(".flight[data-slope]")) == 2 * 40
  expect tab.count(css(".floor.met")) == 2 * 16
}
