import test_tabs { css, open_tab }

with test_tabs

test "the door starts with twelve sheets, each with a magnet" {
  tab = open_tab("/")
  expect tab.count(css(".pinned")) == 12 and tab.count(css(".pinned .magnet")) == 12
}

test "each paper has its picture" {
  tab = open_tab("/")
  expect tab.count(css(".pinned [data-figure]")) == 8
  expect tab.count(css(".pinned [data-figure=grandpa]")) == 1
}
