import test_tabs { css, open_tab }
import ./helpers { wake_up }

with test_tabs

test "the door starts with twelve sheets, each with a magnet" {
  tab = open_tab("/")
  expect tab.count(css(".pinned")) == 12 and tab.count(css(".pinned .magnet")) == 12
}

test "each paper has its picture" {
  tab = open_tab("/")
  expect tab.count(css(".pinned [data-figure]")) == 8
  expect tab.count(css(".pinned [data-figure=grandpa]")) == 1
}

test "the page fits a phone, and the door is back in view when the lights go out" {
  tab = open_tab("/")
  tab.resize(360, 700)
  expect not tab.overflows_horizontally(css("html"))
  wake_up(tab)
  expect not tab.overflows_horizontally(css("html"))
  tab.click("Lights out")
  expect 0.0 < tab.bounding_box(css(".door")).y < 200.0
}

test "nothing that can be pressed breaks the page" {
  set_time_limit(120s)
  open_tab("/").run_random_steps(150)
}
