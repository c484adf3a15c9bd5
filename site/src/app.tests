import test_tabs { css, open_tab, wait }
import ./helpers { call_him, drag, open_kitchen, wake_up }

with test_tabs

test "the door starts with twelve sheets, each with a magnet" {
  tab = open_tab("/")
  expect tab.count(css(".pinned")) == 12 and tab.count(css(".pinned .magnet")) == 12
}

test "each paper has its picture" {
  tab = open_tab("/")
  expect tab.count(css(".pinned [data-figure]")) == 8
  expect tab.count(css(".pinned [data-figure=grandpa]")) == 1
}

test "a new player's first night goes just as README.md shows" {
  tab = open_kitchen()
  expect tab.is_visible("Monday, 3 a.m.") and tab.is_visible("3 left")
  expect tab.texts(css(".forecast li"))[0] == "Dad: Call him → the plumber's card"

  // Nobody drags quite straight.
  drag(tab, call_him, each(430, 462, 490), 400)
  expect tab.is_visible("2 left")
  expect tab.texts(css(".forecast li")).has("Mom: Call him → Grandpa's photo")
  tab.click("Let morning come")
  wait(10s)
  expect tab.texts(css(".caption"))[1]
    == "Mom calls Grandpa, who dictates a recipe for no reason at all."
  tab.click("Lights out")
  expect tab.is_visible("Tuesday, 3 a.m.") and tab.is_visible("Nana's recipe")
}

test "the page fits a phone, and the door is back in view when the lights go out" {
  tab = open_tab("/")
  tab.resize(360, 700)
  expect not tab.overflows_horizontally(css("html"))
  wake_up(tab)
  expect not tab.overflows_horizontally(css("html"))
  tab.click("Lights out")
  expect 0.0 < tab.bounding_box(css(".door")).y < 200.0
}

test "nothing that can be pressed breaks the page" {
  set_time_limit(120s)
  open_tab("/").run_random_steps(150)
}
