import test_tabs { css, open_tab }
import ./helpers { call_him, choose_week, drag, load, open_kitchen, pass_nights, position, wake_up }

with test_tabs

test "looking through Josie's eyes leaves only what she can read" {
  tab = open_kitchen()
  tab.click("See what Josie sees")
  expect tab.count(css(".movable:not(.illegible)")) == 2
  expect tab.attribute(css(".blinker"), "d") == "M-99 350h999v-999h-999ZM-99 620h999v999h-999Z"
  tab.click("See what Josie sees")
  expect tab.count(css(".illegible")) == 1 and tab.count(css(".blinker")) == 0
}

test "looking through Mom's eyes ends when she leaves, and doesn't start again when she's back" {
  tab = open_tab("/")
  load(tab, [], twist: :mom_away)
  tab.click("See what Mom sees")
  wake_up(tab)
  expect tab.count(css(".blinker")) == 1
  tab.click("Lights out")
  expect tab.count(css(".blinker, .heights [aria-pressed=true]")) == 0
  tab.click("See what Josie sees")
  expect tab.attribute(css(".blinker"), "d") == "M-99 350h999v-999h-999ZM-99 620h999v999h-999Z"
  tab.click("See what Josie sees")
  pass_nights(tab, 4)
  expect tab.is_visible("Saturday, 3 a.m.") and tab.count(css(".blinker")) == 0
}

test "choosing the week that's showing gives back borrowed eyes, and keeps tonight's moves" {
  tab = open_kitchen()
  drag(tab, call_him, 440, 250)
  tab.click("See what Josie sees")
  expect tab.count(css(".heights [aria-pressed=true]")) == 1 and tab.count(css(".blinker")) == 1
  choose_week(tab, 1)
  expect tab.count(css(".heights [aria-pressed=true]")) == 0 and tab.count(css(".blinker")) == 0
  expect position(tab, call_him) == (440, 250) and tab.is_visible("2 left")
}
