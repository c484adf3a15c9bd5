import test_tabs { BrowserTab, css, open_tab }
import ../helpers { choose_week, load, save_game, wake_up }
import ../story/helpers as weeks { idle_nights }
import ../story/progress { Progress }

with test_tabs

fn focused_heading(tab: BrowserTab) -> Text { tab.texts(css("h2:focus")).join("") }

test "the focus goes to the heading of each new screen, by night, by day and at dinner" {
  tab = open_tab("/")
  load(tab, idle_nights(5))
  wake_up(tab)
  for (button, heading) in [
    ("Redo last night", "Saturday, 3 a.m."),
    ("Let morning come", "The Daily Door"),
    ("Skip ahead", ""),
    ("Lights out", "Sunday, 3 a.m."),
    ("Let morning come", "The Daily Door"),
    ("Skip ahead", ""),
    ("Dinner time", "Nobody remembered"),
  ] {
    tab.click(button)
    expect focused_heading(tab) == heading
  }
}

test "choosing a week that was left at its comic gives that comic's heading the focus" {
  tab = open_tab("/")
  wake_up(tab)
  choose_week(tab, 2)
  choose_week(tab, 1)
  expect focused_heading(tab) == "The Daily Door"
}

test "the focus stays on “Let morning come” if it only brings a sleeping tab to a later night" {
  tab = open_tab("/")
  save_game(tab, Progress { nights: idle_nights(2) }, is_heard: false)
  tab.click("Let morning come")
  expect tab.is_visible("Wednesday, 3 a.m.") and tab.is_focused("Let morning come")
}

test "a double click on Skip ahead doesn't also skip the comic" {
  tab = open_tab("/")
  tab.click("Let morning come")
  tab.double_click("Skip ahead")
  expect tab.count(css("figure")) == 4
}
