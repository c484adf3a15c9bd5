import test_tabs { BrowserTab, css, open_tab, wait }
import ../helpers { load, pass_nights }
import ../story/helpers as weeks { idle_nights }
import ../story/tours { weeks_with_every_scene }

with test_tabs

fn two_days_in() -> BrowserTab {
  tab = open_tab("/")
  expect tab.is_disabled("This week's comics")
  pass_nights(tab, 2)
  tab
}

test "each day's comic can be read again, starting with the latest" {
  tab = two_days_in()
  tab.click("This week's comics")
  expect tab.texts(css("[role=tab]")) == ["Monday", "Tuesday"]
  expect tab.texts(css(".bubble"))[0] == "This call is also two hours."
  tab.click("Monday")
  expect tab.texts(css(".bubble"))[0] == "Two-hour minimum."
}

test "going back several nights asks first" {
  tab = two_days_in()
  tab.click("This week's comics")
  tab.click("Monday")
  tab.click("Go back to the night before")
  tab.click("Cancel")
  expect tab.count(css("[role=tab]")) == 2
  tab.click("Go back to the night before")
  tab.click("Go back")
  expect tab.is_visible("Monday, 3 a.m.") and tab.texts(css(".score")) == ["0 of 7"]
}

test "the comics can draw all 114 scenes" {
  set_time_limit(240s)
  tab = open_tab("/")
  var captions = Set<Text>()
  for nights in weeks_with_every_scene() {
    load(tab, nights)
    tab.click("This week's comics")
    for weekday in Weekday.all {
      tab.click(weekday.title)
      shown = tab.texts(css(".caption"))
      expect tab.count(css("figure .stage")) == shown.size

      // The first word is the reader's name.
      for caption in shown { captions.add(caption.cut(' ').1 else "") }
    }

    tab.click("Close")
  }

  expect captions.size == 114
}

fn is_in_sight(tab: BrowserTab, target: Str) -> Bool {
  (box, panel) = (tab.bounding_box(target), tab.bounding_box(css("dialog .comic")))
  box.x + box.width <= panel.x + panel.width + 1.0 and box.x >= panel.x - 1.0
}

test "on a phone, Sunday's comic shows which day it is" {
  tab = open_tab("/")
  tab.resize(390, 800)
  load(tab, idle_nights(7))
  tab.click("This week's comics")
  wait(1s)
  expect is_in_sight(tab, css("[role=tab][aria-selected=true]"))
}
