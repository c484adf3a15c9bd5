import test_tabs { BrowserTab, css, open_tab }
import ../helpers { call_him, drag, magnet_of, open_kitchen, pass_nights, throw_out, wake_up }

with test_tabs

test "a goal is ticked once an errand has met it" {
  tab = open_tab("/")
  expect tab.texts(css(".score")) == ["0 of 7"] and tab.count(css(".met")) == 0
  wake_up(tab)
  tab.click("Lights out")
  expect tab.texts(css(".score")) == ["1 of 7"]
  expect tab.texts(css(".met .goal")) == ["The floor stays dry"]
}

test "a hint is hidden until it's asked for" {
  tab = open_tab("/")
  expect not tab.is_visible("A grown-up has to pay the electric bill.")
  tab.click(css(".goal", text: "The lights stay on"))
  expect tab.is_visible("A grown-up has to pay the electric bill.")
}

// Ends the night, and checks that the comic has this errand and that these goals are then met.
fn expect_morning(tab: BrowserTab, caption: Str, score: Str, goals: [Text]) {
  wake_up(tab)
  expect tab.texts(css(".caption")).has(caption)
  tab.click("Lights out")
  expect tab.texts(css(".score")) == [score] and tab.texts(css(".met .goal")) == goals
}

test "a child's cake isn't the one that Grandpa misses" {
  tab = open_kitchen()
  drag(tab, call_him, 370, 200)
  pass_nights(tab, 1)
  drag(tab, magnet_of(tab, "Nana's recipe"), 380, 420)
  drag(tab, magnet_of(tab, "“Make this”"), 250, 400)
  expect_morning(tab, "Josie bakes Nana's cake with whatever is on the low shelf.", "2 of 7", [
    "The lights stay on",
    "The floor stays dry",
  ])
}

test "binoculars that are made from tubes are a present" {
  tab = open_kitchen()
  pass_nights(tab, 3)
  drag(tab, magnet_of(tab, "the binoculars ad"), 150, 410)
  expect_morning(tab, "Josie makes binoculars out of two cardboard tubes.", "3 of 7", [
    "A present he'd use",
    "The lights stay on",
    "The floor stays dry",
  ])
}

test "paying the final notice keeps the lights on" {
  tab = open_kitchen()
  drag(tab, throw_out, 90, 180)
  expect_morning(tab, "Dad throws out the electric bill, and feels wonderful.", "1 of 7", [
    "The floor stays dry",
  ])
  drag(tab, magnet_of(tab, "the final notice"), 120, 200)
  expect_morning(tab, "Mom pays the final notice with four minutes to spare.", "2 of 7", [
    "The lights stay on",
    "The floor stays dry",
  ])
}
