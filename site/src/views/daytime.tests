import test_tabs { css, open_tab, wait }
import ../helpers { call_him, choose_week, drag, magnet_of, open_kitchen, wake_up }

with test_tabs

test "the morning plays one errand at a time, on the door and in the comic" {
  tab = open_tab("/")
  tab.click("Let morning come")
  expect tab.texts(css(".bubble")) == ["Two-hour minimum."]
  expect tab.texts(css(".earned")) == ["★ The floor stays dry"]
  expect tab.count(css(".pinned")) == 12 and tab.count(css(".movable")) == 0
  wait(4500ms)
  expect tab.count(css("figure")) == 3 and tab.count(css(".pinned")) == 9
  expect tab.attribute(css(".thread"), "data-reader") == "mom"
  wait(5s)
  expect tab.texts(css(".clutter")) == [
    "New on the door: the plumber's bill, Gerald's photo, the dentist's card and the kale recipe.",
  ]
  tab.click("Lights out")
  expect tab.is_visible("Tuesday, 3 a.m.") and tab.count(css(".movable")) == 13
}

test "a note that has crept gets a different panel, which says what it meant" {
  tab = open_kitchen()
  expect tab.is_visible("Try dragging “Call him” down beside his photo,")
  drag(tab, call_him, 460, 350)
  wake_up(tab)
  expect tab.texts(css(".caption"))[1]
    == "Mom calls Grandpa, who dictates a recipe for no reason at all."
  expect tab.texts(css("figcaption"))[1]
    == "Call him → Grandpa's photo (it meant the plumber's card)"
  expect tab.count(css(".stage [data-figure=grandpa]")) == 1 and tab.count(css(".earned")) == 0
  tab.click("Lights out")
  expect tab.is_visible("Nana's recipe") and tab.is_visible("3 left") and tab.is_disabled("Undo")
}

test "one morning's playback doesn't run on into the next" {
  tab = open_tab("/")
  wake_up(tab)
  wait(2s)
  tab.click("Lights out")
  tab.click("Let morning come")
  wait(2s)
  expect tab.count(css("figure")) == 1
}

test "each panel draws whoever ran the errand, and points its bubble at the speaker" {
  tab = open_tab("/")
  wake_up(tab)
  for i, name in ["dad", "dad", "mom", "pip"] {
    expect tab.count(css("figure:nth-child({i + 1}) [data-who={name}]")) == 1
  }

  expect tab.texts(css(".reply")) == ["Two-hour minimum.", "And here it is from the other end."]
}

test "a morning with no errands has no panels, still brings clutter, and is over at once" {
  tab = open_kitchen()
  choose_week(tab, 2)
  drag(tab, magnet_of(tab, "“Say yes”"), 340, 200)
  drag(tab, magnet_of(tab, "“Don't forget!”"), 260, 590)
  drag(tab, magnet_of(tab, "Grandpa's photo"), 240, 490)
  expect tab.count(css(".thread")) == 0
  tab.click("Let morning come")
  expect tab.count(css(".comic > *")) == 0
  expect tab.is_visible(
    "Nobody finds anything to do. They stand around the kitchen, and have a nice time."
  )
  expect tab.is_visible("New on the door: the kale recipe and the dentist's card.")
  expect tab.is_visible("Lights out")
}
