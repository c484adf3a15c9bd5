import test_tabs { css, open_tab }
import ./helpers { call_him, carry, dog, open_kitchen, position, wake_up }

with test_tabs

test "a reload keeps the night's slides, and the morning's comic" {
  tab = open_tab("/")
  tab.press_in("“Call him”", "down")
  tab.reload()
  expect position(tab, call_him) == (462, 124) and tab.is_visible("2 left")
  tab.click("Let morning come")
  tab.reload()
  expect tab.count(css("figure")) == 4 and tab.is_visible("Lights out")
}

test "last night can be redone, even while its morning is playing" {
  tab = open_tab("/")
  wake_up(tab)
  tab.click("Lights out")
  tab.press_in("the dog's photo", "down")
  tab.click("Let morning come")
  tab.click("Redo last night")
  expect tab.is_visible("Tuesday, 3 a.m.") and tab.texts(css(".score")) == ["1 of 7"]
  expect position(tab, dog) == (120, 506)
  tab.click("Undo")
  expect position(tab, dog) == (120, 486)
}

test "a save that was edited by hand can't break the rules" {
  tab = open_tab("/")
  tab.store(
    :local,
    "refrigerator-door",
    each("nonsense", `{"is_morning":true}`, `{"tonight":[{"magnet":4,"to":{"x":300,"y":500}}]}`),
  )
  tab.reload()
  expect position(tab, call_him) == (462, 104) and tab.is_visible("3 left")
}

test "a drag is dropped if another tab moves on to the next night" {
  tab = open_kitchen()
  carry(tab, dog, 120, 560)
  tab.store(:local, "refrigerator-door", `{"nights":[[]]}`)
  tab.pointer_up()
  expect tab.is_visible("Tuesday, 3 a.m.") and position(tab, dog) == (120, 486)
}

test "two tabs play the same game" {
  (first, second) = (open_tab("/"), open_tab("/"))
  first.press_in("“Call him”", "down")
  second.press_in("the dog's photo", "down")
  expect first.is_visible("1 left") and second.is_visible("1 left")
  first.click("Let morning come")
  second.click("Lights out")
  expect first.is_visible("Tuesday, 3 a.m.")
}

test "the game goes on when the browser won't save it" {
  tab = open_tab("/")
  tab.set_storage_full(true)
  wake_up(tab)
  tab.click("Lights out")
  expect tab.is_visible("Tuesday, 3 a.m.")
}
