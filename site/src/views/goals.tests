import test_tabs { css, open_tab }
import ../helpers { wake_up }

with test_tabs

test "a goal is ticked once an errand has met it" {
  tab = open_tab("/")
  expect tab.texts(css(".score")) == ["0 of 7"] and tab.count(css(".met")) == 0
  wake_up(tab)
  tab.click("Lights out")
  expect tab.texts(css(".score")) == ["1 of 7"]
  expect tab.texts(css(".met .goal")) == ["The floor stays dry"]
}

test "a hint is hidden until it's asked for" {
  tab = open_tab("/")
  expect not tab.is_visible("A grown-up has to pay the electric bill.")
  tab.click(css(".goal", text: "The lights stay on"))
  expect tab.is_visible("A grown-up has to pay the electric bill.")
}
