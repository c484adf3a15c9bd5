import test_tabs { css, open_tab }
import ../helpers { wake_up }

with test_tabs

test "a scene is counted once, and is kept when its night is taken back" {
  tab = open_tab("/")
  for _ in 0..2 {
    wake_up(tab)
    tab.click("Redo last night")
  }

  tab.click("Scrapbook")
  expect tab.has_text(css(".tally"), "caused 4 of 114 scenes")
  expect tab.texts(css(`[aria-label="Scenes about the plumber's card"] p`)) == [
    "Call him (grown-up) Calls the plumber, who stops the leak in eleven seconds. Two-hour minimum.",
    "Call him (child)",
    "Throw this out",
    "Ask to dinner",
  ]
}
