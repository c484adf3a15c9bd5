import test_tabs { css, open_tab, wait }
import ../helpers { load }
import ../story/helpers as weeks { idle_nights }

with test_tabs

test "the house rules open and close" {
  tab = open_tab("/")
  tab.click("House rules")
  expect tab.is_visible("Children run errands too.")
  tab.press("escape")
  expect not tab.is_visible("Children run errands too.")
}

test "the house rules are those of the week that's showing" {
  tab = open_tab("/")
  for twist in Twist.all {
    load(tab, [], twist: twist)
    tab.click("House rules")
    rules = tab.texts(css(".house-rules b"))
    expect rules[0]
      == "{if twist == :fresh_wax { "Two" } else { "Three" }} magnets creep each night,"
    expect rules.has("Mom is away from Tuesday to Friday,") == (twist == :mom_away)
    expect rules.has("Pip is on a stool all week,") == (twist == :step_stool)
    tab.click("Close")
  }
}

test "the house rules explain “Put it back”" {
  tab = open_tab("/")
  tab.click("House rules")
  expect tab.has_text(css(".house-rules"), "“Put it back” gives you a magnet again.")
}

test "nothing in the drawer has to be scrolled sideways, however narrow the window" {
  tab = open_tab("/")
  tab.resize(each(320, 390, 600), 800)
  load(tab, idle_nights(7))
  for keepsake in Keepsake.all {
    tab.click(css(".drawer button", text: keepsake.title))
    wait(1s)
    expect not tab.overflows_horizontally(css("dialog, dialog :is(div, section, ul, footer)"))

    // The header is left out above because Close is set into the dialog's padding.
    (frame, close) = (tab.bounding_box(css("dialog[open]")), tab.bounding_box("Close"))
    expect close.x + close.width <= frame.x + frame.width
    tab.click("Close")
  }
}
