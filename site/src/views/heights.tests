import test_tabs { BoundingBox, BrowserTab, css, open_tab, wait }
import ../helpers { Ruler, load, wake_up }
import ../story/helpers as weeks { idle_nights }
import ../story/twist { Weekday }

with test_tabs

const moms_color = "#ea6a62"

fn expect_mom(tab: BrowserTab, is_away: Bool) {
  expect tab.texts(css(".heights .away")) == if is_away { ["away"] } else { List<Text>() }
  expect tab.count(css(".heights button:disabled")) == if is_away { 1 } else { 0 }
  expect tab.is_disabled(if is_away { "Mom is away" } else { "See what Mom sees" }) == is_away
  expect tab.count(css(".band")) == if is_away { 3 } else { 4 }
}

test "Mom is marked away from Tuesday, 3 a.m. through Friday's comic, and is at Sunday dinner" {
  tab = open_tab("/")
  load(tab, [], twist: :mom_away)
  for weekday in Weekday.all {
    is_away = weekday is :tuesday | :wednesday | :thursday | :friday
    expect tab.is_visible("{weekday.title}, 3 a.m.")
    expect_mom(tab, is_away)
    expect tab.count(css(".sight-line[stroke='{moms_color}']")) == if is_away { 0 } else { 2 }
    wake_up(tab)
    expect_mom(tab, is_away)
    tab.click(if weekday == :sunday { "Dinner time" } else { "Lights out" })
  }

  expect tab.count(css(".dinner [data-who=mom]")) == 1
}

test "on his stool, Pip's view is from 90 to 340, by night and during his errand" {
  raised = "M-99 90h999v-999h-999ZM-99 340h999v999h-999Z"
  tab = open_tab("/")
  expect tab.count(css(".stool")) == 0
  load(tab, [], twist: :step_stool)
  expect tab.count(css("[aria-label='See what Pip sees'] .stool")) == 1
  expect tab.count(css(".sight-line[d^='M-10 90H'], .sight-line[d^='M-10 340H']")) == 2
  expect tab.count(css(".sight-line[d^='M-10 530H']")) == 0
  tab.click("See what Pip sees")
  expect tab.attribute(css(".blinker"), "d") == raised
  tab.click("See what Pip sees")
  tab.click("Let morning come")
  wait(4500ms)
  expect tab.attribute(css(".thread"), "data-reader") == "pip"
  expect tab.attribute(css(".blinker"), "d") == raised
}

// The top and bottom of each band that's drawn, to the nearest of the door's units.
fn band_heights(tab: BrowserTab) -> List<(F64, F64)> {
  ruler = Ruler(tab)
  bands = tab.bounding_boxes(css(".band")).map(band => ruler.in_units(band))
  bands.map(band => (band.y.round(), (band.y + band.height).round()))
}

test "the height chart's bands line up with what each person sees of the door" {
  expect band_heights(open_tab("/"))
    == [(0.0, 260.0), (170.0, 440.0), (350.0, 620.0), (530.0, 780.0)]
}

fn are_apart(a: BoundingBox, b: BoundingBox) -> Bool {
  a.x + a.width <= b.x or b.x + b.width <= a.x or a.y + a.height <= b.y or b.y + b.height <= a.y
}

fn expect_a_clear_chart(tab: BrowserTab) {
  (ruler, faces) = (Ruler(tab), tab.bounding_boxes(css(".heights button")))
  heights = band_heights(tab)
  expect heights == [(0.0, 260.0), (90.0, 340.0), (170.0, 440.0), (350.0, 620.0)]
  for i, (top, bottom) in heights {
    face = ruler.in_units(faces[i])
    expect top < face.y + face.height / 2.0 < bottom
  }

  boxes = faces + tab.bounding_boxes(css(".band"))
  for i, box in boxes { expect boxes[..i].all(other => are_apart(box, other)) }
  expect not tab.overflows_horizontally(css("html"))
}

test "with the stool, no face or band touches another, in any size of window" {
  set_time_limit(120s)
  tab = open_tab("/")
  load(tab, idle_nights(1), twist: :step_stool)
  for _ in ["night", "morning"] {
    for (width, height) in [(320, 600), (390, 800), (601, 800), (861, 600), (1400, 900)] {
      tab.resize(width, height)
      expect_a_clear_chart(tab)
    }

    if tab.is_visible("Let morning come") { wake_up(tab) }
  }
}
