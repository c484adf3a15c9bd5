// The rule about covered writing compares one sheet's outline with the box around another's words.
// It only matches what the player sees if each is drawn inside its box, so Chromium measures them.
import test_tabs { BoundingBox, BrowserTab, css, open_tab, wait }
import ../art/lettering { pen_width }
import ../helpers { Ruler, load, open_kitchen }
import ../rules/door { Door }
import ../rules/geometry { Area }
import ../rules/pin { Pin }
import ../rules/sheets { Paper, Verb, letter_width_percent }
import ../story/helpers as weeks { idle_nights }
import ../story/tours { weeks_with_every_scene }
import ../story/week { Week }

with test_tabs

// The least room between any of these shapes and the edge of the area, in the door's units.
fn room_inside(area: Area, shapes: [BoundingBox], ruler: Ruler) -> F64 {
  var least = 1000.0
  for box in shapes.map(shape => ruler.in_units(shape)) {
    least = min(least, min(box.x - F64(area.left), F64(area.right) - box.x - box.width))
    least = min(least, min(box.y - F64(area.top), F64(area.bottom) - box.y - box.height))
  }

  least
}

// Chromium's boxes go through the middle of each line, so half of the pen has to fit as well.
fn expect_inside_its_boxes(tab: BrowserTab, pin: Pin, ruler: Ruler) {
  letters = tab.bounding_boxes(css("#magnet-{pin.magnet} .lettering path"))
  half_pen = pen_width / 2.0 * F64(pin.sheet.letter_height()) / 10.0
  expect room_inside(pin.writing(), letters, ruler) >= half_pen

  // A box that was too wide would call words covered when they aren't. Each letter has a cell of
  // the same width, so a narrow one such as “(” leaves some of it blank.
  words = tab.bounding_boxes(css("#magnet-{pin.magnet} .lettering"))
  widest = words.map(line => ruler.in_units(line).width).max() else 0.0
  blank_each_side = (F64(pin.writing().width()) - widest) / 2.0
  expect blank_each_side < F64(pin.sheet.letter_height() * letter_width_percent) / 100.0

  paper = tab.bounding_boxes(css("#magnet-{pin.magnet} .paper > :not(.shade)"))
  expect 0.5 <= room_inside(pin.outline(), paper, ruler) < 3.0
}

test "each sheet is drawn inside its outline, and its words inside their box" {
  set_time_limit(240s)
  tab = open_kitchen()

  // A sheet hangs at one of five tilts, by the number of its magnet.
  var measured = Set<(Text, Int)>()
  for nights in weeks_with_every_scene() {
    for count in 0..nights.size {
      pins = Week.after(:ordinary, nights[..count]).door.pins
        .filter(pin => not measured.has((pin.sheet.writing(), pin.magnet % 5)))
      if pins.is_empty() { continue }
      load(tab, nights[..count])
      ruler = Ruler(tab)
      for pin in pins {
        expect_inside_its_boxes(tab, pin, ruler)
        measured.add((pin.sheet.writing(), pin.magnet % 5))
      }
    }
  }

  for writing in Paper.all.map(paper => paper.writing) + Verb.all.map(verb => verb.writing) {
    expect any tilt in 0..5 { measured.has((writing, tilt)) }
  }
}

fn places(tab: BrowserTab) -> List<Text> {
  List.filled_by(tab.count(css(".pinned")), i => {
    tab.attribute(css(".door > g:nth-of-type({i + 1})"), "transform") else ""
  })
}

fn places_on(door: Door) -> List<Text> { door.pins.map(pin => "translate({pin.at.x} {pin.at.y})") }

test "by night and by day, sheets are drawn where the rules have them, from back to front" {
  nights = weeks_with_every_scene()[0]
  count = each(1, 3, 5)
  tab = open_tab("/")
  load(tab, nights[..count])
  expect places(tab) == places_on(Week.after(:ordinary, nights[..count]).door)
  tab.click("Let morning come")
  week = Week.after(:ordinary, nights[..count] + idle_nights(1))
  for panel in week.days[count].panels {
    expect places(tab) == places_on(panel.visit.door)
    wait(2250ms)
  }

  expect places(tab) == places_on(week.door)
}
