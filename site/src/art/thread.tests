// test/threads.mjs checks that no thread hides a letter. These check that it can still be followed.
import test_tabs { BoundingBox, BrowserTab, css, open_tab }
import ../helpers { Ruler, drag, load, open_kitchen, throw_out }
import ../rules/geometry { Area }
import ../rules/morning { forecast }
import ../rules/night { Night, Slide }
import ../rules/reading { is_covered }
import ../story/helpers as weeks { perfect_nights }
import ../story/tours { weeks_with_every_scene }
import ../story/week { Week }

fn nearest_area(box: BoundingBox) -> Area {
  (left, top) = (rounded(box.x), rounded(box.y))
  Area { left, top, right: left + rounded(box.width), bottom: top + rounded(box.height) }
}

fn expect_whole_faces(tab: BrowserTab, door: Door) {
  errands = forecast(door, :usual)
  expect tab.count(css(".thread")) == errands.size
  if errands.is_empty() { return }
  faces = tab.bounding_boxes(css(".thread .ink"))
  expect faces.size == errands.size
  ruler = Ruler(tab)
  for i, errand in errands {
    face = nearest_area(ruler.in_units(faces[i]))
    expect face.overlaps(errand.note_pin.outline())
    for position, pin in door.pins {
      expect is_covered(door, position) or not face.overlaps(pin.writing())
    }
  }
}

test "each thread has its face, which is at its note and clear of the words" with test_tabs {
  set_time_limit(120s)
  tab = open_kitchen()
  for nights in [perfect_nights()] + weeks_with_every_scene()[..4] {
    for count in 0..nights.size {
      load(tab, nights[..count], tonight: nights[count])
      expect_whole_faces(
        tab,
        Night.after(Week.after(:ordinary, nights[..count]).door, :dull, nights[count]).door,
      )
    }
  }
}

// A hundred points along the line that's drawn for an errand.
fn points_on_line(tab: BrowserTab, errand: Size) -> List<Spot> {
  yarn = tab.attribute(css(".thread:nth-child({errand + 1}) .yarn"), "d") else panic("no thread")
  curve = yarn.cut_last('M').1 else panic("no line")
  numbers = curve.replace("C", " ").split(' ').list().filter_map(number => number.to_float())
  List.filled_by(100, step => {
    var mixed = copy numbers
    while mixed.size > 2 {
      mixed = List.filled_by(mixed.size - 2, i => {
        mixed[i] + (mixed[i + 2] - mixed[i]) * F64(step) / 99.0
      })
    }

    Spot { x: rounded(mixed[0]), y: rounded(mixed[1]) }
  })
}

// Checks that each line joins its two sheets, and returns the most of any that's behind words.
fn percent_broken(tab: BrowserTab, nights: [List<Slide>], tonight: [Slide]) -> Int {
  load(tab, nights, tonight: tonight)
  door = Night.after(Week.after(:ordinary, nights).door, :dull, tonight).door
  var most = 0
  for i, errand in forecast(door, :usual) {
    points = points_on_line(tab, i)
    expect errand.note_pin.outline().widened(20).has(points[0])
    expect errand.paper_pin.outline().widened(20).has(points[99])
    most = max(most, points.count(spot => door.front_pin_at(spot)?.writing().has(spot) == true))
  }

  most
}

test "on the perfect week's Saturday, all four threads go around the words" with test_tabs {
  tab = open_kitchen()
  expect percent_broken(tab, perfect_nights()[..5], []) == 0
  expect tab.count(css(".thread")) == 4
  expect_whole_faces(tab, Week.after(:ordinary, perfect_nights()[..5]).door)
}

test "each line joins its note to its paper, and most of it shows" with test_tabs {
  set_time_limit(120s)
  tab = open_tab("/")
  for nights in weeks_with_every_scene()[..8] {
    for count in 0..nights.size {
      expect percent_broken(tab, nights[..count], nights[count]) < 33
    }
  }
}

test "a thread is tied to the paper's edge when the note hides its magnet" with test_tabs {
  tab = open_kitchen()
  drag(tab, throw_out, 92, 240)
  expect tab.count(css(`.yarn[d^="M92,240m"][d*="M28,343m"]`)) == 1
}

test "there's room for a face, even if words fill all of the door that they can" {
  wall = Area { left: 5, top: 35, right: 675, bottom: 775 }
  start = Spot { x: each(10, 340, 670), y: each(10, 401, 706) }
  expect room_for(face_shape, [start], [wall]).y <= 19
  expect room_for(face_shape, [start], []) == start
}
