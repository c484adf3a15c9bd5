// test/threads.mjs checks that no thread hides a letter. These check that it can still be followed.
import test_tabs { BoundingBox, BrowserTab, css }
import ../helpers { load, open_kitchen }
import ../rules/geometry { Area }
import ../rules/morning { forecast }
import ../rules/night { Night }
import ../rules/pin { door_width }
import ../rules/reading { is_covered }
import ../story/helpers as weeks { perfect_nights }
import ../story/tours { weeks_with_every_scene }
import ../story/week { Week }

fn in_door_units(box: BoundingBox, door: BoundingBox) -> Area {
  [left, top, right, bottom] = [
    box.x - door.x,
    box.y - door.y,
    box.x + box.width - door.x,
    box.y + box.height - door.y,
  ].map(pixels => (pixels * F64(door_width) / door.width).round().to_int() else panic("no size"))
    else panic("a box has four sides")
  Area { left, top, right, bottom }
}

fn expect_whole_faces(tab: BrowserTab, door: Door) {
  errands = forecast(door)
  expect tab.count(css(".thread")) == errands.size
  if errands.is_empty() { return }
  faces = tab.bounding_boxes(css(".thread .ink"))
  expect faces.size == errands.size
  for i, errand in errands {
    face = in_door_units(faces[i], tab.bounding_box(css(".door")))
    expect face.overlaps(errand.note_pin.outline())
    for position, pin in door.pins {
      expect is_covered(door, position) or not face.overlaps(pin.writing())
    }
  }
}

test "each thread has its face, which is at its note and clear of the words" with test_tabs {
  set_time_limit(120s)
  tab = open_kitchen()
  for nights in [perfect_nights()] + weeks_with_every_scene()[..4] {
    for count in 0..nights.size {
      load(tab, nights[..count], tonight: nights[count])
      expect_whole_faces(tab, Night.after(Week.after(nights[..count]).door, nights[count]).door)
    }
  }
}
