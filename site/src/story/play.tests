import random
import ../rules/helpers { door_with, note, slide }
import ../rules/pin { Pin }

// Each note is 112 wide and 84 high, and they're all within reach of their neighbors' places.
fn four_notes() -> Door {
  door_with([
    (note(:call), 100, 20), (note(:pay), 220, 20), (note(:buy), 340, 20), (note(:toss), 220, 130),
  ])
}

fn play_of(slides: [Slide]) -> Play {
  var play = Play {}
  for slide in slides {
    expect Night.after(four_notes(), :dull, play.tonight).allows(slide)
    play.add(slide, four_notes(), :dull)
  }

  play
}

// The sheets that have moved, from the back to the front.
fn crept(play: Play) -> List<Slide> {
  night = Night.after(four_notes(), :dull, play.tonight)
  moved = night.door.pins.filter(pin => night.moved.has(pin.magnet))
  moved.map(pin => Slide { magnet: pin.magnet, to: pin.at })
}

test "a sheet can't go back under another magnet, but can right beside one" {
  (y, is_in_the_way) = each((103, true), (104, false))
  var play = play_of([slide(0, 100, 220), slide(1, 100, y)])
  before = copy play
  play.put_back(0, four_notes(), :dull)
  expect play == if is_in_the_way { before } else { play_of([slide(1, 100, y)]) }
}

test "a sheet goes back beneath one that only hangs over its place" {
  var play = play_of([slide(3, 220, 300), slide(1, 220, 100)])
  play.put_back(3, four_notes(), :dull)
  expect crept(play) == [slide(1, 220, 100)]
}

test "Undo passes over a step that stood where a sheet has been put back" {
  var play = play_of([slide(0, 100, 220), slide(1, 100, 20), slide(2, 460, 20), slide(1, 100, 120)])
  play.put_back(0, four_notes(), :dull)
  expect crept(play) == [slide(2, 460, 20), slide(1, 100, 120)]
  play.undo(four_notes(), :dull)
  expect crept(play) == [slide(2, 460, 20)]
}

// Note 1 went by way of note 0's place, and note 2's magnet is on the bottom of note 1's.
fn tangle() -> Play {
  var play = play_of([slide(0, 100, 220), slide(1, 100, 20), slide(2, 220, 90), slide(1, 340, 20)])
  play.put_back(0, four_notes(), :dull)
  expect crept(play) == [slide(2, 220, 90), slide(1, 340, 20)]
  play
}

test "Undo takes back a second step that would be left standing on the sheet that it returns" {
  var play = tangle()
  play.undo(four_notes(), :dull)
  expect play == Play {}
}

test "dragging a sheet home doesn't cancel a step that another magnet depends on" {
  var play = tangle()
  play.add(slide(1, 220, 20), four_notes(), :dull)
  expect crept(play) == [slide(2, 220, 90), slide(1, 220, 20)]
}

test "a slide that a damaged save couldn't play doesn't take the magnet that's freed" {
  var play = Play {
    tonight: [slide(0, 100, 220), slide(1, 340, 130), slide(2, 460, 20), slide(3, 220, 300)],
  }

  play.put_back(0, four_notes(), :dull)
  expect crept(play) == [slide(1, 340, 130), slide(2, 460, 20)]
}

// The model has no rules for a slide. It draws the door from the steps, and then looks at it.
fn drawn(steps: [Slide]) -> List<Pin> {
  var pins = copy four_notes().pins
  for step in steps {
    pin = pins.remove(pins.find_where(pin => pin.magnet == step.magnet) else panic("not up"))
    pins.push(Pin { ..pin, at: step.to })
  }

  pins
}

fn is_sound(pins: [Pin]) -> Bool {
  for i, pin in pins {
    if pins[..i].any(back => pin.footprint().overlaps(back.outline())) { return false }
  }

  true
}

test "on a crowded door, putting back, dragging and Undo each move just what they should" (
  seed: u32,
) {
  set_time_limit(120s)
  (dusk, surface) = (four_notes(), Surface.all[seed % 2])
  var dice = random.new(seed), play = Play {}
  for _ in 0..400 {
    (steps, magnet) = (copy play.tonight, dice.below(4))
    (before, night) = (drawn(steps), Night.after(dusk, surface, steps))
    is_other = dusk.pins.map(pin => pin.magnet != magnet)
    match dice.below(20) {
      0 => {
        play.put_back(magnet, dusk, surface)
        wanted = drawn(steps.filter(step => step.magnet != magnet))
        is_possible = night.moved.has(magnet) and is_sound(wanted)
        expect night.can_put_back(magnet) == is_possible
        expect drawn(play.tonight) == if is_possible { wanted } else { before }
        expect play.tonight.any(step => step.magnet == magnet)
          == (night.moved.has(magnet) and not is_possible)
      }
      1 | 2 => {
        play.undo(dusk, surface)
        earlier = steps[..max(steps.size - 1, 0)]
        expect play.tonight.size <= earlier.size and play.tonight.all(step => earlier.has(step))
        if is_sound(drawn(earlier)) { expect play.tonight == earlier }
      }
      else => {
        move = slide(magnet, 100 + 120 * dice.below(3), [20, 90, 130, 240][dice.below(4)])
        if not night.allows(move) { continue }
        play.add(move, dusk, surface)
        after = drawn(play.tonight)
        expect after.any(pin => pin.magnet == magnet and pin.at == move.to)
        expect after.filter(pin => is_other[pin.magnet])
          == before.filter(pin => is_other[pin.magnet])
      }
    }

    // Whatever is saved is played in full.
    shown = Night.after(dusk, surface, play.tonight)
    expect shown.door.pins == drawn(play.tonight)
    expect shown.moved.sorted() == Set.of(play.tonight.map(step => step.magnet)).keys().sorted()
  }
}
