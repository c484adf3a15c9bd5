// A magnet, and the one sheet that hangs from it.
import ./geometry { Area, Spot }
import ./sheets { Sheet }

pub const door_width = 680
pub const door_height = 780
pub const magnet_radius = 14

const writing_height = 40
const writing_margin = 7

// `at` is the middle of the magnet, which sits just inside the top edge of its sheet.
pub data Pin { key magnet: Int, sheet: Sheet, at: Spot }

pub fn Pin.moved_to(self, at: Spot) -> Pin { Pin { ..self, at } }

pub fn Pin.footprint(self) -> Area {
  Area {
    left: @at.x - magnet_radius,
    top: @at.y - magnet_radius,
    right: @at.x + magnet_radius,
    bottom: @at.y + magnet_radius,
  }
}

pub fn Pin.outline(self) -> Area {
  stock = @sheet.stock()
  top = @at.y - magnet_radius
  Area {
    left: @at.x - stock.width / 2,
    top,
    right: @at.x + stock.width / 2,
    bottom: top + stock.height,
  }
}

// The words are along the bottom of every sheet, below any picture.
pub fn Pin.writing_strip(self) -> Area {
  outline = @outline()
  Area {
    left: outline.left + writing_margin,
    top: outline.bottom - writing_margin - writing_height,
    right: outline.right - writing_margin,
    bottom: outline.bottom - writing_margin,
  }
}

// The part of that strip that the words fill. Covering the blank paper beside them hides nothing.
pub fn Pin.writing(self) -> Area {
  strip = @writing_strip()
  half = @sheet.writing_width() / 2
  Area { ..strip, left: max(strip.left, @at.x - half), right: min(strip.right, @at.x + half) }
}

pub fn Pin.center(self) -> Spot { @at.plus(0, @sheet.stock().height / 2 - magnet_radius) }

// Sheets are as near to each other as their centers are.
pub fn Pin.squared_distance(self, other: Pin) -> Int { @center().squared_distance(other.center()) }

pub fn Pin.is_within_door(self) -> Bool {
  // This comes first so that a wild number from a damaged save can't overflow.
  if not (0 <= @at.x <= door_width and 0 <= @at.y <= door_height) { return false }
  outline = @outline()
  outline.left >= 0
    and outline.top >= 0
    and outline.right <= door_width
    and outline.bottom <= door_height
}

// The claims about reading use the same boxes and distances as the code, so these check them.

pub proof fn words_are_on_their_sheet_below_its_magnet(pin: Pin) {
  require pin.is_within_door()

  spec (words, sheet) = (pin.writing(), pin.outline())
  claim sheet.left < words.left and words.right < sheet.right
  claim pin.footprint().bottom <= words.top < words.bottom < sheet.bottom
}

pub proof fn distance_is_straight_from_middle_to_middle(first: Pin, second: Pin) {
  require first.is_within_door() and second.is_within_door()

  spec (a, b) = (first.outline(), second.outline())
  spec across = (a.left + a.right) / 2 - (b.left + b.right) / 2
  spec down = (a.top + a.bottom) / 2 - (b.top + b.bottom) / 2
  claim first.squared_distance(second) == across * across + down * down
}
