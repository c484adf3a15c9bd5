import json
import test_tabs { BoundingBox, BrowserTab, css, open_tab }
import ./rules/night { Slide }
import ./rules/pin { door_height, door_width }
import ./story/play { Play }
import ./story/progress { Progress }
import ./story/twist { Twist }

pub fn open_kitchen() -> BrowserTab {
  tab = open_tab("/")
  tab.resize(1400, 1000)
  tab
}

// Turns the window's pixels into the door's units and back, for the door as it's drawn now.
pub type Ruler { door: BoundingBox }

pub fn Ruler.new(tab: BrowserTab) -> Ruler { Ruler { door: tab.bounding_box(css(".door")) } }

// Across, and down.
pub fn Ruler.units_per_pixel(self) -> (F64, F64) {
  (F64(door_width) / @door.width, F64(door_height) / @door.height)
}

pub fn Ruler.in_units(self, box: BoundingBox) -> BoundingBox {
  (across, down) = @units_per_pixel()
  BoundingBox {
    x: (box.x - @door.x) * across,
    y: (box.y - @door.y) * down,
    width: box.width * across,
    height: box.height * down,
  }
}

pub fn Ruler.in_pixels(self, x: F64, y: F64) -> (F64, F64) {
  (across, down) = @units_per_pixel()
  (@door.x + x / across, @door.y + y / down)
}

pub fn point(tab: BrowserTab, x: Int, y: Int) { tab.point_at(css(".door"), F64(x), F64(y)) }

pub fn position(tab: BrowserTab, magnet: Int) -> (Int, Int) {
  transform = tab.attribute(css("#magnet-{magnet}"), "transform") else panic("no such magnet")
  numbers = transform.replace("translate(", "").replace(")", "").split(' ').list()
  [x, y] = numbers.filter_map(number => number.to_int()) else panic("not a translation")
  (x, y)
}

// A sheet that the pointer is holding, this far across and down from its magnet.
pub type Hold { tab: BrowserTab, across: Int, down: Int }

pub fn Hold.move_to(self, x: Int, y: Int) { point(@tab, x + @across, y + @down) }

// Presses on a part of the sheet that shows, since another may hide its magnet.
fn take_hold(tab: BrowserTab, magnet: Int) -> Hold {
  (x, y) = position(tab, magnet)
  for (across, down) in [(0, 0), (-6, 0), (0, 40), (0, 80)] {
    hold = Hold { tab, across, down }
    hold.move_to(x, y)
    if tab.count(css("#magnet-{magnet}:hover")) == 0 { continue }
    tab.pointer_down()
    return hold
  }

  panic("too little of that sheet shows")
}

// Takes hold of a sheet and moves its magnet toward this spot, without letting go.
pub fn carry(tab: BrowserTab, magnet: Int, x: Int, y: Int) -> ignorable Hold {
  hold = take_hold(tab, magnet)
  hold.move_to(x, y)
  hold
}

pub fn drag(tab: BrowserTab, magnet: Int, x: Int, y: Int) {
  carry(tab, magnet, x, y)
  tab.pointer_up()
}

pub fn tap(tab: BrowserTab, magnet: Int) {
  _ = take_hold(tab, magnet)
  tab.pointer_up()
}

pub fn magnets_left(tab: BrowserTab) -> Text { tab.texts(css(".magnets-left")).join("") }

pub fn magnet_of(tab: BrowserTab, title: Str) -> Int {
  id = tab.attribute(title, "id") else panic("no such sheet")
  id.replace("magnet-", "").to_int() else panic("not a magnet")
}

// Some of the magnets on the first night's door.
pub const bill = 0
pub const say_yes = 2
pub const plumber = 3
pub const call_him = 4
pub const menu = 5
pub const throw_out = 6
pub const grandpa = 7
pub const dog = 8

pub fn wake_up(tab: BrowserTab) {
  tab.click("Let morning come")
  tab.click("Skip ahead")
}

// Ends this night, and lets the rest of these go by with nothing moved.
pub fn pass_nights(tab: BrowserTab, count: Size) {
  for _ in 0..count {
    wake_up(tab)
    is_sunday = tab.texts(css(".desk header b")) == ["Sunday"]
    tab.click(if is_sunday { "Dinner time" } else { "Lights out" })
  }
}

pub fn play_by_dragging(tab: BrowserTab, nights: [List<Slide>]) {
  for slides in nights {
    for slide in slides {
      drag(tab, slide.magnet, slide.to.x, slide.to.y)
      expect position(tab, slide.magnet) == (slide.to.x, slide.to.y)
    }

    pass_nights(tab, 1)
  }
}

// This is spelled apart from the page's own key, so that the tests notice if that changes.
const save_key = "refrigerator-door"

pub fn saved_text(tab: BrowserTab) -> Text? { tab.stored(:local, save_key) }

pub fn text_set_aside(tab: BrowserTab) -> Text? { tab.stored(:local, "{save_key}.unread") }

// Saves as another tab would. A tab that's asleep in the background doesn't hear of it.
pub fn save_text(tab: BrowserTab, text: Str?, is_heard: Bool = true) {
  tab.store(:local, save_key, text, is_heard: is_heard)
}

pub fn save_game(tab: BrowserTab, progress: Progress, is_heard: Bool = true) {
  save_text(tab, json.encode(progress), is_heard: is_heard)
}

// Goes to the night that follows these, as if another tab had played them.
pub fn load(
  tab: BrowserTab,
  nights: [List<Slide>],
  tonight: [Slide] = [],
  twist: Twist = :ordinary,
) {
  var progress = Progress { showing: twist }
  progress.set_play(Play { nights, tonight })
  save_game(tab, progress)
}

pub fn open_the_weeks(tab: BrowserTab) { tab.click(css(".drawer button", text: "Other weeks")) }

pub fn choose_week(tab: BrowserTab, number: Int) {
  open_the_weeks(tab)
  tab.click(css(".weeks li:nth-child({number}) button"))
}

// Each sheet's magnet, title and place, from the back to the front.
pub fn sheets(tab: BrowserTab) -> List<Text> {
  var found = List<Text>()
  for i in 1..=tab.count(css(".door > g")) {
    sheet = css(".door > g:nth-of-type({i})")
    id = tab.attribute(sheet, "id") else continue
    found.push("{id} {tab.name_of(sheet)} {tab.attribute(sheet, "transform") else ""}")
  }

  expect found.size == tab.count(css(".pinned"))
  found
}

pub fn expect_the_forecast_to_come_true(tab: BrowserTab) {
  plans = tab.texts(css(".forecast li:not(.unread)"))
  wake_up(tab)
  (captions, labels) = (tab.texts(css(".caption")), tab.texts(css("figcaption")))
  expect captions.size == plans.size
  for i, plan in plans {
    expect "{captions[i].cut(' ').0}: {labels[i].cut_text(" (it meant").0}" == plan
  }
}
