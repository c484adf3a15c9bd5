// Searches for weeks that show every scene and every ending, and prints their slides for
// site/src/story/tours.tests. Run it if a change to the story has made those weeks go differently:
//
//     stet build slow/find_weeks.stet && tmp/find_weeks
//
// Given the name of a twist, as in `tmp/find_weeks mom_away`, it searches for a way to win that.
import random
import /site/src/rules/family { Reader }
import /site/src/rules/geometry { Spot }
import /site/src/rules/night { Night, Slide }
import /site/src/rules/sheets { Paper }
import /site/src/story/collection { Clipping, clippings_about, ids_found_in }
import /site/src/story/party { Ending, Goal, Party }
import /site/src/story/twist { Twist, Weekday, household_on }
import /site/src/story/week { Week }

const games_kept = 16
const tries_a_night = 100
const most_searches = 60

data Game { nights: List<List<Slide>>, week: Week, score: Int }

// Up to three slides, each of a sheet that a pointer can take by its magnet or its middle.
fn drawn_night(edit dice: random.Rng, week: Week) -> List<Slide> {
  var night = Night(week.door, week.twist.surface), slides = List<Slide>()
  while slides.size < night.surface.magnets_a_night and dice.below(20) > 0 {
    pin = night.door.pins[dice.below(night.door.pins.size)]
    if [pin.at, pin.center()].all(spot => night.door.front_pin_at(spot) != pin) { continue }
    reach = night.surface.reach
    near = pin.at.plus(dice.between(-reach, reach), dice.between(-reach, reach))
    slide = Slide { magnet: pin.magnet, to: Spot { x: near.x / 10 * 10, y: near.y / 10 * 10 } }
    if slide.to == pin.at or night.moved.has(pin.magnet) { continue }
    if night.slide(slide) { slides.push(slide) }
  }

  slides
}

// Each night, this tries many slides on each of the best games so far.
fn search(edit dice: random.Rng, twist: Twist, score: fn(Week) -> Int) -> List<List<Slide>> {
  var games: List<Game> = [Game { nights: [], week: Week.after(twist, []), score: 0 }]
  for _ in Weekday.all {
    var next = List<Game>()
    for game in games {
      for _ in 0..tries_a_night {
        slides = drawn_night(edit dice, game.week)
        var week = copy game.week
        week.live_through(slides)
        next.push(Game { nights: game.nights + [slides], score: score(week), week })
      }
    }

    next.sort_by(game => -game.score)
    next.truncate(games_kept)
    games = next
  }

  games[0].nights
}

// A scene counts for most once it's been seen, and for something while its paper is up.
fn scene_score(week: Week, wanted: [Clipping]) -> Int {
  seen = ids_found_in(week)
  wanted.sum(clipping => if seen.has(clipping.id()) { 1000 } else { promise(week, clipping) })
}

fn promise(week: Week, clipping: Clipping) -> Int {
  door = week.door
  household = household_on(week.twist, week.tomorrow() else :sunday)
  paper = door.find(:paper(clipping.paper)) else return 0
  readers = Reader.all.filter(reader => (clipping.only_for else reader.age) == reader.age)
  climbs = readers.map(reader => (paper.center().y - household.band(reader).middle()).abs())
  notes = door.pins.filter(pin => pin.sheet is :note(note) and note.verb == clipping.verb)
  gaps = notes.map(note => (note.at.x - paper.at.x).abs() + (note.at.y - paper.at.y).abs())
  300 - (climbs.min() else 0) / 10 - (gaps.min() else 1500) / 10
}

table goals_of(ending: Ending) -> List<Goal> {
  :perfect    => Goal.all
  :party      => [:remembered, :invited]
  :accident   => [:invited, :cake]
  :dinner     => [:invited]
  :no_grandpa => [:remembered]
  :forgotten  => []
}

fn ending_score(week: Week, ending: Ending) -> Int {
  goals = goals_of(ending)
  deciding: List<Goal> = [:remembered, :invited, :cake]
  helps = Paper.all.flat_map(clippings_about).filter(clipping => {
    clipping.scene.deed == :remembered and goals.has(:remembered)
      or clipping.scene.deed == :guest(:grandpa) and goals.has(:invited)
      or clipping.scene.deed == :dish(:lemon_cake) and goals.has(:cake)
  })

  5000 * deciding.count(goal => week.party.has(goal) == goals.has(goal)) + scene_score(week, helps)
}

fn would_earn(clipping: Clipping, goal: Goal) -> Bool {
  var party = Party()
  if clipping.scene.deed is some(deed) { party.add(deed) }
  party.has(goal)
}

// For each goal, the scenes that earn it.
const ways_to_earn: List<List<Clipping>> = Goal.all.map(goal => {
  Paper.all.flat_map(clippings_about).filter(clipping => would_earn(clipping, goal))
})

// A goal counts for most once it's been met, and for something while a paper that would do is up.
fn winning_score(week: Week) -> Int {
  Goal.all.sum(goal => {
    if week.party.has(goal) { return 500 }
    ways_to_earn[Int(goal)].map(clipping => promise(week, clipping)).max() else 0
  })
}

fn find_a_win(twist: Twist) -> u8 {
  var dice = random.new(1)
  for _ in 0..most_searches {
    nights = search(edit dice, twist, winning_score)
    if Week.after(twist, nights).party.ending() != :perfect { continue }
    print_week(twist.name, trimmed(twist, nights, week => week.party.ending() == :perfect))
    return 0
  }

  Log.line("No way was found to win {twist.name}.")
  1
}

// Drops each slide that the week can do without.
fn trimmed(
  twist: Twist,
  take nights: List<List<Slide>>,
  is_enough: fn(Week) -> Bool,
) -> List<List<Slide>> {
  for day in reverse 0..nights.size {
    for i in reverse 0..nights[day].size {
      var fewer = copy nights
      _ = fewer[day].remove(i)
      if is_allowed(twist, fewer) and is_enough(Week.after(twist, fewer)) { nights = fewer }
    }
  }

  nights
}

fn is_allowed(twist: Twist, nights: [List<Slide>]) -> Bool {
  var week = Week.after(twist, [])
  for slides in nights {
    var night = Night(week.door, twist.surface)
    for slide in slides {
      pin = night.door.pin(slide.magnet) else return false
      if [pin.at, pin.center()].all(spot => night.door.front_pin_at(spot) != pin) { return false }
      if not night.slide(slide) { return false }
    }

    week.live_through(slides)
  }

  true
}

fn print_week(title: Str, nights: [List<Slide>]) {
  lines = nights.map(slides => {
    slides.map(slide => "slide({slide.magnet}, {slide.to.x}, {slide.to.y})").join(", ")
  })

  Console.print("// {title}\n[\n  [{lines.join("],\n  [")}],\n],")
}

fn main() -> u8 {
  if Env.args().first() is some(name) {
    return find_a_win(Twist.from_name(name) else panic("no twist has that name"))
  }

  var dice = random.new(1), wanted = Paper.all.flat_map(clippings_about)
  for _ in 0..most_searches {
    if wanted.is_empty() { break }
    nights = search(edit dice, :ordinary, week => scene_score(week, wanted))
    seen = ids_found_in(Week.after(:ordinary, nights))
    gained = wanted.map(clipping => clipping.id()).filter(id => seen.has(id))
    if gained.is_empty() { continue }
    print_week(
      gained.size.with_noun("more scene", "more scenes"),
      trimmed(:ordinary, nights, week => gained.all(id => ids_found_in(week).has(id))),
    )
    wanted.retain(clipping => not seen.has(clipping.id()))
  }

  for clipping in wanted { Log.line("No week was found for {clipping.id()}.") }
  for ending in [Ending.party, :accident, :dinner, :no_grandpa] {
    nights = search(edit dice, :ordinary, week => ending_score(week, ending))
    print_week(
      Week.after(:ordinary, nights).party.ending().name,
      trimmed(:ordinary, nights, week => week.party.ending() == ending),
    )
  }

  if wanted.is_empty() { 0 } else { 1 }
}
