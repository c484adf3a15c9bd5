import random
import ../rules/aiming
import ../rules/helpers as doors { expect_a_player_could_drag }
import ../rules/morning { forecast }
import ../rules/night { Night }
import ../rules/sheets { Paper }
import ./collection { clippings_about }
import ./helpers { idle_nights }
import ./party { Ending }
import ./tours { nights_ending_in, weeks_with_every_scene, winning_nights }
import ./twist { Weekday, household_on }

type Step = slide | adjust | drag_home | undo | sleep | go_back | reload

// Most steps move a magnet, so that there's something to take back.
const steps: List<Step> = [
  :slide, :slide, :slide, :slide, :adjust, :drag_home, :undo, :undo, :sleep, :sleep, :go_back,
  :reload,
]

// The model keeps a copy of each door that was shown, where the game only keeps the slides.
data Snapshot { magnet: Int, before: Night }
data Evening { shown: Night, history: List<Snapshot> = [] }

fn Evening.slide(edit self, slide: Slide) {
  if @history.last()?.magnet == slide.magnet { @undo() }
  if @shown.door.pin(slide.magnet)?.at == slide.to { return }
  @history.push(Snapshot { magnet: slide.magnet, before: @shown })
  expect @shown.slide(slide)
}

fn Evening.undo(edit self) {
  if @history.pop() is some(snapshot) { @shown = snapshot.before }
}

fn drawn_slide(edit dice: random.Rng, step: Step, evening: Evening) -> Slide? {
  pins = evening.shown.door.pins
  pin = if step == :slide { pins[dice.below(pins.size)] } else { try pins.last() }
  wanted = if step == :drag_home {
    try evening.history.last()?.before.door.pin(pin.magnet)?.at
  } else {
    reach = evening.shown.surface.reach
    pin.at.plus(dice.between(-reach, reach), dice.between(-reach, reach))
  }

  aiming.toward(evening.shown, pin.magnet, wanted)
}

test "Undo, going back and a reload each give back the very door that was there" (seed: u32) {
  set_time_limit(120s)
  twist = Twist.all[seed % 4]
  var dice = random.new(seed), progress = Progress { showing: twist }, week = Week.after(twist, [])
  var evening = Evening { shown: Night(week.door, twist.surface) }, past = List<(Week, Evening)>()
  for _ in 0..40 {
    step = steps[dice.below(steps.size)]
    match step {
      :slide | :adjust | :drag_home => {
        slide = drawn_slide(edit dice, step, evening) else continue
        progress.change_play(play => play.add(slide, week.door, twist.surface))
        evening.slide(slide)
      }
      :undo => {
        progress.change_play(play => play.undo(week.door, twist.surface))
        evening.undo()
      }
      :sleep => {
        if week.tomorrow() is none { continue }
        past.push((week, evening))
        progress.end_night()
        progress.change_play(play => play.is_morning = false)
        week = Week.after(twist, progress.play(twist).nights)
        expect week.days[past.size - 1].panels.map(panel => panel.visit.errand)
          == forecast(evening.shown.door, household_on(twist, Weekday.all[past.size - 1]))
        evening = Evening { shown: Night(week.door, twist.surface) }
      }
      :go_back => {
        if past.is_empty() { continue }
        number = dice.below(past.size)
        progress.change_play(play => play.return_to_night(number))
        (week, evening) = past[number]
        past.truncate(number)
        expect Week.after(twist, progress.play(twist).nights) == week
      }
      :reload => {
        saved = json.decode<Progress>(json.encode(progress))
        expect saved == progress
      }
    }

    expect Night.after(week.door, twist.surface, progress.play(twist).tonight) == evening.shown
  }
}

// Plays a week with nothing but drags that a player could make.
fn play_week(edit progress: Progress, nights: [List<Slide>]) {
  progress.start_over()
  for slides in nights {
    dusk = Week.after(:ordinary, progress.nights).door
    for slide in slides {
      expect_a_player_could_drag(Night.after(dusk, :dull, progress.tonight), slide)
      progress.change_play(play => play.add(slide, dusk, :dull))
    }

    progress.end_night()
    progress.change_play(play => play.is_morning = false)
  }
}

test "each of the 114 scenes can be reached in play" {
  var progress = Progress {}
  for nights in weeks_with_every_scene() { play_week(edit progress, nights) }
  ids = Paper.all.flat_map(clippings_about).map(clipping => clipping.id())
  expect ids.filter(id => not progress.scrapbook.has(id)) == []
  expect ids.size == 114 and progress.scrapbook.size == 114
}

test "each of the six endings can be reached in play" {
  expect Ending.all.size == 6
  for ending in Ending.all {
    var progress = Progress {}
    play_week(edit progress, nights_ending_in(ending))
    week = Week.after(:ordinary, progress.nights)
    expect week.tomorrow() is none and week.party.ending() == ending
  }
}

test "a save from when there was one week opens as week 1, just where it was" {
  saved = json.decode<Progress>(
    `{"nights":[[]],"tonight":[{"magnet":8,"to":{"x":120,"y":560}}],"is_morning":true,"scrapbook":["a"]}`
  )
  expect saved.showing == :ordinary and saved.scrapbook == ["a"]
  expect saved.play(:ordinary)
    == Play { nights: [[]], tonight: [doors.slide(8, 120, 560)], is_morning: true }
  expect Twist.all[1..].all(twist => saved.play(twist) == Play {})
}

test "the four weeks can be played a night at a time in turn, and share one scrapbook" {
  var progress = Progress {}
  for night in 0..7 {
    for twist in Twist.all {
      progress.choose(twist)
      progress.change_play(play => play.tonight = winning_nights(twist)[night])
      progress.end_night()
      progress.change_play(play => play.is_morning = false)
    }
  }

  found = Twist.all.flat_map(twist => ids_found_in(Week.after(twist, winning_nights(twist))))
  expect progress.scrapbook.sorted() == Set.of(found).keys().sorted()
  progress.start_over()
  expect progress.play(:fresh_wax) == Play {}
  expect Twist.all[..3].all(twist => progress.play(twist) == Play { nights: winning_nights(twist) })
}

type Press = choose(Twist) | finish(is_winning: Bool) | go_on | go_back(u8) | start_over

// The model keeps each week apart, and writes down the party whenever a dinner is shown.
data Diary { play: Play = Play {}, scores: List<Int> = [], endings: List<Ending> = [] }

test "each week's record is that of the dinners shown in it, whatever is done in the others" (
  presses: [Press; 12],
) {
  set_time_limit(120s)
  var progress = Progress {}, diaries = List.filled(4, Diary {})
  for press in presses {
    twist = progress.showing
    edit diary = diaries[Int(twist)]
    match press {
      :choose(other) => progress.choose(other)
      :finish(is_winning) => {
        nights = if is_winning { winning_nights(twist) } else { idle_nights(7) }
        diary.play = Play { nights, is_morning: true }
        progress.set_play(diary.play)
      }
      :go_on => {
        progress.change_play(play => play.is_morning = false)
        diary.play.is_morning = false
        if diary.play.nights.size == 7 {
          party = Week.after(twist, diary.play.nights).party
          diary.scores.push(party.score())
          if not diary.endings.has(party.ending()) { diary.endings.push(party.ending()) }
        }
      }
      :go_back(number) => {
        progress.change_play(play => play.return_to_night(number % 7))
        diary.play.return_to_night(number % 7)
      }
      :start_over => {
        progress.start_over()
        diary.play = Play {}
      }
    }

    progress = json.decode<Progress>(json.encode(progress))
    for i, kept in diaries {
      expect progress.play(Twist.all[i]) == kept.play
      expect progress.record(Twist.all[i])
        == Record { best: kept.scores.max(), endings: kept.endings }
    }
  }
}
