import random
import ../rules/aiming
import ../rules/morning { forecast }

type Step = slide | adjust | put_back | undo | sleep | go_back | reload

// Most steps move a magnet, so that there's something to take back.
const steps: List<Step> = [
  :slide, :slide, :slide, :slide, :adjust, :put_back, :undo, :undo, :sleep, :sleep, :go_back,
  :reload,
]

// The model keeps a copy of each door that was shown, where the game only keeps the slides.
data Snapshot { magnet: Int, before: Night }
data Evening { shown: Night, history: List<Snapshot> = [] }

fn Evening.slide(edit self, slide: Slide) {
  if @history.last()?.magnet == slide.magnet { @undo() }
  if @shown.door.pin(slide.magnet)?.at == slide.to { return }
  @history.push(Snapshot { magnet: slide.magnet, before: @shown })
  expect @shown.slide(slide)
}

fn Evening.undo(edit self) {
  if @history.pop() is some(snapshot) { @shown = snapshot.before }
}

fn drawn_slide(edit dice: random.Rng, step: Step, evening: Evening) -> Slide? {
  pins = evening.shown.door.pins
  pin = if step == :slide { pins[dice.below(pins.size)] } else { try pins.last() }
  wanted = if step == :put_back {
    try evening.history.last()?.before.door.pin(pin.magnet)?.at
  } else {
    pin.at.plus(dice.below(401) - 200, dice.below(401) - 200)
  }

  aiming.toward(evening.shown, pin.magnet, wanted)
}

test "Undo, going back and a reload each give back the very door that was there" (seed: u32) {
  set_time_limit(120s)
  var dice = random.new(seed), progress = Progress {}, week = Week.after([])
  var evening = Evening { shown: Night(week.door) }, past = List<(Week, Evening)>()
  for _ in 0..40 {
    step = steps[dice.below(steps.size)]
    match step {
      :slide | :adjust | :put_back => {
        slide = drawn_slide(edit dice, step, evening) else continue
        progress.add(slide, week.door)
        evening.slide(slide)
      }
      :undo => {
        progress.undo()
        evening.undo()
      }
      :sleep => {
        if week.tomorrow() is none { continue }
        past.push((week, evening))
        progress.end_night()
        progress.is_morning = false
        week = Week.after(progress.nights)
        expect week.days[past.size - 1].panels.map(panel => panel.visit.errand)
          == forecast(evening.shown.door)
        evening = Evening { shown: Night(week.door) }
      }
      :go_back => {
        if past.is_empty() { continue }
        number = dice.below(past.size)
        progress.return_to_night(number)
        (week, evening) = past[number]
        past.truncate(number)
        expect Week.after(progress.nights) == week
      }
      :reload => {
        saved = json.decode<Progress>(json.encode(progress))
        expect saved == progress
      }
    }

    expect Night.after(week.door, progress.tonight) == evening.shown
  }
}
