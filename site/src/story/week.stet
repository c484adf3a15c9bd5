// The whole game is a function of the slides that were made each night.
import ../rules/door { Door, only_adds }
import ../rules/family { Household }
import ../rules/morning { Visit, forecast, is_whole_morning, removes, run_errands }
import ../rules/night { Night, Slide }
import ../rules/pin { Pin }
import ../rules/reading { Errand }
import ../rules/sheets { Paper }
import ./earning { earns }
import ./party { Goal, Party }
import ./scene { Scene }
import ./schedule { add_arrivals, add_paper, first_door }
import ./script { scene_for }
import ./twist { Twist, Weekday, household_on }

// `earns` is the goal that this errand was the first to meet.
pub data Panel { visit: Visit, scene: Scene, earns: Goal? }

// `clutter` is the papers that went up that day. The day follows `night`, its errands leave the
// door as it is at `noon`, and the clutter leaves it as it is in the `evening`.
pub type Day {
  pub readonly weekday: Weekday,
  pub readonly panels: List<Panel>,
  pub readonly clutter: List<Paper>,
  household: Household,
  night: Night,
  noon: Door,
  evening: Door,
}
  claim is_whole_morning(@night.door, @household, @panels.map(panel => panel.visit), @noon)
  claim only_adds(@noon, @evening) and @noon.next_magnet == @night.dusk.next_magnet
  // Each sheet that was up at dusk is still under the same magnet, unless an errand removed it.
  claim every pin in @night.dusk.pins { hangs(@evening, pin) != is_removed(@panels, pin) }
  claim every pin in @evening.pins {
    hangs(@night.dusk, pin) or pin.magnet >= @night.dusk.next_magnet
  }

// Each night begins with the door that the day before left, and the last day left `door`.
pub type Week {
  pub readonly twist: Twist,
  pub readonly days: List<Day>,
  pub readonly door: Door,
  pub readonly party: Party,
}
  claim every i in 1..@days.size { @days[i].night.dusk == @days[i - 1].evening }
  claim if @days.last() is some(day) { @door == day.evening }
  // Each night and each morning has the rules that the twist gives it.
  claim @days.size <= Weekday.all.size and every i, day in @days {
    Int(day.weekday) == i
      and day.household == household_on(@twist, day.weekday)
      and day.night.surface == @twist.surface
  }
  // A goal is met exactly when one of the week's errands has earned it.
  claim every goal: Goal {
    @party.has(goal) == any day in @days {
      any panel in day.panels { earns(panel.visit.errand, goal) }
    }
  }
  // The plumber is at Sunday dinner exactly when someone has asked him to it.
  claim @party.guests().has(:plumber) == any day in @days {
    any panel in day.panels { asks_the_plumber(panel.visit.errand) }
  }

pub fn Week.after(twist: Twist, nights: [List<Slide>]) -> Week {
  claim result.twist == twist and result.days.size == min(nights.size, Weekday.all.size)
  claim every i, day in result.days {
    day.night == Night.after(day.night.dusk, twist.surface, nights[i])
  }

  claim (result.days.first()?.night.dusk else result.door) == first_door(twist)

  var week = Week { twist, days: [], door: first_door(twist), party: Party() }
  for at, slides in nights {
    invariant week.twist == twist and week.days.size == min(at, Weekday.all.size)

    week.live_through(slides)
  }

  week
}

// This is none once Sunday has been.
pub fn Week.tomorrow(self) -> Weekday? { Weekday.all.get(@days.size) }

pub fn Week.panels(self) -> List<Panel> { @days.flat_map(day => day.panels) }

pub fn Week.mix_ups(self) -> Int {
  @panels().count(panel => panel.visit.errand.mix_up() is not none)
}

pub fn Week.live_through(edit self, slides: [Slide]) {
  claim @twist == old @twist
  claim if (old self).tomorrow() is none {
    identical(self, old self)
  } else {
    @days.last() is some(day)
      and @days == old @days + [day]
      and day.night == Night.after(old @door, @twist.surface, slides)
  }

  claim if (old self).tomorrow() is some(weekday) and @days.last() is some(day) {
    day.panels.map(panel => panel.visit.errand) == forecast(
      Night.after(old @door, @twist.surface, slides).door,
      household_on(@twist, weekday),
    )
  }

  weekday = @tomorrow() else return
  night = Night.after(@door, @twist.surface, slides)
  @door = copy night.door
  var panels = List<Panel>()
  household = household_on(@twist, weekday)
  visits = run_errands(edit @door, household)
  noon = copy @door
  kept = @door.pins.size
  for at, visit in visits {
    invariant only_adds(noon, @door)
    invariant panels.map(panel => panel.visit) == visits[..at]
    invariant every goal: Goal {
      @party.has(goal)
        == ((old @party).has(goal) or any panel in panels { earns(panel.visit.errand, goal) })
    }

    invariant @party.guests().has(:plumber)
      == ((old @party).guests().has(:plumber)
        or any panel in panels { asks_the_plumber(panel.visit.errand) })

    panels.push(play_out(visit, edit @party, edit @door))
  }

  add_arrivals(edit @door, @twist, weekday)
  clutter = @door.pins[kept..].filter_map(pin => pin.sheet.as_paper())
  @days.push(Day { weekday, panels, clutter, household, night, noon, evening: @door })
}

fn play_out(visit: Visit, edit party: Party, edit door: Door) -> Panel {
  claim result.visit == visit and only_adds(old door, door)
  claim counts_toward(visit.errand, old party, party)
  claim every goal: Goal {
    (result.earns == goal) == (earns(visit.errand, goal) and not (old party).has(goal))
  }

  errand = visit.errand
  unmet = Goal.all.filter(goal => not party.has(goal))
  scene = act_out(errand, edit party)
  if scene.leaves is some(paper) {
    add_paper(edit door, visit.household, paper, errand.reader, errand.note_pin.at.x)
  }

  Panel { visit, scene, earns: unmet.first_where(goal => party.has(goal)) }
}

fn act_out(errand: Errand, edit party: Party) -> Scene {
  claim counts_toward(errand, old party, party)

  scene = scene_for(errand.note.verb, errand.paper, errand.reader.age)
    else panic("the script lacks a scene")
  if scene.deed is some(deed) { party.add(deed) }
  scene
}

// Take any sheet, paper or note, that was up on some night of the week. It's under the same magnet
// now exactly if no errand has removed it since.
pub proof fn a_sheet_stays_until_it_is_removed(week: Week, since: Size, pin: Pin) {
  require since < week.days.size and week.days[since].night.dusk.pins.has(pin)
  claim hangs(week.door, pin)
    == every i in since..week.days.size { not is_removed(week.days[i].panels, pin) }

  stays_through(week, since, week.days.size - 1, pin)
}

proof fn stays_through(week: Week, since: Size, last: Size, pin: Pin) {
  require since <= last < week.days.size and week.days[since].night.dusk.pins.has(pin)
  claim pin.magnet < week.days[last].evening.next_magnet
  claim hangs(week.days[last].evening, pin)
    == every i in since..last + 1 { not is_removed(week.days[i].panels, pin) }

  if last == since { return }
  stays_through(week, since, last - 1, pin)
}

// These are the twists of Mom and Pip, as they show in a week's errands.
pub proof fn nobody_reads_against_the_twist(week: Week, day: Size, panel: Size) {
  require day < week.days.size and panel < week.days[day].panels.size

  spec errand = week.days[day].panels[panel].visit.errand
  claim if week.twist == :mom_away and 1 <= day <= 4 { errand.reader != :mom }
  claim if week.twist == :step_stool and errand.reader == :pip {
    every pin in [errand.note_pin, errand.paper_pin] {
      pin.writing().top >= 90 and pin.writing().bottom <= 340
    }
  }
}

// The same sheet is under the same magnet, wherever that has crept to.
spec fn hangs(door: Door, pin: Pin) -> Bool {
  any other in door.pins { other.magnet == pin.magnet and other.sheet == pin.sheet }
}

spec fn is_removed(panels: [Panel], pin: Pin) -> Bool {
  any panel in panels { removes(panel.visit.errand, pin) }
}

spec fn asks_the_plumber(errand: Errand) -> Bool {
  errand.note.verb == :invite and errand.paper == :plumber
}

// The errand adds just what it earns to the goals, and adds the plumber only if it asks him.
spec fn counts_toward(errand: Errand, before: Party, after: Party) -> Bool {
  after.guests().has(:plumber) == (before.guests().has(:plumber) or asks_the_plumber(errand))
    and every goal: Goal { after.has(goal) == (before.has(goal) or earns(errand, goal)) }
}
