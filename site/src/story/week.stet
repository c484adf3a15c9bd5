// The whole game is a function of the slides that were made each night.
import ../rules/door { Door }
import ../rules/morning { Visit, run_errands }
import ../rules/night { Night, Slide }
import ../rules/sheets { Paper }
import ./party { Goal, Party }
import ./scene { Scene }
import ./schedule { Weekday, add_arrivals, add_paper, first_door }
import ./script { scene_for }

// `earns` is the goal that this errand was the first to meet.
pub data Panel { visit: Visit, scene: Scene, earns: Goal? }

// `clutter` is the papers that went up that day.
pub data Day { weekday: Weekday, panels: List<Panel>, clutter: List<Paper> }

pub type Week { pub readonly days: List<Day>, pub readonly door: Door, pub readonly party: Party }

pub fn Week.after(nights: [List<Slide>]) -> Week {
  var week = Week { days: [], door: first_door(), party: Party() }
  for slides in nights { week.live_through(slides) }
  week
}

// This is none once Sunday has been.
pub fn Week.tomorrow(self) -> Weekday? { Weekday.all.get(@days.size) }

pub fn Week.panels(self) -> List<Panel> { @days.flat_map(day => day.panels) }

pub fn Week.mix_ups(self) -> Int {
  @panels().count(panel => panel.visit.errand.mix_up() is not none)
}

pub fn Week.live_through(edit self, slides: [Slide]) {
  weekday = @tomorrow() else return
  @door = Night.after(@door, slides).door
  var panels = List<Panel>()
  visits = run_errands(edit @door)
  kept = @door.pins.size
  for visit in visits { panels.push(@play_out(visit)) }
  add_arrivals(edit @door, weekday)
  clutter = @door.pins[kept..].filter_map(pin => pin.sheet.as_paper())
  @days.push(Day { weekday, panels, clutter })
}

fn Week.play_out(edit self, visit: Visit) -> Panel {
  errand = visit.errand
  scene = scene_for(errand.note.verb, errand.paper, errand.reader.age)
    else panic("the script lacks a scene")
  unmet = Goal.all.filter(goal => not @party.has(goal))
  if scene.deed is some(deed) { @party.add(deed) }
  if scene.leaves is some(paper) {
    add_paper(edit @door, paper, errand.reader, errand.note_pin.at.x)
  }

  Panel { visit, scene, earns: unmet.first_where(goal => @party.has(goal)) }
}
