// Every scene that there is to find. One week can only show a few of them.
import ../rules/family { Age }
import ../rules/sheets { Paper, Verb }
import ./scene { Scene }
import ./script { scene_for }
import ./week { Week }

// `only_for` is none if grown-ups and children get the same scene.
pub data Clipping { verb: Verb, paper: Paper, only_for: Age?, scene: Scene }

fn clipping_for(verb: Verb, paper: Paper, age: Age) -> Clipping? {
  is_shared = scene_for(verb, paper, :adult) == scene_for(verb, paper, :child)
  Clipping {
    verb,
    paper,
    only_for: if is_shared { none } else { age },
    scene: try scene_for(verb, paper, age),
  }
}

// This is what's saved, so that a joke can be reworded without anyone losing it.
pub fn Clipping.id(self) -> Text { "{@verb.name} {@paper.name} {@only_for?.name else "anyone"}" }

pub fn clippings_about(paper: Paper) -> List<Clipping> {
  var clippings = List<Clipping>()
  for verb in Verb.all {
    for age in Age.all {
      clipping = clipping_for(verb, paper, age) else continue
      if not clippings.has(clipping) { clippings.push(clipping) }
    }
  }

  clippings
}

pub fn ids_found_in(week: Week) -> List<Text> {
  week.panels().filter_map(panel => {
    errand = panel.visit.errand
    clipping_for(errand.note.verb, errand.paper, errand.reader.age)?.id()
  })
}
