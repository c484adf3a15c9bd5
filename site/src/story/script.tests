import ../rules/sheets { makes_sense }
import ./party { Party }
import ./scene { Figure }

test "there's a scene for exactly the errands that make sense, and each fits its panel" {
  for verb in Verb.all {
    for paper in Paper.all {
      for age in Age.all {
        found = scene_for(verb, paper, age)
        expect (found is not none) == makes_sense(verb, paper)
        if found is some(scene) {
          expect scene.caption.char_count() <= 70 and scene.line.char_count() <= 40
        }
      }
    }
  }
}

test "only a grown-up's remembering counts, and only a grown-up's money" {
  for verb in Verb.all {
    for paper in Paper.all {
      scene = scene_for(verb, paper, :child) else continue
      expect scene.deed != :remembered and scene.deed != :power_paid
    }
  }
}

test "whoever is asked to dinner is a guest, in the order that they were first asked" (
  invitations: List<(Paper, Age)>,
) {
  var party = Party(), asked = List<Figure>()
  for (paper, age) in invitations {
    scene = scene_for(:invite, paper, age) else continue
    if scene.deed is some(deed) { party.add(deed) }

    // Only a child knows where Mr. Dragon lives.
    if paper == :dragon and age == :adult { continue }
    guest = Figure.from_name(paper.name) else panic("a paper is named after whoever it's about")
    if not asked.has(guest) { asked.push(guest) }
  }

  expect party.guests() == asked
}
