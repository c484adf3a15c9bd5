import ../rules/sheets { makes_sense }

test "there's a scene for exactly the errands that make sense, and each fits its panel" {
  for verb in Verb.all {
    for paper in Paper.all {
      for age in Age.all {
        found = scene_for(verb, paper, age)
        expect (found is not none) == makes_sense(verb, paper)
        if found is some(scene) {
          expect scene.caption.char_count() <= 70 and scene.line.char_count() <= 40
        }
      }
    }
  }
}

test "only a grown-up's remembering counts, and only a grown-up's money" {
  for verb in Verb.all {
    for paper in Paper.all {
      scene = scene_for(verb, paper, :child) else continue
      expect scene.deed != :remembered and scene.deed != :power_paid
    }
  }
}
