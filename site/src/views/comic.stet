import ../art/staging { Stage }
import ../story/week { Panel }

// The panels past `shown` are left blank, for a morning that's still going on.
pub view Comic(panels: [Panel], shown: Int) {
  if panels.is_empty() {
    <p class="quiet-day">
      "Nobody finds anything to do. They stand around the kitchen, and have a nice time."
    </p>
  }
  <div class="comic">
    for i, panel in panels key i {
      if i < shown { <ComicPanel panel={panel}/> } else { <div class="blank"></div> }
    }
  </div>
}

view ComicPanel(panel: Panel) {
  errand = panel.visit.errand

  <figure>
    <div class="frame">
      <p class="caption">"{errand.reader.title} {panel.scene.caption}"</p>
      <div class="picture">
        <Stage errand={errand} scene={panel.scene}/>
        <p class="bubble" class.reply={panel.scene.is_reply}>{panel.scene.line}</p>
        if panel.earns is some(goal) { <p class="earned">"★ {goal.title}"</p> }
      </div>
    </div>
    <figcaption>
      <mark>{errand.note.verb.words()}</mark>
      " → {errand.paper.title}"
      if errand.mix_up() is some(meant_for) {
        <span class="meant">" (it meant {meant_for.title})"</span>
      }
    </figcaption>
  </figure>
}
