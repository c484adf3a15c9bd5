import ../art/figures { FigureArt, picture_on }
import ../rules/sheets { Paper }
import ../story/collection { Clipping, clippings_about }
import ../story/wording { capitalized }

pub view Scrapbook(found: [Text]) {
  clippings = Paper.all.flat_map(clippings_about)

  <p class="tally">
    "You've caused {clippings.count(clipping => found.has(clipping.id()))} of {clippings.size} scenes. They're kept from one week to the next."
  </p>
  <div class="scrapbook">
    for paper in Paper.all {
      <section aria-label="Scenes about {paper.title}">
        <h3>
          <svg class="ink" viewBox="-6 -4 112 108" aria-hidden="true">
            <FigureArt figure={picture_on(paper)}/>
          </svg>
          {capitalized(paper.title)}
        </h3>
        for clipping in clippings_about(paper) key clipping.id() {
          <Entry clipping={clipping} is_found={found.has(clipping.id())}/>
        }
      </section>
    }
  </div>
}

view Entry(clipping: Clipping, is_found: Bool) {
  <p class.missing={not is_found}>
    <mark>
      {clipping.verb.words()}
      if clipping.only_for is some(age) {
        if age == :adult { " (grown-up)" } else { " (child)" }
      }
    </mark>
    if is_found {
      " {capitalized(clipping.scene.caption)} "<i>{clipping.scene.line}</i>
    }
  </p>
}
