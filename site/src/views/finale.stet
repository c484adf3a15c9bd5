import ../art/dinner { Dinner }
import ../game
import ../story/scene { Figure }
import ../story/week { Week }
import ../story/wording { capitalized, listed }
import ./drawer { show_other_weeks }
import ./navigation { heading_after_dark, look_at_the_door, unless_second_click }

pub view Finale(week: Week) {
  party = week.party

  <section class="pad finale" aria-label="Sunday evening">
    <header>
      <h2 id={heading_after_dark} tabindex="-1">{party.ending().title}</h2>
      <b>"Sunday, 6 p.m."</b>
    </header>
    <div class="picture"><Dinner party={party}/></div>
    <p class="story">{party.ending().story}</p>
  </section>
}

pub view Reckoning(week: Week) {
  <section class="pad" aria-label="How it came out">
    <dl>
      <dt>"Guests"</dt><dd>{names(week.party.guests(), "Nobody")}</dd>
      <dt>"Dinner"</dt><dd>{names(week.party.dishes(), "Nothing")}</dd>
      <dt>"Presents"</dt><dd>{names(week.party.gifts(), "None")}</dd>
      <dt>"Mix-ups"</dt>
      <dd>"{week.mix_ups()} in {week.panels().size.with_noun("errand", "errands")}"</dd>
    </dl>
    <footer>
      <button class="primary" on.click={unless_second_click(event, start_over)}>
        "Haunt the week again"
      </button>
      <button on.click={unless_second_click(event, show_other_weeks)}>"Other weeks"</button>
    </footer>
  </section>
}

fn start_over() {
  game.start_over()
  look_at_the_door()
}

fn names(figures: [Figure], if_empty: Str) -> Text {
  if figures.is_empty() { return if_empty }
  capitalized(listed(figures.map(figure => figure.title)))
}
