// The kitchen drawer, where the things that aren't needed every night are kept.
import icons { Icon }
import widgets/dialog
import ../game
import ../save
import ../story/twist { Twist, Weekday }
import ../story/wording { capitalized, magnets_in_words }
import ./back_issues { BackIssues }
import ./navigation { look_at_the_door, redo_night_before }
import ./other_weeks { OtherWeeks }
import ./scrapbook { Scrapbook }

table Keepsake | title: Str {
  comics       | "This week's comics"
  scrapbook    | "Scrapbook"
  rules        | "House rules"
  weeks        | "Other weeks"
}

var open: Keepsake? = none

pub fn show_other_weeks() { @open = :weeks }

pub view Drawer() {
  fn return_to(weekday: Weekday) {
    @open = none
    redo_night_before(weekday)
  }

  fn choose(twist: Twist) {
    @open = none
    game.choose(twist)
    look_at_the_door()
  }

  <div class="drawer">
    for keepsake in Keepsake.all {
      <button
        class="small"
        disabled={keepsake == :comics and game.this_week.days.is_empty()}
        on.click={@open = keepsake}
      >
        {keepsake.title}
      </button>
    }
  </div>
  if @open is some(keepsake) {
    <dialog.Dialog class="keepsake" aria-label={keepsake.title} on.close={@open = none}>
      <header>
        <h2>{keepsake.title}</h2>
        <button class="ghost icon" aria-label="Close" on.click={@open = none}>
          <Icon name={icons.x}/>
        </button>
      </header>
      match keepsake {
        :comics => <BackIssues days={game.this_week.days} on.return_to={return_to(value)}/>
        :scrapbook => <Scrapbook found={game.scrapbook}/>
        :rules => <HouseRules twist={game.twist}/>
        :weeks => <OtherWeeks progress={save.progress} on.choose={choose(value)}/>
      }
    </dialog.Dialog>
  }
  <dialog.ConfirmDialog/>
}

view HouseRules(twist: Twist) {
  <ul class="house-rules">
    <li>
      <b>"{capitalized(magnets_in_words(twist.surface))} creep each night,"</b>
      " each as far as its dotted circle. Drag one, or Tab to it and use the arrow keys, with Shift for small steps. Tap a sheet to learn who can read it."
    </li>
    <li>
      <b>"“Put it back” gives you a magnet again."</b>
      " Tap a sheet that has crept tonight and press the button, or use Backspace or Delete. The sheet returns to where the night found it, unless another magnet is standing there."
    </li>
    <li>
      <b>"A magnet never lets go of its paper,"</b>
      " and only grips bare door. Its paper can still hang over others, and the last one moved lies on top."
    </li>
    <li>
      <b>"People read at their own height."</b>
      " The words have to be wholly inside their colored band, and not covered at all. Press a face to see what that person sees."
    </li>
    if twist == :mom_away {
      <li>
        <b>"Mom is away from Tuesday to Friday,"</b>
        " and her face can't be pressed then. On those mornings, nobody can read words that fall between Dad's band and Josie's."
      </li>
    } else if twist == :step_stool {
      <li>
        <b>"Pip is on a stool all week,"</b>
        " which makes him taller than Mom but no older. He comes after Dad, and nobody can read words that hang below Josie's band."
      </li>
    }
    <li>
      <b>"A note means the nearest paper"</b>
      " that its reader can see and that makes sense, measured from middle to middle. You can't pay a dog."
    </li>
    <li>
      <b>"The tallest person goes first,"</b>
      " and starts with the highest note. A note that's been acted on comes down, and so does its paper, unless it was only called, invited or remembered."
    </li>
    <li><b>"Children run errands too."</b>" They do their best."</li>
  </ul>
}
