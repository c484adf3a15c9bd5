// Says why the game that's showing isn't the one that was saved.
import ../save
import ../story/progress { Progress }
import ./navigation { look_at_the_door }

pub view UnreadSave() {
  // A tab that was already open keeps its game.
  instead = if save.progress == Progress {} { "a new one" } else { "the one that was open here" }

  <div class="unread-save light" role="alert">
    <p>"Your saved game couldn't be read, so this is {instead}."</p>
    <button class="small" on.click={dismiss()}>"Dismiss"</button>
  </div>
}

fn dismiss() {
  save.set_unread_save_aside()
  look_at_the_door()
}
