// The list that a week is chosen from.
import ../story/progress { Progress }
import ../story/twist { Twist }
import ../story/wording { how_far }

pub view OtherWeeks(progress: Progress, on.choose: Twist) {
  <ul class="weeks">
    for twist in Twist.all {
      <li>
        <button class="plain" aria-current={twist == progress.showing} on.click={on.choose(twist)}>
          <b>{twist.heading()}</b>
          <span class="how-far">{how_far(progress.play(twist))}</span>
          <span class="sentence">{twist.sentence}</span>
        </button>
      </li>
    }
  </ul>
}
