// The list that a week is chosen from, with the records of each.
import ../story/party { Goal }
import ../story/progress { Progress }
import ../story/record { Record }
import ../story/twist { Twist }
import ../story/wording { how_far }

pub view OtherWeeks(progress: Progress, on.choose: Twist) {
  <ul class="weeks">
    for twist in Twist.all {
      <li>
        <button class="plain" aria-current={twist == progress.showing} on.click={on.choose(twist)}>
          <b>{twist.heading()}</b>
          <span class="how-far">{how_far(progress.play(twist))}</span>
          <span class="sentence">{twist.sentence}</span>
          <Achievements record={progress.record(twist)}/>
        </button>
      </li>
    }
  </ul>
}

view Achievements(record: Record) {
  <span class="record">
    if record.best is some(best) {
      <strong>"Best: {best} of {Goal.all.size}"</strong>
      for ending in record.endings { " " <mark>{ending.title}</mark> }
    } else {
      "No score or endings yet"
    }
  </span>
}
