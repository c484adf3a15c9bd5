import icons { Icon }
import ../story/hints { hint }
import ../story/party { Goal, Party }
import ../story/twist { Twist }

pub view Goals(twist: Twist, party: Party) {
  <section class="pad" aria-label="The birthday">
    <header>
      <h2>"Grandpa turns 80 on Sunday"</h2>
      <b class="score">"{party.score()} of {Goal.all.size}"</b>
    </header>
    <div>
      for goal in Goal.all {
        <details name="goal" class.met={party.has(goal)}>
          <summary>
            <Icon name={if party.has(goal) { icons.square_check_big } else { icons.square }}/>
            <span class="goal">{goal.title}</span>
            <small>
              if party.has(goal) { "done" } else { "hint" }
            </small>
          </summary>
          <p>{hint(twist, goal)}</p>
        </details>
      }
    </div>
  </section>
}
