// The week's comics so far, each with a way back to the night before it.
import widgets/dialog
import widgets/tabs
import ../game
import ../story/twist { Weekday }
import ../story/week { Day }
import ./comic { Comic }

pub view BackIssues(days: [Day], on.return_to: Weekday) {
  var chosen: Weekday? = none

  action ask_to_return(weekday: Weekday) {
    skip if running

    twist = game.twist
    detail = "Everything that has happened since will be undone."
    if await dialog.confirm(
      "Go back to {weekday.title}, 3 a.m.?",
      detail: detail,
      accept: "Go back",
    ) {
      // Another tab may have chosen a different week while the question was up.
      if game.twist == twist { await on.return_to(weekday) }
    }
  }

  latest = days.last() else return
  issue = days.first_where(day => day.weekday == @chosen) else latest

  <tabs.Tabs
    id="issues"
    class="days"
    aria-label="Days"
    items={days.map(day => day.weekday)}
    selected={issue.weekday}
    on.select={@chosen = value}
  >
    view label(weekday) { {weekday.title} }
  </tabs.Tabs>
  <tabs.Panel id="issues"><Comic panels={issue.panels} shown={issue.panels.size}/></tabs.Panel>
  <footer>
    <button on.click={ask_to_return(issue.weekday)}>"Go back to the night before"</button>
  </footer>
}
