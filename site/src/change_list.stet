// What people have changed since the start, on the race's screen.
import ../../share/names { isolated }
import ../../share/team { TeamName }
import ../../src/changes { ListedLine }
import ./words

const shown_at_first = 5

pub view ChangeList(lines: [ListedLine]) {
  var shows_all = false
  live shown = if @shows_all { lines.size } else { min(lines.size, shown_at_first) }

  if lines.is_empty() { return }
  <div class="card stack changes">
    <h2>"Changes since the start"</h2>
    <ul class="list">
      for line in lines[..@shown] {
        <li><Sentence line={line}/><small class="muted">{words.day(line.date)}</small></li>
      }
    </ul>
    if lines.size > shown_at_first {
      <div>
        <button class="small" aria-expanded={@shows_all} on.click={@shows_all = not @shows_all}>
          if @shows_all {
            "Show only the latest"
          } else {
            "Show all {lines.size.with_commas()} changes"
          }
        </button>
      </div>
    }
  </div>
}

view Sentence(line: ListedLine) {
  subject = line.walker.map(name => isolated(name)) else "the last day"

  <p>
    "{isolated(line.author)} "
    match line.change {
      :team(from, to) => {
        "moved {subject} from " <TeamOrNone name={from}/> " to " <TeamOrNone name={to}/>
      }
      :last_day(from, to) => {
        "moved {subject} from "
        <strong>{words.day(from)}</strong>
        " to "
        <strong>{words.day(to)}</strong>
      }
      :counted_again(days) => {
        "ended {subject}'s excuse for " <strong>{words.days(days)}</strong>
      }
      :excused(days) => {
        "excused {subject} for " <strong>{words.days(days)}</strong>
      }
    }
  </p>
}

view TeamOrNone(name: TeamName?) {
  if name is some(team_name) { <strong>{isolated(team_name)}</strong> } else { "no team" }
}
