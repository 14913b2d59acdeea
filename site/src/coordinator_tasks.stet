// What's waiting for a coordinator, on their first screen.
import ../../src/roster { Roster }
import ./approvals { Approvals }
import ./words

pub view CoordinatorTasks() {
  live current = Server.roster.current()

  if @current is some(some(shown)) {
    if shown.season.phase is :final {
      <p><a class="button" href="/challenge">"Plan the next challenge"</a></p>
    } else {
      <Counts shown={shown}/>
    }
  }
}

view Counts(shown: Roster) {
  live approvals = Approvals(shown.walkers)
  live unplaced =
    shown.walkers.filter(walker => walker.team_name is none and not walker.is_disabled)
  live placed = shown.walkers.filter(walker => walker.team_name is not none)
  live expected = @placed.filter(walker => not walker.is_excused_today)

  <dl class="stats tasks">
    <div>
      <dt>"Waiting for approval"</dt>
      <dd>"{@approvals.count()}"</dd>
      <dd>
        <a href="/walkers">
          if @approvals.request_count > 0 {
            "Review usual days and requests"
          } else {
            "Review usual days"
          }
        </a>
      </dd>
    </div>
    <div>
      <dt>
        if shown.season.phase.has_ended() { "Without a team" } else { "Waiting for a team" }
      </dt>
      <dd>"{@unplaced.count(walker => walker.declaration.usual.review is :approved)}"</dd>
      if shown.season.phase.has_ended() {
        <dd>"The teams are fixed"</dd>
      } else {
        <dd><a href="/teams">"Arrange the teams"</a></dd>
      }
    </div>
    <div>
      if shown.season.phase is :running {
        <dt>"Entered today"</dt>
        <dd>
          "{@expected.count(walker => walker.last_entered == shown.season.today)} of {@expected.size}"
        </dd>
        <dd><a href="/walkers">"See who's behind"</a></dd>
      } else {
        <dt>"On a team"</dt>
        <dd>"{@placed.size}"</dd>
        <dd><a href="/people">"Invite colleagues"</a></dd>
      }
    </div>
  </dl>
  if @approvals.request_count > 0 {
    <p class="alert warning">{words.lapsing(shown.season.challenge)}</p>
  }
}
