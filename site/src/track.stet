// The standings as a running track, with a lane for each team.
import ../../share/names { isolated }
import ../../src/race { Standing }
import ./mascots { Emblem }

pub view Track(standings: [Standing], is_compact: Bool = false) {
  live lead = standings.first()?.tally.per_member() else 0.0

  <ol class="track" class.compact={is_compact} aria-label="Standings">
    for standing in standings {
      score = standing.tally.per_member()
      // The leader's lane is full, and the others are drawn to the same scale.
      percent = if @lead > 0.0 { score / @lead * 100.0 } else { 0.0 }
      <li class="mascot-{standing.team.mascot.name}">
        <span class="rank" class.leading={standing.rank == 1 and score > 0.0}>
          "{standing.rank}"
        </span>
        <div class="who">
          <strong>{isolated(standing.team.name)}</strong>
          <small>
            {standing.tally.members.with_noun("member", "members")}
            if standing.is_mine { <b>" · Your team"</b> }
          </small>
        </div>
        <div class="lane" aria-hidden="true">
          <div class="run" style.width="{percent.round_to(1)}%">
            <Emblem mascot={standing.team.mascot} class="runner"/>
          </div>
        </div>
        <span class="score">{standing.tally.shown_score()}</span>
      </li>
    }
  </ol>
}
