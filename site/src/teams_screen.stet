// Where a coordinator makes teams, and moves walkers between them by dragging or from a menu.
import icons { Icon }
import extra/sortable
import widgets/dialog
import widgets/menus
import ../../share/names { isolated }
import ../../src/teams { Board, Member }
import ./layout { Shell }
import ./mascots { Emblem }
import ./no_challenge { NoChallenge }
import ./team_forms { AddTeamButton, EditTeamButton }
import ./words

view TeamsScreen() at "/teams" in Shell {
  live board = await Server.teams.board()

  <title>"Teams"</title>
  match @board {
    none => <NoChallenge/>
    some(shown) if shown.season.phase is :final => <div class="empty">
      <h1>"{isolated(shown.season.challenge.name)} is over"</h1>
      <p>{words.fixed}</p>
      <a class="button primary" href="/challenge">"Plan the next challenge"</a>
    </div>
    some(shown) => <TeamBoard board={shown}/>
  }
}

view TeamBoard(board: Board) {
  // The first column has those who are waiting for a team.
  live team_ids: List<Text?> = [none] + board.teams.map(listed => some(listed.id))
  live lists = @team_ids.map(id => {
    @walkers.filter(walker => walker.team_id == id and (id is not none or not walker.is_disabled))
  })

  // A move shows at once, and goes back if it's refused.
  live walkers = board.walkers.map(walker => {
    pending = Server.teams.place.pending.last_where(call => call.args.walker_id == walker.id)
    if pending is some(call) { Member { ..walker, team_id: call.args.to } } else { walker }
  })

  live columns = sortable.board(
    @lists,
    walker => walker.id,
    walker => label_of(board, walker),
    on.move: move(value.id, @team_ids[value.to.list]),
  )

  action move(walker_id: Text, to: Text?) {
    overlap if running

    walker = copy (@walkers.first_where(it => it.id == walker_id) else return)
    if walker.team_id == to { return }
    if walker.team_id is not none and board.season.has_started {
      detail = "The race has begun. Their points go with them, so this can change the standings."
      question = "Move {label_of(board, walker)}?"
      if not await dialog.confirm(question, detail: detail, accept: "Move") { return }
    }

    Server.teams.place(board.season.number, walker.id, walker.team_id, to)
  }

  <header>
    <hgroup>
      <h1>"Teams"</h1>
      <p>
        if board.season.phase.has_ended() {
          {words.fixed}
        } else {
          "Drag walkers to a team. Sizes needn't match, since teams are ranked by points per member."
        }
      </p>
    </hgroup>
    if not board.season.phase.has_ended() { <AddTeamButton board={board}/> }
  </header>
  <div class="team-cards">
    for index, team_id in @team_ids key (team_id else "") {
      listed = board.teams.first_where(it => it.id == team_id)
      <div class="card stack column" class.unplaced={listed is none}>
        <ColumnHeading board={board} listed={listed} walkers={@lists[index]}/>
        if board.season.phase.has_ended() {
          <ul class="list walkers" aria-label={column_name(board, listed)}>
            for walker in @lists[index] {
              <li><div class="walker"><WalkerName walker={walker}/></div></li>
            }
          </ul>
        } else {
          <sortable.Column
            board={@columns}
            index={index}
            label={column_name(board, listed)}
            class="walkers"
          >
            view row(walker) {
              <WalkerRow board={board} walker={walker} on.move={move(walker.id, value)}/>
            }
          </sortable.Column>
        }
      </div>
    }
  </div>
  if board.walkers.is_empty() {
    <p class="muted">
      "Walkers appear here once you've " <a href="/walkers">"approved their usual day"</a> "."
    </p>
  }
}

fn column_name(board: Board, listed: teams.ListedTeam?) -> Text {
  if listed is some(shown) { return isolated(shown.team.name) }
  if board.season.phase.has_ended() { "No team" } else { "No team yet" }
}

view ColumnHeading(board: Board, listed: teams.ListedTeam?, walkers: [Member]) {
  <div class="team-heading">
    if listed is some(shown) { <Emblem mascot={shown.team.mascot}/> }
    <div>
      <h2>{column_name(board, listed)}</h2>
      <small>{walkers.size.with_noun("walker", "walkers")}</small>
    </div>
    if listed is some(shown) {
      <EditTeamButton number={board.season.number} listed={shown} is_empty={walkers.is_empty()}/>
    } else if not walkers.is_empty()
        and not board.teams.is_empty()
        and not board.season.phase.has_ended() {
      <button
        class="small"
        on.click={await Server.teams.place_the_rest(board.season.number, walkers.map(it => it.id))}
      >
        "Place evenly"
      </button>
    }
  </div>
}

view WalkerName(walker: Member) {
  <div class="who">
    <span class="name">
      {isolated(walker.name)}
      if walker.is_disabled { " " <span class="badge danger">"disabled"</span> }
    </span>
    <small class="muted">{walker.email}</small>
  </div>
}

// What a question or a screen reader calls this walker.
fn label_of(board: Board, walker: Member) -> Text {
  has_namesake = board.walkers.any(other => other.id != walker.id and other.name == walker.name)
  name = isolated(walker.name)
  if has_namesake { "{name} ({walker.email})" } else { name }
}

view WalkerRow(board: Board, walker: Member, on.move: Text?) {
  <div class="walker">
    <WalkerName walker={walker}/>
    <menus.Menu
      class="ghost icon small"
      aria-label="Choose a team for {label_of(board, walker)}"
      disabled={board.teams.is_empty()}
    >
      view label() { <Icon name={icons.arrow_right_left}/> }
      for listed in board.teams if not walker.is_disabled {
        <menus.RadioItem checked={walker.team_id == listed.id} on.click={on.move(listed.id)}>
          {isolated(listed.team.name)}
        </menus.RadioItem>
      }
      <menus.RadioItem checked={walker.team_id is none} on.click={on.move(none)}>
        "No team"
      </menus.RadioItem>
    </menus.Menu>
  </div>
}
