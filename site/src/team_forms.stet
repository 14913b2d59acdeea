// The dialogs that add a team and edit one.
import editing { Draft }
import icons { Icon }
import widgets/dialog
import ../../share/names { isolated }
import ../../share/team { Mascot, Team }
import ../../src/teams { Board, ListedTeam }
import ./layout { Field }
import ./mascots { Emblem }

pub view AddTeamButton(board: Board) {
  var is_open = false

  <button class="primary" on.click={@is_open = true}><Icon name={icons.plus}/>"New team"</button>
  if @is_open {
    <NewTeamDialog board={board} on.close={@is_open = false}/>
  }
}

fn least_used_mascot(board: Board) -> Mascot {
  Mascot.all.min_by(mascot => board.teams.count(it => it.team.mascot == mascot)) else :rabbit
}

view NewTeamDialog(board: Board, on.close) {
  var draft = Draft<Team>.blank().preset((edit new) => new.mascot.set(least_used_mascot(board)))

  <dialog.Dialog aria-label="Add a team" on.close={on.close()}>
    <form
      edits={edit @draft}
      key={board.season.number}
      on.submit={
        _ = await Server.teams.add(board.season.number, form)
        await on.close()
      }
    >
      <h2>"Add a team"</h2>
      <TeamFields draft={edit @draft}/>
      <footer>
        <button class="primary">"Add team"</button>
        <button type="button" on.click={on.close()}>"Cancel"</button>
      </footer>
    </form>
  </dialog.Dialog>
}

pub view EditTeamButton(number: Int, listed: ListedTeam, is_empty: Bool) {
  var is_open = false

  <button
    class="ghost icon"
    aria-label="Edit {isolated(listed.team.name)}"
    on.click={@is_open = true}
  >
    <Icon name={icons.pencil}/>
  </button>
  if @is_open {
    <EditTeamDialog
      number={number}
      listed={listed}
      is_empty={is_empty}
      on.close={@is_open = false}
    />
  }
}

view EditTeamDialog(number: Int, listed: ListedTeam, is_empty: Bool, on.close) {
  var draft = Draft.of(listed.team)

  <dialog.Dialog aria-label="Edit team" on.close={on.close()}>
    <form
      edits={edit @draft}
      key={listed.id}
      on.submit={
        await Server.teams.change(number, listed.id, form)
        await on.close()
      }
    >
      <h2>"Edit team"</h2>
      <TeamFields draft={edit @draft}/>
      <footer>
        <button class="primary">"Save"</button>
        <button type="button" on.click={on.close()}>"Cancel"</button>
        if is_empty {
          <button
            type="button"
            class="danger"
            on.click={await Server.teams.delete(number, listed.id)}
          >
            "Delete team"
          </button>
        }
      </footer>
    </form>
  </dialog.Dialog>
}

view TeamFields(edit draft: Draft<Team>) {
  <Field label="Team name" value={edit @draft.name} required autofocus autocomplete="off"/>
  <fieldset>
    <legend>"Mascot"</legend>
    <div class="mascots">
      for mascot in Mascot.all key mascot {
        <label>
          <input
            class="sr-only"
            type="radio"
            aria-label={mascot.name}
            value={mascot}
            checked={edit @draft.mascot}
          />
          <Emblem mascot={mascot}/>
        </label>
      }
    </div>
  </fieldset>
}
