// Approving a usual day, or sending it back. Each passes the figure that the coordinator saw, so
// neither works on one that has changed since.
import avatar { Avatar }
import calls
import widgets/dialog
import ../../src/people { Person }
import ../../src/roster { Declaration, Walker }
import ./words

pub view ReviewRow(person: Person, walker: Walker) {
  live decision = calls.deciding_on(walker.declaration)

  <li>
    <Avatar name={person.name}/>
    <div>{person.name} <small>{person.email}</small></div>
    <strong>{words.steps(walker.declaration.usual.steps)}</strong>
    if walker.may_review {
      <span class="row">
        <SendBackButton name={person.name} declaration={walker.declaration}/>
        <button
          class="primary"
          aria-label="Approve {person.name}"
          on.click={await Server.roster.approve(@decision.seen)}
        >
          "Approve"
        </button>
      </span>
    } else {
      <a href="/people">"Another coordinator has to approve yours"</a>
    }
  </li>
}

pub view SendBackButton(name: Str, declaration: Declaration, ...button) {
  var is_open = false
  live decision = calls.deciding_on(declaration)

  <button aria-label="Send back to {name}" on.click={@is_open = true} ...>"Send back"</button>
  if @is_open {
    <dialog.Dialog aria-label="Send back a usual day" on.close={@is_open = false}>
      <form
        on.submit={
          await Server.roster.send_back(@decision.seen, form)
          @is_open = false
        }
      >
        <h2>"Ask {name} to look again"</h2>
        <p class="muted">
          "They declared {words.steps(declaration.usual.steps)}."
          if declaration.usual.review is :approved {
            " This undoes the approval, and takes them off their team."
          }
        </p>
        <div><label>"Your note" <textarea name="note" required autofocus></textarea></label></div>
        <footer>
          <button class="primary">"Send it back"</button>
          <button type="button" on.click={@is_open = false}>"Cancel"</button>
        </footer>
      </form>
    </dialog.Dialog>
  }
}
