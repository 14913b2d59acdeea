// Approving a usual day or sending it back, and deciding a request to be excused. Each passes what
// the coordinator saw, so none works on something that has changed since.
import avatar { Avatar }
import calls
import widgets/dialog
import ../../share/names { isolated }
import ../../src/challenges { Season }
import ../../src/excuses { ListedRequest }
import ../../src/people { Person }
import ../../src/roster { Declaration, Walker }
import ./requests { RequestDetails }
import ./words

pub view ReviewRow(person: Person, walker: Walker) {
  live decision = calls.deciding_on(walker.declaration)

  <li>
    <Avatar name={person.name}/>
    <div>{isolated(person.name)} <small>{person.email}</small></div>
    <strong>{words.steps(walker.declaration.usual.steps)}</strong>
    if walker.may_review {
      <span class="row">
        <SendBackButton isolated_name={isolated(person.name)} declaration={walker.declaration}/>
        <button
          class="primary"
          aria-label="Approve {isolated(person.name)}"
          on.click={await Server.roster.approve(@decision.seen)}
        >
          "Approve"
        </button>
      </span>
    } else {
      <a href="/people">"Another coordinator has to approve yours"</a>
    }
  </li>
}

// The name goes into sentences as it is, so it has to have been through `isolated`.
pub view SendBackButton(isolated_name: Str, declaration: Declaration, ...button) {
  var is_open = false
  live decision = calls.deciding_on(declaration)

  <button aria-label="Send back to {isolated_name}" on.click={@is_open = true} ...>
    "Send back"
  </button>
  if @is_open {
    <dialog.Dialog aria-label="Send back a usual day" on.close={@is_open = false}>
      <form
        on.submit={
          await Server.roster.send_back(@decision.seen, form)
          @is_open = false
        }
      >
        <h2>"Ask {isolated_name} to look again"</h2>
        <p class="muted">
          "They declared {words.steps(declaration.usual.steps)}."
          if declaration.usual.review is :approved {
            " This undoes the approval, and takes them off their team."
          }
        </p>
        <div><label>"Your note" <textarea name="note" required autofocus></textarea></label></div>
        <footer>
          <button class="primary">"Send it back"</button>
          <button type="button" on.click={@is_open = false}>"Cancel"</button>
        </footer>
      </form>
    </dialog.Dialog>
  }
}

pub view DecisionRow(person: Person, season: Season, listed: ListedRequest, may_decide: Bool) {
  live decision = calls.deciding_on(listed)
  live label = "{isolated(person.name)} for {words.days(listed.request.days)}"

  <li>
    <Avatar name={person.name}/>
    <div>{isolated(person.name)} <small>{person.email}</small></div>
    <div class="asked">
      <small>"Asks to be excused"</small><RequestDetails season={season} listed={listed}/>
    </div>
    if may_decide {
      <span class="row">
        <DeclineButton label={@label} listed={listed}/>
        <button
          class="primary"
          aria-label="Approve {@label}"
          on.click={await Server.excuses.approve(@decision.seen)}
        >
          "Approve"
        </button>
      </span>
    } else {
      <a href="/people">"Another coordinator has to decide yours"</a>
    }
  </li>
}

view DeclineButton(label: Str, listed: ListedRequest) {
  var is_open = false
  live decision = calls.deciding_on(listed)

  <button aria-label="Decline {label}" on.click={@is_open = true}>"Decline"</button>
  if @is_open {
    <dialog.Dialog aria-label="Decline a request" on.close={@is_open = false}>
      <form
        data-never-store=""
        on.submit={
          await Server.excuses.decline(@decision.seen, form)
          @is_open = false
        }
      >
        <h2>"Decline to excuse {label}"</h2>
        <p class="muted">"Only they and the coordinators see this, or your note."</p>
        <div><label>"Your note (optional)" <textarea name="note" autofocus></textarea></label></div>
        <footer>
          <button class="primary">"Decline request"</button>
          <button type="button" on.click={@is_open = false}>"Cancel"</button>
        </footer>
      </form>
    </dialog.Dialog>
  }
}
