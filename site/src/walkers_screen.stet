// Where a coordinator approves usual days and requests, and sees how everyone is getting on.
import fields
import time { Date }
import extra/data_table { DataTable }
import ../../share/names { isolated }
import ../../src/challenges { Season }
import ../../src/people { Person }
import ../../src/roster { Walker }
import ./approvals { Approvals }
import ./layout { Shell }
import ./no_challenge { NoChallenge }
import ./review { DecisionRow, ReviewRow, SendBackButton }
import ./words

view WalkersScreen() at "/walkers" in Shell {
  live current = await Server.roster.current()
  live everyone = await Server.people.list()

  <title>"Walkers"</title>
  if @current is some(current) {
    <hgroup>
      <h1>"Walkers"</h1>
      <p>"{isolated(current.season.challenge.name)} · {words.progress(current.season)}"</p>
    </hgroup>
    <WaitingForApproval season={current.season} walkers={current.walkers} everyone={@everyone}/>
    <p class="muted">
      "Choose a name to see that walker's days, and their requests to be excused."
    </p>
    <WalkerTable number={current.season.number} walkers={current.walkers} everyone={@everyone}/>
  } else {
    <NoChallenge/>
  }
}

view WaitingForApproval(season: Season, walkers: [Walker], everyone: [Person]) {
  live approvals = Approvals(walkers)

  if @approvals.count() > 0 and season.phase is not :final {
    <div class="card stack">
      <h2>"Waiting for approval ({@approvals.count()})"</h2>
      if season.has_started and not @approvals.declarers.is_empty() {
        <p class="muted">"The challenge has started, so approving a usual day can't be undone."</p>
      }
      if @approvals.request_count > 0 {
        <p class="alert warning">{words.lapsing(season.challenge)}</p>
      }
      <ul class="list">
        for walker in @approvals.declarers key walker.declaration.walker_id {
          person = everyone.first_where(it => it.id == walker.declaration.walker_id) else continue
          <ReviewRow person={person} walker={walker}/>
        }
        for walker in walkers if not walker.waiting.is_empty() key walker.declaration.walker_id {
          person = everyone.first_where(it => it.id == walker.declaration.walker_id) else continue
          for listed in walker.waiting {
            <DecisionRow
              person={person}
              season={season}
              listed={listed}
              may_decide={walker.may_decide}
            />
          }
        }
      </ul>
    </div>
  }
}

// `name` and `team` are already isolated, since the table shows them as they are.
data Row {
  id: Text,
  name: Text,
  status: Text,
  usual_steps: Int?,
  team: Text?,
  days_entered: Int?,
  last_entered: Date?,
  points: Int?,
  excused_days: Int?,
}

Row is fields.Fields

fn Row.new(person: Person, walker: Walker?) -> Row {
  Row {
    id: person.id,
    name: isolated(person.name),
    status: status(walker),
    usual_steps: walker?.declaration.usual.steps,
    team: walker?.team_name.map(name => isolated(name)),
    days_entered: walker?.days_entered,
    last_entered: walker?.last_entered,
    points: walker?.points,
    excused_days: walker?.excused_days,
  }
}

fn status(walker: Walker?) -> Text {
  match walker?.declaration.usual.review {
    none => "Not declared"
    some(:waiting) if walker?.is_disabled == true => "Disabled"
    some(:waiting) => "Waiting"
    some(:sent_back(_)) => "Sent back"
    some(:approved) => "Approved"
  }
}

view WalkerTable(number: Int, walkers: [Walker], everyone: [Person]) {
  live by_id = Map.of(walkers, walker => (walker.declaration.walker_id, walker))
  live rows = everyone
    .filter(person => @by_id.has(person.id) or not person.is_disabled)
    .map(person => Row(person, @by_id.get(person.id)))
  live columns = [
    data_table.column("name", "Name"),
    data_table.column("status", "Status", filter: true, cell_class: "card-top"),
    data_table.column("usual_steps", "Usual day"),
    data_table.column("team", "Team", filter: true),
    data_table.column("last_entered", "Latest day"),
    data_table.column("days_entered", "Days entered"),
    data_table.column("points", "Points"),
    data_table.column("excused_days", "Days excused"),
    data_table.actions_column("Actions", width: 120),
  ]
  live table = data_table.table(@rows, row => row.id, @columns, default_sort: "name")

  <DataTable table={@table} label="Walkers">
    view cell(row, field) {
      match field {
        "name" if @by_id.has(row.id) => <a href="/walkers/{number}/{row.id}">{row.name}</a>
        "usual_steps" => "{row.usual_steps?.with_commas() else ""}"
        "last_entered" => "{row.last_entered.map(words.day) else ""}"
        "status" => <span
          class="badge"
          class.success={@by_id.get(row.id)?.declaration.usual.review == :approved}
        >
          {row.status}
        </span>
        "actions" => if @by_id.get(row.id) is some(walker) {
          <UndoApproval isolated_name={row.name} walker={walker}/>
        }
        else => "{@table.cell_text(row, field)}"
      }
    }
  </DataTable>
}

view UndoApproval(isolated_name: Str, walker: Walker) {
  if walker.may_review and walker.declaration.usual.review is :approved {
    <SendBackButton
      isolated_name={isolated_name}
      declaration={walker.declaration}
      class="small ghost"
    />
  }
}
