// Helpers that set a scene up and read it back, by the calls that the page would make.
import calls { Edit, ExportCall, Seen }
import csv
import server/scenarios { TestClient, move_clock, wait }
import ../share/excuse { Reason }
import ../share/samples { march, spring }
import ../share/schedule { Challenge }
import ../share/scoring { Points, Steps, UsualSteps }
import ../share/team { Mascot, Team }
import ./challenges
import ./diaries
import ./excuses { ListedRequest }
import ./race
import ./results
import ./roster { Declaration }
import ./teams
import ./users { id_of, joined, rename, signed_in }
import ./usuals

// ## Scenes to start from

// It's March 4, and Ann is the only walker. Her targets are 4,400, 5,000 and 6,000. This returns
// the coordinator and her.
pub fn ann_alone() -> (TestClient, TestClient) {
  coordinator = planned()
  ann = placed(coordinator, "ann", 4_000, add_team(coordinator, "Hares"))
  go_to_march(4)
  (coordinator, ann)
}

pub data Contest {
  coordinator: TestClient,
  hares: Text,
  owls: Text,
  ann: TestClient,
  bo: TestClient,
  cy: TestClient,
  di: TestClient,
  ed: TestClient,
}

// It's March 1. The Hares are Ann and Bo, and the Owls are Cy and Di. Ed is approved, and has no
// team.
pub fn lined_up(zone: Str = "UTC") -> Contest {
  coordinator = planned(zone)
  (hares, owls) = (add_team(coordinator, "Hares"), add_team(coordinator, "Owls", :bird))
  (ann, bo) = (placed(coordinator, "ann", 4_000, hares), placed(coordinator, "bo", 4_000, hares))
  (cy, di) = (placed(coordinator, "cy", 4_000, owls), placed(coordinator, "di", 4_000, owls))
  ed = declared("ed", 4_000)
  approve_usual(coordinator, ed)
  Contest { coordinator, hares, owls, ann, bo, cy, di, ed }
}

// It's March 8, and the Owls lead the Hares by 4.00 to 3.00. Ann, Cy and Di have entered
// March 2 and 3, and Bo has entered nothing.
pub fn two_days_entered(zone: Str = "UTC") -> Contest {
  contest = lined_up(zone)
  go_to_march(8)
  walked(contest.ann, [6_000, 6_000])
  for owl in [contest.cy, contest.di] { walked(owl, [5_000, 5_000]) }
  contest
}

// It's March 11, and the Owls lead the Hares by 18.00 to 15.00. Each count earns 2 points. Bo's
// stop at March 6, and Di's at March 9. The coordinator is called Kim.
pub fn ten_days_entered() -> Contest {
  contest = lined_up()
  rename(contest.coordinator, "Kim")
  go_to_march(11)
  for (walker, days) in [(contest.ann, 10), (contest.bo, 5), (contest.cy, 10), (contest.di, 8)] {
    walked(walker, List.filled(days, Steps(5_000)))
  }

  contest
}

// ## Steps in setting a scene up

// Plans challenge 1, which runs from March 2 to March 15, and returns its coordinator.
pub fn planned(zone: Str = "UTC") -> TestClient {
  coordinator = signed_in("admin")
  coordinator.send(Server.challenges.plan(Challenge { ..spring(), zone }))
  coordinator
}

pub fn declared(name: Str, usual_steps: UsualSteps) -> TestClient {
  walker = joined(name)
  walker.send(Server.usuals.declare(1, usual_steps))
  walker
}

pub fn approve_usual(coordinator: TestClient, walker: TestClient) {
  coordinator.send(Server.roster.approve(seen_by(coordinator, walker)))
}

pub fn add_team(coordinator: TestClient, name: Str, mascot: Mascot = :rabbit) -> Text {
  coordinator.send(Server.teams.add(1, Team { name, mascot }))
}

pub fn rename_team(coordinator: TestClient, id: Str, name: Str) {
  listed = coordinator.send(Server.teams.board())?.teams else []
  was = listed.first_where(it => it.id == id)?.team else panic("it's on the board")
  _ = coordinator.send(Server.teams.change(1, id, Edit.of(was, Team { ..was, name })))
}

// Returns a new walker, who is approved and on this team.
pub fn placed(
  coordinator: TestClient,
  name: Str,
  usual_steps: UsualSteps,
  team_id: Text,
) -> TestClient {
  walker = declared(name, usual_steps)
  approve_usual(coordinator, walker)
  coordinator.send(moving(walker, none, team_id))
  walker
}

// Enters these counts, one for each day from March 2 on.
pub fn walked(walker: TestClient, counts: [Steps]) {
  for i, steps in counts {
    _ = walker.send(Server.diaries.enter(1, march(2 + i), steps))
  }
}

pub fn excuse_for(coordinator: TestClient, walker: TestClient, first: Int, last: Int) {
  walker.send(asking(first, last))
  coordinator.send(Server.excuses.approve(latest_request(walker)))
}

// Skips to that day's noon, and lets any open pages catch up.
pub fn go_to_march(day: Int) {
  move_clock(march(day).start_of_day() + 12h - Clock.now())
  wait(5s)
}

// ## Calls, for a test to send or to pass to `refusal`

pub fn moving(walker: TestClient, from: Text?, to: Text?) -> ExportCall<()> {
  Server.teams.place(1, id_of(walker), from, to)
}

pub fn entering(day: Int) -> ExportCall<Points> { Server.diaries.enter(1, march(day), 6_000) }

// Asks to be excused for these days of March.
pub fn asking(first: Int, last: Int, reason: Reason = "Flu") -> ExportCall<()> {
  Server.excuses.ask(1, march(first), march(last), reason)
}

// Ends the walker's latest excuse, so that this day of March counts again.
pub fn back_on(walker: TestClient, day: Int) -> ExportCall<()> {
  Server.excuses.end_early(latest_request(walker), march(day))
}

// Changes the challenge that `planned` made, from a screen that still shows it as it was then.
pub fn changing_to(challenge: Challenge, is_confirmed: Bool = false) -> ExportCall<Challenge> {
  Server.challenges.change(1, Edit.of(spring(), challenge), is_confirmed: is_confirmed)
}

// Moves the last day from March 15 to this day of March.
pub fn ending_on(day: Int, is_confirmed: Bool = false) -> ExportCall<Challenge> {
  changing_to(Challenge { ..spring(), last_day: march(day) }, is_confirmed: is_confirmed)
}

// ## Reading back what the server has

// Returns what the person is told when the server refuses their call.
pub fn refusal<T: Owned>(client: TestClient, call: ExportCall<T>) -> Text {
  _ = client.send(call) catch error { return error.message }
  "(it wasn't refused)"
}

// The walker's declaration, as the coordinator's screen would show it now.
pub fn seen_by(coordinator: TestClient, walker: TestClient) -> Seen<Declaration> {
  (id, walkers) = (id_of(walker), coordinator.send(Server.roster.current())?.walkers else [])
  listed = walkers.first_where(it => it.declaration.walker_id == id) else panic("not listed")
  Seen.of(listed.declaration)
}

// The requests that the coordinator's screen would show as waiting.
pub fn waiting_for(coordinator: TestClient) -> List<ListedRequest> {
  (coordinator.send(Server.roster.current())?.walkers else []).flat_map(it => it.waiting)
}

// The walker's latest request, as a screen would show it now.
pub fn latest_request(walker: TestClient) -> Seen<ListedRequest> {
  requests = walker.send(Server.diaries.mine())?.requests else []
  Seen.of(requests.last() else panic("they haven't asked"))
}

// Each team's name and walkers, as in "Hares: ann bo".
pub fn lineups(coordinator: TestClient) -> List<Text> {
  shown = coordinator.send(Server.teams.board()) else panic("a challenge is planned")
  shown.teams.map(listed => {
    names = shown.walkers.filter(it => it.team_id == listed.id).map(it => it.name)
    "{listed.team.name}: {names.join(" ")}"
  })
}

// Each team's points per member, from the leader down, as in "Owls 4.00".
pub fn scores(client: TestClient) -> List<Text> {
  listed = client.send(Server.race.standings(1))?.standings else []
  listed.map(it => "{it.team.name} {it.tally.shown_score()}")
}

// Each row of the results file below its heading, as a program would read it.
pub fn cells_for(reader: TestClient, number: Int = 1) -> List<List<Text>> {
  rows = csv.rows(reader.send(Server.results.sheet(number)).text, ',')
  expect rows.all(row => row.size == 8)
  rows[1..]
}

pub fn rows_for(reader: TestClient, number: Int = 1) -> List<Text> {
  cells_for(reader, number).map(row => row.join(","))
}
