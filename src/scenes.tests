// Helpers that set a scene up, by the calls that the page would make.
import calls { ExportCall, Seen }
import server/scenarios { TestClient, move_clock, wait }
import ../share/schedule { march, spring }
import ../share/scoring { Steps, UsualSteps }
import ../share/team { Mascot, Team }
import ./account { joined, signed_in }
import ./challenges
import ./diaries
import ./roster { Declaration }
import ./teams
import ./usuals

// Plans challenge 1, which runs from March 2 to March 15, and returns its coordinator.
pub fn planned() -> TestClient {
  coordinator = signed_in("admin")
  coordinator.send(Server.challenges.plan(spring()))
  coordinator
}

pub fn declared(name: Str, usual_steps: UsualSteps) -> TestClient {
  walker = joined(name)
  walker.send(Server.usuals.declare(1, usual_steps))
  walker
}

pub fn id_of(client: TestClient) -> Text { client.send(Server.account.me()).id }

// The walker's declaration, as the coordinator's screen would show it now.
pub fn seen_by(coordinator: TestClient, walker: TestClient) -> Seen<Declaration> {
  (id, walkers) = (id_of(walker), coordinator.send(Server.roster.current())?.walkers else [])
  listed = walkers.first_where(it => it.declaration.walker_id == id) else panic("not listed")
  Seen.of(listed.declaration)
}

pub fn approve_usual(coordinator: TestClient, walker: TestClient) {
  coordinator.send(Server.roster.approve(seen_by(coordinator, walker)))
}

pub fn add_team(coordinator: TestClient, name: Str, mascot: Mascot = :rabbit) -> Text {
  coordinator.send(Server.teams.add(1, Team { name, mascot }))
}

pub fn moving(walker: TestClient, from: Text?, to: Text?) -> ExportCall<()> {
  Server.teams.place(1, id_of(walker), from, to)
}

// Returns a new walker, who is approved and on this team.
pub fn placed(
  coordinator: TestClient,
  name: Str,
  usual_steps: UsualSteps,
  team_id: Text,
) -> TestClient {
  walker = declared(name, usual_steps)
  approve_usual(coordinator, walker)
  coordinator.send(moving(walker, none, team_id))
  walker
}

// Enters these counts, one for each day from March 2 on.
pub fn walked(walker: TestClient, counts: [Steps]) {
  for i, steps in counts {
    _ = walker.send(Server.diaries.enter(1, march(2 + i), steps))
  }
}

// Skips to that day's noon, and lets any open pages catch up.
pub fn go_to_march(day: Int) {
  move_clock(march(day).start_of_day() + 12h - Clock.now())
  wait(5s)
}

// Returns what the person is told when the server refuses their call.
pub fn refusal<T: Owned>(client: TestClient, call: ExportCall<T>) -> Text {
  _ = client.send(call) catch error { return error.message }
  "(it wasn't refused)"
}
