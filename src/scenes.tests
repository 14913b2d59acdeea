// Helpers that set a scene up, by the calls that the page would make.
import calls { ExportCall }
import server/scenarios { TestClient, move_clock, wait }
import ../share/schedule { march, spring }
import ./account { signed_in }
import ./challenges

// Plans challenge 1, which runs from March 2 to March 15, and returns its coordinator.
pub fn planned() -> TestClient {
  coordinator = signed_in("admin")
  coordinator.send(Server.challenges.plan(spring()))
  coordinator
}

// Skips to that day's noon, and lets any open pages catch up.
pub fn go_to_march(day: Int) {
  move_clock(march(day).start_of_day() + 12h - Clock.now())
  wait(5s)
}

// Returns what the person is told when the server refuses their call.
pub fn refusal<T: Owned>(client: TestClient, call: ExportCall<T>) -> Text {
  _ = client.send(call) catch error { return error.message }
  "(it wasn't refused)"
}
