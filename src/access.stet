// Who may see a walker's steps and requests. Those are saved in private rows, and main.stet claims
// that queries and mutations can look inside one only through `open`.
import calls
import server/backend { User }
import server/private_rows { Private }
import ../share/excuse { Request }
import ../share/scoring { Steps }
import ../share/usual { Usual }
import ./roles { Role }
import ./state { DayKey, RequestKey, State }

pub fn may_see_steps(user: User, walker_id: Str) -> Bool {
  user.id == walker_id or roles.with_rank(user.role) is :coordinator
}

pub fn open<T>(user: User, stored: Private<T>) -> read T? {
  from stored

  claim if result is not none {
    stored.owner == user.id or user.role >= Role.coordinator.rank()
  }

  if not may_see_steps(user, stored.owner) { return none }
  stored.read(private_rows.read_as(stored.owner))
}

// This comes before any row is looked for, so that a refusal says nothing about what's saved.
fn check_may_see_steps(user: User, walker_id: Str) {
  if not may_see_steps(user, walker_id) {
    fail calls.forbidden("Only the walker and the coordinators can see step counts.")
  }
}

pub fn usual_of(db: State, user: User, number: Int, walker_id: Text) -> Usual? {
  check_may_see_steps(user, walker_id)
  stored = try db.usuals.get((number, walker_id))
  open(user, stored) else panic("a row is owned by the walker in its key")
}

pub fn count_on(db: State, user: User, day: DayKey) -> Steps? {
  claim succeeds == may_see_steps(user, day.1)
  claim if succeeds { result == db.count_at(day) }

  check_may_see_steps(user, day.1)
  stored = try db.counts.get(day)
  open(user, stored) else panic("a row is owned by the walker in its key")
}

pub fn request_at(db: State, user: User, key: RequestKey) -> Request? {
  claim succeeds == may_see_steps(user, key.1)
  claim if succeeds { result == db.request_at(key) }

  check_may_see_steps(user, key.1)
  stored = try db.requests.get(key)
  open(user, stored) else panic("a row is owned by the walker in its key")
}
