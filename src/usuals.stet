// What a walker does with their own usual day.
import calls
import server/backend { Now, User }
import ../share/scoring { UsualSteps }
import ../share/usual { Usual }
import ./access
import ./challenges { Season }
import ./sealing
import ./state { State }

export mutation declare(user: User, edit db: State, now: Now, number: Int, steps: UsualSteps) {
  season = challenges.still_open(db, number, now)
  if access.usual_of(db, user, number, user.id) is some(saved) {
    // Sending the approved figure again mustn't cost the walker their approval.
    if saved == (Usual { steps, review: :approved }) { return }
    check_unlocked(db, season, user.id, saved)
  }

  db.usuals.put((number, user.id), sealing.seal(user.id, Usual { steps, review: :waiting }))
  db.places.remove((number, user.id))
}

export mutation withdraw(user: User, edit db: State, now: Now, number: Int) {
  season = challenges.still_open(db, number, now)
  saved = access.usual_of(db, user, number, user.id) else return
  check_unlocked(db, season, user.id, saved)
  db.usuals.remove((number, user.id))
  db.places.remove((number, user.id))
}

// The counts only matter if the server's clock has been set back to before the start.
pub fn check_unlocked(db: State, season: Season, walker_id: Text, saved: Usual) {
  if saved.is_locked(season.phase) or db.counts.count_under((season.number, walker_id)) > 0 {
    fail calls.invalid("The challenge has started, so an approved usual day can't change.")
  }
}
