// What a walker does with their own usual day.
import calls
import server/backend { Now, User }
import ../share/scoring { UsualSteps }
import ../share/usual { Usual }
import ./access
import ./challenges { Season }
import ./sealing
import ./state { State, WalkerKey }

export mutation declare(user: User, edit db: State, now: Now, number: Int, steps: UsualSteps) {
  spec key = (number, user.id)
  spec is_repeat = (old db).usual_at(key) == Usual { steps, review: :approved }
  claim succeeds == ((old db).is_open(number, now) and (is_repeat or is_unlocked(old db, key, now)))
  claim if is_repeat { identical(db, old db) }
  claim if succeeds and not is_repeat { db.usual_at(key) == Usual { steps, review: :waiting } }
  claim changes_only_walker(old db, db, key)

  season = challenges.still_open(db, number, now)
  if access.usual_of(db, user, number, user.id) is some(saved) {
    // Sending the approved figure again mustn't cost the walker their approval.
    if saved == (Usual { steps, review: :approved }) { return }
    check_unlocked(db, season, user.id, saved)
  }

  db.usuals.put((number, user.id), sealing.seal(user.id, Usual { steps, review: :waiting }))
  db.places.remove((number, user.id))
}

export mutation withdraw(user: User, edit db: State, now: Now, number: Int) {
  spec key = (number, user.id)
  claim if (old db).is_open(number, now) and is_unlocked(old db, key, now) { succeeds }
  claim if succeeds { db.usuals.row(key) is none }
  claim changes_only_walker(old db, db, key)

  season = challenges.still_open(db, number, now)
  saved = access.usual_of(db, user, number, user.id) else return
  check_unlocked(db, season, user.id, saved)
  db.usuals.remove((number, user.id))
  db.places.remove((number, user.id))
}

// The counts only matter if the server's clock was set back before the start had been recorded.
pub fn check_unlocked(db: State, season: Season, walker_id: Text, saved: Usual) {
  if saved.is_locked(season.has_started) or db.counts.count_under((season.number, walker_id)) > 0 {
    fail calls.invalid("The challenge has started, so an approved usual day can't change.")
  }
}

// ## What the claims mean

pub spec fn is_unlocked(db: State, key: WalkerKey, now: Moment) -> Bool {
  saved = db.usual_at(key) else return true
  (saved.review is not :approved or not db.has_started(key.0, now))
    and db.counts.count_under(key) == 0
}

pub spec fn changes_only_walker(before: State, after: State, key: WalkerKey) -> Bool {
  after.usuals.differs_only_at(before.usuals, key)
    and after.places.differs_only_at(before.places, key)
    and identical(after, State { ..before, usuals: after.usuals, places: after.places })
}
