// Saves that a challenge has started, so that setting the server's clock back can't undo that.
import tasks
import server/rules
import ./state { State, database }

// Runs until the server stops. It only writes once for each challenge.
pub fn record_each() {
  loop {
    if is_due(database.state(), Clock.now()) {
      database.change(rules.no_caller(), (db, tx) => record(edit db, tx.now))
    }

    if tasks.sleep(2s) is not :woke { return }
  }
}

fn is_due(db: State, now: Moment) -> Bool {
  latest = db.challenges.size()
  db.last_started < latest and db.has_started(latest, now)
}

fn record(edit db: State, now: Moment) {
  spec latest = (old db).challenges.size()
  claim if (old db).has_started(latest, now) {
    every any_time: Moment { db.has_started(latest, any_time) }
  }

  if is_due(db, now) { db.last_started = db.challenges.size() }
}
