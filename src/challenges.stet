// Planning a challenge, and finding out where it stands.
import time { Date }
import server/backend { Now, User }
import ../share/schedule { Challenge, Phase }
import ./state { State }
import ./zones

// A challenge as it stands today.
pub data Season { key number: Int, challenge: Challenge, today: Date, phase: Phase }

fn Season.new(number: Int, challenge: Challenge, now: Moment) -> Season {
  Season {
    number,
    challenge,
    today: zones.today(challenge, now),
    phase: zones.phase(challenge, now),
  }
}

pub fn latest(db: State, now: Moment) -> Season? {
  number = db.challenges.size()
  Season(number, try db.challenges.get(number), now)
}

export query current(_user: User, db: State, now: Now) -> Season? { latest(db, now) }
