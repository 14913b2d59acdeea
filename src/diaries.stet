// A diary is one walker's part in one challenge, which only they and the coordinators may read.
import server/backend { Now, User }
import ../share/usual { Usual }
import ./access
import ./challenges { Season }
import ./state { State }

pub data Diary { season: Season, usual: Usual? }

// The user's own diary for the current challenge, if one has been planned.
export query mine(user: User, db: State, now: Now) -> Diary? {
  season = try challenges.latest(db, now)
  Diary { season, usual: access.usual_of(db, user, season.number, user.id) }
}
