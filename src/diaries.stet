// A diary is one walker's part in one challenge, which only they and the coordinators may read.
import calls
import time { Date }
import server/backend { Now, User }
import ../share/scoring { Points, Steps }
import ../share/usual { Usual }
import ./access
import ./account
import ./challenges { Season }
import ./sealing
import ./state { State }
import ./teams { ListedTeam }

// `steps` is none if the day hasn't been entered.
pub data Day { key date: Date, steps: Steps?, points: Points }

// `days` has each day of the challenge that has begun, in order.
pub data Diary { season: Season, name: Text, usual: Usual?, team: ListedTeam?, days: List<Day> }

// The user's own diary for the current challenge, if one has been planned.
export query mine(user: User, db: State, now: Now) -> Diary? {
  read_diary(db, user, try challenges.latest(db, now), user.id)
}

export query of_walker(user: User, db: State, now: Now, number: Int, walker_id: Text) -> Diary {
  read_diary(db, user, challenges.numbered(db, number, now), walker_id)
}

fn read_diary(db: State, user: User, season: Season, walker_id: Text) -> Diary {
  number = season.number
  Diary {
    season,
    name: account.name_of(db, walker_id),
    usual: access.usual_of(db, user, number, walker_id),
    team: teams.of_walker(db, number, walker_id),
    days: season.challenge.days_so_far(season.today).map(date => Day {
      date,
      steps: access.count_on(db, user, (number, walker_id, date)),
      points: db.points.get((number, walker_id, date)) else 0,
    }),
  }
}

// Saves the user's count for a day, in place of any earlier one, and returns what it earns.
export mutation enter(
  user: User,
  edit db: State,
  now: Now,
  number: Int,
  date: Date,
  steps: Steps,
) -> Points {
  spec day = (number, user.id, date)
  claim if succeeds {
    db.counts.row(day) is some(row)
      and sealing.inside(row) == steps
      and db.points.row(day) == result
  }

  claim db.counts.differs_only_at(old db.counts, day)
    and db.points.differs_only_at(old db.points, day)

  check_has_begun(challenges.still_open(db, number, now), date)
  if not db.places.has((number, user.id)) {
    fail calls.forbidden("You can enter steps once a coordinator has placed you on a team.")
  }

  approved = access.usual_of(db, user, number, user.id)
    else panic("everyone on a team has an approved usual day")
  points = scoring.points_for(approved.steps, steps)
  db.counts.put((number, user.id, date), sealing.seal(user.id, steps))
  db.points.put((number, user.id, date), points)
  points
}

export mutation clear(user: User, edit db: State, now: Now, number: Int, date: Date) {
  _ = challenges.still_open(db, number, now)
  db.counts.remove((number, user.id, date))
  db.points.remove((number, user.id, date))
}

fn check_has_begun(season: Season, date: Date) {
  if not season.challenge.includes(date) {
    fail calls.invalid("That day isn't part of the challenge.")
  }

  if date > season.today { fail calls.invalid("That day hasn't begun yet.") }
}
