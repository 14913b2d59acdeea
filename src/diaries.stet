// A diary is one walker's part in one challenge, which only they and the coordinators may read.
import calls
import time { Date }
import server/backend { Now, User }
import ../share/excuse { Holds }
import ../share/scoring { Points, Steps }
import ../share/usual { Usual }
import ./access
import ./account
import ./challenges { Season }
import ./excuses { ListedRequest }
import ./roles { Role }
import ./sealing
import ./state { DayKey, State }
import ./teams { ListedTeam }
import ./zones

// `steps` is none if the day hasn't been entered.
pub data Day { key date: Date, steps: Steps?, points: Points }

// `days` has each day of the challenge that has begun, in order.
pub data Diary {
  season: Season,
  name: Text,
  usual: Usual?,
  team: ListedTeam?,
  days: List<Day>,
  requests: List<ListedRequest>,
  holds: Holds,
}

// The user's own diary for the current challenge, if one has been planned.
export query mine(user: User, db: State, now: Now) -> Diary? {
  spec latest = db.challenges.size()
  claim succeeds and (result is none) == (db.challenges.row(latest) is none)
  claim if succeeds and db.is_valid() and result is some(diary) {
    diary.season.is_as_saved(db, latest, now) and diary.is_as_saved(db, user.id)
  }

  read_diary(db, user, try challenges.latest(db, now), user.id)
}

export query of_walker(user: User, db: State, now: Now, number: Int, walker_id: Text) -> Diary {
  spec may_see = user.id == walker_id or user.role >= Role.coordinator.rank()
  claim succeeds == (may_see and db.challenges.row(number) is not none)
  claim if succeeds and db.is_valid() {
    result.season.is_as_saved(db, number, now) and result.is_as_saved(db, walker_id)
  }

  read_diary(db, user, challenges.numbered(db, number, now), walker_id)
}

// A panic could give a secret away too. Nothing calls this, but it's proved.
pub fn reading_never_panics(user: User, db: State, now: Now, number: Int, walker_id: Text) {
  proved require db.is_valid()
  claim never panics

  _ = mine(user, db, now)
  _ = of_walker(user, db, now, number, walker_id)
}

fn read_diary(db: State, user: User, season: Season, walker_id: Text) -> Diary {
  claim succeeds == access.may_see_steps(user, walker_id)
  claim if succeeds and db.is_valid() {
    result.season == season and result.is_as_saved(db, walker_id)
  }

  number = season.number
  declared = access.usual_of(db, user, number, walker_id)
  requests = excuses.requests_of(db, user, number, walker_id)
  proof excuses.holds_follow_the_rows(db, season, walker_id, requests)
  Diary {
    season,
    name: account.name_of(db, walker_id),
    usual: declared,
    team: teams.of_walker(db, number, walker_id),
    days: season.challenge.days_so_far(season.today).map(date => Day {
      date,
      steps: access.count_on(db, user, (number, walker_id, date)),
      points: db.points.get((number, walker_id, date)) else 0,
    }),
    holds: excuses.holds_among(requests, season),
    requests,
  }
}

// Saves the user's count for a day, in place of any earlier one, and returns what it earns.
export mutation enter(
  user: User,
  edit db: State,
  now: Now,
  number: Int,
  date: Date,
  steps: Steps,
) -> Points {
  spec day = (number, user.id, date)
  claim succeeds == may_enter(old db, day, now)
  claim if succeeds { db.count_at(day) == steps and db.points.row(day) == result }
  claim changes_only_day(old db, db, day)

  season = challenges.still_open(db, number, now)
  check_has_begun(season, date)
  if not db.places.has((number, user.id)) {
    fail calls.forbidden("You can enter steps once a coordinator has placed you on a team.")
  }

  if excuses.holds_of(db, user, season, user.id).on(date) is some(hold) {
    fail calls.invalid(hold.explanation)
  }

  approved = access.usual_of(db, user, number, user.id)
    else panic("everyone on a team has an approved usual day")
  points = scoring.points_for(approved.steps, steps)
  db.counts.put((number, user.id, date), sealing.seal(user.id, steps))
  db.points.put((number, user.id, date), points)
  points
}

// The claims above say nothing about a call that panics. Nothing calls this, but it's proved.
pub fn entering_never_panics(
  user: User,
  edit db: State,
  now: Now,
  number: Int,
  date: Date,
  steps: Steps,
) {
  proved require db.is_valid()
  claim never panics

  _ = enter(user, edit db, now, number, date, steps)
}

// `date` is the day that the user's page takes for today. If the page has fallen behind, saving the
// count there would replace an earlier day's.
export mutation enter_today(
  user: User,
  edit db: State,
  now: Now,
  number: Int,
  date: Date,
  steps: Steps,
) -> Points {
  spec day = (number, user.id, date)
  spec today = (old db).challenges.row(number).map(challenge => zones.today(challenge, now))
  claim succeeds == (date == today and may_enter(old db, day, now))
  claim if succeeds { db.count_at(day) == steps and db.points.row(day) == result }
  claim changes_only_day(old db, db, day)

  if date < challenges.still_open(db, number, now).today {
    fail calls.invalid("A new day has begun, so that wasn't saved. Check the date, and try again.")
  }

  enter(user, edit db, now, number, date, steps)
}

export mutation clear(user: User, edit db: State, now: Now, number: Int, date: Date) {
  spec day = (number, user.id, date)
  claim succeeds == (old db).is_open(number, now)
  claim if succeeds { db.counts.row(day) is none and db.points.row(day) is none }
  claim changes_only_day(old db, db, day)

  _ = challenges.still_open(db, number, now)
  db.counts.remove((number, user.id, date))
  db.points.remove((number, user.id, date))
}

fn check_has_begun(season: Season, date: Date) {
  if not season.challenge.includes(date) {
    fail calls.invalid("That day isn't part of the challenge.")
  }

  if date > season.today { fail calls.invalid("That day hasn't begun yet.") }
}

// ## What the claims mean

spec fn may_enter(db: State, day: DayKey, now: Moment) -> Bool {
  (number, walker_id, date) = day
  challenge = db.challenges.row(number) else return false
  db.is_open(number, now)
    and db.places.row((number, walker_id)) is not none
    and challenge.first_day <= date <= challenge.last_day
    and date <= zones.today(challenge, now)
    and excuses.hold_on(db, day, db.has_ended(number, now)) is none
}

spec fn changes_only_day(before: State, after: State, day: DayKey) -> Bool {
  after.counts.differs_only_at(before.counts, day)
    and after.points.differs_only_at(before.points, day)
    and identical(after, State { ..before, counts: after.counts, points: after.points })
}

// The diary has this walker's saved usual day, their requests, the days that those hold, and their
// count and points on each day so far.
pub spec fn Diary.is_as_saved(self, db: State, walker_id: Text) -> Bool {
  number = @season.number
  @name == account.name_of(db, walker_id)
    and @team == teams.of_walker(db, number, walker_id)
    and @usual == db.usual_at((number, walker_id))
    and excuses.are_the_requests(db, number, walker_id, @requests)
    and @holds == excuses.holds_among(@requests, @season)
    and (every date: Date {
      @holds.on(date) == excuses.hold_on(db, (number, walker_id, date), @season.phase.has_ended())
    })
    and @days.map(day => day.date) == @season.challenge.days_so_far(@season.today)
    and every day in @days {
      day.steps == db.count_at((number, walker_id, day.date))
        and day.points == (db.points.row((number, walker_id, day.date)) else 0)
    }
}
