// Planning a challenge, and finding out where it stands.
import calls { Edit }
import time { Date }
import tzdata
import server/backend { Now, Staff, Tx, User }
import ../share/change { Change }
import ../share/names { isolated }
import ../share/schedule { Challenge, Phase }
import ../share/warning { Warning }
import ./changes
import ./state { State, no_walker }
import ./zones

// A challenge as it stands today. If the server's clock is set back, `phase` follows it, but
// `has_started` stays true.
pub data Season {
  key number: Int,
  challenge: Challenge,
  today: Date,
  phase: Phase,
  has_started: Bool,
}

fn Season.new(db: State, number: Int, challenge: Challenge, now: Moment) -> Season {
  Season {
    number,
    challenge,
    today: zones.today(challenge, now),
    phase: zones.phase(challenge, now),
    has_started: db.has_started(number, now),
  }
}

pub spec fn Season.is_as_saved(self, db: State, number: Int, now: Moment) -> Bool {
  @number == number
    and db.challenges.row(number) == @challenge
    and @today == zones.today(@challenge, now)
    and @phase == @challenge.phase_on(@today)
    and @has_started == db.has_started(number, now)
}

pub fn latest(db: State, now: Moment) -> Season? {
  number = db.challenges.size()
  Season(db, number, try db.challenges.get(number), now)
}

pub fn numbered(db: State, number: Int, now: Moment) -> Season {
  challenge = db.challenges.get(number) else fail calls.not_found("There's no such challenge.")
  Season(db, number, challenge, now)
}

// Each change names the challenge that its screen showed, so that one from an old screen can't land
// in the next challenge. An earlier challenge stays closed even if the server's clock is set back.
pub fn still_open(db: State, number: Int, now: Moment) -> Season {
  season = numbered(db, number, now)
  if season.phase is :final or number != db.challenges.size() {
    fail calls.invalid("That challenge is over, and its results are final.")
  }

  season
}

pub fn Season.check_not_ended(self) {
  if @phase.has_ended() {
    fail calls.invalid("The last day has ended, so the teams and dates are fixed.")
  }
}

export query current(_user: User, db: State, now: Now) -> Season? { latest(db, now) }

// The newest comes first.
export query all(_user: User, db: State, now: Now) -> List<Season> {
  db.challenges.all().reversed().map(row => Season(db, row.key(), row.value(), now))
}

export query time_zones(_staff: Staff) -> List<Text> { tzdata.names() }

// allow(mass-assignment): A coordinator chooses every field of a challenge.
export mutation plan(
  _staff: Staff,
  edit db: State,
  now: Now,
  challenge: Challenge,
  is_confirmed: Bool = false,
) {
  spec number = (old db).challenges.size() + 1
  claim succeeds
    == (not (old db).is_open(number - 1, now)
      and zones.exists(challenge.zone)
      and challenge.first_day >= zones.today(challenge, now)
      and (is_confirmed or challenge.first_day != zones.today(challenge, now))
      and 0 <= time.days_between(challenge.first_day, challenge.last_day) < 100)
  claim if succeeds { db.challenges.row(number) == challenge }
  claim if succeeds and not is_confirmed { zones.phase(challenge, now) is :upcoming }
  claim identical(db, State { ..old db, challenges: db.challenges })

  if latest(db, now) is some(season) and season.phase is not :final {
    fail calls.invalid(
      "{isolated(season.challenge.name)} has to finish before you can plan another."
    )
  }

  check_start(challenge, now)
  check_end(challenge, now)
  if not is_confirmed { check_needs_no_warning(none, challenge, now) }
  db.challenges.insert(db.challenges.size() + 1, challenge)
}

// The counts only matter here if the server's clock has been set back since they were entered.
// allow(mass-assignment): A coordinator chooses every field of a challenge.
export mutation change(
  _staff: Staff,
  edit db: State,
  edit tx: Tx,
  number: Int,
  edited: Edit<Challenge>,
  is_confirmed: Bool = false,
) -> Challenge {
  claim if succeeds { db.challenges.row(number) == result }
  claim if succeeds and not is_confirmed {
    db.has_started(number, tx.now) == (old db).has_started(number, tx.now)
      and (result.last_day != zones.today(result, tx.now)
        or result.last_day == (old db).challenges.row(number)?.last_day)
  }

  claim db.challenges.differs_only_at(old db.challenges, number)
  claim identical(db, State { ..old db, challenges: db.challenges, lines: db.lines })

  now = tx.now
  season = still_open(db, number, now)
  saved = season.challenge
  challenge = edited.over(saved)
  if challenge.first_day != saved.first_day or challenge.zone != saved.zone {
    if season.has_started or db.counts.count_under(number) > 0 {
      fail calls.invalid("The challenge has started, so its first day and time zone can't change.")
    }

    check_start(challenge, now)
  }

  if challenge.last_day != saved.last_day { season.check_not_ended() }
  if season.phase is :upcoming or challenge.last_day != saved.last_day { check_end(challenge, now) }
  if not db.counts_fit(number, challenge) {
    fail calls.invalid("Steps have already been entered for a later day.", field: "last_day")
  }

  if not is_confirmed { check_needs_no_warning(season, challenge, now) }
  db.challenges.put(number, challenge)
  if challenge.last_day != saved.last_day {
    moved = Change.last_day(saved.last_day, challenge.last_day)
    changes.record(edit db, season, tx.user_id, no_walker, moved)
  }

  challenge
}

fn check_start(challenge: Challenge, now: Moment) {
  if not zones.exists(challenge.zone) {
    fail calls.invalid("Choose a time zone from the list.", field: "zone")
  }

  if challenge.first_day < zones.today(challenge, now) {
    fail calls.invalid("That day has already passed.", field: "first_day")
  }
}

fn check_end(challenge: Challenge, now: Moment) {
  if challenge.last_day < challenge.first_day {
    fail calls.invalid("The last day can't be before the first.", field: "last_day")
  }

  if challenge.length() > schedule.max_days {
    fail calls.invalid("A challenge can last up to {schedule.max_days} days.", field: "last_day")
  }

  if challenge.last_day < zones.today(challenge, now) {
    fail calls.invalid("That day has already passed.", field: "last_day")
  }
}

// Call this after the other checks, so that nobody is asked about a save that would be refused.
fn check_needs_no_warning(saved: Season?, challenge: Challenge, now: Moment) {
  today = zones.today(challenge, now)
  is_starting = saved?.has_started != true and challenge.first_day <= today
  is_ending =
    challenge.last_day == today and (is_starting or saved?.challenge.last_day != challenge.last_day)
  needed: Warning = match (is_starting, is_ending) {
    (true, true) => :starts_now_and_ends_today
    (true, false) => :starts_now
    (false, true) => :ends_today
    (false, false) => return
  }

  fail calls.invalid("That has to be confirmed first. {needed.detail}").with_code(needed.name)
}
