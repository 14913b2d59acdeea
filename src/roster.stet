// The coordinators' list of walkers, and their decisions about each usual day.
import calls { Seen }
import time { Date }
import server/backend { Now, Staff, Tx, User }
import server/http
import server/members { Members }
import ../share/excuse
import ../share/usual { Note, Review, Usual }
import ./access
import ./account
import ./challenges { Season }
import ./excuses { ListedRequest }
import ./roles { Role }
import ./sealing
import ./state { State, database }
import ./teams
import ./usuals

// All that a coordinator's decision depends on. The page passes it back as they saw it.
pub data Declaration { number: Int, key walker_id: Text, usual: Usual }

pub data Walker {
  declaration: Declaration,
  may_review: Bool,
  is_disabled: Bool,
  team_name: Text?,
  days_entered: Int,
  last_entered: Date?,
  points: Int,
  excused_days: Int,  // among the days so far
  is_excused_today: Bool,
  // Their requests that are waiting, unless their account is disabled.
  waiting: List<ListedRequest>,
  may_decide: Bool,
}

pub data Roster { season: Season, walkers: List<Walker> }

// A query that takes `db` can't read the accounts.
export query current(staff: Staff, request: http.Request, now: Now) -> Roster? {
  accounts = database.members()
  database.read(request, db => read_roster(db, accounts, User.of_staff(staff), now))
}

fn read_roster(db: State, accounts: Members, user: User, now: Moment) -> Roster? {
  season = try challenges.latest(db, now)
  keys = db.usuals.all().under(season.number).keys()
  Roster { season, walkers: keys.map(key => describe(db, accounts, user, season, key.1)) }
}

fn describe(db: State, accounts: Members, user: User, season: Season, walker_id: Text) -> Walker {
  declaration = declaration_of(db, user, season.number, walker_id)
  earned = db.points.all().under((season.number, walker_id)).to_list()
  is_disabled = account.is_disabled(accounts, walker_id)
  requests = excuses.requests_of(db, user, season.number, walker_id)
  excused = db.excuses_of((season.number, walker_id))
  days = season.challenge.days_so_far(season.today)
  Walker {
    declaration,
    may_review: walker_id != user.id and not declaration.usual.is_locked(season.has_started),
    is_disabled,
    team_name: teams.of_walker(db, season.number, walker_id)?.team.name,
    days_entered: earned.size,
    last_entered: earned.last().map((((_, _, date), _)) => date),
    points: earned.sum(((_, points)) => points),
    excused_days: days.count(date => excuse.is_in_any(excused, date)),
    is_excused_today: excuse.is_in_any(excused, season.today),
    waiting: if is_disabled { [] } else { excuses.waiting_among(requests, season) },
    may_decide: walker_id != user.id,
  }
}

fn declaration_of(db: State, user: User, number: Int, walker_id: Text) -> Declaration {
  saved = access.usual_of(db, user, number, walker_id)
    else fail calls.not_found("They've left the challenge.")
  Declaration { number, walker_id, usual: saved }
}

// allow(mass-assignment): What was seen is only compared with what's saved.
export mutation approve(staff: Staff, edit db: State, edit tx: Tx, seen: Seen<Declaration>) {
  spec key = (seen.value.number, seen.value.walker_id)
  claim if may_decide(old db, staff, old tx, seen.value) { succeeds }
  claim if succeeds { (old db).usual_at(key) == seen.value.usual }
  claim if succeeds {
    db.usual_at(key) == Usual { ..seen.value.usual, review: :approved }
  }

  claim usuals.changes_only_walker(old db, db, key) and identical(db.places, old db.places)

  decide(edit db, tx, User.of_staff(staff), seen, :approved)
}

// allow(mass-assignment): What was seen is only compared with what's saved.
export mutation send_back(
  staff: Staff,
  edit db: State,
  edit tx: Tx,
  seen: Seen<Declaration>,
  note: Note,
) {
  spec key = (seen.value.number, seen.value.walker_id)
  claim if may_decide(old db, staff, old tx, seen.value) { succeeds }
  claim if succeeds { (old db).usual_at(key) == seen.value.usual }
  claim if succeeds {
    db.usual_at(key) == Usual { ..seen.value.usual, review: :sent_back(note) }
  }

  claim if succeeds { usuals.is_unlocked(old db, key, tx.now) }
  claim usuals.changes_only_walker(old db, db, key)

  decide(edit db, tx, User.of_staff(staff), seen, :sent_back(note))
}

fn decide(edit db: State, tx: Tx, user: User, seen: Seen<Declaration>, review: Review) {
  Declaration { number, walker_id, .. } = seen.value
  if walker_id == tx.user_id {
    fail calls.forbidden("Another coordinator has to review your own usual day.")
  }

  season = challenges.still_open(db, number, tx.now)
  saved = declaration_of(db, user, number, walker_id)
  seen.check_unchanged(saved)
  usuals.check_unlocked(db, season, walker_id, saved.usual)
  db.usuals.put((number, walker_id), sealing.seal(walker_id, Usual { ..saved.usual, review }))
  if review is not :approved { db.places.remove((number, walker_id)) }
}

// A decision has to be accepted if it's about someone else's usual day, as that's saved now.
spec fn may_decide(db: State, staff: Staff, tx: Tx, seen: Declaration) -> Bool {
  key = (seen.number, seen.walker_id)
  staff.role >= Role.coordinator.rank()
    and seen.walker_id != tx.user_id
    and db.usual_at(key) == seen.usual
    and db.is_open(seen.number, tx.now)
    and usuals.is_unlocked(db, key, tx.now)
}
