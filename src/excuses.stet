// Asking to be excused for some days, and what can then be done about it.
part excuse_meaning

import calls { Seen }
import time { Date }
import zone
import server/backend { Now, Staff, Tx, User }
import ../share/excuse { Hold, Holds, Outcome, Reason, Request, Run }
import ../share/usual { Note }
import ./access
import ./roles { Role }
import ./challenges { Season }
import ./changes
import ./sealing
import ./state { DayKey, RequestKey, State, WalkerKey }

// A request, as its walker and the coordinators see it. `excused` has the days that it excuses now.
pub data ListedRequest {
  number: Int,
  walker_id: Text,
  key position: Int,
  request: Request,
  excused: Run?,
}

fn ListedRequest.row_key(self) -> RequestKey { (@number, @walker_id, @position) }

// A walker's requests, oldest first.
pub fn requests_of(db: State, user: User, number: Int, walker_id: Text) -> List<ListedRequest> {
  claim if access.may_see_steps(user, walker_id) { succeeds }
  claim if succeeds { are_the_requests(db, number, walker_id, result) }

  var listed = List<ListedRequest>()
  for position in 0..db.requests.count_under((number, walker_id)) {
    invariant are_requests_before(db, (number, walker_id), position, listed)

    key = (number, walker_id, position)
    if db.requests.has(key) { listed.push(describe(db, user, key)) }
  }

  listed
}

fn describe(db: State, user: User, key: RequestKey) -> ListedRequest {
  claim succeeds == (access.may_see_steps(user, key.1) and db.requests.row(key) is not none)
  claim if succeeds { result.row_key() == key and result.is_as_saved(db) }

  (number, walker_id, position) = key
  request = access.request_at(db, user, key) else fail calls.not_found("There's no such request.")
  ListedRequest { number, walker_id, position, request, excused: db.excuses.get(key) }
}

// Those that are still waiting. After the last day, they've all lapsed.
pub fn waiting_among(listed: [ListedRequest], season: Season) -> List<ListedRequest> {
  listed.filter(it => it.request.outcome is :waiting and not season.phase.has_ended())
}

pub fn holds_of(db: State, user: User, season: Season, walker_id: Text) -> Holds {
  claim if access.may_see_steps(user, walker_id) { succeeds }
  claim if succeeds {
    every date: Date {
      result.on(date) == hold_on(db, (season.number, walker_id, date), season.phase.has_ended())
    }
  }

  holds_among(requests_of(db, user, season.number, walker_id), season)
}

pub fn holds_among(listed: [ListedRequest], season: Season) -> Holds {
  Holds {
    waiting: waiting_among(listed, season).map(it => it.request.days),
    excused: listed.filter_map(it => it.excused),
  }
}

export mutation ask(
  user: User,
  edit db: State,
  now: Now,
  number: Int,
  first: Date,
  last: Date,
  reason: Reason,
) {
  spec added = (number, user.id, (old db).requests.count_under((number, user.id)))
  claim succeeds == may_ask(old db, (number, user.id), now, first, last)
  claim if succeeds {
    db.request_at(added) == Request { days: Run { first, last }, reason, outcome: :waiting }
  }

  claim changes_only_request(old db, db, added)

  season = under_way(db, number, now)
  if not db.places.has((number, user.id)) {
    fail calls.forbidden("You can ask once a coordinator has placed you on a team.")
  }

  if not season.challenge.includes(first) {
    fail calls.invalid("That day isn't part of the challenge.", field: "first")
  }

  if not season.challenge.includes(last) {
    fail calls.invalid("That day isn't part of the challenge.", field: "last")
  }

  if last < first {
    fail calls.invalid("The last day can't be before the first.", field: "last")
  }

  days = Run { first, last }
  check_are_free(db, (number, user.id), days, holds_of(db, user, season, user.id))
  key = (number, user.id, db.requests.count_under((number, user.id)))
  db.requests.insert(key, sealing.seal(user.id, Request { days, reason, outcome: :waiting }))
}

export mutation withdraw(user: User, edit db: State, now: Now, number: Int, position: Int) {
  spec key = (number, user.id, position)
  claim succeeds
    == ((old db).is_under_way(number, now) and (old db).request_at(key)?.outcome == :waiting)
  claim if succeeds { db.request_at(key)?.outcome == :withdrawn }
  claim changes_only_request(old db, db, key)

  _ = under_way(db, number, now)
  settle(edit db, describe(db, user, (number, user.id, position)), :withdrawn)
}

// allow(mass-assignment): What was seen is only compared with what's saved.
export mutation approve(staff: Staff, edit db: State, edit tx: Tx, seen: Seen<ListedRequest>) {
  spec key = seen.value.row_key()
  claim if may_decide(old db, staff, old tx, seen.value)
      and is_blank(old db, key, seen.value.request.days) {
    succeeds
  }

  claim if succeeds {
    seen.value.is_as_saved(old db) and (old db).is_under_way(key.0, (old tx).now)
  }

  claim if succeeds {
    db.request_at(key) == (Request { ..seen.value.request, outcome: :approved })
      and db.excuses.row(key) == seen.value.request.days
  }

  claim changes_only_excuse(old db, db, key)

  (season, saved) = decide(edit db, tx, User.of_staff(staff), seen, :approved)
  (walker_id, days) = (saved.walker_id, saved.request.days)

  // A day can get a count once its request has lapsed, and the clock may since have been set back.
  excused = db.excuses_of((season.number, walker_id))
  check_are_free(db, (season.number, walker_id), days, Holds { waiting: [], excused })
  db.excuses.insert(saved.row_key(), days)
  changes.record(edit db, season, tx.user_id, walker_id, :excused(days))
}

// allow(mass-assignment): What was seen is only compared with what's saved.
export mutation decline(
  staff: Staff,
  edit db: State,
  edit tx: Tx,
  seen: Seen<ListedRequest>,
  note: Note?,
) {
  spec key = seen.value.row_key()
  claim if may_decide(old db, staff, old tx, seen.value) { succeeds }
  claim if succeeds {
    seen.value.is_as_saved(old db) and (old db).is_under_way(key.0, (old tx).now)
  }

  claim if succeeds {
    db.request_at(key) == Request { ..seen.value.request, outcome: :declined(note) }
  }

  claim changes_only_request(old db, db, key)

  _ = decide(edit db, tx, User.of_staff(staff), seen, :declined(note))
}

fn decide(
  edit db: State,
  tx: Tx,
  user: User,
  seen: Seen<ListedRequest>,
  outcome: Outcome,
) -> (Season, ListedRequest) {
  if seen.value.walker_id == tx.user_id {
    fail calls.forbidden("Another coordinator has to decide your own request.")
  }

  season = under_way(db, seen.value.number, tx.now)
  saved = describe(db, user, seen.value.row_key())
  seen.check_unchanged(saved)
  settle(edit db, saved, outcome)
  (season, saved)
}

fn settle(edit db: State, saved: ListedRequest, outcome: Outcome) {
  if saved.request.outcome is not :waiting {
    fail calls.invalid("That request is no longer waiting.")
  }

  settled = Request { ..saved.request, outcome }
  db.requests.put(saved.row_key(), sealing.seal(saved.walker_id, settled))
}

// `back_on` is the first of the excuse's days to count again.
// allow(mass-assignment): What was seen is only compared with what's saved.
export mutation end_early(
  user: User,
  edit db: State,
  now: Now,
  seen: Seen<ListedRequest>,
  back_on: Date,
) {
  spec key = seen.value.row_key()
  claim succeeds == may_end(old db, user, now, seen.value, back_on)
  claim if succeeds {
    every date: Date {
      (db.excuses.row(key)?.includes(date) == true)
        == (seen.value.excused?.includes(date) == true and date < back_on)
    }
  }

  claim changes_only_excuse(old db, db, key) and identical(db.requests, old db.requests)

  if not access.may_see_steps(user, seen.value.walker_id) {
    fail calls.forbidden("Only the walker or a coordinator can end an excuse.")
  }

  season = under_way(db, seen.value.number, now)
  saved = describe(db, user, seen.value.row_key())
  seen.check_unchanged(saved)
  days = saved.excused else fail calls.invalid("That request doesn't excuse any days.")
  if not days.includes(back_on) {
    fail calls.invalid("Choose one of the excused days.", field: "back_on")
  }

  if back_on == days.first {
    db.excuses.remove(saved.row_key())
  } else {
    last = back_on.plus_days(-1) else panic("the excuse has an earlier day")
    prove last.day_number() == back_on.day_number() - 1
    prove every date: Date { (date <= last) == (date < back_on) } by {
      time.epoch_day_is_monotonic(last, date)
      time.epoch_day_is_monotonic(date, back_on)
    }

    db.excuses.put(saved.row_key(), Run { ..days, last })
  }

  freed = Run { ..days, first: back_on }
  changes.record(edit db, season, user.id, saved.walker_id, :counted_again(freed))
}

fn under_way(db: State, number: Int, now: Moment) -> Season {
  season = challenges.still_open(db, number, now)
  if not season.has_started { fail calls.invalid("The challenge hasn't started yet.") }
  if season.phase.has_ended() {
    fail calls.invalid("The last day has ended, so excuses are fixed, and requests have lapsed.")
  }

  season
}

fn check_are_free(db: State, walker: WalkerKey, days: Run, holds: Holds) {
  date = first_taken(db, walker, days, holds) else return
  why = match holds.on(date) {
    some(:waiting) => "is already in a request that's waiting"
    some(:excused) => "is already excused"
    none => "already has a count"
  }

  fail calls.invalid("{zone.format("%B %-d", date.start_of_day())} {why}.")
}

// The first of these days that has a count or is held.
fn first_taken(db: State, walker: WalkerKey, days: Run, holds: Holds) -> Date? {
  claim if result is some(date) { days.includes(date) and is_taken(db, walker, date, holds) }
  claim every date: Date {
    if days.includes(date) and is_taken(db, walker, date, holds) {
      result is some(first) and first <= date
    }
  }

  days.dates()
    .first_where(date => db.counts.has((walker.0, walker.1, date)) or holds.on(date) is not none)
}
