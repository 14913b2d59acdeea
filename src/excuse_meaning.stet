// What the claims in excuses.stet mean.
part of excuses

pub spec fn ListedRequest.is_as_saved(self, db: State) -> Bool {
  db.request_at(@row_key()) == @request and db.excuses.row(@row_key()) == @excused
}

// These are this walker's requests, in order. validity.stet says that none has any other position.
pub spec fn are_the_requests(
  db: State,
  number: Int,
  walker_id: Text,
  listed: [ListedRequest],
) -> Bool {
  are_requests_before(
    db,
    (number, walker_id),
    db.requests.count_in(:under((number, walker_id))),
    listed,
  )
}

spec fn are_requests_before(
  db: State,
  walker: WalkerKey,
  end: Int,
  listed: [ListedRequest],
) -> Bool {
  (every it in listed {
    (it.number, it.walker_id) == walker and 0 <= it.position < end and it.is_as_saved(db)
  })
    and (every position: Int {
      if 0 <= position < end and db.requests.row((walker.0, walker.1, position)) is not none {
        listed.any(it => it.position == position)
      }
    })
    and every later in 0..listed.size {
      every earlier in 0..later { listed[earlier].position < listed[later].position }
    }
}

pub spec fn hold_on(db: State, day: DayKey, has_ended: Bool) -> Hold? {
  (number, walker_id, date) = day
  if any position: Int { excuses_on(db, (number, walker_id, position), date) } { return :excused }
  if has_ended { return none }
  if any position: Int { waits_on(db, (number, walker_id, position), date) } {
    :waiting
  } else {
    none
  }
}

spec fn excuses_on(db: State, key: RequestKey, date: Date) -> Bool {
  db.has_numbered_request(key)
    and db.excuses.row(key) is some(run)
    and run.first <= date <= run.last
}

spec fn waits_on(db: State, key: RequestKey, date: Date) -> Bool {
  db.has_numbered_request(key)
    and db.request_at(key) is some(request)
    and request.outcome is :waiting
    and request.days.first <= date <= request.days.last
}

spec fn is_taken(db: State, walker: WalkerKey, date: Date, holds: Holds) -> Bool {
  db.counts.row((walker.0, walker.1, date)) is not none or holds.on(date) is not none
}

pub spec fn may_ask(db: State, walker: WalkerKey, now: Moment, first: Date, last: Date) -> Bool {
  challenge = db.challenges.row(walker.0) else return false
  db.is_under_way(walker.0, now)
    and db.places.row(walker) is not none
    and challenge.first_day <= first <= last <= challenge.last_day
    and every date: Date {
      day = (walker.0, walker.1, date)
      if first <= date <= last {
        db.counts.row(day) is none and hold_on(db, day, false) is none
      }
    }
}

spec fn may_decide(db: State, staff: Staff, tx: Tx, seen: ListedRequest) -> Bool {
  staff.role >= Role.coordinator.rank()
    and seen.walker_id != tx.user_id
    and db.is_under_way(seen.number, tx.now)
    and seen.is_as_saved(db)
    and seen.request.outcome is :waiting
}

// None of these days has a count, or is excused.
spec fn is_blank(db: State, key: RequestKey, days: Run) -> Bool {
  every date: Date {
    day = (key.0, key.1, date)
    if days.includes(date) { db.counts.row(day) is none and not db.is_excused_on(day) }
  }
}

pub spec fn may_end(
  db: State,
  user: User,
  now: Moment,
  seen: ListedRequest,
  back_on: Date,
) -> Bool {
  (user.id == seen.walker_id or user.role >= Role.coordinator.rank())
    and db.is_under_way(seen.number, now)
    and seen.is_as_saved(db)
    and seen.excused is some(days)
    and days.first <= back_on <= days.last
}

spec fn changes_only_request(before: State, after: State, key: RequestKey) -> Bool {
  after.requests.differs_only_at(before.requests, key)
    and identical(after, State { ..before, requests: after.requests })
}

spec fn changes_only_excuse(before: State, after: State, key: RequestKey) -> Bool {
  after.requests.differs_only_at(before.requests, key)
    and after.excuses.differs_only_at(before.excuses, key)
    and identical(after, State {
      ..before,
      requests: after.requests,
      excuses: after.excuses,
      lines: after.lines,
    })
}

pub proof fn holds_follow_the_rows(
  db: State,
  season: Season,
  walker_id: Text,
  listed: [ListedRequest],
) {
  require are_the_requests(db, season.number, walker_id, listed)
  claim every date: Date {
    holds_among(listed, season).on(date)
      == hold_on(db, (season.number, walker_id, date), season.phase.has_ended())
  }
}
