// Proves that what a walker is sent doesn't depend on anyone else's counts, usual days, notes or
// requests, in any challenge. Nothing calls this code. Add to it each new export that reads the
// challenge's tables and doesn't take `Staff`.
import calls { Seen }
import time { Date }
import server/backend { Now, User }
import ../share/excuse { Reason }
import ../share/scoring { Points, Steps, UsualSteps }
import ./challenges
import ./changes
import ./diaries { Diary }
import ./excuses { ListedRequest }
import ./race
import ./results
import ./roles { Role }
import ./state { DayKey, RequestKey, State, WalkerKey }
import ./usuals

// Whether the user is no coordinator, and these differ only in other people's private rows. This
// doesn't ask access.stet who may see what, or it would share a mistake there.
spec fn look_alike(user: User, db: State, other: State) -> Bool {
  user.role < Role.coordinator.rank()
    and db.is_valid()
    and other.is_valid()
    and identical(other, State {
      ..db,
      usuals: other.usuals,
      counts: other.counts,
      requests: other.requests,
    })
    and (every key: WalkerKey {
      if key.1 == user.id { identical(db.usuals.row(key), other.usuals.row(key)) }
    })
    and (every key: RequestKey {
      if key.1 == user.id { identical(db.requests.row(key), other.requests.row(key)) }
    })
    and every key: DayKey {
      if key.1 == user.id { identical(db.counts.row(key), other.counts.row(key)) }
    }
}

// A refusal can give a secret away too, so those are compared as well.
type Outcome<T, E> = replied(T) | refused(E)

fn outcome<T, E>(call: fn() -> T fails E) -> Outcome<T, E> {
  :replied(call() catch refusal { return :refused(refusal) })
}

// ## Queries

pub fn race_tells_nothing(
  user: User,
  db: State,
  other: State,
  now: Now,
  number: Int?,
) -> ProofOnly<Bool> fails nothing {
  proved require look_alike(user, db, other)
  claim result

  first = outcome(() => race.standings(user, db, now, number))
  second = outcome(() => race.standings(user, other, now, number))
  proof_only(identical(first, second))
}

pub fn results_tell_nothing(
  user: User,
  db: State,
  other: State,
  now: Now,
  number: Int,
) -> ProofOnly<Bool> fails nothing {
  proved require look_alike(user, db, other)
  claim result

  first = outcome(() => results.sheet(user, db, now, number))
  second = outcome(() => results.sheet(user, other, now, number))
  raced = outcome(() => race.standings(user, db, now, number))
  raced_in_other = outcome(() => race.standings(user, other, now, number))
  prove identical(raced, raced_in_other)
  prove (first is :replied(_)) == (second is :replied(_))
  if first is :replied(one) and second is :replied(two) and raced is :replied(some(shown)) {
    proof results.sheets_agree(user, db, other, shown, one, two)
  }

  proof_only(identical(first, second))
}

pub fn changes_tell_nothing(user: User, db: State, other: State, number: Int?) -> ProofOnly<Bool>
    fails nothing {
  proved require look_alike(user, db, other)
  claim result

  first = outcome(() => changes.list(user, db, number))
  second = outcome(() => changes.list(user, other, number))
  proof_only(identical(first, second))
}

pub fn challenges_tell_nothing(user: User, db: State, other: State, now: Now) -> ProofOnly<Bool>
    fails nothing {
  proved require look_alike(user, db, other)
  claim result

  first = outcome(() => (challenges.current(user, db, now), challenges.all(user, db, now)))
  second = outcome(() => (challenges.current(user, other, now), challenges.all(user, other, now)))
  proof_only(identical(first, second))
}

pub fn own_diary_tells_nothing(user: User, db: State, other: State, now: Now) -> ProofOnly<Bool>
    fails nothing {
  proved require look_alike(user, db, other)
  claim result

  first = outcome(() => diaries.mine(user, db, now))
  second = outcome(() => diaries.mine(user, other, now))
  if first is :replied(some(one)) and second is :replied(some(two)) {
    proof diaries_agree(user, db, other, one, two)
  }

  proof_only(identical(first, second))
}

pub fn any_diary_tells_nothing(
  user: User,
  db: State,
  other: State,
  now: Now,
  number: Int,
  walker_id: Text,
) -> ProofOnly<Bool> fails nothing {
  proved require look_alike(user, db, other)
  claim result

  first = outcome(() => diaries.of_walker(user, db, now, number, walker_id))
  second = outcome(() => diaries.of_walker(user, other, now, number, walker_id))
  if first is :replied(one) and second is :replied(two) {
    proof diaries_agree(user, db, other, one, two)
  }

  proof_only(identical(first, second))
}

// ## Mutations
//
// Each change that a walker can make to a challenge is a case of DiaryWrite or of ExcuseWrite.
// Those are two types because the prover finds no proof for all of their cases at once.

pub type DiaryWrite =
  | enter(Date, Steps)
  | enter_today(Date, Steps)
  | clear(Date)
  | declare(UsualSteps)
  | withdraw

fn send_diary_write(
  user: User,
  edit db: State,
  now: Now,
  number: Int,
  write: DiaryWrite,
) -> Points? {
  match write {
    :enter(date, steps) => return diaries.enter(user, edit db, now, number, date, steps)
    :enter_today(date, steps) => return diaries.enter_today(user, edit db, now, number, date, steps)
    :clear(date) => diaries.clear(user, edit db, now, number, date)
    :declare(steps) => usuals.declare(user, edit db, now, number, steps)
    :withdraw => usuals.withdraw(user, edit db, now, number)
  }

  none
}

pub fn diary_writes_tell_nothing(
  user: User,
  edit db: State,
  edit other: State,
  now: Now,
  number: Int,
  write: DiaryWrite,
) -> ProofOnly<Bool> fails nothing {
  proved require look_alike(user, db, other)
  claim result

  prove (db.counts.count_under((number, user.id)) == 0)
    == (other.counts.count_under((number, user.id)) == 0)
  proof holds_agree(user, db, other, number, true)
  proof holds_agree(user, db, other, number, false)
  prove db.has_ended(number, now) == other.has_ended(number, now)
  prove db.is_open(number, now) == other.is_open(number, now)
  first = outcome(() => send_diary_write(user, edit db, now, number, write))
  second = outcome(() => send_diary_write(user, edit other, now, number, write))
  prove (first is :replied(_)) == (second is :replied(_))
  proof_only(identical(first, second))
}

pub type ExcuseWrite =
  | ask(Date, Date, Reason)
  | withdraw(Int)
  | end_early(Seen<ListedRequest>, Date)

fn send_excuse_write(user: User, edit db: State, now: Now, number: Int, write: ExcuseWrite) {
  match write {
    :ask(first, last, reason) => excuses.ask(user, edit db, now, number, first, last, reason)
    :withdraw(position) => excuses.withdraw(user, edit db, now, number, position)
    :end_early(seen, back_on) => excuses.end_early(user, edit db, now, seen, back_on)
  }
}

// This is only a step in the proof below, which takes much longer without it.
spec fn accepts(user: User, db: State, now: Moment, number: Int, write: ExcuseWrite) -> Bool {
  match write {
    :ask(first, last, _) => excuses.may_ask(db, (number, user.id), now, first, last)
    :withdraw(position) => db.is_under_way(number, now)
      and db.request_at((number, user.id, position))?.outcome == :waiting
    :end_early(seen, back_on) => excuses.may_end(db, user, now, seen.value, back_on)
  }
}

pub fn excuse_writes_tell_nothing(
  user: User,
  edit db: State,
  edit other: State,
  now: Now,
  number: Int,
  write: ExcuseWrite,
) -> ProofOnly<Bool> fails nothing {
  proved require look_alike(user, db, other)
  claim result

  proof holds_agree(user, db, other, number, false)
  prove db.is_under_way(number, now) == other.is_under_way(number, now)
  prove accepts(user, db, now, number, write) == accepts(user, other, now, number, write)
  spec is_accepted = accepts(user, db, now, number, write)
  first = outcome(() => send_excuse_write(user, edit db, now, number, write))
  prove (first is :replied(_)) == is_accepted
  second = outcome(() => send_excuse_write(user, edit other, now, number, write))
  prove (second is :replied(_)) == is_accepted
  proof_only(identical(first, second))
}

// ## Lemmas

proof fn diaries_agree(user: User, db: State, other: State, one: Diary, two: Diary) {
  require look_alike(user, db, other) and one.season == two.season
  require one.is_as_saved(db, user.id) and two.is_as_saved(other, user.id)
  claim identical(one, two)

  requests_agree(user, db, other, one.season.number, one.requests, two.requests)
}

proof fn requests_agree(
  user: User,
  db: State,
  other: State,
  number: Int,
  one: [ListedRequest],
  two: [ListedRequest],
) {
  require look_alike(user, db, other)
  require excuses.are_the_requests(db, number, user.id, one)
  require excuses.are_the_requests(other, number, user.id, two)
  claim identical(one, two)

  each_request_is_in(user, db, other, number, one, two)
  each_request_is_in(user, other, db, number, two, one)

  same_members_sorted(one, two, (a, b) => a.position < b.position)
}

proof fn each_request_is_in(
  user: User,
  db: State,
  other: State,
  number: Int,
  one: [ListedRequest],
  two: [ListedRequest],
) {
  require look_alike(user, db, other)
  require excuses.are_the_requests(db, number, user.id, one)
  require excuses.are_the_requests(other, number, user.id, two)
  claim every it in one { two.has(it) }

  prove every it in one { two.has(it) } by {
    prove other.requests.row((number, user.id, it.position)) is not none
    prove it.position < other.requests.count_in(:under((number, user.id)))
    prove two.any(found => found.position == it.position)
    prove every found in two {
      if found.position == it.position { identical(found, it) }
    }
  }
}

proof fn holds_agree(user: User, db: State, other: State, number: Int, has_ended: Bool) {
  require look_alike(user, db, other)
  claim every date: Date {
    excuses.hold_on(db, (number, user.id, date), has_ended)
      == excuses.hold_on(other, (number, user.id, date), has_ended)
  }
}
