// What's true of all the saved rows at once. It's proved of a new server here, and in rules.stet
// that every change keeps it. The invariants there test it of rows that another release saved.
part of state

pub spec fn State.is_valid(self) -> Bool {
  (every key: WalkerKey { @has_valid_walker(key) })
    and (every key: DayKey { @has_valid_day(key) })
    and every key: RequestKey { @has_valid_request(key) }
}

pub proof fn new_state_is_valid() { claim State {}.is_valid() }

// A walker owns their usual day. If they're on a team, it exists, and their usual day is approved.
spec fn State.has_valid_walker(self, key: WalkerKey) -> Bool {
  (if @usuals.row(key) is some(row) { row.owner == key.1 })
    and if @places.row(key) is some(team_id) {
      @teams.row((key.0, team_id)) is not none and @usual_at(key)?.review == :approved
    }
}

// A count is its walker's, is for a day of its challenge, and has just the points that it earns.
spec fn State.has_valid_day(self, key: DayKey) -> Bool {
  (number, walker_id, date) = key
  count = @counts.row(key) else return @points.row(key) is none
  challenge = @challenges.row(number) else return false
  declared = @usual_at((number, walker_id)) else return false
  count.owner == walker_id
    and challenge.first_day <= date <= challenge.last_day
    and @points.row(key) == scoring.points_for(declared.steps, inside(count))
}

// A walker owns their requests, which are numbered from 0. Each excuse comes from one of those, and
// its days have no count.
spec fn State.has_valid_request(self, key: RequestKey) -> Bool {
  row = @requests.row(key) else return @excuses.row(key) is none
  row.owner == key.1
    and @has_numbered_request(key)
    and if @excuses.row(key) is some(run) {
      every date: Date {
        if run.includes(date) { @counts.row((key.0, key.1, date)) is none }
      }
    }
}

pub spec fn State.has_numbered_request(self, key: RequestKey) -> Bool {
  @requests.row(key) is not none and 0 <= key.2 < @requests.count_in(:under((key.0, key.1)))
}

// ## How claims read the private rows

pub spec fn State.usual_at(self, key: WalkerKey) -> Usual? { inside(try @usuals.row(key)) }

pub spec fn State.count_at(self, key: DayKey) -> Steps? { inside(try @counts.row(key)) }

pub spec fn State.request_at(self, key: RequestKey) -> Request? { inside(try @requests.row(key)) }

// ## How claims read the excuses

pub spec fn State.is_excused_on(self, day: DayKey) -> Bool {
  any position: Int {
    @excuses.row((day.0, day.1, position)) is some(run) and run.first <= day.2 <= run.last
  }
}
