// Questions about the saved rows, which the rules and the rest of the server both ask.
part of state

// ## Where a challenge stands

fn State.phase_of(self, number: Int, now: Moment) -> Phase? {
  zones.phase(try @challenges.get(number), now)
}

pub fn State.has_started(self, number: Int, now: Moment) -> Bool {
  // The rules and the mutations both go by this, so only this claim would notice a slip in it.
  claim if @challenges.row(number) is some(challenge) {
    result == (number <= @last_started or zones.today(challenge, now) >= challenge.first_day)
  }

  number <= @last_started or (@phase_of(number, now) is some(phase) and phase is not :upcoming)
}

pub fn State.has_ended(self, number: Int, now: Moment) -> Bool {
  claim if @challenges.row(number) is some(challenge)
      and challenge.first_day <= challenge.last_day {
    result == (zones.today(challenge, now) > challenge.last_day)
  }

  @phase_of(number, now) is some(phase) and phase.has_ended()
}

// Only the latest challenge can be open, whatever the clock says.
pub fn State.is_open(self, number: Int, now: Moment) -> Bool {
  number == @challenges.size() and @phase_of(number, now) is some(phase) and phase is not :final
}

// From the start through the last day.
pub fn State.is_under_way(self, number: Int, now: Moment) -> Bool {
  @is_open(number, now) and @has_started(number, now) and not @has_ended(number, now)
}

// Whether these dates include every day that has a count in the challenge with this number.
pub fn State.counts_fit(self, number: Int, challenge: Challenge) -> Bool {
  claim result == every key: DayKey {
    if key.0 == number and @counts.row(key) is not none { challenge.includes(key.2) }
  }

  @counts.all().under(number).keys().all(key => challenge.includes(key.2))
}

// ## Walkers

pub fn State.is_approved(self, key: WalkerKey) -> Bool {
  @usuals.get(key) is some(row) and inside(row).review is :approved
}

pub fn State.team_name_of(self, key: WalkerKey) -> TeamName? {
  @teams.get((key.0, try @places.get(key)))?.name
}

// The runs of days for which this walker is excused.
pub fn State.excuses_of(self, walker: WalkerKey) -> List<Run> {
  claim every date: Date {
    excuse.is_in_any(result, date) == @is_excused_on((walker.0, walker.1, date))
  }

  rows = @excuses.all().under(walker).to_list()
  prove every (key, run) in rows { @excuses.row((walker.0, walker.1, key.2)) == run }
  prove every position: Int {
    if @excuses.row((walker.0, walker.1, position)) is some(run) {
      rows.any(row => row.0 == (walker.0, walker.1, position) and row.1 == run)
    }
  }

  rows.map(((_, run)) => run)
}

fn State.is_excused(self, day: DayKey) -> Bool {
  excuse.is_in_any(@excuses_of((day.0, day.1)), day.2)
}
