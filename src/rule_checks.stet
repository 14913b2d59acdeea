// What each rule in rules.stet means. Each looks only at the rows that a change has touched.
part of state

// A walker only leaves their team by giving up their approval, which they can't once it's locked.
fn organizes_as_coordinator(
  before: State,
  after: State,
  user_id: Str,
  is_coordinator: Bool,
) -> Bool {
  after.challenges.all_changes(before.challenges, (_, _, _) => is_coordinator)
    and after.teams.all_changes(before.teams, (_, _, _) => is_coordinator)
    and after.places.all_changes(before.places, (key, _, place) => {
      is_coordinator or (place is none and key.1 == user_id and not after.is_approved(key))
    })
}

fn keeps_start(before: State, after: State, now: Moment) -> Bool {
  after.challenges.all_changes(before.challenges, (number, old_challenge, new_challenge) => {
    earlier = old_challenge else return true
    later = new_challenge else return false
    (not before.has_started(number, now) and before.counts.count_under(number) == 0)
      or (later.first_day == earlier.first_day and later.zone == earlier.zone)
  })
}

fn records_real_starts(before: State, after: State, now: Moment) -> Bool {
  after.last_started >= before.last_started and before.has_started(after.last_started, now)
}

fn keeps_results(before: State, after: State, now: Moment) -> Bool {
  after.challenges.all_changes(before.challenges, (number, old_row, _) => {
    old_row is none or before.is_open(number, now)
  })
    and after.usuals.all_changes(before.usuals, (key, _, _) => before.is_open(key.0, now))
    and after.teams.all_changes(before.teams, (key, _, _) => before.is_open(key.0, now))
    and after.places.all_changes(before.places, (key, _, _) => before.is_open(key.0, now))
    and after.counts.all_changes(before.counts, (key, _, _) => before.is_open(key.0, now))
    and after.points.all_changes(before.points, (key, _, _) => before.is_open(key.0, now))
}

fn keeps_teams_and_dates(before: State, after: State, now: Moment) -> Bool {
  after.places.all_changes(before.places, (key, _, _) => not before.has_ended(key.0, now))
    and after.challenges.all_changes(before.challenges, (number, old_row, new_row) => {
      earlier = old_row else return true
      later = new_row else return false
      not before.has_ended(number, now) or later == (Challenge { ..earlier, name: later.name })
    })
}

fn lists_each_change(before: State, after: State, now: Moment) -> Bool {
  after.places.all_changes(before.places, (key, _, _) => {
    not before.has_started(key.0, now) or adds_one_line(before, after, key)
  })
    and after.challenges.all_changes(before.challenges, (number, old_row, new_row) => {
      earlier = old_row else return true
      new_row?.last_day == earlier.last_day
        or not before.has_started(number, now)
        or adds_one_line(before, after, (number, ""))
    })
}

fn lists_each_excuse(before: State, after: State) -> Bool {
  after.excuses.all_changes(before.excuses, ((number, walker_id, _), old_run, new_run) => {
    line = after.lines.get((number, walker_id, before.lines.size())) else return false
    adds_one_line(before, after, (number, walker_id))
      and not before.lines.has((number, walker_id, before.lines.size()))
      and describes(line.change, old_run, new_run)
  })
}

// Whether this gives just the days by which an excuse has changed.
fn describes(change: Change, old_run: Run?, new_run: Run?) -> Bool {
  match change {
    :excused(days) => old_run is none and new_run == days
    :counted_again(days) => {
      earlier = old_run else return false
      later = new_run else return days == earlier
      time.days_between(later.last, days.first) == 1 and days.last == earlier.last
    }
    :team(_, _) | :last_day(_, _) => false
  }
}

fn adds_one_line(before: State, after: State, about: (Int, Text)) -> Bool {
  after.lines.count_under(about) == before.lines.count_under(about) + 1
}

fn lines_are_true(before: State, after: State, user_id: Str, now: Moment) -> Bool {
  after.lines.all_changes(before.lines, ((number, walker_id, _), _, row) => {
    line = row else return true
    challenge = before.challenges.get(number) else return false
    before.has_started(number, now)
      and line.date == zones.today(challenge, now)
      and line.author_id == user_id
      and makes_change(before, after, (number, walker_id), line.change)
  })
}

fn makes_change(before: State, after: State, about: (Int, Text), change: Change) -> Bool {
  match change {
    :team(from, to) => before.places.get(about) != after.places.get(about)
      and before.team_name_of(about) == from
      and after.team_name_of(about) == to
    :last_day(from, to) => about.1 == ""
      and from != to
      and before.challenges.get(about.0)?.last_day == from
      and after.challenges.get(about.0)?.last_day == to

    // So that one line can't stand for a move or a new last day as well.
    :excused(_) | :counted_again(_) => before.places.get(about) == after.places.get(about)
      and before.challenges.get(about.0) == after.challenges.get(about.0)
      and changes_an_excuse(before, after, about, change)
  }
}

fn changes_an_excuse(before: State, after: State, walker: WalkerKey, change: Change) -> Bool {
  not after.excuses.all_changes(before.excuses, (key, old_run, new_run) => {
    (key.0, key.1) != walker or not describes(change, old_run, new_run)
  })
}

fn plans_in_turn(before: State, after: State, now: Moment) -> Bool {
  latest = before.challenges.size()
  after.challenges.all_changes(before.challenges, (number, old_row, _) => {
    old_row is not none or (number == latest + 1 and not before.is_open(latest, now))
  })
}

fn sets_no_past_dates(before: State, after: State, now: Moment) -> Bool {
  after.challenges.all_changes(before.challenges, (_, earlier, new_row) => {
    later = new_row else return true
    today = zones.today(later, now)
    keeps_first_day = earlier?.first_day == later.first_day and earlier?.zone == later.zone
    (keeps_first_day or later.first_day >= today)
      and (earlier?.last_day == later.last_day or later.last_day >= today)
  })
}

fn lengths_are_allowed(before: State, after: State) -> Bool {
  after.challenges.all_new_values(
    before.challenges,
    it => time.days_between(it.first_day, it.last_day) + 1,
    days => 1 <= days <= 100,
  )
}

fn owners_match(before: State, after: State) -> Bool {
  after.usuals.all_changes(before.usuals, (key, _, row) => row is none or row?.owner == key.1)
    and after.counts.all_changes(before.counts, (key, _, row) => row is none or row?.owner == key.1)
    and after.requests.all_changes(before.requests, (key, _, row) => {
      row is none or row?.owner == key.1
    })
}

fn declares_own_usual(before: State, after: State, user_id: Str) -> Bool {
  after.usuals.all_changes(before.usuals, (key, old_row, new_row) => {
    key.1 == user_id
      or (old_row is some(earlier)
        and new_row is some(later)
        and inside(earlier).steps == inside(later).steps)
  })
}

// Since only the walker can change the figure, it follows that a new one waits for approval.
fn reviews_for_another(before: State, after: State, user_id: Str, is_coordinator: Bool) -> Bool {
  after.usuals.all_changes(before.usuals, (key, _, new_row) => {
    row = new_row else return true
    inside(row).review is :waiting or (is_coordinator and key.1 != user_id)
  })
}

fn keeps_approved_usuals(before: State, after: State, now: Moment) -> Bool {
  after.usuals.all_changes(before.usuals, (key, old_row, _) => {
    row = old_row else return true
    inside(row).review is not :approved or not before.has_started(key.0, now)
  })
}

fn enters_real_days(before: State, after: State, now: Moment) -> Bool {
  after.counts.all_changes(before.counts, ((number, walker_id, date), _, row) => {
    if row is none { return true }
    challenge = after.challenges.get(number) else return false
    after.places.has((number, walker_id))
      and challenge.first_day <= date <= challenge.last_day
      and date <= zones.today(challenge, now)
  })
}

fn asks_for_own_days(before: State, after: State, user_id: Str) -> Bool {
  after.requests.all_changes(before.requests, ((number, walker_id, _), old_row, new_row) => {
    if old_row is not none { return true }
    request = inside(new_row else return true)
    challenge = after.challenges.get(number) else return false
    walker_id == user_id
      and after.places.has((number, walker_id))
      and request.outcome is :waiting
      and challenge.first_day <= request.days.first
      and request.days.last <= challenge.last_day
  })
}

// Nothing but its outcome ever changes, and that only once.
fn settles_requests(before: State, after: State, user_id: Str, is_coordinator: Bool) -> Bool {
  after.requests.all_changes(before.requests, (key, old_row, new_row) => {
    earlier = inside(old_row else return true)
    later = inside(new_row else return false)
    earlier == (Request { ..later, outcome: :waiting }) and match later.outcome {
      :waiting => true
      :withdrawn => key.1 == user_id
      :declined(_) | :approved => is_coordinator and key.1 != user_id
    }
  })
}

fn excuses_what_was_approved(before: State, after: State) -> Bool {
  after.excuses.all_changes(before.excuses, (key, old_run, new_run) => {
    if old_run is not none { return true }
    run = new_run else return true
    asked = inside(before.requests.get(key) else return false)
    settled = inside(after.requests.get(key) else return false)
    asked.outcome is :waiting
      and settled.outcome is :approved
      and run == asked.days
      and run.dates().all(date => not before.is_excused((key.0, key.1, date)))
  })
}

fn only_ends_early(before: State, after: State, user_id: Str, is_coordinator: Bool) -> Bool {
  after.excuses.all_changes(before.excuses, (key, old_run, new_run) => {
    earlier = old_run else return true
    if key.1 != user_id and not is_coordinator { return false }
    later = new_run else return true
    later.first == earlier.first and later.last < earlier.last
  })
}

fn requests_are_numbered(before: State, after: State) -> Bool {
  after.requests.all_changes(before.requests, (key, old_row, new_row) => {
    new_row is not none
      and (old_row is not none or 0 <= key.2 < after.requests.count_under((key.0, key.1)))
  }) and after.excuses.all_changes(before.excuses, (key, _, _) => after.requests.has(key))
}

fn excused_days_are_blank(before: State, after: State) -> Bool {
  after.counts.all_changes(before.counts, (key, _, row) => row is none or not after.is_excused(key))
    and after.excuses.all_changes(before.excuses, (key, old_run, new_run) => {
      run = new_run else return true
      run.dates()
        .all(date => old_run?.includes(date) == true or not after.counts.has((key.0, key.1, date)))
    })
}

fn excuses_in_time(before: State, after: State, now: Moment) -> Bool {
  after.requests.all_changes(before.requests, (key, _, _) => before.is_under_way(key.0, now))
    and after.excuses.all_changes(before.excuses, (key, _, _) => before.is_under_way(key.0, now))
}

fn members_are_approved(before: State, after: State) -> Bool {
  after.places.all_changes(before.places, (key, _, _) => after.is_approved_if_placed(key))
    and after.usuals.all_changes(before.usuals, (key, _, _) => after.is_approved_if_placed(key))
}

fn teams_exist(before: State, after: State) -> Bool {
  after.places.all_changes(before.places, (key, _, place) => {
    team_id = place else return true
    after.teams.has((key.0, team_id))
  })
    and after.teams.all_changes(before.teams, (key, _, row) => {
      row is not none or after.places.count_by(it => it.team, key) == 0
    })
}

fn points_follow(before: State, after: State) -> Bool {
  after.counts.all_changes(before.counts, (key, _, _) => after.is_scored_right(key))
    and after.points.all_changes(before.points, (key, _, _) => after.is_scored_right(key))
    and after.usuals.all_changes(before.usuals, (key, old_row, _) => {
      old_row is none or after.counts.count_under(key) == 0
    })
}

// A new challenge has no counts, apart from any that are new too.
fn counts_stay_within(before: State, after: State) -> Bool {
  after.counts.all_changes(before.counts, (key, _, _) => after.is_within_if_entered(key))
    and after.challenges.all_changes(before.challenges, (number, old_row, new_row) => {
      old_row is none or (new_row is some(challenge) and after.counts_fit(number, challenge))
    })
}

// ## What the rules look up

// Whether these dates include every day that has a count in the challenge with this number.
pub fn State.counts_fit(self, number: Int, challenge: Challenge) -> Bool {
  claim result == every key: DayKey {
    if key.0 == number and @counts.row(key) is not none { challenge.includes(key.2) }
  }

  @counts.all().under(number).keys().all(key => challenge.includes(key.2))
}

fn State.is_within_if_entered(self, key: DayKey) -> Bool {
  not @counts.has(key) or @challenges.get(key.0)?.includes(key.2) == true
}

fn State.is_scored_right(self, key: DayKey) -> Bool {
  count = @counts.get(key) else return not @points.has(key)
  declared = @usuals.get((key.0, key.1)) else return false
  @points.get(key) == scoring.points_for(inside(declared).steps, inside(count))
}

fn State.is_approved_if_placed(self, key: WalkerKey) -> Bool {
  not @places.has(key) or @is_approved(key)
}

pub fn State.is_approved(self, key: WalkerKey) -> Bool {
  @usuals.get(key) is some(row) and inside(row).review is :approved
}

// The runs of days for which this walker is excused.
pub fn State.excuses_of(self, walker: WalkerKey) -> List<Run> {
  claim every date: Date {
    excuse.is_in_any(result, date) == @is_excused_on((walker.0, walker.1, date))
  }

  rows = @excuses.all().under(walker).to_list()
  prove every (key, run) in rows { @excuses.row((walker.0, walker.1, key.2)) == run }
  prove every position: Int {
    if @excuses.row((walker.0, walker.1, position)) is some(run) {
      rows.any(row => row.0 == (walker.0, walker.1, position) and row.1 == run)
    }
  }

  rows.map(((_, run)) => run)
}

fn State.is_excused(self, day: DayKey) -> Bool {
  excuse.is_in_any(@excuses_of((day.0, day.1)), day.2)
}

pub fn State.team_name_of(self, key: WalkerKey) -> TeamName? {
  @teams.get((key.0, try @places.get(key)))?.name
}

fn State.phase_of(self, number: Int, now: Moment) -> Phase? {
  zones.phase(try @challenges.get(number), now)
}

pub fn State.has_started(self, number: Int, now: Moment) -> Bool {
  // The rules and the mutations both go by this, so only this claim would notice a slip in it.
  claim if @challenges.row(number) is some(challenge) {
    result == (number <= @last_started or zones.today(challenge, now) >= challenge.first_day)
  }

  number <= @last_started or (@phase_of(number, now) is some(phase) and phase is not :upcoming)
}

pub fn State.has_ended(self, number: Int, now: Moment) -> Bool {
  claim if @challenges.row(number) is some(challenge)
      and challenge.first_day <= challenge.last_day {
    result == (zones.today(challenge, now) > challenge.last_day)
  }

  @phase_of(number, now) is some(phase) and phase.has_ended()
}

// Only the latest challenge can be open, whatever the clock says.
pub fn State.is_open(self, number: Int, now: Moment) -> Bool {
  number == @challenges.size() and @phase_of(number, now) is some(phase) and phase is not :final
}

// From the start through the last day.
pub fn State.is_under_way(self, number: Int, now: Moment) -> Bool {
  @is_open(number, now) and @has_started(number, now) and not @has_ended(number, now)
}
