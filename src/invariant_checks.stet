// What each invariant in rules.stet means, in the same order. Each looks only at the rows that a
// change has touched. When a new release starts, `before` is empty, so that's all of them.
part of state

// ## Private rows

fn owners_match(before: State, after: State) -> Bool {
  after.usuals.all_changes(before.usuals, (key, _, row) => row is none or row?.owner == key.1)
    and after.counts.all_changes(before.counts, (key, _, row) => row is none or row?.owner == key.1)
    and after.requests.all_changes(before.requests, (key, _, row) => {
      row is none or row?.owner == key.1
    })
}

// ## Teams

fn members_are_approved(before: State, after: State) -> Bool {
  after.places.all_changes(before.places, (key, _, _) => after.is_approved_if_placed(key))
    and after.usuals.all_changes(before.usuals, (key, _, _) => after.is_approved_if_placed(key))
}

fn State.is_approved_if_placed(self, key: WalkerKey) -> Bool {
  not @places.has(key) or @is_approved(key)
}

fn teams_exist(before: State, after: State) -> Bool {
  after.places.all_changes(before.places, (key, _, place) => {
    team_id = place else return true
    after.teams.has((key.0, team_id))
  })
    and after.teams.all_changes(before.teams, (key, _, row) => {
      row is not none or after.places.count_by(it => it.team, key) == 0
    })
}

// ## Steps

fn points_follow(before: State, after: State) -> Bool {
  after.counts.all_changes(before.counts, (key, _, _) => after.is_scored_right(key))
    and after.points.all_changes(before.points, (key, _, _) => after.is_scored_right(key))
    and after.usuals.all_changes(before.usuals, (key, old_row, _) => {
      old_row is none or after.counts.count_under(key) == 0
    })
}

fn State.is_scored_right(self, key: DayKey) -> Bool {
  count = @counts.get(key) else return not @points.has(key)
  declared = @usuals.get((key.0, key.1)) else return false
  @points.get(key) == scoring.points_for(inside(declared).steps, inside(count))
}

// A new challenge has no counts, apart from any that are new too.
fn counts_stay_within(before: State, after: State) -> Bool {
  after.counts.all_changes(before.counts, (key, _, _) => after.is_within_if_entered(key))
    and after.challenges.all_changes(before.challenges, (number, old_row, new_row) => {
      old_row is none or (new_row is some(challenge) and after.counts_fit(number, challenge))
    })
}

fn State.is_within_if_entered(self, key: DayKey) -> Bool {
  not @counts.has(key) or @challenges.get(key.0)?.includes(key.2) == true
}

// ## Requests and excuses

fn requests_are_numbered(before: State, after: State) -> Bool {
  after.requests.all_changes(before.requests, (key, old_row, new_row) => {
    new_row is not none
      and (old_row is not none or 0 <= key.2 < after.requests.count_under((key.0, key.1)))
  }) and after.excuses.all_changes(before.excuses, (key, _, _) => after.requests.has(key))
}

fn excused_days_are_blank(before: State, after: State) -> Bool {
  after.counts.all_changes(before.counts, (key, _, row) => row is none or not after.is_excused(key))
    and after.excuses.all_changes(before.excuses, (key, old_run, new_run) => {
      run = new_run else return true
      run.dates()
        .all(date => old_run?.includes(date) == true or not after.counts.has((key.0, key.1, date)))
    })
}
