// The rules about saved data. They run after every change, whichever mutation made it, and a change
// that breaks one saves nothing.
part of state

pub State is saved_state.Stored {
  keeps_members = true
  keeps_jobs = true
  staff_role = Role.coordinator.rank()  // The lowest rank for an export that takes `Staff`.

  fn rules(before: State, after: State, edit tx: saved_state.Tx) {
    // A new table won't compile until it's listed here, as a reminder to give it rules.
    State { names, challenges, teams, places, usuals: _, counts: _, points: _ } = after
    is_coordinator = tx.role >= Role.coordinator.rank()

    only_own_name = names.all_changes(before.names, (id, _, _) => id == tx.user_id)
    tx.guard_rule("only a coordinator can set someone else's name", only_own_name or is_coordinator)

    kept_organizing = tx.keeps_rule(
      "only a coordinator organizes the challenge",
      challenges.all_changes(before.challenges, (_, _, _) => is_coordinator)
        and teams.all_changes(before.teams, (_, _, _) => is_coordinator)
        and places.all_changes(
          before.places,
          (key, _, place) => is_coordinator or (place is none and key.1 == tx.user_id),
        ),
    )
    proved require kept_organizing

    kept_start = tx.keeps_rule("a start can't be undone", keeps_start(before, after, tx.now))
    proved require kept_start

    kept_results = tx.keeps_rule("final results never change", keeps_results(before, after, tx.now))
    proved require kept_results

    kept_owners = tx.keeps_rule(
      "a private row is owned by the walker whom it's about",
      owners_match(before, after),
    )
    proved require kept_owners

    kept_declaring = tx.keeps_rule(
      "only the walker declares their usual day",
      declares_own_usual(before, after, tx.user_id),
    )
    proved require kept_declaring

    kept_reviewing = tx.keeps_rule(
      "only a coordinator reviews a usual day, and never their own",
      reviews_for_another(before, after, tx.user_id, is_coordinator),
    )
    proved require kept_reviewing

    kept_lock = tx.keeps_rule(
      "an approved usual day can't change once the challenge starts",
      keeps_approved_usuals(before, after, tx.now),
    )
    proved require kept_lock

    kept_entering = tx.keeps_rule(
      "only the walker enters their steps",
      after.counts.all_changes(before.counts, (key, _, _) => key.1 == tx.user_id),
    )
    proved require kept_entering

    kept_days = tx.keeps_rule(
      "steps are entered on a team, for a day of the challenge that has begun",
      enters_real_days(before, after, tx.now),
    )
    proved require kept_days
  }

  // These say how rows agree with one another. A new release also tests them on the rows it finds.
  fn invariants(before: State, after: State, edit checks: saved_state.Checks) {
    kept_approvals = checks.keeps_rule(
      "nobody is on a team without an approved usual day",
      members_are_approved(before, after),
    )
    proved require kept_approvals

    kept_teams = checks.keeps_rule("a walker's team exists", teams_exist(before, after))
    proved require kept_teams

    kept_points = checks.keeps_rule(
      "points follow from the count and the usual day",
      points_follow(before, after),
    )
    proved require kept_points
  }
}

fn keeps_start(before: State, after: State, now: Moment) -> Bool {
  after.challenges.all_changes(before.challenges, (_, old_challenge, new_challenge) => {
    earlier = old_challenge else return true
    later = new_challenge else return false
    zones.phase(earlier, now) is :upcoming
      or (later.first_day == earlier.first_day and later.zone == earlier.zone)
  })
}

fn keeps_results(before: State, after: State, now: Moment) -> Bool {
  after.challenges.all_old_rows(before.challenges, row => zones.phase(row, now) is not :final)
    and after.usuals.all_changes(before.usuals, (key, _, _) => before.is_open(key.0, now))
    and after.teams.all_changes(before.teams, (key, _, _) => before.is_open(key.0, now))
    and after.places.all_changes(before.places, (key, _, _) => before.is_open(key.0, now))
    and after.counts.all_changes(before.counts, (key, _, _) => before.is_open(key.0, now))
    and after.points.all_changes(before.points, (key, _, _) => before.is_open(key.0, now))
}

fn owners_match(before: State, after: State) -> Bool {
  after.usuals.all_changes(before.usuals, (key, _, row) => row is none or row?.owner == key.1)
    and after.counts.all_changes(before.counts, (key, _, row) => row is none or row?.owner == key.1)
}

fn declares_own_usual(before: State, after: State, user_id: Str) -> Bool {
  after.usuals.all_changes(before.usuals, (key, old_row, new_row) => {
    key.1 == user_id
      or (old_row is some(earlier)
        and new_row is some(later)
        and inside(earlier).steps == inside(later).steps)
  })
}

// Since only the walker can change the figure, it follows that a new one waits for approval.
fn reviews_for_another(before: State, after: State, user_id: Str, is_coordinator: Bool) -> Bool {
  after.usuals.all_changes(before.usuals, (key, _, new_row) => {
    row = new_row else return true
    inside(row).review is :waiting or (is_coordinator and key.1 != user_id)
  })
}

fn keeps_approved_usuals(before: State, after: State, now: Moment) -> Bool {
  after.usuals.all_changes(before.usuals, (key, old_row, _) => {
    row = old_row else return true
    inside(row).review is not :approved or before.phase_of(key.0, now) == :upcoming
  })
}

fn enters_real_days(before: State, after: State, now: Moment) -> Bool {
  after.counts.all_changes(before.counts, ((number, walker_id, date), _, row) => {
    if row is none { return true }
    challenge = after.challenges.get(number) else return false
    after.places.has((number, walker_id))
      and challenge.first_day <= date <= challenge.last_day
      and date <= zones.today(challenge, now)
  })
}

fn members_are_approved(before: State, after: State) -> Bool {
  after.places.all_changes(before.places, (key, _, _) => after.is_approved_if_placed(key))
    and after.usuals.all_changes(before.usuals, (key, _, _) => after.is_approved_if_placed(key))
}

fn teams_exist(before: State, after: State) -> Bool {
  after.places.all_changes(before.places, (key, _, place) => {
    team_id = place else return true
    after.teams.has((key.0, team_id))
  })
    and after.teams.all_changes(before.teams, (key, _, row) => {
      row is not none or after.places.count_by(it => it.team, key.1) == 0
    })
}

fn points_follow(before: State, after: State) -> Bool {
  after.counts.all_changes(before.counts, (key, _, _) => after.is_scored_right(key))
    and after.points.all_changes(before.points, (key, _, _) => after.is_scored_right(key))
    and after.usuals.all_changes(before.usuals, (key, old_row, _) => {
      old_row is none or after.counts.count_under(key) == 0
    })
}

// ## What the rules look up

fn State.is_scored_right(self, key: DayKey) -> Bool {
  count = @counts.get(key) else return not @points.has(key)
  declared = @usuals.get((key.0, key.1)) else return false
  @points.get(key) == scoring.points_for(inside(declared).steps, inside(count))
}

fn State.is_approved_if_placed(self, key: WalkerKey) -> Bool {
  not @places.has(key) or @is_approved(key)
}

pub fn State.is_approved(self, key: WalkerKey) -> Bool {
  @usuals.get(key) is some(row) and inside(row).review is :approved
}

fn State.phase_of(self, number: Int, now: Moment) -> Phase? {
  zones.phase(try @challenges.get(number), now)
}

fn State.is_open(self, number: Int, now: Moment) -> Bool {
  @phase_of(number, now) is some(phase) and phase is not :final
}

// This is public for claims. A query that called it would break the claim in main.stet.
pub fn inside<T: Copy + Owned>(stored: Private<T>) -> T {
  stored.read(private_rows.read_as(stored.owner)) else panic("a row's owner can read it")
}

// Makes a private row. The claim tells the rules' proofs what it holds.
pub fn seal<T: Copy + Owned>(owner: Str, value: T) -> Private<T> {
  claim result.owner == owner and identical(inside(result), value)

  Private(owner, value)
}
