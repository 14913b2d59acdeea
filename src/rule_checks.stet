// What each rule in rules.stet means, in the same order. Each looks only at the rows that a change
// has touched.
part of state

// ## Accounts

fn sets_only_own_name(before: State, after: State, user_id: Str) -> Bool {
  after.names.all_changes(before.names, (id, _, _) => id == user_id)
}

fn sender_is_caller(before: State, after: State, user_id: Str) -> Bool {
  after.senders.all_new_values(before.senders, id => id, id => id == user_id)
}

// ## Challenges

// A walker only leaves their team by giving up their approval, which they can't once it's locked.
fn organizes_as_coordinator(
  before: State,
  after: State,
  user_id: Str,
  is_coordinator: Bool,
) -> Bool {
  after.challenges.all_changes(before.challenges, (_, _, _) => is_coordinator)
    and after.teams.all_changes(before.teams, (_, _, _) => is_coordinator)
    and after.places.all_changes(before.places, (key, _, place) => {
      is_coordinator or (place is none and key.1 == user_id and not after.is_approved(key))
    })
}

fn start_stands(before: State, after: State, now: Moment) -> Bool {
  after.challenges.all_changes(before.challenges, (number, old_challenge, new_challenge) => {
    earlier = old_challenge else return true
    later = new_challenge else return false
    (not before.has_started(number, now) and before.counts.count_under(number) == 0)
      or (later.first_day == earlier.first_day and later.zone == earlier.zone)
  })
}

fn recorded_start_is_real(before: State, after: State, now: Moment) -> Bool {
  after.last_started >= before.last_started and before.has_started(after.last_started, now)
}

fn final_results_stand(before: State, after: State, now: Moment) -> Bool {
  after.challenges.all_changes(before.challenges, (number, old_row, _) => {
    old_row is none or before.is_open(number, now)
  })
    and after.usuals.all_changes(before.usuals, (key, _, _) => before.is_open(key.0, now))
    and after.teams.all_changes(before.teams, (key, _, _) => before.is_open(key.0, now))
    and after.places.all_changes(before.places, (key, _, _) => before.is_open(key.0, now))
    and after.counts.all_changes(before.counts, (key, _, _) => before.is_open(key.0, now))
    and after.points.all_changes(before.points, (key, _, _) => before.is_open(key.0, now))
}

fn plans_in_turn(before: State, after: State, now: Moment) -> Bool {
  latest = before.challenges.size()
  after.challenges.all_changes(before.challenges, (number, old_row, _) => {
    old_row is not none or (number == latest + 1 and not before.is_open(latest, now))
  })
}

fn sets_no_past_dates(before: State, after: State, now: Moment) -> Bool {
  after.challenges.all_changes(before.challenges, (_, earlier, new_row) => {
    later = new_row else return true
    today = zones.today(later, now)
    keeps_first_day = earlier?.first_day == later.first_day and earlier?.zone == later.zone
    (keeps_first_day or later.first_day >= today)
      and (earlier?.last_day == later.last_day or later.last_day >= today)
  })
}

fn lengths_are_allowed(before: State, after: State) -> Bool {
  after.challenges.all_new_values(
    before.challenges,
    it => time.days_between(it.first_day, it.last_day) + 1,
    days => 1 <= days <= 100,
  )
}

// ## Usual days

fn declares_own_usual(before: State, after: State, user_id: Str) -> Bool {
  after.usuals.all_changes(before.usuals, (key, old_row, new_row) => {
    key.1 == user_id
      or (old_row is some(earlier)
        and new_row is some(later)
        and inside(earlier).steps == inside(later).steps)
  })
}

// Since only the walker can change the figure, it follows that a new one waits for approval.
fn reviews_for_another(before: State, after: State, user_id: Str, is_coordinator: Bool) -> Bool {
  after.usuals.all_changes(before.usuals, (key, _, new_row) => {
    row = new_row else return true
    inside(row).review is :waiting or (is_coordinator and key.1 != user_id)
  })
}

fn approved_usuals_stand(before: State, after: State, now: Moment) -> Bool {
  after.usuals.all_changes(before.usuals, (key, old_row, _) => {
    row = old_row else return true
    inside(row).review is not :approved or not before.has_started(key.0, now)
  })
}

// ## Teams

fn places_nobody_disabled(before: State, after: State, accounts: members.Members) -> Bool {
  after.places.all_changes(before.places, (key, _, place) => {
    place is none or accounts.get(key.1)?.disabled != true
  })
}

fn ended_teams_and_dates_stand(before: State, after: State, now: Moment) -> Bool {
  after.places.all_changes(before.places, (key, _, _) => not before.has_ended(key.0, now))
    and after.challenges.all_changes(before.challenges, (number, old_row, new_row) => {
      earlier = old_row else return true
      later = new_row else return false
      not before.has_ended(number, now) or later == (Challenge { ..earlier, name: later.name })
    })
}

// ## Steps

fn enters_own_steps(before: State, after: State, user_id: Str) -> Bool {
  after.counts.all_changes(before.counts, (key, _, _) => key.1 == user_id)
}

fn enters_real_days(before: State, after: State, now: Moment) -> Bool {
  after.counts.all_changes(before.counts, ((number, walker_id, date), _, row) => {
    if row is none { return true }
    challenge = after.challenges.get(number) else return false
    after.places.has((number, walker_id))
      and challenge.first_day <= date <= challenge.last_day
      and date <= zones.today(challenge, now)
  })
}

// ## Requests and excuses

fn asks_for_own_days(before: State, after: State, user_id: Str) -> Bool {
  after.requests.all_changes(before.requests, ((number, walker_id, _), old_row, new_row) => {
    if old_row is not none { return true }
    request = inside(new_row else return true)
    challenge = after.challenges.get(number) else return false
    walker_id == user_id
      and after.places.has((number, walker_id))
      and request.outcome is :waiting
      and challenge.first_day <= request.days.first
      and request.days.last <= challenge.last_day
  })
}

// Nothing but its outcome ever changes, and that only once.
fn settles_requests(before: State, after: State, user_id: Str, is_coordinator: Bool) -> Bool {
  after.requests.all_changes(before.requests, (key, old_row, new_row) => {
    earlier = inside(old_row else return true)
    later = inside(new_row else return false)
    earlier == (Request { ..later, outcome: :waiting }) and match later.outcome {
      :waiting => true
      :withdrawn => key.1 == user_id
      :declined(_) | :approved => is_coordinator and key.1 != user_id
    }
  })
}

fn excuses_what_was_approved(before: State, after: State) -> Bool {
  after.excuses.all_changes(before.excuses, (key, old_run, new_run) => {
    if old_run is not none { return true }
    run = new_run else return true
    asked = inside(before.requests.get(key) else return false)
    settled = inside(after.requests.get(key) else return false)
    asked.outcome is :waiting
      and settled.outcome is :approved
      and run == asked.days
      and run.dates().all(date => not before.is_excused((key.0, key.1, date)))
  })
}

fn only_ends_early(before: State, after: State, user_id: Str, is_coordinator: Bool) -> Bool {
  after.excuses.all_changes(before.excuses, (key, old_run, new_run) => {
    earlier = old_run else return true
    if key.1 != user_id and not is_coordinator { return false }
    later = new_run else return true
    later.first == earlier.first and later.last < earlier.last
  })
}

fn excuses_in_time(before: State, after: State, now: Moment) -> Bool {
  after.requests.all_changes(before.requests, (key, _, _) => before.is_under_way(key.0, now))
    and after.excuses.all_changes(before.excuses, (key, _, _) => before.is_under_way(key.0, now))
}

// ## The race's lines

fn old_lines_stand(before: State, after: State) -> Bool {
  after.lines.all_old_rows(before.lines, _ => false)
}

fn lines_are_true(before: State, after: State, user_id: Str, now: Moment) -> Bool {
  after.lines.all_changes(before.lines, ((number, walker_id, _), _, row) => {
    line = row else return true
    challenge = before.challenges.get(number) else return false
    before.has_started(number, now)
      and line.date == zones.today(challenge, now)
      and line.author_id == user_id
      and makes_change(before, after, (number, walker_id), line.change)
  })
}

fn makes_change(before: State, after: State, about: (Int, Text), change: Change) -> Bool {
  match change {
    :team(from, to) => before.places.get(about) != after.places.get(about)
      and before.team_name_of(about) == from
      and after.team_name_of(about) == to
    :last_day(from, to) => about.1 == no_walker
      and from != to
      and before.challenges.get(about.0)?.last_day == from
      and after.challenges.get(about.0)?.last_day == to

    // So that one line can't stand for a move or a new last day as well.
    :excused(_) | :counted_again(_) => before.places.get(about) == after.places.get(about)
      and before.challenges.get(about.0) == after.challenges.get(about.0)
      and changes_an_excuse(before, after, about, change)
  }
}

fn changes_an_excuse(before: State, after: State, walker: WalkerKey, change: Change) -> Bool {
  not after.excuses.all_changes(before.excuses, (key, old_run, new_run) => {
    (key.0, key.1) != walker or not describes(change, old_run, new_run)
  })
}

fn lists_each_excuse(before: State, after: State) -> Bool {
  after.excuses.all_changes(before.excuses, ((number, walker_id, _), old_run, new_run) => {
    line = after.lines.get((number, walker_id, before.lines.size())) else return false
    adds_one_line(before, after, (number, walker_id))
      and not before.lines.has((number, walker_id, before.lines.size()))
      and describes(line.change, old_run, new_run)
  })
}

fn lists_each_move_or_last_day(before: State, after: State, now: Moment) -> Bool {
  after.places.all_changes(before.places, (key, _, _) => {
    not before.has_started(key.0, now) or adds_one_line(before, after, key)
  })
    and after.challenges.all_changes(before.challenges, (number, old_row, new_row) => {
      earlier = old_row else return true
      new_row?.last_day == earlier.last_day
        or not before.has_started(number, now)
        or adds_one_line(before, after, (number, no_walker))
    })
}

// Whether this gives just the days by which an excuse has changed.
fn describes(change: Change, old_run: Run?, new_run: Run?) -> Bool {
  match change {
    :excused(days) => old_run is none and new_run == days
    :counted_again(days) => {
      earlier = old_run else return false
      later = new_run else return days == earlier
      time.days_between(later.last, days.first) == 1 and days.last == earlier.last
    }
    :team(_, _) | :last_day(_, _) => false
  }
}

fn adds_one_line(before: State, after: State, about: (Int, Text)) -> Bool {
  after.lines.count_under(about) == before.lines.count_under(about) + 1
}
