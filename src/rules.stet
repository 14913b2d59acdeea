// The rules about saved data. They run after every change, whichever mutation made it, and a change
// that breaks one saves nothing. Each `proved require` has `stet prove` show that no mutation tries
// to.
part of state

pub State is saved_state.Stored {
  keeps_members = true
  keeps_jobs = true
  staff_role = Role.coordinator.rank()  // The lowest rank for an export that takes `Staff`.

  fn rules(before: State, after: State, edit tx: saved_state.Tx) {
    // A new table won't compile until it's listed here, as a reminder to give it rules.
    State {
      names,
      senders,
      counts,
      lines,
      places,
      challenges: _,
      last_started: _,
      usuals: _,
      teams: _,
      points: _,
      requests: _,
      excuses: _,
    } = after

    is_coordinator = tx.role >= Role.coordinator.rank()

    only_own_name = names.all_changes(before.names, (id, _, _) => id == tx.user_id)
    tx.guard_rule("only a coordinator can set someone else's name", only_own_name or is_coordinator)

    kept_senders = tx.keeps_rule(
      "an invitation belongs to whoever sent it last",
      senders.all_new_values(before.senders, id => id, id => id == tx.user_id),
    )
    proved require kept_senders

    kept_organizing = tx.keeps_rule(
      "only a coordinator organizes the challenge",
      organizes_as_coordinator(before, after, tx.user_id, is_coordinator),
    )
    proved require kept_organizing

    kept_start = tx.keeps_rule("a start can't be undone", keeps_start(before, after, tx.now))
    proved require kept_start

    kept_record = tx.keeps_rule(
      "a start is never recorded early, or forgotten",
      records_real_starts(before, after, tx.now),
    )
    proved require kept_record

    kept_results = tx.keeps_rule("final results never change", keeps_results(before, after, tx.now))
    proved require kept_results

    kept_turns = tx.keeps_rule("one challenge runs at a time", plans_in_turn(before, after, tx.now))
    proved require kept_turns

    kept_past = tx.keeps_rule(
      "a first or last day is never set to a day that has passed",
      sets_no_past_dates(before, after, tx.now),
    )
    proved require kept_past

    kept_length =
      tx.keeps_rule("a challenge lasts 1 to 100 days", lengths_are_allowed(before, after))
    proved require kept_length

    kept_declaring = tx.keeps_rule(
      "only the walker declares their usual day",
      declares_own_usual(before, after, tx.user_id),
    )
    proved require kept_declaring

    kept_reviewing = tx.keeps_rule(
      "only a coordinator reviews a usual day, and never their own",
      reviews_for_another(before, after, tx.user_id, is_coordinator),
    )
    proved require kept_reviewing

    kept_lock = tx.keeps_rule(
      "an approved usual day can't change once the challenge starts",
      keeps_approved_usuals(before, after, tx.now),
    )
    proved require kept_lock

    kept_entering = tx.keeps_rule(
      "only the walker enters their steps",
      counts.all_changes(before.counts, (key, _, _) => key.1 == tx.user_id),
    )
    proved require kept_entering

    kept_days = tx.keeps_rule(
      "steps are entered on a team, for a day of the challenge that has begun",
      enters_real_days(before, after, tx.now),
    )
    proved require kept_days

    kept_asking = tx.keeps_rule(
      "only a walker on a team asks to be excused, for their own days of the challenge",
      asks_for_own_days(before, after, tx.user_id),
    )
    proved require kept_asking

    kept_outcomes = tx.keeps_rule(
      "a waiting request is only withdrawn by its walker, or decided by another as coordinator",
      settles_requests(before, after, tx.user_id, is_coordinator),
    )
    proved require kept_outcomes

    kept_excusing = tx.keeps_rule(
      "a day is only excused once, by approving its walker's request",
      excuses_what_was_approved(before, after),
    )
    proved require kept_excusing

    kept_ending = tx.keeps_rule(
      "an excuse only changes by ending early, which is for its walker or a coordinator",
      only_ends_early(before, after, tx.user_id, is_coordinator),
    )
    proved require kept_ending

    kept_deadline = tx.keeps_rule(
      "requests and excuses only change from the start through the last day",
      excuses_in_time(before, after, tx.now),
    )
    proved require kept_deadline

    kept_leavers = tx.keeps_rule(
      "a disabled account is never put on a team",
      places.all_changes(before.places, (key, _, place) => {
        place is none or tx.members.get(key.1)?.disabled != true
      }),
    )
    proved require kept_leavers

    kept_lines = tx.keeps_rule(
      "no line is ever edited or removed",
      lines.all_old_rows(before.lines, _ => false),
    )
    proved require kept_lines

    kept_truth = tx.keeps_rule(
      "a line says who changed what after the start, and when",
      lines_are_true(before, after, tx.user_id, tx.now),
    )
    proved require kept_truth

    kept_openness = tx.keeps_rule(
      "each change to who is excused has exactly one line",
      lists_each_excuse(before, after),
    )
    proved require kept_openness

    kept_listing = lists_each_change(before, after, tx.now)
    tx.guard_rule("after the start, each move or new last day has exactly one line", kept_listing)

    kept_end = keeps_teams_and_dates(before, after, tx.now)
    tx.guard_rule("teams and dates are fixed once the last day has ended", kept_end)

    // Only the tests that break a rule on purpose skip this.
    if not tx.skips_proof {
      proved require if before.is_valid() { after.is_valid() }
      proved require if before.is_valid() { kept_listing }
      proved require if before.is_valid() { kept_end }
    }
  }

  // These say how rows agree with one another. A new release also tests them on the rows it finds.
  fn invariants(before: State, after: State, edit checks: saved_state.Checks) {
    kept_owners = checks.keeps_rule(
      "a private row is owned by the walker whom it's about",
      owners_match(before, after),
    )
    proved require kept_owners

    kept_approvals = checks.keeps_rule(
      "nobody is on a team without an approved usual day",
      members_are_approved(before, after),
    )
    proved require kept_approvals

    kept_teams = checks.keeps_rule("a walker's team exists", teams_exist(before, after))
    proved require kept_teams

    kept_points = checks.keeps_rule(
      "points follow from the count and the usual day",
      points_follow(before, after),
    )
    proved require kept_points

    kept_dates = checks.keeps_rule(
      "every count is for a day of its challenge",
      counts_stay_within(before, after),
    )
    proved require kept_dates

    kept_numbers = checks.keeps_rule(
      "requests are numbered from 0, and each excuse has its request",
      requests_are_numbered(before, after),
    )
    proved require kept_numbers

    // This is part of `is_valid`, which `rules` has proved of every change.
    checks.guard_rule("an excused day never has a count", excused_days_are_blank(before, after))
  }
}
