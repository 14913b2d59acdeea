// The rules about saved data. They run after every change, whichever mutation made it, and a change
// that breaks one saves nothing. Each `proved require` has `stet prove` show that no mutation tries
// to.
//
// `kept_x` says that the check `x` passed. The checks are in rule_checks.stet and
// invariant_checks.stet. If several fail, the first is the one that's logged.
part of state

pub State is saved_state.Stored {
  keeps_members = true
  keeps_jobs = true
  staff_role = Role.coordinator.rank()  // The lowest rank for an export that takes `Staff`.

  // These say how rows may change, and who may change them.
  fn rules(before: State, after: State, edit tx: saved_state.Tx) {
    // A new table won't compile until it's listed here, as a reminder to give it rules.
    State {
      names: _,
      senders: _,
      challenges: _,
      last_started: _,
      usuals: _,
      teams: _,
      places: _,
      counts: _,
      points: _,
      lines: _,
      requests: _,
      excuses: _,
    } = after

    account_rules(before, after, edit tx)
    challenge_rules(before, after, edit tx)
    usual_day_rules(before, after, edit tx)
    team_rules(before, after, edit tx)
    step_rules(before, after, edit tx)
    excuse_rules(before, after, edit tx)
    line_rules(before, after, edit tx)

    // Only the tests that break a rule on purpose skip this.
    if not tx.skips_proof {
      proved require if before.is_valid() { after.is_valid() }
    }
  }

  // These say how rows agree with one another. A new release also tests them on the rows it finds.
  fn invariants(before: State, after: State, edit checks: saved_state.Checks) {
    kept_owners_match = checks.keeps_rule(
      "a private row is owned by the walker whom it's about",
      owners_match(before, after),
    )
    proved require kept_owners_match

    kept_members_are_approved = checks.keeps_rule(
      "nobody is on a team without an approved usual day",
      members_are_approved(before, after),
    )
    proved require kept_members_are_approved

    kept_teams_exist = checks.keeps_rule("a walker's team exists", teams_exist(before, after))
    proved require kept_teams_exist

    kept_points_follow = checks.keeps_rule(
      "points follow from the count and the usual day",
      points_follow(before, after),
    )
    proved require kept_points_follow

    kept_counts_stay_within = checks.keeps_rule(
      "every count is for a day of its challenge",
      counts_stay_within(before, after),
    )
    proved require kept_counts_stay_within

    kept_requests_are_numbered = checks.keeps_rule(
      "requests are numbered from 0, and each excuse has its request",
      requests_are_numbered(before, after),
    )
    proved require kept_requests_are_numbered

    // This is part of `is_valid`, which `rules` has proved of every change.
    checks.guard_rule("an excused day never has a count", excused_days_are_blank(before, after))
  }
}

fn is_by_coordinator(tx: saved_state.Tx) -> Bool { tx.role >= Role.coordinator.rank() }

fn account_rules(before: State, after: State, edit tx: saved_state.Tx) {
  // This is checked on every change, and isn't proved.
  tx.guard_rule(
    "only a coordinator can set someone else's name",
    sets_only_own_name(before, after, tx.user_id) or is_by_coordinator(tx),
  )

  kept_sender_is_caller = tx.keeps_rule(
    "an invitation belongs to whoever sent it last",
    sender_is_caller(before, after, tx.user_id),
  )
  proved require kept_sender_is_caller
}

fn challenge_rules(before: State, after: State, edit tx: saved_state.Tx) {
  kept_organizes_as_coordinator = tx.keeps_rule(
    "only a coordinator organizes the challenge",
    organizes_as_coordinator(before, after, tx.user_id, is_by_coordinator(tx)),
  )
  proved require kept_organizes_as_coordinator

  kept_start_stands = tx.keeps_rule("a start can't be undone", start_stands(before, after, tx.now))
  proved require kept_start_stands

  kept_recorded_start_is_real = tx.keeps_rule(
    "a start is never recorded early, or forgotten",
    recorded_start_is_real(before, after, tx.now),
  )
  proved require kept_recorded_start_is_real

  kept_final_results_stand =
    tx.keeps_rule("final results never change", final_results_stand(before, after, tx.now))
  proved require kept_final_results_stand

  kept_plans_in_turn =
    tx.keeps_rule("one challenge runs at a time", plans_in_turn(before, after, tx.now))
  proved require kept_plans_in_turn

  kept_sets_no_past_dates = tx.keeps_rule(
    "a first or last day is never set to a day that has passed",
    sets_no_past_dates(before, after, tx.now),
  )
  proved require kept_sets_no_past_dates

  kept_lengths_are_allowed =
    tx.keeps_rule("a challenge lasts 1 to 100 days", lengths_are_allowed(before, after))
  proved require kept_lengths_are_allowed
}

fn usual_day_rules(before: State, after: State, edit tx: saved_state.Tx) {
  kept_declares_own_usual = tx.keeps_rule(
    "only the walker declares their usual day",
    declares_own_usual(before, after, tx.user_id),
  )
  proved require kept_declares_own_usual

  kept_reviews_for_another = tx.keeps_rule(
    "only a coordinator reviews a usual day, and never their own",
    reviews_for_another(before, after, tx.user_id, is_by_coordinator(tx)),
  )
  proved require kept_reviews_for_another

  kept_approved_usuals_stand = tx.keeps_rule(
    "an approved usual day can't change once the challenge starts",
    approved_usuals_stand(before, after, tx.now),
  )
  proved require kept_approved_usuals_stand
}

fn team_rules(before: State, after: State, edit tx: saved_state.Tx) {
  kept_places_nobody_disabled = tx.keeps_rule(
    "a disabled account is never put on a team",
    places_nobody_disabled(before, after, tx.members),
  )
  proved require kept_places_nobody_disabled

  // `keeps_rule` would ask for a proof from any rows at all, and this needs valid ones. Declaring,
  // withdrawing or sending back a usual day removes any place that the walker has. After the start
  // that's only for an unapproved day, and it takes `is_valid` to know that they then have none.
  kept_ended_teams_and_dates_stand = ended_teams_and_dates_stand(before, after, tx.now)
  tx.guard_rule(
    "teams and dates are fixed once the last day has ended",
    kept_ended_teams_and_dates_stand,
  )
  if not tx.skips_proof {
    proved require if before.is_valid() { kept_ended_teams_and_dates_stand }
  }
}

fn step_rules(before: State, after: State, edit tx: saved_state.Tx) {
  kept_enters_own_steps =
    tx.keeps_rule("only the walker enters their steps", enters_own_steps(before, after, tx.user_id))
  proved require kept_enters_own_steps

  kept_enters_real_days = tx.keeps_rule(
    "steps are entered on a team, for a day of the challenge that has begun",
    enters_real_days(before, after, tx.now),
  )
  proved require kept_enters_real_days
}

fn excuse_rules(before: State, after: State, edit tx: saved_state.Tx) {
  kept_asks_for_own_days = tx.keeps_rule(
    "only a walker on a team asks to be excused, for their own days of the challenge",
    asks_for_own_days(before, after, tx.user_id),
  )
  proved require kept_asks_for_own_days

  kept_settles_requests = tx.keeps_rule(
    "a waiting request is only withdrawn by its walker, or decided by another as coordinator",
    settles_requests(before, after, tx.user_id, is_by_coordinator(tx)),
  )
  proved require kept_settles_requests

  kept_excuses_what_was_approved = tx.keeps_rule(
    "a day is only excused once, by approving its walker's request",
    excuses_what_was_approved(before, after),
  )
  proved require kept_excuses_what_was_approved

  kept_only_ends_early = tx.keeps_rule(
    "an excuse only changes by ending early, which is for its walker or a coordinator",
    only_ends_early(before, after, tx.user_id, is_by_coordinator(tx)),
  )
  proved require kept_only_ends_early

  kept_excuses_in_time = tx.keeps_rule(
    "requests and excuses only change from the start through the last day",
    excuses_in_time(before, after, tx.now),
  )
  proved require kept_excuses_in_time
}

fn line_rules(before: State, after: State, edit tx: saved_state.Tx) {
  kept_old_lines_stand =
    tx.keeps_rule("no line is ever edited or removed", old_lines_stand(before, after))
  proved require kept_old_lines_stand

  kept_lines_are_true = tx.keeps_rule(
    "a line says who changed what after the start, and when",
    lines_are_true(before, after, tx.user_id, tx.now),
  )
  proved require kept_lines_are_true

  kept_lists_each_excuse = tx.keeps_rule(
    "each change to who is excused has exactly one line",
    lists_each_excuse(before, after),
  )
  proved require kept_lists_each_excuse

  // This proof needs valid rows too, for the reason that `team_rules` gives.
  kept_lists_each_move_or_last_day = lists_each_move_or_last_day(before, after, tx.now)
  tx.guard_rule(
    "after the start, each move or new last day has exactly one line",
    kept_lists_each_move_or_last_day,
  )
  if not tx.skips_proof {
    proved require if before.is_valid() { kept_lists_each_move_or_last_day }
  }
}
