// The rules about saved data. They run after every change, whichever mutation made it, and a change
// that breaks one saves nothing.
part of state

pub State is saved_state.Stored {
  keeps_members = true
  keeps_jobs = true
  staff_role = Role.coordinator.rank()  // The lowest rank for an export that takes `Staff`.

  fn rules(before: State, after: State, edit tx: saved_state.Tx) {
    // A new table won't compile until it's listed here, as a reminder to give it rules.
    State { names, challenges } = after
    is_coordinator = tx.role >= Role.coordinator.rank()

    only_own_name = names.all_changes(before.names, (id, _, _) => id == tx.user_id)
    tx.guard_rule("only a coordinator can set someone else's name", only_own_name or is_coordinator)

    kept_organizing = tx.keeps_rule(
      "only a coordinator organizes the challenge",
      challenges.all_changes(before.challenges, (_, _, _) => is_coordinator),
    )
    proved require kept_organizing

    kept_start = tx.keeps_rule("a start can't be undone", keeps_start(before, after, tx.now))
    proved require kept_start

    kept_results = tx.keeps_rule("final results never change", keeps_results(before, after, tx.now))
    proved require kept_results
  }
}

fn keeps_start(before: State, after: State, now: Moment) -> Bool {
  after.challenges.all_changes(before.challenges, (_, old_challenge, new_challenge) => {
    earlier = old_challenge else return true
    later = new_challenge else return false
    zones.phase(earlier, now) is :upcoming
      or (later.first_day == earlier.first_day and later.zone == earlier.zone)
  })
}

fn keeps_results(before: State, after: State, now: Moment) -> Bool {
  after.challenges.all_old_rows(
    before.challenges,
    challenge => zones.phase(challenge, now) is not :final,
  )
}
