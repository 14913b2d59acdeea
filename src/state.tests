// These tests break each rule in rules.stet on purpose. The mutations never do, so nothing else
// would notice if a rule were weakened or removed.
import ../share/schedule { march, spring }

fn sample() -> State {
  var db = State {}
  db.challenges.insert(1, spring())
  db
}

// Returns the name of the rule that this edit breaks, or "" if it's allowed. Cora is a coordinator.
fn broken_by(user_id: Str, march_day: Int, make_edit: fn(edit State)) -> Text {
  role = if user_id == "cora" { Role.coordinator } else { Role.walker }
  before = sample()
  var after = copy before
  var tx = saved_state.fake_tx(user_id, march(march_day).start_of_day(), role.rank())
  make_edit(edit after)
  saved_state.run_rules(before, after, edit tx)
  if tx.broken_rule is some(error) { "{error.text()}" } else { "" }
}

test "only a coordinator can set someone else's name" {
  expect broken_by(each("ann", "cora"), 1, db => db.names.put("ann", "Ann")) == ""
  expect broken_by("bo", 1, db => db.names.put("ann", "Ann"))
    == "only a coordinator can set someone else's name"
}

test "only a coordinator organizes the challenge" {
  (user_id, rule) = each(("cora", ""), ("ann", "only a coordinator organizes the challenge"))
  expect broken_by(user_id, 1, db => db.challenges.put(2, spring())) == rule
}

test "a start can't be undone" {
  (day, rule) = each((1, ""), (2, "a start can't be undone"))
  moved = each(Challenge { ..spring(), first_day: march(9) }, Challenge { ..spring(), zone: "EST" })
  expect broken_by("cora", day, db => db.challenges.put(1, moved)) == rule
}

test "final results never change" {
  (day, rule) = each((18, ""), (19, "final results never change"))
  longer = Challenge { ..spring(), last_day: march(31) }
  expect broken_by("cora", day, db => db.challenges.put(1, longer)) == rule
}
