// These tests break each rule in rules.stet on purpose. The mutations never do, so nothing else
// would notice if a rule were weakened or removed.
import ../share/excuse { Outcome }
import ../share/samples { encore, march, march_days, spring }
import ../share/scoring { UsualSteps }
import ../share/usual { Review }

const cats = Team { name: "Cats", mascot: :cat }

// Ann's usual day is approved, Bo's is waiting, and Di is on a team.
fn sample() -> State {
  var db = State {}
  db.challenges.insert(1, spring())
  set_usual(edit db, "ann", 4_000, :approved)
  set_usual(edit db, "bo", 9_000, :waiting)
  set_usual(edit db, "di", 2_000, :approved)
  db.teams.insert((1, "hares"), Team { name: "Hares", mascot: :rabbit })
  db.places.insert((1, "di"), "hares")
  db
}

// Di has entered March 9. On any earlier day, the server's clock has been set back.
fn sample_with_a_count() -> State {
  var db = sample()
  set_day(edit db, "di", 9, 3_000, 3)
  db
}

fn set_usual(edit db: State, walker_id: Text, steps: UsualSteps, review: Review) {
  db.usuals.put((1, walker_id), Private(walker_id, Usual { steps, review }))
}

fn set_day(edit db: State, walker_id: Text, march_day: Int, steps: Steps, points: Points) {
  db.counts.put((1, walker_id, march(march_day)), Private(walker_id, steps))
  db.points.put((1, walker_id, march(march_day)), points)
}

fn set_request(edit db: State, walker_id: Text, days: Run, outcome: Outcome) {
  db.requests.put((1, walker_id, 0), Private(walker_id, Request { days, reason: "Flu", outcome }))
}

// This walker is waiting to be excused for March 7 to 9.
fn sample_with_a_request(walker_id: Text = "di") -> State {
  var db = sample()
  set_request(edit db, walker_id, march_days(7, 9), :waiting)
  db
}

fn excuse_in(edit db: State, walker_id: Text, days: Run, today: Int) {
  db.excuses.put((1, walker_id, 0), days)
  add_line(edit db, walker_id, coras_line(today, :excused(days)))
}

fn approve_request(edit db: State, walker_id: Text, today: Int) {
  set_request(edit db, walker_id, march_days(7, 9), :approved)
  excuse_in(edit db, walker_id, march_days(7, 9), today)
}

// Di is excused for March 7 to 9.
fn sample_with_an_excuse() -> State {
  var db = sample_with_a_request()
  approve_request(edit db, "di", 5)
  db
}

fn coras_line(march_day: Int, change: Change) -> Line {
  Line { date: march(march_day), author_id: "cora", change }
}

fn add_line(edit db: State, walker_id: Text, line: Line) {
  db.lines.insert((1, walker_id, db.lines.size()), line)
}

fn take_di_off(edit db: State, today: Int) {
  db.places.remove((1, "di"))
  add_line(edit db, "di", coras_line(today, :team("Hares", none)))
}

fn move_last_day(edit db: State, today: Int, last_day: Int) {
  db.challenges.put(1, Challenge { ..spring(), last_day: march(last_day) })
  add_line(edit db, no_walker, coras_line(today, :last_day(march(15), march(last_day))))
}

// Returns the name of the rule that this edit breaks, or "" if it's allowed. Cora is a coordinator.
fn broken_by(user_id: Str, march_day: Int, make_edit: fn(edit State)) -> Text {
  broken_in(sample(), user_id, march_day, make_edit)
}

fn broken_in(before: State, user_id: Str, march_day: Int, make_edit: fn(edit State)) -> Text {
  role = if user_id == "cora" { Role.coordinator } else { Role.walker }
  var after = copy before
  var tx = saved_state.fake_tx(user_id, march(march_day).start_of_day(), role.rank())
  make_edit(edit after)
  saved_state.run_rules(before, after, edit tx)
  if tx.broken_rule is some(error) { "{error.text()}" } else { "" }
}

test "only a coordinator can set someone else's name" {
  expect broken_by(each("ann", "cora"), 1, db => db.names.put("ann", "Ann")) == ""
  expect broken_by("bo", 1, db => db.names.put("ann", "Ann"))
    == "only a coordinator can set someone else's name"
}

test "an invitation belongs to whoever sent it last" {
  (sender_id, rule) = each(("cora", ""), ("kim", "an invitation belongs to whoever sent it last"))
  expect broken_by("cora", 1, db => db.senders.put("lee", sender_id)) == rule
}

test "only a coordinator organizes the challenge" {
  (user_id, rule) = each(("cora", ""), ("ann", "only a coordinator organizes the challenge"))
  expect broken_by(user_id, 19, db => db.challenges.put(2, encore())) == rule
  expect broken_by(user_id, 1, db => db.teams.put((1, "cats"), cats)) == rule
  expect broken_by(user_id, 1, db => db.places.put((1, "ann"), "hares")) == rule
}

test "a walker can only leave their team by giving up their approval" {
  expect broken_by("di", each(1, 9), db => db.places.remove((1, "di")))
    == "only a coordinator organizes the challenge"
  expect broken_by("di", 1, db => {
    db.places.remove((1, "di"))
    db.usuals.remove((1, "di"))
  }) == ""
}

test "a start can't be undone" {
  (day, rule) = each((1, ""), (2, "a start can't be undone"))
  moved = each(Challenge { ..spring(), first_day: march(9) }, Challenge { ..spring(), zone: "EST" })
  expect broken_by("cora", day, db => db.challenges.put(1, moved)) == rule
  expect broken_in(sample_with_a_count(), "cora", day, db => db.challenges.put(1, moved))
    == "a start can't be undone"
}

test "a start is never recorded early, or forgotten" {
  rule = "a start is never recorded early, or forgotten"
  expect broken_by("", 2, db => { db.last_started = 1 }) == ""
  expect broken_by("", 1, db => { db.last_started = 1 }) == rule
  expect broken_by("", 2, db => { db.last_started = 2 }) == rule
  expect broken_in(State { ..sample(), last_started: 1 }, "", 1, db => { db.last_started = 0 })
    == rule
}

test "a recorded start stands if the clock is set back" {
  (started, moved) =
    (State { ..sample(), last_started: 1 }, Challenge { ..spring(), first_day: march(9) })
  expect broken_in(started, "cora", 1, db => db.challenges.put(1, moved))
    == "a start can't be undone"
  expect broken_in(started, "ann", 1, db => set_usual(edit db, "ann", 3_000, :waiting))
    == "an approved usual day can't change once the challenge starts"
}

test "final results never change" {
  (day, rule) = each((18, ""), (19, "final results never change"))
  renamed = Challenge { ..spring(), name: "March Miles" }
  expect broken_by("cora", day, db => db.challenges.put(1, renamed)) == rule
  expect broken_by("di", day, db => set_day(edit db, "di", 2, 3_000, 3)) == rule
  expect broken_by("cora", day, db => db.teams.put((1, "cats"), cats)) == rule
  expect broken_by("bo", day, db => set_usual(edit db, "bo", 8_000, :waiting)) == rule
}

test "teams and dates are fixed once the last day has ended" {
  fixed = "teams and dates are fixed once the last day has ended"
  (day, rule) = each((15, ""), (16, fixed), (18, fixed), (19, "final results never change"))
  expect broken_by("cora", day, db => move_last_day(edit db, day, 31)) == rule
  expect broken_by("cora", day, db => take_di_off(edit db, day)) == rule
  expect broken_by("cora", day, db => {
    db.places.put((1, "ann"), "hares")
    add_line(edit db, "ann", coras_line(day, :team(none, "Hares")))
  }) == rule
}

test "after the start, each move or new last day has exactly one line" {
  one_line = "after the start, each move or new last day has exactly one line"
  (day, rule) = each((1, ""), (2, one_line))
  longer = Challenge { ..spring(), last_day: march(31) }
  expect broken_by("cora", day, db => db.challenges.put(1, longer)) == rule
  expect broken_by("cora", day, db => db.places.remove((1, "di"))) == rule
  expect broken_by("cora", day, db => db.places.put((1, "ann"), "hares")) == rule
  expect broken_by("cora", 9, db => {
    take_di_off(edit db, 9)
    take_di_off(edit db, 9)
  }) == one_line
}

test "a line says who changed what after the start, and when" {
  rule = "a line says who changed what after the start, and when"
  (right, longer) =
    (coras_line(9, :team("Hares", none)), coras_line(9, :last_day(march(15), march(20))))
  expect broken_by("cora", 1, db => take_di_off(edit db, 1)) == rule
  expect broken_by("cora", 9, db => add_line(edit db, "di", right)) == rule
  expect broken_by("cora", 9, db => add_line(edit db, "di", coras_line(9, :team("Hares", "Hares"))))
    == rule
  expect broken_by("cora", 9, db => add_line(edit db, no_walker, longer)) == rule

  wrong = each(
    Line { ..right, date: march(8) },
    Line { ..right, author_id: "ann" },
    Line { ..right, change: :team("Cats", none) },
    Line { ..right, change: :team("Hares", "Cats") },
  )
  expect broken_by("cora", 9, db => {
    db.places.remove((1, "di"))
    add_line(edit db, "di", wrong)
  }) == rule
}

test "no line is ever edited or removed" {
  var before = sample()
  take_di_off(edit before, 8)
  (rule, edited) = ("no line is ever edited or removed", coras_line(9, :team("Hares", none)))
  expect broken_in(before, "cora", 9, db => db.lines.remove((1, "di", 0))) == rule
  expect broken_in(before, "cora", 9, db => db.lines.put((1, "di", 0), edited)) == rule
}

test "an earlier challenge stays final if the clock is set back" {
  var before = sample()
  before.challenges.insert(2, encore())
  rule = "final results never change"
  longer = Challenge { ..spring(), last_day: march(31) }
  expect broken_in(before, "cora", 9, db => db.challenges.put(1, longer)) == rule
  expect broken_in(before, "di", 9, db => set_day(edit db, "di", 2, 3_000, 3)) == rule
}

test "one challenge runs at a time" {
  rule = "one challenge runs at a time"
  expect broken_by("cora", each(1, 2, 18), db => db.challenges.put(2, encore())) == rule
  expect broken_by("cora", 19, db => db.challenges.put(3, encore())) == rule
}

test "a first or last day is never set to a day that has passed" {
  (delay, rule) = each((0, ""), (1, "a first or last day is never set to a day that has passed"))
  expect broken_by("cora", 9 + delay, db => move_last_day(edit db, 9 + delay, 9)) == rule
  expect broken_by("cora", 22 + delay, db => db.challenges.put(2, encore())) == rule
}

test "a challenge lasts 1 to 100 days" {
  refused = "a challenge lasts 1 to 100 days"
  (days, rule) = each((0, refused), (1, ""), (100, ""), (101, refused))
  changed = Challenge { ..spring(), last_day: march(1).plus_days(days) else panic("it's in 2027") }
  expect broken_by("cora", 1, db => db.challenges.put(1, changed)) == rule
}

test "a private row is owned by the walker whom it's about" {
  misfiled = Private("ann", Usual { steps: 9_000, review: :waiting })
  rule = "a private row is owned by the walker whom it's about"
  expect broken_by("bo", 2, db => db.usuals.put((1, "bo"), misfiled)) == rule
  expect broken_by("di", 2, db => {
    set_day(edit db, "di", 2, 3_000, 3)
    db.counts.put((1, "di", march(2)), Private("ann", 3_000))
  }) == rule

  request = Request { days: march_days(7, 9), reason: "Flu", outcome: :waiting }
  expect broken_by("di", 2, db => db.requests.put((1, "di", 0), Private("ann", request))) == rule
}

test "only the walker declares their usual day" {
  rule = "only the walker declares their usual day"
  user_id = each("ann", "cora")
  expect broken_by(user_id, 1, db => set_usual(edit db, each("bo", "cy"), 8_000, :waiting)) == rule
  expect broken_by(user_id, 1, db => db.usuals.remove((1, "bo"))) == rule
}

test "only a coordinator reviews a usual day, and never their own" {
  expect broken_by("cora", 2, db => set_usual(edit db, "bo", 9_000, :approved)) == ""
  (user_id, walker_id) = each(("ann", "bo"), ("bo", "bo"), ("cora", "cora"))
  expect broken_by(user_id, 1, db => set_usual(edit db, walker_id, 9_000, :approved))
    == "only a coordinator reviews a usual day, and never their own"
}

test "an approved usual day can't change once the challenge starts" {
  (day, rule) = each((1, ""), (2, "an approved usual day can't change once the challenge starts"))
  expect broken_by("ann", day, db => set_usual(edit db, "ann", 3_000, :waiting)) == rule
  expect broken_by("ann", day, db => db.usuals.remove((1, "ann"))) == rule
  expect broken_by("cora", day, db => set_usual(edit db, "ann", 4_000, :sent_back("Why?"))) == rule
}

test "nobody is on a team without an approved usual day" {
  rule = "nobody is on a team without an approved usual day"
  expect broken_by("cora", 1, db => db.places.put((1, each("bo", "cy")), "hares")) == rule
  expect broken_by("di", 1, db => set_usual(edit db, "di", 1_000, :waiting)) == rule
}

test "a disabled account is never put on a team" {
  (is_disabled, rule) = each((false, ""), (true, "a disabled account is never put on a team"))
  var tx = saved_state.fake_tx("cora", march(1).start_of_day(), Role.coordinator.rank())
  flo = members.add_account(edit tx, "flo", members.no_password(), database).id
  if is_disabled {
    members.disable(edit tx, flo, members.allowed_by_app(), database)
  }

  var before = sample()
  set_usual(edit before, flo, 4_000, :approved)
  var after = copy before
  after.places.put((1, flo), "hares")
  saved_state.run_rules(before, after, edit tx)
  expect (tx.broken_rule.map(error => "{error.text()}") else "") == rule
}

test "a walker's team exists" {
  expect broken_by("cora", 1, db => db.places.put((1, "ann"), "cats")) == "a walker's team exists"
  expect broken_by("cora", 1, db => db.teams.remove((1, "hares"))) == "a walker's team exists"
}

test "only the walker enters their steps" {
  expect broken_by(each("ann", "cora"), 2, db => set_day(edit db, "di", 2, 3_000, 3))
    == "only the walker enters their steps"
}

test "steps are entered on a team, for a day of the challenge that has begun" {
  (walker_id, today, day) = each(("ann", 2, 2), ("di", 2, 1), ("di", 2, 3), ("di", 16, 16))
  expect broken_by(walker_id, today, db => set_day(edit db, walker_id, day, 0, 0))
    == "steps are entered on a team, for a day of the challenge that has begun"
}

test "points follow from the count and the usual day" {
  rule = "points follow from the count and the usual day"
  expect broken_by("di", 2, db => set_day(edit db, "di", 2, 2_999, 3)) == rule
  expect broken_by("di", 2, db => db.points.put((1, "di", march(2)), 1)) == rule
  expect broken_by("di", 2, db => db.counts.put((1, "di", march(2)), Private("di", 3_000))) == rule
}

test "every count is for a day of its challenge" {
  (last_day, rule) = each((9, ""), (8, "every count is for a day of its challenge"))
  expect broken_in(sample_with_a_count(), "cora", 5, db => move_last_day(edit db, 5, last_day))
    == rule
}

test "only a walker on a team asks to be excused, for their own days of the challenge" {
  expect broken_by("di", 5, db => set_request(edit db, "di", march_days(2, 15), :waiting)) == ""
  (user_id, walker_id, days, outcome) = each(
    ("cora", "di", march_days(7, 9), Outcome.waiting),
    ("ann", "ann", march_days(7, 9), Outcome.waiting),
    ("di", "di", march_days(1, 9), Outcome.waiting),
    ("di", "di", march_days(7, 16), Outcome.waiting),
    ("di", "di", march_days(7, 9), Outcome.withdrawn),
  )
  expect broken_by(user_id, 5, db => set_request(edit db, walker_id, days, outcome))
    == "only a walker on a team asks to be excused, for their own days of the challenge"
}

const settling =
  "a waiting request is only withdrawn by its walker, or decided by another as coordinator"

test "only its walker withdraws a request, and nobody rewords, reopens or removes one" {
  var before = sample_with_a_request()
  (user_id, rule) = each(("di", ""), ("ann", settling), ("cora", settling))
  expect broken_in(
    before,
    user_id,
    5,
    db => set_request(edit db, "di", march_days(7, 9), :withdrawn),
  ) == rule
  expect broken_in(before, user_id, 5, db => set_request(edit db, "di", march_days(7, 8), :waiting))
    == settling
  expect broken_in(before, user_id, 5, db => db.requests.remove((1, "di", 0))) == settling
  set_request(edit before, "di", march_days(7, 9), :withdrawn)
  expect broken_in(before, user_id, 5, db => set_request(edit db, "di", march_days(7, 9), :waiting))
    == settling
}

test "requests and excuses only change from the start through the last day" {
  refused = "requests and excuses only change from the start through the last day"
  (day, rule) = each((1, refused), (2, ""), (15, ""), (16, refused), (19, refused))
  expect broken_by("di", day, db => set_request(edit db, "di", march_days(7, 9), :waiting)) == rule
  expect broken_in(sample_with_a_request(), "cora", day, db => approve_request(edit db, "di", day))
    == rule
}

test "only a coordinator decides a request, and never their own" {
  (user_id, walker_id, rule) = each(
    ("cora", "di", ""),
    ("ann", "di", settling),
    ("di", "di", settling),
    ("cora", "cora", settling),
  )
  before = sample_with_a_request(walker_id)
  expect broken_in(before, user_id, 5, db => approve_request(edit db, walker_id, 5)) == rule
  expect broken_in(before, user_id, 5, db => {
    set_request(edit db, walker_id, march_days(7, 9), :declined(none))
  }) == rule
}

test "a day is only excused once, by approving its walker's request" {
  rule = "a day is only excused once, by approving its walker's request"
  var before = sample_with_a_request()
  expect broken_in(
    before,
    "cora",
    5,
    db => excuse_in(edit db, each("ann", "di"), march_days(7, 9), 5),
  ) == rule
  expect broken_in(before, "cora", 5, db => {
    set_request(edit db, "di", march_days(7, 9), :approved)
    excuse_in(edit db, "di", march_days(7, 10), 5)
  }) == rule

  before.excuses.put((1, "di", 1), march_days(9, 12))
  expect broken_in(before, "cora", 5, db => approve_request(edit db, "di", 5)) == rule
}

test "each change to who is excused has exactly one line, which gives its days" {
  one_line = "each change to who is excused has exactly one line"
  untrue = "a line says who changed what after the start, and when"
  right = coras_line(5, :excused(march_days(7, 9)))
  wrong = coras_line(5, :excused(march_days(7, 8)))
  (lines, rule) = each<(List<Line>, Str)>(
    ([right], ""),
    ([], one_line),
    ([right, right], one_line),
    ([wrong], untrue),
  )
  expect broken_in(sample_with_a_request(), "cora", 5, db => {
    set_request(edit db, "di", march_days(7, 9), :approved)
    db.excuses.put((1, "di", 0), march_days(7, 9))
    for line in lines { add_line(edit db, "di", line) }
  }) == rule

  expect broken_by("cora", 5, db => add_line(edit db, "di", right)) == untrue
  expect broken_in(sample_with_a_request(), "cora", 5, db => {
    approve_request(edit db, "di", 5)
    db.places.remove((1, "di"))
  }) == untrue
}

// Changes Di's excuse, with a line which says that these days count again.
fn change_excuse(edit db: State, user_id: Text, today: Int, left: Run?, freed: Run) {
  if left is some(days) {
    db.excuses.put((1, "di", 0), days)
  } else {
    db.excuses.remove((1, "di", 0))
  }

  add_line(edit db, "di", Line {
    date: march(today),
    author_id: user_id,
    change: :counted_again(freed),
  })
}

test "an excuse only changes by ending early, which is for its walker or a coordinator" {
  refused = "an excuse only changes by ending early, which is for its walker or a coordinator"
  (user_id, rule) = each(("di", ""), ("cora", ""), ("ann", refused))
  before = sample_with_an_excuse()
  expect broken_in(
    before,
    user_id,
    5,
    db => change_excuse(edit db, user_id, 5, none, march_days(7, 9)),
  ) == rule
  expect broken_in(before, user_id, 5, db => {
    change_excuse(edit db, user_id, 5, march_days(7, 7), march_days(8, 9))
  }) == rule

  moved = each(march_days(7, 10), march_days(6, 8), march_days(8, 9))
  expect broken_in(before, user_id, 5, db => db.excuses.put((1, "di", 0), moved)) == refused
}

test "an early ending has a line for just the days that it frees, and isn't after the last day" {
  before = sample_with_an_excuse()
  expect broken_in(before, "di", 5, db => db.excuses.remove((1, "di", 0)))
    == "each change to who is excused has exactly one line"
  expect broken_in(before, "di", 16, db => change_excuse(edit db, "di", 16, none, march_days(7, 9)))
    == "requests and excuses only change from the start through the last day"

  (left, freed) = (each<Run?>(none, march_days(7, 7)), each(march_days(9, 9), march_days(8, 8)))
  expect broken_in(before, "di", 5, db => change_excuse(edit db, "di", 5, left, freed))
    == "a line says who changed what after the start, and when"
}

test "requests are numbered from 0" {
  refused = "requests are numbered from 0, and each excuse has its request"
  (position, rule) = each((-1, refused), (0, ""), (1, refused))
  request = Private("di", Request { days: march_days(7, 9), reason: "Flu", outcome: :waiting })
  expect broken_by("di", 5, db => db.requests.put((1, "di", position), request)) == rule
}

test "an excused day never has a count" {
  refused = "an excused day never has a count"
  (day, rule) = each((6, ""), (7, refused), (9, refused), (10, ""))
  expect broken_in(sample_with_an_excuse(), "di", 12, db => set_day(edit db, "di", day, 3_000, 3))
    == rule

  var before = sample_with_a_request()
  set_day(edit before, "di", day, 3_000, 3)
  expect broken_in(before, "cora", 12, db => approve_request(edit db, "di", 12)) == rule
}

// The proofs rest on `is_valid`, and nothing proves it of the rows that a start finds. A start runs
// the invariants from an empty State, so this does that for each way that a walker's rows may be.
test "a start accepts just the rows that the proofs call valid" {
  walker: WalkerKey = (1, "ann")
  day: DayKey = (1, "ann", march(each(1, 2, 15, 16)))
  var db = State {}
  if each(true, false) { db.challenges.insert(1, spring()) }
  db.teams.insert((each(1, 2), "cats"), cats)
  if each(true, false) { db.places.insert(walker, "cats") }
  if each(true, false) {
    declared = Usual { steps: 2_000, review: each(Review.approved, :waiting) }
    db.usuals.insert(walker, Private(each("ann", "bo"), declared))
  }

  if each(true, false) { db.counts.insert(day, Private(each("ann", "bo"), 3_000)) }
  if each(true, false) { db.points.insert(day, each(2, 3)) }

  empty = State {}
  is_accepted = owners_match(empty, db)
    and members_are_approved(empty, db)
    and teams_exist(empty, db)
    and points_follow(empty, db)
    and counts_stay_within(empty, db)
  claim is_accepted == (db.has_valid_walker(walker) and db.has_valid_day(day))
}

test "a start accepts just the requests and excuses that the proofs call valid" {
  var db = sample_with_a_count()
  key: RequestKey = (1, each("di", "ann"), each(-1, 0, 1))
  days = march_days(each(7, 9), 9)
  request = Request { days, reason: "Flu", outcome: :approved }
  if each(true, false) { db.requests.insert(key, Private(each("di", "ann"), request)) }
  if each(true, false) { db.excuses.insert(key, each(days, march_days(7, 8))) }

  is_blank = key.1 != "di" or db.excuses.get(key)?.last != march(9)
  is_owned = (db.requests.get(key)?.owner else key.1) == key.1
  is_numbered = if db.requests.has(key) { key.2 == 0 } else { not db.excuses.has(key) }
  expect excused_days_are_blank(State {}, db) == is_blank and owners_match(State {}, db) == is_owned
  expect requests_are_numbered(State {}, db) == is_numbered
}
