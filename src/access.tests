import calls { Edit, Seen }
import server/access_test { Customer }
import server/scenarios { TestClient, anonymous }
import server/two_worlds
import ../share/excuse { Request }
import ../share/samples { encore, march, spring }
import ../share/team { Team }
import ../share/usual { Note }
import ./challenges
import ./changes
import ./diaries
import ./excuses { ListedRequest }
import ./main { play }
import ./people
import ./race
import ./results
import ./roster { Declaration }
import ./scenes {
  add_team, approve_usual, asking, back_on, declared, excuse_for, go_to_march, latest_request,
  moving, placed, planned, seen_by, walked,
}
import ./teams
import ./users { id_of, invited, joined, signed_in }
import ./usuals

with scenarios

// This fails if a walker can see or change what's another's, or use what's only for coordinators.
// It finds each export by itself. The list has what's meant for everyone.
test "each route keeps users apart" {
  set_time_limit(5m)
  access_test.run(play_on_first_day, set_up_users, [
    :shared("/_calls/account/join"),
    :shared("/_calls/reset/*"),
    :shared("/_calls/challenges/current"),
    :shared("/_calls/challenges/all"),
    :shared("/_calls/changes/list"),
    :shared("/_calls/race/standings"),
    :shared("/_calls/results/sheet"),
  ])
}

test "the server refuses a walker every call that their page leaves out" {
  play(() => {
    (coordinator, ann, bo) = (planned(), joined("ann"), declared("bo", 4_000))
    (id, hares) = (add_team(coordinator, "Hares"), Team { name: "Hares", mascot: :rabbit })
    replies = [
      ann.post_call(Server.challenges.plan(spring())),
      ann.post_call(Server.challenges.change(1, Edit.of(spring(), spring()))),
      ann.post_call(Server.roster.current()),
      ann.post_call(Server.roster.approve(seen_by(coordinator, bo))),
      ann.post_call(Server.roster.send_back(seen_by(coordinator, bo), "Too low")),
      ann.post_call(Server.teams.board()),
      ann.post_call(Server.teams.add(1, hares)),
      ann.post_call(Server.teams.change(1, id, Edit.of(hares, hares))),
      ann.post_call(Server.teams.delete(1, id)),
      ann.post_call(moving(bo, none, id)),
      ann.post_call(Server.teams.place_the_rest(1, [id_of(bo)])),
    ]
    for reply in replies { expect reply.status() == 403 }
  })
}

test "a visitor is refused even what all colleagues share" {
  play_on_first_day(() => {
    replies = [
      anonymous().post_call(Server.challenges.current()),
      anonymous().post_call(Server.challenges.all()),
      anonymous().post_call(Server.changes.list(1)),
      anonymous().post_call(Server.race.standings(1)),
      anonymous().post_call(Server.results.sheet(1)),
    ]
    for reply in replies { expect reply.status() == 401 }
  })
}

test "a coordinator who is demoted stops seeing other people's steps at once" {
  play_on_first_day(() => {
    (ann, (bo, bo_id)) = (declared("ann", 4_000), invited("bo", :coordinator))
    reading = Server.diaries.of_walker(1, id_of(ann))
    expect bo.send(reading).usual?.steps == 4_000
    signed_in("admin").send(Server.people.set_role(bo_id, :walker))
    expect bo.post_call(reading).status() == 403
    expect bo.post_call(Server.roster.current()).status() == 403
  })
}

// The first test lets a `:shared` route send anything. Each of these plays a scene twice, changing
// only a secret, and fails if any route then sends an outsider something different.

test "a teammate can't tell two counts apart if they earn the same points" {
  set_time_limit(5m)
  two_worlds.run(play_on_first_day, worlds => {
    coordinator = signed_in("admin")
    hares = add_team(coordinator, "Hares")
    (ann, bo) = (placed(coordinator, "ann", 4_000, hares), placed(coordinator, "bo", 4_000, hares))
    cy = declared("cy", 4_000)
    _ = worlds.secretly_either(
      owner: ann,
      outsiders: [bo, cy, anonymous()],
      () => ann.post_call(Server.diaries.enter(1, march(2), 5_001)),
      () => ann.post_call(Server.diaries.enter(1, march(2), 5_987)),
    )
    pry(bo, ann)
    expect bo.send(Server.usuals.withdraw(1)) fails _
    cy.send(Server.usuals.withdraw(1))
  })
}

test "a colleague can't tell what usual day someone has declared" {
  set_time_limit(5m)
  two_worlds.run(play_on_first_day, worlds => {
    (ann, bo) = (joined("ann"), declared("bo", 4_000))
    _ = worlds.secretly_either(
      owner: ann,
      outsiders: [bo, anonymous()],
      () => ann.post_call(Server.usuals.declare(1, 2_000)),
      () => ann.post_call(Server.usuals.declare(1, 19_000)),
    )
    coordinator = signed_in("admin")
    approve_usual(coordinator, ann)
    coordinator.send(moving(ann, none, add_team(coordinator, "Hares")))
    pry(bo, ann)
  })
}

test "a colleague can't tell what a note says, or that a usual day was sent back" {
  set_time_limit(5m)
  other_note: Note? = each("You ran a marathon.", none)
  two_worlds.run(play_on_first_day, worlds => {
    (coordinator, ann, bo) = (signed_in("admin"), declared("ann", 400), declared("bo", 400))
    seen = seen_by(coordinator, ann)
    _ = worlds.secretly_either(
      owner: ann,
      outsiders: [bo, anonymous()],
      () => coordinator.post_call(Server.roster.send_back(seen, "Is a zero missing?")),
      () => coordinator.post_call(match other_note {
        some(note) => Server.roster.send_back(seen, note)
        none => Server.roster.approve(seen)
      }),
    )
    pry(bo, ann)

    // A decision is compared with what's saved, so a right guess mustn't get a different refusal.
    guess = Usual { steps: 400, review: :sent_back("Is a zero missing?") }
    guessing = Server.roster.approve(Seen.of(Declaration { ..seen.value, usual: guess }))
    expect bo.post_call(guessing).status() == 403
  })
}

test "counts stay private once their challenge is over" {
  set_time_limit(5m)
  has_another = each(false, true)
  two_worlds.run(play_on_first_day, worlds => {
    coordinator = signed_in("admin")
    hares = add_team(coordinator, "Hares")
    (ann, bo) = (placed(coordinator, "ann", 4_000, hares), placed(coordinator, "bo", 4_000, hares))
    walked(bo, [5_500])  // so that a list in order of steps would differ
    _ = worlds.secretly_either(
      owner: ann,
      outsiders: [bo, anonymous()],
      () => ann.post_call(Server.diaries.enter(1, march(2), 5_001)),
      () => ann.post_call(Server.diaries.enter(1, march(2), 5_987)),
    )
    bo.send(Server.diaries.clear(1, march(2)))
    _ = bo.send(Server.diaries.enter_today(1, march(2), 5_500))
    try_excuses(coordinator, bo)
    go_to_march(19)
    if has_another {
      coordinator.send(Server.challenges.plan(encore()))
      for walker in [ann, bo] { walker.send(Server.usuals.declare(2, 4_000)) }
    }

    pry(bo, ann)
  })
}

test "a teammate can't tell that someone has asked to be excused, unless it's approved" {
  set_time_limit(5m)
  outcome = each("waiting", "withdrawn", "declined", "lapsed")
  two_worlds.run(play_on_first_day, worlds => {
    coordinator = signed_in("admin")
    hares = add_team(coordinator, "Hares")
    (ann, bo) = (placed(coordinator, "ann", 4_000, hares), placed(coordinator, "bo", 4_000, hares))
    cy = declared("cy", 4_000)
    _ = worlds.secretly(owner: ann, outsiders: [bo, cy, anonymous()], () => {
      reply = ann.post_call(asking(2, 5))
      if outcome == "withdrawn" { ann.send(Server.excuses.withdraw(1, 0)) }
      if outcome == "declined" {
        coordinator.send(Server.excuses.decline(latest_request(ann), "Not this week"))
      }

      reply
    })

    excuse_for(coordinator, ann, 8, 9)
    try_everything(coordinator, bo)
    cy.send(Server.usuals.withdraw(1))
    if outcome == "lapsed" { go_to_march(16) }
    pry(bo, ann)
  })
}

test "a teammate can't tell why someone is excused, even by guessing" {
  set_time_limit(5m)
  two_worlds.run(play_on_first_day, worlds => {
    coordinator = signed_in("admin")
    hares = add_team(coordinator, "Hares")
    (ann, bo) = (placed(coordinator, "ann", 4_000, hares), placed(coordinator, "bo", 4_000, hares))
    cy = declared("cy", 4_000)
    _ = worlds.secretly_either(
      owner: ann,
      outsiders: [bo, cy, anonymous()],
      () => ann.post_call(asking(2, 5, "Flu")),
      () => ann.post_call(asking(2, 5, "A broken ankle")),
    )
    coordinator.send(Server.excuses.approve(latest_request(ann)))
    try_everything(coordinator, bo)
    cy.send(Server.usuals.withdraw(1))
    pry(bo, ann)

    listed = latest_request(ann).value
    guess =
      Seen.of(ListedRequest { ..listed, request: Request { ..listed.request, reason: "Flu" } })
    expect bo.post_call(Server.excuses.end_early(guess, march(3))).status() == 403
    expect bo.post_call(Server.excuses.approve(guess)).status() == 403
    expect bo.post_call(Server.excuses.decline(guess, none)).status() == 403
  })
}

test "only a coordinator can tell what a walker's email address is" {
  set_time_limit(5m)
  two_worlds.run(play, worlds => {
    (admin, (bo, _)) = (signed_in("admin"), invited("bo"))
    _ = worlds.secretly_either(
      owner: admin,
      outsiders: [bo, anonymous()],
      () => admin.post_call(Server.people.invite("Ann", "ann@example.com", :walker)),
      () => admin.post_call(Server.people.invite("Ann", "amy@example.com", :walker)),
    )
  })
}

// Has an outsider make each call about their own days, so that `two_worlds` compares the replies.
fn try_everything(coordinator: TestClient, colleague: TestClient) {
  walked(colleague, [5_500])
  _ = colleague.send(Server.diaries.enter_today(1, march(2), 5_500))
  try_excuses(coordinator, colleague)
}

fn try_excuses(coordinator: TestClient, colleague: TestClient) {
  colleague.send(asking(3, 5))
  colleague.send(Server.excuses.withdraw(1, 0))
  excuse_for(coordinator, colleague, 3, 5)
  colleague.send(back_on(colleague, 4))
}

// Downloads the results, and asks for the owner's diary. `two_worlds` compares the refusals too.
fn pry(colleague: TestClient, owner: TestClient) {
  _ = colleague.send(Server.results.sheet(1))
  reading = Server.diaries.of_walker(1, id_of(owner))
  expect colleague.post_call(reading).status() == 403
  expect anonymous().post_call(reading).status() == 401
}

fn play_on_first_day(scene: fn()) {
  play(() => {
    _ = planned()
    go_to_march(2)
    scene()
  })
}

// This is called for each of two users, on one server. If the test can't make an export work, it
// prints a line to add here, and a release waits for that.
fn set_up_users(name: Str) -> Customer {
  (signed_out, admin) = (joined("old-{name}"), signed_in("admin"))
  expect signed_out.post("/_calls/sign_out", "").status() == 204
  (leaver, leaver_id) = invited("left-{name}", :coordinator)
  team_id = add_team(admin, "Team {name}")
  user = declared(name, 3_000)
  admin.send(Server.roster.send_back(seen_by(admin, user), "Sure?"))
  user.send(Server.usuals.withdraw(1))
  user.send(Server.usuals.declare(1, 4_000))
  approve_usual(admin, user)
  admin.send(moving(user, none, team_id))
  admin.send(moving(user, team_id, team_id))
  walked(user, [5_000])
  excuse_for(admin, user, 3, 6)
  user.send(back_on(user, 6))
  user.send(asking(7, 7))
  admin.send(Server.excuses.decline(latest_request(user), "No"))
  user.send(asking(8, 8))
  user.send(Server.excuses.withdraw(1, 2))
  user.send(asking(9, 9))
  excuse_for(admin, user, 10, 12)
  Customer {
    people: [user],
    staff: [copy admin],  // They may see every user's data.
    staff_only: [
      "/_calls/people/*", "/_calls/teams/*", "/_calls/roster/*", "/_calls/challenges/plan",
      "/_calls/challenges/change", "/_calls/challenges/time_zones", "/_calls/excuses/approve",
      "/_calls/excuses/decline",
    ],
    refused: [(signed_out, "/_calls/account/me")],
    leavers: [(leaver, admin.new_call(Server.people.set_disabled(leaver_id, true)))],
  }
}
