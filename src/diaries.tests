import tasks
import server/scenarios { TestClient, anonymous, kill, start }
import ../share/samples { march }
import ./main { play }
import ./scenes { ann_alone, approve_usual, declared, go_to_march, placed, refusal, walked }
import ./users { id_of }
import ./usuals

with scenarios

fn days_of(walker: TestClient) -> List<(Steps?, Points)> {
  (walker.send(Server.diaries.mine())?.days else []).map(day => (day.steps, day.points))
}

test "entering a day again replaces its count and its points, and clearing it removes both" {
  play(() => {
    (_, ann) = ann_alone()
    walked(ann, [4_400, 200_000, 6_000])
    expect days_of(ann) == [(4_400, 1), (200_000, 3), (6_000, 3)]
    expect ann.send(Server.diaries.enter(1, march(3), 5_000)) == 2
    ann.send(Server.diaries.clear(1, march(4)))
    expect days_of(ann) == [(4_400, 1), (5_000, 2), (none, 0)]
  })
}

test "steps are only entered for a day of the challenge that has begun" {
  play(() => {
    (_, ann) = ann_alone()
    expect refusal(ann, Server.diaries.enter(1, march(5), 6_000)) == "That day hasn't begun yet."
    go_to_march(18)
    expect refusal(ann, Server.diaries.enter(1, march(each(1, 16)), 6_000))
      == "That day isn't part of the challenge."
  })
}

test "missed days can be filled in for three days after the end, and no longer" {
  play(() => {
    (_, ann) = ann_alone()
    go_to_march(18)
    expect ann.send(Server.diaries.enter(1, march(15), 6_000)) == 3
    go_to_march(19)
    too_late = "That challenge is over, and its results are final."
    expect refusal(ann, Server.diaries.enter(1, march(14), 6_000)) == too_late
    expect refusal(ann, Server.diaries.clear(1, march(15))) == too_late
  })
}

test "a latecomer waits for a team, and then fills in the days that they missed" {
  play(() => {
    (coordinator, _) = ann_alone()
    bo = declared("bo", 10_000)
    approve_usual(coordinator, bo)
    entering = Server.diaries.enter(1, march(2), 11_000)
    expect refusal(bo, entering)
      == "You can enter steps once a coordinator has placed you on a team."
    coordinator.send(Server.teams.place_the_rest(1, [id_of(bo)]))
    expect bo.send(entering) == 1
  })
}

test "only the walker and a coordinator can read a diary, and not a teammate" {
  play(() => {
    (coordinator, ann) = ann_alone()
    bo = placed(coordinator, "bo", 9_000, ann.send(Server.diaries.mine())?.team?.id else "")
    walked(ann, [4_321])
    reading = Server.diaries.of_walker(1, id_of(ann))
    for reader in [ann, coordinator] { expect reader.send(reading).days[0].steps == 4_321 }
    expect refusal(bo, reading) == "Only the walker and the coordinators can see step counts."
    expect anonymous().send(reading) fails e and e.kind is :signed_out
  })
}

test "when three devices enter one day at once, one count stands, with its own points" {
  play(() => {
    (_, ann) = ann_alone()
    counts: List<Steps> = [4_400, 5_000, 6_000]
    simulate(only: [], () => {
      _ = tasks.map_index(3, i => ann.post_call(Server.diaries.enter(1, march(2), counts[i])))
    })

    expect days_of(ann)[0] is (some(4_400), 1) | (some(5_000), 2) | (some(6_000), 3)
  })
}

test "an entry that's sent again after a restart doesn't undo a later one" {
  play(() => {
    (_, ann) = ann_alone()
    same_call = ann.with_header("idempotency-key", "morning")
    walked(same_call, [4_400])
    walked(ann, [6_000])
    kill()
    start([])
    walked(same_call, [4_400])
    expect days_of(ann)[0] == (6_000, 3)
  })
}

test "a count and its points are saved together, even if the server crashes or its disk fails" {
  play(() => {
    (_, ann) = ann_alone()
    has_failed = simulate(() => ann.send(Server.diaries.enter(1, march(2), 5_000)) fails _)
    saved = days_of(ann)[0]
    expect saved == (5_000, 2) or (saved == (none, 0) and has_failed)
  })
}

test "setting the server's clock back doesn't unlock a usual day that has earned points" {
  play(() => {
    (_, ann) = ann_alone()
    walked(ann, [4_400])
    go_to_march(1)
    expect refusal(ann, Server.usuals.declare(1, 1_000))
      == "The challenge has started, so an approved usual day can't change."
  })
}
