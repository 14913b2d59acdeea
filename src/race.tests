import server/scenarios { TestClient, anonymous }
import ../share/schedule { Challenge, march, spring }
import ./account { joined }
import ./diaries
import ./main { play }
import ./scenes { add_team, go_to_march, moving, placed, planned, walked }

with scenarios

data Field { coordinator: TestClient, ann: TestClient, hares: Text, snails: Text }

// It's March 4. The Hares have more points than the Snails, but fewer for each member.
fn third_day() -> Field {
  coordinator = planned()
  hares = add_team(coordinator, "Hares")
  (snails, _) = (add_team(coordinator, "Snails", :snail), add_team(coordinator, "Nobody", :cat))
  go_to_march(4)
  ann = placed(coordinator, "ann", 4_000, hares)
  walked(ann, [4_400, 0, 5_000])                                      // 1, 0 and 2 points
  walked(placed(coordinator, "bo", 20_000, hares), [30_000, 25_000])  // 3 and 2
  _ = placed(coordinator, "cy", 8_000, hares)
  walked(placed(coordinator, "di", 1_000, snails), [1_000, 1_100, 1_500])  // 0, 1 and 3
  Field { coordinator, ann, hares, snails }
}

fn table_for(client: TestClient, number: Int? = none) -> List<Text> {
  listed = client.send(Server.race.standings(number))?.standings else []
  listed.map(it => "{it.rank} {it.team.name} {it.tally.points}/{it.tally.members}")
}

test "everyone who is signed in sees the teams ranked by points per member" {
  play(() => {
    _ = third_day()
    expect table_for(joined("ed")) == ["1 Snails 4/1", "2 Hares 8/3"]
    expect anonymous().send(Server.race.standings(none)) fails e and e.kind is :signed_out
  })
}

test "a walker's points go with them to another team, or out of the race" {
  play(() => {
    Field { coordinator, ann, hares, snails } = third_day()
    coordinator.send(moving(ann, hares, snails))
    expect table_for(ann) == ["1 Snails 7/2", "2 Hares 5/2"]
    coordinator.send(moving(ann, snails, none))
    expect table_for(ann) == ["1 Snails 4/1", "2 Hares 5/2"]
  })
}

fn plan_a_second(coordinator: TestClient) {
  go_to_march(19)
  second = Challenge { name: "Encore", first_day: march(22), last_day: march(28), zone: "UTC" }
  coordinator.send(Server.challenges.plan(second))
}

test "the next challenge starts from nothing, and the last one keeps its results" {
  play(() => {
    Field { coordinator, ann, .. } = third_day()
    plan_a_second(coordinator)
    expect table_for(ann).is_empty() and ann.send(Server.diaries.mine())?.usual is none
    expect table_for(ann, 1) == ["1 Snails 4/1", "2 Hares 8/3"]
  })
}
