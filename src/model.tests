// Plays generated challenges against the real server, and compares it with a plain model.
import server/scenarios { TestClient }
import ../share/schedule { march }
import ./diaries
import ./main { play }
import ./race
import ./scenes { add_team, go_to_march, moving, placed, planned }

type Who = Int where 0 <= it <= 3
type Side = Int where 0 <= it <= 2
type DaysAgo = Int where -1 <= it <= 4
type Percent = Int where 100 <= it <= 160

type Event =
  | enter(Who, DaysAgo, Percent)  // The count is this percentage of their usual day.
  | clear(Who, DaysAgo)
  | move(Who, Side?)
  | three_days_pass

const usual_days: List<Int> = [100, 3_000, 8_000, 100_000]

data Model {
  today: Int = 6,  // in March
  sides: List<Int?> = [0, 0, 0, 1],
  percents: Map<(Int, Int), Int> = Map(),  // by walker and day
}

// Returns whether the server should allow it.
fn Model.apply(edit self, event: Event) -> Bool {
  match event {
    :three_days_pass => @today = min(@today + 3, 21)
    _ if @today > 18 => return false
    :enter(who, ago, _) if ago < 0 or @today - ago > 15 or @sides[who] is none => return false
    :enter(who, ago, percent) => @percents[(who, @today - ago)] = percent
    :clear(who, ago) => _ = @percents.swap_remove((who, @today - ago))
    :move(who, side) => @sides[who] = side
  }

  true
}

fn Model.points_of(self, side: Int) -> Int {
  var total = 0
  for (who, _), percent in @percents {
    if @sides[who] == side { total += [110, 125, 150].count(needed => percent >= needed) }
  }

  total
}

// Each team's rank, name, points and size.
fn Model.table(self) -> List<Text> {
  sizes = [0, 1, 2].map(side => @sides.count(it => it == side))
  racing = [0, 1, 2].filter(side => sizes[side] > 0)

  // Twelve divides by every size, so these are exact.
  twelfths = Map.of(racing, side => (side, @points_of(side) * 12 / sizes[side]))
  racing.map(side => {
    rank = 1 + twelfths.count((_, other) => other > (twelfths.get(side) else 0))
    "{rank} team{side} {@points_of(side)}/{sizes[side]}"
  })
}

fn send(
  event: Event,
  model: Model,
  coordinator: TestClient,
  walkers: [TestClient],
  team_ids: [Text],
) {
  match event {
    :three_days_pass => go_to_march(min(model.today + 3, 21))
    :enter(who, ago, percent) => {
      steps = usual_days[who] * percent / 100
      _ = walkers[who].send(Server.diaries.enter(1, march(model.today - ago), steps))
    }
    :clear(who, ago) => walkers[who].send(Server.diaries.clear(1, march(model.today - ago)))
    :move(who, side) => {
      from = model.sides[who].map(it => team_ids[it])
      coordinator.send(moving(walkers[who], from, side.map(it => team_ids[it])))
    }
  }
}

test "the server allows and scores just what the model does" (events: List<Event>) with scenarios {
  set_time_limit(5m)
  play(() => {
    var model = Model {}
    coordinator = planned()
    team_ids = [0, 1, 2].map(side => add_team(coordinator, "team{side}"))
    walkers = [0, 1, 2, 3].map(
      who => placed(coordinator, "walker{who}", usual_days[who], team_ids[who / 3])
    )
    go_to_march(model.today)
    for event in events {
      is_refused = send(event, model, coordinator, walkers, team_ids) fails e
        and e.kind is :invalid | :forbidden
      expect model.apply(event) != is_refused
      shown = walkers[0].send(Server.race.standings(none))?.standings else []
      expect shown.map(it => "{it.rank} {it.team.name} {it.tally.points}/{it.tally.members}")
        == model.table().sorted()
    }
  })
}
