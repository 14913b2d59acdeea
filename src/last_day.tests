// What's fixed once a challenge's last day has ended, and what isn't.
import calls { Edit }
import server/scenarios { move_clock }
import ../share/schedule { Challenge, march, spring }
import ./challenges
import ./diaries
import ./main { play }
import ./scenes { Contest, ending_on, go_to_march, hares_and_owls, id_of, moving, refusal, scores }
import ./teams

with scenarios

const fixed = "The last day has ended, so the teams and dates are fixed."

test "after the last day, a missed count can change the winner, but a coordinator can't" {
  play(() => {
    Contest { coordinator, hares, owls, ann, bo, ed, .. } = hares_and_owls()
    go_to_march(17)
    expect refusal(coordinator, moving(bo, hares, none)) == fixed
    expect refusal(coordinator, moving(ann, hares, owls)) == fixed
    expect refusal(coordinator, moving(ed, none, owls)) == fixed
    expect refusal(coordinator, Server.teams.place_the_rest(1, [id_of(ed)])) == fixed
    expect refusal(coordinator, ending_on(20)) == fixed
    expect scores(ed) == ["Owls 4.00", "Hares 3.00"]

    renamed = Challenge { ..spring(), name: "March Miles" }
    expect coordinator.send(Server.challenges.change(1, Edit.of(spring(), renamed))) == renamed
    _ = bo.send(Server.diaries.enter(1, march(15), 6_000))
    expect scores(ed) == ["Hares 4.50", "Owls 4.00"]
  })
}

test "the last day ends at midnight in the challenge's time zone" {
  play(() => {
    Contest { coordinator, hares, bo, .. } = hares_and_owls("America/New_York")
    move_clock(march(16).start_of_day() + 3h + 59m - Clock.now())
    coordinator.send(moving(bo, hares, none))
    move_clock(march(16).start_of_day() + 4h - Clock.now())
    expect refusal(coordinator, moving(bo, none, hares)) == fixed
  })
}
