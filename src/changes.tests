import calls { Edit }
import tasks
import test_tabs { BrowserTab, css }
import server/scenarios { wait }
import ../share/samples { encore, march }
import ../share/schedule { Challenge }
import ../share/team { Team }
import ./challenges
import ./diaries
import ./main { play }
import ./scenes {
  Contest, add_team, approve_usual, declared, ending_on, go_to_march, moving, placed, planned,
  scores, two_days_entered,
}
import ./teams
import ./users { id_of, invited, rename }

with scenarios, test_tabs

// The lines that the race shows, each with its date.
fn lines_in(tab: BrowserTab) -> List<Text> {
  (dates, lines) = (tab.texts(css(".changes li small")), tab.texts(css(".changes li p")))
  List.filled_by(lines.size, i => "{dates[i]}: {lines[i]}")
}

test "the race lists a move and a new last day, and keeps them when the next is planned" {
  play(() => {
    Contest { coordinator, hares, owls, bo, cy, .. } = two_days_entered()
    tab = cy.open_tab("/race")
    expect tab.count(css(".changes")) == 0

    coordinator.send(moving(bo, hares, owls))
    go_to_march(9)
    _ = coordinator.send(ending_on(20))
    go_to_march(10)
    expect scores(cy) == ["Hares 6.00", "Owls 2.67"]
    both: List<Text> = [
      "Tue, Mar 9: Coordinator moved the last day from Mon, Mar 15 to Sat, Mar 20",
      "Mon, Mar 8: Coordinator moved bo from Hares to Owls",
    ]
    expect lines_in(tab) == both

    go_to_march(24)
    next = Challenge { ..encore(), first_day: march(24) }
    coordinator.send(Server.challenges.plan(next, is_confirmed: true))
    tab.reload()
    expect tab.count(css(".changes")) == 0
    tab.visit("/race?challenge=1")
    expect lines_in(tab) == both
  })
}

test "a line keeps a team's old name, and follows a person's new one" {
  play(() => {
    Contest { coordinator, hares, ann, cy, ed, .. } = two_days_entered()
    cats = add_team(coordinator, "Cats")
    coordinator.send(Server.teams.place_the_rest(1, [id_of(ed)]))
    coordinator.send(moving(ed, cats, none))
    renaming = Edit.of(Team { name: "Cats", mascot: :rabbit }, Team { name: "Dogs", mascot: :dog })
    _ = coordinator.send(Server.teams.change(1, cats, renaming))
    coordinator.send(Server.teams.delete(1, cats))
    coordinator.send(moving(ann, hares, hares))
    tab = cy.open_tab("/race")
    expect lines_in(tab) == [
      "Mon, Mar 8: Coordinator moved ed from Cats to no team",
      "Mon, Mar 8: Coordinator moved ed from no team to Cats",
    ]

    rename(coordinator, "Kim")
    rename(ed, "Edna")
    wait(5s)
    expect lines_in(tab)[0] == "Mon, Mar 8: Kim moved Edna from Cats to no team"
  })
}

test "placing evenly makes a line for each walker, and only the latest five show at first" {
  play(() => {
    coordinator = planned()
    hares = add_team(coordinator, "Hares")
    walkers = ["ann", "bo", "cy", "di", "ed"].map(name => declared(name, 4_000))
    for walker in walkers { approve_usual(coordinator, walker) }
    go_to_march(2)
    coordinator.send(Server.teams.place_the_rest(1, walkers.map(id_of)))
    tab = walkers[0].open_tab("/race")
    five = ["ed", "di", "cy", "bo", "ann"].map(
      name => "Tue, Mar 2: Coordinator moved {name} from no team to Hares"
    )
    expect lines_in(tab) == five and tab.count(css(".changes button")) == 0

    invited("kim", :coordinator).0.send(moving(walkers[2], hares, none))
    wait(5s)
    six: List<Text> = ["Tue, Mar 2: kim moved cy from Hares to no team"] + five
    expect lines_in(tab) == six[..5]
    tab.click("Show all 6 changes")
    expect lines_in(tab) == six
    tab.click("Show only the latest")
    expect lines_in(tab) == six[..5]
  })
}

test "the list has nothing from before the start, and shows even if no team is left in the race" {
  play(() => {
    coordinator = planned()
    hares = add_team(coordinator, "Hares")
    ann = placed(coordinator, "ann", 4_000, hares)
    _ = coordinator.send(ending_on(20))
    go_to_march(2)
    coordinator.send(moving(ann, hares, none))
    expect lines_in(ann.open_tab("/race"))
      == ["Tue, Mar 2: Coordinator moved ann from Hares to no team"]
  })
}

test "coordinators who place one walker at once make just one line" {
  play(() => {
    Contest { coordinator, owls, ed, .. } = two_days_entered()
    racing = [
      (coordinator, Server.teams.place_the_rest(1, [id_of(ed)])),
      (invited("kim", :coordinator).0, moving(ed, none, owls)),
    ]
    _ = simulate(only: [], () => tasks.map_index(2, i => racing[i].0.post_call(racing[i].1)))
    team_name = ed.send(Server.diaries.mine())?.team?.team.name
    lines = ed.send(Server.changes.list(1))
    expect lines.size == 1 and lines[0].change == :team(none, team_name)
    expect lines[0].author == if team_name == "Owls" { "kim" } else { "Coordinator" }
  })
}
