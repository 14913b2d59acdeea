import tasks
import test_tabs { css, role }
import server/scenarios { wait }
import ./main { play }
import ./roster
import ./scenes {
  Contest, add_team, approve_usual, declared, go_to_march, lineups, moving, placed, planned,
  refusal, seen_by, ten_days_entered,
}
import ./users { id_of, rename }
import ./usuals

with scenarios

// ## Making teams

test "only an empty team can be deleted, and then nobody can be placed on it" {
  play(() => {
    coordinator = planned()
    hares = add_team(coordinator, "Hares")
    ann = placed(coordinator, "ann", 4_000, hares)
    expect refusal(coordinator, Server.teams.delete(1, hares))
      == "Move its walkers to another team first."
    coordinator.send(moving(ann, hares, none))
    coordinator.send(Server.teams.delete(1, hares))
    expect refusal(coordinator, moving(ann, none, hares)) == "That team has been deleted."
  })
}

// ## Placing walkers

test "only a coordinator places a walker, and only once they're approved" {
  play(() => {
    (coordinator, ann) = (planned(), declared("ann", 4_000))
    placing = moving(ann, none, add_team(coordinator, "Hares"))
    expect refusal(coordinator, placing)
      == "Their usual day has to be approved before they join a team."
    approve_usual(coordinator, ann)
    expect ann.send(placing) fails e and e.kind is :forbidden
    coordinator.send(placing)
    expect lineups(coordinator) == ["Hares: ann"]
  })
}

test "whoever loses their approval leaves their team" {
  play(() => {
    coordinator = planned()
    ann = placed(coordinator, "ann", 4_000, add_team(coordinator, "Hares"))
    match each("changes it", "withdraws", "is sent back") {
      "changes it" => ann.send(Server.usuals.declare(1, 3_000))
      "withdraws" => ann.send(Server.usuals.withdraw(1))
      else => coordinator.send(Server.roster.send_back(seen_by(coordinator, ann), "Sure?"))
    }

    ann.send(Server.usuals.declare(1, 4_000))
    approve_usual(coordinator, ann)
    expect lineups(coordinator) == ["Hares: "]
  })
}

test "placing the rest evens out the teams, and leaves out whoever isn't approved" {
  play(() => {
    coordinator = planned()
    var walkers = ["cy", "di", "ed"].map(name => declared(name, 4_000))
    for walker in walkers { approve_usual(coordinator, walker) }
    expect refusal(coordinator, Server.teams.place_the_rest(1, walkers.map(id_of)))
      == "Add a team first."

    (hares, _) = (add_team(coordinator, "Hares"), add_team(coordinator, "Snails"))
    walkers.push(declared("flo", 4_000))
    for name in ["ann", "bo"] { walkers.push(placed(coordinator, name, 4_000, hares)) }
    coordinator.send(Server.teams.place_the_rest(1, walkers.map(id_of)))
    expect lineups(coordinator) == ["Hares: ann bo ed", "Snails: cy di"]
  })
}

test "of two moves of one walker at once, the second is told" {
  play(() => {
    simulate(only: [], () => {
      (coordinator, ann) = (planned(), declared("ann", 4_000))
      approve_usual(coordinator, ann)
      moves = ["Hares", "Snails"].map(name => moving(ann, none, add_team(coordinator, name)))
      answers = tasks.map_index(2, i => refusal(coordinator, moves[i]))
      expect answers.count(answer => answer == "Someone else has just moved them.") == 1
      expect lineups(coordinator).count(lineup => lineup.ends_with("ann")) == 1
    })
  })
}

test "the teams stay as they are once the results are final" {
  play(() => {
    coordinator = planned()
    hares = add_team(coordinator, "Hares")
    ann = placed(coordinator, "ann", 4_000, hares)
    go_to_march(19)
    expect refusal(coordinator, moving(ann, hares, none))
      == "That challenge is over, and its results are final."
  })
}

// ## Through the page

test "a coordinator adds teams, each with a new mascot, renames one and deletes it" with test_tabs {
  play(() => {
    tab = planned().open_tab("/teams")
    for name in ["Hares", "Tortoises"] {
      tab.click("New team")
      tab.type("Team name", name)
      tab.click("Add team")
    }

    expect tab.count(css(".mascot-rabbit")) == 1 and tab.count(css(".mascot-turtle")) == 1
    tab.click("Edit Hares")
    tab.type("Team name", "Cats")
    tab.click("cat")
    tab.click("Save")
    expect tab.texts(css("h2")) == ["No team yet", "Cats", "Tortoises"]
      and tab.count(css(".mascot-cat")) == 1
    tab.click("Edit Cats")
    tab.click("Delete team")
    expect tab.texts(css("h2")) == ["No team yet", "Tortoises"]
  })
}

test "walkers are placed by dragging, from a menu, or all at once" with test_tabs {
  play(() => {
    coordinator = planned()
    for name in ["Hares", "Snails"] { _ = add_team(coordinator, name) }
    for name in ["cy", "bo", "ann"] { approve_usual(coordinator, declared(name, 4_000)) }
    tab = coordinator.open_tab("/teams")
    tab.drag(css(".walker .name", text: "ann"), role(:list, "Snails"))
    tab.click("Choose a team for bo")
    tab.click(role(:menuitemradio, "Snails"))
    expect tab.texts(css(".team-heading small")) == ["1 walker", "0 walkers", "2 walkers"]
    tab.click("Place evenly")
    expect tab.texts(css(".walker .name")) == ["cy", "ann", "bo"]
    expect lineups(coordinator) == ["Hares: cy", "Snails: ann bo"]
  })
}

test "placing evenly leaves alone someone who has just been taken off their team" with test_tabs {
  play(() => {
    coordinator = planned()
    (_, snails) = (add_team(coordinator, "Hares"), add_team(coordinator, "Snails"))
    ann = placed(coordinator, "ann", 4_000, snails)
    approve_usual(coordinator, declared("bo", 4_000))
    tab = coordinator.open_tab("/teams")
    tab.set_network(:late_request(5s))
    tab.click("Place evenly")
    coordinator.send(moving(ann, snails, none))
    wait(20s)
    expect lineups(coordinator) == ["Hares: bo", "Snails: "]
  })
}

test "once the race has begun, a move is only made if it's confirmed" with test_tabs {
  play(() => {
    coordinator = planned()
    _ = placed(coordinator, "ann", 4_000, add_team(coordinator, "Hares"))
    go_to_march(3)
    tab = coordinator.open_tab("/teams")
    (answer, lineup) = each(("Cancel", "Hares: ann"), ("Move", "Hares: "))
    tab.click("Choose a team for ann")
    tab.click("No team")
    tab.click(answer)
    expect lineups(coordinator) == [lineup]
  })
}

test "placing someone with no team in mid-race asks nothing, and is listed" with test_tabs {
  play(() => {
    Contest { coordinator, ed, .. } = ten_days_entered()
    rename(ed, "Ed")
    tab = coordinator.open_tab("/teams")
    tab.click("Choose a team for Ed")
    tab.click(role(:menuitemradio, "Owls"))
    expect tab.count(css("dialog[open]")) == 0
    tab.click("Race")
    expect tab.texts(css(".who strong, .score")) == ["Hares", "15.00", "Owls", "12.00"]
    expect tab.texts(css(".changes li p")) == ["Kim moved Ed from no team to Owls"]
  })
}

test "namesakes are told apart by their email addresses" with test_tabs {
  play(() => {
    coordinator = planned()
    hares = add_team(coordinator, "Hares")
    for name in ["ann", "bo"] { rename(placed(coordinator, name, 4_000, hares), "Sam") }

    go_to_march(3)
    tab = coordinator.open_tab("/teams")
    tab.click("Choose a team for Sam (bo@example.com)")
    tab.click("No team")
    expect tab.is_visible("Move Sam (bo@example.com)?")
    tab.click("Move")
    for day in [3, 16] {
      go_to_march(day)
      expect tab.texts(css(".walker .who > *"))
        == ["Sam", "bo@example.com", "Sam", "ann@example.com"]
    }
  })
}
