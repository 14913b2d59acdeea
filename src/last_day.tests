// What's fixed once a challenge's last day has ended, and what isn't.
import calls { Edit }
import test_tabs { css }
import server/scenarios { move_clock }
import ../share/samples { march, spring }
import ../share/schedule { Challenge }
import ./challenges
import ./changes
import ./diaries
import ./main { play }
import ./scenes {
  Contest, changing_to, declared, ending_on, go_to_march, moving, refusal, scores, two_days_entered,
}
import ./teams
import ./users { id_of, joined }

with scenarios

const fixed = "The last day has ended, so the teams and dates are fixed."

test "after the last day, a missed count can change the winner, but a coordinator can't" {
  play(() => {
    Contest { coordinator, hares, owls, ann, bo, ed, .. } = two_days_entered()
    go_to_march(17)
    expect refusal(coordinator, moving(bo, hares, none)) == fixed
    expect refusal(coordinator, moving(ann, hares, owls)) == fixed
    expect refusal(coordinator, moving(ed, none, owls)) == fixed
    expect refusal(coordinator, Server.teams.place_the_rest(1, [id_of(ed)])) == fixed
    expect refusal(coordinator, ending_on(20)) == fixed
    expect scores(ed) == ["Owls 4.00", "Hares 3.00"]

    renamed = Challenge { ..spring(), name: "March Miles" }
    expect coordinator.send(changing_to(renamed)) == renamed
    _ = bo.send(Server.diaries.enter(1, march(15), 6_000))
    expect scores(ed) == ["Hares 4.50", "Owls 4.00"]
    expect ed.send(Server.changes.list(1)).is_empty()
  })
}

test "the last day ends at midnight in the challenge's time zone" {
  play(() => {
    Contest { coordinator, hares, bo, .. } = two_days_entered("America/New_York")
    move_clock(march(16).start_of_day() + 3h + 59m - Clock.now())
    coordinator.send(moving(bo, hares, none))
    move_clock(march(16).start_of_day() + 4h - Clock.now())
    expect refusal(coordinator, moving(bo, none, hares)) == fixed
    expect bo.send(Server.changes.list(1)).map(line => line.date) == [march(15)]
  })
}

// ## Through the page

test "the board stops offering moves and new teams, but a team can still be renamed"
    with test_tabs {
  play(() => {
    tab = two_days_entered().coordinator.open_tab("/teams")
    go_to_march(15)
    expect tab.is_visible("Place evenly") and tab.is_visible("Choose a team for bo")
    expect tab.is_visible("New team") and not tab.is_visible(fixed)

    go_to_march(16)
    expect tab.is_visible(fixed) and not tab.is_visible("Place evenly")
    expect not tab.is_visible("New team")
    expect tab.texts(css(".walker .name")) == ["ed", "ann", "bo", "cy", "di"]
    expect tab.count(css(".walkers button")) == 0
    tab.click("Edit Hares")
    tab.type("Team name", "Cats")
    tab.click("Save")
    expect tab.texts(css("h2")) == ["No team", "Cats", "Owls"]
    tab.visit("/")
    expect tab.is_visible("The teams are fixed") and not tab.is_visible("Arrange the teams")
  })
}

test "a new last day that's still unsaved at the end doesn't stop a renaming" with test_tabs {
  play(() => {
    coordinator = two_days_entered().coordinator
    tab = coordinator.open_tab("/challenge")
    go_to_march(15)
    tab.type("Last day", "2027-03-20")
    go_to_march(16)
    expect tab.is_visible(fixed) and tab.is_disabled("Last day")
    tab.type("Name", "March Miles")
    tab.click("Save changes")
    expect coordinator.send(Server.challenges.current())?.challenge
      == Challenge { ..spring(), name: "March Miles" }
  })
}

test "whoever has no team is told that it's too late, however far they got" with test_tabs {
  play(() => {
    Contest { coordinator, bo, ed, .. } = two_days_entered()
    too_late = "It's too late to join a team. {fixed}"
    tabs = [ed, declared("flo", 4_000), joined("gus"), coordinator].map(it => it.open_tab("/"))
    for day in [15, 16, 19] {
      go_to_march(day)
      for tab in tabs {
        expect tab.is_visible(too_late) == (day > 15)
        if day > 15 { expect tab.count(css("main button, .stages")) == 0 }
      }
    }

    expect not bo.open_tab("/").is_visible(too_late)
  })
}
