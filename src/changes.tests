import test_tabs { BrowserTab, css }
import server/scenarios
import ../share/schedule { Challenge, encore, march }
import ./challenges
import ./main { play }
import ./scenes { Contest, ending_on, go_to_march, hares_and_owls, moving, scores }

with scenarios, test_tabs

// The lines that the race shows, each with its date.
fn lines_in(tab: BrowserTab) -> List<Text> {
  (dates, lines) = (tab.texts(css(".changes li small")), tab.texts(css(".changes li p")))
  List.filled_by(lines.size, i => "{dates[i]}: {lines[i]}")
}

test "the race lists a move and a new last day, and keeps them when the next is planned" {
  play(() => {
    Contest { coordinator, hares, owls, bo, cy, .. } = hares_and_owls()
    tab = cy.open_tab("/race")
    expect tab.count(css(".changes")) == 0

    coordinator.send(moving(bo, hares, owls))
    go_to_march(9)
    _ = coordinator.send(ending_on(20))
    go_to_march(10)
    expect scores(cy) == ["Hares 6.00", "Owls 2.67"]
    both: List<Text> = [
      "Tue, Mar 9: Coordinator moved the last day from Mon, Mar 15 to Sat, Mar 20",
      "Mon, Mar 8: Coordinator moved bo from Hares to Owls",
    ]
    expect lines_in(tab) == both

    go_to_march(24)
    next = Challenge { ..encore(), first_day: march(24) }
    coordinator.send(Server.challenges.plan(next))
    tab.reload()
    expect tab.count(css(".changes")) == 0
    tab.visit("/race?challenge=1")
    expect lines_in(tab) == both
  })
}
