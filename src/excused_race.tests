// How excused days change the race.
import calls { Edit }
import test_tabs { BrowserTab, css }
import server/scenarios { wait }
import ../share/samples { encore, spring }
import ./challenges
import ./diaries
import ./main { play }
import ./scenes {
  Contest, add_team, back_on, ending_on, entering, excuse_for, go_to_march, moving, scores,
  ten_days_entered,
}
import ./users { id_of }

with scenarios, test_tabs

fn sums(tab: BrowserTab) -> List<Text> { tab.texts(css(".team-heading small")) }

// Reads the Hares' score on each day back from their line on the chart.
fn charted(tab: BrowserTab) -> List<Text> {
  top = tab.texts(css(".y-axis span"))[0].to_float() else panic("it's a number")
  line = tab.attribute(css("polyline.mascot-rabbit"), "points") else panic("it's drawn")
  line.words().list()[1..].map(corner => {
    y = corner.cut(',').1?.to_float() else panic("a corner is two numbers")
    ((100.0 - y) / 100.0 * top).to_fixed(1)
  })
}

test "someone who is excused for half the days so far counts as half a member" {
  play(() => {
    Contest { coordinator, bo, cy, .. } = ten_days_entered()
    tab = cy.open_tab("/race")
    expect tab.texts(css(".score")) == ["18.00", "15.00"] and not tab.screen().contains("xcused")
    excuse_for(coordinator, bo, 7, 13)
    wait(5s)
    expect tab.texts(css(".who strong, .score")) == ["Hares", "20.00", "Owls", "18.00"]
    expect sums(tab) == ["30 points ÷ 1.5 members (5 days excused)", "36 points ÷ 2 members"]
    expect tab.texts(css(".latest span")).join("") == "2222222" + "22EEEEE" + "2222222" + "2222200"
    expect tab.attribute(css(".latest .excused:last-child"), "data-tip") == "Thu, Mar 11: excused"
    expect tab.texts(css(".changes li p")) == ["Kim excused bo for Sun, Mar 7 to Sat, Mar 13"]
    expect charted(tab)[4..] == ["10.0", "12.0", "14.0", "16.0", "18.0", "20.0"]
    expect tab.received_text().contains("Hares") and not tab.received_text().contains("Flu")

    go_to_march(14)
    expect scores(cy)[0] == "Hares 20.53"
    go_to_march(15)
    expect scores(cy)[0] == "Hares 20.00"

    // The chart has room for the peak, which is above the latest score.
    expect tab.texts(css(".y-axis span"))[0] == "24"
    expect charted(tab)[10..] == ["20.6", "21.2", "20.5", "20.0"]
  })
}

test "days count again once an excuse is ended" {
  play(() => {
    Contest { coordinator, bo, cy, .. } = ten_days_entered()
    excuse_for(coordinator, bo, 7, 13)
    bo.send(back_on(bo, 10))
    expect scores(cy) == ["Owls 18.00", "Hares 17.65"]
    _ = bo.send(entering(10))
    expect scores(cy) == ["Hares 19.41", "Owls 18.00"]
    coordinator.send(back_on(bo, 7))
    expect scores(cy) == ["Owls 18.00", "Hares 16.50"]
    expect cy.open_tab("/race").texts(css(".changes li p")) == [
      "Kim ended bo's excuse for Sun, Mar 7 to Tue, Mar 9",
      "bo ended bo's excuse for Wed, Mar 10 to Sat, Mar 13",
      "Kim excused bo for Sun, Mar 7 to Sat, Mar 13",
    ]
  })
}

test "excused days go with a walker, stop at the last day, and stay in their challenge" {
  play(() => {
    Contest { coordinator, hares, owls, bo, cy, .. } = ten_days_entered()
    excuse_for(coordinator, bo, 7, 13)
    coordinator.send(moving(bo, hares, owls))
    expect scores(cy) == ["Hares 20.00", "Owls 18.40"]
    expect sums(cy.open_tab("/race"))
      == ["20 points ÷ 1 member", "46 points ÷ 2.5 members (5 days excused)"]

    _ = coordinator.send(ending_on(12))
    go_to_march(16)
    expect scores(cy) == ["Hares 20.00", "Owls 18.74"]
    coordinator.send(Server.challenges.plan(encore()))
    expect scores(cy) == ["Hares 20.00", "Owls 18.74"]
    next = bo.send(Server.diaries.mine()) else panic("it has been planned")
    expect next.requests.is_empty() and next.holds.excused.is_empty()
    expect bo.send(Server.diaries.of_walker(1, id_of(bo))).requests.size == 1
  })
}

test "excused days beyond the last day count again if it's moved back" {
  play(() => {
    Contest { coordinator, bo, cy, .. } = ten_days_entered()
    excuse_for(coordinator, bo, 7, 13)
    shorter = coordinator.send(ending_on(12))
    _ = coordinator.send(Server.challenges.change(1, Edit.of(shorter, spring())))
    go_to_march(14)
    expect scores(cy)[0] == "Hares 20.53"
  })
}

test "teams with the same exact score share a place, and none counts as under half its size" {
  play(() => {
    Contest { coordinator, bo, di, ed, .. } = ten_days_entered()
    excuse_for(coordinator, bo, 7, 13)
    excuse_for(coordinator, di, 10, 11)
    coordinator.send(moving(ed, none, add_team(coordinator, "Cats", :cat)))
    excuse_for(coordinator, ed, 2, 10)
    tab = ed.open_tab("/race")
    expect tab.texts(css(".rank, .score")) == ["1", "20.00", "1", "20.00", "3", "0.00"]
    _ = ed.send(entering(11))
    wait(5s)
    expect tab.texts(css(".score"))[2] == "6.00"
    expect sums(tab)[2] == "3 points ÷ 0.5 members (9 days excused)"
  })
}

test "after the last day, the days that weren't excused can still be filled in" {
  play(() => {
    Contest { coordinator, bo, .. } = ten_days_entered()
    go_to_march(15)
    excuse_for(coordinator, bo, 7, 13)
    go_to_march(16)
    _ = bo.send(entering(14))
    expect scores(bo) == ["Hares 22.00", "Owls 18.00"]
  })
}
