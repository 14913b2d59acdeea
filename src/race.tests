import test_tabs { css }
import server/scenarios { TestClient, anonymous, move_clock, wait }
import ../share/samples { encore, march, spring }
import ../share/schedule { Challenge }
import ./challenges
import ./diaries
import ./main { play }
import ./scenes {
  Contest, add_team, cells_for, changing_to, excuse_for, go_to_march, lined_up, moving, placed,
  planned, ten_days_entered, walked,
}
import ./users { joined, signed_in }

with scenarios

data Field { coordinator: TestClient, ann: TestClient, hares: Text, snails: Text }

// It's March 4. The Hares have more points than the Snails, but fewer for each member.
fn hares_and_snails() -> Field {
  coordinator = planned()
  hares = add_team(coordinator, "Hares")
  (snails, _) = (add_team(coordinator, "Snails", :snail), add_team(coordinator, "Nobody", :cat))
  go_to_march(4)
  ann = placed(coordinator, "ann", 4_000, hares)
  walked(ann, [4_400, 0, 5_000])                                      // 1, 0 and 2 points
  walked(placed(coordinator, "bo", 20_000, hares), [30_000, 25_000])  // 3 and 2
  _ = placed(coordinator, "cy", 8_000, hares)
  walked(placed(coordinator, "di", 1_000, snails), [1_000, 1_100, 1_500])  // 0, 1 and 3
  Field { coordinator, ann, hares, snails }
}

fn table_for(client: TestClient, number: Int? = none) -> List<Text> {
  listed = client.send(Server.race.standings(number))?.standings else []
  listed.map(it => "{it.rank} {it.team.name} {it.tally.points}/{it.tally.members}")
}

test "everyone who is signed in sees the teams ranked by points per member" {
  play(() => {
    _ = hares_and_snails()
    expect table_for(joined("ed")) == ["1 Snails 4/1", "2 Hares 8/3"]
    expect anonymous().send(Server.race.standings(none)) fails e and e.kind is :signed_out
  })
}

test "a walker's points go with them to another team, or out of the race" {
  play(() => {
    Field { coordinator, ann, hares, snails } = hares_and_snails()
    coordinator.send(moving(ann, hares, snails))
    expect table_for(ann) == ["1 Snails 7/2", "2 Hares 5/2"]
    coordinator.send(moving(ann, snails, none))
    expect table_for(ann) == ["1 Snails 4/1", "2 Hares 5/2"]
  })
}

fn plan_a_second(coordinator: TestClient) {
  go_to_march(19)
  coordinator.send(Server.challenges.plan(encore()))
}

test "the next challenge starts from nothing, and the last one keeps its results" {
  play(() => {
    Field { coordinator, ann, .. } = hares_and_snails()
    plan_a_second(coordinator)
    expect table_for(ann).is_empty() and ann.send(Server.diaries.mine())?.usual is none
    expect table_for(ann, 1) == ["1 Snails 4/1", "2 Hares 8/3"]
  })
}

// ## Through the page

test "the race shows each team's place, score, lane and walkers" with test_tabs {
  play(() => {
    tab = hares_and_snails().ann.open_tab("/")
    tab.click("Race")
    expect tab.texts(css(".rank")) == ["1", "2"] and tab.texts(css(".score")) == ["4.00", "2.67"]
    expect tab.texts(css(".who > *")) == ["Snails", "1 member", "Hares", "3 members · Your team"]
    expect tab.attribute(css(".mascot-rabbit .run"), "style")?.contains("66.7%") == true
    expect tab.texts(css(".team-heading small")) == ["4 points ÷ 1 member", "8 points ÷ 3 members"]
    expect tab.texts(css(".racers .name")) == ["di", "bo", "ann", "cy"]
    expect tab.texts(css(".racers strong")) == ["4", "5", "3", "0"]
    expect tab.texts(css(".latest span")).join("") == "013320102000"
    expect tab.texts(css(".racers a")) == ["ann"] and tab.count(css(".winners")) == 0
  })
}

test "a walker's squares are for the last seven days, and their total is for all" with test_tabs {
  play(() => {
    ann = hares_and_snails().ann
    go_to_march(9)
    tab = ann.open_tab("/race")
    expect tab.texts(css(".latest span")).join("") == "1300000" + "2000000" + "0200000" + "0000000"
    expect tab.texts(css(".racers strong")) == ["4", "5", "3", "0"]
    expect tab.attribute(css(".earned-3"), "data-tip") == "Thu, Mar 4: 3 points"
  })
}

test "the days that a walker's squares stand for can be read without a mouse" with test_tabs {
  play(() => {
    tab = hares_and_snails().ann.open_tab("/race")
    expect tab.has_text(css(".walkers-heading"), "from Tue, Mar 2 to Thu, Mar 4")
    for day in 2..=20 {
      go_to_march(day)
      ends = ["first", "last"].map(end => {
        square = css(".team-cards > :first-child li:first-child .latest > :{end}-child")
        tip = tab.attribute(square, "data-tip") else panic("each square has a tooltip")
        Text(tip.cut(':').0)
      })

      span: Text = if ends[0] == ends[1] { "on {ends[0]}," } else { "from {ends[0]} to {ends[1]}," }
      expect tab.has_text(css(".walkers-heading"), span)
    }
  })
}

test "an open screen follows the race as a team draws level" with test_tabs {
  play(() => {
    ann = hares_and_snails().ann
    tab = ann.open_tab(each("/", "/race"))
    walked(ann, [6_000, 5_000])
    wait(5s)
    expect tab.texts(css(".rank")) == ["1", "1"] and tab.texts(css(".score")) == ["4.00", "4.00"]
  })
}

test "a score that ends in half a hundredth is rounded up, on the screen and in the file"
    with test_tabs {
  play(() => {
    Contest { coordinator, hares, owls, ann, bo, cy, di, .. } = ten_days_entered()
    go_to_march(12)
    for owl in [cy, di] { coordinator.send(moving(owl, owls, hares)) }
    excuse_for(coordinator, bo, 7, 10)
    for (walker, steps) in [(ann, 4_400), (bo, 5_000), (cy, 5_000), (di, 5_000)] {
      _ = walker.send(Server.diaries.enter(1, march(12), steps))
    }

    tab = cy.open_tab("/race")
    expect tab.texts(css(".team-heading small")) == ["73 points ÷ 3.64 members (4 days excused)"]
    expect (tab.texts(css(".score"))[0], cells_for(cy)[0][2]) == ("20.08", "20.08")
    for (walker, score) in [(cy, "19.53"), (di, "18.98")] {
      walker.send(Server.diaries.clear(1, march(12)))
      wait(5s)
      expect (tab.texts(css(".score"))[0], cells_for(cy)[0][2]) == (score, score)
    }
  })
}

test "the winners are named once the results are final, and can be looked up later" with test_tabs {
  play(() => {
    Field { coordinator, ann, .. } = hares_and_snails()
    go_to_march(18)
    tab = ann.open_tab("/race")
    expect tab.count(css(".winners")) == 0
    plan_a_second(coordinator)
    expect tab.is_visible("The teams will line up here once they have walkers.")
    tab.click("All challenges")
    tab.click("Spring Stride")
    expect tab.is_visible("First place: Snails")
    tab.click("ann")
    expect tab.texts(css(".day strong")) == ["4,400", "0", "5,000"]
  })
}

test "teams that finish level are both named as winners" with test_tabs {
  play(() => {
    Contest { ann, bo, .. } = ten_days_entered()
    for day in 7..=9 { _ = bo.send(Server.diaries.enter(1, march(day), 5_000)) }
    go_to_march(19)
    expect ann.open_tab(each("/", "/race")).texts(css(".winners h2, .winners p"))
      == ["First place: Hares and Owls", "18.00 points per member. Thank you all for walking!"]
  })
}

test "if nobody has entered a count, the teams share first place, but none wins" with test_tabs {
  play(() => {
    ann = lined_up().ann
    go_to_march(19)
    tab = ann.open_tab(each("/", "/race"))
    expect tab.texts(css(".rank, .score")) == ["1", "0.00", "1", "0.00"]
    expect tab.count(css(".winners")) == 0
  })
}

test "the race of a challenge that doesn't exist says so, and leads back to today" with test_tabs {
  play(() => {
    tab = ten_days_entered().ann.open_tab("/race?challenge=9")
    expect tab.is_visible("There's no such challenge.")
    tab.click("Back to today")
    expect tab.address() == "/" and tab.is_visible("Today's total steps")
  })
}

test "the chart plots each team's points per member so far, on each day" with test_tabs {
  play(() => {
    tab = hares_and_snails().ann.open_tab("/race")
    expect tab.texts(css(".y-axis span")) == ["4", "3", "2", "1", "0"]

    // The Snails have 0, 1 and 4, and the Hares have 4/3, 6/3 and 8/3.
    expect tab.attribute(css("polyline.mascot-snail"), "points")
      == "0,100 33.3,100.0 66.7,75.0 100.0,0.0"
    expect tab.attribute(css("polyline.mascot-rabbit"), "points")
      == "0,100 33.3,66.7 66.7,50.0 100.0,33.3"
  })
}

test "the chart's axis has dates between the start and today, each under its day" with test_tabs {
  play(() => {
    tab = hares_and_snails().ann.open_tab("/race")
    expect tab.texts(css(".x-axis span")) == ["Start", "Mar 2", "Mar 3", "Mar 4"]
    go_to_march(11)
    expect tab.texts(css(".x-axis span")) == ["Start", "Mar 5", "Mar 8", "Mar 11"]
    expect tab.attribute(css(".x-axis span", text: "Mar 5"), "style")?.contains("40%") == true
  })
}

test "the axis's dates don't overlap on a phone, however long the challenge" with test_tabs {
  set_time_limit(5m)
  play(() => {
    coordinator = hares_and_snails().coordinator
    longest = Challenge { ..spring(), last_day: march(2).plus_days(99) else panic("it's in 2027") }
    _ = coordinator.send(changing_to(longest))
    for day in [2, 4, 5, 12, 15, 20, 21, 40, 60, 80, 100] {
      move_clock(march(1).start_of_day() + 24h * day + 12h - Clock.now())
      tab = signed_in("ann").open_tab("/race")  // One session wouldn't last this long.
      tab.resize(320, 800)
      boxes = tab.bounding_boxes(css(".x-axis span"))
      expect boxes.size >= 3 and not tab.overflows_horizontally(css("html"))
      for i in 1..boxes.size { expect boxes[i].x > boxes[i - 1].x + boxes[i - 1].width }
      tab.close()
    }
  })
}
