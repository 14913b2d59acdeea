// A coordinator's first screen, which counts what's waiting for them and who has entered today.
import test_tabs { BrowserTab, css }
import server/scenarios { wait }
import ./excuses
import ./main { play }
import ./people
import ./roster
import ./scenes {
  Contest, add_team, ann_alone, approve_usual, asking, back_on, declared, ending_on, excuse_for,
  go_to_march, latest_request, placed, seen_by, ten_days_entered, walked,
}
import ./teams
import ./users { id_of }

with scenarios, test_tabs

// The first two counts, each after its label.
fn waiting_in(tab: BrowserTab) -> List<Text> { tab.texts(css(".tasks dt, .tasks dt + dd"))[..4] }

test "a coordinator's first screen counts what's waiting for them" {
  play(() => {
    (coordinator, ann) = ann_alone()
    walked(ann, [0, 0, 4_000])
    walked(placed(coordinator, "bo", 4_000, add_team(coordinator, "Snails")), [6_000, 6_000])
    waiting = ["cy", "di", "ed", "flo"].map(name => declared(name, 4_000))
    approve_usual(coordinator, waiting[0])
    tab = coordinator.open_tab("/")
    expect tab.texts(css(".tasks dt + dd")) == ["3", "1", "1 of 2"]
    expect tab.texts(css(".score")) == ["6.00", "0.00"]
    tab.click("Walk in this challenge yourself")
    expect tab.is_visible("Usual daily steps")
  })
}

test "the first screen and the Walkers screen agree on what's waiting for approval" {
  play(() => {
    Contest { coordinator, bo, di, .. } = ten_days_entered()
    (_, gus, hal) = (declared("flo", 4_000), declared("gus", 4_000), declared("hal", 4_000))
    coordinator.send(Server.roster.send_back(seen_by(coordinator, gus), "Sure?"))
    bo.send(asking(7, 8))
    bo.send(asking(10, 10))
    di.send(asking(10, 11))
    for leaver in [hal, di] {
      coordinator.send(Server.people.set_disabled(id_of(leaver), true))
    }

    tab = coordinator.open_tab("/")
    expect waiting_in(tab) == ["Waiting for approval", "3", "Waiting for a team", "1"]
    tab.click("Review usual days and requests")
    expect tab.is_visible("Waiting for approval (3)")
    expect tab.is_visible("The challenge has started, so approving a usual day can't be undone.")
  })
}

test "after the last day, an approval and a deleted team change the counts, but not the race" {
  play(() => {
    coordinator = ten_days_entered().coordinator
    (flo, cats) = (declared("flo", 4_000), add_team(coordinator, "Cats"))
    go_to_march(16)
    tab = coordinator.open_tab("/")
    expect waiting_in(tab) == ["Waiting for approval", "1", "Without a team", "1"]

    approve_usual(coordinator, flo)
    coordinator.send(Server.teams.delete(1, cats))
    wait(5s)
    expect waiting_in(tab) == ["Waiting for approval", "0", "Without a team", "2"]
    tab.click("Race")
    expect tab.texts(css(".who strong, .score")) == ["Owls", "18.00", "Hares", "15.00"]
    expect tab.count(css(".changes")) == 0
  })
}

test "once the results are final, only a coordinator is offered the next challenge" {
  play(() => {
    Contest { coordinator, ann, .. } = ten_days_entered()
    go_to_march(19)
    offer = "Plan the next challenge"
    expect not ann.open_tab("/").is_visible(offer)

    tab = coordinator.open_tab("/")
    expect tab.attribute(offer, "href") == "/challenge"
    tab.click("Teams")
    expect tab.is_visible("Spring Stride is over") and tab.attribute(offer, "href") == "/challenge"
  })
}

// ## "Entered today"

fn entered_today(tab: BrowserTab) -> Text {
  wait(5s)
  tab.texts(css(".tasks dt + dd"))[2]
}

test "\"Entered today\" leaves out a walker who is excused, but not one who has only asked" {
  play(() => {
    Contest { coordinator, bo, .. } = ten_days_entered()
    tab = coordinator.open_tab("/")
    expect entered_today(tab) == "2 of 4"
    bo.send(asking(7, 13))
    expect entered_today(tab) == "2 of 4"
    coordinator.send(Server.excuses.approve(latest_request(bo)))
    expect entered_today(tab) == "2 of 3"
    bo.send(back_on(bo, 11))
    expect entered_today(tab) == "2 of 4"
  })
}

test "an excuse only affects \"Entered today\" on its own days, and never \"On a team\"" {
  play(() => {
    Contest { coordinator, bo, di, .. } = ten_days_entered()
    excuse_for(coordinator, bo, 12, 13)
    excuse_for(coordinator, di, 13, 15)
    tab = coordinator.open_tab("/")
    for (day, shown) in [(11, "2 of 4"), (12, "0 of 3"), (13, "0 of 2"), (14, "0 of 3")] {
      go_to_march(day)
      expect entered_today(tab) == shown
    }

    // Di's last excused day now lies beyond the end.
    _ = coordinator.send(ending_on(14, is_confirmed: true))
    go_to_march(15)
    expect tab.texts(css(".tasks dt, .tasks dt + dd"))[4..] == ["On a team", "4"]
  })
}
