import test_tabs { css }
import server/scenarios
import ./main { play }
import ./scenes {
  add_team, approve_usual, declared, go_to_march, lined_up, moving, planned, refusal,
}
import ./users { joined }

test "a walker sees their targets as they type, and declares, changes and withdraws"
    with scenarios, test_tabs {
  play(() => {
    _ = planned()
    tab = joined("ann").open_tab("/")
    expect tab.is_visible("Starts tomorrow")
    tab.type("Usual daily steps", "4000")
    expect tab.texts(css(".targets strong")) == ["4,400 steps", "5,000 steps", "6,000 steps"]
    tab.click("Send for approval")
    expect tab.is_visible("4,000 steps")
      and tab.is_visible("Waiting for a coordinator to approve it")

    tab.click("Change it")
    tab.type("Usual daily steps", "8,000")
    tab.click("Send for approval")
    expect tab.is_visible("8,000 steps")
    expect tab.texts(css(".targets strong")) == ["8,800 steps", "10,000 steps", "12,000 steps"]

    tab.click("Leave the challenge")
    tab.click("Leave")
    expect tab.value("Usual daily steps") == ""
  })
}

test "a walker is told what a new figure would cost, and Cancel keeps the old one"
    with scenarios, test_tabs {
  play(() => {
    tab = lined_up().ann.open_tab("/")
    tab.click("Change it")
    expect tab.is_visible("A new figure needs a new approval, and takes you off your team.")
    tab.type("Usual daily steps", "4,500")
    expect tab.texts(css(".targets strong")) == ["4,950 steps", "5,625 steps", "6,750 steps"]
    tab.click("Cancel")
    expect tab.texts(css(".figure")) == ["4,000 steps"]
    expect tab.is_visible("Approved. You're walking with Hares.")
  })
}

test "an impossible usual day is explained" with scenarios, test_tabs {
  play(() => {
    _ = planned()
    tab = joined("ann").open_tab("/")
    tab.type("Usual daily steps", each("99", "100001"))
    tab.click("Send for approval")
    expect tab.is_visible("Enter a whole number of steps from 100 to 100,000.")
  })
}

test "the server refuses a usual day of zero, or one for no open challenge" with scenarios {
  play(() => {
    (_, ann) = (planned(), joined("ann"))
    expect ann.post("/_calls/usuals/declare", `{"number":1,"steps":0}`).status() == 400
    expect refusal(ann, Server.usuals.declare(2, 4_000)) == "There's no such challenge."
    go_to_march(19)
    expect refusal(ann, Server.usuals.declare(1, 4_000))
      == "That challenge is over, and its results are final."
  })
}

test "each stage of getting in is ticked off as it's done" with scenarios, test_tabs {
  play(() => {
    (coordinator, ann) = (planned(), declared("ann", 4_000))
    done = css(".stages .done")
    expect ann.open_tab("/").count(done) == 1
    approve_usual(coordinator, ann)
    expect ann.open_tab("/").count(done) == 2
    coordinator.send(moving(ann, none, add_team(coordinator, "Hares")))
    expect ann.open_tab("/").count(done) == 3
  })
}
