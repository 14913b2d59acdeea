import tasks
import test_tabs { css }
import server/scenarios { anonymous }
import ../share/samples { encore, march, spring }
import ./diaries
import ./main { play }
import ./scenes { ann_alone, changing_to, go_to_march, planned, refusal, walked }
import ./users { joined, signed_in }

test "a new server has no challenge, and tells a visitor nothing" with scenarios, test_tabs {
  play(() => {
    expect joined("ann").open_tab("/").is_visible("No challenge is planned yet")
    expect anonymous().send(Server.challenges.current()) fails e and e.kind is :signed_out
  })
}

test "a coordinator plans a challenge, after a slip with its dates" with scenarios, test_tabs {
  play(() => {
    coordinator = signed_in("admin")
    tab = coordinator.open_tab("/challenge")
    tab.type("Name", "Spring Stride")
    tab.type("First day", "2027-02-28")
    tab.type("Last day", "2027-03-15")
    tab.click("Plan the challenge")
    expect tab.is_visible("That day has already passed.")
    tab.type("First day", "2027-03-02")
    tab.type("Time zone", "new york")
    tab.click("America/New York")
    tab.click("Plan the challenge")
    expect coordinator.send(Server.challenges.current())?.challenge
      == Challenge { ..spring(), zone: "America/New_York" }
    expect tab.has_text(
      css("main"),
      "Missed days can be filled in through Thursday, March 18, 2027",
    )
  })
}

test "a plan needs sensible dates, a real time zone and a coordinator" with scenarios {
  play(() => {
    (challenge, message) = each(
      (Challenge { ..spring(), last_day: march(1) }, "The last day can't be before the first."),
      (
        Challenge { ..spring(), last_day: Date { year: 2027, month: 6, day: 10 } },
        "A challenge can last up to 100 days.",
      ),
      (Challenge { ..spring(), zone: "Narnia" }, "Choose a time zone from the list."),
    )
    expect refusal(signed_in("admin"), Server.challenges.plan(challenge)) == message
    expect joined("ann").send(Server.challenges.plan(spring())) fails e and e.kind is :forbidden
  })
}

test "once it has started, a challenge's end can move but its start can't"
    with scenarios, test_tabs {
  play(() => {
    coordinator = planned()
    go_to_march(5)
    locked = "The challenge has started, so its first day and time zone can't change."
    expect refusal(coordinator, changing_to(Challenge { ..spring(), first_day: march(9) }))
      == locked
    expect refusal(coordinator, changing_to(Challenge { ..spring(), zone: "Asia/Tokyo" })) == locked
    expect refusal(coordinator, changing_to(Challenge { ..spring(), last_day: march(4) }))
      == "That day has already passed."

    tab = coordinator.open_tab("/challenge")
    expect tab.is_disabled("First day") and tab.is_disabled("Time zone")
    tab.type("Last day", "2027-03-05")
    tab.click("Save changes")
    tab.click("Confirm")
    expect coordinator.send(Server.challenges.current())?.challenge.last_day == march(5)
  })
}

test "setting the server's clock back doesn't let new dates cut off a count" with scenarios {
  play(() => {
    (coordinator, ann) = ann_alone()
    walked(ann, [6_000, 6_000, 0])
    go_to_march(3)
    expect refusal(coordinator, changing_to(Challenge { ..spring(), last_day: march(3) }))
      == "Steps have already been entered for a later day."

    go_to_march(1)
    locked = "The challenge has started, so its first day and time zone can't change."
    expect refusal(coordinator, changing_to(Challenge { ..spring(), first_day: march(3) }))
      == locked
    expect refusal(coordinator, changing_to(Challenge { ..spring(), zone: "Asia/Tokyo" })) == locked
    expect coordinator.send(changing_to(Challenge { ..spring(), last_day: march(4) })) succeeds
  })
}

test "a new first day that's still unsaved at the start is put back" with scenarios, test_tabs {
  play(() => {
    tab = planned().open_tab("/challenge")
    tab.type("First day", "2027-03-09")
    go_to_march(2)
    expect tab.value("First day") == "2027-03-02"
  })
}

test "the next challenge waits for final results, which then stay as they are" with scenarios {
  play(() => {
    coordinator = planned()
    next =
      Server.challenges.plan(Challenge { ..spring(), first_day: march(22), last_day: march(28) })
    go_to_march(18)
    expect refusal(coordinator, next) == "Spring Stride has to finish before you can plan another."
    go_to_march(19)
    expect refusal(coordinator, changing_to(Challenge { ..spring(), last_day: march(31) }))
      == "That challenge is over, and its results are final."
    coordinator.send(next)
    expect coordinator.send(Server.challenges.current())?.number == 2
  })
}

test "setting the server's clock back doesn't reopen an earlier challenge" with scenarios {
  play(() => {
    (coordinator, ann) = ann_alone()
    go_to_march(19)
    coordinator.send(Server.challenges.plan(encore()))
    go_to_march(15)
    too_late = "That challenge is over, and its results are final."
    expect refusal(ann, Server.diaries.enter(1, march(15), 6_000)) == too_late
    expect refusal(coordinator, changing_to(Challenge { ..spring(), last_day: march(31) }))
      == too_late
  })
}

test "of two challenges that are planned at once, the second is refused" with scenarios {
  play(() => {
    (coordinator, plans) = (signed_in("admin"), [spring(), encore()])
    answers = simulate(only: [], () => {
      tasks.map_index(2, i => refusal(coordinator, Server.challenges.plan(plans[i])))
    })

    saved = coordinator.send(Server.challenges.all())
    expect saved.size == 1
    too_soon = "{saved[0].challenge.name} has to finish before you can plan another."
    expect answers.map(it => it == too_soon) == plans.map(it => it != saved[0].challenge)
  })
}

test "the first screen says where the challenge stands" with scenarios, test_tabs {
  play(() => {
    _ = planned().send(changing_to(Challenge { ..spring(), first_day: march(6) }))
    tab = joined("ann").open_tab("/")
    stages = [
      (1, "Starts in 5 days, on Sat, Mar 6"),
      (6, "Day 1 of 10"),
      (15, "Day 10 of 10"),
      (16, "Ended. Missed days can be filled in through Thu, Mar 18"),
      (19, "Final results"),
    ]
    for (day, words) in stages {
      go_to_march(day)
      expect tab.is_visible(words)
    }
  })
}
