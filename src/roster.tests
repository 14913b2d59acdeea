import tasks
import test_tabs { css }
import server/scenarios { becomes_true, kill, start, wait }
import ./main { play }
import ./scenes { approve_usual, declared, go_to_march, planned, refusal, seen_by }
import ./users { invited }

with scenarios

const locked = "The challenge has started, so an approved usual day can't change."

test "a coordinator sends a figure back, and approves the next one" with test_tabs {
  play(() => {
    coordinator = planned()
    (ann, office) = (declared("ann", 400).open_tab("/"), coordinator.open_tab("/walkers"))
    expect office.texts(css(".list strong")) == ["400 steps"]
    office.click("Send back to ann")
    office.type("Your note", "Is a zero missing?")
    office.click("Send it back")

    expect becomes_true(
      10s,
      () => ann.is_visible("A coordinator asks you to look again: “Is a zero missing?”"),
    )
    ann.type("Usual daily steps", "4000")
    ann.click("Send for approval")
    wait(5s)
    office.click("Approve ann")
    expect office.texts(css("td .badge")) == ["Approved", "Not declared"]
    expect becomes_true(10s, () => ann.has_text(css(".status"), "Approved"))
  })
}

test "an approval is for the figure that the coordinator saw" {
  play(() => {
    (coordinator, ann) = (planned(), declared("ann", 9_000))
    approving = Server.roster.approve(seen_by(coordinator, ann))
    ann.send(Server.usuals.declare(1, 900))
    expect coordinator.send(approving) fails e and e.code == "changed_elsewhere"
    ann.send(Server.usuals.withdraw(1))
    expect refusal(coordinator, approving) == "They've left the challenge."
  })
}

test "a figure that's lowered just as it's approved ends up waiting" {
  play(() => {
    simulate(only: [], () => {
      (coordinator, ann) = (planned(), declared("ann", 9_000))
      racing = [
        (coordinator, Server.roster.approve(seen_by(coordinator, ann))),
        (ann, Server.usuals.declare(1, 900)),
      ]
      _ = tasks.map_index(2, i => racing[i].0.post_call(racing[i].1))
      expect seen_by(coordinator, ann).value.usual == Usual { steps: 900, review: :waiting }
    })
  })
}

test "before the start, a new figure needs a new approval, but the same one doesn't" {
  play(() => {
    (coordinator, ann) = (planned(), declared("ann", 4_000))
    approve_usual(coordinator, ann)
    ann.send(Server.usuals.declare(1, 4_000))
    expect seen_by(coordinator, ann).value.usual.review == :approved
    ann.send(Server.usuals.declare(1, 3_000))
    expect seen_by(coordinator, ann).value.usual.review == :waiting
  })
}

test "once the challenge starts, nobody can change an approved usual day" with test_tabs {
  play(() => {
    (coordinator, ann) = (planned(), declared("ann", 4_000))
    approve_usual(coordinator, ann)
    (tab, office) = (ann.open_tab("/"), coordinator.open_tab("/walkers"))
    expect tab.is_visible("Change it") and office.is_visible("Send back to ann")

    go_to_march(2)
    expect not tab.is_visible("Change it") and not office.is_visible("Send back to ann")
    expect refusal(ann, Server.usuals.declare(1, 3_000)) == locked
    expect refusal(ann, Server.usuals.withdraw(1)) == locked
    expect refusal(coordinator, Server.roster.send_back(seen_by(coordinator, ann), "Why?"))
      == locked
  })
}

test "an approved usual day stays locked if the server restarts with its clock set back"
    with test_tabs {
  play(() => {
    (coordinator, ann) = (planned(), declared("ann", 4_000))
    approve_usual(coordinator, ann)
    go_to_march(4)
    kill()
    go_to_march(1)
    start([])
    expect refusal(ann, Server.usuals.declare(1, 100)) == locked
    expect not ann.open_tab("/").is_visible("Change it")
    expect not coordinator.open_tab("/walkers").is_visible("Send back to ann")
    expect coordinator.open_tab("/challenge").is_disabled("First day")
  })
}

test "a latecomer can change their figure until it's approved" {
  play(() => {
    coordinator = planned()
    go_to_march(5)
    ann = declared("ann", 400)
    ann.send(Server.usuals.declare(1, 4_000))
    approve_usual(coordinator, ann)
    expect refusal(ann, Server.usuals.declare(1, 400)) == locked
  })
}

test "nobody approves their own usual day" with test_tabs {
  play(() => {
    (coordinator, ann) = (planned(), declared("ann", 4_000))
    expect ann.send(Server.roster.approve(seen_by(coordinator, ann))) fails e
      and e.kind is :forbidden

    coordinator.send(Server.usuals.declare(1, 5_000))
    expect not coordinator.open_tab("/walkers").is_visible("Approve Coordinator")
    expect refusal(coordinator, Server.roster.approve(seen_by(coordinator, coordinator)))
      == "Another coordinator has to review your own usual day."
    approve_usual(invited("bo", :coordinator).0, coordinator)
  })
}
