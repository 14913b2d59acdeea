// What becomes of someone whose account is disabled.
import tasks
import test_tabs { css, role }
import server/scenarios { wait }
import ./main { play }
import ./people
import ./scenes {
  Contest, declared, go_to_march, lineups, moving, refusal, scores, two_days_entered,
}
import ./users { id_of, invited }

with scenarios, test_tabs

const disabled = "Their account is disabled, so they can't be put on a team."

test "a leaver isn't put back on a team, even from an old screen, until they're enabled" {
  play(() => {
    Contest { coordinator, hares, bo, .. } = two_days_entered()
    (kim, bo_id) = (invited("kim", :coordinator).0, id_of(bo))
    putting_back = moving(bo, none, hares)
    coordinator.send(moving(bo, hares, none))
    tab = coordinator.open_tab("/teams")
    expect tab.texts(css(".unplaced .walker .name")) == ["bo", "ed"]

    tab.set_network(:late_request(5s))
    tab.click("Place evenly")
    kim.send(Server.people.set_disabled(bo_id, true))
    tab.set_network(:ok)
    wait(20s)
    expect lineups(coordinator) == ["Hares: ann ed", "Owls: cy di"]
    expect tab.count(css(".unplaced .walker")) == 0
    expect refusal(coordinator, putting_back) == disabled

    kim.send(Server.people.set_disabled(bo_id, false))
    wait(5s)
    expect tab.texts(css(".unplaced .walker .name")) == ["bo"]
    coordinator.send(putting_back)
    expect scores(coordinator) == ["Owls 4.00", "Hares 2.00"]
  })
}

test "a leaver isn't listed or counted as waiting, for approval or for a team" {
  play(() => {
    Contest { coordinator, bo, ed, .. } = two_days_entered()
    leaver_ids = [bo, ed, declared("flo", 4_000)].map(id_of)
    _ = declared("gus", 4_000)
    (today, office) = (coordinator.open_tab("/"), coordinator.open_tab("/walkers"))

    for id in leaver_ids { coordinator.send(Server.people.set_disabled(id, true)) }
    wait(5s)
    expect today.texts(css(".tasks dt + dd")) == ["1", "0", "0 of 4"]
    expect office.is_visible("Waiting for approval (1)") and not office.is_visible("Approve flo")
    expect office.texts(css("td .badge"))[6..] == ["Disabled", "Waiting"]

    for id in leaver_ids { coordinator.send(Server.people.set_disabled(id, false)) }
    wait(5s)
    expect today.texts(css(".tasks dt + dd")) == ["2", "1", "0 of 4"]
    expect office.is_visible("Waiting for approval (2)") and office.is_visible("Approve flo")
    expect office.texts(css("td .badge"))[6..] == ["Waiting", "Waiting"]
  })
}

test "a leaver can be taken off their team on the last day, but not moved to another" {
  play(() => {
    Contest { coordinator, hares, owls, bo, .. } = two_days_entered()
    to_the_owls = moving(bo, hares, owls)
    coordinator.send(Server.people.set_disabled(id_of(bo), true))
    go_to_march(15)
    expect refusal(coordinator, to_the_owls) == disabled

    tab = coordinator.open_tab("/teams")
    expect tab.texts(css(".walker .name")) == ["ed", "ann", "bo disabled", "cy", "di"]
    tab.click("Choose a team for bo")
    expect not tab.is_visible(role(:menuitemradio, "Owls"))
    tab.click("No team")
    tab.click("Move")
    expect tab.texts(css(".walker .name")) == ["ed", "ann", "cy", "di"]
    expect scores(coordinator) == ["Hares 6.00", "Owls 4.00"]
  })
}

test "someone who leaves after the last day stays on their team" {
  play(() => {
    Contest { coordinator, hares, bo, .. } = two_days_entered()
    taking_off = moving(bo, hares, none)
    go_to_march(17)
    coordinator.send(Server.people.set_disabled(id_of(bo), true))
    expect coordinator.open_tab("/teams").texts(css(".walker .name"))
      == ["ed", "ann", "bo disabled", "cy", "di"]
    expect refusal(coordinator, taking_off)
      == "The last day has ended, so the teams and dates are fixed."
    expect scores(coordinator) == ["Owls 4.00", "Hares 3.00"]
  })
}

test "someone who is placed just as they're disabled is on the team only if that was accepted" {
  play(() => {
    Contest { coordinator, owls, ed, .. } = two_days_entered()
    racing = [moving(ed, none, owls), Server.people.set_disabled(id_of(ed), true)]
    answers = simulate(only: [], () => tasks.map_index(2, i => refusal(coordinator, racing[i])))
    expect answers[1] == "(it wasn't refused)"
    expect (answers[0], lineups(coordinator)[1]) == (disabled, "Owls: cy di")
      or (answers[0], lineups(coordinator)[1]) == (answers[1], "Owls: cy di ed")
  })
}
