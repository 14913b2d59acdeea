// What becomes of someone whose account is disabled.
import test_tabs { css }
import server/scenarios { wait }
import ./main { play }
import ./people { invited }
import ./scenes { Contest, hares_and_owls, id_of, moving, refusal, scores }
import ./teams { lineups }

with scenarios, test_tabs

const disabled = "Their account is disabled, so they can't be put on a team."

test "a leaver isn't put back on a team, even from an old screen, until they're enabled" {
  play(() => {
    Contest { coordinator, hares, bo, .. } = hares_and_owls()
    (kim, bo_id) = (invited("kim", :coordinator).0, id_of(bo))
    putting_back = moving(bo, none, hares)
    coordinator.send(moving(bo, hares, none))
    tab = coordinator.open_tab("/teams")
    expect tab.texts(css(".unplaced .walker > span")) == ["bo", "ed"]

    tab.set_network(:late_request(5s))
    tab.click("Place evenly")
    kim.send(Server.people.set_disabled(bo_id, true))
    tab.set_network(:ok)
    wait(20s)
    expect lineups(coordinator) == ["Hares: ann ed", "Owls: cy di"]
    expect tab.count(css(".unplaced .walker")) == 0
    expect refusal(coordinator, putting_back) == disabled

    kim.send(Server.people.set_disabled(bo_id, false))
    wait(5s)
    expect tab.texts(css(".unplaced .walker > span")) == ["bo"]
    coordinator.send(putting_back)
    expect scores(coordinator) == ["Owls 4.00", "Hares 2.00"]
  })
}
