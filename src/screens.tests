// What every screen has to cope with.
import calls { Edit }
import test_tabs { css }
import server/scenarios
import ../share/schedule { Challenge, spring }
import ./challenges
import ./diaries { coordinator_and_ann }
import ./main { play }

with scenarios, test_tabs

test "a challenge whose name is one long word fits on a phone" {
  play(() => {
    (coordinator, ann) = coordinator_and_ann()
    renamed = Challenge { ..spring(), name: "Frühjahrsschrittzählerwettbewerb" }
    _ = coordinator.send(Server.challenges.change(1, Edit.of(spring(), renamed)))
    tab = ann.open_tab("/")
    tab.resize(360, 800)
    expect not tab.overflows_horizontally(css("html"))
  })
}
