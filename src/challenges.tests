import test_tabs
import server/scenarios { anonymous }
import ./account { joined }
import ./main { play }

test "a new server has no challenge, and tells a visitor nothing" with scenarios, test_tabs {
  play(() => {
    expect joined("ann").open_tab("/").is_visible("No challenge is planned yet")
    expect anonymous().send(Server.challenges.current()) fails e and e.kind is :signed_out
  })
}
