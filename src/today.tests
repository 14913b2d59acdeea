// A walker's first screen.
import test_tabs { BrowserTab, css, role }
import server/scenarios { wait }
import ./diaries { coordinator_and_ann }
import ./main { play }
import ./scenes { add_team, go_to_march, placed, planned, walked }

with scenarios, test_tabs

fn enter_today(tab: BrowserTab, steps: Str) {
  tab.type("Today's total steps", steps)
  tab.click("Save")
}

fn message(tab: BrowserTab) -> List<Text> { tab.texts(css(".message > *")) }

test "a walker sees how many steps would earn their next point" {
  play(() => {
    tab = coordinator_and_ann().1.open_tab("/")
    expect tab.is_visible("Day 3 of 14")
    expect message(tab)
      == ["Thu, Mar 4 · Nothing entered yet", "4,400 steps to go", "for your first point today"]
    expect tab.texts(css(".trail strong")) == ["4,000", "4,400", "5,000", "6,000"]

    enter_today(tab, "4,550")
    expect message(tab)
      == ["Thu, Mar 4 · 4,550 steps · 1 point", "450 steps to go", "for your second point today"]
    filled = ["Your usual", "1 point", "2 points", "3 points"].map(
      leg => tab.attribute(role(:progressbar, leg), "aria-valuenow") else ""
    )
    expect filled == ["100", "100", "25", "0"]

    enter_today(tab, "42000")
    expect message(tab)[..2] == ["Thu, Mar 4 · 42,000 steps · 3 points", "All three points!"]
    enter_today(tab, "5999")
    expect message(tab)
      == ["Thu, Mar 4 · 5,999 steps · 2 points", "1 step to go", "for your third point today"]
  })
}

test "an impossible count is explained, and isn't saved" {
  play(() => {
    tab = coordinator_and_ann().1.open_tab("/")
    enter_today(tab, each("-1", "200001"))
    expect tab.is_visible("Enter a whole number of steps from 0 to 200,000.")
    expect message(tab)[0] == "Thu, Mar 4 · Nothing entered yet"
  })
}

test "a page that's left open moves on to the start, and to each new day" {
  play(() => {
    coordinator = planned()
    ann = placed(coordinator, "ann", 4_000, add_team(coordinator, "Hares"))
    tab = ann.open_tab("/")
    expect tab.is_visible("Approved. You're walking with Hares.")
    go_to_march(2)
    enter_today(tab, "5000")
    go_to_march(3)
    expect message(tab)[0] == "Wed, Mar 3 · Nothing entered yet"
    go_to_march(16)
    expect not tab.is_visible("Today's total steps")
  })
}

test "a count is saved even if its request or its reply is lost" {
  play(() => {
    tab = coordinator_and_ann().1.open_tab("/")
    tab.set_network(each(:lost_request(1), :lost_reply(1)))
    enter_today(tab, "5000")
    wait(45s)
    expect message(tab)[0] == "Thu, Mar 4 · 5,000 steps · 2 points"
  })
}
