// A walker's first screen.
import test_tabs { BrowserTab, css, role }
import server/scenarios { move_clock, wait }
import ../share/samples { march }
import ./diaries
import ./main { play }
import ./scenes { add_team, ann_alone, ending_on, go_to_march, moving, placed, planned, walked }
import ./users { id_of, joined }

with scenarios, test_tabs

fn enter_today(tab: BrowserTab, steps: Str) {
  tab.type("Today's total steps", steps)
  tab.click("Save")
}

fn message(tab: BrowserTab) -> List<Text> { tab.texts(css(".message > *")) }

test "a walker sees how many steps would earn their next point" {
  play(() => {
    tab = ann_alone().1.open_tab("/")
    expect tab.is_visible("Day 3 of 14")
    expect message(tab)
      == ["Thu, Mar 4 · Nothing entered yet", "4,400 steps to go", "for your first point today"]
    expect tab.texts(css(".trail strong")) == ["4,000", "4,400", "5,000", "6,000"]

    enter_today(tab, "4,550")
    expect message(tab)
      == ["Thu, Mar 4 · 4,550 steps · 1 point", "450 steps to go", "for your second point today"]
    filled = ["Your usual", "1 point", "2 points", "3 points"].map(
      leg => tab.attribute(role(:progressbar, leg), "aria-valuenow") else ""
    )
    expect filled == ["100", "100", "25", "0"]

    enter_today(tab, "42000")
    expect message(tab)[..2] == ["Thu, Mar 4 · 42,000 steps · 3 points", "All three points!"]
    enter_today(tab, "5999")
    expect message(tab)
      == ["Thu, Mar 4 · 5,999 steps · 2 points", "1 step to go", "for your third point today"]
  })
}

test "an impossible count is explained, and isn't saved" {
  play(() => {
    tab = ann_alone().1.open_tab("/")
    enter_today(tab, each("-1", "200001"))
    expect tab.is_visible("Enter a whole number of steps from 0 to 200,000.")
    expect message(tab)[0] == "Thu, Mar 4 · Nothing entered yet"
  })
}

test "a page that's left open moves on to the start, and to each new day" {
  play(() => {
    coordinator = planned()
    ann = placed(coordinator, "ann", 4_000, add_team(coordinator, "Hares"))
    tab = ann.open_tab("/")
    expect tab.is_visible("Approved. You're walking with Hares.")
    go_to_march(2)
    enter_today(tab, "5000")
    go_to_march(3)
    expect message(tab)[0] == "Wed, Mar 3 · Nothing entered yet"
    go_to_march(16)
    expect not tab.is_visible("Today's total steps")
  })
}

test "today's steps never replace yesterday's, though the page is a day behind" {
  play(() => {
    (_, ann) = ann_alone()
    tab = ann.open_tab("/")
    enter_today(tab, "9000")
    tab.set_network(:offline)
    go_to_march(5)
    enter_today(tab, "1200")
    tab.set_network(:ok)
    wait(20s)
    expect ann.send(Server.diaries.mine())?.days[2].steps == 9_000
  })
}

test "today's steps are saved for the day on which they arrive, or else stay on the screen" {
  set_time_limit(5m)
  play(() => {
    (_, ann) = ann_alone()
    tab = ann.open_tab("/")
    enter_today(tab, "9000")
    today = each(4, 5, 9, 16)
    tab.set_network(each(:ok, :offline, :late_request(10s)))
    move_clock(24h * (today - 4))  // The page gets no time to catch up.
    enter_today(tab, "1200")
    tab.set_network(:ok)
    wait(20s)

    days = ann.send(Server.diaries.mine())?.days else panic("a challenge is planned")
    for day in days.filter(it => it.date != march(today)) {
      expect day.steps == if day.date == march(4) { 9_000 } else { none }
    }

    is_saved = days.any(day => day.date == march(today) and day.steps == 1_200)
    expect is_saved or (today != 4 and tab.screen().contains("1200"))
  })
}

test "a count is saved even if its request or its reply is lost" {
  play(() => {
    tab = ann_alone().1.open_tab("/")
    tab.set_network(each(:lost_request(1), :lost_reply(1)))
    enter_today(tab, "5000")
    wait(45s)
    expect message(tab)[0] == "Thu, Mar 4 · 5,000 steps · 2 points"
  })
}

test "the calendar and the totals show each day, and a blank one breaks a streak" {
  play(() => {
    (_, ann) = ann_alone()
    go_to_march(9)
    walked(ann, [4_400, 6_000, 3_000, 5_000, 5_000, 4_500, 9_000])
    tab = ann.open_tab("/")
    expect tab.texts(css(".stats dd")) == ["12", "6 of 8", "4 days", "4,000"]
    expect tab.texts(css(".dots")) == ["●○○", "●●●", "○○○", "●●○", "●●○", "●○○", "●●●"]
    expect tab.count(css(".day")) == 14 and tab.count(css(".alert")) == 0

    tab.click("Sat, Mar 6: 5,000 steps, 2 points")
    tab.click("Clear day")
    expect tab.texts(css(".stats dd")) == ["10", "5 of 8", "2 days", "4,000"]
    expect tab.texts(css(".day strong"))
      == ["4,400", "6,000", "3,000", "5,000", "Add", "4,500", "9,000", "Add"]
    expect tab.has_text(css(".alert"), "You have 1 day to fill in.")
  })
}

test "a missed day is filled in from the calendar, until the results are final" {
  play(() => {
    (_, ann) = ann_alone()
    go_to_march(18)
    tab = ann.open_tab("/")
    tab.click("Mon, Mar 15: not entered")
    tab.type("Total steps", "5000")
    expect tab.is_visible("That earns 2 points.")
    tab.click("Save day")
    tab.click("Mon, Mar 15: 5,000 steps, 2 points")
    tab.type("Total steps", "6000")

    go_to_march(19)
    tab.click("Save day")
    expect tab.is_visible("That challenge is over, and its results are final.")
    tab.click("Cancel")
    expect tab.is_disabled("Mon, Mar 15: 5,000 steps, 2 points")
  })
}

test "a coordinator sees each walker's totals and days, and a colleague is turned away" {
  play(() => {
    (coordinator, ann) = ann_alone()
    walked(ann, [5_000, 6_100])
    office = coordinator.open_tab("/walkers")
    expect office.texts(css("td"))[..7]
      == ["ann", "Approved", "4,000", "Hares", "Wed, Mar 3", "2", "5"]
    office.click("ann")
    expect office.texts(css(".day strong")) == ["5,000", "6,100"]

    prying = joined("bo").open_tab("/walkers/1/{id_of(ann)}")
    expect prying.is_visible("Only the walker and the coordinators can see step counts.")
  })
}

test "a walker who is taken off their team still sees their days, but can't add any" {
  play(() => {
    (coordinator, ann) = ann_alone()
    walked(ann, [5_000])
    coordinator.send(moving(ann, ann.send(Server.diaries.mine())?.team?.id, none))
    tab = ann.open_tab("/")
    expect tab.is_disabled("Tue, Mar 2: 5,000 steps, 2 points")
    expect not tab.is_visible("Today's total steps")
  })
}

test "the calendar puts each day under its weekday, and stops two weeks ahead" {
  play(() => {
    (coordinator, ann) = ann_alone()
    _ = coordinator.send(ending_on(31))
    tab = ann.open_tab("/")
    dates = tab.texts(css(".day small"))
    expect dates.first() == "Mar 2" and dates.last() == "Mar 21"
    expect tab.texts(css(".weekday"))[1] == "Tue"
    expect tab.attribute(css(".weekday + div"), "style")?.contains("2") == true
  })
}
