// The question that's asked before a challenge starts at once, or its last day becomes today.
import test_tabs { BrowserTab, css }
import server/scenarios { TestClient, move_clock, wait }
import ../share/samples { encore, march, spring }
import ../share/schedule { Challenge }
import ./challenges { Season }
import ./changes
import ./main { play }
import ./scenes { Contest, ending_on, go_to_march, lined_up, planned, ten_days_entered }
import ./users { invited, signed_in }
import ./usuals

with scenarios, test_tabs

const locks = "Approved usual days, the first day and the time zone will be locked for good."
const ends = "The last day can't be moved once today has ended."

fn question_in(tab: BrowserTab) -> Text? { tab.texts(css("dialog[open]")).first() }

fn answer(tab: BrowserTab, is_yes: Bool) {
  tab.click(if is_yes { "Confirm" } else { "Cancel" })
  expect question_in(tab) is none
}

fn saved_for(client: TestClient) -> Season {
  client.send(Server.challenges.current()) else panic("a challenge is planned")
}

fn choose_zone(tab: BrowserTab, zone: Str) {
  tab.type("Time zone", zone.replace("_", " "))
  tab.click(zone.replace("_", " "))
}

test "moving the first day to today asks first, and cancelling keeps what was typed" {
  play(() => {
    Contest { coordinator, ann, .. } = lined_up()
    go_to_march(1)
    tab = coordinator.open_tab("/challenge")
    tab.type("First day", "2027-03-01")
    tab.click("Save changes")
    expect question_in(tab) is some(asked) and asked.contains(locks) and not asked.contains(ends)
    answer(tab, false)
    wait(5s)
    expect tab.value("First day") == "2027-03-01" and not tab.is_visible("Your changes are saved.")
    expect saved_for(ann).challenge == spring()
    expect ann.send(Server.usuals.declare(1, 4_500)) succeeds

    tab.click("Save changes")
    answer(tab, true)
    expect saved_for(ann).has_started and saved_for(ann).challenge.first_day == march(1)
    expect tab.is_visible("Your changes are saved.") and tab.is_disabled("First day")
  })
}

test "a new time zone only asks if the first day has come there" {
  play(() => {
    coordinator = lined_up().coordinator
    go_to_march(1)
    tab = coordinator.open_tab("/challenge")
    choose_zone(tab, "Europe/London")
    tab.click("Save changes")
    expect question_in(tab) is none and saved_for(coordinator).challenge.zone == "Europe/London"

    choose_zone(tab, "Pacific/Auckland")
    tab.click("Save changes")
    expect question_in(tab) is some(asked) and asked.contains(locks)
    answer(tab, false)
    wait(5s)
    expect not saved_for(coordinator).has_started
    expect saved_for(coordinator).challenge.zone == "Europe/London"
  })
}

test "moving the last day to today asks first, and a later renaming doesn't" {
  play(() => {
    kim = ten_days_entered().coordinator
    tab = kim.open_tab("/challenge")
    tab.type("Last day", "2027-03-12")
    tab.click("Save changes")
    expect question_in(tab) is none and kim.send(Server.changes.list(1)).size == 1

    tab.type("Last day", "2027-03-11")
    tab.click("Save changes")
    expect question_in(tab) is some(asked) and asked.contains(ends) and not asked.contains(locks)
    answer(tab, false)
    expect kim.send(Server.changes.list(1)).size == 1 and tab.value("Last day") == "2027-03-11"
    tab.click("Save changes")
    answer(tab, true)
    expect kim.send(Server.changes.list(1)).size == 2

    tab.type("Name", "March Miles")
    tab.click("Save changes")
    expect question_in(tab) is none
    expect saved_for(kim).challenge
      == Challenge { ..spring(), name: "March Miles", last_day: march(11) }
  })
}

test "a plan for today alone asks once, and a later one doesn't ask" {
  play(() => {
    kim = ten_days_entered().coordinator
    go_to_march(19)
    tab = kim.open_tab("/challenge")
    tab.type("Name", "Encore")
    for field in ["First day", "Last day"] { tab.type(field, "2027-03-19") }
    tab.click("Plan the challenge")
    expect question_in(tab) is some(asked) and asked.contains(locks) and asked.contains(ends)
    answer(tab, false)
    expect saved_for(kim).number == 1 and tab.value("Name") == "Encore"

    tab.type("First day", "2027-03-22")
    tab.type("Last day", "2027-03-28")
    tab.click("Plan the challenge")
    expect question_in(tab) is none and saved_for(kim).challenge == encore()
  })
}

// ## Any dates

// This goes by what the save turned out to do, and not by the dates that were typed.
test "a save asks just when it starts the challenge or makes today its last day" {
  set_time_limit(5m)

  // At 10:30 UTC on March 2, it's March 1, 2 and 3 in these zones.
  zone = each("Pacific/Pago_Pago", "UTC", "Pacific/Kiritimati")
  (first, last) = each((1, 1), (1, 2), (2, 2), (2, 3), (3, 3), (3, 4))
  earlier: (Int, Int)? = each(none, (3, 3), (3, 4), (2, 2), (2, 4))
  play(() => {
    coordinator = signed_in("admin")
    if earlier is some((from, to)) {
      plan = Challenge { ..spring(), first_day: march(from), last_day: march(to) }
      coordinator.send(Server.challenges.plan(plan))
    }

    move_clock(march(2).start_of_day() + 630m - Clock.now())
    before = coordinator.send(Server.challenges.current())
    tab = coordinator.open_tab("/challenge")
    tab.type("Name", "Renamed")
    tab.type("Last day", "{march(last)}")
    if tab.is_enabled("First day") {
      tab.type("First day", "{march(first)}")
      choose_zone(tab, zone)
    }

    tab.click(css("form .primary"))
    asked = question_in(tab)
    if asked is not none {
      answer(tab, false)
      expect coordinator.send(Server.challenges.current()) == before
      tab.click(css("form .primary"))
      answer(tab, true)
    }

    after = coordinator.send(Server.challenges.current())
    has_started = after?.has_started == true and before?.has_started != true
    ends_today = is_last_day(after) and not is_last_day(before)
    expect (asked is not none) == (has_started or ends_today)
    if asked is some(words) {
      expect (words.contains(locks), words.contains(ends)) == (has_started, ends_today)
    }
  })
}

fn is_last_day(season: Season?) -> Bool {
  season is some(shown) and shown.today == shown.challenge.last_day
}

test "a save that's pressed before midnight, and arrives after it, asks too" {
  play(() => {
    coordinator = ten_days_entered().coordinator
    move_clock(march(12).start_of_day() - 10s - Clock.now())
    tab = coordinator.open_tab("/challenge")
    tab.type("Last day", "2027-03-12")
    tab.set_network(:offline)
    tab.click("Save changes")
    wait(15s)
    tab.set_network(:ok)
    wait(15s)
    expect saved_for(coordinator).challenge == spring()
    expect question_in(tab) is some(asked) and asked.contains(ends)
  })
}

// ## While the question is open

// It's March 11, and Kim is being asked about making that the last day.
fn asked_about_ending() -> (TestClient, BrowserTab) {
  kim = ten_days_entered().coordinator
  tab = kim.open_tab("/challenge")
  tab.type("Last day", "2027-03-11")
  tab.click("Save changes")
  (kim, tab)
}

test "a confirmation whose reply is lost is saved once, and isn't asked for again" {
  play(() => {
    (kim, tab) = asked_about_ending()
    tab.set_network(:lost_reply(1), only: "challenges/change")
    answer(tab, true)
    wait(10s)
    expect question_in(tab) is none and kim.send(Server.changes.list(1)).size == 1
    expect saved_for(kim).challenge.last_day == march(11)
  })
}

test "a confirmation that comes the next day is refused, at its field" {
  play(() => {
    (kim, tab) = asked_about_ending()
    go_to_march(12)
    answer(tab, true)
    expect tab.texts(css(".field-error")) == ["That day has already passed."]
    expect saved_for(kim).challenge == spring()
  })
}

test "a confirmation doesn't undo what another coordinator has saved meanwhile" {
  play(() => {
    (kim, tab) = asked_about_ending()
    theirs = invited("lee", :coordinator).0.send(ending_on(20))
    wait(5s)
    answer(tab, true)
    expect saved_for(kim).challenge == theirs and not tab.is_visible("Your changes are saved.")
  })
}

test "a confirmation that comes once its field is locked is refused, and saves none of the rest" {
  play(() => {
    (field, today, locked_on, why) = each(
      (
        "First day",
        1,
        2,
        "The challenge has started, so its first day and time zone can't change.",
      ),
      ("Last day", 11, 16, "The last day has ended, so the teams and dates are fixed."),
    )
    kim = planned()
    go_to_march(today)
    tab = kim.open_tab("/challenge")
    tab.type("Name", "March Miles")
    tab.type(field, "{march(today)}")
    tab.click("Save changes")
    go_to_march(locked_on)
    answer(tab, true)
    expect tab.is_visible(why) and saved_for(kim).challenge == spring()

    tab.click("Save changes")
    expect saved_for(kim).challenge == Challenge { ..spring(), name: "March Miles" }
  })
}

test "a question that didn't lead to a save is asked again, however the form is sent" {
  play(() => {
    (kim, tab) = asked_about_ending()
    match each("escape", "enter", "outage", "someone else's change") {
      "escape" => tab.press("escape")
      "enter" => tab.press("enter")
      "outage" => {
        tab.set_network(:offline)
        answer(tab, true)
        wait(1m)
        tab.set_network(:ok)
      }
      else => {
        _ = invited("lee", :coordinator).0.send(ending_on(20))
        wait(5s)
        answer(tab, true)
        tab.click("Keep mine")
      }
    }

    wait(10s)
    expect question_in(tab) is none
    if each(true, false) { tab.click("Save changes") } else { tab.press_in("Name", "enter") }
    expect question_in(tab) is some(asked) and asked.contains(ends)
    expect saved_for(kim).challenge.last_day != march(11)
  })
}

// In Auckland it's March 2, so Lee's last day would be today once Kim's time zone was saved.
test "a confirmed start doesn't take in someone else's last day, which would be today" {
  play(() => {
    (kim, lee) = (planned(), invited("lee", :coordinator).0)
    go_to_march(1)
    tab = kim.open_tab("/challenge")
    choose_zone(tab, "Pacific/Auckland")
    if each(false, true) { tab.set_network(:late_reply(1s)) }
    tab.click("Save changes")
    theirs = lee.send(ending_on(2))
    wait(5s)
    expect question_in(tab) is some(asked) and not asked.contains(ends)
    answer(tab, true)
    expect saved_for(kim).challenge == theirs

    tab.click("Save changes")
    expect question_in(tab) is some(again) and again.contains(ends)
  })
}
