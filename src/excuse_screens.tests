// Asking, deciding and coming back, through the page.
import test_tabs { BrowserTab, css }
import server/scenarios { wait }
import ../share/samples { encore }
import ./challenges
import ./excuses
import ./main { play }
import ./people
import ./scenes {
  Contest, approve_usual, asking, declared, ending_on, entering, excuse_for, go_to_march, moving,
  ten_days_entered,
}
import ./users { id_of, invited }
import ./usuals

with scenarios, test_tabs

const lapsing = "After Mon, Mar 15, nobody can ask to be excused, decide a request or end an excuse early. A request that's still waiting then lapses."

fn ask_in(tab: BrowserTab, first: Int, last: Int, reason: Str) {
  tab.type("First day", "2027-03-{first.zero_pad(2)}")
  tab.type("Last day", "2027-03-{last.zero_pad(2)}")
  tab.type("Reason", reason)
  tab.click("Send request")
}

// What the calendar has for each day from March 7 on.
fn marks(tab: BrowserTab) -> List<Text> { tab.texts(css(".day strong"))[5..] }

fn requests_in(tab: BrowserTab) -> List<Text> {
  tab.texts(css(".requests li > div > *, .requests .badge"))
}

test "a walker asks, and their days are marked as waiting until they withdraw" {
  play(() => {
    tab = ten_days_entered().bo.open_tab("/")
    expect tab.has_text(css(".days .alert"), "You have 4 days to fill in.")
      and tab.is_visible(lapsing)
    tab.click("Ask to be excused")
    expect tab.has_text(
      css("dialog[open] form"),
      "Only you and the coordinators see your request and its reason.",
    )
    ask_in(tab, 6, 8, "Flu")
    expect tab.is_visible("March 6 already has a count.")
    ask_in(tab, 7, 13, each(" ", "x".repeat(201)))
    expect tab.is_visible("Give a reason, in up to 200 characters.")

    ask_in(tab, 7, 13, "Flu")
    expect requests_in(tab) == ["Sun, Mar 7 to Sat, Mar 13", "“Flu”", "Waiting"]
    expect marks(tab) == List.filled(7, Text("Waiting")) and tab.count(css(".days .alert")) == 0
    expect tab.is_visible("Waiting to be excused") and not tab.is_visible("Today's total steps")
    expect tab.texts(css(".stats dd")) == ["10", "5 of 10", "5 days", "4,000"]

    tab.click("Withdraw Sun, Mar 7 to Sat, Mar 13")
    expect requests_in(tab)[2] == "Withdrawn" and marks(tab) == List.filled(5, Text("Add"))
    expect tab.is_visible("4,400 steps to go")
  })
}

test "excused days aren't to be filled in, and neither break nor lengthen a streak" {
  play(() => {
    Contest { coordinator, bo, .. } = ten_days_entered()
    excuse_for(coordinator, bo, 7, 13)
    tab = bo.open_tab("/")
    expect marks(tab) == List.filled(7, Text("Excused")) and tab.count(css(".days .alert")) == 0
    expect tab.is_visible("You're excused today") and tab.count(css(".trail")) == 0
    expect tab.texts(css(".stats dd")) == ["10", "5 of 5", "5 days", "4,000"]

    tab.click("End early Sun, Mar 7 to Sat, Mar 13")
    expect tab.value("First day to count again") == "2027-03-11"
    tab.type("First day to count again", "Wed, Mar 10")
    tab.click("End the excuse")
    expect marks(tab) == ["Excused", "Excused", "Excused", "Add", "Add"]
    expect tab.has_text(css(".days .alert"), "You have 1 day to fill in.")
    expect requests_in(tab)[2..] == ["Still excused: Sun, Mar 7 to Tue, Mar 9", "Ended early"]

    _ = bo.send(entering(10))
    wait(5s)
    expect tab.texts(css(".stats dd")) == ["13", "6 of 7", "6 days", "4,000"]
  })
}

test "a coordinator finds a walker's requests, and cancels an excuse" {
  play(() => {
    Contest { coordinator, bo, .. } = ten_days_entered()
    excuse_for(coordinator, bo, 7, 13)
    bo.send(asking(14, 14, "Dentist"))
    tab = coordinator.open_tab("/walkers")
    tab.click(css("td a", text: "bo"))
    expect tab.texts(css(".requests button")) == ["End early"]
    tab.click("End early Sun, Mar 7 to Sat, Mar 13")
    tab.type("First day to count again", "Sun, Mar 7 (cancels the excuse)")
    tab.click("End the excuse")
    expect requests_in(tab)
      == ["Sun, Mar 14", "“Dentist”", "Waiting", "Sun, Mar 7 to Sat, Mar 13", "“Flu”", "Canceled"]
    expect marks(tab) == ["Waiting"]
  })
}

test "after the last day a waiting request has lapsed, and a past challenge keeps its requests" {
  play(() => {
    Contest { coordinator, bo, .. } = ten_days_entered()
    excuse_for(coordinator, bo, 14, 15)
    bo.send(asking(7, 13))
    tab = bo.open_tab("/")
    go_to_march(16)
    expect tab.texts(css(".requests .badge")) == ["Lapsed", "Approved"]
    expect tab.count(css(".requests button")) == 0 and not tab.is_visible(lapsing)
    expect tab.has_text(css(".days .alert"), "You have 7 days to fill in.")
    expect tab.is_enabled("Mon, Mar 8: not entered")

    go_to_march(19)
    coordinator.send(Server.challenges.plan(encore()))
    wait(5s)
    expect tab.count(css(".requests")) == 0
    tab.visit("/walkers/1/{id_of(bo)}")
    expect tab.texts(css(".requests .badge")) == ["Lapsed", "Approved"]
    expect marks(tab) == ["Excused", "Excused"]
  })
}

test "someone with no team can't ask, but still sees a request, and which days are ignored" {
  play(() => {
    Contest { coordinator, hares, bo, ed, .. } = ten_days_entered()
    expect ed.open_tab("/").count(css(".requests")) == 0
    excuse_for(coordinator, bo, 7, 13)
    coordinator.send(moving(bo, hares, none))
    _ = coordinator.send(ending_on(12))
    tab = bo.open_tab("/")
    expect tab.texts(css(".requests button")) == ["End early"] and marks(tab).size == 6
    expect tab.is_visible("The last day is now Fri, Mar 12, so any after it are ignored.")
  })
}

test "requests wait beside the usual days, unless their walker is disabled, and are approved" {
  play(() => {
    Contest { coordinator, bo, .. } = ten_days_entered()
    (bo_id, _) = (id_of(bo), declared("flo", 4_000))
    bo.send(asking(7, 13))
    (today, office) = (coordinator.open_tab("/"), coordinator.open_tab("/walkers"))
    for (is_disabled, count) in [(true, 1), (false, 2)] {
      coordinator.send(Server.people.set_disabled(bo_id, is_disabled))
      wait(5s)
      expect today.texts(css(".tasks dt + dd"))[0] == "{count}"
      expect office.is_visible("Waiting for approval ({count})")
      for tab in [today, office] { expect tab.is_visible(lapsing) == not is_disabled }
    }

    expect office.texts(css(".asked > *"))
      == ["Asks to be excused", "Sun, Mar 7 to Sat, Mar 13", "“Flu”"]
    office.click("Approve bo for Sun, Mar 7 to Sat, Mar 13")
    expect office.is_visible("Waiting for approval (1)")
    expect office.texts(css("tbody tr:nth-child(2) td"))[..8]
      == ["bo", "Approved", "4,000", "Hares", "Sat, Mar 6", "5", "10", "5"]
  })
}

test "a walker sees that their request was declined, with any note" {
  play(() => {
    Contest { coordinator, bo, .. } = ten_days_entered()
    bo.send(asking(7, 15))
    office = coordinator.open_tab("/walkers")
    note = each("", " ", "Only the days you were off, please")
    office.click("Decline bo for Sun, Mar 7 to Mon, Mar 15")
    office.type("Your note (optional)", note)
    office.click("Decline request")
    shown: List<Text> = if note.is_blank() { [] } else { ["A coordinator's note: “{note}”"] }
    expect requests_in(bo.open_tab("/"))[2..] == shown + ["Declined"]
  })
}

test "an approval from an old screen isn't taken for the request that replaced it" {
  play(() => {
    Contest { coordinator, bo, .. } = ten_days_entered()
    bo.send(asking(7, 13))
    office = coordinator.open_tab("/walkers")
    office.set_network(:late_request(5s))
    office.click("Approve bo for Sun, Mar 7 to Sat, Mar 13")
    bo.send(Server.excuses.withdraw(1, 0))
    bo.send(asking(7, 15))
    office.set_network(:ok)
    wait(20s)
    expect office.is_visible("Approve bo for Sun, Mar 7 to Mon, Mar 15")
    expect bo.open_tab("/").texts(css(".requests .badge")) == ["Waiting", "Withdrawn"]
  })
}

test "a coordinator isn't offered their own request, or any once it has lapsed" {
  play(() => {
    Contest { coordinator, owls, .. } = ten_days_entered()
    lee = invited("lee", :coordinator).0
    lee.send(Server.usuals.declare(1, 4_000))
    approve_usual(coordinator, lee)
    coordinator.send(moving(lee, none, owls))
    lee.send(asking(7, 7))
    (own, office) = (lee.open_tab("/walkers"), coordinator.open_tab("/walkers"))
    expect own.is_visible("Another coordinator has to decide yours")
      and own.count(css(".list button")) == 0
    expect office.is_visible("Approve lee for Sun, Mar 7")
    go_to_march(16)
    expect not office.screen().contains("Waiting for approval")
  })
}

test "the calendar goes on far enough to mark leave that's weeks away" {
  play(() => {
    Contest { coordinator, bo, .. } = ten_days_entered()
    _ = coordinator.send(ending_on(31))
    tab = bo.open_tab("/")
    expect tab.texts(css(".day small")).last() == "Mar 28"
    bo.send(asking(30, 30))
    wait(5s)
    expect tab.texts(css(".day small")).last() == "Mar 30" and marks(tab).last() == "Waiting"
  })
}
