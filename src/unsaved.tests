// Typing is quoted in a notice when its form goes away, but only if it wasn't saved.
import test_tabs { BrowserTab, css }
import server/scenarios { TestClient, wait }
import ../share/samples { encore, march }
import ./challenges
import ./main { play }
import ./scenes { go_to_march, planned }
import ./users { invited, signed_in }

with scenarios, test_tabs

const is_planned = "It's planned. Colleagues can now declare their usual day."
const is_saved = "Your changes are saved."

// Each notice that typing may not have been saved, with what it quotes.
fn notices_in(tab: BrowserTab) -> List<Text> {
  tab.screen().lines().filter(line => line.contains("may not have been saved")).map(it => Text(it))
}

// Opens the Challenge screen at noon on this day of March.
fn opened_on(coordinator: TestClient, day: Int) -> BrowserTab {
  go_to_march(day)
  coordinator.open_tab("/challenge")
}

fn send_plan(tab: BrowserTab, name: Str, first: Int, last: Int) {
  tab.type("Name", name)
  tab.type("First day", "{march(first)}")
  tab.type("Last day", "{march(last)}")
  tab.click("Plan the challenge")
}

fn names_saved(client: TestClient) -> List<Text> {
  client.send(Server.challenges.all()).map(it => it.challenge.name)
}

test "a confirmed plan gets no notice then, later, on another screen or after a reload" {
  play(() => {
    kim = signed_in("admin")
    tab = opened_on(kim, 1)
    send_plan(tab, "Spring Stride", 1, 15)
    tab.click("Confirm")
    expect kim.send(Server.challenges.current())?.has_started == true
    expect tab.is_visible(is_planned) and notices_in(tab) == []
    wait(10m)
    expect notices_in(tab) == []
    tab.click("Teams")
    expect notices_in(tab) == []
    tab.reload()
    expect notices_in(tab) == []
  })
}

test "on a phone, nothing covers the news that a confirmed plan is saved" {
  play(() => {
    tab = opened_on(planned(), 19)
    tab.resize(390, 800)
    send_plan(tab, "Encore", 19, 28)
    tab.click("Confirm")
    expect tab.is_visible(is_planned) and notices_in(tab) == []
  })
}

test "a plan that's cancelled, and then confirmed with a lost reply, gets no notice" {
  play(() => {
    kim = planned()
    tab = opened_on(kim, 19)
    send_plan(tab, "Encore", 19, 19)
    tab.click("Cancel")
    expect names_saved(kim) == ["Spring Stride"]
    expect ["Name", "First day", "Last day"].map(field => tab.value(field))
      == ["Encore", "2027-03-19", "2027-03-19"]

    tab.click("Plan the challenge")
    tab.set_network(:lost_reply(1), only: "challenges/plan")
    tab.click("Confirm")
    expect test_tabs.becomes_true(10s, () => tab.is_visible(is_planned))
    expect names_saved(kim) == ["Encore", "Spring Stride"] and notices_in(tab) == []
  })
}

// It's March 11, and Kim has confirmed that it's the last day.
fn ended_early() -> BrowserTab {
  tab = opened_on(planned(), 11)
  tab.type("Last day", "2027-03-11")
  tab.click("Save changes")
  tab.click("Confirm")
  expect tab.is_visible(is_saved)
  tab
}

test "a confirmed last day gets no notice when the results become final" {
  play(() => {
    tab = ended_early()
    go_to_march(15)
    expect tab.is_visible("Plan a challenge") and notices_in(tab) == []
  })
}

test "a confirmed start, and a name that was saved with it, get no notice at the end" {
  play(() => {
    tab = opened_on(planned(), 1)
    tab.type("Name", "March Miles")
    tab.type("First day", "2027-03-01")
    tab.click("Save changes")
    tab.click("Confirm")
    expect tab.is_visible(is_saved)
    go_to_march(19)
    expect tab.is_visible("Plan a challenge") and notices_in(tab) == []
  })
}

test "a plan is quoted if another coordinator's is saved while it's being asked about" {
  play(() => {
    kim = planned()
    tab = opened_on(kim, 19)
    send_plan(tab, "Mine", 19, 28)
    expect tab.is_visible("Start the challenge now?")
    invited("lee", :coordinator).0.send(Server.challenges.plan(encore()))
    wait(2s)
    expect not tab.is_visible("Confirm")
    expect names_saved(kim) == ["Encore", "Spring Stride"] and not tab.is_visible(is_planned)
    expect notices_in(tab) is [notice] and notice.contains("Mine")
  })
}

test "what's typed after a confirmed change, and isn't saved, is quoted" {
  play(() => {
    tab = ended_early()
    tab.type("Name", "Unsaved")
    go_to_march(15)
    expect notices_in(tab) is [notice] and notice.contains("Unsaved")
  })
}

// ## Any way of saving, or of failing to

// What becomes of a coordinator's typing. Its dates are this many days from now, so today's ask.
table Attempt       | days_ahead: Int {
  unsent            | 0
  refused           | -1
  not_asked         | 1
  unanswered        | 0
  canceled          | 0
  confirmed         | 0
  confirmed_lost    | 0
  confirmed_late    | 0
  confirmed_offline | 0
}

fn make(tab: BrowserTab, attempt: Attempt, name: Str, today: Int) {
  tab.type("Name", name)
  date = march(today).plus_days(attempt.days_ahead) else panic("that's a date")
  for field in ["First day", "Last day"] {
    if tab.is_enabled(field) { tab.type(field, "{date}") }
  }

  if attempt is :unsent { return }
  tab.click(css("form .primary"))
  if attempt is :unanswered or not tab.is_visible("Confirm") { return }
  if attempt is :confirmed_lost { tab.set_network(:lost_reply(1)) }
  if attempt is :confirmed_late { tab.set_network(:late_reply(1s)) }
  if attempt is :confirmed_offline { tab.set_network(:offline) }
  tab.click(if attempt is :canceled { "Cancel" } else { "Confirm" })
  if attempt is :confirmed_offline {
    wait(1m)
    tab.set_network(:ok)
  }
}

// This goes by what the server has, and not by which way the page took to it.
test "typing is quoted just when it wasn't saved" {
  set_time_limit(5m)

  // On these days the challenge is upcoming, running and final.
  today = each(1, 11, 19)
  var attempts: List<Attempt> = each([], [:canceled], [:confirmed], [:confirmed_offline])
  attempts.push(each(Attempt.all))
  play(() => {
    kim = planned()
    tab = opened_on(kim, today)
    var unsaved: Text? = none
    for i, attempt in attempts {
      name = "Attempt {i}"
      make(tab, attempt, name, today)
      wait(4s)
      was_saved = names_saved(kim).has(name)
      expect (tab.is_visible(is_planned) or tab.is_visible(is_saved)) == was_saved
      expect notices_in(tab) == []
      unsaved = if was_saved { none } else { name }
      wait(10s)
    }

    // Someone else's plan, or else the clock, takes the form away.
    if tab.is_visible("Plan a challenge") {
      kim.send(Server.challenges.plan(encore()))
      wait(5s)
    } else {
      go_to_march(25)
    }

    if unsaved is some(name) {
      expect notices_in(tab) is [notice] and notice.contains(name)
    } else {
      expect notices_in(tab) == []
    }
  })
}
