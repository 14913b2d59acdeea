// Whatever a name holds, the rest of its sentence reads as written.
import test_tabs { BrowserTab, css, role }
import server/scenarios { wait }
import ../share/samples { encore, spring }
import ../share/schedule { Challenge }
import ./challenges
import ./main { play }
import ./scenes {
  Contest, approve_usual, asking, back_on, changing_to, declared, excuse_for, go_to_march, lined_up,
  moving, planned, refusal, rename_team, ten_days_entered, walked,
}
import ./users { id_of, rename }

with scenarios, test_tabs

const override = "\u{202e}"

// Where the bold words of the race's lines begin, which is how a test can tell their direction.
fn bold_words(tab: BrowserTab) -> List<F64> {
  tab.bounding_boxes(css(".changes strong")).map(box => box.x)
}

test "the race's lines are drawn from left to right, whatever the names in them" {
  play(() => {
    Contest { coordinator, hares, owls, bo, cy, .. } = ten_days_entered()
    rename(bo, "Bo")
    excuse_for(coordinator, bo, 7, 10)
    rename_team(coordinator, hares, "Hares{override}")
    coordinator.send(moving(bo, hares, owls))
    tab = cy.open_tab("/race")
    plain = bold_words(tab)

    rename(coordinator, "Kim{override}")
    rename(bo, "Bo{override}")
    wait(5s)
    expect bold_words(tab) == plain and plain[0] < plain[1]
    expect tab.texts(css(".changes li p"))
      == ["Kim moved Bo from Hares to Owls", "Kim excused Bo for Sun, Mar 7 to Wed, Mar 10"]

    // Between these two marks, a name has a direction of its own.
    rename(bo, "سارة")
    wait(5s)
    expect tab.texts(css(".changes li p")) == [
      "Kim moved \u{2068}سارة\u{2069} from Hares to Owls",
      "Kim excused \u{2068}سارة\u{2069} for Sun, Mar 7 to Wed, Mar 10",
    ]
    expect bold_words(tab)[0] < bold_words(tab)[1]
  })
}

// ## Every screen

// Fails if any of `ending` can act on the words around its name. It has to be left out, or shut in
// with just that name between two isolating marks, which a browser pairs as it would brackets.
fn check_is_shut_in(text: Str, ending: Str) {
  var depth = 0, leaked = ""
  for c in text.chars {
    match c {
      '\u{2066}'..='\u{2068}' => depth += 1
      '\u{2069}' if depth > 0 => depth -= 1
      ' ' if depth > 0 => leaked.push_char(c)
      else => if depth == 0 and ending.contains("{c}") { leaked.push_char(c) }
    }
  }

  expect (text, leaked, depth) == (text, "", 0)
}

fn look(tab: BrowserTab, ending: Str, path: Str, clicks: [Text] = []) {
  tab.visit(path)
  for target in clicks { tab.click(target) }
  for text in [tab.title(), tab.texts(css("body"))[0]] { check_is_shut_in(text, ending) }
}

test "on every screen, no name can change how the words around it read" {
  set_time_limit(5m)
  ending = each(override, "\u{2069}{override}", "\u{2067}", "שרה", "\u{2069}سارة\u{200f}\u{202b}")
  play(() => {
    Contest { coordinator, hares, owls, ann, bo, cy, di, ed } = lined_up()
    flo = declared("flo", 4_000)
    people = [coordinator, ann, bo, cy, di, ed, flo]
    for i, name in ["Kim", "Ann", "Bo", "Cy", "Di", "Ed", "Ed"] { rename(people[i], name + ending) }
    for (id, name) in [(hares, "Hares"), (owls, "Owls")] {
      rename_team(coordinator, id, name + ending)
    }

    renamed = Challenge { ..spring(), name: "Stride{ending}" }
    _ = coordinator.send(changing_to(renamed))
    check_is_shut_in(refusal(coordinator, Server.challenges.plan(encore())), ending)
    tab = coordinator.open_tab("/")
    look(ann.open_tab("/"), ending, "/")

    // The two teams end up level, so that both are named as winners.
    go_to_march(4)
    approve_usual(coordinator, flo)
    coordinator.send(moving(ed, none, hares))
    coordinator.send(moving(ed, hares, owls))
    coordinator.send(moving(flo, none, hares))
    for walker in [ann, cy] { walked(walker, [6_000]) }
    excuse_for(coordinator, bo, 7, 10)
    bo.send(back_on(bo, 7))
    di.send(asking(5, 5))
    rename(declared("gus", 4_000), "Gus{ending}")
    for path in ["/", "/race", "/walkers/1/{id_of(ann)}", "/challenge", "/account"] {
      look(tab, ending, path)
    }

    look(tab, ending, "/walkers", [css("li button", text: "Send back")])
    look(tab, ending, "/walkers", [css("li button", text: "Decline")])
    look(tab, ending, "/walkers", ["Filter by Team"])
    look(tab, ending, "/people", ["Make ann@example.com coordinator"])
    choosing = css(`[aria-label^="Choose a team"][aria-label*="flo@"]`)
    look(tab, ending, "/teams", [choosing])
    look(tab, ending, "/teams", [choosing, role(:menuitemradio, "No team")])

    go_to_march(19)
    look(tab, ending, "/teams")
    coordinator.send(Server.challenges.plan(Challenge { ..encore(), name: "Encore{ending}" }))
    look(tab, ending, "/race?challenge=1", ["All challenges"])
  })
}

test "a form's message about someone else's new name reads as written" {
  play(() => {
    coordinator = planned()
    tab = coordinator.open_tab("/challenge")
    tab.type("Name", "Mine")
    theirs = Challenge { ..spring(), name: "Theirs{override}" }
    _ = coordinator.send(changing_to(theirs))
    wait(5s)
    tab.click("Save changes")

    // Stet quotes the name as it is, so no words may follow it.
    expect tab.texts(css(".field-error"))
      == ["While you were editing, this changed to: {theirs.name} Keep mine Use theirs"]
    expect tab.bounding_box("Keep mine").x < tab.bounding_box("Use theirs").x
  })
}

test "a name that tries to end its isolation early doesn't turn the race's lines around" {
  play(() => {
    Contest { coordinator, hares, owls, bo, cy, .. } = ten_days_entered()
    coordinator.send(moving(bo, hares, owls))
    tab = cy.open_tab("/race")
    for escape in ["\u{2069}", "\u{2029}", "\u{85}", "\u{1c}", "\n", "\u{2068}", "\u{202c}"] {
      rename(coordinator, "שרה{escape}{override}")
      rename(bo, "سارة{escape}{override}1")
      wait(5s)
      (line, bold) = (tab.bounding_box(css(".changes li p")), bold_words(tab))
      expect (escape, line.x + 100.0 < bold[0] < bold[1]) == (escape, true)
    }
  })
}

test "an isolated name is still sorted and found by its letters" {
  play(() => {
    Contest { coordinator, bo, .. } = lined_up()
    rename(bo, "Bảo")
    tab = coordinator.open_tab(each("/walkers", "/people"))
    expect tab.texts(css("tbody tr > :first-child"))[..3]
      == ["ann", "\u{2068}Bảo\u{2069}", "Coordinator"]
    tab.type(css("input[type=search]"), "Bảo")
    wait(1s)
    expect tab.texts(css("tbody tr > :first-child")) == ["\u{2068}Bảo\u{2069}"]
  })
}
