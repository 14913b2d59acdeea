// Whatever a name holds, the rest of its sentence reads as written.
import calls { Edit }
import test_tabs { BrowserTab, css, role }
import server/scenarios { TestClient, wait }
import ../share/schedule { Challenge, encore, spring }
import ../share/team { Team }
import ./account
import ./challenges
import ./main { play }
import ./scenes {
  Contest, approve_usual, asking, back_on, declared, excuse_for, go_to_march, id_of, lined_up,
  moving, planned, refusal, tenth_day, walked,
}
import ./teams

with scenarios, test_tabs

const override = "\u{202e}"

fn rename(person: TestClient, name: Str) {
  _ = person.send(Server.account.rename(Edit.of(person.send(Server.account.me()).name, name)))
}

fn rename_team(coordinator: TestClient, id: Str, name: Str) {
  listed = coordinator.send(Server.teams.board())?.teams else []
  was = listed.first_where(it => it.id == id)?.team else panic("it's on the board")
  _ = coordinator.send(Server.teams.change(1, id, Edit.of(was, Team { ..was, name })))
}

// Where the bold words of the race's lines begin, which is how a test can tell their direction.
fn bold_words(tab: BrowserTab) -> List<F64> {
  tab.bounding_boxes(css(".changes strong")).map(box => box.x)
}

test "the race's lines are drawn from left to right, whatever the names in them" {
  play(() => {
    Contest { coordinator, hares, owls, bo, cy, .. } = tenth_day()
    rename(bo, "Bo")
    excuse_for(coordinator, bo, 7, 10)
    rename_team(coordinator, hares, "Hares{override}")
    coordinator.send(moving(bo, hares, owls))
    tab = cy.open_tab("/race")
    plain = bold_words(tab)

    rename(coordinator, "Kim{override}")
    rename(bo, "Bo{override}")
    wait(5s)
    expect bold_words(tab) == plain and plain[0] < plain[1]
    expect tab.texts(css(".changes li p"))
      == ["Kim moved Bo from Hares to Owls", "Kim excused Bo for Sun, Mar 7 to Wed, Mar 10"]

    // Between these two marks, a name has a direction of its own.
    rename(bo, "سارة")
    wait(5s)
    expect tab.texts(css(".changes li p")) == [
      "Kim moved \u{2068}سارة\u{2069} from Hares to Owls",
      "Kim excused \u{2068}سارة\u{2069} for Sun, Mar 7 to Wed, Mar 10",
    ]
    expect bold_words(tab)[0] < bold_words(tab)[1]
  })
}

// ## Every screen

// Ends every name with `ending`, and returns the text of each screen and dialog that has a name.
fn tour(ending: Str) -> List<Text> {
  var seen = List<Text>()
  play(() => {
    Contest { coordinator, hares, owls, ann, bo, cy, di, ed } = lined_up()
    flo = declared("flo", 4_000)
    people = [coordinator, ann, bo, cy, di, ed, flo]
    for i, name in ["Kim", "Ann", "Bo", "Cy", "Di", "Ed", "Ed"] { rename(people[i], name + ending) }
    for (id, name) in [(hares, "Hares"), (owls, "Owls")] {
      rename_team(coordinator, id, name + ending)
    }

    renamed = Challenge { ..spring(), name: "Stride{ending}" }
    _ = coordinator.send(Server.challenges.change(1, Edit.of(spring(), renamed)))
    seen.push(refusal(coordinator, Server.challenges.plan(encore())))
    tab = coordinator.open_tab("/")
    look(edit seen, ann.open_tab("/"), "/")

    // The two teams end up level, so that both are named as winners.
    go_to_march(4)
    approve_usual(coordinator, flo)
    coordinator.send(moving(ed, none, hares))
    coordinator.send(moving(ed, hares, owls))
    coordinator.send(moving(flo, none, hares))
    for walker in [ann, cy] { walked(walker, [6_000]) }
    excuse_for(coordinator, bo, 7, 10)
    bo.send(back_on(bo, 7))
    di.send(asking(5, 5))
    rename(declared("gus", 4_000), "Gus{ending}")
    for path in ["/", "/race", "/walkers/1/{id_of(ann)}", "/challenge", "/account"] {
      look(edit seen, tab, path)
    }

    look(edit seen, tab, "/walkers", [css("li button", text: "Send back")])
    look(edit seen, tab, "/walkers", [css("li button", text: "Decline")])
    look(edit seen, tab, "/walkers", ["Filter by Team"])
    look(edit seen, tab, "/people", ["Make ann@example.com coordinator"])
    choosing = css(`[aria-label^="Choose a team"][aria-label*="flo@"]`)
    look(edit seen, tab, "/teams", [choosing])
    look(edit seen, tab, "/teams", [choosing, role(:menuitemradio, "No team")])

    go_to_march(19)
    look(edit seen, tab, "/teams")
    coordinator.send(Server.challenges.plan(Challenge { ..encore(), name: "Encore{ending}" }))
    look(edit seen, tab, "/race?challenge=1", ["All challenges"])
  })

  seen
}

fn look(edit seen: List<Text>, tab: BrowserTab, path: Str, clicks: [Text] = []) {
  tab.visit(path)
  for target in clicks { tab.click(target) }
  seen.extend([tab.title()] + tab.texts(css("body")))
}

// Leaves out the endings that are shut in between a pair of isolating marks. A browser pairs those
// as it would brackets, so an ending that isn't shut in stays, or takes later words with it.
fn without_isolated_endings(text: Str) -> Text {
  var rest = "", depth = 0
  for c in text.chars {
    match c {
      '\u{2066}'..='\u{2068}' => depth += 1
      '\u{2069}' if depth > 0 => depth -= 1
      else => if depth == 0 or c is 'A'..='Z' | 'a'..='z' { rest.push_char(c) }
    }
  }

  rest
}

test "on every screen, the words around a name read just as they do around a plain one" {
  set_time_limit(5m)
  ending = each(override, "\u{2069}{override}", "\u{2067}", "שרה", "\u{2069}سارة\u{200f}\u{202b}")
  plain = tour("")
  for i, text in tour(ending) { expect without_isolated_endings(text) == plain[i] }
}

test "a form's message about someone else's new name reads as written" {
  play(() => {
    coordinator = planned()
    tab = coordinator.open_tab("/challenge")
    tab.type("Name", "Mine")
    theirs = Challenge { ..spring(), name: "Theirs{override}" }
    _ = coordinator.send(Server.challenges.change(1, Edit.of(spring(), theirs)))
    wait(5s)
    tab.click("Save changes")

    // Stet quotes the name as it is, so no words may follow it.
    expect tab.texts(css(".field-error"))
      == ["While you were editing, this changed to: {theirs.name} Keep mine Use theirs"]
    expect tab.bounding_box("Keep mine").x < tab.bounding_box("Use theirs").x
  })
}
