// Whatever a name holds, the rest of its sentence reads as written.
import calls { Edit }
import test_tabs { BrowserTab, css }
import server/scenarios { TestClient, wait }
import ../share/team { Team }
import ./account
import ./main { play }
import ./scenes { Contest, excuse_for, moving, tenth_day }
import ./teams

with scenarios, test_tabs

const override = "\u{202e}"

fn rename(person: TestClient, name: Str) {
  _ = person.send(Server.account.rename(Edit.of(person.send(Server.account.me()).name, name)))
}

fn rename_team(coordinator: TestClient, id: Str, name: Str) {
  listed = coordinator.send(Server.teams.board())?.teams else []
  was = listed.first_where(it => it.id == id)?.team else panic("it's on the board")
  _ = coordinator.send(Server.teams.change(1, id, Edit.of(was, Team { ..was, name })))
}

// Where the bold words of the race's lines begin, which is how a test can tell their direction.
fn bold_words(tab: BrowserTab) -> List<F64> {
  tab.bounding_boxes(css(".changes strong")).map(box => box.x)
}

test "the race's lines are drawn from left to right, whatever the names in them" {
  play(() => {
    Contest { coordinator, hares, owls, bo, cy, .. } = tenth_day()
    rename(bo, "Bo")
    excuse_for(coordinator, bo, 7, 10)
    rename_team(coordinator, hares, "Hares{override}")
    coordinator.send(moving(bo, hares, owls))
    tab = cy.open_tab("/race")
    plain = bold_words(tab)

    rename(coordinator, "Kim{override}")
    rename(bo, "Bo{override}")
    wait(5s)
    expect bold_words(tab) == plain and plain[0] < plain[1]
    expect tab.texts(css(".changes li p"))
      == ["Kim moved Bo from Hares to Owls", "Kim excused Bo for Sun, Mar 7 to Wed, Mar 10"]

    // Between these two marks, a name has a direction of its own.
    rename(bo, "سارة")
    wait(5s)
    expect tab.texts(css(".changes li p")) == [
      "Kim moved \u{2068}سارة\u{2069} from Hares to Owls",
      "Kim excused \u{2068}سارة\u{2069} for Sun, Mar 7 to Wed, Mar 10",
    ]
    expect bold_words(tab)[0] < bold_words(tab)[1]
  })
}
