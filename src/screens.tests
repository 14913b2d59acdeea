// What every screen has to cope with.
import test_tabs { css }
import server/scenarios
import ../share/samples { spring }
import ../share/schedule { Challenge }
import ./excuses
import ./main { play }
import ./roster
import ./scenes {
  add_team, ann_alone, asking, changing_to, declared, go_to_march, latest_request, moving, placed,
  planned, seen_by, walked,
}
import ./users { id_of, rename }

with scenarios, test_tabs

test "a walker can get back from the race to today" {
  play(() => {
    tab = ann_alone().1.open_tab("/race")
    tab.click("Today")
    expect tab.address() == "/"
  })
}

test "each link in the navigation opens its screen, and is then marked as current" {
  play(() => {
    tab = planned().open_tab("/account")
    labels = tab.texts(css("nav a"))
    expect labels.size == 5
    for label in labels {
      tab.click(css(".shell > header nav a", text: label))
      expect tab.texts(css("nav a[aria-current=page]")) == [label]
    }
  })
}

test "a challenge whose name is one long word fits on a phone" {
  play(() => {
    (coordinator, ann) = ann_alone()
    renamed = Challenge { ..spring(), name: "Frühjahrsschrittzählerwettbewerb" }
    _ = coordinator.send(changing_to(renamed))
    tab = ann.open_tab("/")
    tab.resize(360, 800)
    expect not tab.overflows_horizontally(css("html"))
  })
}

test "every screen fits on a phone, with the longest names and notes" {
  set_time_limit(5m)
  play(() => {
    coordinator = planned()
    renamed = Challenge { ..spring(), name: "W".repeat(60) }
    _ = coordinator.send(changing_to(renamed))
    team_id = add_team(coordinator, "W".repeat(40))
    ann = placed(coordinator, "ann", 100_000, team_id)
    rename(ann, "W".repeat(100))
    bo = declared("bo", 100)
    coordinator.send(Server.roster.send_back(seen_by(coordinator, bo), "W".repeat(300)))

    today = each(1, 4, 16, 19)
    if today > 1 {
      go_to_march(4)
      walked(ann, [200_000, 200_000])
      coordinator.send(moving(ann, team_id, add_team(coordinator, "M".repeat(40))))
      for (first, last) in [(4, 6), (7, 7), (8, 15)] {
        ann.send(asking(first, last, "W".repeat(200)))
        if first == 4 {
          coordinator.send(Server.excuses.approve(latest_request(ann)))
        }

        if first == 7 {
          coordinator.send(Server.excuses.decline(latest_request(ann), "W".repeat(300)))
        }
      }

      go_to_march(today)
    }

    paths: List<Text> = [
      "/",
      "/race",
      "/walkers",
      "/walkers/1/{id_of(ann)}",
      "/teams",
      "/challenge",
      "/people",
    ]
    for (person, path) in paths.map(it => (coordinator, it)) + [(ann, "/"), (bo, "/")] {
      tab = person.open_tab(path)
      tab.resize(360, 800)
      expect (path, tab.overflows_horizontally(css("html"))) == (path, false)
      tab.close()
    }
  })
}
