import calls { Edit }
import server/scenarios
import ../share/team { Team }
import ./main { play }
import ./scenes { add_team, lineups, planned, refusal, rename_team }
import ./teams

with scenarios

test "no two teams have the same name" {
  play(() => {
    coordinator = planned()
    (_, snails) = (add_team(coordinator, "Hares"), add_team(coordinator, "Snails"))
    (was, clash) = (Team { name: "Snails", mascot: :rabbit }, Team { name: " HARES", mascot: :cat })
    expect refusal(coordinator, Server.teams.add(1, clash)) == "Another team has that name."
    expect refusal(coordinator, Server.teams.change(1, snails, Edit.of(was, clash)))
      == "Another team has that name."
    _ = coordinator.send(Server.teams.change(1, snails, Edit.of(was, Team {
      ..was,
      mascot: :snail,
    })))
  })
}

test "an extra space, which the page doesn't show, doesn't make a team's name different" {
  play(() => {
    coordinator = planned()
    _ = add_team(coordinator, "March Hares")
    expect refusal(coordinator, Server.teams.add(1, Team { name: "March  Hares", mascot: :cat }))
      == "Another team has that name."
  })
}

test "neither an invisible character nor a Turkish i makes a team's name different" {
  play(() => {
    coordinator = planned()
    (hares, _) = (add_team(coordinator, "Hares"), add_team(coordinator, "Owls"))
    light = add_team(coordinator, "IŞIK")
    for name in ["Owls\u{200b}", "O\u{ad}wls", "Işık"] {
      adding = Server.teams.add(1, Team { name, mascot: :cat })
      taken = "Another team has that name."
      expect (name, refusal(coordinator, adding)) == (name, taken)
      expect rename_team(coordinator, hares, name) fails e and (name, e.message) == (name, taken)
    }

    rename_team(coordinator, light, "Işık")
    _ = add_team(coordinator, "Öwls")
    expect lineups(coordinator) == ["Hares: ", "Owls: ", "Işık: ", "Öwls: "]
  })
}

// ## Every spelling

// A challenge whose teams have these names, each of which is also the team's id.
fn with_teams(names: [Text]) -> State {
  var db = State {}
  for name in names { db.teams.insert((1, name), Team { name, mascot: :cat }) }
  db
}

fn clashes(saved: Str, typed: Str) -> Bool {
  check_is_free(with_teams([saved]), 1, "new", typed) fails
}

// Each row has the ways to write one thing, which differs from every other row's.
const spellings: List<List<Text>> = [
  ["i", "I", "İ", "ı", "I\u{307}", "i\u{307}", "I\u{200b}\u{307}"],
  ["í", "Í", "i\u{301}", "ı\u{301}", "İ\u{301}"],
  ["ị", "Ị", "ı\u{323}", "İ\u{323}"],
  ["o", "O", "o\u{ad}", "\u{feff}O"],
  ["ö", "Ö", "o\u{308}", "O\u{200d}\u{308}"],
  ["ȯ", "O\u{307}"],
  ["\u{43e}", "\u{41e}"],  // Cyrillic's o
  ["ss", "ß", "S\u{2060}S"],
  ["s s", "S  S", "s\u{a0}s", "s \u{200b} s", "s\ts", "s\u{2800}s"],
]

test "two names clash just when they spell the same thing" {
  for row, saved_ways in spellings {
    for other_row, typed_ways in spellings {
      for saved in saved_ways {
        for typed in typed_ways {
          expect (saved, typed, clashes("Ti{saved}k", "Ti{typed}k"))
            == (saved, typed, row == other_row)
        }
      }
    }
  }
}

test "no invisible character makes a difference, wherever it is" {
  ignorable = unicode.property_ranges("Default_Ignorable_Code_Point") else panic("it's a property")
  controls = [0, 8, 0xe, 0x1f, 0x7f, 0x84, 0x86, 0x9f, 0xfff9, 0xfffb]
  for range in (ignorable + controls).chunks(2) {
    for code in range[0]..=range[1] {
      unseen = Char.of(code) else panic("it's a character")
      expect (code, clashes("Owls", "{unseen} O{unseen}wls {unseen}")) == (code, true)
    }
  }
}

test "teams that were saved with the same name can each keep it, as for a new mascot" {
  db = with_teams(["Owls", "Owls\u{200b}"])
  for name in ["Owls", "Owls\u{200b}"] {
    expect check_is_free(db, 1, name, name) succeeds
    expect check_is_free(db, 1, name, "OWLS") fails
  }
}
