import test_tabs { BrowserTab, css }
import server/scenarios { becomes_true, stored_rows, wait }
import ../share/samples { encore, march }
import ./challenges
import ./diaries
import ./main { play }
import ./people
import ./roles { Role }
import ./scenes {
  Contest, cells_for, excuse_for, go_to_march, lined_up, moving, rename_team, rows_for,
  ten_days_entered,
}
import ./users { id_of, rename }

with scenarios

// The walkers' names begin with capitals, as they would in a real file.
fn ten_days_with_capitals() -> Contest {
  contest = ten_days_entered()
  Contest { ann, bo, cy, di, ed, .. } = contest
  for (walker, name) in [(ann, "Ann"), (bo, "Bo"), (cy, "Cy"), (di, "Di"), (ed, "Ed")] {
    rename(walker, name)
  }

  contest
}

const ten_days_file = "\u{feff}Place,Team,Score,Walker,Points,Days excused,Total steps,Best day\r\n"
  + "1,Owls,18.00,Cy,20,0,50000,5000\r\n"
  + "1,Owls,18.00,Di,16,0,40000,5000\r\n"
  + "2,Hares,15.00,Ann,20,0,50000,5000\r\n"
  + "2,Hares,15.00,Bo,10,0,25000,5000\r\n"

test "a coordinator's file has a row for each walker in the race, and saves nothing" {
  play(() => {
    kim = ten_days_with_capitals().coordinator
    before = stored_rows()
    expect kim.send(Server.results.sheet(1))
      == Sheet { name: "results-2027-03-02.csv", text: ten_days_file }
    expect stored_rows() == before and not before.is_empty()
  })
}

test "the file follows an excuse, and a count that's replaced and then cleared" {
  play(() => {
    Contest { coordinator, ann, bo, .. } = ten_days_with_capitals()
    excuse_for(coordinator, bo, 7, 13)
    for steps in [9_000, 7_250] { _ = ann.send(Server.diaries.enter(1, march(11), steps)) }
    expect rows_for(coordinator) == [
      "1,Hares,20.67,Ann,21,0,52250,7250",
      "1,Hares,20.67,Bo,10,5,25000,5000",
      "2,Owls,18.00,Cy,20,0,50000,5000",
      "2,Owls,18.00,Di,16,0,40000,5000",
    ]

    ann.send(Server.diaries.clear(1, march(11)))
    expect rows_for(coordinator)[0] == "1,Hares,18.67,Ann,18,0,45000,5000"
  })
}

test "a walker with no team has no row, and no count isn't the same as a count of 0" {
  play(() => {
    Contest { coordinator, owls, di, ed, .. } = ten_days_with_capitals()
    coordinator.send(moving(di, owls, none))
    coordinator.send(moving(ed, none, owls))
    expect rows_for(coordinator) == [
      "1,Hares,15.00,Ann,20,0,50000,5000",
      "1,Hares,15.00,Bo,10,0,25000,5000",
      "2,Owls,10.00,Cy,20,0,50000,5000",
      "2,Owls,10.00,Ed,0,0,,",
    ]

    _ = ed.send(Server.diaries.enter(1, march(11), 0))
    expect rows_for(coordinator).last() == "2,Owls,10.00,Ed,0,0,0,0"
  })
}

test "a name stays in one cell, and a formula is marked as text" {
  play(() => {
    contest = ten_days_with_capitals()
    rename(contest.cy, `Zoë "Cy" O'Neil, Jr.`)
    rename_team(contest.coordinator, contest.owls, "=1+1")
    expect cells_for(contest.coordinator)[0]
      == ["1", "'=1+1", "18.00", `Zoë "Cy" O'Neil, Jr.`, "20", "0", "50000", "5000"]
  })
}

test "a ' can land inside a name in the file, but not in the race" with test_tabs {
  play(() => {
    Contest { coordinator, cy, .. } = ten_days_entered()
    rename(cy, "Smith,-Jr")
    expect coordinator.open_tab("/race").texts(css(".racers .name"))[0] == "Smith,-Jr"
    expect cells_for(coordinator)[0]
      == ["1", "Owls", "18.00", "Smith,'-Jr", "20", "0", "50000", "5000"]
  })
}

test "no other name runs as a formula, turns into a number or breaks its row" {
  (name, cell) = each(
    ("+1+1", "'+1+1"),
    ("-1+1", "'-1+1"),
    ("@SUM(A1)", "'@SUM(A1)"),
    ("007", "'007"),
    ("Two\nlines", "Two\nlines"),
  )
  racer = Racer { id: "1", name, points: 0, excused_days: 0, latest: [] }
  text = as_csv([Row { place: 1, team: name, score: "0.00", racer, counts: [] }])
  expect csv.rows(text, ',')[1..] == [["1", cell, "0.00", cell, "0", "0", "", ""]]
}

test "a walker's file has everyone's points, but only their own steps" {
  play(() => {
    Contest { ann, bo, ed, .. } = ten_days_with_capitals()
    rename(bo, "Ann")
    expect rows_for(ann) == [
      "1,Owls,18.00,Cy,20,0,,",
      "1,Owls,18.00,Di,16,0,,",
      "2,Hares,15.00,Ann,20,0,50000,5000",
      "2,Hares,15.00,Ann,10,0,,",
    ]
    expect cells_for(ed).map(row => row[6] + row[7]) == ["", "", "", ""]
    expect ann.post_call(Server.results.sheet(2)).status() == 404
  })
}

test "before the start, the teams share first place, and a disabled walker keeps their row" {
  play(() => {
    Contest { coordinator, bo, .. } = lined_up()
    coordinator.send(Server.people.set_disabled(id_of(bo), true))
    expect rows_for(coordinator) == [
      "1,Hares,0.00,ann,0,0,,",
      "1,Hares,0.00,bo,0,0,,",
      "1,Owls,0.00,cy,0,0,,",
      "1,Owls,0.00,di,0,0,,",
    ]
  })
}

test "if the clock is set back, points are for the days so far, but every count is added up" {
  play(() => {
    kim = ten_days_with_capitals().coordinator
    go_to_march(3)
    expect rows_for(kim)[0] == "1,Hares,4.00,Ann,4,0,50000,5000"
  })
}

// ## Through the page

// Presses the button, and returns the file that it saved.
fn download_in(tab: BrowserTab) -> Sheet {
  earlier = tab.downloads().size
  tab.click("Download results")
  expect becomes_true(10s, () => tab.downloads().size == earlier + 1)
  saved = copy tab.downloads()[earlier]
  Sheet { name: saved.name, text: saved.body.utf8() else panic("it's UTF-8") }
}

test "the button saves the figures as they stand when it's pressed" with test_tabs {
  play(() => {
    Contest { coordinator, bo, .. } = ten_days_with_capitals()
    tab = coordinator.open_tab("/race")
    before = stored_rows()
    expect download_in(tab) == Sheet { name: "results-2027-03-02.csv", text: ten_days_file }
    expect stored_rows() == before

    rename(bo, "Zoë")
    excuse_for(coordinator, bo, 7, 13)
    expect download_in(tab).text.contains("\r\n1,Hares,20.00,Zoë,10,5,25000,5000\r\n")
    wait(5s)  // The screen follows other people's changes a little later.
    expect tab.texts(css(".score")) == ["20.00", "18.00"]
  })
}

test "a race with no teams has no button, and an earlier race keeps its file" with test_tabs {
  play(() => {
    kim = ten_days_with_capitals().coordinator
    go_to_march(19)
    kim.send(Server.challenges.plan(encore()))
    tab = kim.open_tab("/race")
    expect tab.is_visible("The teams will line up here once they have walkers.")
    expect not tab.is_visible("Download results") and not tab.is_visible(passing_on)
    tab.click("All challenges")
    tab.click("Spring Stride")
    expect tab.is_visible(passing_on)
    expect download_in(tab) == Sheet { name: "results-2027-03-02.csv", text: ten_days_file }

    tab.resize(320, 800)
    expect not tab.overflows_horizontally(css("html"))
  })
}

test "the only walker in the race downloads her row on a phone" with test_tabs {
  play(() => {
    Contest { coordinator, hares, owls, ann, bo, cy, di, .. } = ten_days_with_capitals()
    for (walker, team_id) in [(bo, hares), (cy, owls), (di, owls)] {
      coordinator.send(moving(walker, team_id, none))
    }

    tab = ann.open_tab("/race")
    tab.resize(320, 800)
    button = tab.bounding_box("Download results")
    expect button.x >= 0.0 and button.x + button.width <= 320.0
    expect download_in(tab).text.lines()[1..] == ["1,Hares,20.00,Ann,20,0,50000,5000"]
  })
}

test "a lost reply still saves one file" with test_tabs {
  play(() => {
    tab = ten_days_with_capitals().coordinator.open_tab("/race")
    tab.set_network(:lost_reply(1), only: "results/sheet")
    expect download_in(tab).text == ten_days_file
  })
}

// ## The note about passing the file on

const passing_on =
  "Your file has everyone's step counts. Delete its last two columns before you pass it on."

test "on a phone, a coordinator is told by the button that her file has everyone's steps"
    with test_tabs {
  play(() => {
    Contest { coordinator, ann, .. } = ten_days_with_capitals()
    tab = coordinator.open_tab("/race")
    tab.resize(320, 640)
    expect tab.is_visible(passing_on)
    (button, note) =
      (tab.bounding_box("Download results"), tab.bounding_box(css("p", text: passing_on)))
    expect 0.0 <= note.y - (button.y + button.height) <= 24.0 and note.y + note.height <= 640.0
    expect not tab.overflows_horizontally(css("html"))
    expect download_in(tab).text == ten_days_file

    own = ann.open_tab("/race")
    expect own.is_visible("Download results") and not own.is_visible(passing_on)
  })
}

// This goes by what's in the file, and not by who the reader is.
test "the note shows just when the file has other people's steps, and names the columns with them"
    with test_tabs {
  play(() => {
    Contest { coordinator, ann, .. } = ten_days_with_capitals()
    (day, path) = each((11, "/race"), (16, "/race"), (19, "/race?challenge=1"))
    go_to_march(day)
    if day == 19 { coordinator.send(Server.challenges.plan(encore())) }

    // Her page stays open while her role changes.
    tab = ann.open_tab(path)
    for role in [Role.walker, :coordinator, :walker] {
      coordinator.send(Server.people.set_role(id_of(ann), role))
      wait(5s)
      rows = csv.rows(download_in(tab).text, ',')[1..]
      tells_on_others = rows.any(row => row[3] != "Ann" and row.has("5000"))
      expect (role, tab.is_visible(passing_on)) == (role, tells_on_others)
      expect rows.all(row => not row[..row.size - 2].any(cell => cell.ends_with("000")))
    }
  })
}
