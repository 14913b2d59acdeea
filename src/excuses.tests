import tasks
import server/scenarios { TestClient }
import ../share/change { Change }
import ../share/samples { march, march_days }
import ./diaries
import ./main { play }
import ./people
import ./race
import ./scenes {
  Contest, approve_usual, asking, back_on, entering, excuse_for, go_to_march, latest_request,
  lined_up, moving, refusal, scores, ten_days_entered, waiting_for,
}
import ./users { id_of, invited, signed_in }
import ./usuals

with scenarios

const too_late = "The last day has ended, so excuses are fixed, and requests have lapsed."
const is_waiting = "That day takes no count while a request to be excused is waiting."

fn outcomes(walker: TestClient) -> List<Outcome> {
  (walker.send(Server.diaries.mine())?.requests else []).map(it => it.request.outcome)
}

// Who made each line, whom it's about and what it says, oldest first.
fn lines_for(client: TestClient) -> List<(Text, Text?, Change)> {
  client.send(Server.changes.list(1)).reversed().map(it => (it.author, it.walker, it.change))
}

fn race_and_lines(client: TestClient) -> (race.Race?, List<changes.ListedLine>) {
  (client.send(Server.race.standings(1)), client.send(Server.changes.list(1)))
}

test "a request has to be for blank days of the challenge, from someone on a team" {
  play(() => {
    Contest { bo, ed, .. } = ten_days_entered()
    expect refusal(bo, asking(6, 8)) == "March 6 already has a count."
    expect refusal(bo, asking(4, 8)) == "March 4 already has a count."
    expect refusal(bo, asking(14, 16)) == "That day isn't part of the challenge."
    expect refusal(bo, asking(1, 1)) == "That day isn't part of the challenge."
    expect refusal(bo, asking(9, 8)) == "The last day can't be before the first."
    expect refusal(ed, asking(7, 7)) == "You can ask once a coordinator has placed you on a team."
    expect outcomes(bo).is_empty() and outcomes(ed).is_empty()
  })
}

test "a reason has 1 to 200 characters, and isn't blank" {
  play(() => {
    bo = ten_days_entered().bo
    for (reason, status) in [
      ("", 400),
      ("  ", 400),
      ("é".repeat(201), 400),
      ("é".repeat(200), 200),
    ] {
      body =
        "\{\"number\":1,\"first\":\"2027-03-07\",\"last\":\"2027-03-13\",\"reason\":\"{reason}\"}"
      expect bo.post("/_calls/excuses/ask", body).status() == status
    }

    expect outcomes(bo) == [:waiting]
  })
}

test "a walker can ask from the start through the last day" {
  play(() => {
    bo = lined_up().bo
    expect refusal(bo, asking(7, 7)) == "The challenge hasn't started yet."
    go_to_march(2)
    bo.send(asking(15, 15))
    go_to_march(15)
    bo.send(asking(2, 2))
    go_to_march(16)
    expect refusal(bo, asking(7, 7)) == too_late
  })
}

test "a waiting day takes no count and no other request, until it's withdrawn" {
  play(() => {
    Contest { bo, di, .. } = ten_days_entered()
    bo.send(asking(7, 13))
    expect refusal(bo, entering(8)) == is_waiting
    expect refusal(bo, Server.diaries.enter_today(1, march(11), 6_000)) == is_waiting
    expect refusal(bo, asking(13, 14)) == "March 13 is already in a request that's waiting."
    expect refusal(bo, asking(6, 14)) == "March 6 already has a count."
    bo.send(asking(14, 15))
    expect di.send(entering(11)) == 3
    expect refusal(di, Server.excuses.withdraw(1, 0)) == "There's no such request."

    bo.send(Server.excuses.withdraw(1, 0))
    expect refusal(bo, Server.excuses.withdraw(1, 0)) == "That request is no longer waiting."
    expect bo.send(entering(8)) == 3
    bo.send(asking(9, 13))
    expect outcomes(bo) == [:withdrawn, :waiting, :waiting]
  })
}

test "an approval makes one line, and its days then take no count and no other request" {
  play(() => {
    Contest { coordinator, bo, cy, .. } = ten_days_entered()
    shown = race_and_lines(cy)
    bo.send(asking(7, 13))
    expect waiting_for(coordinator) == [latest_request(bo).value] and race_and_lines(cy) == shown

    approving = Server.excuses.approve(latest_request(bo))
    for walker in [cy, bo] {
      expect walker.send(approving) fails e and e.kind is :forbidden
    }

    coordinator.send(approving)
    expect coordinator.send(approving) fails e and e.code == "changed_elsewhere"
    expect refusal(coordinator, Server.excuses.approve(latest_request(bo)))
      == "That request is no longer waiting."
    expect refusal(bo, Server.excuses.withdraw(1, 0)) == "That request is no longer waiting."

    expect outcomes(bo) == [:approved] and waiting_for(coordinator).is_empty()
    expect lines_for(cy) == [("Kim", "bo", :excused(march_days(7, 13)))]
    expect refusal(bo, entering(each(7, 11))) == "That day is excused, so it takes no count."
    expect refusal(bo, asking(13, 14)) == "March 13 is already excused."
  })
}

test "nobody decides their own request" {
  play(() => {
    Contest { coordinator, owls, .. } = ten_days_entered()
    lee = invited("lee", :coordinator).0
    lee.send(Server.usuals.declare(1, 4_000))
    approve_usual(coordinator, lee)
    coordinator.send(moving(lee, none, owls))
    lee.send(asking(7, 13))
    seen = latest_request(lee)
    for deciding in [Server.excuses.approve(seen), Server.excuses.decline(seen, none)] {
      expect refusal(lee, deciding) == "Another coordinator has to decide your own request."
    }

    coordinator.send(Server.excuses.approve(seen))
  })
}

test "a decision is for the request that was seen, and a declined one leaves no trace" {
  play(() => {
    Contest { coordinator, bo, cy, .. } = ten_days_entered()
    (shown, bo_id) = (race_and_lines(cy), id_of(bo))
    bo.send(asking(7, 13))
    stale = latest_request(bo)
    bo.send(Server.excuses.withdraw(1, 0))
    bo.send(asking(7, 15))
    expect coordinator.send(Server.excuses.approve(stale)) fails e and e.code == "changed_elsewhere"
    expect race_and_lines(cy) == shown

    coordinator.send(Server.people.set_disabled(bo_id, true))
    expect waiting_for(coordinator).is_empty() and race_and_lines(cy) == shown
    coordinator.send(Server.people.set_disabled(bo_id, false))
    [waiting] = waiting_for(coordinator) else panic("one request is waiting")
    note: Note = "Only the days you were off, please"
    coordinator.send(Server.excuses.decline(Seen.of(waiting), note))

    bo_again = signed_in("bo")
    expect outcomes(bo_again) == [:withdrawn, :declined(note)] and race_and_lines(cy) == shown
    expect bo_again.send(entering(8)) == 3
  })
}

test "a request that's still waiting after the last day lapses, and its days can be filled in" {
  play(() => {
    Contest { coordinator, bo, cy, di, .. } = ten_days_entered()
    go_to_march(15)
    bo.send(asking(7, 13))
    seen = latest_request(bo)
    go_to_march(16)
    expect waiting_for(coordinator).is_empty()
    expect refusal(coordinator, Server.excuses.approve(seen)) == too_late
    expect refusal(coordinator, Server.excuses.decline(seen, none)) == too_late
    expect refusal(bo, Server.excuses.withdraw(1, 0)) == too_late
    expect refusal(di, asking(10, 11)) == too_late
    _ = bo.send(entering(8))
    expect scores(cy) == ["Owls 18.00", "Hares 16.50"] and lines_for(cy).is_empty()

    go_to_march(15)  // The clock is set back.
    expect refusal(coordinator, Server.excuses.approve(seen)) == "March 8 already has a count."
    expect outcomes(bo) == [:waiting] and lines_for(cy).is_empty()
  })
}

test "the walker ends an excuse early, and a coordinator cancels what's left" {
  play(() => {
    Contest { coordinator, bo, cy, .. } = ten_days_entered()
    excuse_for(coordinator, bo, 7, 13)
    stale = back_on(bo, 8)
    bo.send(back_on(bo, 10))
    expect refusal(bo, entering(9)) == "That day is excused, so it takes no count."
    expect bo.send(entering(10)) == 3

    expect refusal(cy, back_on(bo, 7)) == "Only the walker or a coordinator can end an excuse."
    expect coordinator.send(stale) fails e and e.code == "changed_elsewhere"
    for day in [6, 10] {
      expect refusal(bo, back_on(bo, day)) == "Choose one of the excused days."
    }

    coordinator.send(back_on(bo, 7))
    expect refusal(bo, back_on(bo, 7)) == "That request doesn't excuse any days."
    expect lines_for(cy) == [
      ("Kim", "bo", :excused(march_days(7, 13))),
      ("bo", "bo", :counted_again(march_days(10, 13))),
      ("Kim", "bo", :counted_again(march_days(7, 9))),
    ]

    bo.send(asking(7, 9))
    expect refusal(bo, back_on(bo, 7)) == "That request doesn't excuse any days."
  })
}

test "after the last day, nobody can end an excuse, and its days still take no count" {
  play(() => {
    Contest { coordinator, bo, .. } = ten_days_entered()
    go_to_march(15)
    excuse_for(coordinator, bo, 7, 13)
    go_to_march(16)
    for person in [bo, coordinator] { expect refusal(person, back_on(bo, 10)) == too_late }
    expect refusal(bo, entering(8)) == "That day is excused, so it takes no count."
    expect bo.send(entering(14)) == 3
  })
}

test "of two early endings at once, just one is saved, with its line" {
  play(() => {
    Contest { coordinator, bo, .. } = lined_up()
    go_to_march(11)
    excuse_for(coordinator, bo, 7, 13)
    racing = [(coordinator, back_on(bo, 9)), (bo, back_on(bo, 10))]
    saved =
      simulate(only: [], () => tasks.map_index(2, i => racing[i].0.send(racing[i].1) succeeds))
    first = if saved[0] { 9 } else { 10 }
    expect saved[0] != saved[1] and latest_request(bo).value.excused == march_days(7, first - 1)
    expect lines_for(bo)[1..].map(it => it.2) == [:counted_again(march_days(first, 13))]
  })
}

test "of an approval, a refusal and a withdrawal at once, just one is saved" {
  play(() => {
    Contest { coordinator, bo, cy, .. } = lined_up()
    go_to_march(11)
    bo.send(asking(7, 13))
    racing = [
      (coordinator, Server.excuses.approve(latest_request(bo)), Outcome.approved),
      (coordinator, Server.excuses.decline(latest_request(bo), none), Outcome.declined(none)),
      (bo, Server.excuses.withdraw(1, 0), Outcome.withdrawn),
    ]
    saved =
      simulate(only: [], () => tasks.map_index(3, i => racing[i].0.send(racing[i].1) succeeds))
    expect outcomes(bo) == [0, 1, 2].filter(i => saved[i]).map(i => racing[i].2)
    expect lines_for(cy).size == if saved[0] { 1 } else { 0 }
  })
}

test "of a count and a request for its day at once, just one is saved" {
  play(() => {
    bo = lined_up().bo
    go_to_march(11)
    saved = simulate(only: [], () => tasks.map_index(2, i => {
      if i == 0 { bo.send(asking(7, 13)) succeeds } else { bo.send(entering(8)) succeeds }
    }))

    expect saved[0] != saved[1]
  })
}
