import server/scenarios { TestClient }
import ../share/schedule { march }
import ./diaries
import ./main { play }
import ./scenes { Contest, asking, entering, go_to_march, lined_up, refusal, tenth_day }

with scenarios

const too_late = "The last day has ended, so excuses are fixed, and requests have lapsed."
const is_waiting = "That day takes no count while your request to be excused is waiting."

fn outcomes(walker: TestClient) -> List<Outcome> {
  (walker.send(Server.diaries.mine())?.requests else []).map(it => it.request.outcome)
}

test "a request has to be for blank days of the challenge, from someone on a team" {
  play(() => {
    Contest { bo, ed, .. } = tenth_day()
    expect refusal(bo, asking(6, 8)) == "March 6 already has a count."
    expect refusal(bo, asking(4, 8)) == "March 4 already has a count."
    expect refusal(bo, asking(14, 16)) == "That day isn't part of the challenge."
    expect refusal(bo, asking(1, 1)) == "That day isn't part of the challenge."
    expect refusal(bo, asking(9, 8)) == "The last day can't be before the first."
    expect refusal(ed, asking(7, 7)) == "You can ask once a coordinator has placed you on a team."
    expect outcomes(bo).is_empty() and outcomes(ed).is_empty()
  })
}

test "a reason has 1 to 200 characters, and isn't blank" {
  play(() => {
    bo = tenth_day().bo
    for (reason, status) in [
      ("", 400),
      ("  ", 400),
      ("é".repeat(201), 400),
      ("é".repeat(200), 200),
    ] {
      body =
        "\{\"number\":1,\"first\":\"2027-03-07\",\"last\":\"2027-03-13\",\"reason\":\"{reason}\"}"
      expect bo.post("/_calls/excuses/ask", body).status() == status
    }

    expect outcomes(bo) == [:waiting]
  })
}

test "a walker can ask from the start through the last day" {
  play(() => {
    bo = lined_up().bo
    expect refusal(bo, asking(7, 7)) == "The challenge hasn't started yet."
    go_to_march(2)
    bo.send(asking(15, 15))
    go_to_march(15)
    bo.send(asking(2, 2))
    go_to_march(16)
    expect refusal(bo, asking(7, 7)) == too_late
  })
}

test "a waiting day takes no count and no other request, until it's withdrawn" {
  play(() => {
    Contest { bo, di, .. } = tenth_day()
    bo.send(asking(7, 13))
    expect refusal(bo, entering(8)) == is_waiting
    expect refusal(bo, Server.diaries.enter_today(1, march(11), 6_000)) == is_waiting
    expect refusal(bo, asking(13, 14)) == "March 13 is already in a request that's waiting."
    expect refusal(bo, asking(6, 14)) == "March 6 already has a count."
    bo.send(asking(14, 15))
    expect di.send(entering(11)) == 3
    expect refusal(di, Server.excuses.withdraw(1, 0)) == "There's no such request."

    bo.send(Server.excuses.withdraw(1, 0))
    expect refusal(bo, Server.excuses.withdraw(1, 0)) == "That request is no longer waiting."
    expect bo.send(entering(8)) == 3
    bo.send(asking(9, 13))
    expect outcomes(bo) == [:withdrawn, :waiting, :waiting]
  })
}
