// Plays generated challenges against the real server, and compares it with plain_model.tests.
import calls { Edit, Seen }
import time { Date }
import server/scenarios { TestClient, kill, move_clock, start, wait }
import ../share/change { Change }
import ../share/excuse { Outcome, Request, Run }
import ../share/ranking { Tally }
import ../share/samples { march }
import ../share/schedule { Challenge }
import ../share/team { Team, TeamName }
import ../share/usual { Review, Usual }
import ./challenges
import ./changes
import ./diaries
import ./excuses { ListedRequest }
import ./main { play }
import ./people
import ./plain_model { Dates, Entrant, Event, Model, Notice, Nth, Plea, Round, Who, Zone, figures }
import ./race { Standing }
import ./roster { Declaration }
import ./scenes { rows_for }
import ./teams
import ./users { id_of, joined, signed_in }
import ./usuals

with scenarios

// Generated events seldom get far by themselves, so each run is first taken to one of these stages.
type Stage =
  | eve
  | back_to_the_eve
  | fifth_day
  | two_have_left
  | some_are_off
  | catching_up
  | second_challenge

test "the server allows and scores just what the model does" (zone: Zone, events: [Event; 37]) {
  set_time_limit(10m)
  stage = each(
    Stage.eve, :back_to_the_eve, :fifth_day, :two_have_left, :some_are_off, :catching_up,
    :second_challenge,
  )
  play(() => {
    var office = Office()
    for event in events_up_to(stage, zone) { expect office.step(event) }
    for event in events {
      _ = office.step(event)
      office.compare()
    }
  })
}

// The first challenge runs from March 9 to March 15, across New York's change of the clocks.
fn events_up_to(stage: Stage, zone: Zone) -> List<Event> {
  var events: List<Event> = [:late_on(3), :late_on(3), :early_on(1), :plan(1, 7, zone)]
  for who in 0..4 {
    events.extend([:declare(who, who), :approve(who), :move(who, who / 3)])
  }

  if stage is :eve { return events }
  if stage is :back_to_the_eve { return events + [:early_on(1), :late_on(-1)] }

  events.extend([
    :early_on(3), :late_on(2), :enter(0, 0, 150), :enter(1, 1, 125), :enter(3, 0, 110),
  ])
  if stage is :fifth_day { return events }
  if stage is :two_have_left {
    return events + [:set_disabled(3, true), :set_disabled(1, true), :move(1, none), :move(2, none)]
  }

  events.extend([
    :ask(0, 3, 1), :decide(0, 0, true), :ask(3, 3, 2), :decide(3, 0, true), :ask(3, -1, 1),
    :ask(1, 0, 2),
  ])
  if stage is :some_are_off { return events + [:ask(2, 2, 4), :decide(2, 0, true)] }

  events.extend([:early_on(2), :enter(2, 0, 150), :late_on(2)])
  if stage is :catching_up { return events }

  events.extend([:early_on(3), :plan(1, 3, :new_york)])
  for who in 0..3 {
    events.extend([:declare(who, 3 - who), :approve(who), :move(who, who % 2)])
  }

  events.extend([:late_on(2), :enter(0, 0, 125)])
  events
}

// The server's users, and the model of what they've done.
type Office {
  model: Model = Model {},
  coordinator: TestClient,
  onlooker: TestClient,
  walkers: List<TestClient>,
  walker_ids: List<Text>,
  team_ids: List<Text> = [],  // in the latest challenge
}

fn Office.new() -> Office {
  walkers = [0, 1, 2, 3].map(who => joined("walker{who}"))
  Office {
    coordinator: signed_in("admin"),
    onlooker: joined("onlooker"),
    walker_ids: walkers.map(id_of),
    walkers,
  }
}

fn Office.latest(self) -> Round {
  @model.rounds.last() else panic("a challenge is planned first")
}

// Plays the event on both, and returns whether they allowed it.
fn Office.step(edit self, event: Event) -> Bool {
  is_signed_out = @model.is_from_leaver(event)
  is_refused = @send(event) fails e
    and if is_signed_out {
      e.kind is :signed_out
    } else {
      e.kind is :invalid | :forbidden | :not_found
    }

  expect (event, @model.apply(event)) == (event, not is_refused)
  if event is :early_on(_) | :late_on(_) {
    wait(5s)  // so that the server has been running at each time that its clock is set to
    move_clock(date_of(0).start_of_day() + 1h * @model.hour + 30m - Clock.now())
  }

  not is_refused
}

fn Office.send(edit self, event: Event) {
  (number, today) = (@model.rounds.size, @model.today())
  match event {
    :enter(who, ago, percent) => {
      steps = @latest().entrants[who].usual * percent / 100
      _ = @walkers[who].send(Server.diaries.enter(number, date_of(today - ago), steps))
    }
    :enter_in_the_one_before(who) =>
      _ = @walkers[who].send(Server.diaries.enter(number - 1, march(9), 200_000))
    :clear(who, ago) => @walkers[who].send(Server.diaries.clear(number, date_of(today - ago)))
    :move(who, side) => {
      from = @latest().entrants[who].side.map(it => @team_ids[it])
      to = side.map(it => @team_ids[it])
      @coordinator.send(Server.teams.place(number, @walker_ids[who], from, to))
    }
    :place_evenly => @coordinator.send(Server.teams.place_the_rest(number, @walker_ids))
    :set_disabled(who, is_disabled) => {
      @coordinator.send(Server.people.set_disabled(@walker_ids[who], is_disabled))
      if @model.disabled[who] and not is_disabled { @walkers[who] = signed_in("walker{who}") }
    }
    :declare(who, figure) => @walkers[who].send(Server.usuals.declare(number, figures[figure]))
    :withdraw(who) => @walkers[who].send(Server.usuals.withdraw(number))
    :approve(who) => @coordinator.send(Server.roster.approve(@seen(who, @latest().entrants[who])))
    :approve_as_seen(who, figure) => {
      shown = Entrant { status: :waiting, usual: figures[figure] }
      @coordinator.send(Server.roster.approve(@seen(who, shown)))
    }
    :send_back(who) =>
      @coordinator.send(Server.roster.send_back(@seen(who, @latest().entrants[who]), "Sure?"))
    :ask(who, ago, more) => {
      (first, last) = (date_of(today - ago), date_of(today - ago + more))
      @walkers[who].send(Server.excuses.ask(number, first, last, "Flu"))
    }
    :withdraw_request(who, nth) =>
      @walkers[who].send(Server.excuses.withdraw(number, @latest().entrants[who].position(nth)))
    :decide(who, nth, true) => @coordinator.send(Server.excuses.approve(@seen_request(who, nth)))
    :decide(who, nth, false) =>
      @coordinator.send(Server.excuses.decline(@seen_request(who, nth), none))
    :end_early(who, nth, ahead, is_own) => {
      ending = Server.excuses.end_early(@seen_request(who, nth), date_of(today + ahead))
      if is_own { @walkers[who].send(ending) } else { @coordinator.send(ending) }
    }
    :plan(_, _, _) => {
      (challenge, is_confirmed) =
        (challenge_on(@model.dates_in(event)), @model.needs_confirming(event))
      if is_confirmed {
        expect @coordinator.send(Server.challenges.plan(challenge)) fails
      }

      @coordinator.send(Server.challenges.plan(challenge, is_confirmed: is_confirmed))
      @team_ids = [0, 1, 2].map(side => {
        @coordinator.send(Server.teams.add(number + 1, Team { name: "team{side}", mascot: :cat }))
      })
    }
    :move_start(_, _) | :move_end(_) => {
      edited = Edit.of(challenge_on(@latest().dates), challenge_on(@model.dates_in(event)))
      is_confirmed = @model.needs_confirming(event)
      if is_confirmed {
        expect @coordinator.send(Server.challenges.change(number, edited)) fails
      }

      _ = @coordinator.send(Server.challenges.change(number, edited, is_confirmed: is_confirmed))
    }
    :restart => {
      kill()
      start([])
    }
    :early_on(_) | :late_on(_) => {}
  }
}

fn Office.seen(self, who: Int, entrant: Entrant) -> Seen<Declaration> {
  shown = usual_of(entrant) else Usual { steps: 100, review: :waiting }
  Seen.of(Declaration { number: @model.rounds.size, walker_id: @walker_ids[who], usual: shown })
}

// If they have no such request, this makes one up.
fn Office.seen_request(self, who: Who, nth: Nth) -> Seen<ListedRequest> {
  entrant = @latest().entrants[who]
  position = entrant.position(nth)
  plea = entrant.pleas.get(position) else Plea { first: 9, last: 9, answer: :pending }
  Seen.of(@listed(who, position, plea))
}

fn Office.listed(self, who: Int, position: Int, plea: Plea) -> ListedRequest {
  outcome: Outcome = match plea.answer {
    :pending => :waiting
    :taken_back => :withdrawn
    :refused => :declined(none)
    :granted => :approved
  }

  left = @latest().entrants[who].excused.count((_, by) => by == position)
  ListedRequest {
    number: @model.rounds.size,
    walker_id: @walker_ids[who],
    position,
    request: Request { days: run_of(plea.first, plea.last), reason: "Flu", outcome },
    excused: if left > 0 { run_of(plea.first, plea.first + left - 1) } else { none },
  }
}

// Reads back every challenge's race and results file, and each walker's diary.
fn Office.compare(self) {
  for i, round in @model.rounds {
    today = round.dates.zone.day_at(@model.hour)
    shown = @onlooker.send(Server.race.standings(i + 1)) else panic("it has been planned")
    expect shown.season.challenge == challenge_on(round.dates)
    expect (shown.season.today, shown.season.phase.name)
      == (date_of(today), round.dates.phase(today))
    expect shown.standings.map(row_of) == round.table(today)
    for it in shown.standings {
      side = [0, 1, 2].first_where(n => name_of(n) == it.team.name) else panic("it's a side")
      totals =
        List.filled_by(it.totals.size, day => (Int(it.totals[day]), Int(it.excused_totals[day])))
      expect totals == round.history(side, today)
    }

    lines = @onlooker.send(Server.changes.list(i + 1))
    expect lines.map(it => (it.date, it.author, it.walker, it.change))
      == round.notices.reversed().map(line_of)

    expect rows_for(@coordinator, i + 1) == round.results(today, [0, 1, 2, 3])
    if not @model.disabled[0] {
      expect rows_for(@walkers[0], i + 1) == round.results(today, [0])
    }
  }

  for who, entrant in @latest().entrants {
    diary = if @model.disabled[who] {
      @coordinator.send(Server.diaries.of_walker(@model.rounds.size, @walker_ids[who]))
    } else {
      @walkers[who].send(Server.diaries.mine()) else panic("a challenge is planned")
    }

    expect diary.usual == usual_of(entrant)
    expect diary.team?.id == entrant.side.map(it => @team_ids[it])
    expect diary.days.sum(day => day.points) == entrant.points_through(@model.today())
    expect diary.requests
      == List.filled_by(entrant.pleas.size, i => @listed(who, i, entrant.pleas[i]))
    for day in 1..=40 {
      expect diary.holds.on(date_of(day))?.name == @latest().mark(who, day, @model.today())
    }

    for day in diary.days {
      expect day.steps == entrant.percents.get(day.date.day).map(it => entrant.usual * it / 100)
    }
  }
}

// ## The model's values, in the server's types

fn date_of(day: Int) -> Date { march(1).plus_days(day - 1) else panic("it's in 2027") }

fn challenge_on(asked: Dates?) -> Challenge {
  Dates { first, last, zone } = asked else panic("this event is about dates")
  Challenge { name: "Stride", first_day: date_of(first), last_day: date_of(last), zone: zone.id }
}

fn run_of(first: Int, last: Int) -> Run { Run { first: date_of(first), last: date_of(last) } }

fn row_of(it: Standing) -> Text {
  Tally { points, members, excused_days, .. } = it.tally
  score = (it.tally.per_member() * 1e6).round()
  "{it.rank} {it.team.name} {points}/{members} less {excused_days}: {score}"
}

fn line_of(notice: Notice) -> (Date, Text, Text?, Change) {
  match notice {
    :moved(day, who, from, to) =>
      (date_of(day), "Coordinator", "walker{who}", :team(name_of(from), name_of(to)))
    :new_end(day, from, to) =>
      (date_of(day), "Coordinator", none, :last_day(date_of(from), date_of(to)))
    :off(day, who, first, last) =>
      (date_of(day), "Coordinator", "walker{who}", :excused(run_of(first, last)))
    :back(day, who, first, last, is_own) => {
      author: Text = if is_own { "walker{who}" } else { "Coordinator" }
      (date_of(day), author, "walker{who}", :counted_again(run_of(first, last)))
    }
  }
}

fn name_of(side: Int?) -> TeamName? { TeamName.of("team{try side}") }

fn usual_of(entrant: Entrant) -> Usual? {
  review: Review = match entrant.status {
    :absent => return none
    :waiting => :waiting
    :sent_back => :sent_back("Sure?")
    :approved => :approved
  }

  Usual { steps: entrant.usual, review }
}
