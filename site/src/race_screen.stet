// The team race, now or in an earlier challenge.
import browser
import icons { Icon }
import locale
import time { Date }
import widgets/menus
import widgets/tooltips
import ../../share/names { isolated }
import ../../share/ranking { Tally }
import ../../src/account
import ../../src/challenges { Season }
import ../../src/changes { ListedLine }
import ../../src/race { Race, Racer, Standing }
import ../../src/results
import ./change_list { ChangeList }
import ./layout { Shell }
import ./mascots { Emblem }
import ./no_challenge { NoChallenge }
import ./race_chart { RaceChart }
import ./track { Track }
import ./words

view RaceScreen(challenge: Int? = none) at "/race" in Shell {
  live shown = await Server.race.standings(challenge)
  live lines = await Server.changes.list(challenge)
  live seasons = await Server.challenges.all()
  live me = await Server.account.me()

  <title>"Team race"</title>
  if @shown is some(shown) {
    <header>
      <hgroup>
        <h1>"Team race"</h1>
        <p>"{isolated(shown.season.challenge.name)} · {words.progress(shown.season)}"</p>
      </hgroup>
      if @seasons.size > 1 { <ChallengeMenu seasons={@seasons}/> }
      if not shown.standings.is_empty() { <Download number={shown.season.number} me={@me}/> }
    </header>
    <Results key={shown.season.number} shown={shown} lines={@lines} me={@me}/>
  } else {
    <NoChallenge/>
  }
}

view Download(number: Int, me: account.Me) {
  <button
    on.click={
      sheet = await Server.results.sheet(number)
      Files.download(File([sheet.text], sheet.name, type: "text/csv;charset=utf-8"))
    }
  >
    <Icon name={icons.download}/>
    "Download results"
  </button>
  if me.is_coordinator {
    <p class="alert warning passing-on">
      "Your file has everyone's step counts. Delete its last two columns before you pass it on."
    </p>
  }
}

view ChallengeMenu(seasons: [Season]) {
  <menus.Menu>
    view label() { "All challenges" <Icon name={icons.chevron_down}/> }
    for season in seasons {
      <menus.MenuLink href="/race?challenge={season.number}">
        {isolated(season.challenge.name)}
      </menus.MenuLink>
    }
  </menus.Menu>
}

view Results(shown: Race, lines: [ListedLine], me: account.Me) {
  live days = shown.season.challenge.days_so_far(shown.season.today)

  if shown.standings.is_empty() {
    <p class="empty">"The teams will line up here once they have walkers."</p>
    <ChangeList lines={lines}/>
    return
  }
  <Winners shown={shown}/>
  <div class="card stack">
    <div class="row"><h2>"Standings"</h2><span class="muted end">"Points per member"</span></div>
    <Track standings={shown.standings}/>
  </div>
  if @days.size > 1 {
    <div class="card stack">
      <h2>"Day by day"</h2><RaceChart standings={shown.standings} days={@days}/>
    </div>
  }
  <ChangeList lines={lines}/>
  <hgroup class="walkers-heading">
    <h2>"Who's walking"</h2>
    <p>"{points_caption(@days)} Step counts stay private."</p>
    if shown.standings.any(it => it.tally.excused_days > 0) {
      <p>
        "E marks an excused day. Someone who is excused for half the days so far counts as half a member, but a team always counts as at least half its size."
      </p>
    }
  </hgroup>
  <div class="team-cards">
    for standing in shown.standings {
      <TeamCard number={shown.season.number} standing={standing} days={@days} me={me}/>
    }
  </div>
  <tooltips.Tooltips/>
}

fn points_caption(days: [Date]) -> Text {
  match days[max(0, days.size - 7)..] {
    [] => "Each walker's points will appear here."
    [only] => "Each walker's points on {words.day(only)}, and in all."
    [first, .., last] =>
      "Each walker's points from {words.day(first)} to {words.day(last)}, and in all."
  }
}

pub view Winners(shown: Race) {
  live winners = shown.standings.filter(it => it.rank == 1 and it.tally.points > 0)

  if shown.season.phase is :final and @winners.first() is some(first) {
    <div class="winners">
      <Icon name={icons.trophy} class="trophy"/>
      <div>
        <h2>"First place: {locale.list(@winners.map(it => isolated(it.team.name)))}"</h2>
        <p>"{first.tally.shown_score()} points per member. Thank you all for walking!"</p>
      </div>
    </div>
  }
}

view TeamCard(number: Int, standing: Standing, days: [Date], me: account.Me) {
  <div class="card stack">
    <div class="team-heading">
      <Emblem mascot={standing.team.mascot}/>
      <div>
        <h2>{isolated(standing.team.name)}</h2>
        <small>{sum_of(standing.tally)}</small>
      </div>
    </div>
    <ul class="racers">
      for racer in standing.racers {
        <li>
          if racer.id == me.id or me.is_coordinator {
            <a class="name" href="/walkers/{number}/{racer.id}">{isolated(racer.name)}</a>
          } else {
            <span class="name">{isolated(racer.name)}</span>
          }
          <LatestDays racer={racer} days={days}/>
          <strong>"{racer.points}"</strong>
        </li>
      }
    </ul>
  </div>
}

fn sum_of(tally: Tally) -> Text {
  members = locale.number(tally.counted_members(), max_decimals: 2)
  sum = "{words.points(tally.points)} ÷ {members} {if tally.counted_members() == 1.0 { "member" } else { "members" }}"
  if tally.excused_days == 0 { return sum }
  "{sum} ({tally.excused_days.with_noun("day", "days")} excused)"
}

view LatestDays(racer: Racer, days: [Date]) {
  <span class="latest">
    for i, earned in racer.latest key i {
      date = days[days.size - racer.latest.size + i]
      if earned is some(points) {
        <span class="earned-{points}" data-tip="{words.day(date)}: {words.points(points)}">
          "{points}"
        </span>
      } else {
        <span class="excused" role="img" aria-label="Excused" data-tip="{words.day(date)}: excused">
          "E"
        </span>
      }
    }
  </span>
}
