// The first screen, which shows a walker whatever they need to do next.
import ../../share/names { isolated }
import ../../src/account
import ../../src/diaries { Diary }
import ../../src/race { Race }
import ./calendar { Calendar }
import ./coordinator_tasks { CoordinatorTasks }
import ./diary_screen { DiaryStats }
import ./enrollment { Enrollment }
import ./layout { Shell }
import ./no_challenge { NoChallenge }
import ./race_screen { Winners }
import ./requests { Requests }
import ./today_card { HeldCard, TodayCard }
import ./track { Track }
import ./words

view TodayScreen() at "/" in Shell {
  live me = await Server.account.me()
  live diary = await Server.diaries.mine()
  live current_race = await Server.race.standings(none)

  if @diary is some(diary) and @current_race is some(shown) {
    <hgroup>
      <h1>{isolated(diary.season.challenge.name)}</h1>
      <p>{words.progress(diary.season)}</p>
    </hgroup>
    <Winners shown={shown}/>
    if @me.is_coordinator { <CoordinatorTasks/> }
    <NextStep key={diary.season.number} diary={diary} is_coordinator={@me.is_coordinator}/>
    <Progress diary={diary} shown={shown}/>
    <Requests key={diary.season.number} diary={diary} is_own={true}/>
  } else {
    <NoChallenge/>
  }
}

view NextStep(diary: Diary, is_coordinator: Bool) {
  var wants_to_walk = not is_coordinator
  live phase = diary.season.phase

  if @phase.has_ended() {
    if diary.team is none {
      <p class="alert">"It's too late to join a team. {words.fixed}"</p>
    }
  } else if diary.usual is none and not @wants_to_walk {
    <p><button on.click={@wants_to_walk = true}>"Walk in this challenge yourself"</button></p>
  } else if diary.team is none or @phase is :upcoming {
    <Enrollment diary={diary}/>
  } else if @phase is :running
      and diary.usual is some(approved)
      and diary.days.last() is some(today) {
    if diary.holds.on(today.date) is some(hold) {
      <HeldCard date={today.date} hold={hold}/>
    } else {
      <TodayCard number={diary.season.number} day={today} usual_steps={approved.steps}/>
    }
  }
}

view Progress(diary: Diary, shown: Race) {
  // Someone who has been taken off their team can still see what they entered.
  live has_days = diary.days.any(day => {
    diary.team is not none or day.steps is not none or diary.holds.on(day.date) is not none
  })

  if @has_days { <DiaryStats diary={diary}/> }
  <div class="columns">
    if @has_days { <YourDays diary={diary}/> }
    if not shown.standings.is_empty() {
      <section class="race">
        <div class="row">
          <h2><a href="/race">"Team race"</a></h2><span class="muted end">"Points per member"</span>
        </div>
        <Track standings={shown.standings} is_compact={@has_days}/>
      </section>
    }
  </div>
}

view YourDays(diary: Diary) {
  live may_enter = diary.team is not none and diary.season.phase is not :final
  live missed = diary.days.count(day => {
    day.steps is none and day.date < diary.season.today and diary.holds.on(day.date) is none
  })

  <section class="days">
    <h2>"Your days"</h2>
    if @may_enter and @missed > 0 {
      <p class="alert warning">
        "You have {@missed.with_noun("day", "days")} to fill in. A blank day earns your team nothing."
      </p>
    }
    <Calendar diary={diary} may_enter={@may_enter}/>
    <p class="muted">
      <small>
        "Only you and the coordinators see your steps. Colleagues see just your points, and which days are excused."
      </small>
    </p>
  </section>
}
