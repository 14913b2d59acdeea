// The first screen, which shows a walker whatever they need to do next.
import icons { Icon }
import ../../src/account
import ../../src/diaries { Diary }
import ../../src/race { Race }
import ./calendar { Calendar }
import ./diary_screen { DiaryStats }
import ./enrollment { Enrollment }
import ./layout { Shell }
import ./race_screen { Winners }
import ./today_card { TodayCard }
import ./track { Track }
import ./words

view TodayScreen() at "/" in Shell {
  live diary = await Server.diaries.mine()
  live current_race = await Server.race.standings(none)

  if @diary is some(diary) {
    <hgroup>
      <h1>{diary.season.challenge.name}</h1>
      <p>{words.progress(diary.season)}</p>
    </hgroup>
    if diary.season.phase is :final
        or (diary.team is not none and diary.season.phase is not :upcoming) {
      if @current_race is some(shown) { <Walking diary={diary} shown={shown}/> }
    } else {
      <Enrollment key={diary.season.number} diary={diary}/>
    }
  } else {
    <NoChallenge/>
  }
}

view Walking(diary: Diary, shown: Race) {
  <Winners shown={shown}/>
  if diary.season.phase is :running
      and diary.usual is some(approved)
      and diary.days.last() is some(today) {
    <TodayCard number={diary.season.number} day={today} usual_steps={approved.steps}/>
  }
  if diary.team is not none { <DiaryStats diary={diary}/> }
  <div class="columns">
    if diary.team is not none { <YourDays diary={diary}/> }
    <section class="race">
      <div class="row">
        <h2><a href="/race">"Team race"</a></h2><span class="muted end">"Points per member"</span>
      </div>
      <Track standings={shown.standings} is_compact={true}/>
    </section>
  </div>
}

view YourDays(diary: Diary) {
  live is_open = diary.season.phase is not :final
  live missed = diary.days.count(day => day.steps is none and day.date < diary.season.today)

  <section class="days">
    <h2>"Your days"</h2>
    if @is_open and @missed > 0 {
      <p class="alert warning">
        "You have {@missed.with_noun("day", "days")} to fill in. A blank day earns your team nothing."
      </p>
    }
    <Calendar diary={diary} may_enter={@is_open}/>
    <p class="muted">
      <small>
        "Only you and the coordinators see your steps. Colleagues see just your points."
      </small>
    </p>
  </section>
}

pub view NoChallenge() {
  live me = Server.account.me()

  <div class="empty">
    <Icon name={icons.footprints}/>
    <h1>"No challenge is planned yet"</h1>
    if @me?.is_coordinator == true {
      <a class="button primary" href="/challenge">"Plan a challenge"</a>
    } else {
      <p>"It will appear here as soon as your coordinator sets the dates."</p>
    }
  </div>
}
