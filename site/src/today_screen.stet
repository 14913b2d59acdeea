// The first screen, which shows a walker whatever they need to do next.
import icons { Icon }
import ../../src/account
import ../../src/diaries { Diary }
import ./enrollment { Enrollment }
import ./layout { Shell }
import ./today_card { TodayCard }
import ./words

view TodayScreen() at "/" in Shell {
  live diary = await Server.diaries.mine()

  if @diary is some(diary) {
    <hgroup>
      <h1>{diary.season.challenge.name}</h1>
      <p>{words.progress(diary.season)}</p>
    </hgroup>
    if diary.season.phase is :final
        or (diary.team is not none and diary.season.phase is not :upcoming) {
      <Walking diary={diary}/>
    } else {
      <Enrollment key={diary.season.number} diary={diary}/>
    }
  } else {
    <NoChallenge/>
  }
}

view Walking(diary: Diary) {
  if diary.season.phase is :running
      and diary.usual is some(approved)
      and diary.days.last() is some(today) {
    <TodayCard number={diary.season.number} day={today} usual_steps={approved.steps}/>
  }
}

pub view NoChallenge() {
  live me = Server.account.me()

  <div class="empty">
    <Icon name={icons.footprints}/>
    <h1>"No challenge is planned yet"</h1>
    if @me?.is_coordinator == true {
      <a class="button primary" href="/challenge">"Plan a challenge"</a>
    } else {
      <p>"It will appear here as soon as your coordinator sets the dates."</p>
    }
  </div>
}
