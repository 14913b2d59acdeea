// The first screen, which shows a walker whatever they need to do next.
import icons { Icon }
import ../../src/account
import ../../src/diaries
import ./enrollment { Enrollment }
import ./layout { Shell }
import ./words

view TodayScreen() at "/" in Shell {
  live diary = await Server.diaries.mine()

  if @diary is some(diary) {
    <hgroup>
      <h1>{diary.season.challenge.name}</h1>
      <p>{words.progress(diary.season)}</p>
    </hgroup>
    <Enrollment key={diary.season.number} diary={diary}/>
  } else {
    <NoChallenge/>
  }
}

pub view NoChallenge() {
  live me = Server.account.me()

  <div class="empty">
    <Icon name={icons.footprints}/>
    <h1>"No challenge is planned yet"</h1>
    if @me?.is_coordinator == true {
      <a class="button primary" href="/challenge">"Plan a challenge"</a>
    } else {
      <p>"It will appear here as soon as your coordinator sets the dates."</p>
    }
  </div>
}
