// What a screen shows until the first challenge has been planned.
import icons { Icon }
import ../../src/account

pub view NoChallenge() {
  live me = Server.account.me()

  <div class="empty">
    <Icon name={icons.footprints}/>
    <h1>"No challenge is planned yet"</h1>
    if @me?.is_coordinator == true {
      <a class="button primary" href="/challenge">"Plan a challenge"</a>
    } else {
      <p>"It will appear here as soon as your coordinator sets the dates."</p>
    }
  </div>
}
