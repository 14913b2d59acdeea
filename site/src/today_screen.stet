// The first screen, which shows a walker whatever they need to do next.
import ../../src/challenges
import ./layout { Layout }

view TodayScreen() at "/" in Layout {
  live season = await Server.challenges.current()

  <h1>{@season?.challenge.name else "No challenge is planned yet"}</h1>
  <button on.click={Server.sign_out("/")}>"Sign out"</button>
}
