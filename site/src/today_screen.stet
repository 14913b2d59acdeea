// The first screen, which shows a walker whatever they need to do next.
import ../../src/challenges
import ./layout { Shell }

view TodayScreen() at "/" in Shell {
  live season = await Server.challenges.current()

  <h1>{@season?.challenge.name else "No challenge is planned yet"}</h1>
}
