// What a visitor sees: the idea of the challenge, and a way in.
import icons { Icon }
import ../../share/scoring { Point, UsualSteps }
import ./sign_in { SignInForm }
import ./words

pub view Welcome() {
  <main class="welcome">
    <div class="pitch">
      <Icon name={icons.footprints} class="logo"/>
      <h1>"Beat Your Usual Steps"</h1>
      <p>
        "A team walking challenge that's scored against your own usual day, so a beginner can contribute as much as a marathoner."
      </p>
      <ol class="stairs">
        for i, point in Point.all key point {
          <li>
            <strong>{words.points(i + 1)}</strong> <span>"{point.margin}% over your usual"</span>
          </li>
        }
      </ol>
    </div>
    <div class="way-in"><SignInForm/></div>
  </main>
}
