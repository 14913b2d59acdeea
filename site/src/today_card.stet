// Today's count, how far it is to the next point, and the form that enters it.
import time { Date }
import widgets/toasts
import ../../share/excuse { Hold }
import ../../share/scoring { Point, Steps, UsualSteps }
import ../../src/diaries { Day }
import ./layout { Field }
import ./words

pub view TodayCard(number: Int, day: Day, usual_steps: UsualSteps) {
  live steps: Steps = day.steps else 0

  <div class="today">
    <div class="message" role="status">
      <p class="so-far">
        if day.steps is none {
          "{words.day(day.date)} · Nothing entered yet"
        } else {
          "{words.day(day.date)} · {words.steps(@steps)} · {words.points(day.points)}"
        }
      </p>
      if scoring.next_point(usual_steps, @steps) is some(next) {
        <h2>"{words.steps(next.steps_to_go)} to go"</h2>
        <p>"for your {next.point.name} point today"</p>
      } else {
        <h2>"All three points!"</h2>
        <p>"That's as much as anyone can earn today."</p>
      }
    </div>
    <TodayForm key={day.date} number={number} day={day}/>
    <Trail usual_steps={usual_steps} steps={@steps}/>
  </div>
}

// This takes the card's place on a day that's waiting or excused.
pub view HeldCard(date: Date, hold: Hold) {
  <div class="today">
    <div class="message" role="status">
      <p class="so-far">{words.day(date)}</p>
      match hold {
        :waiting => {
          <h2>"Waiting to be excused"</h2>
          <p>
            "Today takes no count while a coordinator decides. To enter one, withdraw your request below."
          </p>
        }
        :excused => {
          <h2>"You're excused today"</h2>
          <p>"There's nothing to enter. If you're back, end your excuse early below."</p>
        }
      }
    </div>
  </div>
}

view TodayForm(number: Int, day: Day) {
  <form
    class="card"
    on.submit={
      earned = await Server.diaries.enter_today(number, day.date, form)
      form.reset()
      toasts.show("Saved. That's {words.points(earned)} today.", kind: :success)
    }
  >
    <div class="inline-form">
      <Field
        label="Today's total steps"
        name="steps"
        inputmode="numeric"
        autocomplete="off"
        required
      />
      <button class="primary">"Save"</button>
    </div>
    <small class="muted">"Enter it as often as you like. The latest total counts."</small>
  </form>
}

// One leg of the day's walk, which begins where the one before it ends.
data Leg { key label: Text, from: Steps, to: Steps }

fn legs(usual_steps: UsualSteps) -> List<Leg> {
  var all: List<Leg> = [Leg { label: "Your usual", from: 0, to: usual_steps }]
  for i, point in Point.all {
    all.push(Leg {
      label: words.points(i + 1),
      from: all[i].to,
      to: scoring.target(usual_steps, point),
    })
  }

  all
}

view Trail(usual_steps: UsualSteps, steps: Steps) {
  <ol class="trail">
    for leg in legs(usual_steps) {
      percent = ((steps - leg.from) * 100 / (leg.to - leg.from)).clamp(0, 100)
      <li class.reached={steps >= leg.to}>
        <div role="progressbar" aria-label={leg.label} aria-valuenow={percent}>
          <div style.width="{percent}%"></div>
        </div>
        <strong>{leg.to.with_commas()}</strong>
        <span>{leg.label}</span>
      </li>
    }
  </ol>
}
