// Getting into a challenge: declaring a usual day, and waiting for an approval and a team.
import icons { Icon }
import widgets/dialog
import ../../share/names { isolated }
import ../../share/scoring { Point, UsualSteps }
import ../../share/team { Team }
import ../../share/usual { Usual }
import ../../src/diaries { Diary }
import ../../src/usuals
import ./layout { Field }
import ./mascots { Emblem }
import ./words

pub view Enrollment(diary: Diary) {
  var is_changing = false
  live is_approved = diary.usual?.review == :approved
  live is_locked = diary.usual?.is_locked(diary.season.has_started) == true

  <ol class="stages">
    <Stage
      is_done={@is_approved or diary.usual?.review == :waiting}
      label="Declare your usual day"
    />
    <Stage is_done={@is_approved} label="Get it approved"/>
    <Stage is_done={diary.team is not none} label="Get a team"/>
  </ol>
  if diary.usual is some(declared)
      and declared.review is not :sent_back(_)
      and (@is_locked or not @is_changing) {
    <div class="columns">
      <div class="card stack">
        <Declared declared={declared} team={diary.team?.team}/>
        if @is_locked {
          <p class="muted">"It's locked, since the challenge has started."</p>
        } else {
          <div class="row">
            <button on.click={@is_changing = true}>"Change it"</button>
            <LeaveButton number={diary.season.number}/>
          </div>
        }
      </div>
      <Targets usual_steps={declared.steps} title="Your daily targets"/>
    </div>
  } else {
    <UsualForm diary={diary} can_cancel={@is_changing} on.close={@is_changing = false}/>
  }
}

view Stage(is_done: Bool, label: Str) {
  <li class.done={is_done}>
    <Icon name={if is_done { icons.circle_check } else { icons.circle_dashed }}/>
    {label}
    if is_done { <span class="sr-only">" (done)"</span> }
  </li>
}

view Declared(declared: Usual, team: Team?) {
  <h2>"Your usual day"</h2>
  <p class="figure">{words.steps(declared.steps)}</p>
  if team is some(own) {
    <p class="row">
      <Emblem mascot={own.mascot}/>"Approved. You're walking with {isolated(own.name)}."
    </p>
  } else if declared.review is :approved {
    <p class="status success">"Approved. A coordinator will place you on a team."</p>
  } else {
    <p class="status warning">"Waiting for a coordinator to approve it"</p>
  }
}

view LeaveButton(number: Int) {
  <button
    type="button"
    class="ghost"
    on.click={
      detail = "Your usual day will be deleted. To come back, you'll need a new approval."
      if await dialog.confirm(
        "Leave the challenge?",
        detail: detail,
        accept: "Leave",
        is_destructive: true,
      ) {
        await Server.usuals.withdraw(number)
      }
    }
  >
    "Leave the challenge"
  </button>
}

view UsualForm(diary: Diary, can_cancel: Bool, on.close) {
  var typed: UsualSteps? = diary.usual?.steps

  <div class="columns">
    <form
      class="card"
      on.submit={
        await Server.usuals.declare(diary.season.number, form)
        await on.close()
      }
    >
      <h2>"How far do you walk on a usual day?"</h2>
      if diary.usual?.review is some(:sent_back(note)) {
        <p class="alert warning">"A coordinator asks you to look again: “{note}”"</p>
      }
      <p class="muted">
        "Use your phone's or watch's daily average for the last month. You only compete with this figure, and only you and the coordinators see it."
      </p>
      <Field
        label="Usual daily steps"
        name="steps"
        inputmode="numeric"
        value={edit @typed}
        required
      />
      if diary.usual?.review == :approved {
        <p class="alert warning">
          "A new figure needs a new approval, and takes you off your team."
        </p>
      }
      <footer>
        <button class="primary">"Send for approval"</button>
        if can_cancel {
          <button type="button" on.click={on.close()}>"Cancel"</button>
        } else if diary.usual is not none {
          <LeaveButton number={diary.season.number}/>
        }
      </footer>
    </form>
    if @typed is some(typed) {
      <Targets usual_steps={typed} title="Your daily targets would be"/>
    } else {
      <Targets usual_steps={5_000} title="If your usual day were 5,000 steps"/>
    }
  </div>
}

view Targets(usual_steps: UsualSteps, title: Str) {
  <div class="card stack">
    <h2>{title}</h2>
    <ul class="targets">
      for i, point in Point.all key point {
        <li>
          <span class="points earned-{i + 1}">{words.points(i + 1)}</span>
          <strong>{words.steps(scoring.target(usual_steps, point))}</strong>
          <span class="muted">"+{point.margin}%"</span>
        </li>
      }
    </ul>
    <p class="muted">"Three points is the most that anyone earns in a day."</p>
  </div>
}
