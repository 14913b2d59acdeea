// The days of a walker's challenge, each with its count and its points.
import locale
import time { Date }
import widgets/dialog
import ../../share/excuse { Hold }
import ../../share/scoring { Steps }
import ../../src/diaries { Day, Diary }
import ./layout { Field }
import ./words

pub view Calendar(diary: Diary, may_enter: Bool) {
  var open_date: Date? = none
  live challenge = diary.season.challenge

  // A long challenge would be mostly empty squares, so only two weeks after this one are drawn,
  // unless a later day is waiting or excused.
  live horizon = diary.season.today.monday().plus_days(20) else @challenge.last_day
  live last_held = (diary.holds.waiting + diary.holds.excused).map(run => run.last).max()
  live last_shown = min(@challenge.last_day, max(@horizon, @last_held else @horizon))

  <div class="calendar">
    for weekday in 1..=7 {
      <span class="weekday" aria-hidden="true">{locale.weekday_name(weekday, short: true)}</span>
    }
    for date in @challenge.first_day.through(@last_shown) key date {
      <div style.grid-column="{date.weekday()}">
        begun = diary.days.first_where(it => it.date == date)
        // A day only has both if the server's clock was set back after its request had lapsed.
        if diary.holds.on(date) is some(hold) and begun?.steps is none {
          <HeldDay date={date} hold={hold} is_today={date == diary.season.today}/>
        } else if begun is some(day) {
          <DayButton
            day={day}
            is_today={date == diary.season.today}
            may_enter={may_enter}
            on.open={@open_date = date}
          />
        } else {
          <span class="day ahead"><small>{locale.date(date, :month_and_day)}</small></span>
        }
      </div>
    }
  </div>
  if diary.days.first_where(it => it.date == @open_date) is some(day) {
    <DayDialog key={day.date} diary={diary} day={day} on.close={@open_date = none}/>
  }
}

view HeldDay(date: Date, hold: Hold, is_today: Bool) {
  <span class="day held {hold.name}" title={hold.explanation} aria-current={if is_today { "date" }}>
    <small>{locale.date(date, :month_and_day)}</small>
    <strong>{hold.label}</strong>
  </span>
}

view DayButton(day: Day, is_today: Bool, may_enter: Bool, on.open) {
  live summary = if day.steps is some(steps) {
    "{words.steps(steps)}, {words.points(day.points)}"
  } else {
    "not entered"
  }

  <button
    class="plain day earned-{day.points}"
    class.missing={day.steps is none}
    aria-label="{words.day(day.date)}: {@summary}"
    aria-current={if is_today { "date" }}
    disabled={not may_enter}
    on.click={on.open()}
  >
    <small>{locale.date(day.date, :month_and_day)}</small>
    if day.steps is some(steps) {
      <strong>{steps.with_commas()}</strong>
      <span class="dots">"{"●".repeat(day.points)}{"○".repeat(3 - day.points)}"</span>
    } else if may_enter {
      <strong>"Add"</strong>
    }
  </button>
}

view DayDialog(diary: Diary, day: Day, on.close) {
  var typed: Steps? = day.steps
  live number = diary.season.number

  <dialog.Dialog aria-label="Enter a day" on.close={on.close()}>
    <form
      key={day.date}
      on.submit={
        _ = await Server.diaries.enter(@number, day.date, form)
        await on.close()
      }
    >
      <h2>{locale.date(day.date, :full)}</h2>
      <Field
        label="Total steps"
        name="steps"
        inputmode="numeric"
        value={edit @typed}
        autocomplete="off"
        required
        autofocus
      />
      <p class="muted" role="status">
        if @typed is some(steps) and diary.usual is some(approved) {
          "That earns {words.points(scoring.points_for(approved.steps, steps))}."
        } else {
          "Enter the whole day's steps."
        }
      </p>
      <footer>
        <button class="primary">"Save day"</button>
        <button type="button" on.click={on.close()}>"Cancel"</button>
        if day.steps is not none {
          <button
            type="button"
            class="ghost"
            on.click={
              await Server.diaries.clear(@number, day.date)
              await on.close()
            }
          >
            "Clear day"
          </button>
        }
      </footer>
    </form>
  </dialog.Dialog>
}
