// A walker's requests to be excused: asking, what became of each, and ending an excuse early.
import calls
import time { Date }
import widgets/dialog
import ../../share/excuse { Run }
import ../../src/challenges { Season }
import ../../src/diaries { Diary }
import ../../src/excuses { ListedRequest }
import ./layout { Field }
import ./words

pub view Requests(diary: Diary, is_own: Bool) {
  live may_ask = is_own and diary.team is not none and is_under_way(diary.season)

  if diary.requests.is_empty() and not @may_ask { return }
  <div class="card stack requests">
    <div class="row">
      <h2>"Illness, injury or leave"</h2>
      if @may_ask { <AskButton season={diary.season}/> }
    </div>
    if is_under_way(diary.season) {
      <p class="muted deadline">{words.lapsing(diary.season.challenge)}</p>
    }
    if not diary.requests.is_empty() {
      <ul class="list">
        for listed in reverse diary.requests {
          <RequestRow season={diary.season} listed={listed} is_own={is_own}/>
        }
      </ul>
    }
  </div>
}

fn is_under_way(season: Season) -> Bool { season.has_started and not season.phase.has_ended() }

view RequestRow(season: Season, listed: ListedRequest, is_own: Bool) {
  live request = listed.request

  <li>
    <div>
      <RequestDetails season={season} listed={listed}/>
      if @request.outcome is :declined(some(note)) { <p>"A coordinator's note: “{note}”"</p> }
      if listed.excused is some(left) and left != @request.days {
        <p>"Still excused: {words.days(left)}"</p>
      }
    </div>
    <span class="row">
      <span
        class="badge"
        class.success={listed.excused is not none}
        class.warning={@request.outcome is :waiting and is_under_way(season)}
      >
        {status(season, listed)}
      </span>
      if is_under_way(season) {
        if @request.outcome is :waiting and is_own {
          <button
            class="small"
            aria-label="Withdraw {words.days(@request.days)}"
            on.click={await Server.excuses.withdraw(listed.number, listed.position)}
          >
            "Withdraw"
          </button>
        } else if listed.excused is some(days) {
          <EndEarlyButton listed={listed} days={days} today={season.today}/>
        }
      }
    </span>
  </li>
}

pub view RequestDetails(season: Season, listed: ListedRequest) {
  <strong>{words.days(listed.request.days)}</strong>
  <p>"“{listed.request.reason}”"</p>
  if listed.request.days.last > season.challenge.last_day {
    <p class="muted">
      "The last day is now {words.day(season.challenge.last_day)}, so any after it are ignored."
    </p>
  }
}

fn status(season: Season, listed: ListedRequest) -> Str {
  match listed.request.outcome {
    :waiting if season.phase.has_ended() => "Lapsed"
    :waiting => "Waiting"
    :withdrawn => "Withdrawn"
    :declined(_) => "Declined"
    :approved if listed.excused is none => "Canceled"
    :approved if listed.excused != listed.request.days => "Ended early"
    :approved => "Approved"
  }
}

view AskButton(season: Season) {
  var is_open = false

  <button class="end" on.click={@is_open = true}>"Ask to be excused"</button>
  if @is_open {
    <dialog.Dialog aria-label="Request to be excused" on.close={@is_open = false}>
      // A reason may be about someone's health, so it isn't kept on the device.
      <form
        data-never-store=""
        on.submit={
          await Server.excuses.ask(season.number, form)
          @is_open = false
        }
      >
        <h2>"Which days are you off?"</h2>
        <p class="muted">
          "They can be past or future days that have no count. An excused day doesn't count as a zero against your team."
        </p>
        <div class="inline-form">
          <Field
            label="First day"
            name="first"
            type="date"
            min="{season.challenge.first_day}"
            max="{season.challenge.last_day}"
            required
            autofocus
          />
          <Field
            label="Last day"
            name="last"
            type="date"
            min="{season.challenge.first_day}"
            max="{season.challenge.last_day}"
            required
          />
        </div>
        <Field label="Reason" name="reason" autocomplete="off" required/>
        <p class="muted">
          "Only you and the coordinators see your request and its reason. If it's approved, everyone sees which days you're excused for, and who approved it, but never why."
        </p>
        <p class="alert warning">{words.lapsing(season.challenge)}</p>
        <footer>
          <button class="primary">"Send request"</button>
          <button type="button" on.click={@is_open = false}>"Cancel"</button>
        </footer>
      </form>
    </dialog.Dialog>
  }
}

view EndEarlyButton(listed: ListedRequest, days: Run, today: Date) {
  var is_open = false
  live decision = calls.deciding_on(listed)

  <button class="small" aria-label="End early {words.days(days)}" on.click={@is_open = true}>
    "End early"
  </button>
  if @is_open {
    <dialog.Dialog aria-label="End an excuse early" on.close={@is_open = false}>
      <form
        on.submit={
          await Server.excuses.end_early(@decision.seen, form)
          @is_open = false
        }
      >
        <h2>"End this excuse early"</h2>
        <div>
          <label>
            "First day to count again"
            <select name="back_on" value="{min(max(today, days.first), days.last)}">
              for date in days.dates() key date {
                <option value="{date}">
                  "{words.day(date)}{if date == days.first { " (cancels the excuse)" } else { "" }}"
                </option>
              }
            </select>
          </label>
        </div>
        <p class="muted">
          "That day and the rest can then be filled in. Everyone sees this in the race's list of changes."
        </p>
        <footer>
          <button class="primary">"End the excuse"</button>
          <button type="button" on.click={@is_open = false}>"Cancel"</button>
        </footer>
      </form>
    </dialog.Dialog>
  }
}
