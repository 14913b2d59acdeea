// Where a coordinator plans a challenge, or changes the current one.
import calls { CallError, Edit }
import editing { Draft }
import locale
import text_search
import widgets/combobox
import widgets/dialog
import widgets/toasts
import ../../share/schedule { Challenge }
import ../../share/warning { Warning }
import ../../src/challenges { Season }
import ./layout { Field, Shell }
import ./words

view ChallengeScreen() at "/challenge" in Shell {
  live season = await Server.challenges.current()
  live zones = await Server.challenges.time_zones()

  <title>"Challenge"</title>
  if @season is some(season) and season.phase is not :final {
    <h1>"Challenge settings"</h1>
    <div class="columns">
      <ChangeForm key={season.number} season={season} zones={@zones}/>
      <Timeline challenge={season.challenge}/>
    </div>
  } else {
    <hgroup>
      <h1>"Plan a challenge"</h1>
      <p>"Leave a few days before the start, so that everyone can declare their usual day."</p>
    </hgroup>
    <PlanForm zones={@zones}/>
  }
}

view PlanForm(zones: [Text]) {
  var draft =
    Draft<Challenge>.blank().preset((edit new) => new.zone.set(locale.zone_name() else "UTC"))
  var warning: Warning? = none

  action plan(challenge: Challenge, is_confirmed: Bool = false) {
    skip if running

    news = "It's planned. Colleagues can now declare their usual day."
    @warning = await save_or_warn(news, () => {
      await Server.challenges.plan(challenge, is_confirmed: is_confirmed)
    })
  }

  <form
    class="card plan-form"
    edits={edit @draft}
    key={0}
    on.submit={
      @warning = none
      plan(form)
    }
  >
    <ChallengeFields challenge={edit @draft} zones={zones} has_started={false} has_ended={false}/>
    <footer><button class="primary">"Plan the challenge"</button></footer>
    <Question warning={edit @warning}/>
  </form>
}

view ChangeForm(season: Season, zones: [Text]) {
  var draft = Draft.of(season.challenge)
  var warning: Warning? = none

  // What was typed in a field that's now disabled could be neither saved nor corrected. It stays
  // while a question is open, so that Confirm sends what was asked about.
  task restore_locked_fields {
    run while season.has_started and @warning is none

    @draft.first_day.set(season.challenge.first_day)
    @draft.zone.set(season.challenge.zone)
  }

  task restore_last_day {
    run while season.phase.has_ended() and @warning is none

    @draft.last_day.set(season.challenge.last_day)
  }

  action save(edited: Edit<Challenge>, is_confirmed: Bool = false) {
    skip if running

    @warning = await save_or_warn("Your changes are saved.", () => {
      await Server.challenges.change(season.number, edited, is_confirmed: is_confirmed)
    })
  }

  <form
    class="card"
    edits={edit @draft}
    key={season.number}
    on.submit={
      @warning = none
      save(form)
    }
  >
    <ChallengeFields
      challenge={edit @draft}
      zones={zones}
      has_started={season.has_started}
      has_ended={season.phase.has_ended()}
    />
    <footer><button class="primary">"Save changes"</button></footer>
    <Question warning={edit @warning}/>
  </form>
}

// Shows `news` if the save goes through, or else returns what has to be confirmed first. The server
// says when to ask, since its clock says what day it is. Any other error is passed on.
fn save_or_warn(news: Str, save: fn() fails CallError) -> Warning? {
  await save() catch error { return Warning.from_name(error.code else "") else fail error }
  toasts.show(news, kind: :success)
  none
}

// This goes inside a form, which Confirm sends again with `is_confirmed`. `dialog.confirm` won't
// do, since Stet takes a refused press's typing for unsaved until another press has saved it.
//
// Each form clears `warning` in its own handler. That has to come before it reads `form`, where
// someone else's change can end the handler.
view Question(edit warning: Warning?) {
  if @warning is some(asked) {
    <dialog.AlertDialog
      aria-labelledby="question"
      aria-describedby="question-detail"
      on.close={@warning = none}
    >
      <h2 id="question">{asked.question}</h2>
      <p id="question-detail">{asked.detail}</p>
      <div class="confirm-buttons">
        <button type="button" autofocus on.click={@warning = none}>"Cancel"</button>
        <button class="danger" name="is_confirmed" value="true">"Confirm"</button>
      </div>
    </dialog.AlertDialog>
  }
}

view ChallengeFields(
  edit challenge: Draft<Challenge>,
  zones: [Text],
  has_started: Bool,
  has_ended: Bool,
) {
  <Field label="Name" value={edit @challenge.name} placeholder="Spring Stride" required/>
  <div class="inline-form">
    <Field
      label="First day"
      type="date"
      value={edit @challenge.first_day}
      disabled={has_started}
      required
    />
    <Field
      label="Last day"
      type="date"
      value={edit @challenge.last_day}
      disabled={has_ended}
      required
    />
  </div>
  <fieldset class="bare" disabled={has_started}>
    <ZoneField zone={edit @challenge.zone} zones={zones}/>
  </fieldset>
  <p class="muted">
    if has_ended {
      {words.fixed}
    } else {
      "The first day and the time zone can't change once the challenge starts."
    }
  </p>
}

view ZoneField(edit zone: Draft<Text>, zones: [Text]) {
  var search = ""
  live matches =
    zones.map(zone_option).filter(option => text_search.contains(option.label, @search))

  <label>
    "Time zone"
    <combobox.SelectField
      aria-label="Time zone"
      value={edit @zone}
      options={@matches}
      saved={@zone.value().map(zone_option)}
      on.search={@search = value}
    />
  </label>
}

fn zone_option(zone: Text) -> combobox.Option {
  combobox.Option { value: zone, label: zone.replace("_", " ") }
}

view Timeline(challenge: Challenge) {
  <ol class="timeline">
    <li>
      <strong>"Before the start"</strong>
      <p>
        "Send colleagues this site's address, or " <a href="/people">"invite them by email"</a>
        ". Approve their usual days, and place them on teams."
      </p>
    </li>
    <li>
      <strong>{locale.date(challenge.first_day, :full)}</strong>
      <p>"The race begins, and approved usual days are locked. Latecomers can still join."</p>
    </li>
    <li>
      <strong>{locale.date(challenge.last_day, :full)}</strong>
      <p>
        "This is the last day that counts. Once it ends, the teams, dates and excuses are fixed, and any request to be excused that's still waiting lapses."
      </p>
    </li>
    <li>
      <strong>"Final results"</strong>
      <p>
        "Missed days can be filled in through {locale.date(challenge.last_entry_day(), :full)}. After that, nothing changes."
      </p>
    </li>
  </ol>
}
