// Phrases that several screens use.
import locale
import time { Date }
import ../../share/excuse { Run }
import ../../share/schedule { Challenge }
import ../../src/challenges { Season }

pub const fixed = "The last day has ended, so the teams and dates are fixed."

pub fn points(count: Int) -> Text { count.with_noun("point", "points") }

pub fn steps(count: Int) -> Text {
  if count == 1 { "1 step" } else { "{count.with_commas()} steps" }
}

pub fn day(date: Date) -> Text {
  "{locale.date(date, :short_weekday)}, {locale.date(date, :month_and_day)}"
}

pub fn days(run: Run) -> Text {
  if run.first == run.last { day(run.first) } else { "{day(run.first)} to {day(run.last)}" }
}

pub fn lapsing(challenge: Challenge) -> Text {
  "After {day(challenge.last_day)}, nobody can ask to be excused, decide a request or end an excuse early. A request that's still waiting then lapses."
}

pub fn progress(season: Season) -> Text {
  challenge = season.challenge
  days_in = time.days_between(challenge.first_day, season.today)
  match season.phase {
    :upcoming if days_in == -1 => "Starts tomorrow"
    :upcoming => "Starts in {-days_in} days, on {day(challenge.first_day)}"
    :running => "Day {days_in + 1} of {challenge.length()}"
    :catching_up => "Ended. Missed days can be filled in through {day(challenge.last_entry_day())}"
    :final => "Final results"
  }
}
