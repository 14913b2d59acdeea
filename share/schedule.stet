// A challenge's dates, and where a given day falls among them.
import json { Json }
import time { Date }

pub const max_days = 100

// Missed days can be filled in for this long after the last one, which covers a weekend.
pub const catch_up_days = 3

pub type ChallengeName = Text
  where not it.is_blank() and it.char_count() <= 60, "Enter a name of up to 60 characters."

// `zone` names the time zone in which each of its days begins and ends.
pub data Challenge { name: ChallengeName, first_day: Date, last_day: Date, zone: Text }

// It's saved and sent whole, so add nothing private to it.
pub Challenge is Json

pub type Phase = upcoming | running | catching_up | final

pub fn Phase.has_ended(self) -> Bool { self is :catching_up | :final }

pub fn Challenge.phase_on(self, today: Date) -> Phase {
  // The rules and the mutations both go by this, so only these claims would notice a slip in it.
  claim (result is :upcoming) == (today.day_number() < @first_day.day_number())
  claim (result is :running) == (@first_day <= today <= @last_day)
  claim (result is :final)
    == (result is not :upcoming and today.day_number() > @last_day.day_number() + 3)

  if time.days_between(@first_day, today) < 0 { return :upcoming }
  days_past_the_end = time.days_between(@last_day, today)
  if days_past_the_end <= 0 { return :running }
  if days_past_the_end <= catch_up_days { :catching_up } else { :final }
}

pub fn Challenge.length(self) -> Int { time.days_between(@first_day, @last_day) + 1 }

pub fn Challenge.includes(self, date: Date) -> Bool { @first_day <= date <= @last_day }

pub fn Challenge.last_entry_day(self) -> Date { @last_day.plus_days(catch_up_days) else @last_day }

// The days of the challenge that have begun, in order.
pub fn Challenge.days_so_far(self, today: Date) -> List<Date> {
  claim every date: Date {
    result.has(date) == (@first_day <= date <= @last_day and date <= today)
  }

  claim every i, date in result { date.day_number() == @first_day.day_number() + i }

  @first_day.through(min(today, @last_day))
}
