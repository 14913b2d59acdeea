// A walker's request to be excused for some days, and what became of it.
import json { Json }
import time { Date }
import ./usual { Note }

// A run of days, which includes both of these.
pub data Run { first: Date, last: Date } where first <= last

// It's saved and sent whole, so add nothing private to it.
pub Run is Json

pub fn Run.includes(self, date: Date) -> Bool { @first <= date <= @last }

pub fn Run.dates(self) -> List<Date> {
  claim every date: Date { result.has(date) == (@first <= date <= @last) }
  claim every i, date in result { date.day_number() == @first.day_number() + i }

  @first.through(@last)
}

pub fn is_in_any(runs: [Run], date: Date) -> Bool { runs.any(run => run.includes(date)) }

pub type Reason = Text
  where not it.is_blank() and it.char_count() <= 200, "Give a reason, in up to 200 characters."

// A request that's still waiting after the last day has lapsed. That goes by the clock, so it isn't
// saved.
pub type Outcome = waiting | withdrawn | declined(Note?) | approved

pub data Request { days: Run, reason: Reason, outcome: Outcome }

// Whoever may see any of it may see all of it.
pub Request is Json
pub Outcome is Json

// Why a day takes no count.
pub table Hold | label: Str | explanation: Str {
  waiting      | "Waiting"  | "That day takes no count while a request to be excused is waiting."
  excused      | "Excused"  | "That day is excused, so it takes no count."
}

// The days on which one walker can't enter a count.
pub data Holds { waiting: List<Run>, excused: List<Run> }

pub Holds is Json

pub fn Holds.on(self, date: Date) -> Hold? {
  if is_in_any(@excused, date) { return :excused }
  if is_in_any(@waiting, date) { :waiting } else { none }
}
