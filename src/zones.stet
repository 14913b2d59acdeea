// What day it is for a challenge. The server decides, so that no device's clock has a say.
import time { Date }
import tzdata
import ../share/schedule { Challenge, Phase }

// A zone is checked before it's saved. UTC stands in if the time zone database ever drops it.
pub fn today(challenge: Challenge, now: Moment) -> Date {
  tzdata.load(challenge.zone)?.to_local(now).date else time.date(now)
}

pub fn phase(challenge: Challenge, now: Moment) -> Phase {
  challenge.phase_on(today(challenge, now))
}

pub fn exists(zone: Str) -> Bool { tzdata.load(zone) is not none }
