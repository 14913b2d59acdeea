// What the server saves. Rows are held in memory, and each change is synced to a log on disk before
// the reply is sent. rules.stet has the rules that every change follows.
part lookups
part rules
part rule_checks
part invariant_checks
part validity

import time { Date }
import server/members
import server/private_rows { Private }
import server/saved_state
import server/store
import ../share/change { Change }
import ../share/excuse { Request, Run }
import ../share/schedule { Challenge, Phase }
import ../share/scoring { Points, Steps }
import ../share/team { Team, TeamName }
import ../share/usual { Usual }
import ./roles { Role }
import ./sealing { inside }
import ./zones

// A form shows the message that follows each `where`.
pub type UserName = Text
  where not it.is_blank() and it.char_count() <= 100, "Enter a name of up to 100 characters."

// A challenge's number, and a walker's user id.
pub type WalkerKey = (Int, Text)

// The same, and a day.
pub type DayKey = (Int, Text, Date)

// A challenge's number, a walker's user id, and how many requests they had made in it before.
pub type RequestKey = (Int, Text, Int)

// A challenge's number, the id of the walker whom it's about or else `no_walker`, and how many
// lines had been saved before this one.
pub type LineKey = (Int, Text, Int)

// A line about the last day has this in place of a walker's id, since a key can't hold none. No
// account has this id. It's in saved keys, so it can't change.
pub const no_walker: Text = ""

// A line in the race's list of changes. Its date is in the challenge's time zone.
pub data Line { date: Date, author_id: Text, change: Change }

// Only coordinators made lines when they were first saved. The old name keeps those rows readable.
pub Line is store.Row { author_id as "coordinator_id" }

// By the challenge's number and the team's id.
pub data PlaceIndexes { team: store.Index<(Int, Text)> }

pub PlaceIndexes is store.Indexes<WalkerKey, Text> {
  fn add_keys(edit self, key: WalkerKey, team_id: Text) { @team.add((key.0, team_id)) }
}

pub type State {
  // By user id. Show these to others, and not email addresses.
  pub names: store.Table<Text, UserName> = store.Table(),
  // By the invitee's id, who last sent their invitation. An earlier release's invitations have
  // none.
  pub senders: store.Table<Text, Text> = store.Table(),
  // By number, counting from 1. The last is the current one.
  pub challenges: store.Table<Int, Challenge> = store.Table(),
  // The number of the last challenge that the server has seen start, or 0.
  pub last_started: Int = 0,
  pub usuals: store.Table<WalkerKey, Private<Usual>> = store.Table(),
  // By the challenge's number and the team's id.
  pub teams: store.Table<(Int, Text), Team> = store.Table(),
  // The id of each walker's team. The key keeps anyone from being on two.
  pub places: store.Table<WalkerKey, Text, store.InMemory, PlaceIndexes> = store.Table(),
  pub counts: store.Table<DayKey, Private<Steps>> = store.Table(),
  // What each count earns. This is apart from the counts, so that the race never has to read one.
  pub points: store.Table<DayKey, Points> = store.Table(),
  pub lines: store.Table<LineKey, Line> = store.Table(),
  pub requests: store.Table<RequestKey, Private<Request>> = store.Table(),
  // The days for which each approved request excuses its walker. This is apart from the requests,
  // so that the race never has to read one.
  pub excuses: store.Table<RequestKey, Run> = store.Table(),
}

pub State is store.Tables

pub const database = saved_state.Database<State>.new()

// Users sign in with an email address that they've shown is theirs. Their session is in a cookie.
pub const store_options: saved_state.Options = saved_state.Options {
  members: members.Options {
    token_transport: :cookie,
    names: :confirmed_emails,
    // So that a coordinator who leaves can be removed by another.
    top_role: Role.coordinator.rank(),
  },
}
