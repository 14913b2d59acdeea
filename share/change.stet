// What someone changed after the start, as everyone sees it.
import json { Json }
import time { Date }
import ./excuse { Run }
import ./team { TeamName }

// A team goes by the name that it had then, and none stands for no team. When an excuse is ended
// early, the days that it loses are counted again.
pub type Change =
  | team(from: TeamName?, to: TeamName?)
  | last_day(from: Date, to: Date)
  | excused(Run)
  | counted_again(Run)

// It's saved and sent whole, so add nothing private to it.
pub Change is Json
