// The race's list of what people have changed since the start, which everyone who is signed
// in may see.
import time { Date }
import server/backend { User }
import ../share/change { Change }
import ./account
import ./challenges { Season }
import ./state { Line, State }

// `walker` is none if the line is about the last day.
pub data ListedLine { key position: Int, date: Date, author: Text, walker: Text?, change: Change }

// Gives the lines of the challenge with this number, or else the current one's. The newest is
// first.
export query list(_user: User, db: State, number: Int?) -> List<ListedLine> {
  saved = db.lines.all().under(number else db.challenges.size()).to_list()
  listed = saved.map((((_, walker_id, position), line)) => ListedLine {
    position,
    date: line.date,
    author: account.name_of(db, line.author_id),
    walker: if line.change is :last_day(_, _) { none } else { account.name_of(db, walker_id) },
    change: line.change,
  })

  listed.sorted_by(it => -it.position)
}

// `walker_id` is `state.no_walker` for a change to the last day.
pub fn record(edit db: State, season: Season, author_id: Text, walker_id: Text, change: Change) {
  spec key = (season.number, walker_id, (old db).lines.size())
  claim identical(db, State { ..old db, lines: db.lines })
  claim if season.has_started {
    (old db).lines.row(key) is none
      and db.lines.row(key) == (Line { date: season.today, author_id, change })
      and db.lines.differs_only_at(old db.lines, key)
  } else {
    identical(db, old db)
  }

  claim every about: (Int, Text) {
    added = if season.has_started and about == (season.number, walker_id) { 1 } else { 0 }
    db.lines.count_in(:under(about)) == (old db).lines.count_in(:under(about)) + added
  }

  if not season.has_started { return }
  line = Line { date: season.today, author_id, change }
  db.lines.insert((season.number, walker_id, db.lines.size()), line)
}
