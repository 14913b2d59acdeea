// What the claims in results.stet mean. None of this asks access.stet who may see what.
part of results

pub spec fn Sheet.is_of(self, db: State, user: User, raced: Race) -> Bool {
  @name == "results-{raced.season.challenge.first_day}.csv"
    and @text == as_csv(rows_for_all(db, user, raced.season, raced.standings))
}

spec fn rows_for_all(db: State, user: User, season: Season, standings: [Standing]) -> List<Row> {
  standings.flat_map(it => rows_of_team(db, user, season, it))
}

spec fn rows_of_team(db: State, user: User, season: Season, standing: Standing) -> List<Row> {
  standing.racers.map(racer => Row {
    place: standing.rank,
    team: standing.team.name,
    score: standing.tally.shown_score(),
    racer,
    counts: counts_for(db, user, season, racer.id),
  })
}

spec fn counts_for(db: State, user: User, season: Season, walker_id: Text) -> List<Steps> {
  if user.id != walker_id and user.role < Role.coordinator.rank() { return [] }
  days = season.challenge.first_day.through(season.challenge.last_day)
  days.filter_map(date => db.count_at((season.number, walker_id, date)))
}

proof fn has_each_member_once(db: State, user: User, season: Season, standings: [Standing]) {
  require standings.all_distinct(it => it.id)
  require every it in standings { it.is_as_saved(db, season) }

  spec rows = rows_for_all(db, user, season, standings)
  claim rows.all_distinct(row => row.racer.id)
  claim every id: Text {
    rows.any(row => row.racer.id == id)
      == standings.any(it => db.places.row((season.number, id)) == it.id)
  }

  if standings.last() is some(last) {
    earlier = standings[..standings.size - 1]
    has_each_member_once(db, user, season, earlier)
    (above, added) = (rows_for_all(db, user, season, earlier), rows_of_team(db, user, season, last))
    team_has_each_member_once(db, user, season, last)
    prove identical(rows, above + added)
    prove every it in earlier { it.id != last.id }
    prove every row in above { db.places.row((season.number, row.racer.id)) != last.id }
    prove every row in added { db.places.row((season.number, row.racer.id)) == last.id }
  }
}

proof fn team_has_each_member_once(db: State, user: User, season: Season, standing: Standing) {
  require standing.is_as_saved(db, season)

  spec rows = rows_of_team(db, user, season, standing)
  claim rows.all_distinct(row => row.racer.id)
  claim every id: Text {
    rows.any(row => row.racer.id == id) == (db.places.row((season.number, id)) == standing.id)
  }

  prove every i in 0..rows.size { rows[i].racer.id == standing.racers[i].id }
}

// A walker's file depends on no counts but their own.
pub proof fn sheets_agree(
  user: User,
  db: State,
  other: State,
  raced: Race,
  one: Sheet,
  two: Sheet,
) {
  require user.role < Role.coordinator.rank()
  require every key: DayKey {
    if key.1 == user.id { db.count_at(key) == other.count_at(key) }
  }

  require one.is_of(db, user, raced) and two.is_of(other, user, raced)
  claim identical(one, two)

  season = raced.season
  days = season.challenge.first_day.through(season.challenge.last_day)
  prove identical(
    days.filter_map(date => db.count_at((season.number, user.id, date))),
    days.filter_map(date => other.count_at((season.number, user.id, date))),
  )
  prove every id: Text {
    identical(counts_for(db, user, season, id), counts_for(other, user, season, id))
  }

  prove every it in raced.standings {
    identical(rows_of_team(db, user, season, it), rows_of_team(other, user, season, it))
  }

  prove identical(
    rows_for_all(db, user, season, raced.standings),
    rows_for_all(other, user, season, raced.standings),
  )
}
