// How teams are ranked.

pub type TeamSize = Size where it >= 1

// All the points that a team's members have earned, and how many members it has.
pub data Tally { points: Size, members: TeamSize }

// This is only for showing. Ranking never divides, so rounding can't make or break a tie.
pub fn Tally.per_member(self) -> F64 { F64(@points) / F64(@members) }

fn Tally.is_ahead_of(self, other: Tally) -> Bool {
  i128(@points) * other.members > i128(other.points) * @members
}

// First place is 1. Teams that are level share a place, and the next place is then skipped.
pub fn Tally.rank_among(self, field: [Tally]) -> Int {
  1 + field.count(other => other.is_ahead_of(self))
}

pub proof fn more_points_per_member_ranks_higher(field: [Tally], at: Size, other: Tally) {
  require at < field.size
  claim if field[at].points * other.members > other.points * field[at].members {
    field[at].rank_among(field) < other.rank_among(field)
  }
}

// Teams with the same points per member have the same rank, however many members each has.
pub proof fn size_gives_no_advantage(field: [Tally], small: Tally, large: Tally) {
  claim if small.points * large.members == large.points * small.members {
    small.rank_among(field) == large.rank_among(field)
  }
}
