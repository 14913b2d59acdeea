// How teams are scored and ranked.

pub type TeamSize = Size where it >= 1

// The points that a team's members have earned in the days so far, how many members it has, and
// their excused days among those.
pub data Tally { points: Size, members: TeamSize, days: Size, excused_days: Size }

// A score or a number of members, as it's shown.
pub type Rounded = Decimal(2)

// `under` is never 0.
data Fraction { over: i128, under: i128 }

// This is only for showing. Ranking never divides, so rounding can't make or break a tie.
fn Fraction.rounded(self) -> Rounded { Rounded.units(Int((200 * @over + @under) / (2 * @under))) }

// The members, less the excused days divided by the days so far, but at least half the members.
fn Tally.divisor(self) -> Fraction {
  days = i128(max(1, @days))  // Before the start, nobody has an excused day.
  member_days = @members * days
  Fraction { over: max(2 * (member_days - @excused_days), member_days), under: 2 * days }
}

fn Tally.score(self) -> Fraction {
  divisor = @divisor()
  Fraction { over: @points * divisor.under, under: divisor.over }
}

pub fn Tally.counted_members(self) -> Rounded {
  claim is_rounded_from(result, @scaled_divisor(), 2 * max(1, @days))

  @divisor().rounded()
}

// This is only for drawing. A float can fall just short of a half, so don't show it as a number.
pub fn Tally.per_member(self) -> F64 {
  score = @score()
  F64(score.over) / F64(score.under)
}

pub fn Tally.shown_score(self) -> Text {
  claim Rounded.read(result) is some(shown)
    and is_rounded_from(shown, @scaled_points(), @scaled_divisor())

  @score().rounded().text()
}

// For the claims here and in src/race_meaning.stet, a score is the first of these divided by the
// second. Both are multiplied by twice the days so far, so that they're whole numbers. They check
// `score` and `divisor`, so they mustn't call those.
pub spec fn Tally.scaled_points(self) -> Int { @points * 2 * max(1, @days) }

pub spec fn Tally.scaled_divisor(self) -> Int {
  all_members = @members * 2 * max(1, @days)
  half_the_members = @members * max(1, @days)
  max(all_members - 2 * @excused_days, half_the_members)
}

// Whether `over` ÷ `under` is within half a hundredth of `shown`, and a half has gone up.
spec fn is_rounded_from(shown: Rounded, over: Int, under: Int) -> Bool {
  (2 * shown.units - 1) * under <= 200 * over < (2 * shown.units + 1) * under
}

pub fn Tally.is_ahead_of(self, other: Tally) -> Bool {
  (own, theirs) = (@score(), other.score())
  own.over * theirs.under > theirs.over * own.under
}

// First place is 1. Teams that are level share a place, and the next place is then skipped.
pub fn Tally.rank_among(self, field: [Tally]) -> Int {
  1 + field.count(other => other.is_ahead_of(self))
}

// Whether these are for the same days, and have as many excused days for each member.
spec fn are_excused_alike(team: Tally, other: Tally) -> Bool {
  team.days == other.days and team.excused_days * other.members == other.excused_days * team.members
}

pub proof fn more_points_per_member_ranks_higher(field: [Tally], at: Size, other: Tally) {
  require at < field.size and are_excused_alike(field[at], other)
  claim if field[at].points * other.members > other.points * field[at].members {
    field[at].rank_among(field) < other.rank_among(field)
  }

  if field[at].points * other.members > other.points * field[at].members {
    compare_by_points_per_member(field[at], other)
    prove every it in field {
      if it.is_ahead_of(field[at]) { it.is_ahead_of(other) }
    } by {
      keeps_order(it.score(), field[at].score(), other.score())
    }
  }
}

// Teams with the same points per member have the same rank, however many members each has.
pub proof fn size_gives_no_advantage(field: [Tally], small: Tally, large: Tally) {
  require are_excused_alike(small, large)
  claim if small.points * large.members == large.points * small.members {
    small.rank_among(field) == large.rank_among(field)
  }

  if small.points * large.members == large.points * small.members {
    compare_by_points_per_member(small, large)
    compare_by_points_per_member(large, small)
    prove every it in field { it.is_ahead_of(small) == it.is_ahead_of(large) } by {
      keeps_order(it.score(), small.score(), large.score())
      keeps_order(it.score(), large.score(), small.score())
    }
  }
}

proof fn compare_by_points_per_member(team: Tally, other: Tally) {
  require are_excused_alike(team, other)
  claim team.is_ahead_of(other) == (team.points * other.members > other.points * team.members)

  (own, theirs) = (team.divisor(), other.divisor())
  prove own.over * other.members == theirs.over * team.members
  cancel_factor(own.under, team.points * theirs.over, other.points * own.over)
  cancel_factor(team.members, team.points * theirs.over, other.points * own.over)
  cancel_factor(own.over, team.points * other.members, other.points * team.members)
}

proof fn cancel_factor(factor: Int, left: Int, right: Int) {
  require factor > 0
  claim (factor * left > factor * right) == (left > right)
}

proof fn keeps_order(high: Fraction, middle: Fraction, low: Fraction) {
  require high.under > 0 and middle.under > 0 and low.under > 0
  claim if high.over * middle.under > middle.over * high.under
      and middle.over * low.under >= low.over * middle.under {
    high.over * low.under > low.over * high.under
  }
}

// Being excused never harms a team, and can't do more than double its score.
pub proof fn excuses_help_within_bounds(team: Tally, fewer: Size) {
  require fewer <= team.excused_days
  claim not (Tally { ..team, excused_days: fewer }).is_ahead_of(team)
  claim team.score().over * team.members <= 2 * team.points * team.score().under
}
