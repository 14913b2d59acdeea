// The rules in README.md and NOTES.md, written out plainly and with none of the server's code.
// model.tests compares the server with this. A day is a day of March 2027.

pub type Who = Int where 0 <= it <= 3
pub type Side = Int where 0 <= it <= 2
pub type Figure = Int where 0 <= it <= 3  // a position in `figures`
pub type DaysAgo = Int where -1 <= it <= 4
pub type DaysAhead = Int where -2 <= it <= 3
pub type MoreDays = Int where -1 <= it <= 5
pub type Nth = Int where 0 <= it <= 1  // a walker's latest request, or the one before it
pub type Length = Int where 0 <= it <= 14
pub type Percent = Int where 100 <= it <= 160

pub const figures: List<Int> = [100, 3_000, 8_000, 100_000]

pub table Zone | id: Str {
  new_york     | "America/New_York"
  utc          | "UTC"
  kiritimati   | "Pacific/Kiritimati"
}

pub type Event =
  | enter(Who, DaysAgo, Percent)  // The count is this percentage of their usual day.
  | clear(Who, DaysAgo)
  | move(Who, Side?)
  | place_evenly  // from a screen that shows everyone waiting
  | set_disabled(Who, Bool)
  | declare(Who, Figure)
  | withdraw(Who)
  | approve(Who)
  | approve_as_seen(Who, Figure)  // from a screen that shows this figure waiting
  | send_back(Who)
  | ask(Who, DaysAgo, MoreDays)  // for that day, and this many after it
  | withdraw_request(Who, Nth)
  | decide(Who, Nth, is_approved: Bool)
  // If it isn't their own doing, it's a coordinator's.
  | end_early(Who, Nth, DaysAhead, is_own: Bool)
  | plan(DaysAhead, Length, Zone)
  | move_start(DaysAhead, Zone)
  | move_end(DaysAhead)
  | enter_in_the_one_before(Who)
  | early_on(DaysAhead)  // The clock goes to 00:30 on that day, which may set it back.
  | late_on(DaysAhead)   // The same, at 23:30.
  | restart

pub type Status = absent | waiting | sent_back | approved

pub type Answer = pending | taken_back | refused | granted

pub data Plea { first: Int, last: Int, answer: Answer }

pub data Entrant {
  status: Status = :absent,
  usual: Int = 0,
  side: Int? = none,
  percents: Map<Int, Int> = Map(),  // by day
  pleas: List<Plea> = [],
  excused: Map<Int, Int> = Map(),  // by day, the position of the plea that excuses it
}

pub data Dates { first: Int, last: Int, zone: Zone }

pub type Notice =
  | moved(day: Int, who: Who, from: Int?, to: Int?)
  | new_end(day: Int, from: Int, to: Int)
  | off(day: Int, who: Who, first: Int, last: Int)
  | back(day: Int, who: Who, first: Int, last: Int, is_own: Bool)

pub data Round {
  dates: Dates,
  has_started: Bool = false,
  entrants: List<Entrant> = List.filled(4, Entrant {}),
  notices: List<Notice> = [],  // oldest first
}

// The time is half past `hour` in UTC, where March 1 begins at hour 24.
pub data Model {
  hour: Int = 36,
  rounds: List<Round> = [],
  disabled: List<Bool> = List.filled(4, false),
}

// New York's clocks go forward on March 14, at 07:00 in UTC.
fn Zone.hours_ahead(self, hour: Int) -> Int {
  match self {
    :new_york => if hour < 14 * 24 + 7 { -5 } else { -4 }
    :utc => 0
    :kiritimati => 14
  }
}

pub fn Zone.day_at(self, hour: Int) -> Int { (hour + @hours_ahead(hour)) / 24 }

fn Model.zone(self) -> Zone { @rounds.last()?.dates.zone else :utc }

pub fn Model.today(self) -> Int { @zone().day_at(@hour) }

// The dates that this event asks for, if it's about dates.
pub fn Model.dates_in(self, event: Event) -> Dates? {
  match event {
    :plan(ahead, length, zone) => {
      first = @today() + ahead
      Dates { first, last: first + length - 1, zone }
    }
    :move_start(ahead, zone) => Dates {
      ..(try @rounds.last()).dates,
      first: @today() + ahead,
      zone,
    }
    :move_end(ahead) => Dates { ..(try @rounds.last()).dates, last: @today() + ahead }
    else => none
  }
}

// Whether the event would start a challenge at once, or move its last day to today.
pub fn Model.needs_confirming(self, event: Event) -> Bool {
  dates = @dates_in(event) else return false
  today = dates.zone.day_at(@hour)
  if event is :plan(_, _, _) { return dates.first <= today }
  saved = @rounds.last() else return false
  is_ahead = not saved.has_started and @today() < saved.dates.first
  (is_ahead and dates.first <= today) or (dates.last != saved.dates.last and dates.last == today)
}

pub fn Model.is_from_leaver(self, event: Event) -> Bool {
  match event {
    :enter(who, _, _)
      | :clear(who, _)
      | :declare(who, _)
      | :withdraw(who)
      | :ask(who, _, _)
      | :withdraw_request(who, _)
      | :end_early(who, _, _, true)
      | :enter_in_the_one_before(who) => @disabled[who]
    else => false
  }
}

// Returns whether the server should allow it.
pub fn Model.apply(edit self, event: Event) -> Bool {
  // Once a challenge's first day has come, it has started for good.
  for edit round in @rounds {
    if round.dates.zone.day_at(@hour) >= round.dates.first { round.has_started = true }
  }

  if @is_from_leaver(event) { return false }
  is_open = @rounds.last() is some(round) and @today() <= round.dates.last + 3
  asked = @dates_in(event)
  match event {
    :early_on(ahead) => @set_clock(ahead, 0)
    :late_on(ahead) => @set_clock(ahead, 23)
    :restart => {}
    :set_disabled(who, is_disabled) => @disabled[who] = is_disabled
    :plan(_, _, _) => {
      dates = asked else panic("a plan has dates")
      if is_open or not (dates.zone.day_at(@hour) <= dates.first <= dates.last) { return false }
      @rounds.push(Round { dates })
    }
    else => {
      if not is_open { return false }
      (hour, today) = (@hour, @today())
      edit latest = @rounds[@rounds.size - 1]
      return if asked is some(dates) {
        latest.redate(dates, hour)
      } else {
        latest.apply(event, today, @disabled)
      }
    }
  }

  true
}

// This stays within the month, so that nobody's session runs out.
fn Model.set_clock(edit self, days_ahead: Int, local_hour: Int) {
  local = (@today() + days_ahead).clamp(2, 29) * 24 + local_hour
  @hour = local - @zone().hours_ahead(local)
}

fn Round.redate(edit self, dates: Dates, hour: Int) -> Bool {
  today = dates.zone.day_at(hour)
  entered = @entrants.flat_map(it => it.percents.keys())
  moves_start = dates.first != @dates.first or dates.zone != @dates.zone
  if moves_start and (@has_started or dates.first < today) { return false }
  if dates.last != @dates.last and (dates.last < today or @dates.last < today) { return false }
  if dates.last < dates.first or entered.any(day => day > dates.last) { return false }
  if @has_started and dates.last != @dates.last {
    @notices.push(:new_end(today, @dates.last, dates.last))
  }

  @dates = dates
  true
}

fn Round.is_locked(self, who: Who) -> Bool { @entrants[who].status is :approved and @has_started }

fn Round.has(self, who: Who, status: Status, figure: Figure) -> Bool {
  @entrants[who].status == status and @entrants[who].usual == figures[figure]
}

fn Round.move(edit self, who: Who, side: Side?, today: Int) {
  from = @entrants[who].side
  if @has_started and from != side { @notices.push(:moved(today, who, from, side)) }
  @entrants[who].side = side
}

fn Round.apply(edit self, event: Event, today: Int, disabled: [Bool]) -> Bool {
  match event {
    :declare(who, figure) if @has(who, :approved, figure) => {}
    :declare(who, _) | :withdraw(who) | :approve(who) | :send_back(who) if @is_locked(who) =>
      return false
    :declare(who, figure) => @entrants[who] = Entrant { status: :waiting, usual: figures[figure] }
    :withdraw(who) => @entrants[who] = Entrant {}

    :approve(who) | :send_back(who) if @entrants[who].status is :absent => return false
    :approve_as_seen(who, figure) if not @has(who, :waiting, figure) => return false
    :approve(who) | :approve_as_seen(who, _) => @entrants[who].status = :approved
    :send_back(who) => @entrants[who] = Entrant { status: :sent_back, usual: @entrants[who].usual }

    :move(_, _) | :place_evenly if today > @dates.last => return false
    :move(who, some(_)) if @entrants[who].status is not :approved or disabled[who] => return false
    :move(who, side) => @move(who, side, today)
    :place_evenly => for who in 0..4 {
      if @entrants[who].status is :approved and @entrants[who].side is none and not disabled[who] {
        sides: List<Side> = [0, 1, 2]
        @move(who, sides.min_by(side => @entrants.count(it => it.side == side)), today)
      }
    }

    :enter(who, ago, _) if ago < 0 or @entrants[who].side is none => return false
    :enter(_, ago, _) if not (@dates.first <= today - ago <= @dates.last) => return false
    :enter(who, ago, _) if @is_held(who, today - ago, today) => return false
    :enter(who, ago, percent) => @entrants[who].percents[today - ago] = percent
    :clear(who, ago) => _ = @entrants[who].percents.swap_remove(today - ago)
    :enter_in_the_one_before(_) => return false
    :ask(_, _, _) | :withdraw_request(_, _) | :decide(_, _, _) | :end_early(_, _, _, _) =>
      return @has_started and today <= @dates.last and @apply_to_excuses(event, today)
    else => panic("Model.apply deals with dates and the clock")
  }

  true
}

fn Round.apply_to_excuses(edit self, event: Event, today: Int) -> Bool {
  match event {
    :ask(who, ago, more) => {
      (first, last) = (today - ago, today - ago + more)
      if @entrants[who].side is none or not (@dates.first <= first <= last <= @dates.last) {
        return false
      }

      for day in first..=last {
        if @entrants[who].percents.has(day) or @is_held(who, day, today) { return false }
      }

      @entrants[who].pleas.push(Plea { first, last, answer: :pending })
    }
    :withdraw_request(who, nth) | :decide(who, nth, _)
      if @entrants[who].plea(nth)?.answer != :pending => return false
    :withdraw_request(who, nth) => @entrants[who].answer(nth, :taken_back)
    :decide(who, nth, false) => @entrants[who].answer(nth, :refused)
    :decide(who, nth, true) => {
      edit entrant = @entrants[who]
      Plea { first, last, .. } = entrant.plea(nth) else panic("it's pending")
      if entrant.percents.any((day, _) => first <= day <= last) { return false }
      entrant.answer(nth, :granted)
      for day in first..=last { entrant.excused[day] = entrant.position(nth) }
      @notices.push(:off(today, who, first, last))
    }
    :end_early(who, nth, ahead, is_own) => {
      edit entrant = @entrants[who]
      (position, first) = (entrant.position(nth), today + ahead)
      if entrant.excused.get(first) != position { return false }
      freed =
        entrant.excused.keys().filter(day => day >= first and entrant.excused.get(day) == position)
      entrant.excused.retain((day, _) => not freed.has(day))
      @notices.push(:back(today, who, first, first + freed.size - 1, is_own))
    }
    else => panic("Round.apply deals with the rest")
  }

  true
}

pub fn Entrant.position(self, nth: Nth) -> Int { @pleas.size - 1 - nth }

fn Entrant.plea(self, nth: Nth) -> Plea? { @pleas.get(@position(nth)) }

fn Entrant.answer(edit self, nth: Nth, answer: Answer) { @pleas[@position(nth)].answer = answer }

fn Round.is_held(self, who: Who, day: Int, today: Int) -> Bool {
  @mark(who, day, today) is not none
}

// ## What people should see

pub fn Round.mark(self, who: Who, day: Int, today: Int) -> Text? {
  if @entrants[who].excused.has(day) { return "excused" }
  is_asked = @entrants[who].pleas.any(it => it.answer is :pending and it.first <= day <= it.last)
  if is_asked and today <= @dates.last { "waiting" } else { none }
}

pub fn Round.excused_through(self, entrant: Entrant, today: Int) -> Int {
  entrant.excused.count((day, _) => @dates.first <= day <= min(today, @dates.last))
}

pub fn Entrant.points_through(self, last_day: Int) -> Int {
  var total = 0
  for day, percent in @percents {
    if day <= last_day { total += [110, 125, 150].count(needed => percent >= needed) }
  }

  total
}

pub fn Dates.phase(self, today: Int) -> Text {
  if today < @first { return "upcoming" }
  if today <= @last { "running" } else if today <= @last + 3 { "catching_up" } else { "final" }
}

// `score` is in millionths. The numbers are so small that scores which differ do so by more than
// that.
data Lane { rank: Int = 0, side: Int, points: Int, size: Int, excused: Int, score: F64 }

// The teams that have walkers, from the leader down.
fn Round.lanes(self, today: Int) -> List<Lane> {
  days = min(today, @dates.last) - @dates.first + 1
  racing = [0, 1, 2].filter(side => @entrants.any(it => it.side == side)).map(side => {
    team = @entrants.filter(it => it.side == side)
    points = team.sum(it => it.points_through(today))
    excused = team.sum(it => @excused_through(it, today))
    size = F64(team.size)
    away = if days > 0 { F64(excused) / F64(days) } else { 0.0 }
    score = (F64(points) / max(size - away, size / 2.0) * 1e6).round()
    Lane { side, points, size: team.size, excused, score }
  })

  racing
    .map(it => Lane { ..it, rank: 1 + racing.count(other => other.score > it.score) })
    .sorted_by(it => (it.rank, it.side))
}

// Each team's rank, name, points, size, excused days and score.
pub fn Round.table(self, today: Int) -> List<Text> {
  @lanes(today)
    .map(it => "{it.rank} team{it.side} {it.points}/{it.size} less {it.excused}: {it.score}")
}

// The rows of the results file, for someone who may see the counts of just these walkers.
pub fn Round.results(self, today: Int, visible: [Int]) -> List<Text> {
  var rows = List<Text>()
  for lane in @lanes(today) {
    team = [0, 1, 2, 3].filter(who => @entrants[who].side == lane.side)
    for who in team.sorted_by(who => -@entrants[who].points_through(today)) {
      entrant = @entrants[who]
      counts = entrant.percents.values().map(percent => entrant.usual * percent / 100)
      steps: Text = match counts.max() {
        some(best) if visible.has(who) => "{counts.sum()},{best}"
        else => ","
      }

      hundredths = ((lane.score.to_int() else panic("it's whole")) + 5_000) / 10_000
      place = "{lane.rank},team{lane.side},{hundredths / 100}.{(hundredths % 100).zero_pad(2)}"
      (points, excused) = (entrant.points_through(today), @excused_through(entrant, today))
      rows.push("{place},walker{who},{points},{excused},{steps}")
    }
  }

  rows
}

// The team's points and excused days so far, at the end of each day that has begun.
pub fn Round.history(self, side: Int, today: Int) -> List<(Int, Int)> {
  team = @entrants.filter(it => it.side == side)
  List.filled_by(max(0, min(today, @dates.last) - @dates.first + 1), i => {
    day = @dates.first + i
    (team.sum(it => it.points_through(day)), team.sum(it => @excused_through(it, day)))
  })
}
