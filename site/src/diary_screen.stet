// One walker's days in one challenge, for a coordinator to check or the walker to look back on.
import ../../share/names { isolated }
import ../../src/account
import ../../src/diaries { Day, Diary }
import ./calendar { Calendar }
import ./layout { Shell }
import ./requests { Requests }

view DiaryScreen(number: Int, walker_id: Text) at "/walkers/{number}/{walker_id}" in Shell {
  live diary = await Server.diaries.of_walker(number, walker_id)
  live me = await Server.account.me()

  <title>{isolated(@diary.name)}</title>
  <hgroup>
    <h1>{isolated(@diary.name)}</h1>
    <p>
      "{isolated(@diary.season.challenge.name)} · {isolated(@diary.team?.team.name else "No team")}"
    </p>
  </hgroup>
  <DiaryStats diary={@diary}/>
  <Calendar diary={@diary} may_enter={false}/>
  <Requests diary={@diary} is_own={walker_id == @me.id}/>
}

pub view DiaryStats(diary: Diary) {
  live counted = diary.days.filter(day => diary.holds.on(day.date) != :excused)

  <dl class="stats">
    <div><dt>"Points earned"</dt><dd>"{diary.days.sum(day => day.points)}"</dd></div>
    <div>
      <dt>"Days with points"</dt>
      <dd>"{@counted.count(day => day.points > 0)} of {@counted.size}"</dd>
    </div>
    <div>
      <dt>"Longest streak"</dt><dd>{longest_streak(@counted).with_noun("day", "days")}</dd>
    </div>
    if diary.usual is some(declared) {
      <div><dt>"Usual day"</dt><dd>{declared.steps.with_commas()}</dd></div>
    }
  </dl>
}

// The most days in a row that each earned a point.
fn longest_streak(days: [Day]) -> Int {
  var longest = 0, current = 0
  for day in days {
    current = if day.points > 0 { current + 1 } else { 0 }
    longest = max(longest, current)
  }

  longest
}
