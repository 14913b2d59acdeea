// What a coordinator is asked before a save that can't be undone. The server refuses such a save
// until it's confirmed, with one of these names as the error's code.

const locks = "Approved usual days, the first day and the time zone will be locked for good."
const ends = "The last day can't be moved once today has ended."

pub table Warning           | question: Str                                | detail: Str {
  starts_now                | "Start the challenge now?"                   | locks
  ends_today                | "Make today the last day?"                   | ends
  starts_now_and_ends_today | "Start the challenge now, and end it today?" | "{locks} {ends}"
}
