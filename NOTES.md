# Notes

## Open questions
None.

## Rules that always hold

### Who sees and does what
- A visitor who isn't signed in sees nothing of the challenge. Everyone who is signed in sees the race: the teams, who is on them, their points, their excused days, and the list of changes.
- Only the walker and the coordinators see a walker's step counts, including their sum and the highest of them, in any challenge. The same goes for their usual day, a request's reason, a note about either, and any request that wasn't approved.
- Only the walker declares their usual day, and only they enter or clear their steps.
- Only a coordinator plans a challenge, approves or sends back a usual day, decides a request, makes teams and places walkers on them. Nobody approves their own usual day, or decides their own request.
- A decision is for the figure or the request that the coordinator saw.

### Usual days and teams
- Nobody is on a team without an approved usual day, or on two teams at once. A new figure needs a new approval.
- Once the challenge starts, an approved usual day can't be changed, sent back or withdrawn.
- A disabled account is never put on a team or moved to another, and isn't listed or counted as waiting, for approval, for a team or to be excused. It stays on its team, marked as disabled on the board, and can be taken off through the last day. The table of walkers says "Disabled" in place of "Waiting". Enabling the account lifts all this.

### Dates
- Once a challenge has started, its first day and its time zone can't change. Once its last day has ended, nor can its dates or who is on each team. Once its results are final, nothing about it changes, and only then can another be planned.
- A challenge's dates never move to a day that has passed, or so as to leave out a day that has a count.
- The page never starts a challenge at once, or moves its last day to today, unless the coordinator has confirmed it. "Today" is in the time zone that's being saved, when the save arrives. Such a save asks once, and says what can't be undone. Cancelling saves nothing, and keeps what was typed. No other save asks, including one that's refused.
- The server's clock says what day it is. Setting it back never undoes a start that the server has seen, unlocks a usual day or reopens an earlier challenge. It does reopen the latest one, since a wrong clock mustn't end a challenge for good. A lapsed request then waits again, but can't be approved while one of its days has a count. "Points" is then only for the days so far, though "Total steps" and "Best day" take in later days too.

### Unsaved typing
- Once the page has said that a plan or change is saved, it never says that it may not have been.
- Typing that wasn't saved is never lost without a word when someone else's save or the clock takes its form away. A notice quotes it, and any question about it is closed.

### Points and scores
- A day earns 1 point at 10% over the walker's own usual day, 2 at 25% and 3 at 50%, and never more than three. Its points always follow from its count. Entering it again replaces that count, even with a lower one.
- Steps are only entered by someone on a team, for a day of the challenge that has begun.
- A team's score is its points, divided by its members less (its excused days so far ÷ the days so far), but never by less than half its members. "So far" includes today. It never exceeds three points for each day so far.
- Teams are ranked by that exact figure, so size gives no advantage, and teams that are exactly level share a place.
- Every score that's shown or downloaded is the exact one, rounded to two decimals with halves going up. So are the members in the race's sums.

### Excused days
- A day is excused only by approving its walker's request. An excused day never has a count, and a day that's waiting takes none.
- A request is for days of the challenge, from someone on a team, with a reason of 1 to 200 characters that isn't blank. None of its days may have a count, or be waiting or excused already.
- Only the walker withdraws a request, and only while it's waiting.
- Only the walker or a coordinator ends an excuse early, by choosing which of its days is the first to count again. Choosing its first day cancels it.
- Asking, deciding and ending early are only possible from the start through the last day. After that, a request that's still waiting has lapsed, and its days can be filled in.

### The race's list of changes
- After the start, each change to a walker's team or the last day, each approval of a request and each early ending has exactly one line. Nothing else makes one, including a change that's refused or alters nothing. No line is ever edited or removed.

### Names
- Whatever the name of a person, team or challenge holds, the rest of its sentence reads as written, on every screen. A name is shown without any invisible characters that override or isolate a direction, and takes its direction from its first letter, so Arabic, Hebrew and Persian names read from right to left. It's saved, edited and downloaded as it was typed.

### The results file
- It has each walker in the race exactly once, in the race's order, and its places, scores, points and excused days agree with the race as it stands when the button is pressed. A name stays in one cell, and never runs as a formula. Downloading it saves nothing.
- "Total steps" is the sum of a walker's counts in that challenge, and "Best day" is the highest. Both are empty if they have no count, or if whoever downloads it may not see their counts. A count of 0 is a count.
- Wherever a coordinator is offered it, a note by the button says that theirs has everyone's step counts, and that its last two columns must go before it's passed on. Walkers don't get the note.

## Other rules that people will notice

### Accounts
- An invitation belongs to whoever sent it last. When a coordinator is disabled or demoted, each unaccepted invitation of theirs that would make a coordinator is deleted, even if that role was given after it was sent. No other invitation is.

### Dates
- When a challenge's date or time zone is locked, its field goes back to what's saved. If a question is open then, that waits for the answer, and confirming a change to the locked field is refused.
- Between the last day and the final results, a coordinator can still rename the challenge or a team, delete an empty team, and review a usual day. The teams board doesn't offer a new team, though the server takes one from an old screen. None of that changes a score.
- After the last day, anyone with no team is told that it's too late, in place of the steps for joining.

### Steps
- A usual day is 100 to 100,000 steps, and a day's count is 0 to 200,000. Targets are rounded up to a whole step.
- A count for "today" is refused if it arrives after that day has ended, as from a page that has fallen behind. The calendar still takes it.
- The calendar stops two weeks after this one, or at the last waiting or excused day if that's later.

### Teams
- Two teams in a challenge can't be given the same name. Case, the size of spaces and invisible characters make no difference, and i, I, İ and ı count as one letter. Other accents do make a difference, and so do look-alike letters from other alphabets. Two teams that were already saved with the same name can be edited without being renamed.
- Only an empty team can be deleted, and an empty team isn't in the race.
- Before the start, changing, withdrawing or sending back an approved usual day takes the walker off their team.
- Someone who is taken off their team keeps their counts and can see them, but can't enter more until they're placed again.
- "Place evenly" only places the walkers whom the coordinator's screen showed with no team.
- The teams board shows each walker's email address, so that namesakes can be told apart.

### Excused days
- A request that's refused for a day that has a count, or is waiting or excused, names the first such day.
- Withdrawing, declining or ending early frees the days, to be entered or asked for again. A note on declining is optional, and is up to 300 characters.
- Excused days beyond the last day are ignored while they lie there, and count again if it's moved later. A request is still approved whole, and its line gives all its days.
- A request stays waiting if its walker is taken off their team or disabled, and the server still takes its approval. Someone with no team can withdraw a request or end an excuse.
- The calendar and today's card mark waiting and excused days, and neither is a day to fill in. An excused day is left out of "Days with points", and neither breaks nor lengthens a streak. A walker who is excused today is left out of "Entered today". To all three, a day that's only waiting is a blank one.
- A walker's requests and their outcomes, including withdrawn ones, are on their first screen, and on their own page, which coordinators reach from the table of walkers or the race. Past challenges keep theirs.

### The race
- A score may dip when a new day begins. Each day on the chart is scored by the same rule, with the days up to it and the team's present walkers.
- The race explains each sum, as in "30 points ÷ 1.5 members (5 days excused)". It marks excused days apart from zeros.
- A line in its list gives the date in the challenge's time zone, who made the change, and what it was: a walker's old and new team, the old and new last day, or a walker's days that were excused or count again. People go by their current names, and teams by the names that they had then.
- It shows the latest five lines, newest first, with the rest a click away, and nothing if there are none. Past challenges keep their lists.
- It offers the results file for the challenge that it shows, whenever that has a team in the race. The file is named for the first day, as in results-2027-03-02.csv, and no number in it has a thousands separator.
