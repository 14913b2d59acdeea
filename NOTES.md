# Notes

## Open questions
None.

## Rules that always hold

### Who sees and does what
- A visitor who isn't signed in sees nothing of the challenge.
- Everyone who is signed in sees the team race: the teams, who is on them, their points, their excused days, and the list of changes.
- Only the walker and the coordinators see a walker's step counts, their usual day, and any note about it. That goes for the sum of their counts and the highest of them too, in any challenge.
- Only the walker and the coordinators see a request's reason, a note about it, or any request that wasn't approved.
- Only the walker declares their usual day, and only they enter or clear their steps.
- Only a coordinator plans a challenge, approves or sends back a usual day, makes teams and places walkers on them.
- Nobody approves their own usual day.

### The usual day
- Nobody is on a team without an approved usual day, or on two teams at once.
- A disabled account is never put on a team.
- An approval is for the figure that the coordinator saw. A new figure needs a new approval.
- An approved usual day can't change once the challenge starts, and can't be sent back or withdrawn either.
- Once a challenge has started, its first day and its time zone can't change, so it can't be made to start again.

### Saves that can't be undone
- The page never starts a challenge at once, or moves its last day to today, unless the coordinator has confirmed it. "Today" is in the time zone that's being saved, by the server's clock when the save arrives.
- Such a save asks once, and says what can't be undone. Cancelling saves nothing, and keeps what was typed. No other save asks, including one that's refused.

### Unsaved typing
- Once the page has said that a plan or change is saved, it never says that it may not have been, whether or not it asked first.
- Typing that wasn't saved is never lost without a word when someone else's save or the clock takes its form away. A notice quotes it, and any question about it is closed.

### Points
- A day earns 1 point at 10% over the usual day, 2 at 25% and 3 at 50%, and never more than three.
- A day's points always follow from that day's count and the walker's own usual day.
- Entering a day again replaces the earlier count, even with a lower one.
- Steps are only entered by someone on a team, for a day of the challenge that has begun.
- A challenge's dates never move so as to leave out a day that has a count.
- A team's score is its points, divided by its members less (its excused days so far ÷ the days so far), but never by less than half its members. "So far" includes today.
- Teams are ranked by that exact figure, so size gives no advantage. It never exceeds three points for each day so far.
- Every score that's shown or downloaded is the exact one, rounded to two decimals with halves going up. So are the members in the race's sums.
- Once the last day has ended, who is on each team and the challenge's dates can't change.
- Once the results are final, nothing about that challenge changes, unless it's the latest and the server's clock is set back.
- A challenge can only be planned once the one before is final.

### Excused days
- A day is excused only at its walker's request, with another person's approval as coordinator. Nobody declines their own request either.
- A decision is for the request that the coordinator saw.
- An excused day never has a count, and a day that's waiting takes none.
- A request is for days of the challenge, from someone on a team, with a reason of 1 to 200 characters that isn't blank. None of its days may have a count, or be waiting or excused already.
- Only the walker withdraws a request, and only while it's waiting.
- Only the walker or a coordinator ends an excuse early, by choosing which of its days is the first to count again. Choosing its first day cancels it.
- Asking, deciding and ending early are only possible from the start through the last day. After that, a request that's still waiting has lapsed, and its days can be filled in.

### Changes in mid-race
- After the start, every change to a walker's team or the last day has exactly one line in the race's list, and no line is ever edited or removed.
- Each approval of a request, and each early ending, has exactly one line too. Nothing else about a request makes one.
- A change that's refused, alters nothing or comes before the start makes no line.

### Names
- Whatever the name of a person, team or challenge holds, the rest of its sentence reads as written, on every screen.
- Arabic, Hebrew and Persian names are accepted, and read from right to left in their place in the sentence.

### The results file
- It has each walker in the race exactly once, in the race's order, and its places, scores, points and excused days agree with the race.
- "Total steps" is the sum of a walker's counts in that challenge, and "Best day" is the highest. Both are empty if they have no count, or if whoever downloads it may not see their counts. A count of 0 is a count.
- Wherever a coordinator is offered it, a note by the button says that theirs has everyone's step counts, and that its last two columns must go before it's passed on. Walkers don't get the note, since theirs has only their own steps.
- A name stays in one cell, and never runs as a formula.
- Downloading changes nothing that's saved.

## Other rules that people will notice
- Anyone who can reach the site and confirm an email address may join, and so see everyone's points.
- A coordinator may walk, once another has approved their usual day. The app doesn't detect second accounts.
- Approval is the only check on a usual day, also for a latecomer, who may know their earlier counts.
- One challenge runs at a time, for 1 to 100 days. It can start today, but not earlier. Each begins with no walkers or teams.
- Days begin and end in the challenge's time zone, wherever the walker is.
- The server's clock says what day it is. Once the server has seen a challenge start, setting that clock back doesn't undo the start or unlock a usual day, even if the clock was wrong.
- "Final" and the end of the last day go by the server's clock and aren't saved, since a wrong clock mustn't end a challenge for good.
- A count for "today" is refused if it arrives after that day has ended, as from a page that has fallen behind. The calendar still takes it.
- The last day can be moved until it has ended, but not to a day that has passed.
- When a challenge's date or time zone is locked, its field goes back to what's saved. If a question is open then, that waits for the answer, and confirming a change to the locked field is refused.
- Missed days can be filled in until three days after the last day. Then the results are final.
- In those three days, a coordinator can still rename the challenge or a team, delete an empty team, and review a usual day. The teams board no longer offers a new team, though the server still takes one from an old screen. None of that changes a score.
- A usual day is 100 to 100,000 steps, and a day's count is 0 to 200,000. Targets are rounded up to a whole step.
- A day that's neither entered nor excused earns nothing, and its walker still counts as a member of their team.
- Before the start, changing, withdrawing or sending back an approved usual day takes the walker off their team.
- Latecomers can join through the last day, and can fill in the days that they missed. After that, anyone with no team is told that it's too late, in place of the steps for joining.
- Someone who is taken off their team keeps their counts and can see them, but can't enter more until they're placed again.
- A coordinator can move a walker, or take them off their team, through the last day. Their points and their excused days go with them.
- A line in the race's list gives the date in the challenge's time zone, who made the change, and what it was: a walker's old and new team, the old and new last day, or a walker's days that were excused or count again. People go by their current names, and teams by the names that they had then.
- The race shows the latest five lines, newest first, with the rest a click away, and nothing if there are none. Past challenges keep their lists. Changes that were made before the app kept lists aren't in them.
- "Place evenly" only places the walkers whom the coordinator's screen showed with no team.
- Disabling someone's account leaves them on their team, where the teams board marks them as disabled. They can be taken off through the last day, but not moved to another team.
- A disabled account isn't listed or counted as waiting, for approval, for a team or to be excused, and "Place evenly" passes over it. The table of walkers says "Disabled" in place of "Waiting". Enabling the account lifts all this.
- When a coordinator is disabled or demoted, each unaccepted invitation of theirs that would make a coordinator is deleted, even if that role was given after it was sent. Invitations to walk stay, as do accepted ones and those saved with no sender.
- An invitation belongs to whoever sent it last. Changing its role, even to the coordinator's, doesn't count as sending it.
- A team can't be given the name of another in its challenge, by the rule in README.md. Two that were already saved with the same name stay, and can be edited without being renamed. Only an empty team can be deleted, and an empty team isn't in the race.
- A name is shown without any invisible characters that override or isolate a direction, and takes its direction from its first letter. It's saved, edited and downloaded as it was typed.
- Teams with exactly the same points per member share a place.
- The teams board shows each walker's email address, so that namesakes can be told apart.
- A score may dip when a new day begins. Each day on the chart is scored by the same rule, with the days up to it and the team's present walkers.
- The race explains each sum, as in "30 points ÷ 1.5 members (5 days excused)". It marks excused days apart from zeros.
- A request that's refused for a day that has a count, or is waiting or excused, names the first such day.
- Withdrawing, declining or ending early frees the days, to be entered or asked for again. A note on declining is optional, and is up to 300 characters.
- Excused days beyond the last day are ignored while they lie there, and count again if it's moved later. A request is still approved whole, and its line gives all its days.
- A request stays waiting if its walker is taken off their team or disabled, and can still be approved. Someone with no team can withdraw a request or end an excuse, but can't ask.
- Lapsing goes by the server's clock too. If that's set back, a lapsed request waits again, but can't be approved while one of its days has a count.
- The calendar and today's card mark waiting and excused days, and neither is a day to fill in. Excused days are left out of "Days with points", and neither break nor lengthen a streak. A day that's only waiting is a blank one to both. The calendar stops two weeks after this one, or at the last marked day if that's later.
- A walker's requests and their outcomes, including withdrawn ones, are on their first screen, and on their own page, which coordinators reach from the table of walkers or the race. Past challenges keep theirs.
- "Entered today", on a coordinator's first screen, leaves out walkers who are excused today. Those whose request is only waiting still count.
- Anyone who is signed in can download the results of the challenge that the race shows, whenever it has a team in it. The file is named for the first day, as in results-2027-03-02.csv, and has the figures as they stand when the button is pressed.
- In that file, scores have two decimals, and no number has a thousands separator. A name that a spreadsheet would run or turn into a number, such as =1+1 or 007, gets a ' before it, which some spreadsheets show.
- If the clock is set back, "Total steps" and "Best day" still take in the counts for later days, though "Points" is only for the days so far.
