# Notes

## Open questions
- **Should giving an invitation the coordinator's role count as sending it?** For now it doesn't. So if Kim makes someone else's invitee a coordinator, and is then disabled, that link still works. The other coordinators can see it and delete it.

## Rules that always hold

### Who sees and does what
- A visitor who isn't signed in sees nothing of the challenge.
- Everyone who is signed in sees the team race: the teams, who is on them, their points, and the list of changes.
- Only the walker and the coordinators see a walker's step counts, their usual day, and any note about it.
- Only the walker declares their usual day, and only they enter or clear their steps.
- Only a coordinator plans a challenge, approves or sends back a usual day, makes teams and places walkers on them.
- Nobody approves their own usual day.

### The usual day
- Nobody is on a team without an approved usual day, or on two teams at once.
- A disabled account is never put on a team.
- An approval is for the figure that the coordinator saw. A new figure needs a new approval.
- An approved usual day can't change once the challenge starts, and can't be sent back or withdrawn either.
- Once a challenge has started, its first day and its time zone can't change, so it can't be made to start again.

### Points
- A day earns 1 point at 10% over the usual day, 2 at 25% and 3 at 50%, and never more than three.
- A day's points always follow from that day's count and the walker's own usual day.
- Entering a day again replaces the earlier count, even with a lower one.
- Steps are only entered by someone on a team, for a day of the challenge that has begun.
- A challenge's dates never move so as to leave out a day that has a count.
- Teams are ranked by points per member, so size gives no advantage.
- Once the last day has ended, who is on each team and the challenge's dates can't change.
- Once the results are final, nothing about that challenge changes, unless it's the latest and the server's clock is set back.
- A challenge can only be planned once the one before is final.

### Changes in mid-race
- After the start, every change to a walker's team or the last day has exactly one line in the race's list, and no line is ever edited or removed.
- A change that's refused, alters nothing or comes before the start makes no line.

## Other rules that people will notice
- Anyone who can reach the site and confirm an email address may join, and so see everyone's points.
- A coordinator may walk, once another has approved their usual day. The app doesn't detect second accounts.
- Approval is the only check on a usual day, also for a latecomer, who may know their earlier counts.
- One challenge runs at a time, for 1 to 100 days. It can start today, but not earlier. Each begins with no walkers or teams.
- Days begin and end in the challenge's time zone, wherever the walker is.
- The server's clock says what day it is. Once the server has seen a challenge start, setting that clock back doesn't undo the start or unlock a usual day, even if the clock was wrong.
- "Final" and the end of the last day go by the server's clock and aren't saved, since a wrong clock mustn't end a challenge for good.
- A count for "today" is refused if it arrives after that day has ended, as from a page that has fallen behind. The calendar still takes it.
- The last day can be moved until it has ended, but not to a day that has passed.
- Missed days can be filled in until three days after the last day. Then the results are final.
- In those three days, a coordinator can still rename the challenge or a team, add or delete an empty team, and review a usual day. None of that changes a score.
- A usual day is 100 to 100,000 steps, and a day's count is 0 to 200,000. Targets are rounded up to a whole step.
- A day that isn't entered earns nothing, and its walker still counts as a member of their team.
- Before the start, changing, withdrawing or sending back an approved usual day takes the walker off their team.
- Latecomers can join through the last day, and can fill in the days that they missed. After that, anyone with no team is told that it's too late, in place of the steps for joining.
- Someone who is taken off their team keeps their counts and can see them, but can't enter more until they're placed again.
- A coordinator can move a walker, or take them off their team, through the last day. Their points go with them.
- A line in the race's list gives the date in the challenge's time zone, the coordinator, and either the walker with their old and new team, or the old and new last day. People go by their current names, and teams by the names that they had then.
- The race shows the latest five lines, newest first, with the rest a click away, and nothing if there are none. Past challenges keep their lists. Changes that were made before the app kept lists aren't in them.
- "Place evenly" only places the walkers whom the coordinator's screen showed with no team.
- Disabling someone's account leaves them on their team, where the teams board marks them as disabled. They can be taken off through the last day, but not moved to another team.
- A disabled account isn't listed or counted as waiting, for approval or for a team, and "Place evenly" passes over it. The table of walkers says "Disabled" in place of "Waiting". Enabling the account lifts all this.
- When a coordinator is disabled or demoted, each unaccepted invitation of theirs that would make a coordinator is deleted, even if that role was given after it was sent. Invitations to walk stay, as do accepted ones and those saved with no sender.
- An invitation belongs to whoever sent it last. Changing its role doesn't make it someone else's.
- Teams in a challenge have different names, whatever their case or the size of their spaces. Only an empty team can be deleted, and an empty team isn't in the race.
- Teams with exactly the same points per member share a place. Ranking uses the exact figure, and the page shows two decimals.
