# Beat Your Usual Steps

This is a team walking challenge for colleagues. Each person is scored against their own usual day, so a beginner can contribute as much as a marathoner. It's a web app with its own server, written in Stet.

A walker earns 1, 2 or 3 points a day for beating their usual steps by 10%, 25% or 50%. Teams are ranked by points per member. Everyone who is signed in sees the race, but only the walker and the coordinators see a step count.

## Trying it

This takes you from an empty server to a first score. In the project's folder, run:

    ADMIN_EMAIL=kim@example.com ADMIN_PASSWORD=walk-every-day stet run --watch

The first build can take a few minutes. When it prints "Open http://127.0.0.1:8081", open that address.

1. Sign in as `kim@example.com`, with the password `walk-every-day`. Kim is the first coordinator.
2. Choose **Plan a challenge**. Name it Spring Stride, with today as its first day and any day next week as its last. Press **Plan the challenge**, and then **Confirm**, since it starts at once.
3. Open the same address in a private window, and choose **Create an account**. Enter `ann@example.com`, the name Ann and the password `one-more-mile`, and press **Join**. The terminal prints the mail that she'd be sent. Enter the code from it, and press **Join** again.
4. As Ann, enter 4000 for **Usual daily steps**, and press **Send for approval**.
5. As Kim, open **Walkers** and press **Approve**. Then open **Teams**, press **New team**, name it Hares, and press **Add team**. Press **Place evenly** to put Ann on it.
6. As Ann, enter 5000 for **Today's total steps**, and press **Save**. That's 25% over her usual day, so it earns 2 points. Open **Race**, where the Hares now have 2.00.

Everything is saved in the folder data/. To start afresh, stop the server and delete that folder.

## Running a challenge

**Before the start.** A coordinator plans a challenge of 1 to 100 days, which starts today or later. Its days begin and end in its own time zone, wherever a walker is. Colleagues create their own accounts, or are invited from "All accounts". Each declares their usual day, and a coordinator approves it and places them on a team. A coordinator can appoint others, and any of them can demote or disable the rest. A coordinator may walk too, once another has approved their usual day.

**During the race.** Walkers enter each day's count, and can fill in the days that they missed. A day that's left blank earns nothing, and its walker still counts as a member. Someone who is ill, injured or on leave can ask to be excused, and if a coordinator agrees, they count as just part of a member. Through the last day, latecomers can join, and a coordinator can change the last day, move a walker or take them off their team. A walker's points and excused days go with them. The race lists each move, each excuse and each change to the last day.

**At the end.** Once the last day has ended, the teams, dates and excuses are fixed. Missed days can be filled in for three more days, and then the results are final. A coordinator can then plan the next challenge, which begins with no walkers or teams.

Anyone who is signed in can download the results as a spreadsheet. A walker's file has only their own steps. A coordinator's has everyone's, so delete its last two columns before you pass it on.

NOTES.md has the finer rules.

## Limits

**It trusts the people who use it.**
- Anyone who can reach the site and confirm an email address may join, unless you change share/joining.stet. They then see every walker's name and points, and the dates on which each is excused.
- Approval is the only check on a usual day. A latecomer can choose theirs once they know their counts, and fill in the whole challenge on its last day.
- The app doesn't detect second accounts, so a coordinator with two can approve their own usual day or request.
- A coordinator can change the winner by moving a walker on the last day, or by ending the challenge early. The race lists both.
- A walker can clear a poor count and ask to be excused for that day. The request doesn't show that the day had a count.
- The race doesn't list changes of name. A team can be renamed until the results are final, and a person at any time.

**Some things may surprise a coordinator.**
- Placing a walker who has no team doesn't ask first, even in mid-race, and nor does "Place evenly". Either can change the standings. Only moving a walker who has a team asks.
- A request that nobody has decided by the end of the last day lapses, and its days earn nothing unless they're filled in.
- A disabled walker still counts as a member, and in "Entered today", until they're taken off their team.
- If the mail relay refuses an invitation, only the server's log says so. The account is still listed as invited.
- If one coordinator sends an invitation and another makes it a coordinator's, removing the second doesn't delete it.

**A few things are rough.**
- In the results file, a name that a spreadsheet would run or turn into a number, such as =1+1 or 007, gets a ' before it, which some spreadsheets show. A ' can also land inside a name, so "Smith,-Jr" becomes "Smith,'-Jr". A name such as "March 2", or one with a space before its =, gets none.
- Someone who ends a challenge with no team has no link to their old days or requests once the next is planned.
- A notice about unsaved typing quotes it as it was typed, even if it changes the direction of the words after it. If an unsaved date was put back when its field was locked, the notice gives the date that was put back.
- The server's clock has to be right. If it runs ahead, it can start a challenge early and for good. Setting it back can reopen the latest challenge, even after its results were final.

## Putting it online

Stet's support for web pages is still experimental. For a hosting service, run `stet release --verify --target x86_64-linux-gnu` and then `stet deploy docker`, which adds a Dockerfile and out/backup. Ship everything in out/, and give it these settings.
- HOST=0.0.0.0 serves other machines, and PORT is 8080 by default. HOSTS lists the names that people call it by, such as steps.example.com, separated by commas. The server refuses any other, apart from an address or a local name such as localhost.
- STET_BEHIND_PROXY=https says that a proxy in front of it handles TLS. With no proxy, as on a local network, set it to `none`. Passwords and cookies then travel unencrypted.
- DATA is the folder that it saves in, which has to be on a disk that lasts. After the first start, set DATA_THERE=1, so that it won't start empty if that disk is missing. Back it up with `out/backup --from FOLDER --to NEW_FOLDER`, and never with cp.
- ADMIN_EMAIL and ADMIN_PASSWORD add a coordinator, and a new server has none without them. Use an address that's yours, since its mail can reset the password. If no coordinator can sign in, a new address adds another.
- SMTP is the mail relay's HOST:PORT, and SMTP_LOGIN is user:password@HOST if it needs a login. MAIL_FROM is the sender's address, and SITE_URL is where a mail's links lead. SMTP=log prints each mail in place of sending it.

## What's proved, and what's only tested

Stet's prover shows that these promises hold for every call that the server can get.
- **Steps are private.** A count, a usual day or a request to be excused can only be read for its walker or a coordinator.
- **Points are fair.** A day earns 0 to 3 points, by the margins above, against the walker's own usual day.
- **Your days are your own.** Only the walker enters or clears a count, and entering a day again replaces the earlier one.
- **The bar can't move.** No account approves its own usual day, and an approved one can't change once the challenge starts.
- **Size gives no advantage.** Teams are ranked by their exact points per member, allowing for excused days.
- **Changes leave a record.** After the start, each change to a walker's team, an excuse or the last day saves exactly one line, which is never edited or removed.

The proofs are about the server, and the scoring that it shares with the page. Three things are only tested, wherever a promise needs them.
- **The page** is only tested. That covers what it shows, what it offers, and that it sends what was on the screen.
- **Today's date** in the challenge's time zone is only tested, including when the clocks change.
- **Names** are only tested. That covers having the right person's name beside each figure, and that no name changes how the words around it read.

The rest of this section is the detail, for looking things up. Each list is proved, and the paragraph after it says what's only tested.

### Steps and points
- Walking further never costs a point, and beating your usual day by the same share earns the same, however fit you are. The steps to go earn exactly one more point, and any fewer don't.
- A walker can enter any day of the challenge that has begun and isn't waiting or excused, if they're on a team and the results aren't final. Any other entry is refused, and so is one for "today" that arrives on another day. Entering or clearing a day changes nothing else.
- Each saved count is within its challenge's dates, and has just the points that it earns. An excused day never has one.
- A walker's diary has their saved usual day, their count and points for each day so far, their requests, and just the days that are waiting or excused.

Streaks, "Days with points", "Entered today" and the totals in the coordinators' list of walkers are only tested.

### A challenge's dates
- Only a coordinator plans or changes a challenge. A valid plan is accepted, but only once the one before is final. A challenge lasts 1 to 100 days, and neither end is ever set to a day that has passed. Changing it touches nothing else but the race's list.
- No plan or change starts a challenge at once, or moves its last day to today, unless the call says that it's confirmed.
- After the start, the first day and the time zone can't change.
- After the last day, the dates, who is on each team, and the requests and excuses can't change. Counts still can for three days, so the winner can too.
- Once the results are final, nothing in that challenge changes, except that people go by their current names.

It's only tested that a valid change is accepted and saves what was typed, and that the challenge and its teams can be renamed after the last day. So are the page's questions, which saves ask them, and its notices about unsaved typing.

### Usual days and teams
- Only the walker sets their usual day. A new figure is accepted unless the old one is locked or the results are final, and it then waits for approval.
- Only a coordinator approves a figure or sends it back, and never their own. The decision is refused if the figure has changed since they saw it, and a valid one is accepted.
- Only a coordinator makes teams and places walkers. Adding, editing or deleting a team changes nothing else. A valid move is accepted, and moves nobody else.
- Nobody is on a team without an approved usual day, and walkers can only take themselves off by giving up that approval. A disabled account is never put on a team, or moved to another.
- "Place evenly" places just those of the walkers shown who are approved, aren't disabled and have no team.

It's only tested that a valid team is accepted, that teams' names differ, that "Place evenly" is accepted and evens out the teams, and that a disabled account isn't listed or counted as waiting.

### Excuses
- A walker on a team can ask from the start through the last day, for days of the challenge that have no count and aren't waiting or excused. Any other request is refused. It's saved as it was sent, and changes nothing else. Only its walker can withdraw it, and only while it's waiting.
- Days are only excused when a coordinator approves someone else's waiting request, as they saw it, and then just the days that it asks for. No day is in two excuses. A valid decision is accepted, and declining changes nothing but the request.
- Ending an excuse early is the only way to change one, and only its walker or a coordinator can. A valid ending is accepted, and frees just the chosen day and those after it.

The limits on a reason, the day that a refusal names, and which requests are listed and counted as waiting are only tested.

### The race
- The race lists each team that has walkers once, with just those walkers, and the sums of their points and excused days so far.
- A team's place is one more than the number of teams with a higher score, by the rule in NOTES.md, and those are all listed above it. No score is over three points for each day so far. Excused days never lower a score, or more than double it.
- The score that the race and the file are given is the exact one, rounded to two decimals with halves up. So is the number of members for the race's sums.
- A saved line has the date, who made the change, and any days that it's about. No line is saved for any other kind of change.

The chart, the lengths on the track, each walker's last seven days, the order of a team's walkers and which team is marked as yours are only tested. So is that a move's line names the right teams, and that the race lists the saved lines, newest first.

### The results file
- The file is named for the challenge's first day, and no cell begins with a formula.
- It's made from a list that has each walker in the race once, in the race's order, with the race's place, points and excused days. That list has a walker's counts just when the reader is that walker or a coordinator.

Writing that list out is only tested. That covers each walker's one row, each figure's column, "Total steps" and "Best day", and keeping a name in one cell. No test opens the file in a spreadsheet.

### Privacy
- Other people's counts, usual days, requests and notes make no difference to what a walker gets from the race, its list of changes, the results file, the list of challenges or a diary, apart from their points and excused days.
- The same goes for the reply when a walker enters, clears, declares, asks, withdraws or ends an excuse.

Calls that aren't in src/privacy.stet are only tested, by playing a scene twice with different secrets and comparing what a colleague and a visitor get. Nothing checks how long a reply takes.

### Where the proofs stop
The proofs trust Stet's store, and its accounts for who is calling and who is disabled. It's only tested that a visitor is refused, that a walker can't read the coordinators' lists, and which invitations are deleted when a coordinator is removed. That only a coordinator sets someone else's name is checked on every change, and isn't proved.

"Final" and the end of the last day go by the server's clock. A challenge has started once that clock says so, or its start has been recorded. It's proved that no start is recorded early or forgotten, and only tested that the server records one within seconds.

"Is accepted" means that a call isn't refused. It could still fail with an internal error, and then saves nothing. That's only ruled out for reading a diary and entering a day from the calendar.

Many of the proofs need the saved rows to agree with one another, as src/validity.stet says. That's proved of a new server and of every change. Rows that another release saved are checked instead, and the server won't start if they fail. That those checks are enough is only tested.

### The tests
The tests read back the page's figures, lists and drawings. They cover stale screens, long names on a phone, right-to-left names, people acting at once, lost replies, crashes and restarts. src/model.tests compares the server with a plain model on generated challenges, in three time zones. src/readme.tests follows the steps under "Trying it", and test/office.py runs the built server with 200 walkers.

## Working on the code

The server is in src/ and the page is in site/. share/ has what both use, such as scoring and ranking. AGENTS.md says where to start, and what a change has to keep.

    stet prove --thorough             # proves the claims
    stet test --thorough --scripts    # needs Node 22.15 or later, Chromium and Python 3
    stet accept                       # records the saved types, after they change

The page uses the starter's look, and Stet's data tables, sortable board, dialogs, menus, toasts, tooltips, combobox, avatars and icons. It leaves out tabs, since each screen has an address of its own. The track and the calendar aren't data tables, since they're drawings with nothing to sort or filter. Nor are the race's list of changes and a walker's requests, which are sentences in a fixed order. The chart is drawn by hand, since this copy of Stet has no part for one.
