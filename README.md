# Beat Your Usual Steps

A team walking challenge that's scored against each person's own usual day, so a beginner can contribute as much as a marathoner. It's a web app with its own server, written in Stet.

A coordinator plans a challenge, approves each colleague's usual daily steps, and places them on teams. Walkers enter each day's count, and earn 1, 2 or 3 points for beating their usual day by 10%, 25% or 50%. Teams are ranked by points per member. Someone who is ill, injured or on leave can ask to be excused, and then counts as just part of a member. Anyone can download the race's results as a spreadsheet, in which a coordinator gets everyone's steps and a walker only their own. NOTES.md has all the rules, and any question that's still open.

## Starting it

    ADMIN_EMAIL=you@example.com ADMIN_PASSWORD=… stet run --watch

Open http://127.0.0.1:8081, sign in with those to be the first coordinator, and plan a challenge. Colleagues create their own accounts, with a code that's mailed to them. `stet run` prints that mail, and so does a built server if SMTP=log. The server also starts with no settings, but then has no coordinator. A coordinator can appoint others, and any of them can demote or disable the rest, which also deletes that person's unaccepted invitations to be a coordinator.

    stet prove --thorough             # proves the claims
    stet test --thorough --scripts    # needs Node 22.15 or later, Chromium and Python 3
    stet accept                       # records the saved types, after they change

src/ is the server. Start at state.stet for the data, rules.stet for its rules, and access.stet for who sees step counts and requests. site/ is the page, and share/ has what both use, such as scoring and ranking.

## What's proved, and what's only tested

| Proved | Only tested |
|-|-|
| A day earns 0 to 3 points, by the margins above. Walking further never costs a point, and beating your usual day by the same share earns the same, however fit you are | |
| The steps to the next point earn exactly one more point, and any fewer don't | That the page shows that figure for today's count |
| An entry is accepted just when its walker is on a team, its day is one of the challenge's that has begun and is neither waiting nor excused, and the results aren't final. It replaces that day's count. One that's sent as today's is only accepted on that day. Neither entering nor clearing a day changes anything else | |
| Every change leaves each saved count within its challenge's dates, and with just the points that it earns against its walker's usual day | |
| A diary has the walker's saved usual day, their saved count and points for each day so far, their requests, and just the days that are waiting or excused | The totals in the coordinators' list of walkers, "Entered today", the calendar's marks, "Days with points" and streaks |
| No mutation changes an approved usual day, the first day or the time zone once the challenge has started, or anything in a challenge whose results are final | Working out today's date in the challenge's time zone, including when the clocks change |
| Once the last day has ended, no mutation changes who is on a team, or anything about the challenge but its name | That renaming is still accepted, and that the screens say what's fixed and stop offering it |
| A challenge is only planned once the one before is final, and only the latest can change. Each lasts 1 to 100 days, and neither end is ever set to a day that has passed. A valid plan is accepted. A change saves the challenge that it replies with, and nothing else but its line in the race's list | That a valid change of dates is accepted, and that its reply has what was typed |
| Only the walker sets their usual figure and their steps. A new figure is accepted unless the old one is locked or the results are final, and it waits for approval | |
| Only a coordinator plans a challenge, makes teams, places walkers or approves a usual day, and never their own. Nobody is on a team without an approved one, and a walker can only leave theirs by giving up that approval. Adding, editing or deleting a team changes nothing else. A valid move is accepted, and moves nobody else. "Place evenly" places just those walkers whom the page sends, if they're approved, aren't disabled and have no team | That a valid team is accepted, that teams' names differ, and that "Place evenly" sends those whom it showed, is accepted, and evens out the teams |
| No mutation puts a disabled account on a team, or moves it to another | That it isn't listed or counted as waiting, and is marked on the board |
| A request is accepted just when its walker is on a team, it's from the start through the last day, and its days are the challenge's, with none that has a count or is waiting or excused. It's saved as it was sent, and changes nothing else. Only its walker withdraws it, and can just while it's waiting | The limits on a reason, and that a refusal names the first day that's taken |
| A day is only excused when a coordinator approves another person's waiting request, as the page sent it, and for just its days. No day is in two excuses. A valid decision is accepted, and declining changes nothing but the request | Which requests are listed and counted as waiting, and that the page sends the one that it showed |
| An excuse only changes when its walker or a coordinator ends it early, which frees just the chosen day and those after it. A valid ending is accepted. No request or excuse changes before the start or after the last day | That a lapsed request is shown as such, and the warnings about it |
| An excused day never has a count | |
| After the start, each change to a walker's team, an excuse or the last day saves exactly one line, with today's date, who made it, and the old and new team or day, or the days that were excused or freed. No other line is saved, and none is edited or removed | That the race shows the saved lines, newest first and with people's current names |
| An approval is for the figure that the coordinator's page sends, and is refused if that's no longer what's saved. A valid one is accepted. The same goes for sending a figure back | That the page sends the figure that it showed |
| The race lists each team that has walkers once, with just those walkers, and the sums of their saved points and excused days for the days so far. A team's rank is one more than the number of teams with a higher exact score, by the rule in NOTES.md, and they're all listed above it. No score is over three points for each day so far. Excused days never lower a score, or more than double it | The rounded figures that the page shows, the chart's daily scores, each walker's last seven days, the order of a team's walkers, and which team is marked as yours |
| The results file is named for the challenge's first day, and is written from one row for each walker in the race and nobody else, in the race's order. Each row has the race's place, score, points and excused days, and the walker's saved counts if the reader is that walker or a coordinator. No cell starts a formula | Turning those rows into text: the order of the columns, adding up the counts and picking the highest, rounding the score, and that a name reads back from one cell. That the button is there when it should be, and saves that file |
| A saved count, usual day, request or note can be opened only for its walker or a coordinator. Apart from the points that they earn and the days that are excused, other people's make no difference to a walker's reply or refusal from the race, its list of changes, its results file, the list of challenges or any diary, or when they enter, clear, declare, ask, withdraw or end an excuse | The other routes, and any that's left out of src/privacy.stet. Scenes are played twice with different counts, usual days, requests and notes, and the replies to a colleague and a visitor are compared. Nothing checks how long a reply takes |

**Where the proofs stop.**
- They trust Stet's store, and its accounts for who is calling and who is disabled. That a visitor is refused, and that a walker can't read the coordinators' lists, is only tested.
- A challenge has started once the server's clock says so, or its start has been recorded. It's proved that no start is recorded early or forgotten. That the server records one within seconds is only tested.
- "Final" and the end of the last day go by the server's clock and aren't saved, so that a wrong clock can't end a challenge for good. Setting it back can therefore reopen the latest challenge, with its teams, its last day, its excuses and its lapsed requests.
- Apart from reading a diary and entering a day from the calendar, a call isn't proved never to panic. One that does saves nothing.
- The proofs about diaries, private replies and panics, and that teams are fixed after the last day, each move has a line, an excused day has no count and no score is over three a day, need the saved rows to agree as src/validity.stet says. That's proved of a new server and of every change. Rows that another release saved are checked at run time instead, and the server won't start if they fail. That those checks are enough is only tested.
- Downloading the results is a query, which the compiler doesn't let change the store. A test also compares the saved rows before and after.
- That only a coordinator sets someone else's name is checked at run time, on every change.
- Which invitations are deleted when a coordinator is disabled or demoted is only tested, by examples and against a plain model.
- Nothing about the page is proved.

Tests read back the page's figures, lists and drawings, and cover stale screens, long names on a phone, people acting at once, lost replies, crashes and restarts. src/model.tests compares the server, including its results file, with a plain model on generated challenges, in three time zones, with changes to usual days, approvals, teams, requests, excuses, dates, accounts and the clock. test/office.py runs the built server with 200 walkers.

## Stet's parts

The page uses the starter's look, data tables, the sortable board, dialogs, menus, toasts, tooltips, the combobox, avatars and icons. It leaves out tabs, since each screen has an address of its own. The track and the calendar aren't data tables, since they're drawings with nothing to sort or filter, and this copy of Stet has no part for a chart. Nor are the race's list of changes and a walker's requests, which are sentences in a fixed order.

## Putting it online
Stet's pages are experimental, and `stet doc KNOWN.pages` lists their known bugs.

For a hosting service, run `stet release --verify --target x86_64-linux-gnu` and then `stet deploy docker`, which adds a Dockerfile and out/backup. Ship everything in out/, and give it these settings. `stet doc DEPLOY BACKUPS` has the rest.
- HOST=0.0.0.0 serves other machines, and PORT is 8080 by default. HOSTS lists the names that people call it by, separated by commas, such as notes.example.com or a router's nas.lan or nas.fritz.box. The server refuses any other, apart from an address or a local name such as localhost.
- STET_BEHIND_PROXY=https says that a proxy in front of it handles TLS. With no proxy, as on a local network, set it to `none`. Passwords and cookies then travel unencrypted.
- DATA is the folder that it saves in, which has to be on a disk that lasts. After the first start, set DATA_THERE=1, so that it won't start empty if that disk is missing. Back it up with `out/backup --from FOLDER --to NEW_FOLDER`, and never with cp.
- ADMIN_EMAIL and ADMIN_PASSWORD add a coordinator. Use an address that's yours, since its mail can reset the password. If no coordinator can sign in, a new address adds another.
- SMTP is the mail relay's HOST:PORT, and SMTP_LOGIN is user:password@HOST if it needs a login. MAIL_FROM is the sender's address, and SITE_URL is where a mail's links lead.
