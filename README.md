# Beat Your Usual Steps

A team walking challenge that's scored against each person's own usual day, so a beginner can contribute as much as a marathoner. It's a web app with its own server, written in Stet.

A coordinator plans a challenge, approves each colleague's usual daily steps, and places them on teams. Walkers enter each day's count, and earn 1, 2 or 3 points for beating their usual day by 10%, 25% or 50%. Teams are ranked by points per member. Someone who is ill, injured or on leave can ask to be excused, and then counts as just part of a member. Anyone can download the race's results as a spreadsheet, in which a walker gets only their own steps. A coordinator gets everyone's, and is told to delete them before passing it on. NOTES.md has all the rules, and any question that's still open.

Two teams in a challenge can't be given the same name. Case, the size of spaces and invisible characters make no difference, and i, I, İ and ı count as one letter. Other accents do make a difference, and so do look-alike letters from other alphabets, so "Owls" can race both "Öwls" and an "Owls" that begins with a Cyrillic О.

## Starting it

    ADMIN_EMAIL=you@example.com ADMIN_PASSWORD=… stet run --watch

Open http://127.0.0.1:8081, sign in with those to be the first coordinator, and plan a challenge. Colleagues create their own accounts, with a code that's mailed to them. `stet run` prints that mail, and so does a built server if SMTP=log. The server also starts with no settings, but then has no coordinator. A coordinator can appoint others, and any of them can demote or disable the rest, which also deletes that person's unaccepted invitations to be a coordinator.

    stet prove --thorough             # proves the claims
    stet test --thorough --scripts    # needs Node 22.15 or later, Chromium and Python 3
    stet accept                       # records the saved types, after they change

src/ is the server. Start at state.stet for the data, rules.stet for its rules, and access.stet for who sees step counts and requests. site/ is the page, and share/ has what both use, such as scoring and ranking.

## What's proved, and what's only tested

The proofs are about the server, and the scoring that it shares with the page. Three things are only tested, wherever a rule below needs them:
- **The page:** what it shows, what it offers, and that it sends what was on the screen.
- **Today's date** in the challenge's time zone, including when the clocks change.
- **Names:** that the right person's name is beside each figure, in the race, its list of changes, a diary and the results file, and that no name changes how the words around it read.

| Proved | Only tested |
|-|-|
| **Points.** A day earns 0 to 3 points, by the margins above. Walking further never costs a point. Beating your usual day by the same share earns the same, however fit you are | |
| **The next point.** The steps to go earn exactly one more point, and any fewer don't | |
| **Entering a day.** Only the walker enters or clears their steps. They can enter any day of the challenge that has begun and isn't waiting or excused, if they're on a team and the results aren't final. Any other entry is refused, and so is one for "today" that arrives on another day. An entry replaces that day's count. Entering or clearing a day changes nothing else | |
| **Saved counts.** Each is within its challenge's dates, and has just the points that it earns against its walker's usual day. An excused day never has one | |
| **A walker's diary** has their saved usual day, their count and points for each day so far, their requests, and just the days that are waiting or excused | The totals in the coordinators' list of walkers, "Entered today", "Days with points" and streaks |
| **Planning.** Only a coordinator plans or changes a challenge. A valid plan is accepted, but only once the one before is final, and if it starts today, only once it's confirmed. A challenge lasts 1 to 100 days, and neither end is ever set to a day that has passed. Changing it touches nothing else but the race's list | That a valid change is accepted, and saves what was typed |
| **Asking first.** No plan or change starts a challenge at once, or moves its last day to today, unless the call says that it's confirmed | That the page only says so after asking, what the question says, and that no other change asks. That a saved plan or change gets no notice about unsaved typing, and that an unsaved one does when its form goes away |
| **After the start,** an approved usual day, the first day and the time zone can't change | |
| **After the last day,** the dates, who is on each team, and the requests and excuses can't change. Counts still can for three days, so the winner can too | That the challenge and its teams can still be renamed |
| **Once the results are final,** nothing in that challenge changes, except that people go by their current names | |
| **Declaring a usual day.** Only the walker sets their figure. A new one is accepted unless the old one is locked or the results are final, and it then waits for approval | |
| **Approving it.** Only a coordinator approves a figure or sends it back, and never their own. The decision is refused if the figure has changed since they saw it, and a valid one is accepted | |
| **Teams.** Only a coordinator makes teams and places walkers. Adding, editing or deleting a team changes nothing else. Nobody is on a team without an approved usual day, and walkers can only take themselves off by giving up that approval. A valid move is accepted, and moves nobody else | That a valid team is accepted, and that teams' names differ |
| **"Place evenly"** places just those of the walkers shown who are approved, aren't disabled and have no team | That it's accepted, and evens out the teams |
| **A disabled account** is never put on a team, or moved to another | That it isn't listed or counted as waiting |
| **Asking to be excused.** A walker on a team can ask from the start through the last day, for days of the challenge that have no count and aren't waiting or excused. Any other request is refused. It's saved as it was sent, and changes nothing else. Only its walker can withdraw it, and only while it's waiting | The limits on a reason, and that a refusal names the first day that's taken |
| **Deciding a request.** Days are only excused when a coordinator approves someone else's waiting request, as they saw it, and then just the days that it asks for. No day is in two excuses. A valid decision is accepted, and declining changes nothing but the request | Which requests are listed and counted as waiting |
| **Ending an excuse early** is the only way to change one, and only its walker or a coordinator can. A valid ending is accepted, and frees just the chosen day and those after it | |
| **The list of changes.** After the start, each change to a walker's team, an excuse or the last day saves exactly one line. It has the date, who made the change, and any days that it's about. No other line is saved, and none is edited or removed | That a move's line names the right teams, and that the race lists the saved lines, newest first |
| **The race** lists each team that has walkers once, with just those walkers, and the sums of their points and excused days so far. A team's place is one more than the number of teams with a higher score, by the rule in NOTES.md, and those are all listed above it. No score is over three points for each day so far. Excused days never lower a score, or more than double it | The chart, each walker's last seven days, the order of a team's walkers, and which team is marked as yours |
| **Rounding.** The score that the race and the file are given is the exact one, rounded to two decimals with halves up. So is the number of members for the race's sums | The lengths on the track and the chart, which are drawn from floats |
| **The results file** is named for the challenge's first day. It's made from a list that has each walker in the race once, in the race's order, with the race's place, points and excused days. That list has a walker's counts just when the reader is that walker or a coordinator. No cell begins with a formula | Writing that list out: that each walker gets one row, with each figure in its column and a name in one cell, and that "Total steps" and "Best day" are right. That a coordinator gets the note about passing it on. No test opens the file in a spreadsheet |
| **Privacy.** Counts, usual days, requests and notes can be read only for their walker or a coordinator. Other people's make no difference to what a walker gets from the race, its list of changes, the results file, the list of challenges or a diary, apart from their points and excused days. The same goes for the reply when a walker enters, clears, declares, asks, withdraws or ends an excuse | Calls that aren't in src/privacy.stet. Tests play a scene twice with different secrets, and compare what a colleague and a visitor get. Nothing checks how long a reply takes |

**Where the proofs stop.**
- They trust Stet's store, and its accounts for who is calling and who is disabled. That a visitor is refused, and that a walker can't read the coordinators' lists, is only tested.
- "Never their own" and "someone else's" go by account, so they don't stop a coordinator who has two.
- A challenge has started once the server's clock says so, or its start has been recorded. It's proved that no start is recorded early or forgotten. That the server records one within seconds is only tested.
- "Final" and the end of the last day go by the server's clock and aren't saved, so that a wrong clock can't end a challenge for good. Setting it back can therefore reopen the latest challenge, with its counts, teams, last day, excuses and lapsed requests. Earlier challenges stay closed.
- "Is accepted" means that a call isn't refused. It could still fail with an internal error (a panic), and then saves nothing. That's only ruled out for reading a diary and entering a day from the calendar.
- Many of the proofs need the saved rows to agree with one another, as src/validity.stet says. That's proved of a new server and of every change. Rows that another release saved are checked instead, and the server won't start if they fail. That those checks are enough is only tested.
- Downloading the results changes nothing, because it's a query, and the compiler doesn't let a query change the store.
- That only a coordinator sets someone else's name is checked on every change, and isn't proved.
- Which invitations are deleted when a coordinator is disabled or demoted is only tested.

Tests read back the page's figures, lists and drawings, and cover stale screens, long names on a phone, right-to-left names on each screen, people acting at once, lost replies, crashes and restarts. src/model.tests compares the server, including its results file, with a plain model on generated challenges, in three time zones, with changes to usual days, approvals, teams, requests, excuses, dates, accounts and the clock. test/office.py runs the built server with 200 walkers.

## Stet's parts

The page uses the starter's look, data tables, the sortable board, dialogs, menus, toasts, tooltips, the combobox, avatars and icons. It leaves out tabs, since each screen has an address of its own. The track and the calendar aren't data tables, since they're drawings with nothing to sort or filter, and this copy of Stet has no part for a chart. Nor are the race's list of changes and a walker's requests, which are sentences in a fixed order.

The Challenge screen asks its questions in a `dialog.AlertDialog`, whose Confirm sends the form again. With `dialog.confirm`, Stet would quote a confirmed save as unsaved typing, since the server refused its first try.

site/catalogs/en.json rewords Stet's message about someone else's edit, so that no words follow the name that it quotes. Its notices about your own unsaved typing still quote that as it was typed. But if an unsaved date was put back when its field was locked, they give the date that was put back.

## Putting it online
Stet's pages are experimental, and `stet doc KNOWN.pages` lists their known bugs.

For a hosting service, run `stet release --verify --target x86_64-linux-gnu` and then `stet deploy docker`, which adds a Dockerfile and out/backup. Ship everything in out/, and give it these settings. `stet doc DEPLOY BACKUPS` has the rest.
- HOST=0.0.0.0 serves other machines, and PORT is 8080 by default. HOSTS lists the names that people call it by, separated by commas, such as notes.example.com or a router's nas.lan or nas.fritz.box. The server refuses any other, apart from an address or a local name such as localhost.
- STET_BEHIND_PROXY=https says that a proxy in front of it handles TLS. With no proxy, as on a local network, set it to `none`. Passwords and cookies then travel unencrypted.
- DATA is the folder that it saves in, which has to be on a disk that lasts. After the first start, set DATA_THERE=1, so that it won't start empty if that disk is missing. Back it up with `out/backup --from FOLDER --to NEW_FOLDER`, and never with cp.
- ADMIN_EMAIL and ADMIN_PASSWORD add a coordinator. Use an address that's yours, since its mail can reset the password. If no coordinator can sign in, a new address adds another.
- SMTP is the mail relay's HOST:PORT, and SMTP_LOGIN is user:password@HOST if it needs a login. MAIL_FROM is the sender's address, and SITE_URL is where a mail's links lead.
