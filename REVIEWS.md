# Reviews

## 2027-01-08, at e945feb

I found one small bug, and none that loses data, gives a wrong score or shows someone's steps.

### What I tried
- **The built server, with 500 walkers on 42 teams:** "Place evenly" and the download in Chromium, double clicks on Approve and Disable, entries at once, two coordinators removing each other at once, a visitor, a stranger, 3,000 requests from one walker, and kills and restarts with different ADMIN_EMAILs. The file's scores matched the screen's, a walker's file had only their own steps, and a coordinator's took 20 ms, with one count each.
- **Scenes:** counts such as 7,250 and 7.250 in four languages, a late save, typing left over midnight, years up to 9999, bad addresses, expired and disabled invitations, and random presses on the main screens in each phase.
- **37 odd names in the results file.** I read its text, since there's no spreadsheet here. So I didn't see what one makes of "March 2", or of "=1+1" after a space or a NUL, none of which gets a '.

### Bugs
1. **Small: two teams can have the same name, apart from case or a space.**
   - Input: on the teams board, add "IŞIK" and then "Işık", which is the same Turkish word. Or add "Owls", and then "Owls" followed by a zero-width space (U+200B), as pasted text can have.
   - Right answer: "Another team has that name." NOTES.md says that names differ "whatever their case or the size of their spaces", and "STRASSE" is refused after "Straße".
   - What it did: it added both teams each time. The two Owls read the same on the board.

### For the owner to decide
These follow NOTES.md, so they aren't bugs, but each could hurt someone. I saw each one. The scores start from March 11 in the ticket's cases, when the Owls lead the Hares by 18.00 to 15.00.
1. **A coordinator's file has everyone's steps, with no warning.** The ticket means it for a newsletter, and the same screen says "Step counts stay private."
2. **Anyone with an email address can join and watch.** A stranger with no usual day downloaded every name and each walker's number of excused days, and read the dates on which Bo is off.
3. **A coordinator can pick the winner on the last day.** Kim took Bo off the Hares on March 15, and they won by 20.00 to 18.00. The race does list the move.
4. **A coordinator can approve their own usual day from a second account.** Kim invited one, had it approve 100 steps, joined the Hares and filled in ten days of 150. They led by 20.00 to 18.00.
5. **A removed coordinator's promotion outlasts them.** Kim made someone else's invitee a coordinator, and was then disabled. The link still made a coordinator, who sees everyone's steps.
6. **Setting the server's clock back reopens final results.** With it moved from March 19 to 18, Bo filled in nine days, and the Hares won by 28.50 to 18.00.
7. **Names can change with no line in the list.** On March 16, Kim swapped the teams' names, so the final file has "Hares" in first place. Once it was final, Cy renamed himself "Kim" in it too.
8. **A bad day can become an excused one.** Di entered 100 steps, cleared them and asked to be excused. A request doesn't show that its day had a count, and approval took the Owls to 18.95.
9. **A team pays for what it can't control.** Bo's request for March 7 to 15 lapsed undecided, and those days stayed zeros. A disabled Bo still counts as a member, and in "Entered today", until he's taken off.
10. **Someone who ended with no team has no link to their old days or requests** once the next challenge is planned.
11. **A ' can land inside a name in the file.** "Us,@home" became "Us,'@home", and "Smith,-Jr" became "Smith,'-Jr". That keeps a formula from running, but NOTES.md only mentions a ' before a name.

### What's called proved
In a copy, I planted four slips together, and `stet prove` still passed: the shown score ignored excused days, every walker on a team had the same name, the file left out walkers with no points, and a line took its teams' names from the first challenge. The tests fail with them. README.md now says that these four things are only tested.

## 2027-01-08, at eae7926

This looked where the review above didn't. I found two small bugs, and none that loses data, gives a wrong place or shows someone's steps.

### What I tried
- **A full challenge on the built server:** 500 walkers on 42 teams, with a count or an excuse on each of 100 days. Every figure in the coordinator's file matched my own sums, and it took 50 ms. I planned it in the past with an altered copy, and entered the days with the real build.
- **60 pages open on that challenge,** with an entry each second. Entries took under 20 ms, and every page kept up, even with the server on one core. While Chromium shared the server's cores, 18 reads of the race got a 503. With cores of its own, none did.
- **The saved data:** an upgrade from 60399b8 kept it, and a folder reached through a link worked. The server refused to start on a file that was cut short, altered, emptied or missing. So did a second server on the same folder, and the old release on newer data. The log had no count, reason or password.
- **Mail:** a relay that was down until after a restart, a refused address among good ones, a deleted invitation, an invitee who tries to join by the form, a reset link after a change of password, and the link that `stet run` prints.
- **A shared or stale browser:** Back after signing out or being demoted, a session that ends over a typed reason, typing left in a closed tab overnight, a dialog left open into the next challenge, settings that change while they're edited, two quick moves with a lost reply, and a download while offline.
- **Other text:** Arabic and Persian digits, an Arabic name, and HTML in a name.

I didn't try `stet release` or a backup, and there's still no spreadsheet here.

### Bugs
The inputs start from March 11 in the ticket's cases, when the Owls lead the Hares by 18.00 to 15.00.
1. **Small: a person's name can scramble the race's list of changes for everyone.**
   - Input: Kim takes Bo off the Hares, and then changes her name to "Kim" followed by a right-to-left override (U+202E), which is invisible.
   - Right answer: the line still reads "Kim moved Bo from Hares to no team", or the name is refused. NOTES.md says that a line gives who made the change and what it was, and that no line is ever edited.
   - What it did: Chromium drew the rest of each of her lines backwards, as in "Kimmaet on ot seraH morf oB devom". A walker can do the same to the lines about them: Bo's excuse for March 7 to 10 read "Kim excused Bo01 raM ,deW ot 7 raM ,nuS rof". The saved lines are intact.
2. **Very small: a score that ends in exactly half a hundredth is sometimes rounded down.**
   - Input: on March 12, move Cy and Di to the Hares, and excuse Bo for March 7 to 10. Ann enters 4,400 for today, and the other three enter 5,000.
   - Right answer: 20.08. The score is 73 ÷ (4 − 4/11), which is exactly 20.075, and that's 20.08 whether halves go up or to the even digit. With 69 points, the same team's 18.975 is shown as 18.98.
   - What it did: the race and the file both say 20.07. Places aren't affected.

### For the owner to decide
These aren't bugs, and aren't in the list above. I saw each one.
1. **Placing a walker in mid-race changes the standings with no warning,** though moving one asks first. Kim put Ed on the Owls, who fell from 18.00 to 12.00 and lost the lead. "Place evenly" doesn't ask either, and took the Hares from 15.00 to 10.00.
2. **A latecomer can decide the race on its last day,** with a usual day that they choose after seeing their counts. The Owls led by 28.00 to 27.00 on March 15. Fay declared 3,000, was approved, joined the Hares and filled in 14 days of 4,500, which put them ahead by 32.00 to 28.00.
3. **A slip in a date can't be undone, and nothing asks first.** On March 1, Kim changed the first day to March 1, which started the challenge at once and for good. In another run, on March 11, she changed the last day to March 11, and the next day couldn't move it back. A coordinator could also do that while their own team is ahead.
4. **A server clock that's briefly ahead locks a challenge early.** With the clock put right, Ann's screen said both "Starts in 20 days" and "It's locked, since the challenge has started". Kim couldn't move the first day.
5. **A coordinator isn't told that an invitation was refused by the mail relay.** Only the server's log says so, and the account is still listed as invited.
