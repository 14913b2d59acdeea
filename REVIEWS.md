# Reviews

## 2027-01-08, at e945feb

I found one small bug, and none that loses data, gives a wrong score or shows someone's steps.

### What I tried
- **The built server, with 500 walkers on 42 teams:** "Place evenly" and the download in Chromium, double clicks on Approve and Disable, entries at once, two coordinators removing each other at once, a visitor, a stranger, 3,000 requests from one walker, and kills and restarts with different ADMIN_EMAILs. The file's scores matched the screen's, a walker's file had only their own steps, and a coordinator's took 20 ms, with one count each.
- **Scenes:** counts such as 7,250 and 7.250 in four languages, a late save, typing left over midnight, years up to 9999, bad addresses, expired and disabled invitations, and random presses on the main screens in each phase.
- **37 odd names in the results file.** I read its text, since there's no spreadsheet here. So I didn't see what one makes of "March 2", or of "=1+1" after a space or a NUL, none of which gets a '.

### Bugs
1. **Small: two teams can have the same name, apart from case or a space.**
   - Input: on the teams board, add "IŞIK" and then "Işık", which is the same Turkish word. Or add "Owls", and then "Owls" followed by a zero-width space (U+200B), as pasted text can have.
   - Right answer: "Another team has that name." NOTES.md says that names differ "whatever their case or the size of their spaces", and "STRASSE" is refused after "Straße".
   - What it did: it added both teams each time. The two Owls read the same on the board.

### For the owner to decide
These follow NOTES.md, so they aren't bugs, but each could hurt someone. I saw each one. The scores start from March 11 in the ticket's cases, when the Owls lead the Hares by 18.00 to 15.00.
1. **A coordinator's file has everyone's steps, with no warning.** The ticket means it for a newsletter, and the same screen says "Step counts stay private."
2. **Anyone with an email address can join and watch.** A stranger with no usual day downloaded every name and each walker's number of excused days, and read the dates on which Bo is off.
3. **A coordinator can pick the winner on the last day.** Kim took Bo off the Hares on March 15, and they won by 20.00 to 18.00. The race does list the move.
4. **A coordinator can approve their own usual day from a second account.** Kim invited one, had it approve 100 steps, joined the Hares and filled in ten days of 150. They led by 20.00 to 18.00.
5. **A removed coordinator's promotion outlasts them.** Kim made someone else's invitee a coordinator, and was then disabled. The link still made a coordinator, who sees everyone's steps.
6. **Setting the server's clock back reopens final results.** With it moved from March 19 to 18, Bo filled in nine days, and the Hares won by 28.50 to 18.00.
7. **Names can change with no line in the list.** On March 16, Kim swapped the teams' names, so the final file has "Hares" in first place. Once it was final, Cy renamed himself "Kim" in it too.
8. **A bad day can become an excused one.** Di entered 100 steps, cleared them and asked to be excused. A request doesn't show that its day had a count, and approval took the Owls to 18.95.
9. **A team pays for what it can't control.** Bo's request for March 7 to 15 lapsed undecided, and those days stayed zeros. A disabled Bo still counts as a member, and in "Entered today", until he's taken off.
10. **Someone who ended with no team has no link to their old days or requests** once the next challenge is planned.
11. **A ' can land inside a name in the file.** "Us,@home" became "Us,'@home", and "Smith,-Jr" became "Smith,'-Jr". That keeps a formula from running, but NOTES.md only mentions a ' before a name.

### What's called proved
In a copy, I planted four slips together, and `stet prove` still passed: the shown score ignored excused days, every walker on a team had the same name, the file left out walkers with no points, and a line took its teams' names from the first challenge. The tests fail with them. README.md now says that these four things are only tested.
