# Reviews
All four bugs below have been fixed. So have two of the gaps: a refusal from the relay no longer loses an email, and a new last day asks before it cancels. README.md now gives the three days for which mail is tried. The other gaps are still open.

## 2027-01-08, at 6c2014d
Three bugs, and nothing was changed in the program. Al, Maya and *the pickup* are as in TICKET.md's cases.

### Bugs, worst first
**1. With a slow mail relay, a friend's last email says that it's off when it's on.**
- Input: the built server, with a relay that takes 20 seconds to greet one connection and answers the rest at once. Al has said yes to the pickup. Maya cancels it, and presses Undo 5 seconds later.
- Right: Al isn't left with word that it's off. The ticket's case 7 asks that for held-up mail, and NOTES.md says that such an email is dropped once "a canceled promise is back on".
- Seen: the relay got "It's back on" at 5 s, and "No longer needed" at 20 s, though it hadn't even answered by the time of the Undo. Nothing followed. The board says that Al is coming, so nobody may collect Sofia. Only the emails' Date headers show the true order.
- The reverse happens too. With Undo and then Cancel, Al's last email is "It's back on" for a request that's canceled.

**2. Undoing two cancels in the order that they were made can lose a promise.**
- Input: Al says yes to pickups on March 5 and March 8, and then lowers his limit to 1, which keeps both. Maya cancels March 5 and then March 8. She presses Undo on March 5 and then on March 8. Al does nothing meanwhile.
- Right: both promises stand again. The ticket says so, and NOTES.md says that one that's back on outlasts a lower limit. Al has no more than he had before the cancels. Pressing the two Undos in the other order does bring both back.
- Seen: March 8 lost Al's yes and his note, and with no other friend it ended as "nobody is left". Maya was emailed "The friend who said yes can no longer make it". "Look again" didn't reach Al, even after he raised his limit. NOTES.md's exception, "more promises that month than they had before the cancel", allows this if each cancel is taken alone, but README.md and the offer screen say that it takes a friend who has filled their month since.
- With Al's limit left at 4 and 100 searches going, the same four presses get the second Undo refused with "You have 100 searches going". It would start no search, and Al has taken on nothing. The other order works.

**3. A held-up email tells the family to let in someone who has withdrawn.** This is minor.
- Input: while mail is down, Ed asks to join and then withdraws. Mail comes back.
- Right: no email, since NOTES.md says that one that no longer applies is dropped.
- Seen: Maya got "Someone has asked to join your circle", with nobody waiting.

### For the owner to decide
Each of these was seen. Most are deliberate, but could hurt someone.
- **Undo can show a friend's limit, in a circle of any size.** Maya cancels Al's pickup and posts another, which he takes. Undo brings him back if his limit is 2, and doesn't if it's 1. This is NOTES.md's open question.
- **The family can tell who passed if they know that only one friend does that kind of help.** With four friends, of whom only Al offers pickups, his Pass turned the card to "nobody is left" at once.
- **Cancel and Undo can cost an urgent request its only friend.** Al, with a limit of 1, is being asked for today's pickup, and one for March 20 is waiting. After Cancel and an immediate Undo he's being asked for March 20 instead, and today's ends as "nobody is left" unless he passes on that in time. The same happens if the later one was simply posted first.
- **Undo puts a friend down even if they've made other plans since being told that it's off.** Al marked himself away that day, or said yes to another pickup at the same time, and the board again said that he was coming.
- **Mail is given up after three days, and neither README.md nor NOTES.md says so.** After an outage of 75 hours, Al was never emailed that his pickup on March 20 was canceled. After 70 hours he was.
- **A mail outage can rest a friend.** After three days of it, Al's only email was "We've stopped asking you for now", and the family's three requests had ended with nobody.
- **A disabled account's promises stay on the board** as "Al said yes", though he can't sign in to see the address or back out.
- **A friend can be asked again in a month that they've used up,** if they help with something that has no time, leave that evening and are let in again.
- **Anyone with the invitation link can flood the family's mail.** Asking and withdrawing 20 times sent 20 emails.

### Tried, with nothing found
- On the built server: a stranger, a friend and a visitor on the family's routes; eight Undos at once, after a kill and restart; titles with line breaks, NUL, markup and 80 emoji; dates from year 0 to 9999, and a time that the clocks skip; closing a circle after a bounced email. With ten daily repeats for a year, making one took under 40 ms.
- In scenes: double presses, and lost, late and repeated calls, on Undo and on making a repeat; a yes or a cancel that arrives while a confirmation is open; a reload and Back in a half-filled form; screens left open past midnight; ending a repeat in four zones whose clocks change near midnight.

### What's called proved
In a scratch copy, `stet prove` still passed with these four slips at once. The committed code has none of them, and README.md now says where those proofs stop.
- Cancel erases the note on a promise.
- Canceling a "nobody is left" card forgets whose turns ran out, so that Undo asks them.
- A thank-you ends every Undo in the circle.
- The "it's your turn" email has the home's address in it.

## 2027-01-08, a second review, at 24144de
This looked where the review above didn't. It found one minor bug, and nothing was changed in the program. The three bugs above are still open.

### Bug
**4. A held-up email that had stopped applying is sent after all, if the request changes again.** This is minor, and the screens stay right.
- Input: Al has said yes to the pickup. While mail is down, Maya cancels it and presses Undo, and then Al backs out. Mail comes back.
- Right: Al isn't told that it's canceled. NOTES.md says that such an email is dropped once "a canceled promise is back on", and the ticket's case 7 asks the same.
- Seen: Al got "No longer needed", which says "This has been canceled", while the board was still looking for a friend and Bo was being asked.
- A yes does it too. While mail is down, Al says yes and backs out, and Bo says yes. Maya should get one "Bo said yes: Pick up Sofia", and she got two, which reads as two days covered if it's a repeat.

### For the owner to decide
Each of these was seen. None is clearly against the rules, but each could hurt someone.
- **One refusal from the relay loses a cancellation for good.** The relay answered Al's "No longer needed" with `552 5.2.2 mailbox full`, and took all mail a second later. The server gave up after that one try, as it did for `550 Sending quota exceeded`. Maya had been told "We'll tell Al", and only the log says that he wasn't. He could still turn up at the school.
- **Three late-evening requests can rest a whole circle.** On three Mondays at 9:30 pm, Maya asked for 10:30 the next morning. Each time, all four friends' turns ran out between midnight and 6:30 am. After the third, all four were resting, and her next request, for nine days later, was "nobody is left" at once. She isn't told why.
- **A parent with a second account can tell who passed, in a circle of any size.** Maya lets her other address in as a friend, just behind Al in line. Its turn came at once when Al hadn't offered that help, after ten minutes when he passed, and after a day when he didn't answer. The offer screen warns only of "very few friends".
- **How long Undo takes can give a pass away.** Al has 40 promises, and has passed on one of two like requests. After 30 Cancels and Undos of each, the quicker one was the one that he'd passed on, in 38 of 40 trials. The difference is about 0.1 ms, on the same machine, and the Undos email friends, so it would be hard to do unnoticed.
- **A slip in "Last day" cancels a week of a repeat without asking.** On a weekday repeat with no promises yet, Maya entered March 2 for April 2. There was no confirmation and no Undo. She corrected it two seconds later, and March 3, 4, 5 and 8 stayed canceled and off the board.
- **A friend who helps and then leaves that evening sends someone else to do it again.** Al said yes to help with no time, and left the circle at 7 pm on its day. Maya was emailed "A change of plan", Bo was asked, and the history has no helper to thank.
- **Disabling the only parent doesn't stop their repeats.** Al was still asked, said yes and was reminded, week after week, with nobody able to see the board or stop it. README.md offers disabling as the way to stop an account from adding requests.
- **The home's time zone is never shown again, and can't be changed.** It starts as the device's, which is wrong if the deployed parent sets the circle up. A friend in New York saw a Chicago pickup as "3:05 PM", above "Moves on Monday at 3:45 PM", with no zone on either.
- **One parent's mail trouble keeps a circle from closing.** With the relay putting off only the other parent's mail, and every friend told, closing was refused with "We're still emailing your friends".
- **A closed circle's address and gate code stay in the data folder for about a day,** even through a restart. In a scene they were there after 24 hours, and gone after 28.
- Two small things: searching the history for "Nobody" finds none of the rows that say "Nobody was left", and a friend's name with a right-to-left override in it turns the rest of the Stop confirmation backward.

### Tried, with nothing found
- Old data, on built servers: folders from c627c98, 5c02976 and a0451f1, with promises, turns, a pass, a cancel and unsent mail, and a repeat in the last. Also each data file cut short or removed, a second server on the same folder, and a restart with no mail settings.
- Mail: a relay that keeps putting off two people, which held up nobody else; international and mixed-case addresses; titles that look like mail encodings; a thank-you with a lone dot, or 1,000 characters on one line.
- Two at once, 40 times in all: parents who remove each other or both leave, and a yes against closing the circle.
- Size: 30 friends, 3,600 requests and ten daily repeats. The slowest change that I timed, a friend leaving, took 0.8 s.
- Staff: inviting an address that has an account, joining with one that's invited, and withdrawing or inviting again someone of a higher rank.
- The page: five browser languages, odd time zones, the longest names on a phone, 600 random steps in Chromium, two people editing one offer or home, two thank-yous at once, a turn that runs out under an open confirmation, and Back after being removed. An open board was sent no more after a pass than without one.

Not tried: `stet release`, Docker and backups, or a relay with TLS and a login.
