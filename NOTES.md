# Notes

## Rules that always hold
A *circle* is one family and its friends. Anyone with an account may start one.

| Who | May see | May do |
|-|-|-|
| The family | Their requests, and for each only that the search continues, who said yes or that nobody is left. Their repeats. Who is in the circle | Ask, cancel, undo a cancel, and thank. Skip a repeat's days, move its last day or stop it. Let people in and remove them. Edit their home's details. Leave, or close the circle |
| A friend | Their own offer, whether they're resting, the requests that are waiting on them, and those that they said yes to | Change their offer. On their turn, say yes, pass, or pass on all of a repeat. Start again after a rest. Back out, or leave |
| Someone with the invitation link | The family's name | Ask to join |
| The site's staff | Accounts, and nothing in any circle | Invite and disable accounts |

1. The family is never shown who passed, on one day or on all of a repeat, whose turn ran out, who is resting, who is being asked, or what any friend has offered, on any screen or in any email or refusal.
2. No friend is asked for a kind of help that they didn't offer, or for a day that they ruled out.
3. No friend is asked beyond their monthly limit, even when the family cancels help that may already have been given. Help that has come due always counts toward it. Undo takes a friend beyond it only back to what they had before the cancels.
4. A request is with one friend at a time, and only that friend can say yes to it.
5. A request goes to the eligible friend who helped longest ago.
6. A friend who passed on a request or on all of its repeat, or whose promise on it fell through, is never asked it again.
7. Only the family can ask for help, cancel, change a repeat or undo a cancel, and they can only undo within the hour.
8. What was asked never changes, apart from a repeat's last day and which of its days are skipped. A repeat that's stopped, or whose last day has ended, stays ended.
9. Only a friend can set their own offer.
10. Nobody gets into a circle unless its family lets them in.
11. A home's address and instructions are shown only to its family, and to a friend who has said yes, until that day ends.
12. A friend never sees the homecoming date, a repeat's last day, how many days remain, or a day that hasn't started.
13. Each day of a repeat that the family hasn't skipped or called off gets one request, exactly as they wrote it. No day ever gets a second.
14. Undo brings back the same request, never a copy, and never puts down a friend who hadn't said yes to it.
15. A new last day cancels nothing on the board that the family wasn't shown first.
16. Once mail has settled, a friend whose promise stands isn't left with word that it's off, nor the reverse. That leaves out a friend who backed out or left, and an email that was given up or whose help was already due.

## Other rules
### Circles
- Every rule goes by the date and time in the family's time zone.
- The family sees the name and email address of someone who asks to join, and lets them in as a friend or as family. Replacing the invitation link ends the old one.
- Everyone in the family has the same rights, even to remove each other. The last of them can't leave.
- Closing a circle erases it. That's refused while a promise is still ahead, or one of its emails is waiting to go out. An email about a turn or a rest doesn't count, since that would give a secret away, and it's dropped.

### Offers and limits
- An offer has kinds of help, a limit from 1 to 31, weekdays, and at most one stretch of days away. It's erased when its friend leaves. Its screen warns that a family may guess who was asked, or that a month is full.
- A limit counts a friend's promises and open turns, by the calendar month of the help, and for each family separately.
- A promise counts toward its friend's limit and place in line, even if they don't turn up. It stops counting if they back out, leave or are removed before it's due, or the family cancels it. But one with no time that's canceled on its own day goes on counting, on the friend's screen too. The family is told so before they confirm, and that finished help needs no canceling.
- When a friend narrows their offer or leaves, or Undo brings back their promise, any turn that no longer fits moves on. That isn't a pass. They keep their soonest turns, and a narrower offer costs them no promise.

### Requests and searches
- A request is for a day within the next year. With no time, it's due at the end of that day. A family can have 100 searches going at once.
- In the line, a promise counts as help from the yes, and again from when it's due. Someone who hasn't helped yet is first. A tie goes to whoever has fewer requests waiting on them, and then to whoever was let in first.
- If the only friends left have their last opening held by another request, the search waits for those answers. The soonest request gets a freed opening.
- A turn lasts a quarter of the time until the help is due, from 15 minutes to a day. One that would end between 9 pm and 9 am lasts until 9 am, if that leaves two hours.
- A search ends as soon as nobody is left, or when the help is due. It restarts only when the family presses "Look again", or cancels it and presses Undo.
- A search doesn't go back by itself to a friend whose turn ran out. Each "Look again" makes those friends askable once more.
- Until the help is due, the family can cancel a promise and its friend can back out. After a back-out, the search goes on. Leaving or being removed does the same to every promise that's still ahead.
- When a friend is removed, or Undo doesn't bring them back, the card and the family's email say only that the earlier yes no longer stands. The card says so until there's another yes, except while it's canceled.
- A request moves from the board to the history when its day ends, unless it's canceled. Each yes can get one thank-you note.
- "Ask again" and "Try another day" fill in the form with all of a request but its day. That makes a new request, which anyone may be asked.
- The confirmations for Cancel, a yes, Pass and backing out each name the request's day.

### Resting
- A friend starts resting once their turns have run out on three different dates, with no yes, Pass or saved offer from them in between. Each circle counts separately.
- A resting friend gets no new turn, even from "Look again", and no search waits for them. They keep their offer, their promises, their open turns and their place in line. Their screen says that they're resting, with a button to start again.
- That button, a yes, a Pass, saving their offer or leaving the circle ends a rest and clears the count. Backing out doesn't.

### Undo
- After each Cancel, the card stays on the board for an hour with an Undo button, marked as canceled and left out of the count of requests. A second press of Undo does nothing.
- Undo is refused, and the card goes, once the hour is over, the help is due, or a stop or a new last day has ruled that day out, even if the last day is then moved out again.
- If nobody had said yes, the search goes on, even if it had ended. Friends whose turns ran out aren't asked, but one whose turn the cancel cut short can be.
- A promise comes back if its friend has been in the circle ever since and has room, even after a narrower offer, a rest or "Pass on all of these". It keeps its note, its place in line and any reminder that's still ahead. Otherwise it falls through and counts for nothing, and the search goes on without them.
- A canceled promise doesn't hold its friend's opening. They have *room* for it if it's within their limit, or is no more than they had. It's *no more than they had* if it never stopped counting, or leaves them no more promises that month than just before its cancel, or they've taken on nothing else that month since its run began.
- Cancels of one friend's promises for one month make a *run*, so long as each comes while an earlier one can still be undone, and the friend has taken on nothing else since the first. A promise that Undo brings back from before the run counts as taken on.
- With 100 searches going, Undo is refused and the card stays, unless its friend has stayed and the promise is no more than they had. Their limit plays no part, so that a refusal can't give it away.

### Repeats
- A request can repeat every week or every other week, on one or more weekdays, from a first day through a last. Every other week takes the seven days beginning on the first day, leaves out the next seven, and so on. Its days share the kind, words and any time.
- Days that are already due are left out. A repeat is refused if it has no days left, if its last day is too far off for a single request, if ten are going, or if 100 searches are. A refusal keeps what was typed.
- A repeat is *going*, and on the board, until its last day ends or it's stopped. It outlasts the parent who made it.
- A day *starts* at 9 am seven days before it, or at once if that has passed, however many searches are going. Days that start together go soonest first, whichever repeats they belong to. Until then a day holds nobody's opening, and from then on it's an ordinary request.
- Days that were missed while the server was off start when it's back, and one that's due by then ends as "nobody is left".
- The family can skip a day that hasn't started, and put it back until it's due.
- They can move the last day to today or later, not before the first day, and no further off than a single request. Started days beyond it are canceled with no Undo, and stay canceled if it's moved out again. Skipped days stay skipped.
- Stopping a repeat cancels the days after today in the same way, and leaves today's as it is.
- The family confirms a stop, and a move that would cancel a day on the board, seeing whose promises go. A move also names those days, apart from any that's already canceled, and says that there's no Undo.
- They have to press again if the last day or the promises after today have changed since they were shown, or if a move would now cancel another day.
- A yes or a Pass is for one day alone, and a friend's card says so.
- "Pass on all of these" is for a friend whose turn it is on one of a repeat's days. It's a Pass on each of its days that's waiting on them, and on all the rest, even if they leave and are let in again. Their promises stay.

### Email
- A friend is emailed when they're let in, on their turn, once when they start resting, at 6 pm the day before they help, and at a thank-you. They get "No longer needed" when a cancel or their removal ends a promise, and "It's back on" when Undo restores it.
- "No longer needed" says that the request is canceled only if it still is. Otherwise it says that the friend is no longer down for it.
- The family is emailed when someone asks to join or says yes, when a promise falls through, and when nobody is left. A parent who sees that at once isn't emailed it, as when they ask, look again, press Undo, make a repeat, put a day back or move a last day out.
- A disabled account gets no email, and its turns run out unanswered.
- An email that the relay refuses is tried again as in an outage, and delays nobody else's. Someone's emails about one request go to the relay one at a time.
- Until the relay has all of it, an email is dropped if it no longer applies, or if that person has a later one with the same news of the same request. "No longer needed" and "It's back on" replace each other in that way.
- A second cancel is news, even to a friend who never got "It's back on", since they may have seen that on their screen. So is a second Undo.

### Data from earlier releases
What an earlier release saved still opens. If it was saved before one of the rules above existed, then:
- A turn that ran out and was saved as a pass stays one, and doesn't count toward a rest.
- A canceled request has no Undo, and an Undo that's still open belongs to no run.
- Waiting emails don't replace each other, and "Someone has asked to join" goes even if they've withdrawn.
