# Notes

## Rules that always hold
A *circle* is one family and its friends. Anyone with an account may start one.

| Who | May see | May do |
|-|-|-|
| The family | Their requests, and for each only that the search continues, who said yes or that nobody is left. Their repeats. Who is in the circle | Ask, cancel, undo a cancel, and thank. Skip a repeat's days, move its last day or stop it. Let people in and remove them. Edit their home's details. Leave, or close the circle |
| A friend | Their own offer, whether they're resting, the requests that are waiting on them, and those that they said yes to | Change their offer. On their turn, say yes, pass, or pass on all of a repeat. Start again after a rest. Back out, or leave |
| Someone with the invitation link | The family's name | Ask to join |
| The site's staff | Accounts, and nothing in any circle | Invite and disable accounts |

1. The family is never shown who passed, whose turn ran out, who is resting, who is being asked, or what any friend has offered, on any screen or in any email or refusal.
2. No friend is asked for a kind of help that they didn't offer, or for a day that they ruled out.
3. No friend is asked beyond their monthly limit, even when the family cancels help that may already have been given. Help that has come due always counts toward it.
4. A request is with one friend at a time, and only that friend can say yes to it.
5. A request goes to the eligible friend who helped longest ago.
6. A friend who pressed Pass on a request, or whose promise on it fell through, is never asked it again.
7. Only the family can ask for help, cancel or change a repeat. What was asked never changes afterward, apart from a repeat's last day and which of its days are skipped.
8. Only a friend can set their own offer.
9. Nobody gets into a circle unless its family lets them in.
10. A home's address and instructions are shown only to its family, and to a friend who has said yes, until that day ends.
11. Each day of a repeat that the family hasn't skipped or called off gets one request, exactly as they wrote it. No day ever gets a second.
12. A friend who passed on all of a repeat is never asked it again, and the family is never shown that.
13. A friend never sees a repeat's last day, how many days remain, or a day that hasn't started.
14. Undo brings back the same request, never a copy, and never puts down a friend who hadn't said yes to it.
15. Only the family can undo a cancel, and only within the hour.
16. A repeat whose last day has ended stays ended.
17. A new last day cancels nothing on the board that the family wasn't shown first.
18. Undo never takes a friend beyond their limit, except back to what they had before the cancels.
19. Once mail has settled, a friend whose promise stands isn't left with word that it's off, nor the reverse. That leaves out a friend who backed out or left, and an email that was given up or whose help was already due.

## Other rules
- The invitation link only lets someone ask to join. The family sees their name and email address, and lets them in as a friend or as family. Replacing the link ends the old one.
- Everyone in the family has the same rights, even to remove each other. The last of them can't leave.
- An offer has kinds of help, a limit from 1 to 31, weekdays, and at most one stretch of days away. It's erased when its friend leaves.
- A limit counts a friend's promises and open turns, by the calendar month of the help, and for each family separately. Passing costs nothing.
- A promise counts as help from the yes, and again from when it's due. A no-show counts.
- Someone who hasn't helped yet is asked first. A tie goes to whoever has fewer requests waiting on them, and then to whoever was let in first.
- A request is for a day within the next year, in the family's time zone. With no time, it's due at the end of that day. A family can have 100 searches going at once.
- If the only friends left have their last opening held by another request, the search waits for those answers. The soonest request gets a freed opening, but an urgent one doesn't take an opening that another turn holds.
- When a friend narrows their offer or leaves, any turn that no longer fits moves on. That isn't a pass. Under a lower limit they keep their soonest turns, and every promise.
- The family can cancel a promise until the help is due. It then counts toward neither a limit nor a place in line, with one exception. A promise with no time that's canceled on its own day, in the family's time zone, counts toward both just as if it stood, and on the friend's screen too. The family is told so before they confirm, and that finished help needs no canceling.
- A promise counts for nothing once its friend backs out, leaves or is removed before it's due, even on its own day when they may already have helped. So a friend who mows, is removed that evening, and is let in again can be asked once more that month.
- A turn lasts a quarter of the time until the help is due, from 15 minutes to a day. One that would end between 9 pm and 9 am lasts until 9 am, if that leaves two hours.
- A turn that runs out isn't a pass. The search moves on, and doesn't come back to that friend by itself. Each "Look again" makes the friends whose turns ran out on that request askable once more, in the usual order, within their offers and limits. A turn that an earlier release saved as a pass stays one.
- A friend starts *resting* once their turns have run out on three different dates, in the family's time zone, with no yes, Pass or saved offer from them in between. Each circle counts separately, and turns that were saved as passes don't count. A turn counts even if its email never went out.
- A resting friend gets no new turn, even from "Look again", and no search waits for them. Their offer, their promises and the turns that they already hold stay. They get one email, and their screen says so, with a button to start again.
- That button, a yes, a Pass or saving their offer ends a rest and clears the count, and so does leaving the circle. Backing out doesn't. Their place in line is unchanged.
- "Nobody is left" is never delayed, so a family with very few friends may be able to guess who was asked, from "Look again" whether they answered, and from a repeat's later days whether they passed on all of it. Any family may guess that a friend's month is full if Undo doesn't bring their promise back. The screen where a friend writes their offer warns of both.
- A search that's still open when the help is due ends as "nobody is left".
- A search that has ended restarts only when the family presses "Look again", or cancels it and presses Undo. Asking for another day is a new request, which anyone may be asked.
- A friend can back out until the help is due. The family learns that, since they knew who it was, and the search goes on without that friend. Leaving or being removed does the same to every promise that's still ahead, and a friend who is removed is emailed not to come.
- The homecoming date is only ever shown to the family.
- A request moves from the board to the history when its day ends. A canceled one is in neither, once its Undo has gone. Each yes can get one thank-you note.
- A friend is emailed when they're let in, on their turn, when they start resting, at 6 pm the day before they help, and at a cancellation, a promise that's back on or a thank-you. The family is emailed when someone asks to join or says yes, when a promise falls through, and when nobody is left. A parent who asks, looks again or undoes a cancel, and sees at once that nobody is left, isn't emailed that.
- A circle's email that the relay refuses is tried again as in an outage, and delays nobody else's.
- An email that was held up is dropped if it no longer applies, as when its turn has run out, its rest has ended, a reminder's help was already due, or someone who asked to join is no longer waiting.
- It's also dropped, for good, once that person has a later one with the same news of the same request. "No longer needed" and "It's back on" replace each other in that way. Emails that an earlier release left waiting don't replace each other.
- A second cancel is news, even to a friend who never got "It's back on", since they may have seen that on their screen. So is a second Undo.
- "No longer needed" says that the request is canceled only if it still is. Otherwise, as after a removal or an Undo that went on without them, it says that the friend is no longer down for it.
- Someone's emails about one request go to the relay one at a time, and each is checked again just before the relay has all of it.
- A disabled account gets no email, and its turns run out unanswered.
- Closing a circle erases its rows. It's refused while a promise is still ahead, or one of its emails is waiting to go out, even after a refusal. An email about a turn or a rest doesn't count, since that would show when a friend had passed or not answered, and it's dropped.
- The confirmations for Cancel, a yes, Pass and backing out each name the request's day.
- There are no quotas on circles, requests or asking to join.

## Undo
- After Cancel, the card stays on the family's board for an hour, marked as canceled and left out of the count of requests, with an Undo button. Each new cancel starts a new hour.
- Undo is refused, and the card goes, once the hour is over, the help is due, or a stop or a new last day has ruled that day out, even if the last day is then moved out again. Days that those cancel have no Undo, and nor has anything that an earlier release canceled.
- If a friend had said yes, their promise stands again, with its note, its place in line and any reminder that's still ahead. They're emailed that it's back on. Like any promise, it outlasts a narrower offer, a lower limit, a rest and "Pass on all of these". Any of their turns that no longer fits their limit moves on.
- Cancels of one friend's promises for one month make a *run*, so long as each comes while an earlier one can still be undone, and the friend has taken on nothing else that month since the first. A promise that Undo brings back from before the run counts as taken on. While they have nothing else, a run can be undone in any order, whatever their limit.
- A canceled promise doesn't hold its friend's opening. It doesn't come back if they've taken on something else, and it would put them beyond their limit, with more promises that month than they had just before that cancel. Nor does it if they've left or been removed since, even if they've been let in again. It's then as if they had backed out: the search goes on without them, it counts for nothing, and the family is emailed that it has fallen through.
- When a yes doesn't come back, or its friend is removed, the card and the family's email say only that the earlier yes no longer stands. The card says so until there's another yes.
- If nobody had said yes, the search goes on in the usual order, even if it had ended. Friends whose turns ran out aren't asked, but one whose turn the cancel cut short can be.
- With 100 searches going, an Undo that would start another is refused, and the card stays. So is one that only the friend's limit could allow, whatever that limit is, so that the refusal can't give that away.
- Undo does nothing to a request that isn't canceled, so a second press is harmless.

## Repeats
- A request can *repeat* every week or every other week, on one or more weekdays, from a first day through a last. Every other week takes the seven days beginning on the first day, leaves out the next seven, and so on. Its days share the kind, words and any time, by the family's clock.
- Days that are already due are left out. A repeat is refused if it has no days left, if its last day is too far off for a single request, if ten are going, or if 100 searches are. A refusal keeps what was typed.
- A repeat is *going*, and on the board, until its last day ends or it's stopped. After that it can't be changed. It outlasts the parent who made it, and closing the circle erases it.
- A day *starts* at 9 am seven days before it, in the family's time zone, or at once if that has passed, however many searches are going. Days that start together go soonest first, whichever repeats they belong to. Until then a day holds nobody's opening, and from then on it's an ordinary request. Canceling it leaves the rest alone.
- Days that were missed while the server was off start when it's back, and one that's due by then ends as "nobody is left".
- If the clock starts a day and nobody is left, the whole family is emailed. A parent who starts one, by making a repeat, putting a day back or moving the last day, sees that at once and isn't emailed.
- The family can skip a day that hasn't started, and put it back until it's due.
- They can move the last day to today or later, not before the first day, and no further off than a single request. Started days beyond it are canceled, as by Cancel but with no Undo, and stay canceled if it's moved out again. Skipped days stay skipped.
- Stopping a repeat is for good. It cancels the days after today, and leaves today's as it is.
- Before a move cancels any day on the board, the family confirms, seeing those days, whose promises they have, and that there's no Undo. If another such day has gone on the board since, they have to press again. A day that's already canceled isn't named, though it loses its Undo.
- Before a stop, they confirm, seeing whose promises it cancels. For a stop or a move, they have to press again if the last day or the promises after today have changed since they were shown.
- A yes or a Pass is for one day alone, and a friend's card says so.
- "Pass on all of these" is for a friend whose turn it is on one of a repeat's days. It's a Pass on each of its days that's waiting on them. They're never asked for another, even by "Look again" or after leaving and being let in again, and no search on it waits for them. Their promises stay.
