# Notes

## Open questions
- **Should a promise with no time still count if its friend is removed, leaves or backs out on its day?** Only canceling does. In those cases the search goes on without them and the promise counts for nothing, even if they had already helped. So a friend who mows, is removed that evening, and is let in again can be asked once more that month.
- **Should a turn count toward resting if its email never went out?** It does, so three days without mail can rest a friend who would have answered. Their screen says so, and the email about it is sent once mail is back.

## Rules that always hold
A *circle* is one family and its friends. Anyone with an account may start one.

| Who | May see | May do |
|-|-|-|
| The family | Their requests, and for each only that the search continues, who said yes or that nobody is left. Who is in the circle | Ask, cancel and thank. Let people in and remove them. Edit their home's details. Leave, or close the circle |
| A friend | Their own offer, whether they're resting, the requests that are waiting on them, and those that they said yes to | Change their offer. Say yes or pass on their turn. Start again after a rest. Back out, or leave |
| Someone with the invitation link | The family's name | Ask to join |
| The site's staff | Accounts, and nothing in any circle | Invite and disable accounts |

1. The family is never shown who passed, whose turn ran out, who is resting, who is being asked, or what any friend has offered, on any screen or in any email or refusal.
2. No friend is asked for a kind of help that they didn't offer, or for a day that they ruled out.
3. No friend is asked beyond their monthly limit, even when the family cancels help that may already have been given. Help that has come due always counts toward it.
4. A request is with one friend at a time, and only that friend can say yes to it.
5. A request goes to the eligible friend who helped longest ago.
6. A friend who pressed Pass on a request, or whose promise on it was undone, is never asked it again.
7. Only the family can ask for help or cancel, and what was asked never changes afterward.
8. Only a friend can set their own offer.
9. Nobody gets into a circle unless its family lets them in.
10. A home's address and instructions are shown only to its family, and to a friend who has said yes, until that day ends.

## Other rules
- The invitation link only lets someone ask to join. The family sees their name and email address, and lets them in as a friend or as family. Replacing the link ends the old one.
- Everyone in the family has the same rights, even to remove each other. The last of them can't leave.
- An offer has kinds of help, a limit from 1 to 31, weekdays, and at most one stretch of days away. It's erased when its friend leaves.
- A limit counts a friend's promises and open turns, by the calendar month of the help, and for each family separately. Passing costs nothing.
- A promise counts as help from the yes, and again from when it's due. A no-show counts.
- Someone who hasn't helped yet is asked first. A tie goes to whoever has fewer requests waiting on them, and then to whoever was let in first.
- A request is for a day within the next year, in the family's time zone. With no time, it's due at the end of that day. A family can have 100 searches going at once.
- If the only friends left have their last opening held by another request, the search waits for those answers. The soonest request gets a freed opening, but an urgent one doesn't take an opening that another turn holds.
- When a friend narrows their offer or leaves, any turn that no longer fits moves on. That isn't a pass. Under a lower limit they keep their soonest turns, and every promise.
- The family can cancel a promise until the help is due. It then counts toward neither a limit nor a place in line, with one exception. A promise with no time that's canceled on its own day, in the family's time zone, counts toward both just as if it stood, and on the friend's screen too. The family is told so before they confirm, and that finished help needs no canceling.
- A turn lasts a quarter of the time until the help is due, from 15 minutes to a day. One that would end between 9 pm and 9 am lasts until 9 am, if that leaves two hours.
- A turn that runs out isn't a pass. The search moves on, and doesn't come back to that friend by itself. Each "Look again" makes the friends whose turns ran out on that request askable once more, in the usual order, within their offers and limits. A turn that an earlier release saved as a pass stays one.
- A friend starts *resting* once their turns have run out on three different dates, in the family's time zone, with no yes, Pass or saved offer from them in between. Each circle counts separately, and turns that were saved as passes don't count.
- A resting friend gets no new turn, even from "Look again", and no search waits for them. Their offer, their promises and the turns that they already hold stay. They get one email, and their screen says so, with a button to start again.
- That button, a yes, a Pass or saving their offer ends a rest and clears the count, and so does leaving the circle. Backing out doesn't. Their place in line is unchanged.
- "Nobody is left" is never delayed, so a family with very few friends may be able to guess who was asked, and from "Look again" whether they answered. The screen where a friend writes their offer warns that they may be guessed.
- A search that's still open when the help is due ends as "nobody is left".
- A search that has ended restarts only when the family presses "Look again". Asking for another day is a new request, which anyone may be asked.
- A friend can back out until the help is due. The family learns that, since they knew who it was, and the search goes on without that friend. Leaving or being removed does the same to every promise that's still ahead, and a friend who is removed is emailed not to come.
- The homecoming date is only ever shown to the family.
- A request moves from the board to the history when its day ends. A canceled one is in neither. Each yes can get one thank-you note.
- A friend is emailed when they're let in, on their turn, when they start resting, at 6 pm the day before they help, and at a cancellation or a thank-you. The family is emailed when someone asks to join or says yes, when a promise falls through, and when nobody is left. A parent who asks or looks again, and sees at once that nobody is left, isn't emailed that.
- An email that was held up is dropped if it no longer applies, as when its turn has run out, its rest has ended or a reminder's help was already due.
- A disabled account gets no email, and its turns run out unanswered.
- Closing a circle erases its rows. It's refused while a promise is still ahead, or one of its emails is waiting to go out. An email about a turn or a rest doesn't count, since that would show when a friend had passed or not answered, and it's dropped.
- There are no quotas on circles, requests or asking to join.
