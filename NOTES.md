# Notes

## Open questions
- **What does a monthly limit count?** We count the times a friend has said yes for days in one calendar month, and the requests for that month that are waiting on their answer. A pass costs nothing, so someone with a limit of two may be asked a third time after passing. Each family that they help has its own limit.
- **Should it be harder for a family to guess who passed?** The brief has them see when nobody is left, and we don't delay that news. If they know that only Bo mows, a search that starts and then ends early tells them that he passed. By posting and canceling for each day, they can also find his days away. A random delay would blur that, and leave them less time to make other plans.
- **What if a friend never answers?** The brief only moves on at a pass. We also move on when a turn runs out, and never ask that friend that request again, even if they were asleep or their email never went out. So a request at 10 pm for 10:30 am can use up three friends by 7 am. "Look again" could ask those friends once more. Someone who never answers, or whose account is disabled, also stays first in line, and holds up each request by a turn.
- **Should an urgent request take a friend's last opening?** Today it waits for their answer to the request that holds it, and can end as "nobody is left" without their having seen it.
- **Does a promise count as having helped?** We count it from the moment of the yes, and again from when it's due. So a promise for next summer doesn't keep someone at the back of the line until then, but a friend who is coming tomorrow can be asked before one who helped two days ago.
- **What if a friend doesn't turn up?** We can't tell, so a promise counts once it's due, and can no longer be canceled. One with no time can be canceled all day, even if the help has been given.
- **Should there be quotas?** Anyone with the invitation link can ask to join and withdraw over and over, which emails the family each time, until they replace the link. Any account can add circles and requests until the server is full, unless staff disable it.

## Rules that always hold
A *circle* is one family and its friends. Anyone with an account may start one.

| Who | May see | May do |
|-|-|-|
| The family | Their requests, and for each only that the search continues, who said yes or that nobody is left. Who is in the circle | Ask, cancel and thank. Let people in and remove them. Edit their home's details. Leave, or close the circle |
| A friend | Their own offer, the requests that are waiting on them, and those that they said yes to | Change their offer. Say yes or pass on their turn. Back out, or leave |
| Someone with the invitation link | The family's name | Ask to join |
| The site's staff | Accounts, and nothing in any circle | Invite and disable accounts |

1. The family is never shown who passed, who is being asked, or what any friend has offered.
2. No friend is asked for a kind of help that they didn't offer, or for a day that they ruled out.
3. No friend is asked beyond their monthly limit, even when the family cancels help that may already have been given. Help that has come due always counts toward it.
4. A request is with one friend at a time, and only that friend can say yes to it.
5. A request goes to the eligible friend who helped longest ago.
6. A friend who has passed on a request is never asked it again.
7. Only the family can ask for help or cancel, and what was asked never changes afterward.
8. Only a friend can set their own offer.
9. Nobody gets into a circle unless its family lets them in.
10. A home's address and instructions are shown only to its family, and to a friend who has said yes, until that day ends.

## Other rules
- The invitation link only lets someone ask to join. The family sees their name and email address, and lets them in as a friend or as family. Replacing the link ends the old one.
- Everyone in the family has the same rights, even to remove each other. The last of them can't leave.
- An offer has kinds of help, a limit from 1 to 31, weekdays, and at most one stretch of days away. It's erased when its friend leaves.
- Someone who hasn't helped yet is asked first. A tie goes to whoever has fewer requests waiting on them, and then to whoever was let in first.
- A request is for a day within the next year, in the family's time zone. With no time, it's due at the end of that day. A family can have 100 searches going at once.
- If the only friends left have their last opening held by another request, the search waits for those answers. The soonest request gets a freed opening.
- When a friend narrows their offer or leaves, any turn that no longer fits moves on. That isn't a pass. Under a lower limit they keep their soonest turns, and every promise.
- The family can cancel a promise until the help is due. It then counts toward neither a limit nor a place in line, with one exception. A promise with no time that's canceled on its own day, in the family's time zone, counts toward both just as if it stood, and on the friend's screen too. The family is told so before they confirm, and that finished help needs no canceling.
- A turn lasts a quarter of the time until the help is due, from 15 minutes to a day, and running out counts as a pass. One that would end between 9 pm and 9 am lasts until 9 am, if that leaves two hours.
- A search that's still open when the help is due ends as "nobody is left".
- A search that has ended restarts only when the family presses "Look again". Asking for another day is a new request, which anyone may be asked.
- A friend can back out until the help is due. The family learns that, since they knew who it was, and the search goes on without that friend. Leaving or being removed does the same to every promise that's still ahead, and a friend who is removed is emailed not to come.
- The homecoming date is only ever shown to the family.
- A request moves from the board to the history when its day ends. A canceled one is in neither. Each yes can get one thank-you note.
- A friend is emailed when they're let in, on their turn, at 6 pm the day before they help, and at a cancellation or a thank-you. The family is emailed when someone asks to join or says yes, when a promise falls through, and when nobody is left. A parent who asks or looks again, and sees at once that nobody is left, isn't emailed that.
- An email that was held up is dropped if it no longer applies, as when its turn has run out or a reminder's help was already due.
- A disabled account gets no email, and its turns run out unanswered.
- Closing a circle erases its rows. It's refused while a promise is still ahead, or one of its emails is waiting to go out. An email about a turn doesn't count, since that would show when a friend had passed, and it's dropped.
