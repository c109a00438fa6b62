# Ask Once for Help

A board for a family during a deployment. Friends say once what they can do and how often. The parent at home posts a need, and the app takes it to one friend at a time, starting with whoever helped longest ago. The family sees who said yes, and never who passed.

A request can repeat, as in every Tuesday through March. Each of its days becomes an ordinary request a week ahead, so the weeks are shared out. The family can skip a day, move the last day or stop it, and a friend can pass on all of it.

A canceled request stays on the board for an hour, with an Undo button. That brings back the friend who had said yes, unless they've left or have since filled their month, and otherwise the search goes on.

One server holds any number of families, each in a private circle that it invites friends to by a link. Email tells a friend when it's their turn, and the family when there's news. NOTES.md has the rules in full.

A circle's email that can't be sent, because the relay is down or refuses it, is tried for about three days. After that it's given up, and only the log says so. Someone's emails about one request reach the relay in order, but their order beyond the relay isn't promised.

The app can't tell whether help was given. So a promise with no time that's canceled on its own day still counts toward its friend's limit and place in line, even if they never came.

    stet run --watch    # serves it at http://127.0.0.1:8081, and prints the mail that it would send
    stet test           # runs the tests, and with --scripts opens the built page in Chromium
    stet prove          # proves the rules below
    stet accept         # records the stored types, after they change

The first two need Node 22.15 or later. To try it, create an account with the code that's printed, start a circle, and open its invitation link in a private window. A built server prints its mail only with `SMTP=log`.

## What's proved, and what's tested
A friend's *turn* is the time that a request waits on their answer, and a *promise* is their yes. A friend whose turns keep running out starts *resting*, and isn't asked. REVIEWS.md lists the known gaps.

### Proved of every change
These hold for whatever a person or the clock does, and are checked again as each change is saved.

Who is asked:
- A friend who is given a turn is in the circle, isn't resting, has offered that kind of help, and isn't away that day. They haven't passed on that request or on all of its repeat, and aren't on record as having let a turn on it run out.
- That turn, with their other turns and their promises for its month, is within their limit.
- Of the friends who could be asked, they're the one who helped that family longest ago, or hasn't yet. Ties, and which request gets a friend's last opening, are only tested.
- A search that begins, or loses its friend, goes straight to the next or ends. It waits only if every friend who is left has their last opening held by another request.
- A search ends with "nobody is left" only if that's true at that moment, or the help is already due.
- Not answering is never a pass. A friend gets a pass only by their own answer during their turn, or after saying yes, as when they back out. It lasts as long as its request.
- A turn that runs out is recorded, unless the request is being canceled. Only the family can clear that record, and only after the search has ended. That Cancel and Undo keep it is only tested.
- Only a friend can end their own rest, for as long as they're in the circle.

Promises:
- Only the friend whose turn it is can say yes, and only before the turn runs out.
- Only they or the family can call a promise off, and only until the help is due. After that it stays on record until the circle is closed.
- If a promise falls through and the search goes on, that friend isn't asked for it again.
- Once a promise with no time has reached its day, it counts toward its friend's limit and place in line, even if the family cancels it. It stops counting only if they back out, leave or are removed before it's due, or the circle is closed.

Who may do what:
- Only the family asks, cancels, lets people in or edits its home, though the clock starts the days that they planned. What was asked never changes.
- Only a friend sets their own offer, or passes on all of a repeat for themselves. That pass lasts until the circle is closed.

Undo:
- Only the family can undo a cancel, and only within an hour of it and before the help is due.
- Undo never puts down a friend who hadn't said yes to that request.
- An Undo that goes through restores the promise that Cancel saved, exactly when its friend has stayed in the circle and has room. That Cancel saves the promise, with its note and its place in line, is only tested. So are the reminder, and telling that a friend has stayed.
- A friend has room if the promise is within their limit, or never stopped counting, or leaves them no more promises that month than they had just before that cancel. They also have room if all their promises that month are among those that Cancel noted, which are the ones that they had then, or that an earlier cancel of theirs noted. That this lets several cancels be undone in any order is only tested.

Repeats:
- Only the family makes a repeat or skips its days. Its kind, words, time and pattern never change. Once it's stopped or its last day has ended, it can't be extended or cut short.
- When a repeat is made or its last day moves out, each new day that isn't due is planned, started or skipped. A day is forgotten only if the circle is closed, or the last day moves in past it while it's still just planned.
- A day that starts gets one request, with its repeat's kind, words and time, and never gets another. The clock starts none early, and none that's skipped.
- When the last day moves in, no later day is left to start, and those that had started are canceled, with no Undo. That stopping makes today the last day is only tested.

### Proved of single functions
A new function isn't covered until it's added to these proofs.

What the buttons and the clock do:
- A friend can always say yes or pass while it's their turn. Passing and backing out each record a pass.
- A friend can pass on all of a repeat exactly when it's their turn on one of its days. That passes on each of its days that was waiting on them.
- A yes, either kind of pass, a saved offer and the button to start again each end a rest, and clear the count that leads to one.
- A canceled promise goes on counting exactly when it has no time and its day has come.
- Canceling help that's still ahead always offers an Undo, which works while it's on offer and fewer than 100 searches are going. That only a stop or a new last day takes the offer away early is only tested.
- Undo brings back that same request, and adds or brings back no other.
- "Look again" forgets whose turns ran out on an ended search. When it answers that nobody is left, that's true, or the help is already due.
- Moving a repeat's last day cancels no request whose day isn't among those that the page says it showed. That the confirmation names those days is only tested.
- The clock starts each planned day whose time has come, and moves a search on when its turn has run out. That it runs on time is only tested.

What stays private. The *secrets* are who passed, who is being asked, whose turn ran out, who is resting and what each friend offers.
- Given how each request stands, nothing that the family's screens are sent depends on the secrets. Nor does the reply to anything that they do, even a refusal, except that "Look again" says whether anyone is left. Starting a circle and replacing its link are only tested.
- A pass, a turn that runs out, a new offer or starting again changes nothing that the family can read, except by ending a search. The only emails that it leads to are "it's your turn", "we've stopped asking" and "nobody is left".
- No email's words depend on the secrets or on the home's details, apart from the two that tell a friend of their own turn or rest. That those two leave out the home is only tested. No email has a request's details, or depends on a repeat's last day.
- A friend's screen of requests is the same whatever a repeat's last day is, and whichever days are still to start. It shows only that a request repeats.
- That screen is sent the home's address only for a request that they've said yes to, and not after its day.

How a request stands does depend on the secrets, so the family can sometimes guess one from "nobody is left", or from an Undo that doesn't bring a friend back (see NOTES.md). That what the family does reveals nothing more is only tested, as is that waiting emails reveal nothing. Nothing checks how long a reply takes.

Who is emailed, judged as each email is put into words:
- The family's news goes only to someone who is still in the family.
- That someone has asked to join goes only while they're waiting, unless an earlier release queued it.
- "It's your turn" goes only to the friend who can still answer, and "we've stopped asking" only to one who is still resting.
- A reminder or "it's back on" goes only to the friend whose help is still ahead, and "no longer needed" never to one whose promise stands.

The rest of sending is only tested: that each email goes at all, to the right address and not to a disabled account, that it's judged again just before the relay has all of it, that a later one replaces it or waits for it, and that a refusal is tried again. If the server stops or loses its connection while the relay is confirming an email, that one can still come twice, or be overtaken.

### Not proved
The proofs trust the store's tables and indexes, and say nothing of rows that another release saved.

Checked on every change: a friend's open turns still fit after they change their offer or Undo brings their promise back, and only staff can set someone else's name.

Only tested:
- Dates and times, which many of the rules above rely on: the date at the family's home, weekdays, when help is due, how long turns last, which dates are a repeat's days and when each starts.
- That a waiting search gets an opening once it's freed, that a turn isn't taken away early, and that a rest begins on the third date and brings one email.
- That an Undo never starts a 101st search, and which canceled cards are on the board.
- What the family is told when a yes doesn't come back.
- When a repeat or a change to one is refused, and that the family has seen the promises that such a change cancels.
- That circles are kept apart, that each keeps someone from the family, and everything on the page.

src/fairness.tests compares two circles in different time zones with a plain model, on generated histories. Other tests try the routes across roles, as well as races, lost replies and crashes. src/delivery.tests plays generated histories against a mail relay that's down or slow, and tries its refusals.

## Finding your way
- src/rows.stet and src/state.stet are what's saved, src/rules.stet is what every change has to obey, and src/access.stet is who may see what.
- src/search.stet moves requests from friend to friend, in the order that src/line.stet gives. src/resting.stet stops asking a friend who doesn't answer.
- src/undoing.stet gives the family an hour to take back a Cancel.
- src/notices.stet decides who is emailed and when, and src/letters.stet has the words.
- src/repeating.stet keeps a row for each day of a repeat, and turns it into a request.
- src/fairness.stet defines the terms that the search is proved in, and src/privacy.stet proves that the family's replies keep its secrets.
- src/board.stet and src/repeats.stet are the family's side, and src/helping.stet is a friend's. src/routes.stet lists the rest.
- site/src/ has a file for each screen.

The page uses Stet's look, data table, dialogs, menus, toasts, combobox and icons. It leaves out tabs, since each screen has an address that email links to. It leaves out MultiSelect, since nine kinds of help or seven weekdays are quicker to tick when they're all in view. A repeat's days are a list of months that fold, and not a data table, since on a phone that would turn each of a year's days into a card.

## Putting it online
Stet's pages are experimental, and `stet doc KNOWN.pages` lists their known bugs.

For a hosting service, run `stet release --verify --target x86_64-linux-gnu` and then `stet deploy docker`, which adds a Dockerfile and out/backup. Ship everything in out/, and give it these settings. `stet doc DEPLOY BACKUPS` has the rest.
- HOST=0.0.0.0 serves other machines, and PORT is 8080 by default. HOSTS lists the names that people call it by, separated by commas, such as notes.example.com or a router's nas.lan or nas.fritz.box. The server refuses any other, apart from an address or a local name such as localhost.
- STET_BEHIND_PROXY=https says that a proxy in front of it handles TLS. With no proxy, as on a local network, set it to `none`. Passwords and cookies then travel unencrypted.
- DATA is the folder that it saves in, which has to be on a disk that lasts. After the first start, set DATA_THERE=1, so that it won't start empty if that disk is missing. Back it up with `out/backup --from FOLDER --to NEW_FOLDER`, and never with cp.
- ADMIN_EMAIL and ADMIN_PASSWORD add an admin. Use an address that's yours, since its mail can reset the password. If no admin can sign in, a new address adds another.
- SMTP is the mail relay's HOST:PORT, and SMTP_LOGIN is user:password@HOST if it needs a login. MAIL_FROM is the sender's address, and SITE_URL is where a mail's links lead.

There are no quotas. Any account can add circles and requests until the server is full, unless staff disable it. Anyone with an invitation link can ask to join and withdraw over and over, which emails the family each time, until they replace the link.

An admin is optional, and manages accounts but sees into no circle. Admins give roles, and can demote or disable each other. Staff can invite members and disable them. Whoever can read the data folder or the log can tell who passed, so a family shouldn't run its own server.
