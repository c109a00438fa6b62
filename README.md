# Ask Once for Help

A board for a family during a deployment. Friends say once what they can do and how often. The parent at home posts a need, and the app takes it to one friend at a time, starting with whoever helped longest ago. The family sees who said yes, and never who passed.

A request can repeat, as in every Tuesday through March. Each of its days becomes an ordinary request a week ahead, so the weeks are shared out. The family can skip a day, move the last day or stop it, and a friend can pass on all of it.

A canceled request stays on the board for an hour, with an Undo button. That brings back the friend who had said yes, unless they've left or have since filled their month, and otherwise the search goes on.

One server holds any number of families, each in a private circle that it invites friends to by a link. Email tells a friend when it's their turn, and the family when there's news. NOTES.md has the rules in full, and the open questions.

The app can't tell whether help was given. So a promise with no time that's canceled on its own day still counts toward its friend's limit and place in line, even if they never came.

    stet run --watch    # serves it at http://127.0.0.1:8081, and prints the mail that it would send
    stet test           # runs the tests, and with --scripts opens the built page in Chromium
    stet prove          # proves the rules below
    stet accept         # records the stored types, after they change

The first two need Node 22.15 or later. To try it, create an account with the code that's printed, start a circle, and open its invitation link in a private window. A built server prints its mail only with `SMTP=log`.

## What's proved, and what's tested
Proved for every mutation and background job, and checked again as each is saved:
- When a friend is given a turn, they're in the circle, aren't resting, have offered that kind of help, and aren't away that day. They haven't passed on that request or on all of its repeat, or had a turn on it run out since the family last looked again.
- That turn, with their other turns and their promises for its month, is within their limit.
- Once a promise with no time has reached its day, it goes on counting toward that limit and the line, even if the family cancels it. The exceptions are that its friend backs out, leaves or is removed before it's due, or that the circle is closed.
- Of the friends who could be asked, they're the one who helped that family longest ago, or hasn't yet. Ties, and which request gets a friend's last opening, are only tested.
- A promise that falls through is recorded as a pass, unless the request is canceled or erased. So is one that Undo doesn't bring back. The only other way to get one is by a friend's own answer during their turn. A pass stays as long as its request does.
- A turn that ends after its time ran out is recorded too, unless the request is canceled or erased. While the request lasts, only the family can erase that record, and only after the search has ended.
- Only a friend can end their own rest, for as long as they're in the circle.
- A search that begins, or loses its friend, goes straight to another. It waits only if all who are left have their openings held by other requests.
- A search ends with "nobody is left" only if that's true at that moment, or the help is already due.
- Only the friend whose turn it is can say yes, and only before the turn runs out. Only they or the family can call it off, and only until the help is due. After that it stays on record until the circle is closed.
- Only the family asks, cancels, lets people in or edits its home, except that the clock starts the days that they planned. What was asked never changes, and only a friend sets their own offer.
- Only the family can undo a cancel, and only within an hour of it and before the help is due. Undo never puts down a friend who hadn't said yes to that request.
- Undo brings a promise back, with its note and its place in line, exactly when its friend has stayed in the circle and has room for it. They have room if it's within their limit, or leaves them no more promises that month than they had before the cancel, or never stopped counting. Telling that they've stayed is only tested, and so is the reminder.
- Only the family makes a repeat or skips its days. Nothing but its last day changes until it's stopped or that day has ended, and nothing at all after that.
- When a repeat is made or its last day moves out, each new day that isn't due is on record as planned, started or skipped. That record only goes if the circle is closed, or the day is still just planned and the last day moves in past it.
- A day that starts gets one request, with its repeat's kind, words and time, and never gets another. The clock starts none early, and none that's skipped.
- When the last day moves in, no later day is left to start, and those that had started are canceled, with no Undo. That stopping makes today the last day is only tested.
- Only a friend can pass on all of a repeat for themselves, and that lasts until the circle is closed.

Proved of single functions, so a new one isn't covered until it's added:
- A friend can always say yes or pass while it's their turn. Passing and backing out each record a pass.
- A friend can pass on all of a repeat exactly when it's their turn on one of its days. That records a pass on each of its days that was waiting on them.
- The clock's job starts each of the circle's planned days whose time has come. That it runs on time is only tested.
- Canceling a promise leaves it counting exactly when it has no time and its day has come.
- Every Cancel of help that's still ahead can be undone, and within its hour only the limit on searches can stop that. Undo brings back that request, and adds or brings back no other.
- The clock's job records a turn that has run out, and moves the search on. That it runs on time is only tested.
- "Look again" forgets whose turns ran out on an ended search. When it answers that nobody is left, that's true, or the help is already due.
- A yes, either kind of pass, a saved offer and the button to start again each end a rest and clear its count.
- The family's queries about their circle give the same replies whatever passes of either kind, turns, run-out turns, rests and offers are stored. So do their mutations, refusals included, except that "Look again" says whether anyone is left. What Undo saves can depend on a friend's limit (see NOTES.md). Starting a circle and replacing its link are only tested, and so are what their mutations save and whether the emails that are waiting give anything away.
- Either kind of pass, a turn that runs out, a new offer or starting again changes nothing that the family can read, except by ending a search. The only emails that it queues are "it's your turn", "we've stopped asking" and "nobody is left". The family can still draw conclusions from that news (see NOTES.md), and nothing checks how long a reply takes.
- When a letter is put into words, news for the family is only for someone who is still in it, news of a turn only for the friend who can still answer it, news of a rest only for a friend who is still resting, a reminder or news that it's back on only for the friend whose help is still ahead, and news that it's off never for a friend whose promise stands. No other letter depends on passes, turns, rests, offers or the home, and none on a request's details or its repeat's days. That each letter is sent at all, to the right address and not to a disabled account, is only tested.
- A friend's screen of requests is the same whatever a repeat's last day and its other days are. It shows only that a request repeats.
- A friend's screen is sent the home's address only for a request that they've said yes to, and not after its day. Working out today's date is only tested.

The proofs take the store's word for its tables and indexes, and say nothing of rows that another release saved.

Checked on every change, and not proved: a friend's open turns still fit after they change their offer or Undo brings their promise back, and only staff can set someone else's name.

Only tested: that an Undo never starts a 101st search, which canceled cards are on the board, which dates are a repeat's days and when each starts, when a repeat or a change to one is refused, that the family has seen the promises that such a change cancels, that a rest begins on the third date and brings one email, that a waiting search gets an opening once it's freed, that a turn isn't taken away early, what the date is at the family's home, which weekday a date is, when help is due, how long turns last, that a circle keeps someone from the family, keeping circles apart, and everything on the page. src/fairness.tests compares two circles in different time zones with a plain model, on generated histories. Other tests try the routes across roles, as well as races, lost replies and crashes.

## Finding your way
- src/rows.stet and src/state.stet are what's saved, src/rules.stet is what every change has to obey, and src/access.stet is who may see what.
- src/search.stet moves requests from friend to friend, in the order that src/line.stet gives. src/resting.stet stops asking a friend who doesn't answer.
- src/undoing.stet gives the family an hour to take back a Cancel.
- src/repeating.stet keeps a row for each day of a repeat, and turns it into a request.
- src/fairness.stet defines the terms that the search is proved in, and src/privacy.stet proves that the family's replies keep its secrets.
- src/board.stet and src/repeats.stet are the family's side, and src/helping.stet is a friend's. src/routes.stet lists the rest.
- site/src/ has a file for each screen.

The page uses Stet's look, data table, dialogs, menus, toasts, combobox and icons. It leaves out tabs, since each screen has an address that email links to. It leaves out MultiSelect, since nine kinds of help or seven weekdays are quicker to tick when they're all in view. A repeat's days are a list of months that fold, and not a data table, since on a phone that would turn each of a year's days into a card.

## Putting it online
Stet's pages are experimental, and `stet doc KNOWN.pages` lists their known bugs.

For a hosting service, run `stet release --verify --target x86_64-linux-gnu` and then `stet deploy docker`, which adds a Dockerfile and out/backup. Ship everything in out/, and give it these settings. `stet doc DEPLOY BACKUPS` has the rest.
- HOST=0.0.0.0 serves other machines, and PORT is 8080 by default. HOSTS lists the names that people call it by, separated by commas, such as notes.example.com or a router's nas.lan or nas.fritz.box. The server refuses any other, apart from an address or a local name such as localhost.
- STET_BEHIND_PROXY=https says that a proxy in front of it handles TLS. With no proxy, as on a local network, set it to `none`. Passwords and cookies then travel unencrypted.
- DATA is the folder that it saves in, which has to be on a disk that lasts. After the first start, set DATA_THERE=1, so that it won't start empty if that disk is missing. Back it up with `out/backup --from FOLDER --to NEW_FOLDER`, and never with cp.
- ADMIN_EMAIL and ADMIN_PASSWORD add an admin. Use an address that's yours, since its mail can reset the password. If no admin can sign in, a new address adds another.
- SMTP is the mail relay's HOST:PORT, and SMTP_LOGIN is user:password@HOST if it needs a login. MAIL_FROM is the sender's address, and SITE_URL is where a mail's links lead.

There are no quotas. Any account can add circles and requests until the server is full, unless staff disable it. Anyone with an invitation link can ask to join and withdraw over and over, which emails the family each time, until they replace the link.

An admin is optional, and manages accounts but sees into no circle. Admins give roles, and can demote or disable each other. Staff can invite members and disable them. Whoever can read the data folder or the log can tell who passed, so a family shouldn't run its own server.
