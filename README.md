# Ask Once for Help

This is a web app for a family during a deployment. Friends say once what they can do, and how many times a month. The parent at home posts a need, and the app takes it to one friend at a time, starting with whoever helped longest ago. The family sees who said yes, and never who passed.

One server holds any number of families, each in a private *circle* that it invites friends to by a link. Email tells a friend when it's their *turn* to answer, and tells the family when there's news. A friend's yes is a *promise*. A friend whose turns keep running out starts *resting*, and isn't asked until they're ready.

A request can repeat, as in every Tuesday through March, and its days are shared out among the friends. If the family cancels a request by mistake, they have an hour to undo that. NOTES.md has the rest of the rules.

## Try it
You need Stet, and Node 22.15 or later. Start the server from this folder:

    stet run --watch

The first build takes a few minutes, so wait until it prints "Open http://127.0.0.1:8081". It prints each email in the terminal too and sends none, so the addresses below will do.

1. Open http://127.0.0.1:8081 and press **Create an account**. Enter maya@example.com, the name Maya and a password, and press **Join**. Enter the code from the terminal, and press **Join** again.
2. Press **Start a circle**, name it The Riveras, and press **Start our circle**. Then press **Copy link**.
3. Open that link in a private window, and create an account for Al in the same way, with al@example.com. Press **Ask to join**.
4. In Maya's window, press **Let in** beside Al's name.
5. In Al's window, press **Make my offer**, tick **School pickup**, and press **Save my offer**.
6. In Maya's window, open **Board** and press **Ask for help**. Choose **School pickup**, write "Pick up Sofia", choose a day next week, and press **Find a friend**.
7. The request appears in Al's window. Press **Yes, I can**, and then **Count me in**.

Maya's board now shows "Al said yes", and the terminal shows the email that tells her.

## What's proved, and what's tested
These are proved of every change that a person or the clock makes, and are checked again as it's saved:
- A friend is only given a turn for a kind of help that they offered, on a day that they aren't away, and within their monthly limit. They aren't resting, and haven't passed on that request.
- Of the friends who could be asked, the turn goes to the one who helped longest ago, or hasn't yet. A search ends with "nobody is left" only if that's true, or the help is already due.
- Only the friend whose turn it is can say yes. Only they or the family can call that promise off, and only until the help is due.
- Only a friend sets their own offer, and not answering is never a pass.
- Only the family asks, cancels or lets people in, though the clock starts the days that they planned. What was asked never changes.
- Only the family can undo a cancel, and only within the hour. Undo never puts down a friend who hadn't said yes to that request.
- A day of a repeat that starts gets one request, as it was written, and never another.

These are proved of today's functions, so a new one isn't covered until it's added to the proofs. The *secrets* are who passed, who is being asked, whose turn ran out, who is resting and what each friend offers.
- Given how each request stands, nothing that the family's screens are sent depends on the secrets. Nor do the replies to what they do with requests, repeats, people or their home, except that "Look again" says whether anyone is left.
- No email has a request's details. No email's words depend on the secrets or on the home's details, apart from the two that tell a friend of their own turn or rest.
- A friend's screen of requests doesn't depend on a repeat's last day. It's sent the home's address only for a request that they've said yes to, and not after its day.
- A friend can always say yes or pass while it's their turn.
- Undo brings back the same request, and no other.

The code has finer claims too, which `stet prove --list-claims` lists. The proofs trust the store's tables and indexes, and say nothing of rows that another release saved. That a friend's open turns still fit after a new offer or an Undo is checked on every change, but isn't proved.

Take everything else as only tested, and in particular:
- Dates and times, which many of the proved rules rely on, such as the date at the family's home and when help is due.
- Ties in the line, which request gets a friend's last opening, and when a rest begins.
- That Cancel saves the promise that Undo brings back, and that several cancels can be undone in any order.
- That each email goes at all, to the right address and in order, and that those about a turn or a rest leave out the home.
- That starting a circle, replacing its link, waiting emails and the effects of what the family does give no more secrets away.
- That circles are kept apart, and everything on the page, including its confirmations.

The tests compare the server with a plain model on generated histories. They also try each route in each role, races, lost replies, crashes, and a mail relay that's down, slow or refusing.

## Known limits
These could hurt a family or a friend, and the worst come first:
- Undo puts a friend down again even if they've made other plans since being told that it's off.
- A disabled account's promises stay on the board, though that friend can't see the address or back out.
- An email that can't be sent is given up after about three days, and only the log says so.
- An urgent request can end with nobody because a later one holds its only friend's last opening, which Cancel and Undo can also bring about.
- Three late-evening requests for the next morning can rest a whole circle, and the family isn't told why.
- A mail outage can rest a friend, since a turn counts even if its email never went out.
- The home's time zone starts as the device's, is never shown again and can't be changed.
- A family can guess who passed from "nobody is left", if they have very few friends or know that only one offers that help.
- A parent who lets in a second account of their own as a friend can tell who passed, in a circle of any size.
- Whether Undo brings a promise back can show that a friend's month is full.
- A friend who helps with something that has no time, and leaves that evening, causes someone else to be asked to do it again.
- A friend who helps with something that has no time, leaves that evening and is let in again can be asked in a month that they've used up.
- A promise with no time that's canceled on its own day counts toward its friend's limit, even if they never came.
- Disabling a circle's only parent doesn't stop their repeats, so friends go on being asked.
- Anyone with the invitation link can flood the family's mail by asking to join and withdrawing, until the link is replaced.
- A closed circle's address and instructions stay in the data folder for about a day.
- Emails can change order beyond the relay, and one can come twice or be overtaken if the server is cut off while the relay confirms it.

These are smaller:
- One parent's mail trouble can keep a circle from closing for three days.
- Nothing checks how long a reply takes, and timing many Undos can give a pass away.
- Searching the history for "Nobody" doesn't find the rows that say "Nobody was left".
- A right-to-left override in a friend's name turns the rest of the Stop confirmation backward.
- No review has tried `stet release`, Docker, backups, or a relay with TLS and a login.

## Finding your way
    stet test      # runs the tests, and with --scripts opens the built page in Chromium
    stet prove     # proves the claims
    stet accept    # records the saved types, after they change

- src/rows.stet and src/state.stet are what's saved, src/rules.stet is what every change has to obey, and src/access.stet is who may see what.
- src/board.stet and src/repeats.stet are the family's side, and src/helping.stet is a friend's. src/routes.stet lists the rest.
- src/search.stet moves requests from friend to friend, in the order that src/line.stet gives. src/resting.stet stops asking a friend who doesn't answer.
- src/undoing.stet takes back a Cancel, and src/repeating.stet turns each day of a repeat into a request.
- src/notices.stet decides whether an email goes, src/letters.stet has its words, and src/delivery.stet takes it to the relay.
- src/fairness.stet and src/repeat_terms.stet define the terms that claims are written in. src/privacy.stet and src/mail_privacy.stet prove that the secrets are kept.
- src/helpers.tests has what the scenes share, and src/state.tests plays generated histories against src/model.tests.
- site/src/ has a file for each screen.

The page uses Stet's look, data table, dialogs, menus, toasts, combobox and icons. It leaves out tabs, since each screen has an address that email links to. It leaves out MultiSelect, since nine kinds of help or seven weekdays are quicker to tick when they're all in view. A repeat's days are a list of months that fold, and not a data table, since on a phone that would turn each of a year's days into a card.

## Putting it online
Stet's pages are experimental, and `stet doc KNOWN.pages` lists their known bugs.

For a hosting service, run `stet release --verify --target x86_64-linux-gnu` and then `stet deploy docker`, which adds a Dockerfile and out/backup. Ship everything in out/, and give it these settings. `stet doc DEPLOY BACKUPS` has the rest.
- HOST=0.0.0.0 serves other machines, and PORT is 8080 by default. HOSTS lists the names that people call it by, separated by commas, such as notes.example.com or a router's nas.lan or nas.fritz.box. The server refuses any other, apart from an address or a local name such as localhost.
- STET_BEHIND_PROXY=https says that a proxy in front of it handles TLS. With no proxy, as on a local network, set it to `none`. Passwords and cookies then travel unencrypted.
- DATA is the folder that it saves in, which has to be on a disk that lasts. After the first start, set DATA_THERE=1, so that it won't start empty if that disk is missing. Back it up with `out/backup --from FOLDER --to NEW_FOLDER`, and never with cp.
- ADMIN_EMAIL and ADMIN_PASSWORD add an admin. Use an address that's yours, since its mail can reset the password. If no admin can sign in, a new address adds another.
- SMTP is the mail relay's HOST:PORT, and SMTP_LOGIN is user:password@HOST if it needs a login. MAIL_FROM is the sender's address, and SITE_URL is where a mail's links lead. With `SMTP=log`, a built server prints its mail instead.

There are no quotas. Any account can add circles and requests until the server is full, unless staff disable it.

An admin is optional, and manages accounts but sees into no circle. Admins give roles, and can demote or disable each other. Staff can invite members and disable them. Whoever can read the data folder or the log can tell who passed, so a family shouldn't run its own server.
