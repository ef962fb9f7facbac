# A Season for Everyone

A web app in which a book club picks a whole season at once. Readers nominate books, and tick all those they'd be glad to read. The meetings are then filled one book at a time, and a reader's vote counts as 1, ½, ⅓ and so on as more of their books get in. Everyone can step through the rounds to see why each book won. The host adds dates and publishes the season, with a count of how many picks pleased each reader.

    ADMIN_EMAIL=you@example.com ADMIN_PASSWORD=a-long-password stet run --watch

Open http://127.0.0.1:8081 and sign in with those, as the club's first host. Give yourself a name under Account, and invite readers under People. `stet run` prints the mail that it would send, and needs Node 22.15 or later.

Anyone can create an account, but sees nothing until a host lets them in. Hosts can make other hosts, and can demote or disable each other. NOTES.md has the rest of the club's rules.

A season refuses a book that it already has. Two nominations are the same book when their titles match and their authors match, ignoring capitals, spaces, punctuation and accents on Latin letters. The app guesses no further, so Emma by "Austen" and Emma by "Jane Austen" are different books, and each could fill a meeting. **A host should withdraw such doubles before opening voting,** along with any that an earlier version let in.

## What's proved
`stet prove` shows these for every input.

**The count** (share/tally.stet), given the books in order and the ballots:
- Each round's winner has the most votes by the rule above, with no rounding, and a tie goes to the earlier book.
- No book is chosen twice, and no meeting goes without a book while one is left.
- A book that nobody ticked never wins while one that somebody ticked is left.

**Every change to the saved data** (src/state.stet), taking Stet's store and sign-in on trust:
- Only a host starts, edits, moves on or deletes a season, or arranges its meetings.
- A season moves forward a step at a time. Once voting has closed, it can't be deleted or given another number of meetings.
- Voting only opens with a book for every meeting, and the books are then fixed unless the season is deleted.
- Only a reader nominates, and in their own name. Only they edit that book, never its title, and only they or a host withdraw it.
- No nomination or change of author gives a season a second copy of a book. Which spellings make the same book is only tested.
- Only its own reader fills in a ballot, and only while voting is open. After that, none is added, changed or removed.

**Looking inside a saved ballot** (src/access.stet): only one function can. It gives a ballot only to the club's readers, and until voting has closed, only to its owner.

## What's only tested
`stet test --scripts` runs these, and needs Python and Chromium.
- That the count is handed the saved ballots, with the books in the order of nomination, and that each reader's published count is right. A script has the built server count 200 books for 24 meetings, and compares that with a recount in Python.
- Which titles and authors match, that a different book is accepted, and that a double that's already saved can still be edited.
- That a tick is saved as it was made, including through a crash or a race with the close.
- That no other reply gives a ballot away, and that visitors, newcomers and those who've left see nothing of the club.
- Accounts and roles, meetings' dates, and everything on the page.

Ballots are private from the club, but not from someone who can read the server's disk.

## Finding your way
- share/tally.stet is the count, which both the server and the page use.
- src/ is the server. Start with state.stet, which has the data and its rules, and access.stet, which says who may see what.
- site/src/ is the page. season_screen.stet draws a season at each of its stages.

The page uses Stet's look, data tables, dialogs, menus, tabs, toasts, tooltips, avatars and icons. It leaves out widgets/shortcuts, since the tabs already step through the rounds by the arrow keys, and widgets/relative_time, which needs an instant where a meeting has only a day. The covers and the rounds' charts are drawn by hand, since there's no part for them.

## Putting it online
Stet's pages are experimental, and `stet doc KNOWN.pages` lists their known bugs.

For a hosting service, run `stet release --verify --target x86_64-linux-gnu` and then `stet deploy docker`, which adds a Dockerfile and out/backup. Ship everything in out/, and give it these settings. `stet doc DEPLOY BACKUPS` has the rest.
- HOST=0.0.0.0 serves other machines, and PORT is 8080 by default. HOSTS lists the names that people call it by, separated by commas, such as notes.example.com or a router's nas.lan or nas.fritz.box. The server refuses any other, apart from an address or a local name such as localhost.
- STET_BEHIND_PROXY=https says that a proxy in front of it handles TLS. With no proxy, as on a local network, set it to `none`. Passwords and cookies then travel unencrypted.
- DATA is the folder that it saves in, which has to be on a disk that lasts. After the first start, set DATA_THERE=1, so that it won't start empty if that disk is missing. Back it up with `out/backup --from FOLDER --to NEW_FOLDER`, and never with cp.
- ADMIN_EMAIL and ADMIN_PASSWORD add the first host. Use an address that's yours, since its mail can reset the password. If no host can sign in, a new address adds another.
- SMTP is the mail relay's HOST:PORT, and SMTP_LOGIN is user:password@HOST if it needs a login. MAIL_FROM is the sender's address, and SITE_URL is where a mail's links lead.
