# A Season for Everyone

This is a web app in which a book club picks a whole season of books at once, so that the majority doesn't choose them all. Readers nominate books, and tick every one that they'd be glad to read. The app then fills the meetings one round at a time. A reader's vote counts as 1 at first, as ½ once one of their books is in, as ⅓ after two, and so on. Everyone can step through the rounds to see why each book won.

## Running a season
You need Stet, and Node 22.15 or later. Start the server from this folder:

    ADMIN_EMAIL=host@example.com ADMIN_PASSWORD=a-long-password stet run

When it prints `ready 8080`, open http://127.0.0.1:8080 and sign in with that address and password. You're the club's first *host*, which is a reader who also runs the club. You can play all five people in this example from one browser.

1. **Start a season.** Press New season, call it Spring, give it 2 meetings, and press Open nominations.
2. **Nominate books.** Any reader may do this. Nominate Emma by Jane Austen, Persuasion by Jane Austen and Dune by Frank Herbert, in that order.
3. **Open the vote.** Press Open voting, and confirm. Tick Emma and Persuasion. Each tick is saved as you make it, and nobody else sees it until voting closes.
4. **Invite the readers.** Under People, invite Ann at ann@example.com, and likewise Bo, Cy and Di. The server prints each mail instead of sending it.
5. **Have them vote.** For each reader, open the link in their mail, choose a password, sign in with it, and press Open your ballot. Ann and Bo tick Emma and Persuasion. Cy and Di tick Dune.
6. **Count the votes.** Sign in as the host again, open the season, press Close voting, and confirm. Step through the rounds, which go as below.
7. **Publish the season.** Under The program, you can press Arrange to give a meeting a date, a time and a place. Press Publish the season, and confirm. Every reader now sees the program, and can add its dated meetings to their calendar.

| Book | Ticked by | Round 1 | Round 2 |
|-|-|-|-|
| Emma | Host, Ann, Bo | **3, and wins** | |
| Persuasion | Host, Ann, Bo | 3 | 1½ |
| Dune | Cy, Di | 2 | **2, and wins** |

Emma wins the tie in round 1, because it was nominated first. The votes of its three readers then shrink to ½ each, so Dune wins round 2, though Persuasion has more ticks. The program is Emma and Dune, and it shows that each of the five readers was pleased by 1 of the 2 picks.

A club can also do these things:
- **People can join by themselves.** Anyone can create an account, but sees nothing until a host lets them in under People. Hosts can make other hosts, and can demote or disable each other. Everyone can change their name under Account.
- **A host can mend a program once voting has closed.** Replace drops a book, with a reason, and an extra round on the same ballots chooses what comes in. Take back undoes the latest replacement, and Swap exchanges two meetings' books.
- **Readers can see how a book fared before.** Its nomination has a line for each other season that put it to the vote, such as "Picked for Spring, meeting 2. Ticked by 2 of 5 readers." The book can still be picked again.

NOTES.md has the rest of the club's rules.

## What's proved
`stet prove` shows these for every input, taking Stet's store and sign-in on trust. They're about what the server saves and replies, in calls that don't panic.

- **The count follows the rule.** Each round's winner has the most votes, with no rounding, and a tie goes to the nomination that's earlier in line. An extra round counts only the other meetings' books against a reader. A book that nobody ticked never wins while a ticked one is left.
- **Every ballot is counted once,** with just the ticks that were saved on it.
- **The program follows the count.** Each meeting has one nomination that won a round, none has two meetings, and a dropped one has none. Each voter's count is the number of the program's books that they ticked.
- **A tick is saved as it was made.** It's accepted just when a reader makes it in an open vote, for one of that season's books. Nobody changes someone else's ballot, and no ballot changes once voting has closed.
- **Ballots are private until voting closes.** What someone has ticked in an open vote makes no difference to the replies that anyone else gets about seasons, books, votes and programs, even a host. The proof leaves out the calls about accounts, and the line that fetches the data for who has voted.
- **Only a host runs a season,** and it only moves forward. Its books are fixed once voting opens, and its number of meetings once voting closes.
- **A nomination is its reader's own.** Only they edit it, and only they or a host withdraw it. No change gives a season a second copy of a book.
- **Mending changes just what was asked,** and is refused if the program has been mended since the version that the host answered on. It never changes the book of a meeting whose saved date is over.
- **A calendar entry keeps its identity,** and the server gives it a higher number after any change to its book, date, time or place.
- **A book's history agrees with the seasons that it names,** and has no count from an open vote.
- **Names stay apart.** Changing your own name never makes two names in use match, and a newcomer is only let in under one that's free.
- **No new name, title or author is invisible.**

A few more rules are checked at every change instead, and a change that breaks one saves nothing. A new nomination goes to the end of the line, only a host sets someone else's name, an invitation doesn't take a name that's in use, and a mended program has a book for every round.

## What's only tested
`stet test --scripts` runs the tests, and needs Python and Chromium. They're all that checks the following.

- **The page is only tested,** including its bars, its search, live updates, the calendar file and right-to-left text. The one exception is the function that works out a round's standings, whose votes and leader are proved. No browser but Chromium was tried, and no real calendar app.
- **Comparing text and dates is only tested.** The proofs take on trust which spellings match, which characters are invisible, and when a day is over.
- **Most of the proofs say what can't happen.** That a good nomination or mending is accepted is only tested. So is that the book which comes in is the one that the host was shown.
- **Some details of a reply are only tested,** such as each card's "Ticked by", each reader's marks, and the order of a history's lines.
- **Accounts and roles are only tested,** including that outsiders see nothing of the club. So is that no request panics.
- **Crashes, races and an earlier version's data are only tested.**

The tests follow the example above, and compare generated seasons with plain models. A script runs the largest season, of 200 books and 24 meetings, and recounts it in Python.

## Limits
**The club has to trust its hosts and its server.**
- Anyone whom a host lets in may vote, even in a vote that's under way, and nothing stops a host from inviting a second address of their own. Every reader sees the voters' names.
- Someone who can read the server's disk can read the ballots. Its log shows who saved a tick and when, but not for which book. Nothing is promised about how long a reply takes.

**Matching books and names goes only so far.** It ignores capitals, spaces, punctuation and the accents on Latin letters.
- Emma by "Austen" and Emma by "Jane Austen" are different books, as are "Мёртвые души" and "Мертвые души". Neither shows the other's history, and each could fill a meeting. A host should withdraw such doubles before opening voting, along with any that an earlier version let in.
- Characters that only look alike don't match. So "Hawaiʻi" isn't "Hawai'i", "１Ｑ８４" isn't "1Q84", and "Ann" with a Cyrillic А is another name.
- A name can copy the page's own words, as "Ann (you)" does.
- Names that an earlier version saved stay, even if they clash or can't be seen. A host can look for them under People, and ask their readers to change them.

**A host isn't always warned.**
- A past meeting accepts a replacement once its date is cleared, so a book that the club has read can be recorded as dropped.
- A meeting whose date is cleared may stay in a reader's calendar, since the next download leaves it out and doesn't cancel it.
- Only the server's log says that an invitation couldn't be delivered. Disabling an invited reader ends their link, even if they're enabled again. Inviting them again sends a new one.
- Publishing goes through even if another host mends the program while the question is open.

**Controls of direction can still scramble text in three places.**
- Stet's own messages quote a field as it is, as in "This changed to … while you were editing".
- The calendar file has titles and authors just as they were saved.
- U+200F inside a name can put its letters in another order, so that it looks like someone else's.

**The page has two known bugs.**
- The Arrange dialog doesn't say which of two books with one title it means.
- A very long name in the header makes the page scroll sideways, and a very long word in a title does that to the Replace dialog.

## Putting it online
Stet's pages are experimental, and `stet doc KNOWN.pages` lists their known bugs.

For a hosting service, run `stet release --verify --target x86_64-linux-gnu` and then `stet deploy docker`, which adds a Dockerfile and out/backup. Ship everything in out/, and give it these settings. `stet doc DEPLOY BACKUPS` has the rest.
- HOST=0.0.0.0 serves other machines, and PORT is 8080 by default. HOSTS lists the names that people call it by, separated by commas, such as club.example.com or a router's nas.lan. The server refuses any other, apart from an address or a local name such as localhost.
- STET_BEHIND_PROXY=https says that a proxy in front of it handles TLS. With no proxy, as on a local network, set it to `none`. Passwords and cookies then travel unencrypted.
- DATA is the folder that it saves in, which has to be on a disk that lasts. After the first start, set DATA_THERE=1, so that it won't start empty if that disk is missing. Back it up with `out/backup --from FOLDER --to NEW_FOLDER`, and never with cp. Do that before an upgrade too, since an earlier version may refuse a later one's data.
- ADMIN_EMAIL and ADMIN_PASSWORD add the first host. Use an address that's yours, since its mail can reset the password. If no host can sign in, a new address adds another.
- SMTP is the mail relay's HOST:PORT, and SMTP_LOGIN is user:password@HOST if it needs a login. MAIL_FROM is the sender's address, and SITE_URL is where a mail's links lead.

## Changing it
AGENTS.md says where things are, and what to keep to.

The page uses Stet's own parts, with three exceptions. It leaves out widgets/shortcuts, since the tabs already step through the rounds by the arrow keys. It leaves out widgets/relative_time, which needs an instant where a meeting has only a day, and extra/sortable, which shifts every row between two places where a swap changes just those two. The covers and the rounds' charts are drawn by hand, since there's no part for them.
