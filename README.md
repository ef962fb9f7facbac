# A Season for Everyone

A web app in which a book club picks a whole season at once. Readers nominate books, and tick all those they'd be glad to read. The meetings are then filled one book at a time, and a reader's vote counts as 1, ½, ⅓ and so on as more of their books get in. Everyone can step through the rounds to see why each book won. The host adds dates and publishes the season, with a count of how many picks pleased each reader.

Once voting has closed, a host can mend the program from its cards. **Replace** drops a book, with a reason, and an extra round on the same ballots chooses what comes in. **Take back** undoes the latest replacement, and **Swap** exchanges two meetings' books. Each meeting keeps its date, its place and its calendar entry.

In the list of nominations and on the ballot, a book's card has its history: a line for each other season that has put it to the vote, such as "Picked for Spring, meeting 2. Ticked by 3 of 6 readers." It's only a reminder, and the book can be picked again. A line has no count while that season's voting is open, and until it's published, only a host's has the meeting.

    ADMIN_EMAIL=you@example.com ADMIN_PASSWORD=a-long-password stet run --watch

Open http://127.0.0.1:8081 and sign in with those, as the club's first host. Give yourself a name under Account, and invite readers under People. `stet run` prints the mail that it would send, and needs Node 22.15 or later.

Anyone can create an account, but sees nothing until a host lets them in. Hosts can make other hosts, and can demote or disable each other. NOTES.md has the rest of the club's rules.

**The club trusts its hosts with who votes.** Anyone whom a host lets in may vote, even in a vote that's under way, and nothing stops a host from inviting a second address of their own. Every reader sees the voters' names. No host can strike out a vote, so a ballot counts even if its reader is later disabled.

A name that someone in the club is using can't be taken by anyone else, and a host who lets in a second Ann is asked for another name for her. Names match as titles do, below. There are three limits:
- **Names that an earlier version saved stay,** even if they clash or can't be seen. A host can look for them under People, and ask their readers to change them.
- **Look-alike letters aren't caught,** so "Ann" with a Cyrillic А is another name. Nor are letters that invisible marks have put in another order, as U+200F between each two can.
- **A name can copy the page's own words.** Cy may call himself "Ann (you)", and Ann then sees two rows called that.

A season refuses a book that it already has. Two nominations are the same book when their titles match and their authors match, ignoring capitals, spaces, punctuation and accents on Latin letters. The app guesses no further, so Emma by "Austen" and Emma by "Jane Austen" are different books, and each could fill a meeting. Nor does it catch characters that only look alike: "Hawaiʻi" isn't "Hawai'i", "１Ｑ８４" isn't "1Q84", and a minus sign isn't a hyphen. **A host should withdraw such doubles before opening voting,** along with any that an earlier version let in.

## Limits
- **A book has no history if its author or title was typed another way.** Emma by "Austen" shows nothing of Emma by "Jane Austen". "Мёртвые души" and "Мертвые души" are two books as well, and so are "Οδύσσεια" and "Ὀδύσσεια".
- **A book that the club has read can be recorded as dropped.** A past meeting accepts a replacement once a host has cleared its date, with no warning.
- **A host isn't told when an invitation can't arrive.** Only the server's log says that the relay refused it, and People still lists the reader as invited. Disabling an invited reader also ends their link, even if they're enabled again. Inviting them again sends a new one.
- **A meeting whose date is cleared may stay in a reader's calendar.** The next download leaves it out, and doesn't cancel it.
- **Publishing doesn't check that the program is the one that the host saw.** It goes through if another host mends the program while the question is open.

These bugs are known:
- The Arrange dialog gives only a title, so it doesn't say which of two books with one title it means.
- A very long name in the header makes the page scroll sideways, and a very long word in a title does that to the Replace dialog.
- Stet's own messages quote a field as it is, as in "This changed to … while you were editing". Direction controls in the quoted text can scramble that one message. The calendar file also has titles and authors just as they were saved.

## What's proved
`stet prove` shows these for every input, taking Stet's store and sign-in on trust. They all have these limits:
- **They're about the server's replies and what it saves.** They don't cover a panic, the network, live updates, or what the page draws and sends, apart from a round's standings.
- **How text is compared is only tested:** which spellings match, and which characters are invisible.
- **The count treats each nomination as its own book.** So a double that gets in can fill a second meeting, or replace its twin.
- **Most say what can't happen.** Unless a line says that something is accepted, that's only tested.

**The count** (share/tally.stet):
- Each round's winner has the most votes by the rule above, with no rounding, and a tie goes to the book that's earlier in line. That the line is in the order of nomination is checked at each nomination.
- No book is chosen twice, and no meeting goes without a book while one is left.
- A book that nobody ticked never wins while one that somebody ticked is left.
- An extra round's winner has the most votes among the books that are neither on the program nor dropped, counting only the other meetings' books against each reader. Ties and unticked books go as above. It has a winner whenever a book is left (share/extra_rounds.stet).
- The page's standings for a round have every book that's left, each with its right votes, and the winner first (site/src/standings.stet). That the page shows them under the right round is only tested.

**From the saved ballots to the program** (src/results.stet and src/program.stet):
- The count uses the season's number of meetings, all of its books, and each saved ballot once, with just the books that it ticks.
- Each dropped book has an extra round, in order and with its reason, on those same books and ballots.
- Every reader gets the result once voting has closed, and nobody does before. Hosts get the program then, and the other readers once it's published.
- The meetings take the winners in order, apart from the hosts' replacements and swaps. So each has one book, which won an original or an extra round. No book has two meetings, and a dropped one has none.
- No mending changes a meeting's id for calendars. Its sequence number is its plan's revision plus its program's, which only rise (below). That the download uses that id and that number is only tested.
- Everyone who voted is listed once, and their count is the number of the program's present books that they ticked. If the first screen has a count, it's the user's own.
- The rest of a program is only tested: each reader's marks, and each card's "Ticked by", date, place and what it replaced.

**A book's history** (src/history.stet):
- While a season takes nominations or votes, each book has one line for every other season that has put the same book to the vote, and no other lines. A line has that season's present name.
- While that season's voting is open, the line says only that. Afterward, it agrees with that season on whether the book is picked, dropped or neither, why it was dropped, how many ticked it and how many voted.
- A pick's line has the right meeting if the reader may see that program, and no meeting if they may not.
- If an old season has a book twice, the line is true of one copy. That it's the copy that did best is only partly proved, and is tested.
- That the newest season comes first is only tested, and so are the lines' words and links.

**Opening the vote** (src/hosting.stet):
- It only opens on the list of books that the host agreed to, with the same titles, authors and order. That this is the list that was on their screen is only tested.

**Mending a program** (src/mending.stet):
- A replacement drops just the book of the meeting that was offered, and a take-back undoes just the latest replacement. A swap exchanges just its two meetings' books.
- Nothing else changes, so no ballot, original round, date or other season does.
- None is saved if the program has been mended since the version that the host answered on.
- That the book which comes in is the one that the host was shown is only tested.

**A tick** (src/voting.stet):
- It's accepted if a reader makes it, in an open vote, for one of that season's books, and is refused otherwise.
- It's saved as it was made. The reader's other ticks stay, and nothing else changes.
- A reader who asks for their ballot gets just the ticks that are saved for them.

**People's names** (src/names.stet, src/account.stet and src/people.stet):
- Changing your own name never makes two names in use match where they didn't before. For an invitation, that's checked as it runs.
- A reader's new name is accepted unless it's in use by someone else, and a newcomer's unless they have a nomination or a ballot. That's once the name is found to be visible and the form up to date, which is only tested.
- A newcomer who changes their name gets the same reply whatever everyone else is called (src/privacy.stet).
- A newcomer is only made a reader or a host under a name that nobody else is using.
- Giving a role renames nobody but a newcomer who's coming in. If their name is on a nomination or a ballot, it only changes if it clashed.

**Every change to the saved data** (src/state.stet):
- No person, book or season is given a name, a title or an author that's only spaces, invisible characters or control codes. Those that an earlier version saved can stay.
- Only a host starts, edits, moves on or deletes a season, arranges its meetings, or mends its program.
- Replacements are made and taken back one at a time, and only the latest can be taken back.
- Any change to a meeting's date, time or place raises its plan's revision, and any mending raises its program's. Neither ever falls.
- A meeting whose day is over keeps its book, unless a host first changes or clears its date. When a day is over is only tested.
- A season moves forward a step at a time. Once voting has closed, it can't be deleted or given another number of meetings.
- Voting only opens with a book for every meeting, and no later change makes the meetings outnumber the books. The books are then fixed unless the season is deleted.
- Only a reader nominates, and in their own name. Only they edit that book, never its title, and only they or a host withdraw it.
- No nomination or change of author gives a season a second copy of a book.
- Only its own reader fills in a ballot, and only while voting is open. Once it has closed, none is added, changed or removed.
- Every tick names a book of its own season, and no book or ballot outlives its season. So the count can read every saved ballot.

**Ballots are private until voting closes** (src/privacy.stet):
- What someone has ticked in an open vote makes no difference to the replies that anyone else gets, even a host, or to what their calls save. That covers every call about seasons, books, ballots, results, histories, meetings and programs, apart from one line that fetches the data for who has voted.
- It doesn't hide who has voted, and says nothing of how long a reply takes.
- The other calls are about accounts, and have no such proof. The compiler checks that they, and any new call, can only look inside a ballot by way of calls that do have one.
- A new call could still give something away, as by closing the vote in a copy of the data, or by comparing two of a reader's saved ballots. So each needs a proof of its own.

## What's checked as it runs
- At each change: that a new nomination goes to the end of its season's line, which is what makes that the order of nomination, that only a host sets someone else's name, that nobody whose name is in use is given one that matches another in use, and that a mended program has a closed vote, all of its meetings and a book for every extra round. A change that breaks one of those saves nothing.
- At a start on data that another build saved: that every tick, ballot, book and mending belongs where it is. If not, the server doesn't start, and its log names the row.

## What's only tested
`stet test --scripts` runs these, and needs Python and Chromium.
- That ticks sent to the real routes give the right program, with each reader's marks and each book's fans. Generated votes are compared with a plain list, and a script has the built server count 200 books for 24 meetings and make all 176 replacements, and recounts them and each book's history in Python.
- That generated replacements, take-backs and swaps agree with a program that's kept on paper, in the books' histories too, and that of several hosts' changes at once, just one is saved.
- Which reasons are refused, that a reader can't see a swap before publishing, and that a season from an earlier version reads the same and keeps its calendar entries. No real calendar app was tried.
- That a calendar entry which differs from any earlier download has a higher number, through generated changes and restarts, and on an earlier version's data.
- That a history follows changes without a reload, includes seasons from an earlier version and fits a phone, and that following its link ticks nothing.
- That nominations are still accepted, and in order, after a restart with the clock set back.
- Which titles and authors match, that a different book is accepted, and that a double, or an invisible title, author or season's name, doesn't stop an edit if it's already saved.
- That names stay apart through generated invitations, roles and changes of name, when calls race for one, and when ADMIN_EMAIL adds another host. That names from an earlier version still work, and that no other reply to a visitor or a newcomer depends on people's names.
- That an accepted tick outlasts a crash, and that in a race with the close, just the accepted ticks count.
- That no route and no live update gives a ballot away, and that visitors, newcomers and those who've left see nothing of the club.
- That no request panics or gets a 500. This search takes a few minutes with `--thorough`. It can't get a password reset or a withdrawn invitation to work, so those rest on the generated scene in src/people.tests.
- That books with one title can be told apart on the page, and that the sum beside each book's votes is right.
- That a round's bars can be seen and are in proportion, with the reader's own block in gold. test/bars.py measures their pixels, in generated seasons of up to 62 readers, on screens from 320 to 1,280 wide.
- That a search for a whole title lists just those who ticked it, however it's spelled.
- That typed text doesn't reorder the words around it. test/direction.py finds where Chromium draws each letter, on every screen and dialog that shows such text. No other browser was tried.
- That the shelf shows the current round, however a reader got there, on screens from 300 to 1,280 wide.
- Accounts and roles, who is listed as having voted, meetings' dates, and everything else on the page.

Ballots are private from the club, but not from someone who can read the server's disk. Its log shows who saved a tick and when, but not for which book.

## Finding your way
- share/tally.stet is the count, share/extra_rounds.stet replaces a dropped book, share/spelling.stet says which names match, and share/direction.stet keeps right-to-left text in its place. Both the server and the page use them.
- src/ is the server. Start with state.stet, which has the data and its rules, and access.stet, which says who may see what. names.stet says what people may be called, mending.stet how a program is changed, and history.stet how a book fared in other seasons.
- site/src/ is the page. season_screen.stet draws a season at each of its stages.

A history isn't saved. After every save, each open list or ballot has the server recount the seasons that share a book with it. That took about 7 ms for 20 seasons of 30 books, and 3 ms for each season of 200 books and 60 readers, or about 30 with the longest titles and every replacement made.

The page uses Stet's look, data tables, dialogs, menus, tabs, toasts, tooltips, avatars and icons. It leaves out widgets/shortcuts, since the tabs already step through the rounds by the arrow keys, widgets/relative_time, which needs an instant where a meeting has only a day, and extra/sortable, which shifts every row between two places where a swap changes just those two. The covers and the rounds' charts are drawn by hand, since there's no part for them.

## Putting it online
Stet's pages are experimental, and `stet doc KNOWN.pages` lists their known bugs.

For a hosting service, run `stet release --verify --target x86_64-linux-gnu` and then `stet deploy docker`, which adds a Dockerfile and out/backup. Ship everything in out/, and give it these settings. `stet doc DEPLOY BACKUPS` has the rest.
- HOST=0.0.0.0 serves other machines, and PORT is 8080 by default. HOSTS lists the names that people call it by, separated by commas, such as notes.example.com or a router's nas.lan or nas.fritz.box. The server refuses any other, apart from an address or a local name such as localhost.
- STET_BEHIND_PROXY=https says that a proxy in front of it handles TLS. With no proxy, as on a local network, set it to `none`. Passwords and cookies then travel unencrypted.
- DATA is the folder that it saves in, which has to be on a disk that lasts. After the first start, set DATA_THERE=1, so that it won't start empty if that disk is missing. Back it up with `out/backup --from FOLDER --to NEW_FOLDER`, and never with cp. Do that before an upgrade too, since a version from before a meeting's plan had a revision refuses this one's data.
- ADMIN_EMAIL and ADMIN_PASSWORD add the first host. Use an address that's yours, since its mail can reset the password. If no host can sign in, a new address adds another.
- SMTP is the mail relay's HOST:PORT, and SMTP_LOGIN is user:password@HOST if it needs a login. MAIL_FROM is the sender's address, and SITE_URL is where a mail's links lead.
