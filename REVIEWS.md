# Reviews

## 2027-01-08, at 8c8601a
I found three small bugs. I saw no miscount, no lost save and no open ballot given away.

### What I tried
Most of this was on the built server, by its routes and in Chromium. The bad network, the stale dialogs and the changes of clock were in scenes.
- **The count.** I made 25 random seasons, with ties, blank ballots, replacements, take-backs and swaps, and then killed and restarted the server. All 106 rounds and 148 lines of history on the page agreed with a recount in exact fractions.
- **A history's links.** I followed one with a nomination half typed, with ticks waiting offline, by a middle or modified click, and as a host going between two open votes. Nothing was ticked or closed by mistake, and unsaved typing and ticks were reported.
- **Two at once.** Two hosts demoted each other 60 times, and one was always left. A swap and a take-back that another host had overtaken saved nothing. A host's open ballot was sent nothing as a reader added ticks.
- **Odd input.** I tried look-alike, invisible and right-to-left text, dates from the year 27 to 20271, wild round numbers in a link, and inviting or withdrawing someone who had already joined.
- **Restarts.** A history stays newest first with the clock set back 400 days between seasons. The server refuses a data file that's cut short, and says why.
- **Size.** After 8 seasons of 200 books and 24 meetings, 50 readers ticked at once in open tabs. A tick took 23 ms as a rule, and 0.3 s at worst. Stepping to the next round of such a season took half a second, with those tabs still open.

### Bugs, worst first
1. **A title that's only punctuation gets in twice with an invisible character, and can fill two meetings.**
   - Input: in a season of two meetings, nominate "?" by Anon, and then "?" followed by U+200B (a space of no width) by Anon. Open voting, tick both, and close it. U+200E gets in the same way.
   - Right answer: the second is refused as a double, as "?" followed by a space is, and as "Dune" followed by U+200B is. NOTES.md says that invisible characters "are ignored, as spaces are", and that such a title's spaces at its ends are ignored.
   - What happened: both were accepted, and the program has "?" by Anon at both meetings. A host can also invite two readers under those two names.
2. **Right-to-left text scrambles what's beside it.**
   - Input: nominate a book by עמוס עוז, of 320 pages.
   - Right answer: its card has the author, and then "320 pages", as any other does.
   - What happened: from left to right, it shows "320", the dot, the author, and then "pages". That's so on the ballot and on the program.
   - A reader whose name starts with U+202E does it to other people. In a ballot's "Still to vote", every name after theirs is drawn backward.
3. **The Arrange dialog doesn't say which of two books with one title it means.**
   - Input: a season has Poems by Eliot and Poems by Frost, and Eliot's wins meeting 2. A host presses Arrange on it.
   - Right answer: "Meeting 2: Poems by Eliot". NOTES.md says that books that share a title are shown with their authors.
   - What happened: it says "Meeting 2: Poems", and has no author.

### For the owner to decide
The documents allow each of these, or don't rule it out. I saw each one, and each could hurt a user.
1. **A book that we've read has no history if its author is typed another way.** Spring had Emma by "Jane Austen", and Emma by "Austen" shows no line, as if it were new. The two can also be on one ballot. If the same readers tick both, and one is dropped as out of print, the extra round offers the other. "Мёртвые души" and "Мертвые души" are two books as well, and so are "Οδύσσεια" and "Ὀδύσσεια". Should a card mention a book whose title alone matches?
2. **A moved meeting may stay on its old day in a reader's calendar.** After its date and place were changed, a new download had the same identity and no higher sequence number. NOTES.md says that some calendars need one to update an entry, but only a mending raises it. I tried no real calendar app. Should a new date, time or place raise it too?
3. **A reader can still pass for another, with ordinary letters.** With Ann in the club, Bo may call himself U+202E and then "nnA", which is drawn as "Ann". Cy may call himself "Ann (you)", and Ann's own screen then has two rows called that in the published counts. README.md's two limits on names cover neither. Should these be refused?
4. **A book that the club has already read can be recorded as dropped.** A past meeting refuses a replacement, but accepts it once a host has cleared its date. The book's history then says "Dropped from Spring", and it's no longer on the program. NOTES.md allows this. Should a host be warned?
5. **A title, an author or a season's name can be invisible.** U+2800 alone is accepted for each, though not for a person or a reason. That gives a card with no words on the ballot, or a line of history that names no season. Should they be refused as blank ones are?

## 2027-01-08, a second review, at 8b07568
I looked where the review above didn't, and found three more small bugs, all in what the page shows. I saw no wrong winner, no lost save and no open ballot given away. The program hasn't changed since that review, so its bugs and questions stand.

### What I tried
All of this was on the built server, by its routes and in Chromium.
- **Upgrades.** I built 8e061bb and af37190, ran seasons on each, killed it, and started today's server on its data. The programs, counts and calendar entries were the same, and a ballot that had been left open still saved. After a swap, each old build refused the data and left it whole. A second server on the same data is refused too.
- **Mail,** through a stand-in relay that was down, hung, deferred or refused an address. An invitation outlasted a kill, and a bad one held up no other. Inviting someone again ended their old link.
- **Accounts.** I joined, accepted an invitation in a host's browser, and changed a password. I demoted and disabled someone whose page was open. In 40 races to disable or demote each other, one host was always left.
- **A shared browser.** After a sign-out, neither Back nor another tab showed the ballot. A tick that was waiting offline didn't go to the next person who signed in.
- **Dates.** Five time zones, from UTC−11 to UTC+14, had the right days and the same calendar times, even in the hour that the clocks skip. A half-typed date or time is refused.
- **Odd input.** I tried markup, emoji, control codes, odd page counts and addresses, fast ticking on a slow line, and the longest text on screens from 320 to 1,200 wide.
- **The results as a reader sees them,** with up to 40 voters in a club of 71.
- **Not tried:** backups and the Dockerfile. `stet deploy docker` needs a tool that this copy of Stet doesn't have.

### Bugs, worst first
1. **On a phone, a round's winner can have no bar while the losers have theirs.**
   - Input: a season has six meetings and eight books. 30 readers tick the first six, three tick only the seventh, and one ticks only the eighth. Close voting, and open round 6 on a screen 390 wide.
   - Right answer: the winner, with 5 votes, has the longest bar, ahead of those with 3 and 1. The spec has everyone step through the rounds to see why each book won, and the page says "A block is one reader's vote."
   - What happened: the winner's bar is blank, and the two losers' are drawn. The figures beside them are right.
   - It doesn't take a bloc. With 20 readers who each ticked about half of 30 books, the six leading bars in round 12 had at most one pixel of color. With 40 readers, they had none.
2. **Searching the ballots for a title lists readers who didn't tick it.**
   - Input: a season has Emma, It and Little Women. Ann ticks Emma and It, and a reader called Emma ticks only Little Women. Close voting, open "The ballots", and search for "Emma", and then for "It".
   - Right answer: Ann alone, each time. The page says "Search for a title to see who ticked it."
   - What happened: both searches list both readers. "Dune" likewise lists someone who ticked only Dune Messiah. Each row's own titles are right, so a reader who checks them can tell.
3. **Long text that's allowed runs off the side in two places.**
   - Input: a host is called "María del Carmen Fernández-Rodríguez de la Vega", and opens Account on a tablet 820 wide. Or, on a screen 390 wide, a host presses Replace on a book whose title is one word of 63 letters.
   - Right answer: the text wraps or is shortened, as the same title does in that dialog's heading.
   - What happened: her page is 931 wide, and scrolls sideways. A name of 100 Ws does that to each of its owner's screens, even at 1,200 wide. The Replace dialog scrolls sideways too, with its question cut off.

### For the owner to decide
The documents don't rule these out. I saw each one, and each could hurt a user.
1. **A host isn't told when an invitation can't arrive.** The relay refused an address as unknown, and the server gave up, saying so only in its log. The invitation had been accepted as any other is, and the reader stayed listed as invited, so a typo could cost them a vote. Disabling an invited reader and enabling them again also ends their link. Should People show which invitations need sending again?
2. **A meeting whose date is cleared may stay in a reader's calendar.** The next download leaves the meeting out, and doesn't mark it as canceled. I tried no real calendar app. Should the file cancel it?
3. **A host can publish a program that has changed since they were asked.** While "Publish the season?" was open, another host replaced a book. Publish then went through with no warning, and it can't be undone. Opening the vote and mending both refuse in such a case. Should publishing?
