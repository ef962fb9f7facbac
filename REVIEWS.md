# Reviews

## 2027-01-08, at 8c8601a
I found three small bugs. I saw no miscount, no lost save and no open ballot given away.

### What I tried
Most of this was on the built server, by its routes and in Chromium. The bad network, the stale dialogs and the changes of clock were in scenes.
- **The count.** I made 25 random seasons, with ties, blank ballots, replacements, take-backs and swaps, and then killed and restarted the server. All 106 rounds and 148 lines of history on the page agreed with a recount in exact fractions.
- **A history's links.** I followed one with a nomination half typed, with ticks waiting offline, by a middle or modified click, and as a host going between two open votes. Nothing was ticked or closed by mistake, and unsaved typing and ticks were reported.
- **Two at once.** Two hosts demoted each other 60 times, and one was always left. A swap and a take-back that another host had overtaken saved nothing. A host's open ballot was sent nothing as a reader added ticks.
- **Odd input.** I tried look-alike, invisible and right-to-left text, dates from the year 27 to 20271, wild round numbers in a link, and inviting or withdrawing someone who had already joined.
- **Restarts.** A history stays newest first with the clock set back 400 days between seasons. The server refuses a data file that's cut short, and says why.
- **Size.** After 8 seasons of 200 books and 24 meetings, 50 readers ticked at once in open tabs. A tick took 23 ms as a rule, and 0.3 s at worst. Stepping to the next round of such a season took half a second, with those tabs still open.

### Bugs, worst first
1. **A title that's only punctuation gets in twice with an invisible character, and can fill two meetings.**
   - Input: in a season of two meetings, nominate "?" by Anon, and then "?" followed by U+200B (a space of no width) by Anon. Open voting, tick both, and close it. U+200E gets in the same way.
   - Right answer: the second is refused as a double, as "?" followed by a space is, and as "Dune" followed by U+200B is. NOTES.md says that invisible characters "are ignored, as spaces are", and that such a title's spaces at its ends are ignored.
   - What happened: both were accepted, and the program has "?" by Anon at both meetings. A host can also invite two readers under those two names.
2. **Right-to-left text scrambles what's beside it.**
   - Input: nominate a book by עמוס עוז, of 320 pages.
   - Right answer: its card has the author, and then "320 pages", as any other does.
   - What happened: from left to right, it shows "320", the dot, the author, and then "pages". That's so on the ballot and on the program.
   - A reader whose name starts with U+202E does it to other people. In a ballot's "Still to vote", every name after theirs is drawn backward.
3. **The Arrange dialog doesn't say which of two books with one title it means.**
   - Input: a season has Poems by Eliot and Poems by Frost, and Eliot's wins meeting 2. A host presses Arrange on it.
   - Right answer: "Meeting 2: Poems by Eliot". NOTES.md says that books that share a title are shown with their authors.
   - What happened: it says "Meeting 2: Poems", and has no author.

### For the owner to decide
The documents allow each of these, or don't rule it out. I saw each one, and each could hurt a user.
1. **A book that we've read has no history if its author is typed another way.** Spring had Emma by "Jane Austen", and Emma by "Austen" shows no line, as if it were new. The two can also be on one ballot. If the same readers tick both, and one is dropped as out of print, the extra round offers the other. "Мёртвые души" and "Мертвые души" are two books as well, and so are "Οδύσσεια" and "Ὀδύσσεια". Should a card mention a book whose title alone matches?
2. **A moved meeting may stay on its old day in a reader's calendar.** After its date and place were changed, a new download had the same identity and no higher sequence number. NOTES.md says that some calendars need one to update an entry, but only a mending raises it. I tried no real calendar app. Should a new date, time or place raise it too?
3. **A reader can still pass for another, with ordinary letters.** With Ann in the club, Bo may call himself U+202E and then "nnA", which is drawn as "Ann". Cy may call himself "Ann (you)", and Ann's own screen then has two rows called that in the published counts. README.md's two limits on names cover neither. Should these be refused?
4. **A book that the club has already read can be recorded as dropped.** A past meeting refuses a replacement, but accepts it once a host has cleared its date. The book's history then says "Dropped from Spring", and it's no longer on the program. NOTES.md allows this. Should a host be warned?
5. **A title, an author or a season's name can be invisible.** U+2800 alone is accepted for each, though not for a person or a reason. That gives a card with no words on the ballot, or a line of history that names no season. Should they be refused as blank ones are?
