# Notes

## Open questions
None.

## Rules that always hold
A server is one club. A *visitor* isn't signed in, a *newcomer* has an account and waits to be let in, a *reader* is in the club, and a *host* is a reader who also runs it.

Who may see and do what:
- Visitors and newcomers see nothing of the club, and can't nominate or vote. No reply to them depends on other people's names, so joining and a newcomer's change of name are never refused for a clash.
- Only a host lets people in, gives roles, sees email addresses, runs a season, arranges its meetings or mends its program.
- Nobody nominates in someone else's name. Only its nominator edits a book, and never its title. Only they or a host withdraw it.
- Only its reader fills in a ballot, and only while voting is open. Ticking or unticking a book changes just that tick. Once voting has closed, no ballot is added, changed or removed.
- No host may strike out a vote. The nominations and ballots of someone who's disabled, or made a newcomer again, still count.
- Until voting closes, nobody sees someone else's ticks or any total of them, not even a host. Readers see only who has begun a ballot. Afterward they all see the ballots by name, and the ballot says so before anyone ticks.
- Every reader sees the rounds as soon as voting closes, and an extra round as soon as it's made. Until the season is published, only hosts see its program, with the meetings' order, the dates and each reader's count.

What people type:
- A person's name, a season's name, a title, an author or a reason that's only spaces, invisible characters or control codes is refused as a blank one is.
- No nomination or change of author gives a season a second copy of a book, which is one whose title and author both match.
- No change, by any route or by two at once, makes two names in use match where they didn't before. A name is *in use* if it belongs to a reader or a host, even an invited or disabled one, or to anyone with a saved nomination or ballot.
- A newcomer who still has a nomination or a ballot can't change their name, and is told so. A host can only change a name that's on one when letting in a newcomer for whom it clashes.
- What's already saved stays, even a double, a name that clashes or a text that can't be seen. It doesn't stop an edit to the rest of its book or season, and a reader may be invited under a clashing name again, or save it again, exactly as it is. Any change to it, even a respelling, has to pass the rules above.
- Nothing that someone types changes the order of the words around it, and U+202D and U+202E have no effect on how it's drawn. Hebrew and Arabic still read from right to left. README.md has the limits to this.

How a season goes:
- A season goes from nominating to voting to closed to published, a step at a time, and never back.
- Voting opens on just the books that the host's screen had when it asked them, and they don't change after that. If one is added, edited or withdrawn before the host answers, they're told, and can try again.
- The number of meetings is fixed when voting closes, and from then on the season can't be deleted.
- A tick names a book of its own season, and every book and ballot belongs to a season. The server won't start on data from another build that breaks this.

How books are chosen:
- In each round, a reader's vote counts as 1 ÷ (1 + the number of their ticked books already chosen), with no rounding. The book with the most votes wins, and a tie goes to the earlier nomination.
- A new nomination goes to the end of its season's line, whatever the server's clock says, and keeps its place when it's edited.
- Every meeting has one book, which won an original or an extra round, and no book has two meetings. A book that nobody ticked only wins when no ticked one is left.
- A reader's count is the number of the program's present books that they ticked.
- A round's bars never disagree with its figures. On screens from 320 wide, a book with any votes has a bar that can be seen, and so does a reader's own gold block. The winner's bar fills the width, and the others are in proportion, to within two pixels. Blocks that are too thin to separate run together.
- No later version may change what a closed season's count gives, since the winners are recounted and not saved.

How a program is mended:
- No mending changes a ballot or an original round. A swap changes no extra round and no count either.
- The host never chooses what comes in. An *extra round* does, among the nominations that are neither on the program nor dropped. It goes as any round does, counting the books at the season's other meetings as already chosen.
- The book that comes in is the one that the host was shown. It takes the dropped book's meeting, and every other meeting keeps its book.
- A dropped book stays out until its replacement is taken back. It then returns to whichever meeting its replacement has, that extra round and its reason go, and the replacement is a candidate again.
- If any meeting's book has changed since the host was asked, even if it changed back, nothing is saved. They're told, and can try again. A new date, time or place isn't such a change.
- A meeting keeps its date, time and place, whatever its book. One whose day is over everywhere in the world keeps its book too, unless a host first changes or clears its date.
- The calendar file has an entry for each meeting that has a date. An entry's identity never changes, and its sequence number never falls, even from an earlier version's download. Any change of its date, time, place or book raises that number.

What a book's history says:
- While a season takes nominations or votes, each book's card has one line for each other season whose voting has opened on the same book, newest first, even one that was started later. The season's name links to it, and following that link doesn't tick the book.
- A line never disagrees with that season, and follows any change without a reload. It says that the book is picked, and for which meeting, or dropped, and why, or not picked, and how many ticked it. If that season has the book twice, it's about the copy that did best: picked, then dropped, then the most ticked, and then the earliest.
- A line never tells anyone more than that season does. In an open vote it says only "On the ballot for Winter. Voting is still open." Until publishing, only a host's has the meeting.

## Other rules
Seasons and votes:
- A season has 1 to 24 meetings, and up to 200 nominations. Several seasons may be under way at once.
- Voting opens only when there are at least two books, and one for each meeting. From then on, the meetings can't outnumber the books.
- Nominating a book doesn't tick it.
- A ballot whose ticks were all taken off is blank, and its reader still counts as having voted. A reader who didn't vote isn't listed in the counts.
- Voting can't close until somebody has voted. A ballot that's begun while the host is being asked to close is counted, though the question's figure leaves it out.
- When a host deletes a season, its books and ballots go with it, unseen.
- Until a host swaps them, the meetings take their books in the order that they were chosen.
- A meeting's date, time and place are optional, and a host may change them even after publishing, but not to a day that's over everywhere.
- If no book is left for a replacement, the host is told "No other book is left to take its place."

People:
- An invitation, or a reader's change of name, is refused if the name is in use by someone else. Nothing is saved or mailed. A name that's given up is free, and past seasons show the new one.
- When a host gives a role to a newcomer whose name is in use by someone else, the host is asked for another name for them. They come in under that, or go on waiting if the host cancels.
- Inviting someone again never lowers their role.
- A host who's added by ADMIN_EMAIL is called "Host", or if that's in use, the first that's free of "Host 2", "Host 3" and so on.

Text:
- A title may have 150 characters, an author 100, a pitch 500, a season's name 60, a person's name 100, a place 120 and a reason 200.
- When titles, authors or names are matched, beyond what README.md says:
  - Punctuation is what Unicode calls so, which includes & and #, along with the \`, ´ and ʼ that get typed for an apostrophe. Other symbols count, so "C++" isn't "C".
  - The letters đ, ħ, ı, ł, ŀ, ø and ŧ match their plain ones, but æ isn't ae. Marks in other scripts count, so "かき" isn't "かぎ".
  - Invisible characters and control codes are always ignored.
  - One that's only punctuation has to match mark for mark and gap for gap, ignoring the spaces at its ends and the length of a gap. So "?", U+200B and "!" match "?!", and not "? !".
- U+202D and U+202E are left out of what's typed or pasted into a field, apart from a password. One that's saved isn't shown in its field, and stays until that field is edited.

What the page shows:
- Books that share a title are shown with their authors, as in "Poems by Eliot". The marks in the readers' counts only do that if both are on the program.
- Votes are shown exactly, in lowest terms, with a word between a whole number and its fraction, as in "1 and 1/6".
- The row of rounds slides to show the whole of the current round's cover and label, however the reader got there. That never moves the page up or down.
- "Extra round 1", "Extra round 2" and so on follow the original rounds, and a link numbers them on from those. Each says which book was dropped and why, and shows the votes and each reader's say as they stood then.
- Any round whose winner was dropped says so, with the reason. A replacement's card says what it replaced, and why.
- A round whose winner nobody ticked says so. If that was the only book left, only an extra round does.
- A search of the ballots that matches a whole title in the season lists just those who ticked a book with that title. Failing that, where books share a title, "Poems by Eliot" lists just that book's readers. Any other search lists the rows that have all of its words, even in a reader's name or as part of a word.
