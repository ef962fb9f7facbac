# Notes

## Open questions
None.

## Rules that always hold
A server is one club. A *visitor* isn't signed in, a *newcomer* has an account and waits to be let in, a *reader* is in the club, and a *host* is a reader who also runs it.

Who may see and do what:
- Visitors and newcomers see nothing of the club, and can't nominate or vote.
- Only a host lets people in, gives roles, or sees email addresses.
- Only a host starts a season, says how many meetings it has, moves it on, arranges its meetings, or mends its program.
- Nobody nominates in someone else's name. Only its nominator edits a book, and only they or a host withdraw it.
- Nobody fills in or changes someone else's ballot.
- No host may strike out a vote. The nominations and ballots of someone who's disabled, or made a newcomer again, still count.
- Someone who's let in during a vote may vote in it.
- Until voting closes, nobody sees someone else's ticks, or any total of them. That includes the hosts.
- Once voting has closed, every reader sees the ballots, by name. The ballot says so before anyone ticks.
- Who has voted isn't secret. While voting is open, readers see who has begun a ballot, but not what or how much is on it.

What people are called:
- Names match by the same rule as titles. A name is *in use* if it belongs to a reader or a host, even an invited or disabled one, or to anyone with a saved nomination or ballot.
- No change, by any route or by two at once, makes two people's names in use match where they didn't before.
- No reply to a visitor or a newcomer depends on which names other people have. So joining, and a newcomer's change of name, are never refused for a clash.
- An invitation, or a reader's change of name, is refused if it matches a name in use by someone else. Nothing is saved or mailed.
- A newcomer who still has a nomination or a ballot can't change their name at all, and is told so.
- When a host lets in a newcomer whose name is in use by someone else, or gives them a role, the host is asked for another name for them. They come in under that, or go on waiting if the host cancels.
- A host can't change the name on a nomination or a ballot in any other way.
- A name that's only spaces, invisible characters or control codes is refused as a blank one is, wherever it's entered.
- Past seasons follow a change of name, and keep their books, ballots, winners and counts. A name that's given up is free.

How a season goes:
- A season goes from nominating to voting to closed to published, a step at a time, and never back.
- Voting opens on just the books that the host's screen had when it asked them. If one is added, edited or withdrawn before they answer, they're told, and can try again.
- The books don't change once voting has opened, so everyone votes on the same list.
- No nomination or change of author gives a season a second copy of a book. README.md says what makes two nominations the same book.
- A title, an author or a season's name with nothing visible is refused as a blank one is. One that's already saved stays, and doesn't stop anyone from editing the rest of its book or season.
- A new nomination goes to the end of its season's line, whatever the server's clock says.
- A nomination never becomes another title. It keeps its place in line if its author is changed, since mending a typo shouldn't cost a tie.
- Ballots are only filled in while voting is open. Once it has closed, none is added, changed or removed.
- A tick names a book of its own season, and every book and ballot belongs to a season. The server won't start on data from another build that breaks this.
- Ticking or unticking a book changes just that tick.
- The number of meetings is fixed when voting closes, and from then on the season can't be deleted.

How books are chosen:
- In each round, a reader's vote counts as 1 ÷ (1 + the number of their ticked books already chosen), with no rounding.
- The book with the most votes wins the round, and a tie goes to the earlier nomination.
- Every meeting has one book, and no book has two meetings.
- A book that nobody ticked fills a meeting only when no ticked one is left. The earliest such nomination then wins, and the round says so.
- Every book on the program won an original or an extra round.
- A round's bars never disagree with its figures. In every round, on screens from 320 wide, a book with any votes has a bar that can be seen, and the bars are in proportion to the votes, to within two pixels.
- A reader's count is the number of the program's present books that they ticked.
- No later version may change what a closed season's count gives. The winners of original and extra rounds are recounted and not saved, so any new way of counting has to leave closed seasons on this one.

How a program is mended:
- From the close of voting, published or not, a host may replace a meeting's book, take back the latest replacement, or swap two meetings' books.
- No mending changes a ballot or an original round, or gives away anything of a vote that's still open.
- The host never chooses what comes in. An *extra round* does, on the same ballots, among the nominations that are neither on the program nor dropped. A reader's vote counts as 1 ÷ (1 + the number of their ticked books at the season's other meetings). Ties and unticked books go as in any round.
- The book that comes in is the one that the host was shown. It takes the dropped book's meeting, and every other meeting keeps its book.
- A dropped book stays out until its replacement is taken back. It then returns to whichever meeting its replacement has, that extra round and its reason go, and the replacement is a candidate again.
- A swap changes no round and no count, and nothing shows it to a reader until the season is published.
- A meeting's date, time and place stay with it, whatever its book. So does the identity of its calendar entry, even one that an earlier version gave out.
- A calendar entry's sequence number never falls. After any change of its meeting's date, time, place or book, it's higher than in any earlier download, even an earlier version's, since some calendars won't update an entry otherwise.
- A meeting whose day is over everywhere keeps its book.
- If any meeting's book has changed since the host was asked, or another book would now come in, nothing is saved. They're told, and can try again.

How typed text is drawn:
- Nothing that someone types changes the order of the words around it, on any screen. Hebrew and Arabic still read from right to left.
- A character that overrides direction, U+202D or U+202E, has no effect on how text is drawn. README.md has the one exception to these two rules, in Stet's own messages.

What a book's history says:
- While a season takes nominations or votes, each book's card has one line for each other season whose voting has opened on the same book, newest season first. "The same book" means what it does when a double is refused.
- A line never disagrees with the season that it names, or tells anyone more than that season does. So it has no count while voting is open there, and only a host's has the meeting before it's published.
- A book's history changes no nomination, no place in line, no tick and no count. Following a line's link doesn't tick its book.

## Other rules
- A season has 1 to 24 meetings, and up to 200 nominations. Several seasons may be under way at once.
- When titles, authors or people's names are compared:
  - Punctuation is what Unicode calls so, which includes & and #, along with the \`, ´ and ʼ that get typed for an apostrophe. Other symbols count, so "C++" isn't "C".
  - Invisible characters and control codes are ignored, as spaces are.
  - The letters đ, ħ, ı, ł, ŀ, ø and ŧ match their plain ones, but æ isn't ae. Marks in other scripts count, so "かき" isn't "かぎ".
  - One that's only punctuation has to match mark for mark. Only invisible characters, the spaces at its ends, and the length of a gap are ignored. An invisible character makes no gap, so "?", U+200B and "!" match "?!", and not "? !".
  - Nothing is guessed about characters that only look alike.
- Doubles that are already saved stay, and count as separate books if voting opens with both. Their pitch and pages can be edited. Any change to the author, even a respelling, is refused if the book would still be a double.
- Names that are already saved stay, even clashing or invisible ones. A reader may save a clashing one again, or be invited again under it, exactly as it is. Any change to it, even a respelling, is refused if it would still clash. If they're made a newcomer, they need another to be let in.
- A host who's added by ADMIN_EMAIL is called "Host", or if that's in use, the first that's free of "Host 2", "Host 3" and so on.
- Voting opens only when there are at least two books, and at least one for each meeting. From then on, the meetings can't outnumber the books.
- Votes are shown exactly, in lowest terms, with a word between a whole number and its fraction, as in "1 and 1/6".
- Each round has its own scale, in which the winner's bar fills the width. Blocks that are too thin to separate run together, but a reader's own can always be seen, in gold.
- The shelf of rounds slides to show the whole of the current round's cover and label, however the reader got there. That never moves the page up or down.
- U+202D and U+202E are left out of what's typed or pasted into a field, apart from a password. One that's already saved isn't shown in its field, and stays until that field is edited.
- Books that share a title are shown with their authors, as in "Poems by Eliot".
- A search of the ballots that matches a whole title in the season, as titles match for doubles, lists just those who ticked a book with that title. Failing that, where books share a title, "Poems by Eliot" lists just that book's readers. Any other search lists the rows that have all of its words, even in a reader's name or as part of a word.
- Until a host swaps them, the meetings take their books in the order that they were chosen.
- Dropping a book takes a reason of up to 200 characters, and one that's blank or invisible is refused. If there's no candidate, the host is told "No other book is left to take its place."
- A book that was changed and changed back while a host was being asked counts as changed. A new date, time or place doesn't.
- "Extra round 1", "Extra round 2" and so on follow the original rounds, in the order made. Each says which book was dropped and why, and shows the votes and each reader's say as they stood then. A link numbers them on from the last original round.
- A meeting with no date is left out of the calendar file.
- Any round whose winner was dropped says so, with the reason. A replacement's card says what it replaced, and why.
- An extra round whose winner nobody ticked says so even if that was the only book left.
- A line of history says that the book is picked, and for which meeting, or dropped, and why, or not picked. Its readers are counted as on a program's cards, so a blank ballot counts. The season's name is a link to it.
- An open vote's line has no figures: "On the ballot for Winter. Voting is still open." Between the close and publishing, a reader's line for a pick has no meeting: "Picked for Winter. Ticked by 3 of 6 readers."
- A line follows its season's mendings and name, and its own book's author, without a reload. A season that was started later counts too, and one that's deleted loses its lines.
- If a saved season has a book twice, its one line is about the copy that did best: picked, then dropped, then not picked, and of those the most ticked, and then the earliest.
- Nominating a book doesn't tick it.
- Each tick is saved as it's made. A ballot whose ticks were all taken off is a blank ballot, and its reader is still listed.
- Voting can't close until somebody has voted. A reader who didn't vote isn't listed in the counts.
- A ballot that's begun while the host is being asked to close is counted, though the question's figure leaves it out.
- A host may delete a season until voting closes. Its books and ballots go with it, unseen.
- Inviting someone again, before they've accepted, sends a new link, and never lowers their role.
- Every reader sees the rounds as soon as voting closes, and an extra round as soon as it's made. Until the season is published, only hosts see its program, with the meetings' order, the dates and each reader's count.
- A meeting's date, time and place are optional, and a host may change them even after publishing. A meeting can't be moved to a day that's over everywhere in the world. One whose day is over can be given another date, or none, and its book can then be changed.
