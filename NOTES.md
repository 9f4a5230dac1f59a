# Notes

## Open questions
There are none.

## Rules that always hold
### Who may do what
- Someone who isn't signed in sees nothing of the gallery.
- Everyone who is signed in is a builder. They see the floor, every exhibit on it and who built it.
- Only its builder can place, move, swap, edit or delete an exhibit, and it never changes hands.
- An exhibit that's off the floor is in its builder's workshop, where nobody else sees it.
- Only a designer marks entrances and walkways, adds partitions, resizes the gallery, or sends someone else's exhibit back.
- A designer can't move, edit or delete a builder's exhibit. They can only send it back to its builder's workshop, with a reason.
- A designer invites and disables builders. An admin is a designer who also gives out roles. Only those two see email addresses.
- Nobody gets in by an invitation whose sender has since been disabled or given a lower role, whatever people do at the same time. The only exception is one that was sent before senders were recorded.
- Every link in the navigation opens its screen, for everyone who's shown it.

### The floor
- Two exhibits never end up on one square.
- No exhibit ever stands on an entrance or a walkway, in a partition or outside the gallery, whichever of them came first.
- Nobody's move or swap, and nobody's turning an exhibit up, bothers an exhibit that they weren't warned of. Noise never stops a builder who has been warned.
- Turning an exhibit down is never held up because of whom it bothers.
- No two exhibits on the floor have the same mark. Everyone sees the same marks, on every screen, and moving an exhibit to another square changes none.
- A swap moves both exhibits or neither, whatever people do at the same time.
- A swap changes nothing that's saved but those two exhibits' squares and the news.
- A drag paints or previews exactly the squares that the person pointed at, and one that's canceled saves nothing.
- A change is refused if what it would replace is no longer what the person saw.

### Noise
- Noise loses a point for each square of its shortest path around the partitions, and never goes below zero.
- The noise at an exhibit is the sum of what reaches it from all the others, and never counts its own.
- An exhibit bothers another when some of its noise reaches the other, and the other's total is over its tolerance. So a square can bother nobody though a distant exhibit is already drowned out, and one point more on such an exhibit does bother it.

### Reach
- Visitors start on any entrance inside the gallery. They step up, down, left and right, over entrances, walkways and empty open squares. They reach an exhibit if they can get to a square beside it, and not just to its corner.
- While the gallery has an entrance, visitors can reach every exhibit on the floor, whatever people do at the same time. A move, a stroke, an Undo or a resize that would break this is refused whole, and there's no "anyway". The square that a moving exhibit leaves counts as empty.
- A square is offered exactly when it's free, the exhibit would bother nobody from there, and the move would leave no exhibit out of reach.
- Taking an exhibit off, sending it back, editing it or deleting it is never held up because of reach.
- With no entrance inside the gallery, nothing is refused, withheld or marked because of reach, and no walks are shown.

## Other rules
### People
- Anyone with an email address may join, as a builder. share/joining.stet can make it by invitation only.
- Two people may have one name, even "Admin", and nobody can change theirs once they've joined.
- An invitation belongs to whoever last sent it. Changing an invitee's role, or their asking for the link again, doesn't count as sending it.
- Disabling someone or lowering their role withdraws every invitation of theirs that hasn't been accepted, even one that they could still send. People no longer lists those, and their addresses can be invited afresh. Enabling or promoting the sender brings none back, and accounts that were accepted stay.
- A builder may have 1,000 exhibits, on the floor and in their workshop together, even if those take every square.

### Noise
- An exhibit is drowned out when it hears more than its tolerance. Hearing exactly that much is fine.
- A partition fills a square. Noise goes up, down, left and right, so partitions that touch at their corners stop it.
- Noise crosses a walkway or an entrance like any other square, and neither has a tolerance of its own.
- Exhibits don't block noise, and one in a workshop makes none.
- Noise scores and tolerances are whole numbers from 0 to 99.

### Moving and editing
- One press of Escape cancels a drag or ends a preview, wherever the pointer and the focus are, and the exhibit stays selected. An open dialog or menu takes it first.
- A move can't be canceled once it has been sent.
- An exhibit that was sent back may go straight back, even to the same square, and that clears the reason.
- Raising the score of an exhibit that's on the floor warns of whom it would bother at the new score. That's from the square that it's on, even while a move is being previewed. An edit that lowers or keeps the score has no warning, and nor has one in a workshop.
- If an edit would by then bother an exhibit that its builder wasn't warned of, none of it is saved, and the form keeps what they typed. The refusal names that exhibit, or the oldest if there are several.
- A warning names three of the exhibits that would be bothered, and counts the rest.
- A warning counts even if it has only just changed. If it gains an exhibit just before its "anyway" button is pressed, the move or the edit is made.

### Swapping
- A builder can swap two different exhibits of their own that are both on the floor. "Swap with…" on the selected one's card lists the others, oldest first, with their marks, names and squares. It isn't there during a preview, or if there are no others. Picking a square that isn't free starts no preview.
- The selected exhibit stays selected, and comes first in the message and in the swap's one line of news.
- A swap is refused if either exhibit has left the square where the builder saw it, even by being deleted. The refusal names that one, or the selected one if both have.
- A swap that would bother an exhibit asks first, with "Swap anyway". Every other swap is made at once.
- A swap warns of each exhibit that either of the two would bother once both have moved, even one that it bothers already. Each of the two can bother the other. As with a move, there's no warning for one that only the rest of the floor would drown out.
- That warning is of the floor as it was when they chose. If the swap would by then bother another exhibit, it's refused, naming the oldest such, and they can choose it again.
- A swap is never refused because of reach, since the same squares stay taken.

### Visitors
- An exhibit's walk is the fewest steps from any entrance to a square beside it, so it's 0 beside an entrance.
- Picking an exhibit on the floor, or previewing one, gives its walk and draws one shortest route. The report has a Walk column while there's an entrance.
- A refusal because of reach names the exhibit that would be out of it, or the oldest of several. That's the one that was added first, whenever it was placed. A move that would also bother someone is refused for its reach.
- A preview that would leave exhibits out of reach names the oldest three, counts the rest, and offers only Cancel. The exhibit itself may be one of them.
- Empty squares that visitors can't get to are marked, walkways too, and so are the exhibits that a preview or a drag would put out of reach. A marked square is still offered if the move would open the way to it.
- With no entrance, the floor, the design screen and the report say so next to the count of those drowned out.

### Reading the floor
- The scale of shades is fixed. They start at 0, 1, 4, 8, 12, 18, 25, 40, 60 and 100.
- An offered square shows what the selected exhibit would hear there, even if that's 0. Its shade is still that of all the noise on it.
- An exhibit's mark is the first letters of its name's first two words, or the first two of its only word. If several on the floor would look alike, each has a number under its letters. Letters look alike if they differ only in case or by something invisible, and a small l counts as an I.
- In making a mark, any kind of space separates words, invisible characters are skipped, and what reads as one character stays whole, such as an accented letter, a flag or another emoji. A space that has no width counts as invisible, so it separates nothing. Names are saved as they were typed.
- Those that look alike are numbered from 1, oldest first, so placing, renaming or taking off one can renumber the rest.
- An exhibit in a workshop that looks like some on the floor has the next number. Their marks stay as they are until it's placed, even in a preview.
- A preview marks the square that the exhibit is leaving.
- The plan stays where it is in the window through a drag and its release, unless the person scrolls. If the lists get shorter, the page keeps blank room below them until the person scrolls back up.
- A drag reaches the squares under a tooltip, a toast or the question about a move.
- The badge that says how far an exhibit is over its tolerance never covers a mark.
- Everyone sees the last eight changes to the floor. A run of one designer's strokes counts as one, which mentions entrances if any of them changed one.

### Designing
- There's one gallery. It starts at 20 by 12 squares, and can be from 4 by 4 to 26 by 20. Squares are named A1 to Z20.
- There may be any number of entrances, anywhere, and the last one may be erased or hidden.
- Shrinking the gallery hides the entrances, walkways and partitions that fall outside it, and growing it brings them back.
- A stroke isn't refused for a square that someone has since painted the same way, as it replaces nothing there. Undo leaves that square alone, and a stroke that changes nothing makes no news.
- A designer's drag paints a rectangle and skips the exhibits in it. Undo covers their own strokes, until they leave the screen. An Undo that's lost in an outage can be pressed again, and one that the floor no longer allows is dropped, even if that's because of reach.
