# Notes

## Open questions
The brief leaves these open. Each has the answer that the app gives today.

- **Should turning an exhibit up come with a warning?** It has none, and is never refused. So a builder can place an exhibit at 0, where it bothers nobody, and edit it to 99. The edit could warn as a move does.
- **May an exhibit that was sent back go straight back?** Yes, even to the same square, and that clears the reason. The designer can only stop it by painting the square or disabling the builder. It could need their approval.
- **How much may one builder have?** 1,000 exhibits, on the floor and in their workshop together. So one builder can take every square, and each exhibit then has to be sent back by itself. Someone with many email addresses can still fill the server, and nobody else can delete their exhibits. Joining by invitation would stop both.
- **May two people have one name?** Yes, even "Admin", and nobody can change theirs once they've joined. Builders see only names, so they can't tell whose exhibit is whose then. Names could be unique.
- **Does a warning count if it has only just changed?** Yes. If another exhibit is added to it just before "Move anyway" is pressed, the move is made. That press could be stopped, as a Delete is.
- **May the designer touch a builder's exhibit?** They can't move, edit or delete it. They can send it back to its builder's workshop, with a reason, since otherwise the exhibit of someone who has left would hold its square for ever.
- **Is a placement that drowns someone out refused?** No. The app is there to show such things, so the builder is warned and may go ahead.
- **When does an exhibit "bother" another?** When some of its noise reaches the other, and the other's total is over its tolerance. So a square can bother nobody though a distant exhibit is already drowned out, and one point more on such an exhibit does bother it.
- **Is a partition a square or an edge?** It fills a square.
- **Does noise travel diagonally?** No. It goes up, down, left and right, so partitions that touch at their corners stop it.
- **What does a walkway do?** No exhibit may stand on it. Noise crosses it like any other square, and it has no tolerance of its own.
- **Who may join?** Anyone with an email address, as a builder. share/joining.stet can make it by invitation only.

## Rules that always hold
### Who may do what
- Someone who isn't signed in sees nothing of the gallery.
- Everyone who is signed in is a builder. They see the floor, every exhibit on it and who built it.
- Only its builder can place, move, edit or delete an exhibit, and it never changes hands.
- An exhibit that's off the floor is in its builder's workshop, where nobody else sees it.
- Only a designer marks walkways, adds partitions, resizes the gallery, or sends someone else's exhibit back.
- A designer invites and disables builders. An admin is a designer who also gives out roles. Only those two see email addresses.

### The floor
- Two exhibits never end up on one square.
- No exhibit ever stands on a walkway, in a partition or outside the gallery, whichever of them came first.
- Nobody's move bothers an exhibit that they weren't warned of.
- A change is refused if what it would replace is no longer what the person saw.

### Noise
- Noise loses a point for each square of its shortest path around the partitions, and never goes below zero.
- The noise at an exhibit is the sum of what reaches it from all the others, and never counts its own.
- A square is offered as bothering nobody exactly when it's free and the exhibit would bother nobody from there.

## Other rules
- An exhibit is drowned out when it hears more than its tolerance. Hearing exactly that much is fine.
- Exhibits don't block noise, and one in a workshop makes none.
- Noise scores and tolerances are whole numbers from 0 to 99.
- There's one gallery. It starts at 20 by 12 squares, and can be from 4 by 4 to 26 by 20. Squares are named A1 to Z20.
- Shrinking the gallery hides the walkways and partitions that fall outside it, and growing it brings them back.
- A move can't be canceled once it has been sent.
- The warning before a move names three of the exhibits that it would bother, and counts the rest.
- A stroke isn't refused for a square that someone has since painted the same way, as it replaces nothing there. Undo leaves that square alone, and a stroke that changes nothing makes no news.
- A designer's drag paints a rectangle and skips the exhibits in it. Undo covers their own strokes, until they leave the screen. An Undo that's lost in an outage can be pressed again, and one that the floor no longer allows is dropped.
- Everyone sees the last eight changes to the floor. A run of one designer's strokes counts as one.
