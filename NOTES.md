# Notes

Each subject has one section. The rules marked **Always** must always hold, whatever people do at the same time. The rest are those that a user would notice, and that neither SPEC.md nor README.md gives.

## Who may do what
- **Always:** Someone who isn't signed in sees nothing of the gallery. Everyone who is signed in is a builder, and sees the floor, every exhibit on it and who built it.
- **Always:** Only its builder can place, move, swap, edit or delete an exhibit, and it never changes hands. Off the floor it's in their workshop, where nobody else sees it.
- **Always:** Only a designer paints or resizes the floor, or sends someone else's exhibit back to its workshop, which takes a reason.
- **Always:** A designer invites and disables builders. An admin is a designer who also gives out roles. Only those two see email addresses.
- **Always:** Every link in the navigation opens its screen, for everyone who's shown it.
- Anyone with an email address may join, as a builder. share/joining.stet can make it by invitation only.
- Two people may have one name, even "Admin", and nobody can change theirs once they've joined.

## Invitations
- **Always:** Nobody gets in by an invitation whose sender has since been disabled or given a lower role, even one that they could still send. The only exception is one that was sent before senders were recorded.
- An invitation belongs to whoever last sent it. An invitee's asking for the link again doesn't count as sending it.
- People no longer lists an invitation that has been withdrawn, and its address can be invited afresh. Enabling or promoting its sender doesn't bring it back.

## The floor
- **Always:** Two exhibits never end up on one square, and none ever stands on an entrance or a walkway, in a partition or outside the gallery, whichever of them came first.
- **Always:** A change is refused if what it would replace is no longer what the person saw.
- There's one gallery, which can be from 4 by 4 to 26 by 20. Its squares are named A1 to Z20.
- Shrinking the gallery hides the entrances, walkways and partitions that fall outside it, and growing it brings them back.
- A builder's limit of 1,000 exhibits is for the floor and their workshop together, and theirs may take every square.
- An exhibit's name has up to 60 characters, and the reason for sending it back has up to 300. Neither may be blank.
- An exhibit that was sent back may go straight back, even to the same square, and that clears the reason.
- Everyone sees the last eight changes to the floor. A run of one designer's strokes counts as one, which mentions entrances if any of them changed one.

## Noise
- **Always:** Noise loses a point for each square of its shortest path around the partitions, and never goes below zero. The noise at an exhibit is the sum of what reaches it from all the others, and never counts its own.
- Noise goes up, down, left and right, and only a partition blocks it. A partition fills a square, so two that touch at their corners stop it. An exhibit in a workshop makes none.
- Noise scores and tolerances are whole numbers from 0 to 99.
- The scale of shades is fixed. They start at 0, 1, 4, 8, 12, 18, 25, 40, 60 and 100.

## Warnings
- **Always:** An exhibit bothers another when some of its noise reaches the other, and the other's total is over its tolerance. So a square can bother nobody though a distant exhibit is already drowned out, and one point more on such an exhibit does bother it.
- **Always:** No move, swap or higher score bothers an exhibit that its builder wasn't warned of. Noise never stops a builder who has been warned, or one who turns an exhibit down.
- A warning names three of the exhibits that would be bothered, and counts the rest.
- An edit has a warning only if it raises the score of an exhibit on the floor. That's from the square that it's on, even during a preview.
- A swap warns of those that either exhibit would bother once both have moved, and each of the two can bother the other. With nobody to warn of, it's made at once.
- The warning for a move or an edit follows the floor, and counts even if it changed just before the button was pressed. A swap's is of the floor as it was when they chose.
- A change that would by then bother an exhibit that wasn't in its warning is refused whole, naming the oldest such. An edit's form keeps what was typed.

## Reach
- **Always:** Visitors start on any entrance inside the gallery, and step up, down, left and right over entrances, walkways and empty open squares. They reach an exhibit if they can get to a square beside it, and not just to its corner.
- **Always:** While there's an entrance, visitors can reach every exhibit on the floor. A move, a stroke, an Undo or a resize that would break this is refused whole, with no "anyway", and nothing else is ever refused because of reach. The square that a moving exhibit leaves counts as empty.
- **Always:** With no entrance, nothing is refused, withheld or marked because of reach, and no walks are shown.
- There may be any number of entrances, anywhere, and the last may be erased or hidden. The floor, the design screen and the report then say so, next to the count of those drowned out.
- An exhibit's walk is the fewest steps from any entrance to a square beside it, so it's 0 beside an entrance. Picking or previewing an exhibit gives its walk and draws one shortest route, and the report has a Walk column.
- A refusal names the oldest exhibit that would be out of reach, which is the one that was added first, whenever it was placed. A preview names the oldest three, counts the rest and offers only Cancel. Either may name the exhibit that's moving, and either comes before a warning about noise.
- Empty squares that are out of reach are marked, walkways too, and so are the exhibits that a preview or a drag would put out of reach.

## Offers and previews
- **Always:** A square is offered exactly when it's free, the exhibit would bother nobody from there, and the move would leave no exhibit out of reach. So one that's out of reach now is offered if the move would open the way to it.
- An offered square shows what the selected exhibit would hear there, even if that's 0, over the shade of all the noise on it.
- Picking a free square starts a preview, which marks the square that the exhibit is leaving.
- A move can't be canceled once it has been sent.

## Swaps
- **Always:** A swap moves both exhibits or neither, and changes nothing that's saved but their squares and the news.
- A builder can swap two different exhibits of their own that are both on the floor. "Swap with…" on the selected one's card lists the others, oldest first, with their marks, names and squares. It isn't there during a preview, or if there are no others.
- The selected exhibit stays selected, and comes first in the message and in the swap's one line of news.
- If either exhibit has left the square where the builder saw it, even by being deleted, the refusal names that one, or the selected one if both have.

## Drags, strokes and Escape
- **Always:** A drag paints or previews exactly the squares that the person pointed at, even under a tooltip, a toast or the question about a move. One that's canceled saves nothing.
- The plan stays where it is in the window through a drag and its release, unless the person scrolls. If the lists get shorter, the page keeps blank room below them until the person scrolls back up.
- One press of Escape cancels a drag or ends a preview, wherever the pointer and the focus are, and the exhibit stays selected. An open dialog or menu takes it first.
- A stroke isn't refused for a square that someone has since painted the same way, and Undo leaves that square alone.
- Undo covers a designer's own strokes, until they leave the screen. One that's lost in an outage can be pressed again, and one that the floor no longer allows is dropped.

## Marks
- **Always:** No two exhibits on the floor have the same mark. Everyone sees the same marks, on every screen, and moving an exhibit to another square changes none.
- An exhibit's mark is the first letters of its name's first two words, or the first two of its only word. Any kind of space separates words, apart from one with no width. That's skipped, like every invisible character. What reads as one character stays whole, such as an accented letter, a flag or another emoji.
- Letters look alike if they differ only in case or by something invisible, once a small l has been counted as an I. Exhibits on the floor whose letters look alike are numbered from 1, oldest first, so placing, renaming or taking off one can renumber the rest.
- An exhibit in a workshop that looks like some on the floor has the next number. Their marks stay as they are until it's placed, even in a preview.
- The badge that says how far an exhibit is over its tolerance never covers a mark.
