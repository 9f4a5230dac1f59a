# A Quiet Enough Gallery

A science gallery's floor plan, which adds up the noise at each exhibit and shows whose machine is drowning out whose.

- **Builders** add exhibits, see the squares where each would bother nobody and what it would hear there, and try a move before they make it. They can swap two of their own in one change. They're warned before a move, a swap or a higher score bothers anyone. Picking any exhibit draws the path from each source of its noise, and a visitor's shortest route to it.
- **Designers** also paint entrances, walkways and partitions, and watch the noise change as they drag. While there's an entrance, nobody can put an exhibit out of a visitor's reach.
- **Admins** are designers who give out roles. Any admin can demote or disable another.

Disabling someone or lowering their role withdraws the invitations that they sent and that haven't been accepted. That has two limits. Accounts that have already been accepted stay, and so do invitations from a release that didn't record their senders. So when you remove someone, look through People for both, and disable or withdraw any that you don't know.

SPEC.md is the brief, and NOTES.md has the rules and any open question.

## Starting it
    ADMIN_EMAIL=you@example.com ADMIN_PASSWORD=a-long-password stet run --watch

Open http://127.0.0.1:8081. Sign in as that admin to design the floor or to appoint a designer, or create an account to be a builder. Mail, such as the code to join, is printed in the terminal. It also starts with no settings, but then has no admin. This and `stet test` need Node 22.15 or later.

## What's proved
`stet prove` shows all of these. share/floor_rule.stet, share/noise_rule.stet, share/reach_rule.stet, src/saved_noise.stet and the spec functions in src/ state the rules, separately from the code that follows them.

One exhibit *bothers* another if some of its noise reaches the other, and the other's total is over its tolerance.

**Noise,** for every floor and every set of exhibits:
- The noise on a square is the sum of each exhibit's score, less a point for each step of its shortest path around the partitions, with nothing from one that fades on the way.
- The noise at an exhibit is that sum over all the others, and never counts its own. It's drowned out exactly when that's over its tolerance.
- An exhibit's sources are just the others that it hears, each once and with the right amount, loudest first. They add up to what it hears. The list of those that hear it is proved in the same way.
- The squares offered for an exhibit are exactly the free ones, other than its own, where it would bother nobody and leave no exhibit out of reach, itself included. Taking one drowns out no other exhibit, and adds no noise at one that's already drowned out.
- An offered square's number is what the exhibit would hear there. It's marked too loud exactly when that's over the exhibit's tolerance.
- The warning for a move lists exactly those that the exhibit would bother from its new square. Its noise from the old square isn't counted as well, and every other exhibit's is.
- The warning for an edit lists exactly those that the new score would bother, if that's a higher one and the exhibit is on the floor. Otherwise it's empty.
- The warning for a swap lists exactly those that either exhibit would bother once both had moved, which may include one of the two.

**Reach,** for every floor and every set of exhibits:
- An exhibit's walk is the fewest steps from any entrance inside the gallery to a square beside it, over entrances, walkways and empty open squares. It has none exactly when there's no such way.
- Its route starts on an entrance, goes a step at a time over such squares, ends beside it and is as long as the walk.
- The exhibits and the empty squares that count as out of reach are exactly those that visitors can't get to, and there are none if there's no entrance. That a preview or a refusal names the oldest first is only tested.

**Marks:** no exhibit has the same letters and number as another that's on the floor. A move changes no mark, as long as the exhibits stay listed in the same order. That order, which letters a name gets and which marks are numbered for looking alike are only tested.

**What the server sends:**
- The plan has the saved floor and every placed exhibit, once each and as it's saved, and none from a workshop. So the noise that's worked out from the plan is that of the saved exhibits.
- A builder's list has all of their own exhibits, and nobody else's.

**Every mutation,** including one that's added later:
- Two exhibits are never on one square, and none is on an entrance, a walkway or a partition, or outside the gallery. That's proved of the saved exhibits themselves, and not just of an index.
- While the gallery has an entrance, visitors can reach every exhibit on the floor.
- Only its builder adds, moves, edits or deletes an exhibit. All that a designer can do to it is take it off the floor, with a reason.
- No exhibit is added that takes its builder over their limit. That the limit is 1,000 is only tested.
- Only a designer or an admin paints or resizes the floor.

**Today's nine changes,** which add, edit, delete, move, take off or send back an exhibit, swap two, or paint or resize the floor:
- Each is accepted exactly when NOTES.md allows it, and is refused if what it replaces has changed since the person saw it. For a move, a swap or taking off, that means just the exhibits' squares. So a late move can still clear a designer's reason that its builder hasn't read.
- One that's accepted makes the change that was asked for, and touches nothing else in the gallery but the news. One that's refused changes nothing. Work in a workshop makes no news, and nor does a stroke that changes nothing.
- A swap puts each exhibit on the other's square, or else moves neither. It changes nothing else about them, and no other exhibit.
- After a move, a swap or an edit, each other exhibit that its builder wasn't warned of is within its tolerance, or hears no more than it did.
- An exhibit that's moved or swapped may itself end up drowned out. A swap always warns of that if the exhibit would hear the one that it's swapped with, and never otherwise.
- Swapping an exhibit, taking it off, sending it back, editing it or deleting it is never refused because of reach.
- An edit that lowers or keeps the score, or is made in a workshop, is never refused because of whom it bothers.

**A designer's drag** paints its whole rectangle and nothing else, skipping the squares that it's told have exhibits. An Undo straight after a stroke asks for just the floor as it was before. That the server accepts that Undo, and that the page keeps the right list of strokes, are only tested.

### Where the proofs stop
- They trust Stet's store, its sign-in, its test that a form's edit is up to date, and its refusal of a builder who calls a designer's export. They say nothing of a call that panics.
- On the server, they end at each export. "Warned of" there means that the request lists that exhibit's id. A new export that moved exhibits or turned them up would need its own claim about warnings.
- On the page, they end at the functions that work out the answers. What the screens pass to those, and how they show the results, is only tested.

## What's checked at run time
- The five rules for every mutation are also checked on each save.
- A release doesn't start on data in which an exhibit shares its square, isn't on open floor or is out of reach.
- A swap checks again that its two squares are open and unshared, and that every exhibit is in reach, and panics if not. The proof that it keeps those rules starts from that check.
- That a visitor's route can be traced all the way back to an entrance is checked each time one is drawn, and the page panics if not.
- Only a designer or an admin sets someone else's name. That's checked on each save, and isn't proved.

## What's only tested
- All that the page shows, including each source's drawn path and which squares it marks as out of reach, and that it warns of the exhibits that it tells the server it warned of.
- That the squares meet, no badge covers a mark, the list of exhibits to swap with fits a phone and the notice of no entrance doesn't move the design screen's plan, in Chromium at a few sizes. The colors, the patterns and the look of the lines were only checked by hand.
- That the plan stays still through a drag, which gets just the squares that were pointed at, in Chromium at seven sizes, scrolled and not, and that one Escape cancels it (src/dragging.tests and src/escape.tests). That a scroll bar doesn't move it sideways was only checked by hand.
- That the running server accepts and keeps what a plain model does, through drawn requests and restarts (src/server_model.tests), and that no request panics.
- That a visitor sees nothing, and that no reply or refusal gives away a workshop, the reason for a sending back or an email address. Exhibits aren't `Private` rows, since everyone sees them once they're placed.
- That full workshops don't make a change to the floor costly. The compiler also checks that the plan, a move, a swap, an edit, a stroke, a resize and the rules never call `Table.all`, but not what an index walk reads.
- That an invitation ends when its sender is disabled or demoted, against a plain model and in races (src/invitations.tests). The compiler checks that only the exports in src/people.stet disable anyone or set a role.
- That every link in the navigation opens its screen, for each role.
- The news, the order of the exhibits, the words of each refusal, and accounts.
- People acting at once, lost replies and crashes. Each race is tried in only about a dozen orders.

## The code
- share/ has the floor, the noise model and visitors' reach. The page uses it for previews, and the server to check a change.
- src/ is the server. Start with state.stet, for the data and its rules, and access.stet, for who sees what.
- site/ is the page, which starts in site/src/app.stet.

The page uses Stet's look, data_table, dialog, toasts, menus, tooltips, shortcuts, relative_time and icons. It leaves three parts that might have fitted. zoomable takes drags and the arrow keys to pan, and the plan needs those to move exhibits and to paint, so on a phone the plan scrolls. sortable puts things in order, and exhibits go on fixed squares. panes would add a divider, and the side panel only needs to drop below the plan on a narrow screen.

## Putting it online
Stet's pages are experimental, and `stet doc KNOWN.pages` lists their known bugs.

Once an entrance has been painted, a release from before there were entrances can't open the data. Once someone has been invited, nor can a release that didn't record senders. So back it up first if you may want to go back.

For a hosting service, run `stet release --verify --target x86_64-linux-gnu` and then `stet deploy docker`, which adds a Dockerfile and out/backup. Ship everything in out/, and give it these settings. `stet doc DEPLOY BACKUPS` has the rest.
- HOST=0.0.0.0 serves other machines, and PORT is 8080 by default. HOSTS lists the names that people call it by, separated by commas, such as notes.example.com or a router's nas.lan or nas.fritz.box. The server refuses any other, apart from an address or a local name such as localhost.
- STET_BEHIND_PROXY=https says that a proxy in front of it handles TLS. With no proxy, as on a local network, set it to `none`. Passwords and cookies then travel unencrypted.
- DATA is the folder that it saves in, which has to be on a disk that lasts. After the first start, set DATA_THERE=1, so that it won't start empty if that disk is missing. Back it up with `out/backup --from FOLDER --to NEW_FOLDER`, and never with cp.
- ADMIN_EMAIL and ADMIN_PASSWORD add an admin. Use an address that's yours, since its mail can reset the password. If no admin can sign in, a new address adds another.
- SMTP is the mail relay's HOST:PORT, and SMTP_LOGIN is user:password@HOST if it needs a login. MAIL_FROM is the sender's address, and SITE_URL is where a mail's links lead.
