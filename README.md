# A Quiet Enough Gallery

This is a web app for planning a science gallery's floor. It adds up the noise that reaches each exhibit, and shows whose machine is drowning out whose.

Each exhibit has a noise score, and a tolerance for the noise of the others. Noise loses a point for each square that it travels, and has to go around partitions. An exhibit is *drowned out* when it hears more than its tolerance, and each exhibit that it then hears is said to *bother* it.

- **Builders** place, move and swap their own exhibits. They see the squares where one would bother nobody, preview a move before they make it, and are warned before they bother anyone.
- **Designers** also paint entrances, walkways and partitions, and watch the noise change as they drag. While there's an entrance, nobody can put an exhibit out of a visitor's reach.
- **Admins** are designers who also give out roles. Any admin can demote or disable another.

SPEC.md is the brief, and NOTES.md has the rules.

## Trying it
You need Stet, and Node 22.15 or later. Run this in the project's folder, and open http://127.0.0.1:8081.

    ADMIN_EMAIL=you@example.com ADMIN_PASSWORD=a-long-password stet run --watch

The gallery starts empty, with 20 by 12 squares. In this example one exhibit drowns out another, and a partition cures that.

1. Sign in with the address and the password above. Your name is Admin.
2. Press **New exhibit**, and add Dishes, with a noise score of 1 and a tolerance of 3. Pick square C2, and press **Place on C2**.
3. Open the same address in a private window, press **Create an account**, and join as Ann, with the address ann@example.com. The mail with her code is printed in the terminal.
4. As Ann, add Drum, with a noise score of 9 and a tolerance of 20. Its card says "It would bother nobody on 203 free squares", and the plan marks those in green.
5. Pick G2, which isn't one of them. The card warns, "On G2 it would bother Admin's Dishes." Press **Place on G2 anyway**, and close the card.
6. The page now says "1 of 2 exhibits drowned out". Under **Who is drowning out whom**, Admin's Dishes has "5 from Ann's Drum" and is "2 over". Drum is four squares away, so its 9 arrives as 5, and Dishes tolerates only 3.
7. As Admin, open **Design**, and drag from E1 down to E3 to paint a partition. The page says "Quiet enough: 2 exhibits, none drowned out".
8. As Ann, pick Dishes. Drum's noise now "goes 8 squares around a partition", so Dishes hears 1 and has "2 to spare".

The page also says that there's no entrance. A designer can paint one, and each exhibit then shows how far a visitor has to walk to it.

## What's proved
`stet prove` shows that the following hold for every floor, every set of exhibits and every request. The rules that it uses are stated apart from the code, in share/floor_rule.stet, share/noise_rule.stet, share/reach_rule.stet, src/saved_noise.stet and the spec functions in src/.

**The page works out the right answers.**
- The noise on a square is the sum of what reaches it by the shortest paths, and the noise at an exhibit leaves out its own. Whether it's drowned out, what it hears from each source and who hears it are all exact, and those lists are loudest first.
- The squares offered for an exhibit are exactly the other free ones where it would bother nobody and leave no exhibit out of reach. Each gives what the exhibit would hear there, and whether that's too much.
- The warning for a move, a swap or a higher score lists exactly those that would be bothered afterward.
- A walk is the fewest steps from an entrance, and its route is a real one of that length. What counts as out of reach is exactly what visitors can't get to.
- No exhibit has the letters and number of another that's on the floor. A move changes no mark, as long as the exhibits stay listed in the same order.
- A designer's drag paints just its rectangle, skipping the squares that it's told have exhibits. An Undo straight after it asks for the floor as it was.

**The server sends what's saved.** The plan has the saved floor and each placed exhibit once, and none from a workshop. A builder's list has all of their own exhibits, and nobody else's.

**No change can break these five rules,** not even one that's added to the program later.
- Each exhibit on the floor has a square to itself, which is inside the gallery and isn't an entrance, a walkway or a partition.
- While there's an entrance, visitors can reach every exhibit on the floor.
- Only its builder adds, changes or deletes an exhibit, except that a designer can take it off the floor with a reason.
- No new exhibit takes its builder over their limit.
- Only a designer or an admin paints or resizes the floor.

**Each of today's nine changes does just what was asked.** They add, edit, delete, move, take off or send back an exhibit, swap two, or paint or resize the floor.
- Each is accepted exactly when NOTES.md allows it, so it's refused if what it replaces has changed since the person saw it. A move, a swap and taking off compare only the exhibits' squares.
- One that's accepted changes nothing else in the gallery but the news, and one that's refused changes nothing. Work in a workshop makes no news, and nor does a stroke that changes nothing.
- After a move, a swap or an edit, every other exhibit that its builder wasn't warned of is within its tolerance, or hears no more than it did.

The proofs have limits. They trust Stet's store, its sign-in, its test that a form is up to date and its refusal of a builder who calls a designer's export, and they say nothing of a call that panics. On the server they end at each export, where "warned of" means that the request lists that exhibit. On the page they end at the functions that work out the answers.

## What's checked as it runs
- Each save checks the five rules again, and that only a designer or an admin sets someone else's name, which isn't proved.
- The server doesn't start on data in which an exhibit shares its square, isn't on open floor or is out of reach.
- A swap checks that its two squares are open and unshared and that every exhibit is in reach, and panics if not. The proof that it keeps those rules starts from that check.
- Each visitor's route is traced back to an entrance as it's drawn, and the page panics if it can't be.

## What's only tested
`stet test` runs the tests, which include the example above. They're all that checks the following.
- The screens pass the right things to the proved functions, show the answers, draw the paths of noise, keep the right strokes to undo, and warn of the exhibits that they tell the server they warned of. Every link in the navigation works for each role.
- The exhibits are listed oldest first, and a preview or a refusal names the oldest first. A name gets the right letters, and marks that look alike are numbered.
- The limit is 1,000 exhibits each, the server accepts an Undo, and the news, the words of each refusal and the accounts are right.
- The running server agrees with a plain model through drawn requests and restarts (src/server_model.tests), and no request panics.
- Someone who isn't signed in sees nothing, and no reply gives away a workshop, the reason for a sending back or an email address.
- An invitation ends when its sender is disabled or demoted. The compiler also checks that only src/people.stet disables anyone or sets a role.
- The rules hold when people act at once, a reply is lost or the server crashes. Each race is tried in only about a dozen orders.
- Full workshops don't make a change to the floor costly. The compiler also checks that the plan, a move, a swap, an edit, a stroke, a resize and the rules never call `Table.all`, but not how much they read by an index.
- In Chromium, at a few sizes, the squares meet, no badge covers a mark, the list of exhibits to swap with fits a phone, the plan stays still through a drag and one Escape cancels it.

The colors, the patterns, the look of the lines, and that a scroll bar doesn't move the plan were only checked by hand.

## Known limits
Disabling someone or lowering their role withdraws the invitations that they sent and that haven't been accepted. That leaves three ways in, so when you remove someone, look through People and disable or withdraw anyone whom you don't know. People doesn't show who invited whom.
- An account that has already been accepted stays.
- An invitation from a release that didn't record senders stays.
- An invitation stays its sender's even if another admin changes its role, so removing that admin doesn't withdraw it.

The gallery has these limits too.
- A swap has no preview. It can leave one of its own two exhibits drowned out with no warning, if that one doesn't hear the other.
- A swap asks first about an exhibit that it would still bother, even if it makes that one quieter.
- A move that arrives late can clear a designer's reason before its builder has read it.
- A preview that ended when its exhibit left its square comes back if another tab puts the exhibit there again.
- An invisible right-to-left override (U+202E) in a name reverses the text after it, such as the rest of a line of news.
- Some marks that look alike get no number, such as "El" and "EL", or the Latin and the Cyrillic "TC". Punctuation counts as a letter, so `"Big" drum` is marked `"D`, and a name that's all invisible has a blank mark.
- A drag is slow on a very crowded floor. Among 300 exhibits with a score of 99, it has taken up to 0.4 seconds a square.

## The code
- share/ has the floor, the noise model and visitors' reach. The page uses it for previews, and the server uses it to check a change.
- src/ is the server. Start with state.stet, for the data and its rules, and access.stet, for who sees what. Its .tests files are named for their subjects, and src/setup/ has what they share.
- site/ is the page, which starts in site/src/app.stet.

The page uses Stet's look, data_table, dialog, toasts, menus, tooltips, shortcuts, relative_time and icons. It leaves three parts that might have fitted. zoomable takes drags and the arrow keys to pan, and the plan needs those to move exhibits and to paint, so on a phone the plan scrolls. sortable puts things in order, and exhibits go on fixed squares. panes would add a divider, and the side panel only needs to drop below the plan on a narrow screen.

## Putting it online
Stet's pages are still experimental.

Once an entrance has been painted, a release from before there were entrances can't open the data. Once someone has been invited, nor can a release that didn't record senders. So back it up first if you may want to go back.

For a hosting service, run `stet release --verify --target x86_64-linux-gnu` and then `stet deploy docker`, which adds a Dockerfile and out/backup. Ship everything in out/, and give it these settings. `stet doc DEPLOY BACKUPS` has the rest.
- HOST=0.0.0.0 serves other machines, and PORT is 8080 by default. HOSTS lists the names that people call it by, separated by commas, such as notes.example.com or a router's nas.lan or nas.fritz.box. The server refuses any other, apart from an address or a local name such as localhost.
- STET_BEHIND_PROXY=https says that a proxy in front of it handles TLS. With no proxy, as on a local network, set it to `none`. Passwords and cookies then travel unencrypted.
- DATA is the folder that it saves in, which has to be on a disk that lasts. After the first start, set DATA_THERE=1, so that it won't start empty if that disk is missing. Back it up with `out/backup --from FOLDER --to NEW_FOLDER`, and never with cp.
- ADMIN_EMAIL and ADMIN_PASSWORD add an admin. Use an address that's yours, since its mail can reset the password. If no admin can sign in, a new address adds another.
- SMTP is the mail relay's HOST:PORT, and SMTP_LOGIN is user:password@HOST if it needs a login. MAIL_FROM is the sender's address, and SITE_URL is where a mail's links lead.
