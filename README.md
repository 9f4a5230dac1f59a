# A Quiet Enough Gallery

A science gallery's floor plan, which adds up the noise at each exhibit and shows whose machine is drowning out whose.

- **Builders** add exhibits, see the squares where each would bother nobody, and try a move before they make it. Picking any exhibit draws the path from each source of its noise.
- **Designers** also paint walkways and partitions, and watch the noise change as they drag.
- **Admins** are designers who give out roles. Any admin can demote or disable another.

SPEC.md is the brief, and NOTES.md has the rules and the questions that the brief left open.

## Starting it
    ADMIN_EMAIL=you@example.com ADMIN_PASSWORD=a-long-password stet run --watch

Open http://127.0.0.1:8081. Sign in as that admin to design the floor or to appoint a designer, or create an account to be a builder. Mail, such as the code to join, is printed in the terminal. It also starts with no settings, but then has no admin. This and `stet test` need Node 22.15 or later.

## What's proved
`stet prove` shows these for every floor and every set of exhibits. share/noise_rule.stet states the noise rule, apart from the code that follows it.

- The noise on a square is the sum of each exhibit's score, less a point for each step of its shortest path around the partitions, with nothing from one that fades on the way.
- The noise at an exhibit is that sum over all the others, and never counts its own.
- The quiet squares are exactly the free ones where an exhibit would bother none of the others. Taking one drowns out nobody, and adds nothing for anyone who already was.

It shows these for every mutation, trusting Stet's store. They're also checked on every save.

- Two exhibits are never on one square.
- No exhibit is put on a walkway, on a partition or outside the gallery, and no change to the floor leaves one there.
- Only its builder adds, moves, edits or deletes an exhibit. All that a designer can do to it is take it off the floor and leave a note on it.
- Only a designer or an admin changes the floor.

## What's only tested
- The small helpers that those claims share with the code: looking up a square's tile, and the index of which exhibit is on which square.
- Gathering the exhibits for the noise sums, and leaving out the one that's being moved.
- That a change which is allowed is really saved, and the words of each refusal.
- That a move is stopped if it would bother an exhibit that its builder wasn't warned of, and a change is stopped if its screen was out of date.
- That workshops and email addresses stay private. Exhibits aren't `Private` rows, since everyone sees them once they're placed.
- All that the page shows, including who is drowned out, each source's share and its path.
- People acting at once, lost replies, crashes and restarts.

## The code
- share/ has the floor and the noise model. The page uses it for previews, and the server to check a move.
- src/ is the server. Start with state.stet, for the data and its rules, and access.stet, for who sees what.
- site/ is the page, which starts in site/src/app.stet.

The page uses Stet's look, data_table, dialog, toasts, menus, tooltips, shortcuts, relative_time and icons. It leaves three parts that might have fitted. zoomable takes drags and the arrow keys to pan, and the plan needs those to move exhibits and to paint, so on a phone the plan scrolls. sortable puts things in order, and exhibits go on fixed squares. panes would add a divider, and the side panel only needs to drop below the plan on a narrow screen.

## Putting it online
Stet's pages are experimental, and `stet doc KNOWN.pages` lists their known bugs.

For a hosting service, run `stet release --verify --target x86_64-linux-gnu` and then `stet deploy docker`, which adds a Dockerfile and out/backup. Ship everything in out/, and give it these settings. `stet doc DEPLOY BACKUPS` has the rest.
- HOST=0.0.0.0 serves other machines, and PORT is 8080 by default. HOSTS lists the names that people call it by, separated by commas, such as notes.example.com or a router's nas.lan or nas.fritz.box. The server refuses any other, apart from an address or a local name such as localhost.
- STET_BEHIND_PROXY=https says that a proxy in front of it handles TLS. With no proxy, as on a local network, set it to `none`. Passwords and cookies then travel unencrypted.
- DATA is the folder that it saves in, which has to be on a disk that lasts. After the first start, set DATA_THERE=1, so that it won't start empty if that disk is missing. Back it up with `out/backup --from FOLDER --to NEW_FOLDER`, and never with cp.
- ADMIN_EMAIL and ADMIN_PASSWORD add an admin. Use an address that's yours, since its mail can reset the password. If no admin can sign in, a new address adds another.
- SMTP is the mail relay's HOST:PORT, and SMTP_LOGIN is user:password@HOST if it needs a login. MAIL_FROM is the sender's address, and SITE_URL is where a mail's links lead.
