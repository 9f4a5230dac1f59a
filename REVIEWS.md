# Reviews

The four bugs below have since been fixed. So have the disabled admin's way back in and the marks of separate accents and flags. It's been settled that a swap that would bother an exhibit asks first. The other points stand.

## 2027-01-08, of de10dd8
This looked where the review below didn't, on the same code, so that one's bugs still stand. Two more were found, both in dragging with a mouse. There was no wrong noise or reach, and no panic.

The examples use the ticket's floor, which is described below, in a Chromium window of 1366 by 768.

### Bugs, worst first
1. **On a page that's scrolled down, the plan jumps during a drag, and the wrong squares are painted.**
   - Input: grow the floor to 20 by 12 and move Drum to B5. Bo adds four exhibits on E3 to E6, each with score 0 and tolerance 0, so Drum drowns them out. On Design, scroll down 100 pixels, and drag a partition from D3 to where D10 is.
   - Right answer: partitions on D3 to D10, which is what the same drag gives with no scrolling. A drag paints the rectangle that the designer drew, so the plan has to stay still under the pointer.
   - What it did: as the stroke quieted the four, the plan jumped down 88 pixels. D3 to D8 were saved, with no message. Walling off a loud exhibit is what this screen is for.
   - The floor does it too. Ann scrolls down 200 pixels and drags Drum from B5 to where N9 is. The plan jumps 156 pixels, and she's offered a move to N5.
2. **Escape doesn't cancel a designer's drag while the pointer rests on an exhibit, and the stroke is saved.**
   - Input: on Design, press on E3 and drag to Dishes on G4. Wait half a second, press Escape once, and let go.
   - Right answer: nothing is painted, as when the pointer is on an empty square. src/design.tests has the rule as "Escape drops a stroke wherever the pointer goes".
   - What it did: Escape closed only Dishes' tooltip. Partitions were saved on E3, F3, G3, E4 and F4, and the news announced a change. Undo does remove them.
   - A builder meets this too, though nothing is saved. After Ann picked Drum and then C4, and left the pointer there, it took three presses of Escape to end the preview.

### For the owner to decide
Each of these was seen.
- **A disabled admin can get back in by an invitation that they sent earlier.** Eve, an admin, invites a second address of hers as an admin, and is then disabled. The link still works, and her new account then disabled the admin who had removed her. People lists the invitation, but not who sent it.
- **One invisible character in a name can reverse other text that everyone reads.** With a right-to-left override (U+202E) after "Gong", the news of its move from P11 to R12 is drawn as "moved Gongwon 21R ot 11P morf". Hebrew names without one were fine.
- **A preview that has ended can come back.** Ann previews Drum from C2 on C4, and then takes it off the floor, which ends the preview. Once she has put it back on C2 from elsewhere, the first tab shows "Preview" and "Move to C4" again.
- **More names get odd marks,** which bears on bug 2 below. With its accent as a separate character, "Écho" is "É" and not "Éc", and "Écho Lab" is "EL". A name that starts with a flag gets half of it, and `"Big" drum` is `"D`.

### What was tried
All of it was on the built server, with the page in Chromium.
- An independent model of what the last one left out, on five random floors from 4 by 20 to 26 by 20. It matched 60 exhibits' lists of sources and listeners, 369 drawn paths of noise, 60 routes, 60 rows of the report and 180 edits' warnings, of which 130 named someone.
- Drags that overshoot, return or change brush, the design screen's keys, double clicks and double taps, and painting on a phone. A move made offline, and strokes made while the server was down, were saved once it was back.
- A delete, a sending back, a preview and a sorted report, each while someone changed what it showed.
- Inviting a member or a disabled person, joining while invited, resetting a password, and a session that ends during an edit. In 30 races of two admins demoting each other, one was always left. Restarts with another ADMIN_EMAIL promoted nobody.
- The data folder through a link, with a second server on it, and with each file cut short, emptied or missing. With its journal cut in half, the server starts on the earlier data, and says so in its log. In each other case it kept the exhibits or refused to start.
- Drags among 300 exhibits at score 99, which took up to 0.4 s a square, or 2.4 s with the processor slowed four times.

## 2027-01-08, of b128e90
Two bugs were found, both on the page. There was no wrong noise, reach or swap, no lost data and no panic of the server.

The examples use the ticket's floor, which is 8 by 5 with an entrance on A1. Ann has Drum on B2 (score 9, tolerance 20), Dishes on G4 (1, 8) and Harp in her workshop. Bo has Fan on H2 (4, 10).

### Bugs, worst first
1. **The "Floor" link in the navigation does nothing, for anyone.**
   - Input: sign in, open Report, and click "Floor". It's the same from Design, People and Your account, and for a tap on a phone's bottom bar.
   - Right answer: the gallery floor opens, as each other link's screen does. It's the app's main screen, and one of a builder's only two links.
   - What it did: it stayed on the report and said nothing. The console has the uncaught error "this link has data that doesn't fit in its address, such as an empty part of its path". The Tab key skips the link too. The "Quiet Enough" logo does lead to the floor.
2. **Some pasted names get the wrong mark.** This one is small.
   - Input: place an exhibit called "Tesla Coil" with a no-break space (U+00A0) between its words, and another with a left-to-right mark (U+200E) before the T.
   - Right answer: TC, with a number if there are several. Each reads as "Tesla Coil", and NOTES.md has a mark be the first letters of the first two words.
   - What it did: the first is marked "Te" and the second "C", while a typed "Tesla Coil" is "TC".

### For the owner to decide
Each of these was seen, and is allowed by the claims.
- **A swap can drown out one of its own pair with no warning.** Ann adds Ear on H5 (0, 1) and Box on C2 (0, 99), and swaps them. She's only told that it's done, though Ear now hears 8 from Drum and is 7 over. NOTES.md says "as with a move", but a move has a preview that shows this first, and a swap has none.
- **A swap that makes a neighbor quieter still asks first.** Bo adds Ear on C2 (0, 0). Swapping Drum with Dishes takes it from 8 over to 3 over, and Ann is told "That would bother bo's Ear." This bears on the open question in NOTES.md.
- **A late move can clear a designer's reason unread.** Harp is placed on D3 and sent back as "unsafe". A request to place it, made from its workshop as it was before all that, is still accepted, and the reason is gone. A move checks only the square that its builder saw. It takes two tabs and a delayed request.
- **Some marks that look alike get no number.** Elephant is "El" and Echo Lab is "EL". NOTES.md numbers those that differ only in case, as it does "Co" and "CO", but it also counts a small l as an I. Latin "TC" and Cyrillic "ТС" get no number either, and a name that's only a soft hyphen (U+00AD) is accepted and has a blank mark.

### What was tried
All of it was on the built server, with the page in Chromium.
- An independent model of noise and reach, on eight random floors. It matched all 2,205 squares' labels and offers, the walks, 40 previews and 40 swaps, of which 19 had a warning.
- Swaps by a visitor, another builder and an admin, and with someone else's workshop exhibit. A swap was repeated after the server had been killed. Each of 100 races, of eight swaps and four moves, had just one winner.
- Swaps on a phone, offline, and two in a row on a slow network. Slow and rapid strokes and Undos. Edits, resizes and a sending back from screens that were out of date.
- Odd scores, names and addresses, the links, the report's sorting and search, joining, and a designer inviting or disabling someone above them.
- The largest gallery: 1,000 exhibits with 60-character names at score 99, of which 520 were on the floor. The floor loaded in 1.3 s, and selecting, swapping and the report each took under a second.
