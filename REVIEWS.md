# Reviews

## 2027-01-08, of b128e90
Two bugs were found, both on the page. There was no wrong noise, reach or swap, no lost data and no panic of the server.

The examples use the ticket's floor, which is 8 by 5 with an entrance on A1. Ann has Drum on B2 (score 9, tolerance 20), Dishes on G4 (1, 8) and Harp in her workshop. Bo has Fan on H2 (4, 10).

### Bugs, worst first
1. **The "Floor" link in the navigation does nothing, for anyone.**
   - Input: sign in, open Report, and click "Floor". It's the same from Design, People and Your account, and for a tap on a phone's bottom bar.
   - Right answer: the gallery floor opens, as each other link's screen does. It's the app's main screen, and one of a builder's only two links.
   - What it did: it stayed on the report and said nothing. The console has the uncaught error "this link has data that doesn't fit in its address, such as an empty part of its path". The Tab key skips the link too. The "Quiet Enough" logo does lead to the floor.
2. **Some pasted names get the wrong mark.** This one is small.
   - Input: place an exhibit called "Tesla Coil" with a no-break space (U+00A0) between its words, and another with a left-to-right mark (U+200E) before the T.
   - Right answer: TC, with a number if there are several. Each reads as "Tesla Coil", and NOTES.md has a mark be the first letters of the first two words.
   - What it did: the first is marked "Te" and the second "C", while a typed "Tesla Coil" is "TC".

### For the owner to decide
Each of these was seen, and is allowed by the claims.
- **A swap can drown out one of its own pair with no warning.** Ann adds Ear on H5 (0, 1) and Box on C2 (0, 99), and swaps them. She's only told that it's done, though Ear now hears 8 from Drum and is 7 over. NOTES.md says "as with a move", but a move has a preview that shows this first, and a swap has none.
- **A swap that makes a neighbor quieter still asks first.** Bo adds Ear on C2 (0, 0). Swapping Drum with Dishes takes it from 8 over to 3 over, and Ann is told "That would bother bo's Ear." This bears on the open question in NOTES.md.
- **A late move can clear a designer's reason unread.** Harp is placed on D3 and sent back as "unsafe". A request to place it, made from its workshop as it was before all that, is still accepted, and the reason is gone. A move checks only the square that its builder saw. It takes two tabs and a delayed request.
- **Some marks that look alike get no number.** Elephant is "El" and Echo Lab is "EL". NOTES.md numbers those that differ only in case, as it does "Co" and "CO", but it also counts a small l as an I. Latin "TC" and Cyrillic "ТС" get no number either, and a name that's only a soft hyphen (U+00AD) is accepted and has a blank mark.

### What was tried
All of it was on the built server, with the page in Chromium.
- An independent model of noise and reach, on eight random floors. It matched all 2,205 squares' labels and offers, the walks, 40 previews and 40 swaps, of which 19 had a warning.
- Swaps by a visitor, another builder and an admin, and with someone else's workshop exhibit. A swap was repeated after the server had been killed. Each of 100 races, of eight swaps and four moves, had just one winner.
- Swaps on a phone, offline, and two in a row on a slow network. Slow and rapid strokes and Undos. Edits, resizes and a sending back from screens that were out of date.
- Odd scores, names and addresses, the links, the report's sorting and search, joining, and a designer inviting or disabling someone above them.
- The largest gallery: 1,000 exhibits with 60-character names at score 99, of which 520 were on the floor. The floor loaded in 1.3 s, and selecting, swapping and the report each took under a second.
