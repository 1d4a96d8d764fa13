# Reviews

## 2027-01-09, of cfbe10e

One small bug was found. Nothing panicked, and no picture that had reached the album was lost.

### The bug

**A snip in one letter topples an uncut Į at the other end of the word.**

- Input: in Sans, choose Pinned at 55%, and type "Į mokyklą". With Snip, draw a short level line into the last
  letter from its right. In a window of 1280 by 800, that's from 99% to 93% of the way across the table, 52% down.
- Right answer: the Į stays as it was. README.md says that each piece's seat limits how far a load can move it, and
  that it's a snipped piece, or one whose thread is snipped, that leaves its seat. The blade is nowhere near the Į.
- What it did: the Į lost a triangle that's too thin to see, and leaned over about twice as far. At 100% it leaned
  some 30 degrees, right across the space toward the m.
- It happens to Į and į in Sans, in a word of eight or more characters. No other character lost rubber in any
  typeface or size of triangle. "I mokyklą" and "Į namus" stand still, and so does the Į if the snip is a tap.

### For the owner to decide

- **A phone on its side still has the album over the table.** At 844 by 390, five pictures cover the floor under
  a hanging "PRISM", up to the letters' feet, so what falls can't be seen or reached. The ticket only asked for
  windows under 600 pixels wide. Should a short window get the strip too?
- **Most of a fallen dot isn't a crumb.** Hang "i", and cut the top off its dot along with the threads. With "Leave
  out crumbs" ticked, the rest of the dot is printed where it fell, and the print is still widened to take it in.
  This is README.md's open question, and it's the kind of speck that the ticket complains of.
- **Freeze shows nothing until the picture is ready,** which took 1.2 to 1.4 s while the rubber was moving. A reload
  0.7 s after the press lost the picture, with no warning. Should Freeze show that it's busy?
- **The vise at its opening 55% makes "burn" look like "bum",** and closes the "illi" of "Phillip" into a block.
  README.md says so, but a poster would show it.

### What was tried

In Chromium, on the built page:

- Every character in each typeface, at the finest and coarsest triangles, against the browser's own drawing of the
  font, by shape, pieces and holes. Only Ů differed, where its ring all but touches the U.
- Odd text: emoji, a lone accent, a tab, 50,000 letters, slashes, and signs such as Kelvin's that become letters.
- Prints with and without crumbs, of "HELP", a period, accents, and twelve wide letters sliced through. Unloaded
  prints had no color and margins of exactly 150. Closing or discarding a picture in mid-print still saved it.
- Two tabs freezing and discarding, thawing a picture that the other had discarded, a table cut short, and full
  storage. Both warnings appeared, including the one that has no test.
- 33 steps undone and redone, a drag let go off the table, double clicks that land on Discard, and windows from
  320 to 1920 pixels wide.

Through a caller of the same simulation, which isn't committed:

- 567 runs of words and 3,306 of single characters, spread over the typefaces and rigs, at 55%, 100% and then 0%.
  All read as typed, were colored by the vise, and went dark and home.
- 200 words, each given 40 random snips, pinches, clamps, flicks and changes of rig. All went dark once laid out again.

### What's called proved

Five slips were put into a copy together, and `stet prove` still passed: Undo didn't move the history, time passing
erased the history, a snip kept the table from after itself, ticking the box left out every piece, and a print
painted only the pieces that were left out. So the proofs say less of Undo and of crumbs than README.md did.
