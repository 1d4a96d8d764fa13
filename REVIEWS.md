# Reviews

## 2027-01-09, of cfbe10e

One small bug was found. Nothing panicked, and no picture that had reached the album was lost.

### The bug

**A snip in one letter topples an uncut Į at the other end of the word.**

- Input: in Sans, choose Pinned at 55%, and type "Į mokyklą". With Snip, draw a short level line into the last
  letter from its right. In a window of 1280 by 800, that's from 99% to 93% of the way across the table, 52% down.
- Right answer: the Į stays as it was. README.md says that each piece's seat limits how far a load can move it, and
  that it's a snipped piece, or one whose thread is snipped, that leaves its seat. The blade is nowhere near the Į.
- What it did: the Į lost a triangle that's too thin to see, and leaned over about twice as far. At 100% it leaned
  some 30 degrees, right across the space toward the m.
- It happens to Į and į in Sans, in a word of eight or more characters. No other character lost rubber in any
  typeface or size of triangle. "I mokyklą" and "Į namus" stand still, and so does the Į if the snip is a tap.

### For the owner to decide

- **A phone on its side still has the album over the table.** At 844 by 390, five pictures cover the floor under
  a hanging "PRISM", up to the letters' feet, so what falls can't be seen or reached. The ticket only asked for
  windows under 600 pixels wide. Should a short window get the strip too?
- **Most of a fallen dot isn't a crumb.** Hang "i", and cut the top off its dot along with the threads. With "Leave
  out crumbs" ticked, the rest of the dot is printed where it fell, and the print is still widened to take it in.
  This is README.md's open question, and it's the kind of speck that the ticket complains of.
- **Freeze shows nothing until the picture is ready,** which took 1.2 to 1.4 s while the rubber was moving. A reload
  0.7 s after the press lost the picture, with no warning. Should Freeze show that it's busy?
- **The vise at its opening 55% makes "burn" look like "bum",** and closes the "illi" of "Phillip" into a block.
  README.md says so, but a poster would show it.

### What was tried

In Chromium, on the built page:

- Every character in each typeface, at the finest and coarsest triangles, against the browser's own drawing of the
  font, by shape, pieces and holes. Only Ů differed, where its ring all but touches the U.
- Odd text: emoji, a lone accent, a tab, 50,000 letters, slashes, and signs such as Kelvin's that become letters.
- Prints with and without crumbs, of "HELP", a period, accents, and twelve wide letters sliced through. Unloaded
  prints had no color and margins of exactly 150. Closing or discarding a picture in mid-print still saved it.
- Two tabs freezing and discarding, thawing a picture that the other had discarded, a table cut short, and full
  storage. Both warnings appeared, including the one that has no test.
- 33 steps undone and redone, a drag let go off the table, double clicks that land on Discard, and windows from
  320 to 1920 pixels wide.

Through a caller of the same simulation, which isn't committed:

- 567 runs of words and 3,306 of single characters, spread over the typefaces and rigs, at 55%, 100% and then 0%.
  All read as typed, were colored by the vise, and went dark and home.
- 200 words, each given 40 random snips, pinches, clamps, flicks and changes of rig. All went dark once laid out again.

### What's called proved

Five slips were put into a copy together, and `stet prove` still passed: Undo didn't move the history, time passing
erased the history, a snip kept the table from after itself, ticking the box left out every piece, and a print
painted only the pieces that were left out. So the proofs say less of Undo and of crumbs than README.md did.

## 2027-01-09, a second review, of 028c923

Four small bugs were found. Nothing panicked, and no work was lost, since Undo takes back each of the first three.
Places are in pixels, in a window of 1280 by 800, and the typeface is Sans.

### The bugs

**1. A tap on one piece drops another from its thread.**

- Input: choose Hanging at 55%, and type "Käse". With Snip, tap the middle of the ä's left dot, at (538, 227).
- Right answer: the dot is notched, and the a hangs on. README.md says that a tap notches the piece under it and no
  other. The tap is 13 pixels from the a's thread, and no line was drawn across that.
- What it did: the dot was notched, the a's thread was cut too, and the a fell to the floor.
- In the simulation, 14 of 66 taps spread over that dot do it, and 4 of 126 on the dot of the i in "Hi". So do some on
  the accent of "día", and in Serif. On the page, a tap on the stem of the ! in "Hi!", at (797, 358), drops its dot.

**2. Pressing a clamp's wire puts a second clamp on.**

- Input: type "HI", in the vise at 0%. With Clamp, press the I at (775, 340). Then press the top of that clamp's bow
  of wire, at (763, 298).
- Right answer: the clamp comes off. The hint says "Press it again to take it off", and the bow is most of what's drawn.
- What it did: the clamp stayed, and the I got another just above it.

**3. Pressing one clamp takes off the one on the next letter.**

- Input: type "HI", in the vise at 0%. Clamp the H's right stem at (685, 420), and then the I at (775, 420). Press
  at (742, 420), which is on the I, between the pads of its own clamp.
- Right answer: the I's clamp comes off, since that's the one that was pressed.
- What it did: the H's clamp came off, and the I's stayed.

**4. A table that's at rest goes blank when the browser's graphics are reset.**

- Input: type "HI", and leave it in the vise until it's still. Then restart Chromium's GPU process, as a driver's
  reset does. That was done by DevTools' `Browser.crashGpuProcess`, with the canvas on a software GPU.
- Right answer: the word is shown again once the browser has restored the canvas.
- What it did: the canvas was restored, but six seconds later it was still all black, with no letters, vise or notice.
  Flick brought it all back.

### For the owner to decide

The first two were seen with Chromium's emulated touch at 390 by 800, and not on a real phone.

- **On a phone, a pinch can't be frozen.** While one finger holds a letter, a tap on Freeze with another does nothing,
  and there's no F key. A clamp is the only way, and the page doesn't say so. Should Freeze take a second finger?
- **A tap that wobbles punches a hole.** On "Philadelphia", a tap of the scissors that slid 2.5 pixels left a closed
  hole in the P's stem, where a still one notched the h. Should a finger get more leeway?
- **Freeze can be slower than the first review found.** The picture took 2.8 s to appear on the page as it opens, and
  4.2 s for "Rainbows" with Spin on. Nothing shows meanwhile, so it's easy to press again and get two.
- **Some everyday marks are refused,** though README.md promises the common ones: … — « „ and °. A pasted no-break or
  zero-width space gets the notice "There’s no mold for “ ”", which doesn't show what to delete.

### What was tried

In Chromium, on the built page, with nothing else found:

- Three fingers at once, an interrupted touch, an accent from a dead key, and Undo in the middle of composing text.
- F and the Undo keys with nothing focused, F behind an open picture, leaving the tab, and leaving the page and going back.
- An album of 150 pictures, which reloaded in under a second, and 300 casts in a row, over which memory leveled off.
- One picture printed 13 times, to the same bytes. With the processor four times slower and Spin on, a print took 2.8 s.
- A sliced word that was frozen in a tall window and thawed in a wide one. Its pieces came into sight, and went dark at 0%.

Through a caller of the same simulation, which isn't committed. It used the project's own test helpers to judge, on 32
words of up to 12 characters, spread over the typefaces and rigs. All of these passed:

- 127 runs with the load jerked up and down 16 times, and then held anywhere from 55% to 100%. Each read as typed, was
  colored if it was in the vise, and went dark and home.
- 327 runs of up to eight snips, some with a change of rig afterward. Every piece that wasn't wedged came to rest at 0%.
- 120 runs each of ten quick flicks, of ten presses of Clamp dragged the same way, and of five clamps on one spot, as
  thawing can leave them. No hole was spoiled.
