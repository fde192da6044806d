# Reviews

## 2027-01-09, at bd594c7

One small bug was found.

### A keyboard drag notes a cell that the cursor never visits

**Input.** Open cave 8 with no saved work, in winter 1.

1. With the air pen, note A12 as air, which is true.
2. Take the ice pen, and put the keyboard's cursor on A13.
3. Hold Space, press Right once, and let go. B's floor is higher, so the cursor goes straight to B10.

**The right answer.** A13 is noted as ice, and A12 is still air. README.md says that a drag acts on
"each cell that it crosses", and Help says "Hold Space as you move, to drag". The cursor was only ever
on A13 and on B10, which is given.

**What it did.** It also noted A12 as ice, in place of the player's air note, and saved that. Hint then
says "Your note of ice in A12 in winter 1 is wrong", of a note that the player never made. Undo takes
it back, if it's noticed in time. It happens at the roof too: a drag from D4 to E7 also notes D5.

### For the owner to decide

README.md allows each of these, but they could hurt a player. All were seen in Chromium.

- **A save that's cut short loses every cave, and the page says nothing.** With its last three
  characters gone, a solved cave 2 opened blank, and the next move wrote a save with no ticks. The old
  text is kept under `three-winters.progress.unread`, which a player can't get back from the page.
- **Clear doesn't ask, and a reload ends Undo.** After Clear and a reload, the sketch and its notes are
  gone for good.
- **A hint can bring back a rate that was rightly crossed out.** In cave 8, cross out +1 and +2 for E's
  hanging spike, and follow the hints. "Grows by 1 or 2" restores both, though only +1 is true.
- **The notice about striped growth hides the Solved box on a phone.** At 360 by 740 it covers lines of
  the report. At 375 by 667, in cave 12, it covers "Solved" and Next cave. That lasts about a second as
  the cave grows, or for as long as the slider is left between winters 1 and 2.
- **On a phone on its side, a win in a tall cave shows neither the whole cave nor Next cave.** At 800 by
  380, cave 12's top four rows are above the screen, and the Solved box is below it.

### What was tried, and held

- In Chromium, the 12 charted caves and 24 generated ones were solved by mouse, with answers from a
  separate solver that read only the page. Every row's mark before each move, the win and the report
  agreed with it.
- In a native build of the rules, hints finished about 7,600 generated caves and all the charted ones,
  with notes kept, with notes rubbed out, and from random tips, rates and true notes. None of some
  735,000 hints panicked or took over 32 ms. None of 20,000 more large caves took over 113 ms to make.
- About 40,000 different wordings of a column's step were read back, and each length and conclusion in
  them was checked against every pair of spikes. That left out the steps by trial or by either spike.
- Every step of the hints in eight caves at 360 by 740 and at 800 by 380, and in four at 375 by 667 and
  at 1366 by 650: the cited cells were in view wherever there was room. No control was covered in cave
  11 at twelve sizes from 320 by 568 up.
- Odd links, two tabs in one cave, Back to a page that had missed another tab's move, full storage, 599
  unfinished caves, shortcuts under a dialog, a drag let go outside the cave, and double presses.

### What's called proved

Five slips were planted together in a copy, and all 136 claims were still proved, though tests failed.
README.md now calls those parts only tested.

- The report's Fastest line measured starts, and not rates.
- Its Longest line also set aside winter 2 pillars.
- A cell that both spikes fill at once went to the roof, which changes the report's shares.
- The unfinished caves were listed in the opposite order.
- Rock counted as a blank cell, which changes a total's warning of too little room.

## 2027-01-09, a second review, at 15bd994

Three bugs were found, all in where a press lands, and none in the puzzle's rules. All were seen in the
built page in Chromium. Touch was emulated, and no real phone was tried. Sizes are the page's own.

### On a laptop, pressing Hint again can press Clear, and wipe the cave

**Input.** At 1366 by 650, open cave 1 with no saved work. Rest the mouse on the right part of Hint, at
(264, 345), and click eight times, half a second apart, without moving it.

**The right answer.** Four hints are shown and made. README.md says that Hint "makes it if you press
again".

**What it did.** The seventh click showed the fourth hint, and the page scrolled itself by 25 pixels,
which put Clear under the mouse. The eighth erased the sketch and all the notes, and saved that. Undo
brings them back, but not after a reload. On the left part of Hint, the eighth click is Undo instead.

At that size, with the page at its top, every charted cave has a hint that does this. At 1280 by 720
and 1536 by 730, caves 1, 5, 8 and 12 do. At 1280 by 800, none does.

### On a phone, a tap in one column moves the next column's tip

**Input.** At 360 by 740, open cave 11 with no saved work. Tap E5, 6 pixels right of its middle. The
cell is 28 pixels wide, so that's well inside it.

**The right answer.** E's hanging tip goes to 5, and F is left alone. README.md and Help both say to
"press the cell where it belongs".

**What it did.** E's tip stayed at 1, and F's hanging tip went to 2, which was saved. A tap 6 pixels
left of D6's middle moves C's tip in the same way. Of the 69 open cells in A to G, each tapped 6 pixels
right of its middle, two moved a neighbor's tip and five did nothing. With a touch that's 30 pixels
wide, even the very middle of E5 moves F's tip. The ice pen's taps went to the right cell in all 69.

### On a phone, the cave jumps under a drag, and the tip lands a cell off

**Input.** At 360 by 740, open cave 1 with no saved work, and tap B2 and C4. Scroll to the foot of the
page, where the legend is. Drag C's rising tip up to the middle of C9, let the finger waver by a pixel,
and let go.

**The right answer.** The cave stays still, and the tip is left at 3, where it was put. That's its true
start.

**What it did.** Once the tip reached C9, the cave jumped by a whole row at each movement of the finger,
and the tip went 3, 4, 3, 4. It was saved at 4 in two of four tries, which differed only in how often
the finger wavered.

### For the owner to decide

- **A double click in Caves also makes a move in the chosen cave.** At 1280 by 800, take 20 hints in
  cave 8, go to cave 1, and double-click the middle of cave 8's card. E's hanging tip goes from its
  right start of 1 to 3, and that's saved. Six of the twelve cards moved a tip in a blank cave, and a
  double tap on a phone can too.
- **A tip that's dragged out of a pillar can ignore where it's dropped.** In cave 4, press D3 and D9,
  and show winter 3. Dragging D's rising tip to D7 gives +1. Drag it up to D2, for +3, and back to D7:
  that now gives +2, and the tip stays in D5. A second drag to D7 gives +1.
- **A finger can't read a pillar's tag.** Neither a tap nor a long press shows its words, such as "Find
  its starts, but not its rates". Help has the general rule.
- **Large text and high contrast hide things.** At 360 by 740, with the browser's text at 24 pixels and
  a hint open, most of Clear is off the screen. With light forced colors, the outlines of a step's cells
  are black on the dark cave, and the slider has no track.

### What was tried, and held

- About 8,700 random actions in 82 games, in charted and generated caves, were compared with a separate
  model: pen drags, tips, rates, hints, Undo, Redo, Clear and reloads. After each, the save, every cell's
  note and flag, the pillars' tags and the totals under a pen agreed with it.
- The words of about 1,560 steps that use a total were checked against the board, as were the cells
  that each step lit as settled. Three steps by either spike came up, and were right by hand. None by
  trial came up.
- An older save's unfinished caves were listed rightly, also with storage full and with no worker. With
  storage blocked, the page plays and says that it can't save. A refused Share shows the link.
- Shortcuts work from the slider, in capitals, and after the focused button is disabled. Taps on the
  slider's labels never pressed the buttons below them. Next cave and Back restore a phone's scroll.
- Every charted cave opens on ten rows or more at both phone sizes. With the processor slowed six
  times, no hint in large-512 took over 0.35 seconds to show.

What README.md calls proved wasn't checked again, as the issue asked.
