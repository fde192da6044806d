# Reviews

## 2027-01-09, at bd594c7

One small bug was found.

### A keyboard drag notes a cell that the cursor never visits

**Input.** Open cave 8 with no saved work, in winter 1.

1. With the air pen, note A12 as air, which is true.
2. Take the ice pen, and put the keyboard's cursor on A13.
3. Hold Space, press Right once, and let go. B's floor is higher, so the cursor goes straight to B10.

**The right answer.** A13 is noted as ice, and A12 is still air. README.md says that a drag acts on
"each cell that it crosses", and Help says "Hold Space as you move, to drag". The cursor was only ever
on A13 and on B10, which is given.

**What it did.** It also noted A12 as ice, in place of the player's air note, and saved that. Hint then
says "Your note of ice in A12 in winter 1 is wrong", of a note that the player never made. Undo takes
it back, if it's noticed in time. It happens at the roof too: a drag from D4 to E7 also notes D5.

### For the owner to decide

README.md allows each of these, but they could hurt a player. All were seen in Chromium.

- **A save that's cut short loses every cave, and the page says nothing.** With its last three
  characters gone, a solved cave 2 opened blank, and the next move wrote a save with no ticks. The old
  text is kept under `three-winters.progress.unread`, which a player can't get back from the page.
- **Clear doesn't ask, and a reload ends Undo.** After Clear and a reload, the sketch and its notes are
  gone for good.
- **A hint can bring back a rate that was rightly crossed out.** In cave 8, cross out +1 and +2 for E's
  hanging spike, and follow the hints. "Grows by 1 or 2" restores both, though only +1 is true.
- **The notice about striped growth hides the Solved box on a phone.** At 360 by 740 it covers lines of
  the report. At 375 by 667, in cave 12, it covers "Solved" and Next cave. That lasts about a second as
  the cave grows, or for as long as the slider is left between winters 1 and 2.
- **On a phone on its side, a win in a tall cave shows neither the whole cave nor Next cave.** At 800 by
  380, cave 12's top four rows are above the screen, and the Solved box is below it.

### What was tried, and held

- In Chromium, the 12 charted caves and 24 generated ones were solved by mouse, with answers from a
  separate solver that read only the page. Every row's mark before each move, the win and the report
  agreed with it.
- In a native build of the rules, hints finished about 7,600 generated caves and all the charted ones,
  with notes kept, with notes rubbed out, and from random tips, rates and true notes. None of some
  735,000 hints panicked or took over 32 ms. None of 20,000 more large caves took over 113 ms to make.
- About 40,000 different wordings of a column's step were read back, and each length and conclusion in
  them was checked against every pair of spikes. That left out the steps by trial or by either spike.
- Every step of the hints in eight caves at 360 by 740 and at 800 by 380, and in four at 375 by 667 and
  at 1366 by 650: the cited cells were in view wherever there was room. No control was covered in cave
  11 at twelve sizes from 320 by 568 up.
- Odd links, two tabs in one cave, Back to a page that had missed another tab's move, full storage, 599
  unfinished caves, shortcuts under a dialog, a drag let go outside the cave, and double presses.

### What's called proved

Five slips were planted together in a copy, and all 136 claims were still proved, though tests failed.
README.md now calls those parts only tested.

- The report's Fastest line measured starts, and not rates.
- Its Longest line also set aside winter 2 pillars.
- A cell that both spikes fill at once went to the roof, which changes the report's shares.
- The unfinished caves were listed in the opposite order.
- Rock counted as a blank cell, which changes a total's warning of too little room.
