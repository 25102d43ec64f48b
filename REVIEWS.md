# Reviews

## 9 January 2027, of a2d9465

Three bugs were found, and the program wasn't changed. Each was seen on the built page, in Chromium.

### Bugs, worst first

**1. Undoing two fresh starts, the older first, loses the newer finding without a word.**

- Input: in Alder Ford, give Council as the finding, and press Start over. Give Wedding, which is sound and gets the tick, and press Start over again while the first toast is still showing. Press the older toast's Undo, and then the newer one's.
- Right answer: the finding is Wedding, with its tick. README.md says that each Undo "brings back what it cleared", and only keeps "a finding that has been given since". Council was given before.
- It did: the finding is Council, "The tally points elsewhere". The tick is gone, there's no notice, and a reload changes nothing. Undoing the newer one first does give Wedding.

**2. A double click in the debrief also moves the curve behind it, and that's saved.**

- Input: in a window of 1366 by 768, give Wedding as Alder Ford's finding, and double-click Show the true curves.
- Right answer: the true curves, as one click gives: "People caught it on Sun 7 March", with a misfit of 15.
- It did: "People caught it on Mon 22 March", with 37 unexplained and a misfit of 254. Nothing says that these aren't the true curves.
- Likewise at 1440 by 900: put Kiln Hill's exposure on the Naming feast, give Wedding in Alder Ford, and double-click Next village. Kiln Hill should open with its exposure on Sat 6 March. It opens on Thu 25 March, with no Undo, and stays so after a reload.
- It depends on the window's size and how far it's scrolled. Neither happened at 1920 by 1080, or with a double tap on a phone.

**3. With three fresh starts, Undo keeps older interviews, and calls them newer.**

- Input: in Alder Ford, ask Sami Toure, Start over, ask Amara Lopes, Start over, ask Asha Costa, and Start over, so that three toasts show. Press the oldest Undo, and then the middle one.
- Right answer: Amara Lopes comes back. The only later interview has been cleared too, and README.md says that then "there are none to keep, so the older ones come back".
- It did: only Sami Toure is asked, and it says "Someone has been asked in Alder Ford since, so the newer interviews were kept." Sami was asked first. Amara's interview is lost.

### For the owner to decide

README.md names or implies each of these, so they aren't counted as bugs.

- **A missing day starts the wait again.** This is still README.md's open question. Round 39 says "Keep watching for 1 more day", 8 days after its latest case, when 4 are needed. It changes the answer in 41 of the first 1,000 rounds.
- **A class can't go to a round by its number.** The only way on is to give a finding and press Next village, which replaces the round with no Undo. Someone who goes one too far can't get back to the class's round, and a newcomer to round 20 has to give 19 findings.
- **Readable damage gets no notice.** With the saved key `work` garbled, a finding was gone and nothing was said. The next save kept the old text under `casebook.replaced`.
- **A tuned spread earns the tick for an innocent gathering,** which you've accepted. In round 78, with the clinic's incubation, a gap of 3 to 8 days (usually 5) and 15 for every 10, naming Council does.
- **Chance can point to an innocent gathering.** In round 735 it does, as README.md says, though naming it there gets "The tally points elsewhere" and no tick. No such tick turned up in the first 1,000 rounds, asking the first 6, 8, 10, 12, 15 or 20 people and up to 15 neighbors.

### What else was tried, and held

- A separate model was compared with the built page in the five villages and 124 practice rounds, with the clinic's incubation and with random curves. The tallies, misfits, unexplained cases, order, badges and "Is it over?" all agreed. So did the counts, points and sentence for 30 random interviews, in 35 of them.
- README.md's figures for the first 1,000 rounds were counted again, and are right. The cap on the wave's size holds the true curves down in rounds 146, 783 and 847, which are still close fits.
- Full storage, damaged work in full storage, and two tabs taking turns past the 30th interview.
- A drag let go outside its lane, Escape during a drag, scrolling by a finger from a lane, and sorting and searching the notebook.
- Double clicks and double taps on Ask, Give your finding and Tell them, from 360 to 1440 pixels wide.

Frozen tabs, saves within milliseconds of each other, screen readers and other browsers weren't tried.
