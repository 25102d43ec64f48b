# Reviews

All five bugs below have since been fixed, and the owner has settled the questions. README.md says what holds today.

## 9 January 2027, of a2d9465

Three bugs were found, and the program wasn't changed. Each was seen on the built page, in Chromium.

### Bugs, worst first

**1. Undoing two fresh starts, the older first, loses the newer finding without a word.**

- Input: in Alder Ford, give Council as the finding, and press Start over. Give Wedding, which is sound and gets the tick, and press Start over again while the first toast is still showing. Press the older toast's Undo, and then the newer one's.
- Right answer: the finding is Wedding, with its tick. README.md says that each Undo "brings back what it cleared", and only keeps "a finding that has been given since". Council was given before.
- It did: the finding is Council, "The tally points elsewhere". The tick is gone, there's no notice, and a reload changes nothing. Undoing the newer one first does give Wedding.

**2. A double click in the debrief also moves the curve behind it, and that's saved.**

- Input: in a window of 1366 by 768, give Wedding as Alder Ford's finding, and double-click Show the true curves.
- Right answer: the true curves, as one click gives: "People caught it on Sun 7 March", with a misfit of 15.
- It did: "People caught it on Mon 22 March", with 37 unexplained and a misfit of 254. Nothing says that these aren't the true curves.
- Likewise at 1440 by 900: put Kiln Hill's exposure on the Naming feast, give Wedding in Alder Ford, and double-click Next village. Kiln Hill should open with its exposure on Sat 6 March. It opens on Thu 25 March, with no Undo, and stays so after a reload.
- It depends on the window's size and how far it's scrolled. Neither happened at 1920 by 1080, or with a double tap on a phone.

**3. With three fresh starts, Undo keeps older interviews, and calls them newer.**

- Input: in Alder Ford, ask Sami Toure, Start over, ask Amara Lopes, Start over, ask Asha Costa, and Start over, so that three toasts show. Press the oldest Undo, and then the middle one.
- Right answer: Amara Lopes comes back. The only later interview has been cleared too, and README.md says that then "there are none to keep, so the older ones come back".
- It did: only Sami Toure is asked, and it says "Someone has been asked in Alder Ford since, so the newer interviews were kept." Sami was asked first. Amara's interview is lost.

### For the owner to decide

README.md names or implies each of these, so they aren't counted as bugs.

- **A missing day starts the wait again.** This is still README.md's open question. Round 39 says "Keep watching for 1 more day", 8 days after its latest case, when 4 are needed. It changes the answer in 41 of the first 1,000 rounds.
- **A class can't go to a round by its number.** The only way on is to give a finding and press Next village, which replaces the round with no Undo. Someone who goes one too far can't get back to the class's round, and a newcomer to round 20 has to give 19 findings.
- **Readable damage gets no notice.** With the saved key `work` garbled, a finding was gone and nothing was said. The next save kept the old text under `casebook.replaced`.
- **A tuned spread earns the tick for an innocent gathering,** which you've accepted. In round 78, with the clinic's incubation, a gap of 3 to 8 days (usually 5) and 15 for every 10, naming Council does.
- **Chance can point to an innocent gathering.** In round 735 it does, as README.md says, though naming it there gets "The tally points elsewhere" and no tick. No such tick turned up in the first 1,000 rounds, asking the first 6, 8, 10, 12, 15 or 20 people and up to 15 neighbors.

### What else was tried, and held

- A separate model was compared with the built page in the five villages and 124 practice rounds, with the clinic's incubation and with random curves. The tallies, misfits, unexplained cases, order, badges and "Is it over?" all agreed. So did the counts, points and sentence for 30 random interviews, in 35 of them.
- README.md's figures for the first 1,000 rounds were counted again, and are right. The cap on the wave's size holds the true curves down in rounds 146, 783 and 847, which are still close fits.
- Full storage, damaged work in full storage, and two tabs taking turns past the 30th interview.
- A drag let go outside its lane, Escape during a drag, scrolling by a finger from a lane, and sorting and searching the notebook.
- Double clicks and double taps on Ask, Give your finding and Tell them, from 360 to 1440 pixels wide.

Frozen tabs, saves within milliseconds of each other, screen readers and other browsers weren't tried.

## 9 January 2027, a second review, of 32e29ae

This looked where the first review didn't. Two more bugs were found, and the program wasn't changed. Each was seen on the built page, in Chromium. The code is as it was for the first review, so its three bugs are still open.

### Bugs, worst first

**4. A double click on Undo brings the work back, and then overwrites part of it.**

- Input: in a window of 1366 by 768, open Kiln Hill, click the Naming feast on the calendar, pick Shigella from the handbook, and switch on household spread. Scroll just far enough to press Start over, and double-click the toast's Undo.
- Right answer: the work as it was, which is what one click gives. Housemates fall ill "3 to 8 days (usually 5)" later, the misfit is 31, and "Naming feast fits best". README.md says that Undo "brings back what it cleared".
- It did: "9 to 14 days (usually 11)", a misfit of 121, and "No gathering fits". That's saved, with no notice and no Undo.
- It's like bug 2, but outside the debrief, and takes just one Start over. It also happened at 1280 by 720 and 1536 by 730, but not at 1440 by 900 or 1920 by 1080, or by touch.
- Keep looking does the like. At 1920 by 1080, double-click it in Stony Field's finding form, and the exposure moves from 15–18 March to 22–25 March.

**5. In high-contrast mode, unexplained cases aren't highlighted, and the map is blank.**

- Input: turn on forced colors, as Windows' contrast themes do. Here that was Chromium's emulation of `forced-colors: active`, in light and in dark. Open Reed Crossing, and click the Cattle market.
- Right answer: the 5 unexplained cases look different from the other 17, since SPEC.md says that the page "highlights unexplained cases". The curves' dots and the map can be seen.
- It did: all 22 blocks are the same empty outline, and the legend's three swatches are blank. Missing days lose their hatching, and the counts and "?" are thickened into blots. The curves have no dots to drag, the map shows no fits, and the chosen gathering's name in the ranking is almost the color of its background.

### For the owner to decide

- **A debrief can tell of household spread that nobody has had.** Practice round 10 says that it "then spread within households". But the wedding's first cases are on 22 March and housemates take at least 8 days, so none has fallen ill by today, 28 March. Someone who rightly saw no second wave is told that there was spread. Rounds 53 and 112 have no such case either.
- **On a phone, Next village and Show the true curves leave you down at the ranking.** At 390 by 800, the chart is more than half a screen above what's showing, and the new village's story is more than a whole one.
- **Two saves at once can lose one,** as README.md says, even in different villages. An interview was lost without a notice in 8 of 8 tries at the same moment, in 1 of 8 at 5 ms apart, and in none at 20 ms. One person is unlikely to manage that.
- **A browser that's killed can lose the latest work.** A finding given a second earlier was gone, with no notice. Stet's storage says that this can undo a minute of saves, but README.md doesn't. An ordinary close kept it.

### What else was tried, and held

- 720 random steps in two tabs, by mouse, keys and touch. After each, a tab's text, drawings and controls were the same as those of a freshly opened one.
- A tab that Chromium had really frozen, and one brought back by Back, both caught up. With storage blocked, the page says so, and findings, interviews and Undo still work.
- In the first 1,000 rounds, with the clinic's incubation or the opening one, and spread on or off, "No gathering fits" never stood above a close fit that explains someone.
- Dragging each dot of a one-day exposure by finger from 320 pixels up, a right click during a drag, the debrief on a phone held sideways, and odd searches of the notebook.
- Dark mode, and German, Arabic and Hindi number settings. The page's buttons, sliders and lists to pick from all have names for a screen reader.
- With the processor slowed six times and a finding in every village, a step of a curve took about a tenth of a second.

A real screen reader, Windows itself and other browsers weren't tried.
