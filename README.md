# When the Illness Began

This is a page on which village health volunteers can practice reading an outbreak. It gives you a made-up tally of the days on which people fell ill, and you work out which gathering, if any, could explain it. Five villages teach one thing each, and Practice makes up as many more as you like. It's for teaching, and not for diagnosis.

## Running it

The page has no server, and your work stays in your browser. It's written in Stet, whose pages are experimental, and has only been tried in Chromium.

    stet run --watch    # serves the page at http://127.0.0.1:8080
    stet test           # runs the tests, some of them in Chromium
    stet test --scripts # runs the scripts in test/ too, which need Python
    stet prove          # proves the claims
    stet release        # writes the site to site/dist

## Working a village

1. Open the page, which begins at **Alder Ford**. People blame the Tuesday market, and the clinic suspects Campylobacter. The chart has a block for each of the 37 cases, and all are red, because your curves don't explain them yet.
2. Under **Incubation**, pick **Campylobacter** from the handbook. That sets the delay before symptoms appear.
3. Click the **Wedding** on the calendar below the chart. That sets the exposure, which is when people caught it. The expected wave now covers most of the cases, and the page says "3 unexplained" and "Misfit 15, a close fit". The ranking of gatherings says "Wedding fits best".
4. Press **Give your finding**, tick **Wedding on Sun 7 March**, and press **Tell them**. The debrief says "A sound finding" and tells what really happened, and the village gets its tick.

Other villages take more work. Drag a curve to slide it, or its dots to reshape it, and switch on **Household spread** if there's a second wave. Where two gatherings fit alike, **Ask** the sick and the well where they went and what they drank. Below the curves are the notebook behind the tally, and a map of every other timing that would fit.

## The rules and their limits

**No epidemiologist has reviewed these rules.** SPEC.md is only a short brief, so this is the one place that gives them.

### The tally

Each reported case is counted on exactly one day. People are told apart by name, and someone who is reported twice counts on the earlier day.

A day is *missing* if nobody went round the houses, and nobody is known to have fallen ill on it. It's evidence of nothing, unlike a day that was counted and had no cases.

### The fit

A gathering never explains illness that began before it, or on its own day, since a tally has no hours and the illness may have come first. So delays run from 1 to 14 days.

You set the wave's timing and shape, and the page picks its likeliest size, from a third of the tally to twice the tally. A wave that falls mostly on missing days can therefore be left too low, which raises its misfit.

The *misfit* is the Poisson deviance over the counted days, allowing for 0.15 unrelated cases a day, and lower is better. A fit is *close* at up to 1.25 points for each counted day. Cases are *unexplained* if they're beyond two standard deviations above what their day expects, rounded to a whole person.

### The ranking

Each gathering is tried as a one-day exposure, with your incubation and spread, and they're listed in order of misfit. A gathering's *rivals* are those within 6 points of it, which is a likelihood ratio of about 20 to 1. Each gets the first of these badges that applies.

| Badge | When |
|-|-|
| Explains none | It explains no case. |
| Best fit | Its fit is close, and every other is more than 6 points worse. |
| Unresolved | It has a rival, nothing beats it by more than 6 points, and its own fit or a rival's is close. |
| Less likely | Its fit is close, but another is more than 6 points better. |
| Poor fit | None of the above applies. |

The *suspects* are those marked Best fit or Unresolved. A gathering that explains nobody is never a suspect, but it still counts as a rival, which only matters when there are few cases. Two rivals say that they're unresolved against each other if one is a suspect, or if both explain some cases.

### Interviews

Each village and practice round allows 30 interviews. You can ask anyone in the notebook, or the next well neighbor, whose name isn't in it. Nobody is asked twice, and reading someone's answers again is free.

The answers are made up, and are the same for everyone, in any order of asking. Each person says yes, no or "can't remember" to each gathering and to the shared water. Whoever caught it from the true source never says no to it, and a source that lasts is the shared water. Otherwise about one in three went or drank, housemates included. About one answer in ten is "can't remember".

The comparison has a row for each gathering, by date, and then one for the water. Curves play no part in it. Anyone whose illness began on or before a gathering's day is only "already ill" in that row.

A row's points use just yes and no. With fewer than 5 of those from the sick, or from the well, it has "Too few answers" and 0 points. It also has 0 unless the sick's share of yes is higher. Otherwise it has the G statistic of the four counts, uncorrected and rounded.

| Above the rows | When |
|-|-|
| Nothing stands out yet | No row has more than 6 points. |
| The interviews point to … | One has, and it leads every other by more than 6. |
| Unresolved | Neither applies. It names the top row, and all within 6 of it. |

The notebook's first 15 people and the first 15 well neighbors point to the true source in all five villages. They do in 883 of the first 1,000 rounds too, and point to nothing in the rest. But on rare occasions chance points to an innocent gathering. In round 735, the first 15 people and 12 neighbors point to the Football final.

### The marks

A finding names some gatherings, or "None of them". It's marked against those that the tally *supports*, which are the ones that would be suspects with the true incubation and spread. So a lucky guess at the true source isn't enough. It gets the first of these marks that applies.

| Mark | When the finding | Tick |
|-|-|-|
| A sound finding | Names just the gatherings that the tally supports. | Yes |
| The interviews settle it | Names just the one that the interviews point to, and the tally supports it and another. | Yes |
| The tally can't tell these apart | Meets the three conditions below. | Yes |
| Surer than the tally allows | Names some that the tally supports, but not all, and no others. | No |
| The tally can narrow it down further | Names all that the tally supports, of which there's at least one, and another too. | No |
| The tally points elsewhere | Does anything else. | No |

A wrong story can fit a tally as well as the true one, and these are the three conditions for that:

1. The finding names just the suspects in your ranking, or is "None of them" when there are none.
2. Your incubation curve is exactly that of the clinic's illness.
3. The finding's misfit is no more than 6 points above the true curves' misfit, or is lower. Its misfit is the lowest among the gatherings that it names. For "None of them" it's that of your own curves, as shown above the chart.

Every debrief tells what really happened. One that the interviews settle gives that row's yes and no counts, and in Two Bridges it alone leaves out the advice to ask the sick and the well. The last four marks give both misfits if the first two conditions hold, and the first two marks never do. "The tally can't tell these apart" also says to ask the sick and the well where they went and what they drank.

A finding is weighed as it's given, and no later curve or interview changes its mark or its figures. It stands until you give another, start over or go on to the next practice round, so backing out of Change my finding leaves it as it was. One that was saved without misfits can't meet the three conditions until it's given again.

The marks can't settle every tally:

- They don't ask whether the household spread is believable, so a spread that's tuned until an innocent gathering fits can earn the tick.
- A finding that fits just as well with any other incubation, even one that's a day off, gets no tick for that.
- If the interviews point to an innocent gathering that the tally also supports, naming it earns the tick.

### Is it over?

A note above the chart says whether the outbreak can be called over today, which is the end of Sun 28 March. The wait is twice the longest incubation of the illness that the clinic suspects: once for anyone who has caught it to fall ill, and again in case an illness went unnoticed and was passed on.

The note gives the day on which the latest case fell ill, the days in a row up to today that were counted and had no new case, and how many are needed. If there have been enough, it says "It can be called over". Otherwise it says "Keep watching for … more days", with the days still needed if nobody else falls ill.

Any case starts the wait again, whether or not the curves explain it, but a second report of the same person isn't a new case. Curves, interviews and findings play no part, and the note saves nothing.

A missing day also starts the wait again, since someone may have fallen ill on it, and the note names that day. In round 39, the latest case fell ill on Sat 20 March and 4 days are needed, but nobody counted on Thu 25 March, so there's 1 more to go. None of the five villages is affected. Of the first 1,000 rounds, 166 have a missing day after their latest case, and 41 of those would otherwise be called over.

### Practice rounds

Rounds are reached one after another, and there's no way to jump to one. Each is the same for everyone, so that a class can share it by number. A draft whose tally points away from the truth is drawn again, but no round is skipped or made again for teaching little. Of the first 1,000, five have fewer than 12 cases, 37 open on a close fit, and in five the true curves aren't a close fit.

A practice debrief tells of household spread even if no housemate has fallen ill by 28 March, as in round 10.

### Start over and Undo

Start over clears a village's curves, finding and interviews. Each Start over has its own Undo, which brings back what it cleared, except where the work in place is newer:

- It keeps curves that another tab has set since, and says so.
- It keeps a finding that was given later than the one it cleared.
- It keeps interviews that were held later than those it cleared, and says so. They're kept or brought back as a set, which is as new as its last one. An Undo that cleared none says so only if those in place include one from after its Start over.

So once all of a village's fresh starts have been undone, in any order, it has its latest finding and its latest interviews.

Show the true curves and Next village have no Undo. The first replaces your curves for good. In Practice the second replaces the whole round, with its interviews.

### Saved work and tabs

Tabs share their work, but one that the browser has frozen can miss what another saves. So each step is taken on the newest saved work:

- A control saves only what it sets, and leaves the other curves and the finding alone. A square of the map sets the exposure and the incubation, and Show the true curves sets them all.
- Giving or changing a finding leaves the saved curves alone, and replaces any earlier finding. It's weighed by the curves and the interviews on its own screen, even in a frozen tab.
- An interview is added to the newest ones, so the next well neighbor is the next that no tab has asked. If a person has been asked already, or no interviews are left, the tab catches up and says so.
- A step for a practice round that's over changes nothing. The tab catches up, and says so.

A browser has no lock on its storage, so if two tabs save within a few milliseconds, one step can be lost. A browser that's killed can lose the latest work.

If the saved work can't be read, the page says so as it opens, and the villages start afresh. The notice stays until new work is saved. That save copies the damaged text to the key `casebook.unread`, or if that's taken, to `casebook.unread.2` and so on.

Text that can still be read gets no notice. A field that's absent, or whose name is garbled, reads as one that was never saved, so work with no field for interviews opens with nobody asked. An interview whose person's name is garbled reads as a well neighbor's.

### Controls and display

The arrow keys move the curves too, and Escape cancels a drag. For a day's figures, point at it, or Tab to the chart and use the arrow keys. In the notebook, Tab stops at one button, and the up and down arrows go to the others.

If your incubation's shape can't be slid to the clinic's row of the map, the map says why and what to do. Where the ranking is below the curves, as on a phone, its sentence is repeated above the chart.

A double click that closes a dialog or a toast does just what one click does, whatever lies behind it, and so does one outside a dialog. The browser says which clicks are double, and two taps are if they're within half a second and 40 pixels. Any other click or drag works at once.

Show the true curves scrolls just far enough to show the chart, and Next village to show the new story. Closing a debrief any other way leaves the page where it was.

In high contrast, light or dark, the text and outlines take the reader's colors, and the drawings keep their own. Explained cases are then hollow and unexplained ones solid, the wave at home is dotted, and the chosen gathering has a thick border.

## What is proved, and what is only tested

The proofs cover the files in site/src/rules, for any tally and curves, and don't rule out a panic. They share one gap: it's only tested that the page gives each rule the right things, such as the village's reports, its missing days and the clinic's illness, and that it shows the answer correctly.

**The tally.** Who is counted on which day, and which days are missing, are proved, and so is that the days add up to the number of people.

**The fit.** It's proved that the wave's size, the misfit and the limit for a close fit come from all of the counted days and no others. A day with no cases is proved to add at least two points for each case that was expected. So are the split of every day's cases into explained and unexplained, that nobody is expected or explained on or before the first day of exposure, and that the first wave stays between the shortest and the longest incubation. The waves' heights, that the size is the likeliest, and what a day with cases adds are only tested, against slow models and sums done by hand.

**The ranking.** How each gathering is tried, the order, the badges, the rivals that are named and the count of those already ill are proved. It's also proved that a gathering is never credited with more cases than began after it, and that one which explains some cases is never let off while a worse fit is suspected. The sentence above the ranking is proved to say "fits best" only of a gathering that beats every other by more than 6 points.

**Interviews.** It's proved that a village holds at most 30, with nobody twice, and that only asking, Start over, Undo and the next round change them. It's proved that a well neighbor is never in the notebook, that each person is counted once in every row and in the right place, and that someone who is noted as catching it from the source never says no to it. The two reasons for 0 points are proved, and so is the sentence above the rows, given their points.

It's only tested that the right people and source are noted, how often others say yes or can't remember, that there's always a next neighbor, and that the rows are in order. The same goes for taking the right four counts from a row, for its points and for the debrief, and for what other counts score. That last test tries every four counts that 30 people could give.

**The marks.** The table of marks and its ticks are proved. So a finding that meets the three conditions always gets the tick, and asking people never costs one. It's proved that the misfits saved with a finding are its own and the true curves', and are saved just when the first two conditions hold. It's also proved that no curve or interview changes a mark or its figures. A finding is proved to be lost only in the three ways given above, or if Undo brought it back, to another Undo that has a finding of its own.

**Is it over?** The length of the wait, the answer and every figure in the note are proved. The days in a row are also tested against a count made straight from the notebook.

**Undo.** It's proved that undoing all of a round's fresh starts leaves the latest finding, with its figures, and the latest interviews, in any order and with any steps between. That's for Undos that are each pressed once, with the work that their Start over cleared. What each Undo leaves along the way, and when it says that newer interviews were kept, are tested against a model. It's proved that Undo brings back the curves unless it takes the present ones to be another tab's, and telling whose they are is only tested.

**Saved work.** It's proved that a change to one of the curves' settings leaves the others alone, and that nothing done in one village or round touches another. The compiler checks that the page only writes to storage in `save` and `open`, in casebook.stet. The saved text's form, that each step is taken on the newest work, and that the work survives a reload are only tested.

**The villages.** It's only tested that each village's notebook becomes the right tally and supports its lesson, and that the map has its best squares in the right places. A checksum tests that the notebooks, misfits and rankings of the five villages and the first 200 rounds never change. That a practice tally doesn't point away from the truth is checked as each round is made.

**The page.** It's proved that a dragged curve stays within its lane, and that the part that's held goes where it's pulled, if there's room. Nothing that the page draws is proved. Page tests follow the example above, and read back the figures, lists and drawings. They try dragging, touch, the keys, half-filled forms, several tabs, frozen tabs, damaged or full storage, and screens from a phone's up.

Two scripts drive Chromium where a page test can't. One lands the second half of a double click, and of a double tap, on each kind of control. The other reads the pixels of Reed Crossing and Two Bridges in high contrast, at 1366 pixels wide. High contrast on a phone and in the debrief was only checked by eye, and Windows' own contrast themes haven't been tried.

## The code

In site/src, rules/ has the rules and their claims, casebook.stet has the state and saves it, double_click.stet drops the rest of a double click, and views/ has what's drawn. A test file is named for its module or its subject, and page tests share the helpers in steps.tests and saved_text.tests.

The page uses Stet's look, icons, tabs, dialog, toasts, tooltips, list keys and data table. It leaves out three parts that might have fitted. widgets/range_slider has two thumbs, where a curve has three and also slides as a whole. extra/undo keeps a history, and the only Undo here is for Start over. widgets/combobox is for picking by typing, and Read again has at most 30 names, so it's a plain select, which a phone opens without a keyboard. The ranking is a list of buttons and not a data table, since its order is the answer and mustn't be re-sorted.
