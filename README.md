# When the Illness Began

A page on which village health volunteers can practice reading an outbreak. It gives you a made-up tally of the days on which people fell ill, and you work out which gathering, if any, could explain it.

1. Pick a village, and read what the clinic suspects.
2. Drag the **exposure** and **incubation** curves until the expected wave covers the cases. Switch on **household spread** if there's a second wave. The arrow keys work too, and Escape cancels a drag.
3. Watch the ranking, and the red blocks that are still unexplained. For a day's figures, point at it, or Tab to the chart and use the arrow keys.
4. **Ask** up to 30 people, sick and well, where they went and what they drank.
5. **Give your finding,** and hear what really happened.

Five villages teach one thing each, and Practice makes up as many more as you like. A note above the chart says whether the outbreak can be called over. Below the curves are a map of every other timing that would fit, and the notebook behind the tally. If your incubation's shape can't be slid to the clinic's row of the map, the map says why and what to do. Where the ranking is below the curves, as on a phone, its sentence is repeated above the chart. Your work stays in your browser. This is for teaching, and not for diagnosis.

A class shares practice rounds by number, so none is skipped or made again for teaching little. Of the first 1,000, five have fewer than 12 cases, 37 open on a close fit, and in five the true curves aren't a close fit. Rounds are reached one after another, and there's no way to jump to one. A practice debrief tells of household spread even if no housemate has fallen ill by 28 March, as in round 10.

It's written in Stet, whose pages are experimental. It has only been tried in Chromium.

    stet run --watch    # serves the page
    stet test           # runs the tests, some of them in Chromium
    stet test --scripts # runs the scripts in test/ too
    stet prove          # proves the claims
    stet release        # writes the site to site/dist

## What the brief left open

These were decided here, and no epidemiologist has reviewed them. The owner has confirmed the first answer, the one on rivals, and the thresholds, and has accepted the limits that this file names.

- **Can a gathering explain illness on its own day?** No. A tally has no hours, so the illness may have come first. Delays run from 1 to 14 days.
- **What if someone is reported twice?** They count once, on the earlier day. People are told apart by name.
- **What is a fit?** The *misfit* is the Poisson deviance over the counted days, allowing for 0.15 unrelated cases a day. A fit is *close* at up to 1.25 points for each counted day.
- **Which fits are similar?** Those within 6 points, which is a likelihood ratio of about 20 to 1.
- **Is a gathering that explains nobody still a rival?** Yes. It's never a suspect, but a suspect within 6 points of it is Unresolved, and isn't announced as the best fit. This only comes up when there are few cases. But two gatherings don't say that they're unresolved against each other when one explains nobody and neither is a suspect.
- **How tall is the wave?** The page picks the likeliest size, from a third of the tally to twice the tally.
- **Which cases are unexplained?** Those beyond two standard deviations above what a day expects, rounded to a whole person.
- **What is a sound finding?** One that names what the tally supports, given the true incubation and spread. A lucky guess at the true source isn't enough.

## Is it over?

**A missing day starts the wait again,** since someone may have fallen ill on it. So the days in a row stop at a missing day, and the note names it. In practice round 39, the latest case fell ill on Sat 20 March and Norovirus needs 4 days, but nobody counted on Thu 25 March. That leaves 3 days, and "Keep watching for 1 more day". None of the five villages is affected. Of the first 1,000 rounds, 166 have a missing day after their latest case, and 41 of those would otherwise be called over.

Today is the end of Sun 28 March. The wait is twice the longest incubation of the illness that the clinic suspects: once for anyone who has caught it to fall ill, and again in case an illness went unnoticed and was passed on. The note gives the day on which the latest case fell ill, the days in a row up to today that were counted and had no new case, and how many are needed.

| The note says | When |
|-|-|
| It can be called over | There have been at least as many days as are needed. |
| Keep watching for … more days | Any other time. It gives the days still needed if nobody else falls ill. |

Any case starts the wait again, whether or not the curves explain it. A second report of the same person isn't a new case. Curves, interviews and findings play no part, and nothing is saved.

## Interviews

Each village and practice round allows 30. Ask anyone in the notebook, or the next well neighbor, whose name isn't in it. Nobody is asked twice, and reading someone's answers again is free. With the keys, Tab stops at one of the notebook's buttons, and the up and down arrows go to the others.

**The answers** are made up, and are the same for everyone, in any order of asking. Each person says yes, no or "can't remember" to each gathering and to the shared water. Whoever caught it from the true source never says no to it, and a source that lasts is the shared water. Otherwise about one in three went or drank, housemates included. About one answer in ten is "can't remember". In the five villages, the notebook's first 15 people and the first 15 well neighbors point to the true source.

**The comparison** has a row for each gathering, by date, and then the water. Curves play no part in it. Anyone whose illness began on or before a gathering's day is only "already ill" in that row. A row's points use just yes and no. With fewer than 5 of those from the sick, or from the well, it has "Too few answers" and 0 points. It also has 0 unless the sick's share of yes is higher. Otherwise it has the G statistic of the four counts, uncorrected and rounded.

| Above the rows | When |
|-|-|
| Nothing stands out yet | No row has more than 6 points. |
| The interviews point to … | One has, and it leads every other by more than 6. |
| Unresolved | Any other time. It names the top row, and all within 6 of it. |

**A finding that isn't sound** is told **"The interviews settle it"**, and gets its tick, if it names just the gathering that the interviews on its screen point to, and the tally supports that one among others. Its debrief gives that row's yes and no counts as they were, and no misfits. In Two Bridges it leaves out the advice to ask the sick and the well, which every other headline keeps. Later interviews change no mark.

**The rule's limit.** Chance can point to an innocent gathering. If the tally supports that one too, naming it earns the tick. It's rare, but does happen: in practice round 735, the first 15 people and 12 well neighbors point to the Football final. In the first 1,000 rounds, the first 15 people and 15 neighbors point to the true source in 883, and to nothing in the rest.

## When the tally can't tell

A wrong story can fit a tally as well as the true one. So a finding that isn't sound, and that the interviews don't settle, is told **"The tally can't tell these apart"**, and gets its tick, if all of these hold as it's given:

- It names just the gatherings that the ranking shows as Best fit or Unresolved, or is "None of them" when there are none.
- The incubation curve is exactly that of the clinic's illness.
- Its misfit is at most 6 points above the true curves' misfit. Any lower misfit counts too. A finding's misfit is the lowest among those named, and for "None of them" it's that of your own curves, as shown above the chart.

That debrief gives both misfits and what really happened, and says to ask the sick and the well where they went and what they drank. If only the last condition fails, the finding gets its usual headline, and the debrief gives both misfits. A sound finding never shows them.

A finding keeps its mark and its misfits until you give another, start over or go on to the next practice round, whatever happens to the curves. So backing out of Change my finding leaves it as it was. The mark is worked out from the misfits that were saved, so a finding that was saved without any isn't lifted until it's given again.

**The rule's limit.** It's a simple rule, and can't settle every tally. It compares two misfits, and doesn't ask whether the household spread is believable, so a spread that's tuned until an innocent gathering fits can earn the tick. The owner has accepted that. And a finding that fits just as well with any other incubation, even one that's a day off, gets no tick unless it's sound.

## Several tabs, and Undo

Tabs share their work, but one that the browser has frozen can miss what another saves. So each step is taken on the newest saved work:

- A control saves only what it sets, and leaves the other curves and the finding alone. A square of the map sets the exposure and the incubation, and Show the true curves sets them all.
- Giving or changing a finding leaves the saved curves alone. A finding is weighed by the curves and the interviews on its own screen, even in a frozen tab, and replaces any earlier one.
- An interview is added to the newest ones, so "the next well neighbor" is the next that no tab has asked. If that person has been asked already, or no interviews are left, the tab catches up and says so. Work that was saved before there were interviews opens with nobody asked.
- A step for a practice round that's over changes nothing. The tab catches up, and says so.
- Each Start over has its own Undo, which brings back what it cleared. It keeps a finding that was given later than the one it cleared, and curves that another tab has set since.
- Start over and the next practice round clear the interviews. Undo brings them back, unless those in place were held later. Then the newer ones stay, and it says so. Interviews are kept or brought back as a set, which is as new as its last one. An Undo that cleared none says so only if those in place include one from after its Start over.
- So once all of a village's fresh starts have been undone, in any order, it has its latest finding and its latest interviews.
- Show the true curves and Next village have no Undo. The first replaces your curves for good, and in Practice the second replaces the whole round.

A browser has no lock on its storage, so if two tabs save within a few milliseconds, one step can be lost. A browser that's killed can lose the latest work.

## Closing a dialog or a toast

A double click that closes a dialog or a toast does just what one click does, whatever lies behind it. That goes for a click outside a dialog too. The browser says which clicks are double, and two taps are if they're within half a second and 40 pixels. Any other click or drag works at once.

Show the true curves scrolls just far enough to show the chart, and Next village to show the new story. Closing a debrief any other way leaves the page where it was.

## High contrast

With forced colors, light or dark, the text and outlines take the reader's colors, and the drawings keep their own. Explained cases are then hollow and unexplained ones solid, the wave at home is dotted, and the chosen gathering has a thick border.

## Damaged work

If the saved work can't be read, the page says so as it opens, and the villages start afresh. The notice stays until new work is saved, and that save copies the damaged text to the key `casebook.unread`, or if that's taken, to `casebook.unread.2` and so on. Damage that leaves the text readable gets no notice: a field whose name is garbled reads as one that was never saved, and an interview whose person's name is garbled reads as a well neighbor's.

## The rules, and what's proved

The proofs are about the files in rules/, for any tally and curves, and don't rule out a panic. They all share one gap: it's only tested that the page gives each rule the right things, such as the village's reports, its missing days and the clinic's illness, and that it shows the answer correctly.

**Each reported case is counted on exactly one day.** It's proved that everyone who is reported is counted on the earliest day given for them, that nobody else is, and that the days add up to the number of people. Every case is either explained or unexplained.

**Missing days are distinct from days with no cases.** It's proved that:

- A day is missing just when nobody went round the houses that day, and nobody is known to have fallen ill on it.
- The wave's size, the misfit and the limit for a close fit come from all of the counted days, and no others.
- A day with no cases adds at least two points of misfit for each case that was expected.

That the size is the likeliest one, and what a day with cases adds, are only tested. The size stops at twice the tally, so a wave that falls mostly on missing days can be left too low, which raises its misfit.

**A gathering never explains illness that began before it.** It's proved that no case is expected or explained on or before the first day of exposure, with or without household spread, and that the ranking never credits a gathering with more cases than began after it. "Already ill by that day" is just the people whose illness began on or before it.

**A gathering explains the cases that it should.** It's proved that:

- Each gathering is tried as a one-day exposure, with your incubation and spread.
- It's credited with each day's cases, up to two standard deviations above what that day expects. So no case is unexplained on a day that has no more than were expected.
- The first wave expects nobody before the shortest incubation, or after the longest.

How many cases the waves expect on the other days is only tested.

**Candidates with similar fits are unresolved.** A gathering's *rivals* are those within 6 points of it, and the *suspects* are those marked Best fit or Unresolved. It's proved that every gathering is listed once, in order of misfit, with the badge from the first row of this table that applies.

| Badge | When |
|-|-|
| Explains none | It explains no case. |
| Best fit | Its fit is close, and every other is more than 6 points worse. |
| Unresolved | It has a rival, nothing beats it by more than 6 points, and its own fit or a rival's is close. |
| Less likely | Its fit is close, but another is more than 6 points better. |
| Poor fit | Any other. |

It's also proved that:

- A suspect names all of its rivals. Any other gathering names a rival just when that one is a suspect, or both explain some cases.
- A gathering that explains some cases is never let off while a worse fit is suspected.
- The sentence above the ranking only says "fits best" of a gathering that beats every other by more than 6 points.

**A finding gets the mark that it should.** The tally *supports* the gatherings that would be suspects with the true incubation and spread. It's proved that a finding gets the first of these marks that applies, and that just the first three earn the tick.

| Mark | When the finding |
|-|-|
| A sound finding | Names just the gatherings that the tally supports. |
| The interviews settle it | Names just the one that the interviews point to, and the tally supports it and another. |
| The tally can't tell these apart | Meets the three conditions under "When the tally can't tell". |
| Surer than the tally allows | Names some that the tally supports, but not all, and no others. |
| The tally can narrow it down further | Names all that the tally supports, of which there's at least one, and another too. |
| The tally points elsewhere | Does anything else. |

So a finding that meets the three conditions always gets the tick, even "None of them", and asking people never costs a tick. It's also proved that the two misfits saved with a finding are its own and the true curves', and are saved just when it meets the first two conditions.

**A finding keeps its mark and its misfits.** It's proved that:

- Moving a curve or asking someone never changes a mark, or the figures in it.
- A finding is only lost by giving another, starting over or going on to the next round, or if Undo brought it back, to another Undo that has a finding of its own.
- A change to one of the curves' settings leaves the others alone, and nothing that's done in one village or round touches another.

The compiler checks that the page only writes to storage in `save` and `open`, in casebook.stet. That each step is taken on the newest saved work, and that the work survives a reload, are only tested.

**Undo never loses the latest work.** It's proved that once all of a round's fresh starts have been undone, in any order and with any steps between them, the village has the last finding that was given, with its figures, and the interviews as they were when the last person was asked. That's for Undos that are each pressed once, with the work that their Start over cleared. What each Undo leaves along the way, and when it says that newer interviews were kept, are tested against a model. It's proved that Undo brings back the curves unless it takes the present ones to be another tab's, and telling whose they are is only tested.

**Each person asked is counted exactly once in every row.** It's proved that:

- A village holds at most 30 interviews, with nobody twice, and only asking, Start over, Undo and the next round change them.
- A well neighbor is never in the notebook.
- Each count in a row is just the people who were asked and belong there, and the counts add up to the number asked. Anyone who is reported ill on or before a gathering's day is only "already ill" for it.
- Someone who is noted as having caught it from the source never says no to it.

That the right people and the right source are noted, how often others say yes or can't remember, that there's always a next neighbor, and the order of the rows are only tested.

**The interviews never single out a row while another is within 6 points.** It's proved that, given the rows' points, the sentence above them follows the table under "Interviews", and that Unresolved names just the right rows. It's also proved that four counts give 0 points if there are too few answers, or if the sick say yes no more often than the well.

The rest of the way from a row to its points is only tested: that the right four counts are taken from it, for its points and for the debrief, and what any other counts score. That last test tries every four counts that 30 people could give.

**An outbreak is called over just when its full wait has passed.** It's proved that the wait is twice the illness's longest incubation, and that it's over just when each day of the wait, ending with today, was counted and had no new case. The note's figures are proved too: the latest case's day, the days in a row, the missing day that's named and the days still needed.

**A dragged curve stays within its lane.** That's proved, and so is that the part that's held goes where it's pulled, if there's room.

## What's only tested

The waves, their size and the misfit are compared with slow models and with sums done by hand, and the days with no new case with a count made straight from the notebook. Other tests check that each village's notebook becomes the right tally and supports its lesson, and that the map of timings has its best squares in the right places. A checksum tests that the notebooks, misfits and rankings of the five villages and the first 200 rounds are as they were before there were interviews. A practice village is checked at run time as it's made, and a draft whose tally points away from the truth is drawn again. That comes out the same for everyone.

Nothing that the page draws is proved. Page tests read back its figures, lists and drawings, and try dragging, interrupted touches, the keys, half-filled forms, two tabs, a tab that slept through another's saves, damaged or full storage, a phone's screen, where a debrief leaves the page at five sizes, a crowded calendar at six widths, the counts, the interviews and "Is it over?" from 360 pixels up, and the arrow's label on every day.

The scripts in test/ need Python, and drive Chromium where a page test can't. One lands the second half of a double click, and of a double tap, on each kind of control. The other switches on forced colors, light and dark, and reads the pixels of Reed Crossing and Two Bridges at 1366 pixels wide. It checks the blocks, hatching, counts, dots, map, bars and legend, and that no text or shape fades. A phone's width and the debrief were only checked by eye. All of that is in Chromium's emulation, and Windows' own contrast themes haven't been tried.

## The code

In site/src, rules/ has the rules and their claims, casebook.stet has the state and saves it, double_click.stet drops the rest of a double click that closed something, and views/ has what's drawn.

The page uses Stet's look, icons, tabs, dialog, toasts, tooltips, list keys and data table. It leaves out three parts that might have fitted. widgets/range_slider has two thumbs, where a curve has three and also slides as a whole. extra/undo keeps a history, and the only Undo here is for Start over. widgets/combobox is for picking by typing, and Read again has at most 30 names, so it's a plain select, which a phone opens without a keyboard. The ranking is a list of buttons and not a data table, since its order is the answer and mustn't be re-sorted.
