# When the Illness Began

A page on which village health volunteers can practice reading an outbreak. It gives you a made-up tally of the days on which people fell ill, and you work out which gathering, if any, could explain it.

1. Pick a village, and read what the clinic suspects.
2. Drag the **exposure** and **incubation** curves until the expected wave covers the cases. Switch on **household spread** if there's a second wave. The arrow keys work too, and Escape cancels a drag.
3. Watch the ranking, and the red blocks that are still unexplained.
4. **Give your finding,** and hear what really happened.

Five villages teach one thing each, and Practice makes up as many more as you like. Below the curves are a map of every other timing that would fit, and the notebook behind the tally. Your work stays in your browser. This is for teaching, and not for diagnosis.

It's written in Stet, whose pages are experimental. It has only been tried in Chromium.

    stet run --watch    # serves the page
    stet test           # runs the tests, some of them in Chromium
    stet prove          # proves the claims
    stet release        # writes the site to site/dist

## What the brief left open

These were decided here, and no epidemiologist has reviewed them. The owner has confirmed the first answer and the thresholds.

- **Can a gathering explain illness on its own day?** No. A tally has no hours, so the illness may have come first. Delays run from 1 to 14 days.
- **What if someone is reported twice?** They count once, on the earlier day. People are told apart by name.
- **What is a fit?** The *misfit* is the Poisson deviance over the counted days, allowing for 0.15 unrelated cases a day. A fit is *close* at up to 1.25 points for each counted day.
- **Which fits are similar?** Those within 6 points, which is a likelihood ratio of about 20 to 1.
- **How tall is the wave?** The page picks the likeliest size, from a third of the tally to twice the tally.
- **Which cases are unexplained?** Those beyond two standard deviations above what a day expects.
- **What is a sound finding?** One that names what the tally supports, given the true incubation and spread. A lucky guess at the true source isn't enough.

## When the tally can't tell

A wrong story can fit a tally as well as the true one. So a finding that would be told "The tally points elsewhere" is told **"The tally can't tell these apart"** instead, and gets its tick, if all of these hold as it's given:

- It names at least one gathering, and just those that the ranking shows as Best fit or Unresolved.
- The incubation curve is exactly that of the clinic's illness.
- The lowest misfit among those named is at most 6 points above the true curves' misfit. Any lower misfit counts too.

That debrief gives both misfits and what really happened, and says to ask the sick and the well where they went and what they drank. If only the last condition fails, the headline stays, and the debrief gives both misfits.

A finding keeps its mark and its misfits until you change it, start over or go on to the next practice round, whatever happens to the curves. One that was saved without misfits keeps its mark too, until it's given again.

**The rule's limit.** It's a simple rule, and can't settle every tally. It compares two misfits, and doesn't ask whether the household spread is believable, so a spread that's tuned until an innocent gathering fits can earn the tick. And a finding that fits just as well with any other incubation, even one that's a day off, is still told that the tally points elsewhere.

## The rules, and what's proved

**Each reported case is counted on exactly one day.** It's proved that everyone who is reported is counted on the earliest day given for them, that nobody else is, and that the days add up to the number of people. Each day's cases are split between explained and unexplained, with none lost.

**Missing days are distinct from days with no cases.** It's proved that a day is missing just when its round was skipped and nobody is counted on it, and that such a day has no misfit. Leaving those days out when the wave is sized is only tested.

**A gathering never explains illness that began before it.** It's proved that no case is expected or explained on or before the first day of exposure, with or without household spread, and that the ranking never credits a gathering with more cases than began after it. That it explains the cases that it should is only tested.

**Candidates with similar fits are unresolved.** It's proved that every gathering is listed once, in order of misfit, and that any two within 6 points name each other. One is called the best only if it beats every other by more than that. A close fit that explains some cases, and that nothing clearly beats, is marked unresolved if it has such a rival. Working out the misfit, and the limit for a close one, is only tested.

**A finding that meets the three conditions is never told that the tally points elsewhere.** That's proved of the mark, for any village and curves. It's also proved that a finding gets its two misfits just when it meets the first two conditions, that they're the lowest among those named and the true curves', that it's told that the tally can't tell only if it meets the third too, and that the misfits change no other mark. Saving them as the finding is given, keeping them while the curves move, and the debrief's words and tick are only tested.

It's also proved that a dragged curve stays within its lane, and that a finding is marked sound just when it names the same gatherings as the list that it's marked against.

## What's only tested

The arithmetic that combines the curves is compared with a slow model and with sums done by hand. Other tests check that each village supports its lesson. A practice village is checked as it's made, and is made again if its tally points away from the truth.

Nothing that the page draws is proved. Page tests read back its figures, lists and drawings, and try dragging, interrupted touches, the keys, half-filled forms, two tabs, damaged or full storage, and a phone's screen.

## The code

In site/src, rules/ has the rules and their claims, casebook.stet has the state, and views/ has what's drawn.

The page uses Stet's look, icons, tabs, dialog, toasts, tooltips and data table. It leaves out two parts that might have fitted. widgets/range_slider has two thumbs, where a curve has three and also slides as a whole. extra/undo keeps a history, and the only Undo here is for Start over. The ranking is a list of buttons and not a data table, since its order is the answer and mustn't be re-sorted.
