#!/usr/bin/env python3
"""The second half of a double click that closed something changes nothing, whatever it lands on.

A page test can't choose what lies behind a button, or how slow a double click is. Here the page is
slid under the pointer between the two halves, so that the second lands on each kind of control.
"""
import sys
import time

sys.dont_write_bytecode = True
from chromium import Tab

CONTROLS = "button:enabled, input, select, .lane, .handle.whole, .map i"

KIND = "it => [it.localName, it.type, it.role, it.parentElement.classList[0]].filter(Boolean).join(' ')"

STATE = """({
  saved: localStorage.casebook,
  text: document.body.innerText,
  focus: document.activeElement.outerHTML.slice(0, 80),
  selection: String(getSelection()),
  is_list_open: Boolean(document.querySelector('select:open')),
})"""

SPREAD = "=Add a second wave"
FORM = ["=Give your finding"]
DEBRIEF = FORM + ["=Wedding on Sun 7 March", "=Tell them"]
TOAST = ["=Start over", SPREAD]

# How to open each thing, and what closes it. None is a click outside.
CLOSERS = [
    (FORM, "=Keep looking"),
    (FORM, None),
    (DEBRIEF, "=Show the true curves"),
    (DEBRIEF, "=Next village"),
    (TOAST, "=Undo"),
    (TOAST, "=Dismiss"),
]


def click(tab, x, y, count, began):
    """This is a slow double click, since people can set theirs to take over half a second."""
    if count == 2:
        time.sleep(max(began + 0.6 - time.time(), 0))

    # A hand is never quite still.
    for kind, shift in [("mousePressed", 0), ("mouseMoved", 1), ("mouseReleased", 1)]:
        tab.send("Input.dispatchMouseEvent", type=kind, x=x + shift, y=y, button="left", clickCount=count)


def tap(tab, x, y, count, began):
    """The taps carry their own times, so that a busy machine can't pull them apart."""
    at = began + 0.25 * (count - 1)
    time.sleep(max(at + 0.05 - time.time(), 0))
    tab.send("Input.dispatchTouchEvent", type="touchStart", touchPoints=[{"x": x, "y": y}], timestamp=at)
    tab.send("Input.dispatchTouchEvent", type="touchEnd", touchPoints=[], timestamp=at + 0.05)

    # Otherwise the next case's first tap could count as a third.
    if count == 2:
        time.sleep(0.4)


def start_with(tab, steps):
    tab.open(1366, 768)
    tab.activate(*steps)
    tab.wait_until("document.getAnimations().length == 0")


def changes(tab, press, opening, closer, kind):
    start_with(tab, [SPREAD, *opening])
    box = tab.boxes(closer)[0] if closer else {"x": 40, "y": 40}
    x, y, began = box["x"] + 8, box["y"] + 8, time.time()
    press(tab, x, y, 1, began)
    tab.wait_until("!document.querySelector('dialog, .toast')")
    if not tab.run("document.querySelector('[role=switch]').checked"):
        tab.activate(SPREAD)

    box = tab.boxes(CONTROLS)[tab.each(CONTROLS, KIND).index(kind)]
    left, top = x - box["x"] - box["width"] * 0.7, y - box["y"] - box["height"] / 2
    tab.run(f"document.querySelector('main').style.translate = '{left}px {top}px'")
    tab.settle()
    before = tab.run(STATE)
    press(tab, x, y, 2, began)
    tab.settle()
    return [part for part, value in tab.run(STATE).items() if value != before[part]]


def check_separate_taps(tab):
    """A tap counts if it comes later, or is somewhere else, or the first one closed nothing."""
    for pixels_away, seconds_later in [(0, 0.4), (60, 0)]:
        start_with(tab, FORM)
        lane, began = tab.boxes(".lane")[0], time.time()
        x, y = lane["x"] + 20, lane["y"] + 20
        tap(tab, x, y, 1, began)
        tab.wait_until("!document.querySelector('dialog')")
        tap(tab, x + pixels_away, y, 2, began + seconds_later)
        tab.wait_until("localStorage.casebook")

    start_with(tab, FORM)
    began = time.time()
    for count, box in enumerate(tab.boxes("dialog input")[:2], start=1):
        tap(tab, box["x"] + 5, box["y"] + 5, count, began)
    tab.wait_until("document.querySelectorAll('dialog :checked').length == 2")


def main(tab):
    check_separate_taps(tab)
    start_with(tab, [SPREAD])
    kinds = list(dict.fromkeys(tab.each(CONTROLS, KIND)))
    lane = tab.each(".lane", KIND)[0]

    # Each closer is tried over a curve, and they take turns over the other kinds of control.
    faults = []
    for offset, press in enumerate([click, tap]):
        cases = [(way, lane) for way in CLOSERS]
        cases += [(CLOSERS[(i + offset) % len(CLOSERS)], kind) for i, kind in enumerate(kinds)]
        for (opening, closer), kind in cases:
            if changed := changes(tab, press, opening, closer, kind):
                faults.append(f"{press.__name__} on {closer or 'the backdrop'}, over {kind}: {changed}")

    return "\n".join(faults) or None


with Tab() as tab:
    sys.exit(main(tab))
