#!/usr/bin/env python3
"""The second half of a double click that closed something changes nothing, whatever it lands on.

A page test can't choose what lies behind a button, or how slow a double click is. Here the page is
slid under the pointer between the two halves, so that the second lands on each kind of control.
"""
import sys
import time

sys.dont_write_bytecode = True
from chromium import Tab

CONTROLS = "button:enabled, input, select, .lane, .handle.whole, .map i"

KIND = "it => [it.localName, it.type, it.role, it.parentElement.classList[0]].filter(Boolean).join(' ')"

STATE = """({
  saved: localStorage.casebook,
  text: document.body.innerText,
  focus: document.activeElement.outerHTML.slice(0, 80),
  selection: String(getSelection()),
  is_list_open: Boolean(document.querySelector('select:open')),
})"""

FORM = ["=Give your finding"]
DEBRIEF = FORM + ["=Wedding on Sun 7 March", "=Tell them"]
TOAST = ["=Start over", "=Add a second wave"]

# How to open each thing, and what closes it. None is a click outside.
CLOSERS = [
    (FORM, "=Keep looking"),
    (FORM, None),
    (DEBRIEF, "=Show the true curves"),
    (DEBRIEF, "=Next village"),
    (TOAST, "=Undo"),
    (TOAST, "=Dismiss"),
]


def click(tab, x, y, count, began):
    """This is a slow double click, since people can set theirs to take over half a second."""
    if count == 2:
        time.sleep(max(began + 0.6 - time.time(), 0))

    # A hand is never quite still.
    for kind, shift in [("mousePressed", 0), ("mouseMoved", 1), ("mouseReleased", 1)]:
        tab.send("Input.dispatchMouseEvent", type=kind, x=x + shift, y=y, button="left", clickCount=count)


def tap(tab, x, y, count, began):
    at = began + 0.25 * (count - 1)
    tab.send("Input.dispatchTouchEvent", type="touchStart", touchPoints=[{"x": x, "y": y}], timestamp=at)
    tab.send("Input.dispatchTouchEvent", type="touchEnd", touchPoints=[], timestamp=at + 0.05)


def changes(tab, press, opening, closer, kind):
    tab.open(1366, 768)
    tab.activate("=Add a second wave", *opening)
    tab.wait_until("document.getAnimations().length == 0")
    box = tab.boxes(closer)[0] if closer else {"x": 40, "y": 40}
    x, y, began = box["x"] + 8, box["y"] + 8, time.time()
    press(tab, x, y, 1, began)
    tab.wait_until("!document.querySelector('dialog, .toast')")
    if not tab.run("document.querySelector('[role=switch]').checked"):
        tab.activate("=Add a second wave")

    box = tab.boxes(CONTROLS)[tab.each(CONTROLS, KIND).index(kind)]
    left, top = x - box["x"] - box["width"] * 0.7, y - box["y"] - box["height"] / 2
    tab.run(f"document.querySelector('main').style.translate = '{left}px {top}px'")
    tab.settle()
    before = tab.run(STATE)
    press(tab, x, y, 2, began)
    tab.settle()
    return [part for part, value in tab.run(STATE).items() if value != before[part]]


def main(tab):
    tab.open(1366, 768)
    tab.activate("=Add a second wave")
    kinds = list(dict.fromkeys(tab.each(CONTROLS, KIND)))
    lane = tab.each(".lane", KIND)[0]

    # Each closer is tried over a curve, and they take turns over the other kinds of control.
    faults = []
    for offset, press in enumerate([click, tap]):
        cases = [(way, lane) for way in CLOSERS]
        cases += [(CLOSERS[(i + offset) % len(CLOSERS)], kind) for i, kind in enumerate(kinds)]
        for (opening, closer), kind in cases:
            if changed := changes(tab, press, opening, closer, kind):
                faults.append(f"{press.__name__} on {closer or 'the backdrop'}, over {kind}: {changed}")

    return "\n".join(faults) or None


with Tab() as tab:
    sys.exit(main(tab))
