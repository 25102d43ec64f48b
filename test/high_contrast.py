#!/usr/bin/env python3
"""The page can be read with forced colors, light or dark, going by the pixels that Chromium draws."""
import functools
import statistics
import sys

sys.dont_write_bytecode = True
from chromium import Tab

# WCAG's least contrasts.
FOR_MARKS, FOR_TEXT = 3.0, 4.5


@functools.cache
def luminance(color):
    linear = [c / 12.92 if c <= 0.04045 else ((c + 0.055) / 1.055) ** 2.4 for c in (c / 255 for c in color)]
    return 0.2126 * linear[0] + 0.7152 * linear[1] + 0.0722 * linear[2]


def contrast(one, other):
    darker, lighter = sorted([luminance(one), luminance(other)])
    return (lighter + 0.05) / (darker + 0.05)


def set_mode(tab, scheme, is_forced):
    features = {"prefers-color-scheme": scheme, "forced-colors": "active" if is_forced else "none"}
    tab.send("Emulation.setEmulatedMedia", features=[{"name": k, "value": v} for k, v in features.items()])
    tab.settle()
    tab.wait_until("document.getAnimations().length == 0")


def grown(box, by):
    return {"left": box["left"] - by, "right": box["right"] + by, "top": box["top"] - by, "bottom": box["bottom"] + by}


class Sight:
    """What the window shows now. Ink is whatever stands out from the panels' own color."""

    def __init__(self, tab):
        self.boxes, self.picture = tab.boxes, tab.photograph()
        self.paper = self.fill(self.boxes(".watch")[0])

    def fill(self, box):
        return statistics.mode(self.picture.colors(box))

    def ink_share(self, box):
        return statistics.mean(contrast(it, self.paper) >= FOR_MARKS for it in self.picture.colors(box))

    def strongest(self, box):
        ground = self.fill(box)
        return max(contrast(it, ground) for it in self.picture.colors(box))


def open_reed_crossing(tab):
    tab.activate("=Reed Crossing", "=Cattle market, Tue 9 March")


def open_two_bridges(tab):
    tab.activate("=Two Bridges", *[".ask:not(.asked)"] * 15, *["=Ask the next well neighbor"] * 15)
    tab.activate("=Bridge feast, Sun 7 March", "=Add a second wave")


def check_reed_crossing(tab, scheme):
    set_mode(tab, scheme, is_forced=True)
    seen = Sight(tab)
    red, plain = (seen.fill(grown(seen.boxes(f".legend .{name}")[0], -2)) for name in ["unexplained", "explained"])
    looks = [seen.fill(grown(box, -2)) for box in seen.boxes(".days i")]
    is_red = [contrast(it, red) < contrast(it, plain) for it in looks]
    yield "the legend's blocks differ", contrast(red, plain) >= FOR_MARKS
    yield "just the 5 unexplained blocks look it", [i for i, it in enumerate(is_red) if it] == [0, 1, 19, 20, 21]

    # Only hatching reaches the top of a day.
    tops = [{**box, "bottom": box["top"] + 8} for box in seen.boxes(".days li")]
    yield "missing days are hatched", [i + 1 for i, it in enumerate(tops) if seen.ink_share(it) > 0.05] == [13, 14, 23]
    yield "the legend has hatching", 0.05 < seen.ink_share(grown(seen.boxes(".legend .missing")[0], -1)) < 0.5

    dots = [{"left": it["left"], "right": it["right"], "top": it["top"] - 8, "bottom": it["top"] - 3} for it in seen.boxes(".peak")]
    yield "the curves have dots", all(seen.ink_share(it) > 0 for it in dots)
    yield "the map has its close fits", all(seen.ink_share(it) > 0.5 for it in seen.boxes(".map .close"))
    yield "the chosen name stands out", seen.strongest(seen.boxes("[aria-pressed=true] .name")[0]) >= FOR_TEXT

    # These have nothing drawn behind them.
    counts = ".days li:is(:nth-child(3), :nth-child(22), :nth-child(23)) b"
    shares = [seen.ink_share(it) for it in seen.boxes(counts)]
    set_mode(tab, scheme, is_forced=False)
    usual = Sight(tab)
    yield "the counts aren't blots", all(0 < a < 2 * usual.ink_share(b) for a, b in zip(shares, usual.boxes(counts)))


def check_two_bridges(tab, scheme):
    set_mode(tab, scheme, is_forced=True)
    seen = Sight(tab)
    bars = seen.boxes(".comparison tbody tr:nth-child(2) .bar")
    middles = [{**it, "top": it["top"] + 3, "bottom": it["top"] + 4} for it in bars]
    lengths = [100 * seen.ink_share(it) for it in middles]
    yield "Bridge feast's bars are 100% and 21%", abs(lengths[0] - 100) < 2 and abs(lengths[1] - 21) < 2

    first, second = (seen.ink_share(seen.boxes(f".legend .{name}-wave")[0]) for name in ["first", "second"])
    yield "the first wave's line is solid, and the one at home isn't", first > 0.9 and 0.2 < second < 0.8


# Each piece of text or empty element, and then each shape of a drawing, since those lie over them.
LAYERS = ["main :not(svg, svg *, :has(:not(svg, svg *)))", "main svg *"]


def prominences(tab, layer):
    """How far each element stands out from what's there without it."""
    shown = tab.photograph()
    tab.each(layer, "it => it.style.opacity = 0")
    hidden = tab.photograph()
    tab.each(layer, "it => it.style.opacity = ''")
    boxes = [grown(box, 1) if box["width"] else box for box in tab.boxes(layer)]
    pairs = (set(zip(shown.colors(box), hidden.colors(box))) for box in boxes)
    return [max((contrast(*pair) for pair in pixels), default=1) for pixels in pairs]


def check_nothing_fades(tab, scheme):
    """Whatever is on the page stands out clearly, or else about as well as it usually does."""
    for layer in LAYERS:
        set_mode(tab, scheme, is_forced=False)
        usual = prominences(tab, layer)
        set_mode(tab, scheme, is_forced=True)
        names = tab.each(layer, "it => [it.parentElement, it].map(part => [part.localName, ...part.classList].join('.')).join(' ')")
        for name, before, now in zip(names, usual, prominences(tab, layer), strict=True):
            yield f"{name} doesn't fade", now >= min(0.85 * before, FOR_MARKS)


def main(tab):
    faults = []
    for open_village, check in [(open_reed_crossing, check_reed_crossing), (open_two_bridges, check_two_bridges)]:
        tab.open(1366, 2400)
        open_village(tab)
        for scheme in ["light", "dark"]:
            results = [*check(tab, scheme), *check_nothing_fades(tab, scheme)]
            faults += [f"{scheme}: expected that {rule}" for rule, holds in results if not holds]

    return "\n".join(dict.fromkeys(faults)) or None


with Tab() as tab:
    sys.exit(main(tab))
