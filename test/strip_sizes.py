#!/usr/bin/env -S python3 -B
"""The strip's buttons fit at every stage of a game, in any window, with either size of text."""
import itertools

from support.chromium import THE_SEVEN, open_tab

MEASURE = """(() => {
    const box = selector => document.querySelector(selector).getBoundingClientRect()
    const isIn = (inner, outer) => inner.left >= outer.left && inner.right <= outer.right
        && inner.top >= outer.top && inner.bottom <= outer.bottom
    const faults = [], page = document.documentElement
    for (const button of document.querySelectorAll('.strip button')) {
        const edge = button.getBoundingClientRect(), label = new Range()
        label.selectNodeContents(button)
        if (!isIn(edge, box('.strip'))) faults.push(`${button.textContent} is out of the strip`)
        if (!isIn(label.getBoundingClientRect(), edge)) faults.push(`${button.textContent} is cut off`)
        if (edge.height < 44) faults.push(`${button.textContent} is too low`)
    }
    if (page.scrollWidth > page.clientWidth) faults.push('the page scrolls sideways')
    const chart = box('canvas')
    return [faults, [chart.x + scrollX, chart.y + scrollY, chart.width, chart.height]]
})()"""

# The strip has least room just past a width at which the layout changes. These are in rems.
BREAKPOINTS = [24, 46, 48, 52, 72]


def sizes(text_size):
    narrowest = 320 if text_size == 16 else 360
    edges = [rems * text_size + past for rems in BREAKPOINTS for past in (0, 1)]
    widths = [*range(narrowest, 500, 20), *range(500, 1600, 150), *edges]
    return [(width, 640) for width in widths] + [(narrowest, 568), (740, 360)]


def play(tab):
    """Stops at each stage of a game. Between them they have every button and the longest words."""
    yield "a new game"
    for place in [(0, 0), (1.73, 0), (1.73, 0)]:
        tab.draw([place])
    assert tab.text(".strip .primary") == "Relax the fabric"
    yield "the pins in"
    tab.draw(THE_SEVEN)
    assert tab.text(".strip .primary") == "Send the beetle"
    yield "a loop waiting"
    tab.draw([(-3.2, -2), (3.2, 2.2), (3.2, -2), (-3.2, 2.2)])
    assert tab.text(".strip p") == "That loop crosses itself"
    yield "a refused line"
    for label in ["Undo", "Send the beetle"]:
        tab.click(label)
    yield "a reading"
    for label in ["Relax the fabric", "Take the guess"]:
        tab.click(label)
    yield "the ending"


with open_tab() as tab:
    # Nothing here looks at the picture, which is slow to paint at so many sizes.
    no_pen = "HTMLCanvasElement.prototype.getContext = () => null"
    tab.call("Page.addScriptToEvaluateOnNewDocument", source=no_pen)
    tab.reduce_motion()
    for has_touch, text_size in itertools.product([True, False], [16, 20]):
        tab.call("Emulation.setTouchEmulationEnabled", enabled=has_touch)
        tab.call("Page.setFontSizes", fontSizes={"standard": text_size})
        tab.resize(1280, 800)
        tab.resume()
        assert tab.evaluate("matchMedia('(pointer: coarse)').matches") == has_touch
        assert tab.evaluate("getComputedStyle(document.documentElement).fontSize") == f"{text_size}px"
        charts = {}
        for stage in play(tab):
            for size in sizes(text_size):
                tab.resize(*size)
                faults, chart = tab.evaluate(MEASURE)
                if charts.setdefault(size, chart) != chart:
                    faults.append("the chart has moved")
                assert not faults, f"{faults} with {stage}, {size=}, {text_size=}, {has_touch=}"
            tab.resize(1280, 800)
