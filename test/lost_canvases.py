#!/usr/bin/env -S python3 -B
"""Whichever canvases are lost, and in whatever order they return, the picture ends up whole.

Whole means just what it would have been with nothing lost. This finds every canvas that the page
draws on, so it also covers any picture that's kept by later code.
"""
import itertools

from support.chromium import THE_SEVEN, open_tab

# A canvas comes back empty, even if it was drawn on while it was away.
LOSER = """
    const pens = new Set(), getContext = HTMLCanvasElement.prototype.getContext
    HTMLCanvasElement.prototype.getContext = function (...options) {
        const pen = getContext.apply(this, options)
        pens.add(pen)
        return pen
    }

    const kindOf = ({ canvas }) => canvas.isConnected ? 'shown' : canvas.width < 100 ? 'small' : 'large'
    function tell(pen, isLost) {
        pen.reset()
        pen.isContextLost = () => isLost
        pen.canvas.dispatchEvent(new Event(isLost ? 'contextlost' : 'contextrestored'))
    }

    window.lose = kind => [...pens].filter(it => kindOf(it) == kind).map(it => tell(it, true)).length
    window.giveBack = kind => {
        for (const pen of pens) if (kindOf(pen) == kind && pen.isContextLost()) tell(pen, false)
    }
"""

KINDS = ["shown", "large", "small"]
ORDERS = [order for size in (1, 2, 3) for order in itertools.permutations(KINDS, size)]


def check(tab, name, move):
    """A second call of `move` has to undo the first."""
    pictures = [tab.picture()]
    move()
    pictures.append(tab.picture())
    move()
    assert pictures[0] != pictures[1]

    moves = 0
    for order, is_moving in itertools.product(ORDERS, [False, True]):
        for kind in order:
            assert tab.evaluate(f"lose('{kind}')") > 0
        if is_moving:
            move()
            moves += 1
        for kind in order:
            tab.next_frames()
            tab.evaluate(f"giveBack('{kind}')")
        assert tab.picture() == pictures[moves % 2], f"{name} isn't whole after losing {order}"

        # This paints again, from whatever pictures the page has kept.
        move()
        moves += 1
        assert tab.picture() == pictures[moves % 2], f"{name} isn't whole a move after losing {order}"


with open_tab() as tab:
    tab.call("Page.addScriptToEvaluateOnNewDocument", source=LOSER)
    tab.reduce_motion()
    tab.resize(480, 640)
    tab.resume()
    tab.draw([(0.87, 1.5)])
    tab.draw(THE_SEVEN)
    tab.click("Send the beetle")
    tab.draw([(x + 1.73, y) for x, y in THE_SEVEN])
    check(tab, "the chart", lambda: tab.click("Reverse"))

    for label in ["Clear", "Relax the fabric", "Give up"]:
        tab.click(label)
    choose_reading = "document.querySelector('.notebook button').click()"
    check(tab, "the relaxed piece", lambda: tab.evaluate(choose_reading))
