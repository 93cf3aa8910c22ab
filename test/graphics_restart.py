#!/usr/bin/env -S python3 -B
"""The picture comes back by itself after Chromium's graphics process has really been restarted."""
from support.chromium import THE_SEVEN, open_tab

# These put the canvases in that process, even on a machine that has no GPU.
FLAGS = ["--enable-gpu", "--use-angle=swiftshader", "--ignore-gpu-blocklist"]


def restart_graphics(tab):
    tab.evaluate("""{
        window.isBack = false
        document.querySelector('canvas').oncontextrestored = () => isBack = true
    }""")
    tab.call("Browser.crashGpuProcess")
    tab.wait_for("isBack")


def give_up(tab):
    for label in ["Clear", "Relax the fabric", "Give up"]:
        tab.click(label)


def turn_over(tab):
    tab.draw([(0, 0), (2, 1), (4, 0)])


with open_tab(*FLAGS, "--disable-gpu-process-crash-limit") as tab:
    tab.reduce_motion()
    tab.resize(800, 600)
    tab.resume()
    tab.draw([(0.87, 1.5)])
    tab.draw(THE_SEVEN)
    chart, saved = tab.picture(), tab.evaluate("localStorage.workbasket")
    restart_graphics(tab)
    assert tab.picture() == chart, "the chart, the pin and the loop aren't as they were"
    assert tab.evaluate("localStorage.workbasket") == saved and tab.text("#steps-left") == "210"
    assert tab.text(".strip p") == "18 steps clockwise around 7 stitches"
    assert tab.text(".pin-count b") == "1 of 1"

    give_up(tab)
    piece = tab.picture()
    restart_graphics(tab)
    assert tab.picture() == piece, "the relaxed piece isn't as it was"

    # A reload shows what the same drag does to a piece that was never lost.
    turn_over(tab)
    turned = tab.picture()
    tab.open_page()
    turn_over(tab)
    assert tab.picture() == turned != piece, "the piece isn't whole after a drag"
