#!/usr/bin/env -S python3 -B
"""Input that a test tab can't make: the middle button, two keys in one frame, and a lost focus."""
import contextlib

from support.chromium import device, open_tab


@contextlib.contextmanager
def up_close():
    with device() as (site, profile), open_tab(site, profile) as tab:
        tab.resize(1280, 800)
        tab.visit("?wheel=7")
        tab.hold("z", "KeyZ", 3)
        yield tab


def arrow(tab, event, key):
    tab.call("Input.dispatchKeyEvent", type=event, key=key, code=key)


# Only the left button calls the needle.
with up_close() as tab:
    tab.hold("ArrowUp", "ArrowUp", 5)
    tab.hold("p", "KeyP", 5)
    tab.hold("ArrowUp", "ArrowUp", 5)
    for button, open_count in [("right", 2), ("middle", 2), ("left", 3)]:
        for half in ["mousePressed", "mouseReleased"]:
            tab.call("Input.dispatchMouseEvent", type=half, button=button, clickCount=1, x=640, y=300)
        tab.wait(6)
        assert f"· {open_count} of 37" in tab.words(), f"after the {button} button: {tab.words()!r}"

# Opposite keys go nowhere, until one is let go.
with up_close() as tab:
    arrow(tab, "keyDown", "ArrowUp")
    arrow(tab, "keyDown", "ArrowDown")
    tab.wait(3)
    assert not tab.saves(), "Up and Down together moved the breath"
    arrow(tab, "keyUp", "ArrowDown")
    tab.wait(5)
    assert "A dead end. Click or tap to call the needle." in tab.words(), "Up didn't take over"

# The page never hears this key come up.
with up_close() as tab:
    arrow(tab, "keyDown", "ArrowUp")
    tab.wait(1)
    tab.run("window.dispatchEvent(new Event('blur'))")
    tab.wait(5)
    assert tab.saves(), "the key never moved the breath"
    assert "Point, and you'll drift that way along the cracks." in tab.words(), "the key is stuck"
