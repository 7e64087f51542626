#!/usr/bin/env -S python3 -B
"""A key does just one thing, whichever letter the keyboard's layout puts in its place."""
from support.chromium import open_wheel

UNMOVED = "Point, and you'll drift"

# A French keyboard has its Z where an American one has its W.
with open_wheel() as tab:
    tab.hold("z", "KeyW", 4)
    words = tab.run("document.body.innerText")
    assert UNMOVED in words, f"Z drifted in, and moved the breath too: {words!r}"
