#!/usr/bin/env -S python3 -B
"""A key does just one thing, whichever letter the keyboard's layout puts in its place."""
from support.chromium import open_wheel

UNMOVED = "Point, and you'll drift"

with open_wheel() as tab:
    tab.call("Browser.setDownloadBehavior", behavior="deny")

    # A French keyboard has its Z where an American one has its W.
    tab.hold("z", "KeyW", 4)
    assert UNMOVED in tab.words(), "Z drifted in, and moved the breath too"

    for place in ["KeyW", "KeyA", "KeyS", "KeyD"]:
        for shortcut in "pkc?":
            tab.hold(shortcut, place, 4)
            tab.call("Input.dispatchKeyEvent", type="keyDown", key="Escape", windowsVirtualKeyCode=27)
            tab.wait(0.25)
            assert tab.run("!document.querySelector('dialog[open]')")
            assert UNMOVED in tab.words(), f"{shortcut} in the place of {place} moved the breath"

        # N leaves at once, and a step would have saved the wheel that it left.
        tab.hold("n", place, 4)
        assert not tab.saves(), f"n in the place of {place} moved the breath"
        tab.hold("z", "KeyZ", 4)
        assert UNMOVED in tab.words()

    # This is W's place on a Russian keyboard.
    tab.visit("?wheel=1")
    tab.hold("z", "KeyZ", 4)
    tab.hold("ц", "KeyW", 4)
    assert "A dead end" in tab.words(), "a key that's no shortcut didn't drift"
