#!/usr/bin/env -S python3 -B
"""Windows that want a place at the same moment never fill the cellar past 24.

Test tabs take turns, and each sees the others' saves at once. Real windows do neither.
"""
import json
import time

from support.chromium import open_wheel

NOT_KEPT = "isn't being kept"


def kept(tab):
    return {int(key.rsplit("/", 1)[1]) for key in tab.saves()}


def fill_cellar(tab, prefix, count):
    """These saves are spoiled, but take up their places as well as any."""
    tab.run(f"for (let i = 0; i < {count}; i++) localStorage[{json.dumps(prefix)} + (101 + i)] = '?'")


def drift_in(tab, wheel):
    tab.visit(f"?wheel={wheel}")
    tab.hold("z", "KeyZ", 3)


def throw_away(tab, wheel):
    if not tab.run("!!document.querySelector('.cellar')"):
        tab.hold("c", "KeyC", 0.5)
    tab.run(f"document.querySelector('[aria-label=\"Throw away wheel {wheel}\"]').click()")
    tab.wait_for("Throw it away")
    tab.run("[...document.querySelectorAll('button')].find(it => it.innerText == 'Throw it away').click()")


def expect_settled(tabs, count):
    """Waits for the cellar to have this many, and then for any window that would add another."""
    deadline = time.monotonic() + 20
    while len(kept(tabs[0])) < count and time.monotonic() < deadline:
        time.sleep(0.1)
    time.sleep(len(tabs) * 0.75)
    wheels = kept(tabs[0])
    assert len(wheels) == count, f"the cellar has {len(wheels)}: {sorted(wheels)}"
    return wheels


with open_wheel(is_timed=True) as first:
    first.hold("z", "KeyZ", 2)
    first.hold("ArrowUp", "ArrowUp", 2)
    [first_key] = first.saves()
    prefix = first_key.removesuffix("1")
    fill_cellar(first, prefix, 23)

    second = first.another()
    for tab, wheel in [(first, 7), (second, 8)]:
        drift_in(tab, wheel)
        tab.hold("ArrowUp", "ArrowUp", 1)
        assert NOT_KEPT in tab.words()

    throw_away(first, 101)
    assert 7 in expect_settled([first, second], 24)
    assert "24 of 24 places taken" in first.words() and NOT_KEPT in second.words()
    throw_away(first, 102)
    assert {7, 8} <= expect_settled([first, second], 24)
    assert "24 of 24 places taken" in first.words() and NOT_KEPT not in second.words()

    # Several are waiting, and none of them in the window that makes room.
    others = {wheel: first.another() for wheel in [11, 12, 13]}
    tabs = [first, *others.values()]
    for wheel, tab in others.items():
        drift_in(tab, wheel)
        tab.hold("ArrowUp", "ArrowUp", 1)

    for thrown, waiting_count in [([103], 2), ([104, 105], 0)]:
        staying = kept(first) - set(thrown)
        for wheel in thrown:
            throw_away(first, wheel)
        wheels = expect_settled(tabs, 24)
        assert staying <= wheels and len(others.keys() - wheels) == waiting_count
        for wheel, tab in others.items():
            assert (NOT_KEPT in tab.words()) == (wheel not in wheels), f"wheel {wheel} says otherwise"

    # Three fresh wanders take their first steps at the same moment, with places for two.
    for wheel, tab in others.items():
        drift_in(tab, 10 + wheel)
    for wheel in [106, 107]:
        throw_away(first, wheel)
    staying = expect_settled(tabs, 22)
    for tab in others.values():
        tab.call("Input.dispatchKeyEvent", type="keyDown", key="ArrowUp", code="ArrowUp")
    for tab in others.values():
        tab.send("Runtime.evaluate", expression="passFrames(4, 250)")
    assert staying <= expect_settled(tabs, 24)
    assert sum(NOT_KEPT in tab.words() for tab in others.values()) == 1
