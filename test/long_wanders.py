#!/usr/bin/env -S python3 -B
"""A finished wheel that was wandered for an hour opens within ten seconds, and 24 of them fit."""
import json
import subprocess
import time

from support.chromium import open_wheel

# How much of each of the cellar's pictures is cobalt.
BLUE_SHARES = """
Promise.all([...document.querySelectorAll(".cellar img")].map(async picture => {
  await picture.decode()
  const pen = new OffscreenCanvas(240, 240).getContext("2d")
  pen.drawImage(picture, 0, 0)
  const parts = pen.getImageData(0, 0, 240, 240).data
  return parts.filter((red, i) => i % 4 == 0 && parts[i + 2] > red + 40).length / (240 * 240)
}))
"""

saves = subprocess.check_output(["stet", "run", "test/support/long_saves.stet"], text=True).split()
assert len(saves) == 3

with open_wheel(is_timed=True) as tab:
    tab.hold("z", "KeyZ", 2)
    tab.hold("ArrowUp", "ArrowUp", 4)
    [first_key] = tab.saves()
    prefix = json.dumps(first_key.removesuffix("1"))

    for save in reversed(saves):
        tab.visit("?wheel=2")
        tab.run(f"localStorage[{prefix} + 7] = {json.dumps(save)}")
        began = time.monotonic()
        tab.visit("?wheel=7")
        seconds = time.monotonic() - began
        assert "37 of 37" in tab.words()
        assert seconds < 10, f"it took {seconds:.1f} seconds to open"

    tab.hold("c", "KeyC", 1)
    assert tab.run("[...document.querySelectorAll('.cellar li')].map(li => !!li.querySelector('.gold-mark'))") == [True, False]
    finished, begun = tab.run(BLUE_SHARES)
    assert finished > 0.2 and 0.001 < begun < 0.02, f"the pictures are {finished} and {begun} blue"

    # The copies won't suit their wheels, but they take up as much room.
    tab.run(f"for (const wheel of [1, ...Array(22).keys().map(i => 101 + i)]) localStorage[{prefix} + wheel] = localStorage[{prefix} + 7]")
    saved = tab.run(f"localStorage[{prefix} + 7]")
    tab.wait(4)
    assert len(tab.saves()) == 24 and "isn't being kept" not in tab.words()
    assert tab.run(f"localStorage[{prefix} + 7]") != saved, "it's no longer being saved"
