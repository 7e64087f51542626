#!/usr/bin/env -S python3 -B
"""A browser wipes every canvas when its graphics restart. The page must paint the same cheese again."""
from support.chromium import open_wheel

# This does to each canvas what Chromium does when its graphics process is ended.
WIPE = """
const pens = new Set(), getContext = HTMLCanvasElement.prototype.getContext
HTMLCanvasElement.prototype.getContext = function (...options) {
  const pen = getContext.apply(this, options)
  pens.add(pen)
  return pen
}

// Frames of no length give every tile its turn to be painted, and move nothing.
async function settledPixels() {
  await passFrames(30, 0)
  const stage = document.querySelector("canvas")
  return stage.getContext("2d").getImageData(0, 0, stage.width, stage.height).data
}

window.largestChangeAfterWipe = async () => {
  const before = await settledPixels()
  for (const name of ["contextlost", "contextrestored"]) {
    for (const pen of [...pens]) {
      pen.reset()
      pen.canvas.dispatchEvent(new Event(name))
    }
    await passFrames(1, 0)
  }
  const after = await settledPixels()
  return after.reduce((most, part, i) => Math.max(most, Math.abs(part - before[i])), 0)
}
"""

# Blue that's ripening may have been a shade behind until it was painted afresh.
ONE_SHADE = 3


def expect_same_after_wipe(tab, moment):
    change = tab.run("largestChangeAfterWipe()")
    assert change <= ONE_SHADE, f"{moment}, a color changed by {change}"


with open_wheel(WIPE) as tab:
    tab.hold("z", "KeyZ", 70)
    expect_same_after_wipe(tab, "Up close, with ripe blue")

    tab.hold("ArrowUp", "ArrowUp", 4)
    tab.hold("p", "KeyP", 4)
    assert "2 of 37" in tab.words()
    expect_same_after_wipe(tab, "In a new shaft, with blue growing")

    tab.hold("z", "KeyZ", 1)
    expect_same_after_wipe(tab, "Halfway out")

    tab.wait(12)
    expect_same_after_wipe(tab, "From far off")
