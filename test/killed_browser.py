#!/usr/bin/env -S python3 -B
"""A browser that's killed loses five seconds of a wander at most."""
import time

from support.chromium import device, open_tab

with device(is_timed=True) as (site, profile):
    for open_count in [2, 3]:
        with open_tab(site, profile) as tab:
            tab.visit("?wheel=7")
            tab.wait_for(f"{open_count - 1} of 37" if open_count > 2 else "Drift in")
            tab.hold("z", "KeyZ", 2)
            tab.hold("ArrowUp", "ArrowUp", 5)

            # The needle lands after 1.3 seconds, and three more pass. The rest of the five is real.
            tab.hold("p", "KeyP", 4.5)
            assert f"{open_count} of 37" in tab.words()
            time.sleep(1.8)
            tab.pipe.browser.kill()

    with open_tab(site, profile) as tab:
        tab.visit("?wheel=7")
        tab.wait_for("Wheel 7 · 3 of 37")
