# Reviews

## 2027-01-08, of e2404ec

I drove the built page in Chromium with no GPU, by mouse, finger and keys. I tried journeys, double presses, reloads, two tabs, a killed browser, a full cellar, full storage, spoiled saves, odd addresses and hour-long wanders. I also played the game at random on 120 wheels, at 4 to 144 frames a second. There every journey ended on time at the nearest spot and called no needle, every held aim came to rest, and all 360 saves came back cell for cell. I found no way to lose a saved wander on the page, and no proved rule that fails.

The cases are on wheel 7 at 1280 by 800, unless they say otherwise. "The walk" is: drift in, hold Up for 5 seconds, press P, wait 5 seconds, and hold Up for 5 more. It leaves the breath at a dead end, with 2 of 37 chambers open.

### Bugs, worst first

None is grave, but the first two change a wander for good.

1. **A double click that closes the cellar or the help also presses the cheese behind it.**
   - Input: take the walk, press C, and double click wheel 7's picture, with 0.2 seconds between the clicks. Or open the help, and double click Close.
   - Right: the dialog closes, and 2 of 37 are open. A double click counts as one press, and this one wasn't on the cheese.
   - Seen: the needle comes, and 3 of 37 are open. At 390 by 800 and pulled back, a double tap on that picture, at (104, 369), sends the breath on a journey to the heart's left wall, and wakes blue on the way.
2. **A double click on the cave calls the needle, if the view is still pulling back.**
   - Input: take the walk, press Z, and wait 1 second. The hint offers a place to go, and the cave shows at (30, 90). Double click there, with 0.3 seconds between the clicks.
   - Right: the view drifts in, and 2 of 37 are open. The ticket says that a press on the cave drifts in, and that a double click is one press.
   - Seen: the needle comes, and 3 of 37 are open. The timing is narrow: by the clock, a gap of 0.33 seconds did it and 0.2 didn't. With frames stepped by 50 ms, 0.2 did. After a wait of 1.2 or 2.5 seconds, no needle came.
3. **A reload drops a needle that the page has said is coming.**
   - Input: in a fresh wheel, drift in, and click the glint at (638, 15). A second later the breath is on its way there, and the hint says "Here comes the cheesemaker's needle…". Reload, and wait 8 seconds.
   - Right: 2 of 37 are open. README.md says that a needle that was on its way is called again.
   - Seen: 1 of 37 is open, and the breath stays partway up the crack.
4. **A press on the welcome's words does nothing.**
   - Input: with an empty cellar, click the welcome's paragraph. Or at 390 by 800 tap its title, where the welcome takes the bottom 248 pixels.
   - Right: the view drifts in. The ticket says so of "any press on the welcome", and README.md agrees.
   - Seen: the welcome stays.

### For the owner to decide

These are gaps that README.md names, or that you could fairly have wanted.

- **A second tab loses a wander that isn't being kept, and nothing asks.** With 24 kept, open a second chamber in wheel 7, and open that wheel in another tab. The first tab stops, and no longer asks before a reload. "Take it back" gives 1 of 37. A kept wander loses only its last three seconds, when both windows are showing.
- **A journey can take over three seconds on a dense screen with no GPU.** On a finished wheel at 1440 by 900, with two pixels to the point, the page drew 2 to 4 frames a second, and top to bottom took 3.9 to 4.7 seconds. At 1280 by 800 it took 2.3 to 2.5.
- **An hour of journeys can take over ten seconds to open.** A journey every 4 seconds round five places took 9.4 to 11.5 seconds to come back, in four tries. An hour of drifting took 3.4.
- **A slip on the welcome's "Drift in" sends the breath off.** Click it, and move the mouse by 1 pixel. The breath goes to the heart's left wall, and the wander takes a place in the cellar. A slip after a press on the window is forgiven.
- **A slow tap on the distant window does nothing.** A finger that's down for 0.6 seconds neither goes there nor drifts in.
- **Clearing the site's data loses the wander on the screen too.** The tab stops, says "It has been thrown away in another tab", and offers only to start afresh. The same words show if you throw a wander away, kill the browser, and open that wheel again.
