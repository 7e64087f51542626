# Reviews

Of the bugs below, three are still open: the first review's 4, and the second's 3 and 5. The rest have been fixed.

## 2027-01-08, of e2404ec

I drove the built page in Chromium with no GPU, by mouse, finger and keys. I tried journeys, double presses, reloads, two tabs, a killed browser, a full cellar, full storage, spoiled saves, odd addresses and hour-long wanders. I also played the game at random on 120 wheels, at 4 to 144 frames a second. There every journey ended on time at the nearest spot and called no needle, every held aim came to rest, and all 360 saves came back cell for cell. I found no way to lose a saved wander on the page, and no proved rule that fails.

The cases are on wheel 7 at 1280 by 800, unless they say otherwise. "The walk" is: drift in, hold Up for 5 seconds, press P, wait 5 seconds, and hold Up for 5 more. It leaves the breath at a dead end, with 2 of 37 chambers open.

### Bugs, worst first

None is grave, but the first two change a wander for good.

1. **A double click that closes the cellar or the help also presses the cheese behind it.**
   - Input: take the walk, press C, and double click wheel 7's picture, with 0.2 seconds between the clicks. Or open the help, and double click Close.
   - Right: the dialog closes, and 2 of 37 are open. A double click counts as one press, and this one wasn't on the cheese.
   - Seen: the needle comes, and 3 of 37 are open. At 390 by 800 and pulled back, a double tap on that picture, at (104, 369), sends the breath on a journey to the heart's left wall, and wakes blue on the way.
2. **A double click on the cave calls the needle, if the view is still pulling back.**
   - Input: take the walk, press Z, and wait 1 second. The hint offers a place to go, and the cave shows at (30, 90). Double click there, with 0.3 seconds between the clicks.
   - Right: the view drifts in, and 2 of 37 are open. The ticket says that a press on the cave drifts in, and that a double click is one press.
   - Seen: the needle comes, and 3 of 37 are open. The timing is narrow: by the clock, a gap of 0.33 seconds did it and 0.2 didn't. With frames stepped by 50 ms, 0.2 did. After a wait of 1.2 or 2.5 seconds, no needle came.
3. **A reload drops a needle that the page has said is coming.**
   - Input: in a fresh wheel, drift in, and click the glint at (638, 15). A second later the breath is on its way there, and the hint says "Here comes the cheesemaker's needle…". Reload, and wait 8 seconds.
   - Right: 2 of 37 are open. README.md says that a needle that was on its way is called again.
   - Seen: 1 of 37 is open, and the breath stays partway up the crack.
4. **A press on the welcome's words does nothing.**
   - Input: with an empty cellar, click the welcome's paragraph. Or at 390 by 800 tap its title, where the welcome takes the bottom 248 pixels.
   - Right: the view drifts in. The ticket says so of "any press on the welcome", and README.md agrees.
   - Seen: the welcome stays.

### For the owner to decide

These are gaps that README.md names, or that you could fairly have wanted.

- **A second tab loses a wander that isn't being kept, and nothing asks.** With 24 kept, open a second chamber in wheel 7, and open that wheel in another tab. The first tab stops, and no longer asks before a reload. "Take it back" gives 1 of 37. A kept wander loses only its last three seconds, when both windows are showing.
- **A journey can take over three seconds on a dense screen with no GPU.** On a finished wheel at 1440 by 900, with two pixels to the point, the page drew 2 to 4 frames a second, and top to bottom took 3.9 to 4.7 seconds. At 1280 by 800 it took 2.3 to 2.5.
- **An hour of journeys can take over ten seconds to open.** A journey every 4 seconds round five places took 9.4 to 11.5 seconds to come back, in four tries. An hour of drifting took 3.4.
- **A slip on the welcome's "Drift in" sends the breath off.** Click it, and move the mouse by 1 pixel. The breath goes to the heart's left wall, and the wander takes a place in the cellar. A slip after a press on the window is forgiven.
- **A slow tap on the distant window does nothing.** A finger that's down for 0.6 seconds neither goes there nor drifts in.
- **Clearing the site's data loses the wander on the screen too.** The tab stops, says "It has been thrown away in another tab", and offers only to start afresh. The same words show if you throw a wander away, kill the browser, and open that wheel again.

## 2027-01-08, a second review, of 51e1478

The code is as it was above, so I looked where that review didn't, again in Chromium with no GPU and with touch emulated. I tried pulling back by steps, uneven pinches, a pen, small and sideways screens, the focus, other keyboards, and tabs that act at the same moment. I found no lost save, no panic, and no proved rule that fails.

These all held:
- A double tap on a wander's bin doesn't throw it away, even where "Throw it away" comes up under the finger.
- Blocked storage, the Back button, and changing wheels while one is being fetched.
- A five-hour wander, and one with all 141 bores, each open in under 4 seconds. A finished wheel's kept picture is whole. Forty new wheels in a row leave the heap at 24 MB.
- On 60 wheels, a search by the keys' eight headings, one step at a time, reaches every hollow. That was in the game's code, and not on the page.

The cases are on wheel 7 at 1280 by 800, unless they say otherwise, and "the walk" is as above.

### Bugs, worst first

None is grave. The first is the likeliest to be met, and changes a wander for good.

1. **Pulling back by a scroll, the - key or a pinch moves a resting breath.**
   - Input: in a fresh wheel, press Z, and wait 2 seconds. Move the mouse to (640, 500), and wait 6, by when the breath is at rest. Leave the mouse still, and press - five times, half a second apart. Or scroll out by 12 notches, about five a second.
   - Right: the breath is where it was, as it is after Z. The ticket says that looking at the window "leaves the breath where it was".
   - Seen: it takes 17 more steps as the view goes out, and they're saved. A quicker scroll moved it by 2 to 5 steps, at each of six places for the mouse.
   - By finger: at 390 by 800, drift in to a fresh wheel and pinch out, with one finger landing at (195, 250) and the other 0.08 seconds later. The breath takes a step, so a wheel that was only looked at takes a place in the cellar. It doesn't if both land at once. After the walk, a lag of 0.05 seconds was enough for a step.
2. **On a phone that's held sideways, the buttons cover part of the distant window.**
   - Input: at 667 by 331 with touch, pull back from a finished wheel, and tap (388, 63), which is inside the rind.
   - Right: the whole round shows, and the breath goes there. The ticket says so of a tap "anywhere inside the rind", and the same tap on the left, at (279, 63), does.
   - Seen: "Drift in" lies over the upper right of the glass, and hides a chamber. The tap presses it, and the breath stays where it was. The buttons reach the glass at 667 by 375 and 740 by 360 too.
3. **Touch stops working until a reload, if the wheel changes under a finger.** It takes a touch screen and a keyboard. I found no way to it by fingers alone.
   - Input: at 390 by 800, take the walk, hold a finger at (195, 700), press N, and lift the finger, which is now over the welcome. Then drift in and tap anywhere. Or go back to wheel 7 by the cellar, and tap its heart.
   - Right: the breath goes to the tap, as it does if the finger was lifted over the glass.
   - Seen: no tap on the cheese does anything, in either wheel, though the buttons work. A reload cures it.
4. **Making room for one wander lets in every one that's waiting, so the cellar holds more than 24.**
   - Input: with 24 kept, wander in wheel 7 in one window and wheel 8 in another, so that neither is being kept. In the first, throw one wander away.
   - Right: one of the two is kept. README.md says that the cellar holds 24. It warns of writes within a few milliseconds, but this takes no timing, and happened in all five tries.
   - Seen: "25 of 24 places taken", and 26 with three windows. The next new wander says "throw one away to make room", and still isn't kept once you have.
5. **A click between the buttons stops Space from piercing.**
   - Input: take the walk, click the gap beside "Pull back", at (1067, 38), and press Space.
   - Right: the needle comes, as the help says.
   - Seen: nothing happens. P still works.

### For the owner to decide

- **Two tabs that open one wheel at the same moment both stop,** as might happen when a browser restores its tabs. Each says that the other has it, in three tries of three. README.md says that the last to open it has it. Nothing is lost.
- **A view that shows most of the window may not count as pulled back.** Take the walk, press Z, wait 3 seconds, and scroll in by two notches. The rind shows on both sides, but a click on a place, such as (640, 400), calls the needle. The hint does say so.
- **A pen counts as a mouse.** At a dead end, touching a pen down far behind the breath calls the needle, where a finger would draw the breath back.
- **On a Russian keyboard, the key in Z's place does nothing.** I didn't try the other shortcuts there.
