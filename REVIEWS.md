# Reviews

## 2027-01-09, at 8383ba9

I found no wrong answer from the physics, the timeline, Replace throw, Undo or the stars. The four bugs are in the page's controls and layout, and the last two are slight. All were seen in Chromium, with touch emulated, and none on a real phone.

### What I tried

- The built site with a mouse, keys and touch, in 13 window sizes: double clicks, drags that end outside the picture, Ctrl and capitals, and storage that's full, blocked or corrupt.
- 27,000 random steps on the page, against a separate model of the throws, Undo and Restart. They made 2,379 throws and 587 replacements, and a moment showed the same gauges however it was reached. The 782 forecasts that I played out contradicted nothing, though I didn't check the figures of a refusal.
- 600 guided runs with random strays, moves and Undos. Each one that the guide still held got home, and none earned a star.
- 6,000 games of the rules alone, with 30,890 throws, made most often beside the hull. Nothing stuck, panicked or ended a tick over 11 cm deep.

### Bugs

1. **On a phone, a swipe that scrolls the page changes the aim, if it starts on a slider.**
   - Input: at 844 by 390, open mission 8 and scroll down to Direction. Put a finger near the right end of its track, away from the thumb, and swipe straight up.
   - Right: the page scrolls, and Direction stays at 162°. README.md says that a finger aims on the picture, and that the page scrolls from anywhere but there and Time. The sliders take up much of the column that has to be scrolled, and one step can decide a throw.
   - Seen: the page scrolls, and Direction jumps to 331°. Nothing brings back an aim that hasn't been thrown. At 390 by 800, a swipe down from Strength's track took it from 50% to 95%.
2. **On an upright phone, Next mission opens with the astronaut off the screen.**
   - Input: at 390 by 664, tap Throw in mission 1, let her drift home, and tap Next mission.
   - Right: mission 2 opens with its picture in sight, as mission 1 does. TICKET.md asks that on a phone, either way up, the picture stays in sight.
   - Seen: the page stays where the report scrolled it. The top 127 of the picture's 248 pixels are above the window, with her, the mission's name and its briefing. At 375 by 667 it's 114 of 238. At 390 by 800, 844 by 390 and 667 by 375 the picture shows, but nearly all of the briefing, or all of it, is above the window.
3. **At 1280 by 800, the page scrolls when the status line takes two lines.**
   - Input: open mission 3, and press Space and then R.
   - Right: it still fits without scrolling, as TICKET.md asks.
   - Seen: the page is 801 pixels high, so a scroll bar appears and the picture jumps 7 pixels sideways. No control is hidden.
4. **Space does nothing at a report that she drifted to, once Time has been clicked.**
   - Input: in mission 1, press Space and let her drift home. Click Time's track to the right of its thumb, and press Space.
   - Right: mission 2 opens. README.md says that while Time has the focus, Space still does what the report's button does, and it does if Time was moved to the end.
   - Seen: nothing happens.

### For the owner to decide

README.md gives each of these as a rule. I tried them, and each could cost a player something.

- **Should following Show me cost the player's own run?** Make two throws in mission 5, press Show me, and throw as its notice says. The player's run is gone for good, and the notice doesn't warn of that.
- **Should Space open the next mission while the player is moving Time?** If a drag reaches a winning end, the key that usually throws opens the next mission. The stars are kept, but the run is forgotten, even one that the player meant to improve with Replace throw. Any other mission's button, or a reload, forgets it too.
- **Should the forecast also say what Replace throw would do?** In the ticket's first case, at 65%, the status line says that she drifts away, and Replace throw gets her home with three stars. The ticket asks for this, but only the help explains it.
- **Should a skipped throw be removable?** In mission 6, throw the battery at 133°, 35%, 1 cm ↻, and again at 5.0 s. Replace the first with 180°, 10%, centered. At 5.0 s her bag is empty, so Replace throw is disabled, where the ticket has it enabled. The red mark stays until an earlier throw is changed or undone.

## 2027-01-09, at 4f293bd

This second review looked where the first didn't. The code is the same, so the first one's bugs and questions still stand. I found no wrong answer from the physics, the forecast or the saved stars. The three new bugs are in the controls and the display. All were seen in Chromium, with touch and high contrast emulated.

### What I tried

- 1,064 runs on the built page, with 2,443 throws, against physics that I wrote separately in floats, though with the game's way of bouncing and its rounding of each tick's move. That checks that a throw follows its aim, and the figures in 1,499 forecast refusals. All but 25 endings and 11 forecasts agreed exactly. Most of those were a last digit apart. For the six runs that were farthest apart, errors of a millionth at each bounce gave my model the page's ending too.
- 120,000 first throws in the rules alone. None that was forecast as refused got home within the forecast's 20 seconds, and nothing rattled against the hull. The tips in the briefings of missions 1 and 4 held in my model for every tool and strength.
- A run of 205 throws that winds up her spin, undone to its start, and the rules' tests as JavaScript. Nothing panicked. Holding comma late in mission 8 kept up, even with the processor slowed four times.
- Second clicks at a report, keys with the help open or on a button that has become disabled, throws between two tenths of a second, leaving and coming Back, large type, high contrast, and 17 window sizes, mostly laptops and tablets.

### Bugs

1. **At a lost run's report, clicking Undo or Restart twice makes a throw.**
   - Input: at 1280 by 800 in mission 5, throw the wrench at 180°, 60%, centered, at 0.0 s, and at 270°, 45%, 25 cm ↻, at 4.0 s. At the report Adrift, click Undo twice, 0.8 s apart, without moving the mouse.
   - Right: both throws are taken back, as they are by Z twice, or by the same clicks at this mission's winning report.
   - Seen: the first click puts Throw under the pointer, so the second makes the throw again and time runs on. With Restart, the second click throws the hammer, and **the run that was set aside is gone for good**. With Show me, it presses Drift, and the guide lets go. In a quick double click the second is dropped, so Undo takes back just one throw. Throw takes Undo's place in all eight missions, and in mission 5 also at 1366 by 657, at 1920 by 950 and on a phone at 844 by 390.
2. **Time can't be moved back onto a throw that was made after stopping a drift.**
   - Input: in mission 5, throw the wrench at 180°, 65%, centered. Press Space to stop time as it reads 4.0 s, and throw the wrench at 270°, 45%, 25 cm ↻. Go back to that throw's mark with comma and period. This shows unless time happened to stop on a whole tenth, as it does one time in twelve.
   - Right: Time can stop on the mark, and Replace throw is enabled there, as in the ticket's fifth case. The help says that Time "goes to any moment", and that to change a throw you "go to its moment".
   - Seen: Time reads 4.0 s and the mark is "Throw at 4.0 s", but Replace throw is disabled, and period jumps over the throw to 4.1 s. Previous throw does reach it, at a second moment that also reads 4.0 s, and nothing tells the two apart. In my run, the same aim was forecast to get her home at one "4.0 s", and to lose the wrench and drift away at the other.
3. **In high contrast, stars that weren't earned look earned.**
   - Input: turn on forced colors, as a Windows contrast theme does, with a dark theme. In mission 1, throw the hammer at 169°, 30%, and the wrench at 195°, 56%, both centered and at 0.0 s. She's home with 2 of 12 kg.
   - Right: the report shows one star of three, and the missions that haven't been played show none.
   - Seen: the report shows three solid white stars, just as for a perfect run, and so does every mission but the open one. The timeline's marks and the gauges' bars vanish. The open mission's number, and the chosen tool's name and mass, are black on nearly black.

### For the owner to decide

- **Should the picture stay in sight with the sliders on an upright phone?** Only Off center sets her spin, and the forecast is how a player judges it. In mission 2 at 375 by 553, about what a small phone's browser leaves, scrolling just far enough to reach Off center puts 172 of the picture's 238 pixels above the window, with her and her course. At 390 by 664 it's 71 of 248. The status line stays in sight, and at 390 by 800 it all fits.
