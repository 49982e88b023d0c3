# Reviews

## 2027-01-09, at 8383ba9

I found no wrong answer from the physics, the timeline, Replace throw, Undo or the stars. The four bugs are in the page's controls and layout, and the last two are slight. All were seen in Chromium, with touch emulated, and none on a real phone.

### What I tried

- The built site with a mouse, keys and touch, in 13 window sizes: double clicks, drags that end outside the picture, Ctrl and capitals, and storage that's full, blocked or corrupt.
- 27,000 random steps on the page, against a separate model of the throws, Undo and Restart. They made 2,379 throws and 587 replacements, and a moment showed the same gauges however it was reached. The 782 forecasts that I played out contradicted nothing, though I didn't check the figures of a refusal.
- 600 guided runs with random strays, moves and Undos. Each one that the guide still held got home, and none earned a star.
- 6,000 games of the rules alone, with 30,890 throws, made most often beside the hull. Nothing stuck, panicked or ended a tick over 11 cm deep.

### Bugs

1. **On a phone, a swipe that scrolls the page changes the aim, if it starts on a slider.**
   - Input: at 844 by 390, open mission 8 and scroll down to Direction. Put a finger near the right end of its track, away from the thumb, and swipe straight up.
   - Right: the page scrolls, and Direction stays at 162°. README.md says that a finger aims on the picture, and that the page scrolls from anywhere but there and Time. The sliders take up much of the column that has to be scrolled, and one step can decide a throw.
   - Seen: the page scrolls, and Direction jumps to 331°. Nothing brings back an aim that hasn't been thrown. At 390 by 800, a swipe down from Strength's track took it from 50% to 95%.
2. **On an upright phone, Next mission opens with the astronaut off the screen.**
   - Input: at 390 by 664, tap Throw in mission 1, let her drift home, and tap Next mission.
   - Right: mission 2 opens with its picture in sight, as mission 1 does. TICKET.md asks that on a phone, either way up, the picture stays in sight.
   - Seen: the page stays where the report scrolled it. The top 127 of the picture's 248 pixels are above the window, with her, the mission's name and its briefing. At 375 by 667 it's 114 of 238. At 390 by 800, 844 by 390 and 667 by 375 the picture shows, but nearly all of the briefing, or all of it, is above the window.
3. **At 1280 by 800, the page scrolls when the status line takes two lines.**
   - Input: open mission 3, and press Space and then R.
   - Right: it still fits without scrolling, as TICKET.md asks.
   - Seen: the page is 801 pixels high, so a scroll bar appears and the picture jumps 7 pixels sideways. No control is hidden.
4. **Space does nothing at a report that she drifted to, once Time has been clicked.**
   - Input: in mission 1, press Space and let her drift home. Click Time's track to the right of its thumb, and press Space.
   - Right: mission 2 opens. README.md says that while Time has the focus, Space still does what the report's button does, and it does if Time was moved to the end.
   - Seen: nothing happens.

### For the owner to decide

README.md gives each of these as a rule. I tried them, and each could cost a player something.

- **Should following Show me cost the player's own run?** Make two throws in mission 5, press Show me, and throw as its notice says. The player's run is gone for good, and the notice doesn't warn of that.
- **Should Space open the next mission while the player is moving Time?** If a drag reaches a winning end, the key that usually throws opens the next mission. The stars are kept, but the run is forgotten, even one that the player meant to improve with Replace throw. Any other mission's button, or a reload, forgets it too.
- **Should the forecast also say what Replace throw would do?** In the ticket's first case, at 65%, the status line says that she drifts away, and Replace throw gets her home with three stars. The ticket asks for this, but only the help explains it.
- **Should a skipped throw be removable?** In mission 6, throw the battery at 133°, 35%, 1 cm ↻, and again at 5.0 s. Replace the first with 180°, 10%, centered. At 5.0 s her bag is empty, so Replace throw is disabled, where the ticket has it enabled. The red mark stays until an earlier throw is changed or undone.
