# Throw Something, Drift Home

An astronaut has come loose with nothing but a bag of tools. Throw them, and the recoil carries her back to the airlock. Bounce them off the station, and she can catch them for a second push. It's a puzzle game in eight missions, drawn on a 2D canvas and written in Stet.

    stet run --watch       # serves the page, and prints its address
    stet test --scripts    # needs Node 22.15 or later, and Chromium
    stet prove
    stet release           # writes the site to site/dist

## Playing

Choose a tool, drag on the picture to aim, and press **Throw** or Space. The **Off center** slider sets her turning. Time stands still while you aim, and a forecast shows the next 20 seconds. The **Time** slider, or comma and period, chooses the moment, and **Replay** makes again the throws that you went back before. **Replace throw**, or C, changes one of them and keeps the rest. Reach the green ring within the speed limit, with the handle in her lamp's beam, before her air runs out.

Getting home earns a star, half of the equipment by mass earns two, and all of it three. The browser keeps your best for each mission. **Undo** takes back a throw or a restart, and **Show me** guides you through a run, which earns no stars. The **?** button lists the keys. Since Space throws, use Enter to press a button from the keyboard.

## The rules, and what's proved

The game moves on in ticks of 1/120 of a second, and counts in whole millionths of a meter or a degree. rules/laws.stet says what a throw or a tick may do. Two limits apply to every proof below:

- It isn't proved that the game never panics or hangs.
- Apart from the marked limits, the proofs are about the rules and not the page. That each button, key and slider does what it says, and that the page shows and saves what the rules give it, is only tested.

### Her motion, her tools and the airlock

**Every throw and catch conserves momentum and spin.** It's proved that she and her tools have exactly the same total mass, momentum and angular momentum afterward, even in a tick with a bounce or several catches. Their common center stays where it was, to the millionth, and she goes on facing the same way. That the tool and her recoil follow the aim's direction, strength and offset is only tested.

**Nothing but a throw, a catch or a bounce changes her motion.** It's proved that she and each tool in flight otherwise slide and turn steadily, and that a bounce keeps their spin and, apart from rounding, their speed. When and where things bounce, and which way they go, are only tested. So it isn't proved that things bounce only off the station, or that nothing passes through it. The tests go up to 100 m/s, over twice the speed that a search could give her.

**She catches a tool that comes toward her within a meter.** It's proved that she catches every such tool, and no other. In each tick she tries for them in the bag's order, each from where the last catch left her.

**Each tool is in the bag, in flight or lost.** It's proved that each always has exactly one of those places, and that only those in the bag count toward her mass and her equipment. Until the game ends, she can throw any tool that's in the bag, and no other. None falls out of the bag, and none that's lost comes back. One in flight is lost exactly when it drifts more than 0.8 m beyond the picture.

**The airlock accepts her only within its limits.** It's proved that she's home exactly when a tick ends with her center within 1.25 m of the handle, and both her speed and her facing within the limits. Otherwise the game goes on until she's 0.8 m beyond the picture or out of air. The gauges' rounded numbers are proved to be within a limit exactly when she is. Her facing is measured against the direction of the handle, and finding that direction is only tested.

**The marked limits are the airlock's.** It's proved that the code that paints the sign, the green ring and her beam is given the airlock's own figures. These proofs rest on Stet's experimental model of a page. That it paints them correctly, and for the mission that's being played, is only tested.

**Stars go by the mass that she brings home, and a best result is never lowered.** The number of stars for a mass of tools is proved, and so is that recording a result keeps the better one. That a guided run earns none is only tested.

### Time, Undo and the guide

**However a moment is reached, the game there is the same.** It's proved that the game is always what the throws so far give when they're played straight from the start. Time makes every throw that it passes, unless its tool isn't in the bag, and skipping one changes nothing in the game. That none is skipped until an earlier one has been replaced is only tested.

**Aiming stops time, and changes nothing in the game.** That's proved, and so is that Throw records the tool and aim that were set, and drops the throws ahead.

**Moving in time never adds, drops or alters a throw, outside a guided run.** That's proved of moving Time, going to a throw and drifting, and none of them changes what Undo would bring back. Moving Time is proved to keep the aim and to stop at the moment asked for, unless the run's end or the guide comes first. Which tool stands in, and where Previous throw and Next throw go, are only tested.

**Stepping through time stops at the moment of every throw that it passes.** It's proved that a step asks for the nearest moment on its side that's a whole tenth of a second or a throw's, and Time goes there as above. That the keys and buttons take those steps, and how a moment reads, are only tested.

**Replacing a throw changes no other.** It's proved that the aimed throw takes the place of the one that's due, and that the start and every other throw stay as they were. A throw can be replaced exactly when time is stopped at its moment, it's still ahead, and she has a tool to throw. That never happens in a guided run.

**Undo takes back the newest throw or replacement.** It's proved that it brings back the game and the throws from just before, even if Time has been moved since. After a replacement, the new aim is left set. In a guided run whose Time has been moved, what Undo brings back isn't proved.

**Undo takes back a restart.** It's proved that a restart sets aside any run that has a throw, made or ahead. The run is kept through aiming, drifting and moving Time, until the next throw or the restart of another such run. Undo brings it back just as it was, except that time is stopped if she has a tool to aim, and another tool is chosen if the chosen one isn't in the bag.

**The guide stops time at each of its throws, until the player strays.** It's proved that the guide keeps hold after its own next throw and after no other, and that Time can't be moved past that throw while it has hold. That drifting stops there, that the guide sets the aim there rather than letting go, and that it takes hold again after Undo or going back are only tested.

**A guided run keeps no throws ahead.** That's proved, and so is that going back loses only the throws from that moment on, and that it stays a guided run until it's restarted or another is brought back.

### Also only tested

- The forecast is what then happens, and the frame rate doesn't change a throw's result.
- Every mission can be won with every tool.
- Moving Time is silent, and earns what drifting would.
- Pressing Undo, Restart or Show me twice on one spot presses that button twice, and so never throws or drifts.
- Scrolling the page never changes the game or the aim.
- The page fits small windows, a report's button opens a mission in sight, the forecast's labels keep clear of her, and the picture comes back if the browser wipes it.
- With a dark or a light contrast theme, the lettering, stars, marks and bars all show, and their states differ.
- She, her tools, the arrow and her course are drawn in the right places. The rest of the artwork was checked by eye.

The sounds run in the tests, but nobody has listened to them.

## Where the brief was silent

- She bounces off the station as tools do, and loses no speed or spin. Otherwise hitting the hatch would be a way to brake.
- A throw or a catch can shift her a little way into the hull. If that's more than 12 cm, she's put back on its surface with a bump, even if she's leaving.
- She catches any tool that comes toward her within a meter.
- Whatever goes 0.8 m beyond the picture's edge is lost. A tool that's still in flight when she gets home doesn't count.
- Facing is measured against the line from her center to the handle.
- Everything turns as if its mass lay 0.8 m from its center, which is slower than life and easier to steer.
- The airlock doesn't limit her spin. Grabbing the handle in mid-cartwheel is part of the fun.

## The forecast's labels

Each label goes beside what it names, inside the picture, and clear of her, the tool in her hand, the arrow and the other labels. Where there's no such place, it may lie on the arrow. If several crowd into a corner and even that leaves no room, it goes farther off. Their type is at least 12 pixels high in any picture that's 280 or more wide.

## Small screens

In a window that's at least 560 pixels wide and at most 600 high, such as a phone held sideways, the controls go beside the picture. The picture, the status line, Throw and Drift stay in sight while the rest scrolls by. Time is at the top of those controls, with Replace throw. In a narrow window, such as a phone held upright, it's under the gauges, and Throw and Drift wait at the bottom of the window. Sliding Time scrolls the whole picture into sight. A finger on the picture aims and one on Time moves it, so the page scrolls from anywhere else.

Whatever a report's button starts opens at the top of the page, as a mission first does.

**Scrolling changes neither the game nor the aim.** A finger on Direction, Strength or Off center sets it only once it has moved along the track, or has lifted without scrolling.

## Undo, Restart and Show me stay put

These three are at the foot of the controls, and pressing one leaves it where it was in the window, so a second press on that spot is the same button. If the press makes what's above them shorter, a gap is left until another mission is opened or the window changes size. If it makes that longer and there's no room, the page scrolls by as much.

## High contrast

With forced colors, an earned star is solid and any other is hollow. The open mission and the chosen tool have the theme's highlight, as does the bar of a gauge that's usually green. A throw's mark is solid once it's made, striped while it's ahead, and hollow if it was skipped. The picture keeps its own colors.

## The timeline

**Moving Time stops time, and silently puts the game at that moment,** played yet or not. It can't pass the run's end. Reaching the end shows the report and earns what drifting there would, and going back puts the report away. The report doesn't take the focus from Time, but Space still does what its button does. Her trail starts afresh after a move, as it does after Undo.

**A step goes to the next whole tenth of a second or throw's moment, whichever comes first.** Comma, period, and Time's − and + buttons and arrow keys all step, and dragging goes to whole tenths. Time that's stopped between two tenths reads to the nearest hundredth, as in "4.05 s", and so does the mark of a throw that's made there. A hundredth is longer than a tick, so two neighboring ticks can read alike. Running time and the run's end are rounded down to a tenth.

**The aim stays.** Where the chosen tool isn't in the bag, the next one stands in until it's back. Choosing a tool or throwing the stand-in ends that. Stopped with an empty bag, the forecast and the status line show what letting time run would do, with any throws ahead, and Drift or Space starts it.

**Going back keeps the later throws ahead,** and at a throw's own moment it's still ahead. They're made again as time passes them, and while there are any, Drift reads "Replay". Throw and Space drop them all, so the forecast leaves them out, even where Replace throw would keep them. Undo takes back the newest throw wherever Time stands, and puts back those that it dropped.

**Previous throw and Next throw go to a throw's moment, with its tool and aim set.** If several throws share a moment, Time stops before them all. These buttons and Undo go to one at a time, with the ones before it made.

**A guided run keeps no throws ahead.** Going back drops them for good, so Undo doesn't bring them back, and the guide has hold again if it had then. While it has hold, Time can't be moved past its next throw. There it sets its tool and aim, even in place of a throw that Previous throw went back to.

## Replacing a throw

**Replace throw makes the throw that's aimed in place of the one that's due,** and time runs on. It's enabled while time is stopped at the very moment of a throw that's ahead. If several share the moment, it replaces the next to be made. Nothing before it changes, and the later throws stay ahead, each with its own moment, tool and aim. Undo takes it back as the newest throw, and the one that it replaced is ahead again. The run earns stars as any other does.

A replacement can upset the throws that come after it:

- **A later throw whose tool isn't in the bag at its moment is skipped.** No other tool stands in, and it isn't made late. It's still one of the run's throws, so it can be gone to and replaced, and it's made again if another replacement brings its tool back in time. Once time has passed it, its mark is red and hollow. In a replay, the status line says that it was skipped.
- **If her bag is empty at a throw's moment, Replace throw is disabled,** as Throw is, since she has nothing to throw in its place.
- **If the run now ends before a later throw, or at its very moment, that throw stays ahead.** Next throw goes no farther than the run's end, and is disabled there.
- **The report counts only the throws that she made.**

## Guided runs and restarts

**The player may stray from a guided run.** The guide lets go at a throw that isn't its next one, or once time moves past the moment for it. Its notice then says so, and that Show me starts it again. The run still earns no stars. If Undo takes back a throw that was made while the guide had hold, the guide has hold again, and at the moment of one of its own throws it sets its tool and aim in place of the player's. After the guide's last throw there's no stop left to promise, so the notice says to let her drift.

**Undo takes back a restart.** Restarting a run that has a throw, made or ahead, sets it aside, whether by Restart, Show me, the mission's own button or the report's. Restarting a run with no throws leaves what was set aside alone. While a run is set aside, the status line says that Undo brings it back. It comes back just as it was, with time stopped if she has a tool to aim, or with its report if it had ended. The next throw, opening another mission or a reload forgets it, and moving Time doesn't. Nothing asks "Are you sure?"

## Known limits

- Space does nothing at a report that she drifted to, once Time has been clicked.
- A finger on Time moves it even in a vertical swipe, and one that lands on another slider to stop a coasting page may count as a tap.
- A report that comes between two presses, because time was running, can move Undo, Restart and Show me.
- A small upright phone may have to scroll the picture away to reach a slider.
- The game has been tried only in Chromium, and never on a real phone. Stet's pages are experimental.

## The code

In site/src, rules/ has the physics, the game, its timeline and the missions, with no vars or views, and its proofs/ has the lemmas. drawing/ paints the canvases, play.stet holds the state, and views/ has the markup and most of the page's tests. The scripts in test/ drive the built site in Chromium, for what a page test can't hear, see or do to a canvas, or hasn't time for. Results are saved by a mission's name, so renaming one forgets its stars.

The page uses Stet's look, icons, dialog, tooltips and shortcuts. It leaves out toasts, since news comes every second or two and would cover the controls, so it has one status line. It leaves out extra/gestures, since the picture is never panned or zoomed, and widgets/range_slider, since Time has one thumb.
