# Throw Something, Drift Home

An astronaut has come loose with nothing but a bag of tools. You get her back to the airlock by throwing them, since each throw pushes her the opposite way. If a tool bounces off the station, she can catch it for a second push. She has to arrive slowly, facing the handle, with as many tools as she can keep.

It's a puzzle game in eight missions, for a web browser. It's drawn on a 2D canvas and written in Stet.

## Start it

With Stet and Node 22.15 or later, run this in the project's folder, and open the address that it prints:

    stet run --watch

## Play it

Choose a tool, drag on the picture to aim, and press **Throw** or Space. The **Off center** slider sets her turning. Time stands still while you aim, and a forecast shows the next 20 seconds. Bring her to the green ring within the speed limit, with the handle in her lamp's beam, before her air runs out.

**Undo** takes back a mistake, **Show me** guides you home, and **?** lists the keys. Since Space throws, use Enter to press a button from the keyboard.

To try it, play mission 5. The − and + buttons beside a slider move it by one step.

1. Press **5** at the top of the page, and choose the **Wrench**.
2. Set Direction to 180° and Strength to 65%, and leave Off center centered.
3. Press **Throw the wrench**. It bounces off the panel behind her, and she catches it.
4. Move the **Time** slider to 4.0 s, whether that's ahead or has gone by.
5. With the wrench still chosen, set Direction to 270°, Strength to 45% and Off center to 25 cm ↻. The line under the picture says, "With this throw, the wrench comes back and she gets home."
6. Press **Throw the wrench**, and wait. At 14.7 s the report says "Home with everything", and you have three stars.

## What's proved, and what's only tested

A proof covers every possible game, and a test covers the games that it tries. [The rules](#the-rules) below give each subject in full.

| Subject | Proved | Only tested |
|-|-|-|
| Throws and catches | They conserve mass, momentum and spin exactly. | A throw follows its aim. |
| Drifting | Only a throw, a catch or a bounce changes her motion. A bounce keeps spin and, apart from rounding, speed. | Things bounce off the station alone, in the right direction, and never pass through it, at up to 100 m/s. |
| Tools | Each has exactly one place, and is thrown, caught and lost only as the rules say. | |
| The airlock | It accepts her exactly when she's within its limits, and the gauges' numbers agree. | The direction of the handle is found correctly. |
| The marked limits | The code that paints them is given the airlock's own figures. | It paints them correctly, for the open mission. |
| Stars | They go by mass, and a best result is never lowered. | A guided run earns none. |
| Time | A moment is the same however it's reached. Aiming changes nothing in the game. Outside a guided run, moving Time goes where it's asked or to the run's end, and keeps the aim and every throw. A step stops at each throw. | The right tool stands in, and Previous throw and Next throw go to the right place. Moving Time is silent, and earns what drifting would. |
| Replace throw | It's allowed exactly when the rules say, and changes no other throw. A throw is skipped only for want of its tool. | None is skipped until an earlier one has been replaced. |
| Undo | It takes back the newest throw, replacement or restart. | It does so in a guided run whose Time has been moved. |
| The guide | It keeps hold after its own next throw and no other, and Time can't be moved past that. A guided run keeps no throws ahead. | It has hold at the start, and again after Undo or going back. Drifting stops at its throw, with the aim set. |
| The forecast | | It's what then happens, at any frame rate. |
| The missions | | Each can be won with every tool. |
| The page | | The buttons, keys and sliders do what they say. It shows and saves what the rules give it, fits small windows, and follows [its own rules](#the-page). |

It isn't proved that the game never panics or hangs, and the proofs about painting rest on Stet's experimental model of a page. Tests check where she, her tools, the arrow and her course are drawn, and the rest of the artwork was checked by eye. The sounds run in the tests, but nobody has listened to them.

## Known limits

- Space does nothing at a report that she drifted to, once Time has been clicked.
- A finger on Time moves it even in a vertical swipe, and one that lands on another slider to stop a coasting page may count as a tap.
- A report that comes between two presses, because time was running, can move Undo, Restart and Show me.
- A small upright phone may have to scroll the picture away to reach a slider.
- The game has been tried only in Chromium, and never on a real phone.

## The rules

### Motion

- The game moves on in ticks of 1/120 of a second, and counts in whole millionths of a meter or a degree.
- Every throw and catch leaves her and her tools with the same total mass, momentum and angular momentum, even in a tick with a bounce or several catches. Their common center stays where it was, to the millionth, and she goes on facing the same way.
- Between throws, catches and bounces, she and each tool in flight slide and turn steadily. Everything turns as if its mass lay 0.8 m from its center, which is slower than life and easier to steer.
- She bounces off the station as tools do, so hitting the hatch is no way to brake. A bounce keeps spin and, apart from rounding, speed.
- A throw or a catch can shift her a little way into the hull. If that's more than 12 cm, she's put back on its surface with a bump, even if she's leaving.

### Tools

- Each tool is in the bag, in flight or lost. Only those in the bag count toward her mass and her equipment, even as she gets home.
- Until the game ends, she can throw any tool that's in the bag, and no other. None falls out.
- She catches every tool that comes toward her within a meter, and no other. In each tick she tries for them in the bag's order, each from where the last catch left her.
- A tool is lost for good once it's more than 0.8 m beyond the picture.

### Getting home

- She's home when a tick ends with her center within 1.25 m of the handle, and both her speed and her facing within the marked limits. Otherwise the game goes on until she's more than 0.8 m beyond the picture, or out of air.
- Facing is measured against the line from her center to the handle. Her spin has no limit, since grabbing the handle in mid-cartwheel is part of the fun.
- A gauge's rounded number is within its limit exactly when she is.
- Getting home earns a star, half of the equipment by mass earns two, and all of it three. The browser keeps the best result for each mission.

### Time

- The game at any moment is what the throws so far give when they're played straight from the start.
- Aiming stops time, and changes nothing in the game.
- Moving Time stops time, and silently puts the game at that moment, played yet or not. Her trail starts afresh, as it does when Undo takes back a throw.
- Time can't pass the run's end. Reaching the end shows the report and earns what drifting there would, and going back puts the report away. That report leaves the focus on Time, but Space still does what its button does.
- Comma, period, and Time's − and + buttons and arrow keys step to the next whole tenth of a second or throw's moment, whichever comes first. Dragging goes to whole tenths.
- Time that's stopped between two tenths reads to the nearest hundredth, as in "4.05 s", and so does the mark of a throw that's made there. Two neighboring ticks can read alike. Running time and the run's end are rounded down to a tenth.
- Moving Time keeps the aim. Where the chosen tool isn't in the bag, the next one stands in until it's back. Choosing a tool or throwing the stand-in ends that.
- If time is stopped with an empty bag, the forecast and the status line show what letting it run would do, with any throws ahead. Drift or Space starts it.

### Throws ahead

- Outside a guided run, drifting and moving in time never add, drop or alter a throw, or change what Undo would bring back.
- Going back keeps the later throws ahead, and at a throw's own moment it's still ahead. They're made again as time passes them, and while there are any, Drift reads "Replay".
- Throw and Space record the tool and aim that are set, and drop all the throws ahead. So the forecast leaves those out, even where Replace throw would keep them.
- Previous throw and Next throw go to a throw's moment, with its tool and aim set. If several throws share a moment, Time stops before them all, while these buttons and Undo go to one at a time, with the ones before it made.

### Replace throw

- Replace throw, or C, makes the throw that's aimed in place of the one that's due, and time runs on. If several share the moment, it replaces the next to be made. Nothing before it changes, and the later throws stay ahead, each with its own moment, tool and aim. The run earns stars as any other does.
- It's enabled exactly when time is stopped at the very moment of a throw that's ahead, and she has a tool to throw.
- A later throw whose tool is then not in the bag at its moment is skipped, which changes nothing in the game. No other tool stands in, and it isn't made late. Once time has passed it, its mark is red and hollow, and in a replay the status line says that it was skipped.
- A skipped throw can still be gone to and replaced, and it's made again if another replacement brings its tool back in time.
- If the run now ends before a later throw, or at its very moment, that throw stays ahead. Next throw goes no farther than the run's end, and is disabled there.
- The report counts only the throws that she made.

### Undo and restarts

- Undo takes back the newest throw or replacement, wherever Time stands. It brings back the game from just before, with that tool and aim still set, and the throws that were dropped or replaced are ahead again.
- Restarting a run that has a throw, made or ahead, sets it aside, whether by Restart, Show me, the mission's own button or the report's. Nothing asks "Are you sure?", but the status line says that Undo brings the run back.
- That run is kept through aiming, drifting, moving Time and restarting a run with no throws. The next throw, setting another run aside, opening another mission or a reload forgets it.
- It comes back just as it was, with its report if it had ended. But if she has a tool to aim, time is stopped, and another tool is chosen if the chosen one isn't in the bag.

### The guide

- Show me starts a guided run, which earns no stars. It stays one until it's restarted or another run is brought back.
- While the guide has hold, time stops at its next throw and can't be moved past that. There it sets its own tool and aim, even in place of a throw that Undo or Previous throw went back to. After its last throw, the notice says to let her drift.
- The guide lets go at a throw that isn't its next one, or once time runs past the moment for it. The notice then says so, and that Show me starts it again. If Undo or Time goes back to where the guide had hold, it has hold again.
- A guided run keeps no throws ahead, so none can be replaced. Going back drops the throws from that moment on, and Undo doesn't bring them back.

### The page

- **In a short window,** at least 560 pixels wide and at most 600 high, the controls go beside the picture, with Time and Replace throw at their top. The picture, the status line, Throw and Drift stay in sight while the rest scrolls by.
- **In a narrow window,** which is any other that's at most 760 wide, Time is under the gauges, and Throw and Drift wait at the bottom of the window.
- **Scrolling changes neither the game nor the aim.** A finger on the picture aims and one on Time moves it, so the page scrolls from anywhere else. A finger on Direction, Strength or Off center sets it only once it has moved along the track, or has lifted without scrolling.
- **The page scrolls by itself** to bring the whole picture into sight as Time is slid. Whatever a report's button starts opens at the top of the page, as a mission first does.
- **Undo, Restart and Show me stay put** at the foot of the controls, so a second press on one spot is the same button, and never throws or drifts. If a press makes what's above them shorter, a gap is left until another mission is opened or the window changes size. If it makes that longer and there's no room, the page scrolls by as much.
- **Each of the forecast's labels** goes beside what it names, inside the picture, and clear of her, the tool in her hand, the arrow and the other labels. Where there's no such place, it may lie on the arrow, and if even that leaves no room, it goes farther off. Their type is at least 12 pixels high in any picture that's 280 or more wide.
- **With a dark or a light contrast theme,** the lettering, stars, marks and bars all show, and the picture keeps its own colors. An earned star is solid and any other is hollow. The open mission, the chosen tool and the bar of a gauge that's usually green have the theme's highlight. A throw's mark is solid once it's made, striped while it's ahead, and hollow if it was skipped.
- **The picture comes back** if the browser wipes it.

## The code

    stet prove             # proves the claims
    stet test --scripts    # runs the tests, and needs Chromium
    stet release           # writes the site to site/dist

| In site/src | What's there |
|-|-|
| rules/ | All of the game's rules, with no vars or views. laws.stet says what a throw or a tick may do, and proofs/ has the lemmas. |
| rules/game.stet, timeline.stet, session.stet | Each builds on the last: the game at one moment, a run's throws, and a run as it's played. The session's parts in session/ are aiming, throwing, time and Undo. |
| rules/guide.stet, traces.stet | The guide's hold on a run, and the trail, flashes and news that a run leaves. |
| rules/missions.stet, progress.stet | The missions and the saved results. Those go by a mission's name, so renaming one forgets its stars. |
| play.stet, app.stet | The page's state with all that the player can do to it, and the page's outline. |
| views/ | The markup. keys.stet says what each key means, scrolling.stet does all the scrolling, and track.stet is what the sliders share. |
| drawing/, words.stet, sound.stet | The canvases, the sentences and the tones. |

A view's styles are beside it, but the layout and every rule for a small window are in site/style.css.

Tests are beside what they test. The page's tests share helpers.tests, and the session's random tests share rules/moves.tests. Their slow models, like the claims' spec functions, are kept apart from the code that they check, however alike they look. The scripts in test/ drive the built site in Chromium, for what a page test can't hear, see or do to a canvas, or hasn't time for.

The page uses Stet's look, icons, dialog, tooltips and shortcuts. It leaves out toasts, since news comes every second or two and would cover the controls, so it has one status line. It leaves out extra/gestures, since the picture is never panned or zoomed, and widgets/range_slider, since Time has one thumb.
