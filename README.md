# Throw Something, Drift Home

An astronaut has come loose with nothing but a bag of tools. Throw them, and the recoil carries her back to the airlock. Bounce them off the station, and she can catch them for a second push. It's a puzzle game in eight missions, drawn on a 2D canvas and written in Stet. Stet's pages are experimental, and this one has been tried only in Chromium.

    stet run --watch    # serves the page, and prints its address
    stet test           # needs Node 22.15 or later, and Chromium
    stet prove
    stet release        # writes the site to site/dist

## Playing

Choose a tool, drag on the picture to aim, and press **Throw** or Space. The **Off center** slider sets her turning. Time stands still while you aim, and a forecast shows the next 20 seconds. Reach the green ring within the speed limit, with the handle in her lamp's beam, before her air runs out.

Getting home earns a star, half of the equipment by mass earns two, and all of it three. The browser keeps your best for each mission. **Undo** takes back a throw, and **Show me** guides you through a run, which earns no stars. The **?** button lists the keys. Since Space throws, use Enter to press a button from the keyboard.

## The rules, and what's proved

The proofs cover calls that return, and freedom from panics isn't proved. The rules count in whole millionths, and the claims about them reach up to `Game.throw` and `Game.step`, which are the page's only ways to move a game on. rules/laws.stet says what a throw or a tick may do.

**Every throw and catch conserves momentum and spin.** It's proved that she and her tools have exactly the same mass, momentum and angular momentum after a throw or a catch as before it, even in a tick with a bounce or several catches. The size and direction of the recoil are only tested.

**Nothing but a throw, a catch or a bounce changes her motion.** It's proved that she and each tool in flight slide and turn as their momentum and spin say, to the millionth in each tick. A bounce keeps all of the spin, and all of the momentum's size but a few millionths of a kg m/s for each part of the station. When a bounce happens, where it leaves things and which way it sends them are worked out in floats, and are only tested, up to 40 m/s. Above about 55 m/s, a tool could cross a truss within one tick.

**She catches a tool that comes toward her within a meter.** It's proved that in each tick she catches one if and only if there's such a tool, starting with the first in the bag's order. Any other is judged from where that catch leaves her, and that she goes on to try for it in the same tick is only tested.

**Each tool is in the bag, in flight or lost.** It's proved that each tool she set out with always has exactly one of those places, and that her mass counts just those in the bag. Until the game ends, a tool can be thrown if and only if it's in the bag. As time passes, none falls out of the bag and none that's lost comes back. One in flight is lost exactly when it drifts more than 0.8 m beyond the picture.

**The airlock accepts her only within its limits.** It's proved that she's home only if her center is within 1.25 m of the handle, with both her speed and her facing within the limits, and that she's let in at any tick that ends that way. Otherwise the game goes on until she's 0.8 m beyond the picture or her air runs out. The rounded numbers for the gauges are proved to be within a limit exactly when she is. The handle's direction from her is worked out in floats, and is only tested.

**The marked limits are the airlock's.** It's proved that the sign is given the airlock's two limits to write, the green ring the handle's position and reach, and her beam the limit on her facing. These proofs rest on Stet's experimental model of a page, and stop at the helpers that paint. Tests measure the ring, the beam, the handle and the hull in pixels, and check that a speed is put into words exactly, and that the picture and the game have the same mission. They see that the sign's two lines show, but can't read them, so the lettering was checked by eye.

It's also proved that aiming stops time and changes nothing in the game, that Undo brings back the game from just before the last throw, that a guided run stays one until it's restarted, how many stars a mass of tools earns, and that recording a result never lowers a best one.

These are only tested: that the forecast is what then happens, that the frame rate doesn't change a throw's result, that every mission can be won with every tool, that a guided run earns no stars, saving, the controls, the gauges, and where the astronaut, the tools, the arrow and her course are drawn. The rest of the artwork was checked by eye. The sounds run in the tests, but nobody has listened to them.

## Where the brief was silent

- She bounces off the station as tools do, and loses no speed or spin. Otherwise hitting the hatch would be a way to brake.
- She catches any tool that comes toward her within a meter.
- Whatever goes 0.8 m beyond the picture's edge is lost. A tool that's still in flight when she gets home doesn't count.
- Facing is measured against the line from her center to the handle.
- Everything turns as if its mass lay 0.8 m from its center, which is slower than life and easier to steer.

## The code

In site/src, rules/ has the physics, the game and the missions, with no vars or views, and its proofs/ has the lemmas. drawing/ paints the canvases, play.stet holds the state, and views/ has the markup and most of the page's tests. Results are saved by a mission's name, so renaming one forgets its stars.

The page uses Stet's look, icons, dialog, tooltips and shortcuts. It leaves out toasts, since news comes every second or two and would cover the controls, so it has one status line. It leaves out extra/gestures, since the picture is never panned or zoomed.
