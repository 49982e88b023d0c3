# Throw Something, Drift Home

An astronaut has come loose with nothing but a bag of tools. Throw them, and the recoil carries her back to the airlock. Bounce them off the station, and she can catch them for a second push. It's a puzzle game in eight missions, drawn on a 2D canvas and written in Stet. Stet's pages are experimental, and this one has been tried only in Chromium.

    stet run --watch    # serves the page, and prints its address
    stet test           # needs Node 22.15 or later, and Chromium
    stet prove
    stet release        # writes the site to site/dist

## Playing

Choose a tool, drag on the picture to aim, and press **Throw** or Space. The **Off center** slider sets her turning. Time stands still while you aim, and a forecast shows the next 20 seconds. Reach the green ring within the speed limit, with the handle in her lamp's beam, before her air runs out.

Getting home earns a star, half of the equipment by mass earns two, and all of it three. The browser keeps your best for each mission. **Undo** takes back a throw, and **Show me** guides you through a run, which earns no stars. The **?** button lists the keys. Since Space throws, use Enter to press a button from the keyboard.

## The rules, and what's proved

The proofs are about site/src/rules, and cover calls that return. Freedom from panics isn't proved.

**Every throw and catch conserves momentum and spin.** It's proved that the astronaut and the tool together have exactly the same mass, momentum and angular momentum afterward. These are whole numbers, so nothing is lost to rounding. The size and direction of the recoil, when a catch happens, and how momentum becomes movement are only tested.

**Each tool is in the bag, in flight or lost.** It's proved that each tool she set out with always has exactly one of those places, and that her mass counts just those in the bag. Until the game ends, a tool can be thrown if and only if it's in the bag. As time passes, none falls out of the bag and none that's lost comes back. When a tool counts as lost is only tested, and so is Undo, which goes back to an earlier game.

**The airlock accepts her only within its limits.** It's proved that she's home only if she's in reach with both her speed and her facing within the limits, and that she's let in at any tick that ends that way. The rounded numbers for the gauges are proved to be within a limit exactly when she is. Her distance from the handle and its direction from her are worked out in floats, and are only tested.

It's also proved that time doesn't pass while you aim, and that recording a result never lowers a best one.

These are only tested: bounces, that the forecast is what then happens, that the frame rate doesn't change a throw's result, that every mission can be won with every tool, the stars, saving, the controls, the gauges, and where the astronaut, the tools, the arrow and her course are drawn. The rest of the artwork, including the sign with the limits, was checked by eye. The sounds run in the tests, but nobody has listened to them.

## Where the brief was silent

- She bounces off the station as tools do, and loses no speed or spin. Otherwise hitting the hatch would be a way to brake.
- She catches any tool that comes toward her within a meter.
- Whatever goes 0.8 m beyond the picture's edge is lost. A tool that's still in flight when she gets home doesn't count.
- Facing is measured against the line from her center to the handle.
- Everything turns as if its mass lay 0.8 m from its center, which is slower than life and easier to steer.

## The code

In site/src, rules/ has the physics, the game and the missions, with no vars or views. drawing/ paints the canvases, play.stet holds the state, and views/ has the markup and most of the page's tests. Results are saved by a mission's name, so renaming one forgets its stars.

The page uses Stet's look, icons, dialog, tooltips and shortcuts. It leaves out toasts, since news comes every second or two and would cover the controls, so it has one status line. It leaves out extra/gestures, since the picture is never panned or zoomed.
