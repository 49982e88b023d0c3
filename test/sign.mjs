#!/usr/bin/env node
// A page test can't read a canvas's lettering, so this listens to what the built site writes there.
import { check_in_page } from "./support/page.mjs"

await check_in_page(async ({ open_mission }) => {
  const limits = [
    "0.90 m/s ±35°", "0.80 m/s ±30°", "0.60 m/s ±30°", "0.85 m/s ±25°",
    "0.90 m/s ±25°", "1.00 m/s ±20°", "0.45 m/s ±20°", "0.60 m/s ±15°",
  ]

  // The first mission is already painted, so this leaves it and comes back.
  await open_mission(2)
  const written = []
  const { fillText } = CanvasRenderingContext2D.prototype
  CanvasRenderingContext2D.prototype.fillText = function (text, ...place) {
    if (this.canvas.id === "scenery") written.push(text)
    fillText.call(this, text, ...place)
  }

  for (const [index, expected] of limits.entries()) {
    await open_mission(index + 1)
    const sign = written.splice(0).join(" ")
    if (sign !== `LIMITS ${expected}`) return `Mission ${index + 1}'s sign says "${sign}".`
  }
})
