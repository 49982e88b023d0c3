#!/usr/bin/env node
// When its graphics process restarts, a browser wipes every canvas and sends it `contextrestored`.
// A page test can't do that, so this does it to the built site, and expects the same picture back.
import { check_in_page } from "./support/page.mjs"

await check_in_page(async ({ frames, open_mission }) => {
  for (const mission of [1, 2]) {
    await open_mission(mission)
    for (const canvas of document.querySelectorAll("canvas")) {
      const before = canvas.toDataURL()
      canvas.getContext("2d").reset()
      if (canvas.toDataURL() === before) return `#${canvas.id} was never painted.`

      canvas.dispatchEvent(new Event("contextrestored"))
      await frames(3)
      if (canvas.toDataURL() !== before) return `#${canvas.id} didn't get its picture back.`
    }
  }
})
