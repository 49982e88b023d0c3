#!/usr/bin/env node
// A page test can't hear, so this counts the tones that the built site starts.
import { check_in_page } from "./support/page.mjs"

await check_in_page(async ({ frames, open_mission, click, slide }) => {
  let tones = 0
  OscillatorNode.prototype.start = () => { tones++ }
  OscillatorNode.prototype.stop = () => {}

  await open_mission(1)
  await click("Throw the hammer")
  if (tones === 0) return "A throw made no sound."

  // These pass the throw, its bounce, its catch and her coming home.
  await slide("Time", 5)
  tones = 0
  for (const seconds of [0, 3, 60]) {
    await slide("Time", seconds)
    await frames(2)
  }

  if (!document.querySelector(".report")) return "Time didn't reach the run's end."
  await click("Previous throw")
  await frames(2)
  if (tones > 0) return `Moving Time played ${tones} tones.`

  await click("Replay")
  await frames(10)
  if (tones === 0) return "A throw that was replayed made no sound."
})
