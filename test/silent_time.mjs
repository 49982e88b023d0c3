#!/usr/bin/env node
// A page test can't hear, so this counts the tones that the built site starts.
import { check_in_page } from "./support/page.mjs"

await check_in_page(async ({ frames, open_mission }) => {
  let tones = 0
  OscillatorNode.prototype.start = () => { tones++ }
  OscillatorNode.prototype.stop = () => {}

  const press = async label => {
    Array.from(document.querySelectorAll("button")).find(it => it.innerText === label).click()
    await frames(2)
  }

  const move_time = async seconds => {
    const slider = document.querySelector(".timeline input")
    slider.value = seconds
    slider.dispatchEvent(new Event("input", { bubbles: true }))
    await frames(2)
  }

  await open_mission(1)
  await press("Throw the hammer")
  if (tones === 0) return "A throw made no sound."

  // These pass the throw, its bounce, its catch and her coming home.
  await move_time(5)
  tones = 0
  for (const seconds of [0, 3, 60]) await move_time(seconds)
  if (!document.querySelector(".report")) return "Time didn't reach the run's end."
  await press("Previous throw")
  if (tones > 0) return `Moving Time played ${tones} tones.`

  await press("Replay")
  await frames(10)
  if (tones === 0) return "A throw that was replayed made no sound."
})
