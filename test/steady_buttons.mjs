#!/usr/bin/env node
// Pressing Undo, Restart or Show me leaves that button where it was in the window, whatever else
// the press changes. This takes more windows and runs than a page test has time for.
import { check_in_page } from "./support/page.mjs"

const touch = { touch: true }

await check_in_page(async ({ frames, open_mission, control, click, slide, throw_at }) => {
  await open_mission(1)

  // Painting takes most of the time, and plays no part here.
  for (const method of ["reset", "fill", "stroke", "fillRect", "fillText", "strokeText", "clip"]) {
    CanvasRenderingContext2D.prototype[method] = () => {}
  }

  const to_end = () => slide("Time", 100)

  // Between them, these have the longest and shortest reports, notices and status lines.
  const runs = [
    ["lost", 3, async () => { await throw_at(0, "drill", 180, 10); await to_end() }],
    ["refused", 3, () => throw_at(0, "drill", 180, 10).then(() => slide("Time", 1))],
    ["guided", 1, async () => { await click("Show me"); await click("throw"); await to_end() }],
    ["strayed", 2, async () => { await click("Show me"); await throw_at(0, "wrench", 90, 10) }],
    ["won", 8, async () => {
      await throw_at(0, "drill", 90, 50)
      await throw_at(2, "wrench", 180, 40)
      await throw_at(15, "battery", 90, 30)
      await throw_at(27, "wrench", 90, 35, -29)
      await to_end()
    }],
  ]

  // The page is scrolled to its end, or just far enough to show the top of the buttons.
  const scrolls = [
    () => scrollTo(0, 10_000),
    () => scrollBy(0, control("Undo").getBoundingClientRect().top + 8 - innerHeight),
  ]

  async function fault_of(name) {
    const before = control(name).getBoundingClientRect()
    await click(name)
    await frames(2)
    const after = control(name).getBoundingClientRect()
    const moved = Math.max(...["left", "right", "top"].map(side => Math.abs(after[side] - before[side])))
    if (moved >= 1) return `${name} moved ${moved} pixels`
    const pressed = document.elementFromPoint(before.left + before.width / 2, before.top + 4)
    if (!control(name).contains(pressed)) return `${name} is covered`
  }

  // A run is also brought back after the key R, which is free to move the buttons.
  const plans = [["Undo", "Undo"], ["Restart", "Undo", "Show me", "Show me", "Undo"], ["R", "Undo"]]
  for (const [index, [run, mission, play]] of runs.entries()) {
    for (const [turn, plan] of plans.entries()) {
      for (const number of [4, mission]) await click(document.querySelector(`nav button:nth-child(${number})`).ariaLabel)
      await play()
      for (const name of plan) {
        if (name === "R") {
          document.querySelector("main").dispatchEvent(new KeyboardEvent("keydown", { key: "r" }))
          await frames(1)
          continue
        }

        scrolls[(index + turn) % 2]()
        const fault = await fault_of(name)
        if (fault) return `At ${innerWidth} by ${innerHeight}, in a ${run} run, pressing ${plan}: ${fault}.`
      }
    }
  }
}, [
  [1280, 800], [1366, 657], [800, 620], [1024, 1366, touch], [1200, 1600, touch],
  [844, 390, touch], [568, 600], [390, 800, touch], [320, 640, touch], [430, 1040], [744, 1400, touch],
])
