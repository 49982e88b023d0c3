#!/usr/bin/env node
// A page test can't force colors, or see any outside a canvas, so this reads pictures of the built
// site with a dark and a light contrast theme.
import { check_in_page } from "./support/page.mjs"

const in_theme = theme => [1280, 800, {
  media: { "forced-colors": "active", "prefers-color-scheme": theme, "prefers-reduced-motion": "reduce" },
}]

await check_in_page(async ({ open_mission, click, slide, throw_at, photograph }) => {
  const faults = []
  const expect = (is_so, fault) => { if (!is_so) faults.push(fault) }
  const all = selector => [...document.querySelectorAll(selector)]
  const box_of = element => element.getBoundingClientRect()
  const contrast = levels => (Math.max(...levels) + 0.05) / (Math.min(...levels) + 0.05)

  // A star looks earned if its middle stands out from its corner.
  const solid_stars = (picture, selector) => all(`${selector} .stars svg`).map(box_of).filter(box => {
    const at = (x, y) => picture({ x: box.x + x * box.width, y: box.y + y * box.height, width: 1, height: 1 })
    return contrast([...at(0.5, 0.5), ...at(0.05, 0.05)]) >= 3
  }).length

  // Whether a change to an element makes a plain difference to a tenth of its box.
  async function is_seen(element, change) {
    const box = box_of(element)
    const before = (await photograph())(box)
    const attributes = [...element.attributes].map(({ name, value }) => [name, value])
    change(element)
    const after = (await photograph())(box)
    element.style.visibility = ""
    for (const [name, value] of attributes) if (name !== "style") element.setAttribute(name, value)
    return before.filter((level, at) => contrast([level, after[at]]) >= 3).length >= before.length / 10
  }

  const shows = element => is_seen(element, it => { it.style.visibility = "hidden" })

  // All lettering and icons can be read, and whatever has neither, such as a mark or a bar, shows.
  async function check_everything() {
    const picture = await photograph()
    for (const element of all("main *:not(:disabled *, svg *)").filter(it => it.checkVisibility())) {
      const has_text = [...element.childNodes].some(node => node.nodeType === Node.TEXT_NODE && node.data.trim())
      if (element.matches(":disabled, .sr-only, input, canvas") || box_of(element).height === 0) continue
      if (has_text || element.matches("svg")) {
        // This leaves out any border, which would stand out whether or not the lettering did.
        const inside = document.createRange()
        inside.selectNodeContents(element)
        const name = element.textContent || `an icon in ${element.parentNode.ariaLabel ?? element.parentNode.textContent}`
        expect(contrast(picture(box_of(has_text ? inside : element))) >= (has_text ? 4.5 : 3), `"${name}" can't be read`)
      } else if (element.childElementCount === 0 && box_of(element).width >= 1) {
        expect(await shows(element), `.${element.classList[0]} doesn't show`)
      }
    }
  }

  // Whatever has one of these looks different without it.
  async function check_states(states) {
    for (const state of states) {
      const found = all(state === "pressed" ? "[aria-pressed=true]" : `.${state}`)
      expect(found.length > 0, `nothing is ${state}`)
      for (const element of found) {
        const take_away = it => state === "pressed" ? it.ariaPressed = "false" : it.classList.remove(state)
        expect(await is_seen(element, take_away), `${element.ariaLabel ?? element.className} doesn't look ${state}`)
      }
    }
  }

  await open_mission(1)
  let picture = await photograph()
  for (const label of all("nav [aria-pressed=true] b, #hammer > :is(b, span)")) {
    expect(contrast(picture(box_of(label))) >= 4.5, `"${label.textContent}" can't be read`)
  }

  expect(solid_stars(picture, "nav") === 0, "missions that weren't played have solid stars")

  await throw_at(0, "hammer", 169, 30)
  await throw_at(0, "wrench", 195, 56)
  await slide("Time", 60)
  expect(all("#time")[0].textContent === "8.4 s" && all(".gauge b")[2].textContent === "2 kg", "she isn't home")
  picture = await photograph()
  for (const place of [".report", "nav", "nav [aria-pressed=true]"]) {
    expect(solid_stars(picture, place) === 1, `${place} doesn't show one star`)
  }

  // The two marks lie on each other, so this looks across their top, where nothing else is.
  const mark = box_of(all(".mark")[0])
  expect(contrast(picture({ x: mark.x - 3, y: mark.y + 2, width: 8, height: 2 })) >= 3, ".mark doesn't show")
  for (const level of all(".level")) expect(await shows(level), ".level doesn't show")
  await check_states(["earned"])

  // Replacing the first of three throws loses the wrench, so the second is skipped.
  await open_mission(5)
  await throw_at(0, "wrench", 180, 65)
  await throw_at(4, "wrench", 270, 45, 25)
  await throw_at(9, "drill", 0, 10)
  await slide("Time", 0)
  await click("wrench")
  await slide("Direction", 0)
  await slide("Strength", 20)
  await click("Replace throw")
  await slide("Time", 6)
  await click("Fast forward")
  await check_everything()
  await check_states(["pressed", "earned", "ahead", "skipped"])
  await slide("Time", 50)
  await check_everything()

  const theme = matchMedia("(prefers-color-scheme: dark)").matches ? "dark" : "light"
  if (faults.length > 0) return `With a ${theme} theme: ${[...new Set(faults)].join("; ")}.`
}, [in_theme("dark"), in_theme("light")])
