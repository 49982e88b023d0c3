#!/usr/bin/env node
// A page test can't force colors, or see any outside a canvas, so this reads pictures of the built
// site with a dark and a light contrast theme.
import { check_in_page } from "./support/page.mjs"

const in_theme = theme => [1280, 800, {
  media: { "forced-colors": "active", "prefers-color-scheme": theme, "prefers-reduced-motion": "reduce" },
}]

await check_in_page(async ({ open_mission, slide, throw_at, photograph }) => {
  const faults = []
  const expect = (is_so, fault) => { if (!is_so) faults.push(fault) }
  const all = selector => [...document.querySelectorAll(selector)]
  const box_of = element => element.getBoundingClientRect()
  const contrast = levels => (Math.max(...levels) + 0.05) / (Math.min(...levels) + 0.05)

  // A star looks earned if its middle stands out from its corner.
  const solid_stars = (picture, selector) => all(`${selector} .stars svg`).map(box_of).filter(box => {
    const at = (x, y) => picture({ x: box.x + x * box.width, y: box.y + y * box.height, width: 1, height: 1 })
    return contrast([...at(0.5, 0.5), ...at(0.05, 0.05)]) >= 3
  }).length

  // It shows if hiding it makes a plain difference to a tenth of its box.
  async function shows(element) {
    const before = (await photograph())(box_of(element))
    element.style.visibility = "hidden"
    const after = (await photograph())(box_of(element))
    element.style.visibility = ""
    return before.filter((level, at) => contrast([level, after[at]]) >= 3).length >= before.length / 10
  }

  await open_mission(1)
  let picture = await photograph()
  for (const label of all("nav [aria-pressed=true] b, #hammer > :is(b, span)")) {
    expect(contrast(picture(box_of(label))) >= 4.5, `"${label.textContent}" can't be read`)
  }

  expect(solid_stars(picture, "nav") === 0, "missions that weren't played have solid stars")

  await throw_at(0, "hammer", 169, 30)
  await throw_at(0, "wrench", 195, 56)
  await slide("Time", 60)
  expect(all("#time")[0].textContent === "8.4 s" && all(".gauge b")[2].textContent === "2 kg", "she isn't home")
  picture = await photograph()
  for (const place of [".report", "nav", "nav [aria-pressed=true]"]) {
    expect(solid_stars(picture, place) === 1, `${place} doesn't show one star`)
  }

  for (const part of all(".mark:last-child, .level")) expect(await shows(part), `.${part.classList[0]} doesn't show`)

  const theme = matchMedia("(prefers-color-scheme: dark)").matches ? "dark" : "light"
  if (faults.length > 0) return `With a ${theme} theme: ${faults.join("; ")}.`
}, [in_theme("dark"), in_theme("light")])
