#!/usr/bin/env node
// A page test can't read a canvas's lettering, so this listens to what the built site draws, and
// measures the forecast's labels for many throws. Lengths are in meters.
import { check_in_page } from "./support/page.mjs"

await check_in_page(async ({ frames, open_mission, control, click, slide }) => {
  let drawn
  const listen = (method, note) => {
    const original = CanvasRenderingContext2D.prototype[method]
    CanvasRenderingContext2D.prototype[method] = function (...given) {
      if (this.canvas.id === "action") note(this, ...given)
      original.apply(this, given)
    }
  }

  const place_of = (pen, x, y) => {
    const point = pen.getTransform().transformPoint({ x, y })
    return { x: point.x / 100, y: point.y / 100 }
  }

  await open_mission(1)
  listen("reset", () => { drawn = { labels: [], catches: [] } })

  // Her helmet, the ring at the end of her course and a catch's ring each have their own radius.
  listen("arc", (pen, x, y, radius) => {
    if (radius === 0.295 && pen.globalAlpha === 1) drawn.her = place_of(pen, 0, 0)
    if (radius === 0.78) drawn.end = place_of(pen, x, y)
    if (radius === 0.2) drawn.catches.push(place_of(pen, x, y))
  })

  listen("fillText", (pen, text, x, y) => {
    const ink = pen.measureText(text)
    drawn.labels.push({
      text,
      from: place_of(pen, x - ink.actualBoundingBoxLeft, y - ink.actualBoundingBoxAscent),
      to: place_of(pen, x + ink.actualBoundingBoxRight, y + ink.actualBoundingBoxDescent),
      pixels: pen.font.match(/([\d.]+)px/)[1] * pen.getTransform().a * pen.canvas.clientWidth / 1800,
    })
  })

  const distance = ({ from, to }, { x, y }) =>
    Math.hypot(Math.max(from.x - x, 0, x - to.x), Math.max(from.y - y, 0, y - to.y))
  const overlap = (a, b) => ["x", "y"].every(axis => a.from[axis] < b.to[axis] && b.from[axis] < a.to[axis])
  const is_inside = ({ x, y }) => 0 <= x && x <= 18 && 0 <= y && y <= 12
  const sliders = ["Direction", "Strength", "Off center"]

  function arrow_points() {
    const [degrees, strength, offset] = sliders.map(name => control(name).valueAsNumber)
    const pose = new DOMMatrix().translate(drawn.her.x, drawn.her.y).rotate(degrees)
    const points = []
    for (let x = 0.75; x <= 0.8 + 0.03 * strength; x += 0.05) {
      points.push(pose.transformPoint({ x, y: offset / 100 }))
    }

    return points
  }

  // There's room beside everything after an opening throw, so no label has to lie on the arrow.
  function fault_of(label) {
    if (label.pixels < 11) return `is ${label.pixels.toFixed(1)} pixels high`
    if (!is_inside(label.from) || !is_inside(label.to)) return "is cut off"
    if (distance(label, drawn.her) < 0.78) return "lies on her"
    if (arrow_points().some(point => distance(label, point) < 0.09)) return "lies on the arrow"
    if (drawn.labels.some(other => other !== label && overlap(label, other))) return "lies on another"

    // These two name something that has left the picture, so they belong by its edge.
    if (["lost", "adrift"].includes(label.text)) {
      const to_edge = Math.min(label.from.x, label.from.y, 18 - label.to.x, 12 - label.to.y)
      return to_edge > 1.5 ? "is far from the edge" : undefined
    }

    const [named, radius] = label.text === "catch" ? [drawn.catches[0], 0.2] : [drawn.end, 0.78]
    const gap = distance(label, named) - radius
    if (gap < 0) return "hides what it names"
    if (gap > 1.5) return "is far from what it names"
  }

  async function check(throw_name) {
    await frames(2)
    if (drawn.labels.length < (drawn.catches.length + 1)) return `${throw_name}: a label is missing.`
    for (const label of drawn.labels) {
      const fault = fault_of(label)
      if (fault) return `${throw_name}, ${innerWidth} pixels wide: "${label.text}" ${fault}.`
    }
  }

  for (let mission = 1; mission <= 8; mission++) {
    await open_mission(mission)
    await click("Show me")
    let problem = await check(`Mission ${mission}, the guide's throw`)
    for (let step = 0; step < 12 && !problem; step++) {
      const aim = [(step * 30 + mission * 45) % 360, 10 + (step * 37) % 91, (step * 29) % 81 - 40]
      for (const [index, name] of sliders.entries()) await slide(name, aim[index])
      problem = await check(`Mission ${mission}, aimed ${aim}`)
    }

    if (problem) return problem
  }
}, [[1280, 800], [390, 800], [667, 375]])
