#!/usr/bin/env node
// When its graphics process restarts, a browser wipes every canvas and sends it `contextrestored`.
// A page test can't do that, so this does it to the built site, and expects the same picture back.
import { spawn } from "node:child_process"
import { mkdtempSync, readFileSync, rmSync } from "node:fs"
import { createServer } from "node:http"
import { tmpdir } from "node:os"
import { extname, join } from "node:path"
import { setTimeout as sleep } from "node:timers/promises"

// This runs in the page, and names a canvas that didn't get its picture back, if there is one.
async function wipe_canvases() {
  const frames = async count => { while (count--) await new Promise(requestAnimationFrame) }
  const is_blank = canvas => !canvas.getContext("2d").getImageData(0, 0, 1800, 1200).data.some(Boolean)
  const painted = async () => {
    const all = [...document.querySelectorAll("canvas")]
    if (all.length > 0 && !all.some(is_blank)) return all
    await frames(1)
    return painted()
  }

  for (const mission of [1, 2]) {
    await painted()
    document.querySelector(`nav button:nth-child(${mission})`).click()
    await frames(3)
    for (const canvas of await painted()) {
      const before = canvas.toDataURL()
      canvas.getContext("2d").reset()
      canvas.dispatchEvent(new Event("contextrestored"))
      await frames(3)
      if (canvas.toDataURL() !== before) return `#${canvas.id} in mission ${mission}`
    }
  }
}

const types = { ".html": "text/html", ".css": "text/css", ".js": "text/javascript", ".mjs": "text/javascript" }
createServer(({ url }, response) => {
  const file = join(process.env.SITE, url === "/" ? "index.html" : url)
  try {
    const body = readFileSync(file)
    response.writeHead(200, { "content-type": types[extname(file)] ?? "text/plain" }).end(body)
  } catch {
    response.writeHead(404).end()
  }
}).listen(process.env.PORT, "127.0.0.1")

// Chromium takes commands on its fourth pipe and answers on its fifth.
const profile = mkdtempSync(join(tmpdir(), "wiped-canvas-"))
const flags = [
  "--headless", "--no-sandbox", "--disable-gpu", "--disable-dev-shm-usage",
  "--remote-debugging-pipe", `--user-data-dir=${profile}`,
]

const chromium = spawn(process.env.CHROME_PATH ?? "chromium", flags, {
  stdio: ["ignore", "ignore", "ignore", "pipe", "pipe"],
})

const waiting = []
let unread = ""
chromium.stdio[4].setEncoding("utf8").on("data", text => {
  const messages = (unread + text).split("\0")
  unread = messages.pop()
  for (const { id, result } of messages.map(message => JSON.parse(message))) waiting[id]?.(result)
})

const send = (method, params, sessionId) => new Promise(resolve => {
  const id = waiting.push(resolve) - 1
  chromium.stdio[3].write(JSON.stringify({ id, method, params, sessionId }) + "\0")
})

async function check() {
  const { targetId } = await send("Target.createTarget", { url: "about:blank" })
  const { sessionId } = await send("Target.attachToTarget", { targetId, flatten: true })
  await send("Page.navigate", { url: `http://127.0.0.1:${process.env.PORT}/` }, sessionId)
  const call = { expression: `(${wipe_canvases})()`, awaitPromise: true, returnByValue: true }
  const { result, exceptionDetails } = await send("Runtime.evaluate", call, sessionId)
  if (exceptionDetails) return result.description
  if (result.value) return `${result.value} didn't get its picture back.`
}

const problem = await Promise.race([check(), sleep(120_000, "The page didn't answer.")])

// If it were killed, its helpers would go on writing to the profile as that's removed.
send("Browser.close")
await new Promise(resolve => chromium.on("close", resolve))
rmSync(profile, { recursive: true, force: true, maxRetries: 5 })
if (problem) console.error(problem)
process.exit(problem ? 1 : 0)
