// Opens the built site in Chromium, for the checks that a page test can't make.
import { spawn } from "node:child_process"
import { EventEmitter } from "node:events"
import { mkdtempSync, readFileSync, rmSync } from "node:fs"
import { createServer } from "node:http"
import { tmpdir } from "node:os"
import { extname, join } from "node:path"
import { setTimeout as sleep } from "node:timers/promises"

// This runs in the page, and makes the steps that a check is given.
function steps() {
  const frames = async count => { while (count--) await new Promise(requestAnimationFrame) }
  const open_mission = async number => {
    while (!document.querySelector("nav")) await frames(1)
    document.querySelector(`nav button:nth-child(${number})`).click()
    await frames(5)
  }

  const control = name => [...document.querySelectorAll("button, input")]
    .find(it => it.textContent === name || it.ariaLabel === name || it.id === name)

  // These wait for the page's elements to be up to date, which is far sooner than its next frame.
  const drawn = () => scheduler.postTask(() => {}, { priority: "user-blocking" })
  const click = name => { control(name).click(); return drawn() }
  const slide = (name, value) => {
    control(name).value = value
    control(name).dispatchEvent(new Event("input", { bubbles: true }))
    return drawn()
  }

  const throw_at = async (seconds, tool, direction, strength, offset = 0) => {
    if (seconds > 0) await slide("Time", seconds)
    await click(tool)
    await slide("Direction", direction)
    await slide("Strength", strength)
    await slide("Off center", offset)
    await click("throw")
  }

  // Takes a picture of the window, and returns a way to read a box of it, as each pixel's luminance.
  const photograph = async () => {
    await frames(2)
    const png = await new Promise(resolve => { window.on_picture = resolve; ask_for_picture("") })
    const bitmap = await createImageBitmap(new Blob([Uint8Array.from(atob(png), it => it.charCodeAt(0))]))
    const pen = new OffscreenCanvas(bitmap.width, bitmap.height).getContext("2d")
    pen.drawImage(bitmap, 0, 0)
    const linear = level => level <= 10 ? level / 255 / 12.92 : ((level / 255 + 0.055) / 1.055) ** 2.4
    return ({ x, y, width, height }) => {
      const { data } = pen.getImageData(x, y, Math.max(width, 1), Math.max(height, 1))
      return Array.from({ length: data.length / 4 }, (_, pixel) =>
        [0.2126, 0.7152, 0.0722].reduce((sum, share, at) => sum + share * linear(data[4 * pixel + at]), 0))
    }
  }

  return { frames, open_mission, control, click, slide, throw_at, photograph }
}

// Returns the site's address.
async function serve_site() {
  const types = { ".html": "text/html", ".css": "text/css", ".js": "text/javascript" }
  const server = createServer(({ url }, response) => {
    const file = join(process.env.SITE, url === "/" ? "index.html" : url)
    try {
      const body = readFileSync(file)
      response.writeHead(200, { "content-type": types[extname(file)] ?? "text/plain" }).end(body)
    } catch {
      response.writeHead(404).end()
    }
  })

  await new Promise(resolve => server.listen(0, "127.0.0.1", resolve))
  return `http://127.0.0.1:${server.address().port}/`
}

// Chromium takes commands on its fourth pipe, and answers on its fifth.
function start_chromium() {
  const profile = mkdtempSync(join(tmpdir(), "drift-home-"))
  const flags = [
    "--headless", "--no-sandbox", "--disable-gpu", "--disable-dev-shm-usage",
    "--remote-debugging-pipe", `--user-data-dir=${profile}`,
  ]

  const chromium = spawn(process.env.CHROME_PATH ?? "chromium", flags, {
    stdio: ["ignore", "ignore", "ignore", "pipe", "pipe"],
  })

  const waiting = []
  const events = new EventEmitter()
  let unread = ""
  chromium.stdio[4].setEncoding("utf8").on("data", text => {
    const messages = (unread + text).split("\0")
    unread = messages.pop()
    for (const { id, result, method, sessionId } of messages.map(message => JSON.parse(message))) {
      if (method) events.emit(`${method} ${sessionId}`)
      else waiting[id](result)
    }
  })

  const send = (method, params, sessionId) => new Promise(resolve => {
    const id = waiting.push(resolve) - 1
    chromium.stdio[3].write(JSON.stringify({ id, method, params, sessionId }) + "\0")
  })

  // If it were killed, its helpers would go on writing to the profile as that's removed.
  const close = async () => {
    send("Browser.close")
    await new Promise(resolve => chromium.on("close", resolve))
    rmSync(profile, { recursive: true, force: true, maxRetries: 5 })
  }

  return { send, events, close }
}

async function run({ send, events }, url, check, [width, height, { touch = false, media = {} } = {}]) {
  const { browserContextId } = await send("Target.createBrowserContext")
  const { targetId } = await send("Target.createTarget", { url: "about:blank", browserContextId })
  const { sessionId } = await send("Target.attachToTarget", { targetId, flatten: true })
  const metrics = { width, height, deviceScaleFactor: 1, mobile: touch }
  await send("Emulation.setDeviceMetricsOverride", metrics, sessionId)
  await send("Emulation.setTouchEmulationEnabled", { enabled: touch }, sessionId)
  const features = Object.entries(media).map(([name, value]) => ({ name, value }))
  await send("Emulation.setEmulatedMedia", { features }, sessionId)
  await send("Page.navigate", { url }, sessionId)
  await send("Runtime.addBinding", { name: "ask_for_picture" }, sessionId)
  events.on(`Runtime.bindingCalled ${sessionId}`, async () => {
    const { data } = await send("Page.captureScreenshot", {}, sessionId)
    send("Runtime.evaluate", { expression: `on_picture("${data}")` }, sessionId)
  })

  const call = { expression: `(${check})((${steps})())`, awaitPromise: true, returnByValue: true }
  const { result, exceptionDetails } = await send("Runtime.evaluate", call, sessionId)
  await send("Target.closeTarget", { targetId })
  return exceptionDetails ? exceptionDetails.exception?.description ?? exceptionDetails.text : result.value
}

// Runs `check` in the page, in a window of each size, and ends the script. It fails if `check`
// returns a problem, in words. A window is [width, height], and then perhaps { touch, media },
// where `media` has values for CSS media features. Each window starts with nothing saved.
export async function check_in_page(check, windows = [[1280, 800]]) {
  const url = await serve_site()
  const chromium = start_chromium()
  let problem
  for (const window of windows) {
    const too_late = sleep(120_000, "The page didn't answer.")
    problem ??= await Promise.race([run(chromium, url, check, window), too_late])
  }

  await chromium.close()
  if (problem) console.error(problem)
  process.exit(problem ? 1 : 0)
}
