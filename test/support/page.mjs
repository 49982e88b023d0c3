// Opens the built site in Chromium, for the checks that a page test can't make.
import { spawn } from "node:child_process"
import { mkdtempSync, readFileSync, rmSync } from "node:fs"
import { createServer } from "node:http"
import { tmpdir } from "node:os"
import { extname, join } from "node:path"
import { setTimeout as sleep } from "node:timers/promises"

// This runs in the page, and makes the steps that a check is given.
function steps() {
  const frames = async count => { while (count--) await new Promise(requestAnimationFrame) }
  const open_mission = async number => {
    while (!document.querySelector("nav")) await frames(1)
    document.querySelector(`nav button:nth-child(${number})`).click()
    await frames(5)
  }

  const control = name => [...document.querySelectorAll("button, input")]
    .find(it => it.textContent === name || it.ariaLabel === name || it.id === name)

  // These wait for the page's elements to be up to date, which is far sooner than its next frame.
  const drawn = () => scheduler.postTask(() => {}, { priority: "user-blocking" })
  const click = name => { control(name).click(); return drawn() }
  const slide = (name, value) => {
    control(name).value = value
    control(name).dispatchEvent(new Event("input", { bubbles: true }))
    return drawn()
  }

  const throw_at = async (seconds, tool, direction, strength, offset = 0) => {
    await slide("Time", seconds)
    await click(tool)
    await slide("Direction", direction)
    await slide("Strength", strength)
    await slide("Off center", offset)
    await click("throw")
  }

  return { frames, open_mission, control, click, slide, throw_at }
}

// Returns the site's address.
async function serve_site() {
  const types = { ".html": "text/html", ".css": "text/css", ".js": "text/javascript" }
  const server = createServer(({ url }, response) => {
    const file = join(process.env.SITE, url === "/" ? "index.html" : url)
    try {
      const body = readFileSync(file)
      response.writeHead(200, { "content-type": types[extname(file)] ?? "text/plain" }).end(body)
    } catch {
      response.writeHead(404).end()
    }
  })

  await new Promise(resolve => server.listen(0, "127.0.0.1", resolve))
  return `http://127.0.0.1:${server.address().port}/`
}

// Chromium takes commands on its fourth pipe, and answers on its fifth.
function start_chromium() {
  const profile = mkdtempSync(join(tmpdir(), "drift-home-"))
  const flags = [
    "--headless", "--no-sandbox", "--disable-gpu", "--disable-dev-shm-usage",
    "--remote-debugging-pipe", `--user-data-dir=${profile}`,
  ]

  const chromium = spawn(process.env.CHROME_PATH ?? "chromium", flags, {
    stdio: ["ignore", "ignore", "ignore", "pipe", "pipe"],
  })

  const waiting = []
  let unread = ""
  chromium.stdio[4].setEncoding("utf8").on("data", text => {
    const messages = (unread + text).split("\0")
    unread = messages.pop()
    for (const { id, result } of messages.map(message => JSON.parse(message))) waiting[id]?.(result)
  })

  const send = (method, params, sessionId) => new Promise(resolve => {
    const id = waiting.push(resolve) - 1
    chromium.stdio[3].write(JSON.stringify({ id, method, params, sessionId }) + "\0")
  })

  // If it were killed, its helpers would go on writing to the profile as that's removed.
  const close = async () => {
    send("Browser.close")
    await new Promise(resolve => chromium.on("close", resolve))
    rmSync(profile, { recursive: true, force: true, maxRetries: 5 })
  }

  return { send, close }
}

async function run(send, url, check, [width, height, { touch = false } = {}]) {
  const { targetId } = await send("Target.createTarget", { url: "about:blank" })
  const { sessionId } = await send("Target.attachToTarget", { targetId, flatten: true })
  const metrics = { width, height, deviceScaleFactor: 1, mobile: touch }
  await send("Emulation.setDeviceMetricsOverride", metrics, sessionId)
  await send("Emulation.setTouchEmulationEnabled", { enabled: touch }, sessionId)
  await send("Page.navigate", { url }, sessionId)
  const call = { expression: `(${check})((${steps})())`, awaitPromise: true, returnByValue: true }
  const { result, exceptionDetails } = await send("Runtime.evaluate", call, sessionId)
  await send("Target.closeTarget", { targetId })
  return exceptionDetails ? exceptionDetails.exception?.description ?? exceptionDetails.text : result.value
}

// Runs `check` in the page, in a window of each size, and ends the script. It fails if `check`
// returns a problem, in words. A window is [width, height], or [width, height, { touch: true }].
export async function check_in_page(check, windows = [[1280, 800]]) {
  const url = await serve_site()
  const { send, close } = start_chromium()
  let problem
  for (const window of windows) {
    const too_late = sleep(120_000, "The page didn't answer.")
    problem ??= await Promise.race([run(send, url, check, window), too_late])
  }

  await close()
  if (problem) console.error(problem)
  process.exit(problem ? 1 : 0)
}
