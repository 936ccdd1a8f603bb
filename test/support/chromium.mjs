// Serves the built site, and plays it in a Chromium whose back/forward cache is on.
import { spawn } from "node:child_process"
import { once } from "node:events"
import fs from "node:fs"
import http from "node:http"
import os from "node:os"
import path from "node:path"
import { setTimeout as sleep } from "node:timers/promises"

const types = { ".html": "text/html", ".js": "text/javascript", ".css": "text/css", ".svg": "image/svg+xml" }

function serve(request, response) {
  const name = new URL(request.url, "http://127.0.0.1").pathname
  const file = path.join(process.env.SITE, name == "/" ? "index.html" : name)
  if (!fs.existsSync(file)) return response.writeHead(404).end()
  response.writeHead(200, { "content-type": types[path.extname(file)] ?? "text/plain" })
  response.end(fs.readFileSync(file))
}

function findChromium() {
  const onPath = process.env.PATH.split(":").flatMap(folder =>
    ["chromium", "chromium-browser", "google-chrome"].map(name => path.join(folder, name)))
  return [process.env.CHROME, process.env.CHROME_PATH, ...onPath].find(file => file && fs.existsSync(file))
}

// Calls `play` with the site's origin and a function that sends Chromium a DevTools command.
export async function withChromium(play) {
  const program = findChromium()
  if (!program) throw new Error("Chromium isn't on the PATH")
  const server = http.createServer(serve).listen(0, "127.0.0.1")
  await once(server, "listening")
  const profile = fs.mkdtempSync(path.join(os.tmpdir(), "crumb-"))
  const flags = ["--headless", "--no-sandbox", "--remote-debugging-pipe", `--user-data-dir=${profile}`]
  const chromium = spawn(program, flags, { stdio: ["ignore", "ignore", "ignore", "pipe", "pipe"], timeout: 300_000 })
  const exited = once(chromium, "exit")

  const waiting = new Map()
  let unread = "", lastId = 0
  chromium.stdio[4].setEncoding("utf8").on("data", text => {
    const messages = (unread + text).split("\0")
    unread = messages.pop()
    for (const message of messages.map(JSON.parse)) waiting.get(message.id)?.(message)
  })

  async function send(method, params = {}, sessionId) {
    const id = ++lastId
    chromium.stdio[3].write(JSON.stringify({ id, method, params, sessionId }) + "\0")
    const reply = await Promise.race([new Promise(resolve => waiting.set(id, resolve)), exited])
    if (!reply?.result) throw new Error(`${method} failed: ${JSON.stringify(reply)}`)
    return reply.result
  }

  try {
    await play({ origin: `http://127.0.0.1:${server.address().port}`, send })
  } finally {
    await send("Browser.close").catch(() => {})
    await exited
    server.close()
    fs.rmSync(profile, { recursive: true, force: true, maxRetries: 10 })
  }
}

// Someone with a mouse at a desk, or with a finger on a phone. Points are in the board's units.
export class Player {
  // Each has a browser of their own, with nothing saved.
  static async create({ origin, send }, hand) {
    const { browserContextId } = await send("Target.createBrowserContext")
    const { targetId } = await send("Target.createTarget", { url: "about:blank", browserContextId })
    const { sessionId } = await send("Target.attachToTarget", { targetId, flatten: true })
    const player = new Player()
    player.origin = origin
    player.hand = hand
    player.send = (method, params) => send(method, params, sessionId)
    player.leave = () => send("Target.disposeBrowserContext", { browserContextId })

    const mobile = hand == "finger"
    await player.send("Emulation.setDeviceMetricsOverride", { width: mobile ? 390 : 1280, height: 800, deviceScaleFactor: 1, mobile })
    await player.send("Emulation.setTouchEmulationEnabled", { enabled: mobile })
    await player.send("Emulation.setEmulatedMedia", { features: [{ name: "prefers-reduced-motion", value: "reduce" }] })
    await player.send("Page.enable")
    await player.send("Page.addScriptToEvaluateOnNewDocument", {
      source: `for (const name of ["pageshow", "popstate"]) {
        addEventListener(name, event => window.arrival = { id: Math.random(), isCached: event.persisted })
      }`,
    })
    return player
  }

  // Runs a function in the page, once the page has had time to draw.
  async ask(question, ...values) {
    const expression = `new Promise(drawn => requestAnimationFrame(() => requestAnimationFrame(drawn)))
      .then(() => (${question})(...${JSON.stringify(values)}))`
    const { result, exceptionDetails } = await this.send("Runtime.evaluate", { expression, awaitPromise: true, returnByValue: true })
    if (exceptionDetails) throw new Error(result.description)
    return result.value
  }

  // Returns whether the page that it arrives at came from the cache.
  async move(method, params) {
    const before = await this.ask(() => window.arrival)
    await this.send(method, params)
    for (let tries = 0; tries < 1000; tries++) {
      // A question fails if the page is replaced while it's being asked.
      const now = await this.ask(() => document.querySelector(".board") && window.arrival).catch(() => null)
      if (now && now.id != before?.id) return now.isCached == true
      await sleep(30)
    }
    throw new Error(`no page came of ${method}`)
  }

  visit(address) { return this.move("Page.navigate", { url: this.origin + address }) }
  reload() { return this.move("Page.reload") }

  // Goes Back by this many steps if it's negative, or else Forward.
  async go(steps) {
    const { currentIndex, entries } = await this.send("Page.getNavigationHistory")
    return this.move("Page.navigateToHistoryEntry", { entryId: entries[currentIndex + steps].id })
  }

  // Presses at the first pixel, and lets go at the last.
  async follow(pixels) {
    for (const [i, { x, y }] of [...pixels, pixels.at(-1)].entries()) {
      const stage = i == 0 ? 0 : i < pixels.length ? 1 : 2
      if (this.hand == "finger") {
        const type = ["touchStart", "touchMove", "touchEnd"][stage]
        await this.send("Input.dispatchTouchEvent", { type, touchPoints: stage == 2 ? [] : [{ x, y }] })
      } else {
        const type = ["mousePressed", "mouseMoved", "mouseReleased"][stage]
        await this.send("Input.dispatchMouseEvent", { type, x, y, button: "left", clickCount: 1 })
      }
    }
  }

  async drag(x1, y1, x2, y2) {
    await this.follow(await this.ask(points => points.map(([x, y]) => {
      const pixel = new DOMPoint(x, y).matrixTransform(document.querySelector(".board").getScreenCTM())
      return { x: pixel.x, y: pixel.y }
    }), [[x1, y1], [x2, y2]]))
  }

  press(label) {
    return this.ask(label => {
      [...document.querySelectorAll("button")].find(button => button.textContent.trim().startsWith(label)).click()
    }, label)
  }

  sees() {
    return this.ask(() => ({
      title: document.querySelector(".heading h2").textContent,
      pieces: document.querySelectorAll(".piece").length,
      worth: document.querySelectorAll(".worth .lit").length,
      canUndo: document.querySelector(".tools button")?.disabled == false,
      mainButton: document.querySelector(".main").textContent.trim(),
    }))
  }
}
