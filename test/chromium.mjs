// Opens the built page in Chromium, on a real clock, for what a page test can't do to it.
import { spawn } from "node:child_process"
import { once } from "node:events"
import { existsSync, mkdtempSync, readFileSync, rmSync } from "node:fs"
import { createServer } from "node:http"
import { tmpdir } from "node:os"
import { extname, join } from "node:path"
import { setTimeout as sleep } from "node:timers/promises"

const content_types = { ".html": "text/html", ".js": "text/javascript", ".css": "text/css" }

function serve(request, response) {
  const file = join(process.env.SITE, request.url === "/" ? "index.html" : request.url)
  response.setHeader("content-type", content_types[extname(file)] ?? "text/html")
  response.end(existsSync(file) ? readFileSync(file) : "<p>Another page</p>")
}

// Returns a function that sends a DevTools command, and gives its answer.
function connect(chromium) {
  const waiting = new Map()
  let last_id = 0, unread = ""
  chromium.stdio[4].setEncoding("utf8").on("data", text => {
    const messages = (unread + text).split("\0")
    unread = messages.pop()
    for (const message of messages.map(json => JSON.parse(json))) waiting.get(message.id)?.(message)
  })

  return (method, params = {}, sessionId) => new Promise((resolve, reject) => {
    waiting.set(++last_id, ({ result, error }) =>
      error ? reject(new Error(`${method}: ${error.message}`)) : resolve(result))
    chromium.stdio[3].write(JSON.stringify({ id: last_id, method, params, sessionId }) + "\0")
  })
}

class Tab {
  constructor(send) { this.send = send }

  // Calls a function in the page.
  async run(work, ...values) {
    const { result, exceptionDetails } = await this.send("Runtime.evaluate", {
      expression: `(${work})(...${JSON.stringify(values)})`,
      awaitPromise: true,
      returnByValue: true,
    })
    if (exceptionDetails) throw new Error(result.description)
    return result.value
  }

  // The wait is long, since a busy machine is slow. A page that's still loading counts as false.
  async until(condition, ...values) {
    for (const deadline = Date.now() + 60_000; Date.now() < deadline; await sleep(50)) {
      if (await this.run(condition, ...values).catch(() => false)) return
    }
    throw new Error(`This never came true: ${condition}`)
  }

  frames(count) {
    return this.run(async count => {
      while (count-- > 0) await new Promise(requestAnimationFrame)
    }, count)
  }

  attribute(selector, name) {
    return this.run((selector, name) =>
      document.querySelector(selector).getAttribute(name), selector, name)
  }

  // Scrolls to an element, and returns the point at these shares of its width and height.
  point_of(selector, across = 0.5, down = 0.5) {
    return this.run((selector, across, down) => {
      const element = document.querySelector(selector)
      element.scrollIntoView({ block: "nearest", behavior: "instant" })
      const box = element.getBoundingClientRect()
      return { x: box.x + box.width * across, y: box.y + box.height * down }
    }, selector, across, down)
  }

  key(type, code) {
    const key = code.startsWith("Key") ? code[3].toLowerCase() : code
    return this.send("Input.dispatchKeyEvent", { type, key, code })
  }

  mouse(type, point, options = { button: "left", clickCount: 1 }) {
    return this.send("Input.dispatchMouseEvent", { type, ...point, ...options })
  }

  async click(point) {
    await this.mouse("mousePressed", point)
    await this.mouse("mouseReleased", point)
  }
}

// Comes to the chapel from another page, and gives that tab to `steps`.
export async function visit(steps, { flags = [], before_load = () => {} } = {}) {
  const server = createServer(serve).listen(0, "127.0.0.1")
  await once(server, "listening")
  const profile = mkdtempSync(join(tmpdir(), "chapel-"))
  const chromium = spawn(process.env.CHROME_PATH ?? "chromium", [
    "--headless",
    "--remote-debugging-pipe",
    "--window-size=860,960",
    "--force-prefers-reduced-motion",
    `--user-data-dir=${profile}`,
    ...(process.getuid() === 0 ? ["--no-sandbox"] : []),  // Root can't have the sandbox.
    ...flags,
  ], { stdio: ["ignore", "ignore", "ignore", "pipe", "pipe"], timeout: 480_000 })
  const ended = once(chromium, "exit")
  const command = connect(chromium)

  try {
    const site = `http://127.0.0.1:${server.address().port}`
    const { targetId } = await command("Target.createTarget", { url: `${site}/another` })
    const { sessionId } = await command("Target.attachToTarget", { targetId, flatten: true })
    const tab = new Tab((method, params) => command(method, params, sessionId))
    await tab.until(() => document.body.innerText === "Another page")
    await tab.send("Page.enable")
    await tab.send("Page.addScriptToEvaluateOnNewDocument", { source: `(${before_load})()` })
    await tab.send("Page.navigate", { url: site })
    await tab.until(() => document.querySelector("canvas.chapel").hasAttribute("width"))
    await steps(tab, command)
  } finally {
    command("Browser.close")
    await ended
    server.close()
    rmSync(profile, { recursive: true, force: true, maxRetries: 10 })
  }
}
