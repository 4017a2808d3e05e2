// Serves the built site on the loopback address, and drives Chromium over the DevTools protocol.
// It's for what a page test can't do to the browser, such as forcing its colors.
import { spawn } from "node:child_process"
import { once } from "node:events"
import { mkdtemp, readFile, rm } from "node:fs/promises"
import { createServer } from "node:http"
import { tmpdir } from "node:os"
import { extname, join } from "node:path"
import { setTimeout as sleep } from "node:timers/promises"

export const wedding = "/?strip=100-reach_for_strap.100-find_liv.3800-ask_to_dance"
  + ".21596000-long_way_home.40154400000-propose.65664000000.100.100.100.100.100.100.end"

const types = { ".html": "text/html", ".js": "text/javascript", ".css": "text/css", ".svg": "image/svg+xml" }

async function serve(request, response) {
  const { pathname } = new URL(request.url, "http://site")
  const file = join(process.env.SITE, pathname == "/" ? "index.html" : pathname)
  const body = await readFile(file).catch(() => null)
  response.writeHead(body ? 200 : 404, { "content-type": types[extname(file)] ?? "text/plain" }).end(body)
}

// Returns a function that sends a command down the browser's pipe, and waits for its reply.
function connect(browser) {
  const waiting = new Map()
  let unread = "", sent = 0
  browser.stdio[4].setEncoding("utf8").on("data", text => {
    const messages = (unread + text).split("\0")
    unread = messages.pop()
    for (const message of messages.map(JSON.parse)) waiting.get(message.id)?.(message)
  })

  return (method, params = {}, sessionId) => new Promise((resolve, reject) => {
    waiting.set(++sent, ({ result, error }) => error ? reject(new Error(`${method}: ${error.message}`)) : resolve(result))
    browser.stdio[3].write(JSON.stringify({ id: sent, method, params, sessionId }) + "\0")
  })
}

// Whether `condition` comes true within ten seconds.
export async function becomesTrue(condition) {
  for (const end = Date.now() + 10_000; Date.now() < end; await sleep(100)) {
    if (await condition()) return true
  }

  return condition()
}

// Runs `steps` with a tab of 1400 by 900, in a fresh browser that has these flags.
export async function withTab(flags, steps) {
  const server = createServer(serve).listen(0, "127.0.0.1")
  const profile = await mkdtemp(join(tmpdir(), "panels-"))

  // Chromium's sandbox refuses to run as root.
  const sandbox = process.getuid() == 0 ? ["--no-sandbox"] : []
  const browser = spawn(
    process.env.CHROME_PATH ?? "chromium",
    ["--headless", "--remote-debugging-pipe", `--user-data-dir=${profile}`, ...sandbox, ...flags],
    { stdio: ["ignore", "ignore", "ignore", "pipe", "pipe"] },
  )
  const exited = once(browser, "exit"), toBrowser = connect(browser)
  try {
    const { targetId } = await toBrowser("Target.createTarget", { url: "about:blank" })
    const { sessionId } = await toBrowser("Target.attachToTarget", { targetId, flatten: true })
    const tab = {
      toBrowser,
      send: (method, params) => toBrowser(method, params, sessionId),

      // Runs a function in the page.
      async run(code, ...args) {
        const expression = `(${code})(...${JSON.stringify(args)})`
        const reply = await tab.send("Runtime.evaluate", { expression, awaitPromise: true, returnByValue: true })
        if (reply.exceptionDetails) throw new Error(reply.exceptionDetails.exception.description)
        return reply.result.value
      },

      async visit(address) {
        await tab.send("Page.navigate", { url: `http://127.0.0.1:${server.address().port}${address}` })
        await becomesTrue(() => tab.run(() => document.querySelector("canvas") != null))
        await sleep(500)
      },

      // Clicks by script, so the focus and the pointer stay away, and waits out any slide.
      async click(text) {
        await tab.run(text => [...document.querySelectorAll("button, .choice, .entry .name")]
          .find(control => (control.ariaLabel ?? control.textContent) == text).click(), text)
        await sleep(200)
        await becomesTrue(() => tab.run(() => document.querySelector(".sliding") == null))
      },

      // The window's picture, or that of a box of the page, as a PNG in base64.
      screenshot: async box => (await tab.send("Page.captureScreenshot", { clip: box && { ...box, scale: 1 } })).data,
    }

    await tab.send("Emulation.setDeviceMetricsOverride", { width: 1400, height: 900, deviceScaleFactor: 1, mobile: false })
    await steps(tab)
  } finally {
    toBrowser("Browser.close")
    await exited
    server.close()
    await rm(profile, { recursive: true, force: true, maxRetries: 10 })
  }
}
