// Lets a script play the built site in Chromium, for what a page test can't do: use the real clock,
// lose the worker's script, slow one tab down, or force colors.
import { spawn } from "node:child_process"
import { mkdtempSync, readFileSync, rmSync } from "node:fs"
import { createServer } from "node:http"
import { tmpdir } from "node:os"
import { extname, join } from "node:path"
import { setTimeout as sleep } from "node:timers/promises"

const types = { ".html": "text/html", ".js": "text/javascript", ".svg": "image/svg+xml" }

const cell = name =>
  name == "N" ? 0 : name == "S" ? 31 : 1 + (name[1] - 1) * 6 + "ABCDEF".indexOf(name[0])

export const square = name => `#cell-${cell(name)}`

// A saved game that has these pushes, such as "A2-A1 D4-D5".
export function recordOf(setup, pushes = "") {
  const routes = (pushes.match(/\S+/g) ?? []).map(push => push.split("-").map(cell))
  return { setup, pushes: routes.map(([from, to]) => ({ from, to })) }
}

// Gives `use` a function that opens tabs of a new browser, in which `record` is saved. The worker's
// script is "working", "late" by two seconds, "missing" or "stalled".
export async function withGame(record, worker, use) {
  const server = await serve(worker)
  const address = `http://127.0.0.1:${server.address().port}`
  const browser = launch()
  try {
    const first = await openTab(browser, `${address}/egg.svg`, "svg")
    await first.run(`localStorage.game = ${JSON.stringify(JSON.stringify(record))}`)
    return await use(script => openTab(browser, address, ".chart", script))
  } finally {
    await browser.close()
    server.closeAllConnections()
    server.close()
  }
}

function serve(worker) {
  const server = createServer(async (request, response) => {
    const path = request.url == "/" ? "/index.html" : request.url
    const state = path.includes("worker") ? worker : "working"
    if (state == "stalled") return
    if (state == "late") await sleep(2000)
    if (state == "missing" || !types[extname(path)]) return response.writeHead(404).end()
    response.writeHead(200, { "content-type": types[extname(path)] })
    response.end(readFileSync(join(process.env.SITE, path)))
  })
  return new Promise(resolve => server.listen(0, "127.0.0.1", () => resolve(server)))
}

function launch() {
  const profile = mkdtempSync(join(tmpdir(), "egg-"))
  const flags = ["--headless", "--remote-debugging-pipe", `--user-data-dir=${profile}`]

  // Chromium won't start its sandbox as root, or on a machine where Stet is told to do without.
  if (process.getuid() == 0 || process.env.STET_NO_BROWSER_SANDBOX) flags.push("--no-sandbox")
  const program = process.env.CHROME_PATH ?? process.env.CHROME ?? "chromium"
  const child = spawn(program, flags, { stdio: ["ignore", "ignore", "ignore", "pipe", "pipe"] })
  const ended = new Promise(resolve => child.on("exit", resolve))
  const waiting = new Map()
  let lastId = 0, unread = ""
  child.stdio[4].setEncoding("utf8").on("data", text => {
    const messages = (unread + text).split("\0")
    unread = messages.pop()
    for (const message of messages.map(it => JSON.parse(it))) waiting.get(message.id)?.(message)
  })

  const send = (method, params, sessionId) => new Promise((resolve, reject) => {
    waiting.set(++lastId, it => it.error ? reject(Error(it.error.message)) : resolve(it.result))
    child.stdio[3].write(JSON.stringify({ id: lastId, method, params, sessionId }) + "\0")
  })

  async function close() {
    send("Browser.close")
    await ended
    rmSync(profile, { recursive: true, maxRetries: 10 })
  }

  return { send, close }
}

// Each tab has a window of its own, so that none is hidden. Any `script` runs before the page's.
async function openTab(browser, url, landmark, script = "") {
  const { targetId } = await browser.send("Target.createTarget", { url: "about:blank", newWindow: true })
  const { sessionId } = await browser.send("Target.attachToTarget", { targetId, flatten: true })
  const all = selector => `[...document.querySelectorAll(${JSON.stringify(selector)})]`
  const tab = {
    send: (method, params) => browser.send(method, params, sessionId),

    async run(expression) {
      const options = { expression, returnByValue: true, awaitPromise: true }
      const { result, exceptionDetails } = await tab.send("Runtime.evaluate", options)
      if (exceptionDetails) throw Error(result.description)
      return result.value
    },

    async until(expression) {
      for (const end = Date.now() + 100_000; !await tab.run(expression); await sleep(20)) {
        if (Date.now() > end) throw Error(`never true: ${expression}`)
      }
    },

    waitFor: selector => tab.until(`${all(selector)}.length`),
    texts: selector => tab.run(`${all(selector)}.map(it => it.textContent.trim())`),

    click: (selector, text = "") => tab.run(
      `${all(selector)}.find(it => it.textContent.includes(${JSON.stringify(text)})).click()`),

    point: selector => tab.run(`${all(selector)}[0].dispatchEvent(new PointerEvent("pointerenter"))`),

    // Painting the planet would take most of a script's time, and no two pictures would be alike.
    stopPainting: () => tab.run("window.requestAnimationFrame = () => 0"),

    async push(route) {
      for (const name of route.split("-")) await tab.click(square(name))
    },

    resize: (width, height) => tab.send(
      "Emulation.setDeviceMetricsOverride", { width, height, deviceScaleFactor: 1, mobile: false }),
  }

  await tab.resize(1280, 800)
  await tab.send("Page.enable")
  await tab.send("Page.addScriptToEvaluateOnNewDocument", { source: script })
  await tab.send("Page.navigate", { url })
  await tab.waitFor(landmark)
  return tab
}
