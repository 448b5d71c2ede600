// Serves the built site, and drives it in Chromium.
import assert from "node:assert/strict"
import { spawn, spawnSync } from "node:child_process"
import { once } from "node:events"
import fs from "node:fs"
import http from "node:http"
import os from "node:os"
import path from "node:path"
import { setTimeout as sleep } from "node:timers/promises"

const { SITE, SKIP_FILE, CHROME, CHROME_PATH } = process.env
const chromium = [CHROME, CHROME_PATH, "chromium", "chromium-browser", "google-chrome"]
  .find(name => name && spawnSync(name, ["--version"]).status === 0)

if (!chromium) {
  fs.writeFileSync(SKIP_FILE, "Chromium wasn't found.")
  process.exit(0)
}

const types = { ".html": "text/html", ".js": "text/javascript", ".css": "text/css" }

// Calls `use` with a new tab that shows the example, and with its server, and gives what that gives.
// `worker` is what becomes of a request for a worker's script: "served", "missing" or "dropped".
export async function withTab(use, { worker = "served" } = {}) {
  const server = await serve(worker)
  const browser = startBrowser()
  try {
    const tab = await openTab(browser, `http://127.0.0.1:${server.address().port}/`)
    await tab.texts("h1")
    return await use(tab, server)
  } finally {
    await browser.stop()
    server.close()
    server.closeAllConnections()
  }
}

async function serve(worker) {
  const server = http.createServer((request, response) => {
    if (request.headers["sec-fetch-dest"] === "worker") {
      server.workerRequests += 1
      if (worker === "missing") return response.writeHead(404).end()
      if (worker === "dropped") return request.socket.destroy()
    }

    const { pathname } = new URL(request.url, "http://127.0.0.1")
    const file = path.join(SITE, pathname === "/" ? "index.html" : pathname)
    if (!fs.existsSync(file)) return response.writeHead(404).end()
    response.writeHead(200, { "content-type": types[path.extname(file)] ?? "text/plain" })
    response.end(fs.readFileSync(file))
  })

  server.workerRequests = 0
  await once(server.listen(0, "127.0.0.1"), "listening")
  return server
}

// Starts Chromium, and talks to it by the DevTools protocol. A zero byte ends each message.
function startBrowser() {
  const profile = fs.mkdtempSync(path.join(os.tmpdir(), "hop-trial-"))
  const flags = ["--headless", "--remote-debugging-pipe", "--disable-background-networking"]
  if (process.getuid?.() === 0) flags.push("--no-sandbox") // It won't start as root otherwise.
  const child = spawn(chromium, [...flags, `--user-data-dir=${profile}`], {
    stdio: ["ignore", "ignore", "ignore", "pipe", "pipe"],
    timeout: 180_000,
  })

  const closed = once(child, "close")
  const waiting = []
  let unread = ""
  child.stdio[4].setEncoding("utf8").on("data", text => {
    const messages = (unread + text).split("\0")
    unread = messages.pop()
    for (const reply of messages.map(it => JSON.parse(it))) waiting[reply.id]?.(reply)
  })

  async function send(method, params = {}, sessionId) {
    child.stdio[3].write(JSON.stringify({ id: waiting.length, method, params, sessionId }) + "\0")
    const reply = await Promise.race([new Promise(resolve => waiting.push(resolve)), closed])
    assert.ok(reply.result, `${method} failed: ${reply.error?.message ?? "Chromium ended"}`)
    return reply.result
  }

  async function stop() {
    child.kill()
    await closed
    await fs.promises.rm(profile, { recursive: true, force: true, maxRetries: 10 })
  }

  return { send, stop }
}

async function openTab(browser, url) {
  const { targetId } = await browser.send("Target.createTarget", { url: "about:blank" })
  const { sessionId } = await browser.send("Target.attachToTarget", { targetId, flatten: true })
  await browser.send("Page.navigate", { url }, sessionId)

  async function evaluate(expression) {
    const request = { expression, returnByValue: true, awaitPromise: true }
    const ran = await browser.send("Runtime.evaluate", request, sessionId)
    assert.ok(!ran.exceptionDetails, `${expression} failed: ${ran.result.description}`)
    return ran.result.value
  }

  const all = selector => `[...document.querySelectorAll("${selector}")]`
  const textsNow = selector => evaluate(`${all(selector)}.map(it => it.textContent)`)

  // Waits until something matches, and has these words.
  async function texts(selector, words = "") {
    for (let tries = 0; tries < 1200; tries += 1) {
      const found = await textsNow(selector)
      if (found.some(it => it.includes(words))) return found
      await sleep(100)
    }

    assert.fail(`The page never showed ${selector}.`)
  }

  const click = label => evaluate(`${all("button")}.find(it => ${label}.test(it.textContent)).click()`)

  async function open(trial) {
    await texts("input[type=file]")
    await evaluate(`{
      const input = document.querySelector("input[type=file]"), picked = new DataTransfer()
      picked.items.add(new File([${JSON.stringify(JSON.stringify(trial))}], "trial.json"))
      input.files = picked.files
      input.dispatchEvent(new Event("change", { bubbles: true }))
    }`)

    await texts("dialog button")
    await click(/^Open$/)
    await texts("h1", trial.name)
  }

  // Gives a PDF, with the default settings. The paper's size is in points, as it lies when it's read.
  async function print({ width, height }) {
    await evaluate("document.getAnimations().forEach(it => it.cancel())") // A dialog may be fading in.
    const [paperWidth, paperHeight] = [Math.min(width, height) / 72, Math.max(width, height) / 72]
    const paper = { paperWidth, paperHeight, landscape: width > height, generateTaggedPDF: false }
    return Buffer.from((await browser.send("Page.printToPDF", paper, sessionId)).data, "base64")
  }

  return { evaluate, textsNow, texts, click, open, print }
}
