// Drives the built site in Chromium, for what a page test can't do, such as leaving for another
// site or changing the browser's font size.
import { spawn } from "node:child_process"
import { once } from "node:events"
import { mkdtemp, readFile, rm } from "node:fs/promises"
import { createServer } from "node:http"
import { tmpdir } from "node:os"
import { extname, join } from "node:path"
import { createInterface } from "node:readline"
import { setTimeout as sleep } from "node:timers/promises"

const types = { ".html": "text/html", ".css": "text/css", ".js": "text/javascript" }

async function serve(request, response) {
  const { pathname } = new URL(request.url, "http://127.0.0.1")
  const file = pathname == "/" ? "/index.html" : pathname
  const body = await readFile(join(process.env.SITE, file)).catch(() => "<p>Another page</p>")
  response.setHeader("content-type", types[extname(file)] ?? "text/html")
  response.end(body)
}

// Calls `use` with a function that opens a blank tab, in a browser that has nothing stored.
export async function withChromium(use) {
  const server = createServer(serve).listen(0, "127.0.0.1")
  const profile = await mkdtemp(join(tmpdir(), "ice-bridge-"))
  const flags = ["--headless", "--remote-debugging-port=0", `--user-data-dir=${profile}`]

  // Root can't have Chromium's own sandbox.
  if (process.getuid() == 0) flags.push("--no-sandbox")
  const browser = spawn(process.env.CHROME_PATH ?? "chromium", [...flags, "about:blank"])
  try {
    const send = await connect(browser)
    await use(async () => {
      const { targetId } = await send("Target.createTarget", { url: "about:blank", newWindow: true })
      const tab = await attach(send, targetId, server.address().port)

      // A small picture is quick to draw.
      await tab.resize(375, 667)
      return tab
    })
  } finally {
    server.close()
    browser.kill()
    await once(browser, "close")
    await rm(profile, { recursive: true, maxRetries: 10 })
  }
}

async function connect(browser) {
  let socket
  for await (const line of createInterface(browser.stderr)) {
    const address = line.match(/ws:\S+/)
    if (!address) continue
    socket = new WebSocket(address[0])
    break
  }

  browser.stderr.resume()
  await once(socket, "open")
  const replies = new EventTarget()
  let count = 0
  socket.onmessage = ({ data }) => {
    const reply = JSON.parse(data)
    replies.dispatchEvent(new CustomEvent(reply.id, { detail: reply }))
  }

  return async (method, params, sessionId) => {
    const id = ++count
    socket.send(JSON.stringify({ id, method, params, sessionId }))
    const [{ detail }] = await once(replies, `${id}`, { signal: AbortSignal.timeout(60_000) })
    if (detail.error) throw new Error(`${method}: ${detail.error.message}`)
    return detail.result
  }
}

async function attach(send, targetId, port) {
  const { sessionId } = await send("Target.attachToTarget", { targetId, flatten: true })
  const tab = new Tab((method, params) => send(method, params, sessionId), port)
  tab.duplicate = async () => {
    await tab.send("Runtime.evaluate", { expression: "void open(location.href)", userGesture: true })
    const { targetInfos } = await send("Target.getTargets")
    const opened = await attach(send, targetInfos.find(it => it.openerId == targetId).targetId, port)
    await opened.until(() => document.querySelector("p") != null)
    return opened
  }

  return tab
}

class Tab {
  constructor(send, port) {
    this.send = send
    this.game = `http://127.0.0.1:${port}/`
    this.otherPage = `http://127.0.0.1:${port}/other`
    this.otherSite = `http://localhost:${port}/other`
  }

  // Runs a function in the page.
  async run(code, ...values) {
    const expression = `(${code})(...${JSON.stringify(values)})`
    const { result, exceptionDetails } =
      await this.send("Runtime.evaluate", { expression, returnByValue: true, awaitPromise: true })
    if (exceptionDetails) throw new Error(result.description)
    return result.value
  }

  // A page that's being replaced can't answer, so it's asked again.
  async until(condition, ...values) {
    for (const deadline = Date.now() + 60_000; Date.now() < deadline; await sleep(25)) {
      if (await this.run(condition, ...values).catch(() => false)) return
    }

    throw new Error(`this never came true: ${condition}`)
  }

  async navigate(method, params) {
    const left = await this.run(() => performance.timeOrigin)
    await this.send(method, params)
    await this.until(left => performance.timeOrigin != left && document.querySelector("p") != null, left)
  }

  visit(url) { return this.navigate("Page.navigate", { url }) }
  reload() { return this.navigate("Page.reload") }

  // Goes this far through the history, so -1 is Back and 1 is Forward.
  async go(distance) {
    const { currentIndex, entries } = await this.send("Page.getNavigationHistory")
    await this.navigate("Page.navigateToHistoryEntry", { entryId: entries[currentIndex + distance].id })
  }

  resize(width, height) {
    return this.send("Emulation.setDeviceMetricsOverride", { width, height, deviceScaleFactor: 1, mobile: false })
  }

  texts(selector) {
    return this.run(selector => [...document.querySelectorAll(selector)].map(it => it.textContent), selector)
  }

  // Presses the button or the label that has this text.
  click(text) {
    return this.run(text => {
      const controls = [...document.querySelectorAll("button, label, summary, .west b")]
      controls.find(it => it.textContent == text).click()
    }, text)
  }
}
