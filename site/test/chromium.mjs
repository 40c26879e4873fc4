// Opens the built site in Chromium, for what Stet's page tests can't set up.
import { spawn } from "node:child_process"
import { once } from "node:events"
import { mkdtemp, readFile, rm } from "node:fs/promises"
import { createServer } from "node:http"
import { tmpdir } from "node:os"
import { extname, join } from "node:path"

const contentTypes = { ".html": "text/html", ".js": "text/javascript", ".svg": "image/svg+xml" }

async function serve(folder) {
  const server = createServer(async (request, response) => {
    const path = new URL(request.url, "http://site").pathname.replace(/\/$/, "/index.html")
    const body = await readFile(join(folder, path)).catch(() => null)
    response.writeHead(body ? 200 : 404, { "content-type": contentTypes[extname(path)] ?? "text/plain" })
    response.end(body)
  })

  await once(server.listen(0, "127.0.0.1"), "listening")
  return server
}

// Returns a function that sends a command of the DevTools protocol, and gives its result.
function connect(chromium) {
  const waiting = new Map()
  let lastId = 0, unread = ""
  chromium.stdio[4].setEncoding("utf8").on("data", text => {
    const messages = (unread + text).split("\0")
    unread = messages.pop()
    for (const message of messages.map(JSON.parse)) waiting.get(message.id)?.(message)
  })

  return (method, params, sessionId) => new Promise((resolve, reject) => {
    waiting.set(++lastId, ({ result, error }) => error ? reject(new Error(`${method}: ${error.message}`)) : resolve(result))
    chromium.stdio[3].write(JSON.stringify({ id: lastId, method, params, sessionId }) + "\0")
  })
}

class Tab {
  constructor(send, origin) { Object.assign(this, { send, origin }) }

  // Runs a function in the page, as if the player had just pressed something.
  async run(code, ...args) {
    const expression = `(${code})(...${JSON.stringify(args)})`
    const reply = await this.send("Runtime.evaluate", { expression, awaitPromise: true, userGesture: true, returnByValue: true })
    if (reply.exceptionDetails) throw new Error(reply.exceptionDetails.exception.description)
    return reply.result.value
  }

  // Waits until the page has been drawn as it now is.
  settle() {
    return this.run(async () => { for (let i = 0; i < 3; i++) await new Promise(requestAnimationFrame) })
  }

  // The middle of an element, in the window.
  middleOf(selector) {
    return this.run(selector => {
      const box = document.querySelector(selector).getBoundingClientRect()
      return { x: box.x + box.width / 2, y: box.y + box.height / 2 }
    }, selector)
  }

  async press(label) {
    await this.run(label => {
      const controls = [...document.querySelectorAll("a, button, summary")]
      controls.find(control => (control.ariaLabel ?? control.textContent) === label).click()
    }, label)
    await this.settle()
  }

  // Opens an act afresh, with these of its gaps inked.
  async visit(act, held = []) {
    await this.send("Page.navigate", { url: `${this.origin}/icon.svg` })
    await this.run(text => localStorage.setItem("progress", text), JSON.stringify({ attempts: { [act]: { held } } }))
    await this.load(act)
  }

  // Opens an act as it was saved.
  async load(act) {
    await this.send("Page.navigate", { url: `${this.origin}/?act=${act}` })
    await this.run(async () => { while (!document.querySelector(".stage")) await new Promise(requestAnimationFrame) })
    await this.settle()
  }
}

// `use` is given a tab, and a function that opens another.
export async function withTab(use) {
  const server = await serve(process.env.SITE)
  const profile = await mkdtemp(join(tmpdir(), "chromium-"))

  // Chromium has no sandbox for root.
  const flags = ["--headless", "--remote-debugging-pipe", `--user-data-dir=${profile}`]
  if (process.getuid() === 0) flags.push("--no-sandbox")
  const chromium = spawn(process.env.CHROME_PATH ?? "chromium", flags, { stdio: ["ignore", "ignore", "ignore", "pipe", "pipe"] })
  const send = connect(chromium)

  // Each has a window of its own, since a tab that's in the background isn't drawn.
  async function openTab() {
    const { targetId } = await send("Target.createTarget", { url: "about:blank", newWindow: true })
    const { sessionId } = await send("Target.attachToTarget", { targetId, flatten: true })
    return new Tab((method, params) => send(method, params, sessionId), `http://127.0.0.1:${server.address().port}`)
  }

  try {
    await use(await openTab(), openTab)
  } finally {
    send("Browser.close")
    await once(chromium, "close")
    server.close()
    await rm(profile, { recursive: true, force: true, maxRetries: 5 })
  }
}
