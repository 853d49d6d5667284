// Drives the built site in a real Chromium, for what a page test can't set up.
import { spawn } from "node:child_process"
import { once } from "node:events"
import { existsSync, mkdtempSync, readFileSync, rmSync } from "node:fs"
import { createServer } from "node:http"
import { tmpdir } from "node:os"
import { extname, join } from "node:path"
import { setTimeout as sleep } from "node:timers/promises"

const types = { ".html": "text/html", ".css": "text/css", ".js": "text/javascript", ".png": "image/png" }
const patience = 120_000

function serve(request, response) {
  const path = request.url.split("?")[0]
  const file = join(process.env.SITE, path === "/" ? "index.html" : path)
  if (path === "/elsewhere") response.writeHead(200, { "content-type": "text/html" }).end("<h1>Elsewhere</h1>")
  else if (existsSync(file)) response.writeHead(200, { "content-type": types[extname(file)] ?? "" }).end(readFileSync(file))
  else response.writeHead(404).end()
}

const server = createServer(serve).listen(0, "127.0.0.1").on("connection", socket => socket.unref())
await once(server, "listening")
const { port } = server.unref().address()

// To the browser, this is another site.
export const elsewhere = `http://localhost:${port}/elsewhere`

// Returns the function that sends a DevTools command, and waits for its result.
function connect(chromium) {
  const waiting = new Map()
  let lastId = 0, unread = ""
  chromium.stdio[4].setEncoding("utf8").on("data", text => {
    const messages = (unread + text).split("\0")
    unread = messages.pop()
    for (const message of messages.map(it => JSON.parse(it))) waiting.get(message.id)?.(message)
  })

  return (method, params = {}, sessionId) => new Promise((resolve, reject) => {
    setTimeout(() => reject(new Error(`${method} got no answer`)), patience).unref()
    waiting.set(++lastId, ({ result, error }) => error ? reject(new Error(error.message)) : resolve(result))
    chromium.stdio[3].write(JSON.stringify({ id: lastId, method, params, sessionId }) + "\0")
  })
}

class Tab {
  constructor(send) { this.send = send }

  // Calls a function in the page.
  async run(action, ...values) {
    const expression = `(${action})(...${JSON.stringify(values)})`
    const answer = await this.send("Runtime.evaluate", { expression, returnByValue: true, awaitPromise: true })
    if (answer.exceptionDetails) throw new Error(answer.exceptionDetails.exception.description)
    return answer.result.value
  }

  says(selector) {
    return this.run(it => [...document.querySelectorAll(it)].map(found => found.innerText).join(" | "), selector)
  }

  // A page that's between two loads can't answer, so that counts as saying nothing yet.
  async comesToSay(selector, words) {
    let said
    for (const end = Date.now() + patience; Date.now() < end; await sleep(50)) {
      said = await this.says(selector).catch(() => "")
      if (said.includes(words)) return
    }

    throw new Error(`${selector} says "${said}", and not "${words}"`)
  }

  async visit(address) {
    await this.send("Page.navigate", { url: new URL(address, `http://127.0.0.1:${port}`).href })
    await this.comesToSay("h1", address === elsewhere ? "Elsewhere" : "MUD")
  }

  async reload() {
    await this.run(() => { document.body.replaceChildren() })
    await this.send("Page.reload")
    await this.comesToSay("#year", "Year")
  }

  // Presses Back for -1, and Forward for 1.
  async go(step) {
    const { currentIndex, entries } = await this.send("Page.getNavigationHistory")
    const { id, url } = entries[currentIndex + step]
    await this.send("Page.navigateToHistoryEntry", { entryId: id })
    await this.comesToSay("h1", url === elsewhere ? "Elsewhere" : "MUD")
  }

  async click(label) {
    const point = await this.run(label => {
      const button = [...document.querySelectorAll("button")].find(it => (it.ariaLabel ?? it.textContent) === label)
      button.scrollIntoView({ block: "nearest" })
      const box = button.getBoundingClientRect()
      return { x: box.x + box.width / 2, y: box.y + box.height / 2 }
    }, label)
    await this.clickAt(point)
  }

  async clickAt(point, button = "left") {
    for (const type of ["mousePressed", "mouseReleased"]) {
      await this.send("Input.dispatchMouseEvent", { type, button, clickCount: 1, ...point })
    }
  }
}

// Runs a test in a browser with nothing kept, and gives it a function that opens a window.
export async function test(title, steps) {
  const profile = mkdtempSync(join(tmpdir(), "mud-"))
  const chromium = spawn(
    process.env.CHROME ?? process.env.CHROME_PATH ?? "chromium",
    ["--headless", "--no-sandbox", "--remote-debugging-pipe", "--window-size=1366,900", `--user-data-dir=${profile}`],
    { stdio: ["ignore", "ignore", "ignore", "pipe", "pipe"] },
  )
  const exited = once(chromium, "exit")
  const send = connect(chromium)
  try {
    await steps(async () => {
      const { targetId } = await send("Target.createTarget", { url: "about:blank", newWindow: true })
      const { sessionId } = await send("Target.attachToTarget", { targetId, flatten: true })
      return new Tab((method, params) => send(method, params, sessionId))
    })
    console.log(`passed: ${title}`)
  } catch (error) {
    console.log(`failed: ${title}\n${error.stack}`)
    process.exitCode = 1
  }

  send("Browser.close").catch(() => chromium.kill())
  await exited
  rmSync(profile, { recursive: true, force: true, maxRetries: 10 })
}
