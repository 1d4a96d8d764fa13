// Drives the built page in real time. A step of a page test only returns once the browser has
// stored everything, so such a test never sees the moments before that.
import { spawn } from "node:child_process"
import { once } from "node:events"
import { mkdtemp, readFile, rm } from "node:fs/promises"
import { createServer } from "node:http"
import { tmpdir } from "node:os"
import { extname, join } from "node:path"
import { setTimeout as sleep } from "node:timers/promises"

const patienceMs = 120_000
const types = { ".html": "text/html", ".js": "text/javascript", ".css": "text/css" }

async function serve(site) {
  const server = createServer((request, response) => {
    const file = join(site, request.url === "/" ? "index.html" : request.url)
    readFile(file).then(
      body => response.setHeader("content-type", types[extname(file)] ?? "").end(body),
      () => response.writeHead(404).end(),
    )
  })

  await once(server.listen(0, "127.0.0.1"), "listening")
  return server
}

// Returns a function that sends a DevTools command, and gives its result.
function connect(chromium) {
  const waiting = new Map()
  let lastId = 0, unread = ""
  chromium.stdio[4].setEncoding("utf8").on("data", text => {
    const messages = (unread + text).split("\0")
    unread = messages.pop()
    for (const message of messages.map(json => JSON.parse(json))) waiting.get(message.id)?.(message)
  })

  return (method, params, sessionId) => new Promise((resolve, reject) => {
    waiting.set(++lastId, ({ result, error }) => error ? reject(new Error(error.message)) : resolve(result))
    chromium.stdio[3].write(JSON.stringify({ id: lastId, method, params, sessionId }) + "\0")
  })
}

class Tab {
  constructor(send) { this.send = send }

  // Calls a function in the page.
  async run(code, ...values) {
    const expression = `(${code})(...${JSON.stringify(values)})`
    const { result, exceptionDetails } = await this.send("Runtime.evaluate", { expression, returnByValue: true })
    if (exceptionDetails) throw new Error(exceptionDetails.exception.description)
    return result.value
  }

  // Nothing can be asked in the middle of a reload, so that counts as "not yet".
  async until(condition, ...values) {
    const deadline = Date.now() + patienceMs
    while (!await this.run(condition, ...values).catch(() => false)) {
      if (Date.now() > deadline) throw new Error(`never true: ${condition} of ${values}`)
      await sleep(20)
    }
  }

  click(label) {
    return this.run(name => [...document.querySelectorAll("button")]
      .find(button => (button.ariaLabel ?? button.textContent) === name).click(), label)
  }

  type(selector, text) {
    return this.run((field, value) => {
      Object.assign(document.querySelector(field), { value }).dispatchEvent(new Event("input", { bubbles: true }))
    }, selector, text)
  }

  resize(width, height) {
    return this.send("Emulation.setDeviceMetricsOverride", { width, height, deviceScaleFactor: 1, mobile: false })
  }
}

// Gives `test` a tab of a new browser, at the site that $SITE names.
export async function inNewBrowser(test) {
  const server = await serve(process.env.SITE)
  const profile = await mkdtemp(join(tmpdir(), "rainbows-"))
  const flags = ["--headless", "--remote-debugging-pipe", `--user-data-dir=${profile}`]
  if (process.env.STET_NO_BROWSER_SANDBOX === "1") flags.push("--no-sandbox")
  const chromium = spawn(process.env.CHROME_PATH ?? "chromium", flags, {
    stdio: ["ignore", "ignore", "ignore", "pipe", "pipe"],
  })

  const send = connect(chromium), exit = once(chromium, "exit")
  try {
    const { targetId } = await send("Target.createTarget", { url: "about:blank" })
    const { sessionId } = await send("Target.attachToTarget", { targetId, flatten: true })
    const tab = new Tab((method, params) => send(method, params, sessionId))
    await tab.resize(1280, 800)
    await tab.send("Page.navigate", { url: `http://127.0.0.1:${server.address().port}/` })
    await tab.until(() => document.querySelector("canvas").width > 300)
    await test(tab)
  } finally {
    send("Browser.close")
    await exit
    server.close()
    await rm(profile, { recursive: true, maxRetries: 10 })
  }
}
