// Opens the built site in Chromium, with scrollbars that take up room, as page tests can't.
const { spawn } = require("node:child_process")
const fs = require("node:fs")
const http = require("node:http")
const os = require("node:os")
const path = require("node:path")

const types = { ".html": "text/html", ".js": "text/javascript", ".svg": "image/svg+xml" }

function serveSite(request, response) {
  const name = new URL(request.url, "http://site").pathname.replace(/\/$/, "/index.html")
  fs.readFile(path.join(process.env.SITE, name), (error, body) => {
    response.writeHead(error ? 404 : 200, { "content-type": types[path.extname(name)] ?? "" })
    response.end(body)
  })
}

// Returns a function that sends a DevTools command down the browser's pipes, and awaits its answer.
function connect(browser) {
  const waiting = new Map()
  let unread = "", lastId = 0
  browser.stdio[4].setEncoding("utf8").on("data", text => {
    const messages = (unread + text).split("\0")
    unread = messages.pop()
    for (const message of messages.map(json => JSON.parse(json))) waiting.get(message.id)?.(message)
  })

  return (method, params, sessionId) => new Promise((resolve, reject) => {
    waiting.set(++lastId, ({ result, error }) => error ? reject(new Error(error.message)) : resolve(result))
    browser.stdio[3].write(JSON.stringify({ id: lastId, method, params, sessionId }) + "\0")
  })
}

// Runs `steps` with a function that opens an address in a window of that size, with nothing saved.
exports.withChromium = async steps => {
  const server = http.createServer(serveSite)
  await new Promise(resolve => server.listen(0, "127.0.0.1", resolve))
  const profile = fs.mkdtempSync(path.join(os.tmpdir(), "chromium-"))

  // Root can't have Chromium's sandbox.
  const flags = ["--headless", "--remote-debugging-pipe", `--user-data-dir=${profile}`]
  if (process.getuid?.() === 0) flags.push("--no-sandbox")
  const stdio = ["ignore", "ignore", "ignore", "pipe", "pipe"]
  const browser = spawn(process.env.CHROME_PATH ?? "chromium", flags, { stdio })
  const hasExited = new Promise(resolve => browser.on("exit", resolve))
  const command = connect(browser)

  async function open(address, width, height) {
    const context = await command("Target.createBrowserContext")
    const { targetId } = await command("Target.createTarget", { url: "about:blank", ...context })
    const { sessionId } = await command("Target.attachToTarget", { targetId, flatten: true })
    const send = (method, params) => command(method, params, sessionId)
    await send("Emulation.setDeviceMetricsOverride", { width, height, deviceScaleFactor: 1, mobile: false })
    await send("Page.navigate", { url: `http://127.0.0.1:${server.address().port}${address}` })
    return { send, close: () => command("Target.disposeBrowserContext", context) }
  }

  try {
    await steps(open)
  } finally {
    command("Browser.close")
    await hasExited
    server.close()
    fs.rmSync(profile, { recursive: true, force: true, maxRetries: 10 })
  }
}
