// Opens the built site in Chromium, and drives it through the DevTools protocol.
import { spawn } from "node:child_process"
import { once } from "node:events"
import { mkdtemp, readFile, rm } from "node:fs/promises"
import { createServer } from "node:http"
import { tmpdir } from "node:os"
import { extname, join } from "node:path"

const types = { ".html": "text/html", ".js": "text/javascript", ".css": "text/css" }

async function serve(site) {
  const server = createServer(async (request, response) => {
    const { pathname } = new URL(request.url, "http://127.0.0.1")
    const file = join(site, pathname === "/" ? "index.html" : pathname)
    const body = await readFile(file).catch(() => null)
    response.writeHead(body ? 200 : 404, { "content-type": types[extname(file)] ?? "text/plain" })
    response.end(body)
  })
  await once(server.listen(0, "127.0.0.1"), "listening")
  return server
}

async function launch(profile) {
  const { CHROME, CHROME_PATH, STET_NO_BROWSER_SANDBOX } = process.env
  const flags = ["--headless", "--remote-debugging-pipe", `--user-data-dir=${profile}`]
  if (STET_NO_BROWSER_SANDBOX === "1") flags.push("--no-sandbox")

  const names = ["chromium", "chromium-browser", "google-chrome", "chrome-headless-shell"]
  for (const name of [CHROME, CHROME_PATH, ...names].filter(Boolean)) {
    const browser = spawn(name, flags, { stdio: ["ignore", "ignore", "ignore", "pipe", "pipe"] })
    if (await once(browser, "spawn").catch(() => false)) return browser
  }
  throw new Error("Chromium isn't on the PATH. Set CHROME_PATH, and pass it with --script-env.")
}

// Returns a function that sends a command and waits for its result. Each message ends with a NUL.
function connect(browser) {
  const waiting = new Map()
  let lastId = 0
  let unread = ""
  browser.stdio[4].setEncoding("utf8").on("data", chunk => {
    const messages = chunk.split("\0")
    messages[0] = unread + messages[0]
    unread = messages.pop()
    for (const reply of messages.map(text => JSON.parse(text))) waiting.get(reply.id)?.(reply)
  })
  browser.on("exit", () => waiting.forEach(answer => answer({ error: { message: "it quit" } })))

  return async (method, params = {}, sessionId) => {
    const id = ++lastId
    browser.stdio[3].write(JSON.stringify({ id, method, params, sessionId }) + "\0")
    const { result, error } = await new Promise(answer => waiting.set(id, answer))
    if (error) throw new Error(`Chromium couldn't ${method}: ${error.message}`)
    return result
  }
}

// A tab's `run` calls a function in the page, so that function can't use anything around it.
export async function openBrowser() {
  const profile = await mkdtemp(join(tmpdir(), "herd-"))
  const browser = await launch(profile)
  const server = await serve(process.env.SITE)
  const command = connect(browser)

  return {
    address: `http://127.0.0.1:${server.address().port}/`,

    // Each tab has storage of its own.
    async openTab() {
      const { browserContextId } = await command("Target.createBrowserContext")
      const target = await command("Target.createTarget", { url: "about:blank", browserContextId })
      const { sessionId } = await command("Target.attachToTarget", { ...target, flatten: true })
      const send = (method, params) => command(method, params, sessionId)
      async function run(code, ...values) {
        const expression = `(${code})(...${JSON.stringify(values)})`
        const options = { expression, awaitPromise: true, returnByValue: true }
        const { result, exceptionDetails } = await send("Runtime.evaluate", options)
        if (exceptionDetails) throw new Error(exceptionDetails.exception.description)
        return result.value
      }
      return { send, run }
    },

    async close() {
      const exited = once(browser, "exit")
      browser.kill()
      await exited
      server.close()
      await rm(profile, { recursive: true, force: true, maxRetries: 5 })
    },
  }
}
