// Opens the built site in Chromium as a phone whose processor can be slowed. Stet's own page tests
// wait for the page after each step, so they can't press while it's busy.
import { spawn, spawnSync } from "node:child_process"
import { existsSync, mkdtempSync, readFileSync, rmSync, statSync, writeFileSync } from "node:fs"
import { createServer } from "node:http"
import { tmpdir } from "node:os"
import { extname, join } from "node:path"
import { setTimeout as sleep } from "node:timers/promises"

const types = { ".html": "text/html", ".js": "text/javascript", ".css": "text/css" }

function serve(site) {
  const server = createServer((request, response) => {
    const asked = join(site, new URL(request.url, "http://localhost").pathname)
    const file = existsSync(asked) && statSync(asked).isFile() ? asked : join(site, "index.html")
    response.setHeader("content-type", types[extname(file)] ?? "application/octet-stream")
    response.end(readFileSync(file))
  })

  return new Promise(done => server.listen(0, "127.0.0.1", () => done(server)))
}

// Returns a function that sends one command of the DevTools protocol, and gives its answer.
function connect(chromium) {
  const waiting = new Map()
  let lastId = 0, unread = ""
  chromium.stdio[4].setEncoding("utf8").on("data", text => {
    const messages = (unread + text).split("\0")
    unread = messages.pop()
    for (const message of messages.map(it => JSON.parse(it))) waiting.get(message.id)?.(message)
  })

  return (method, params = {}, sessionId) => new Promise((done, fail) => {
    waiting.set(++lastId, ({ result, error }) => error ? fail(new Error(error.message)) : done(result))
    chromium.stdio[3].write(JSON.stringify({ id: lastId, method, params, sessionId }) + "\0")
  })
}

// Runs `use` with a phone whose clock starts on `day`.
export async function withPhone(day, use) {
  const { CHROME, CHROME_PATH, SITE, SKIP_FILE } = process.env
  const program = [CHROME, CHROME_PATH, "chromium", "chromium-browser", "google-chrome"]
    .find(name => name && spawnSync(name, ["--version"]).status === 0)
  if (!program) return writeFileSync(SKIP_FILE, "It needs Chromium.")

  const server = await serve(SITE)
  const profile = mkdtempSync(join(tmpdir(), "phone-"))
  const flags = ["--headless", "--remote-debugging-pipe", `--user-data-dir=${profile}`]
  if (process.getuid?.() === 0) flags.push("--no-sandbox")  // Chromium has none for root.
  const chromium = spawn(program, flags, {
    stdio: ["ignore", "ignore", "ignore", "pipe", "pipe"],
    timeout: 10 * 60_000,
  })
  const exited = new Promise(done => chromium.on("exit", done))
  const command = connect(chromium)
  try {
    const { targetId } = await command("Target.createTarget", { url: "about:blank" })
    const { sessionId } = await command("Target.attachToTarget", { targetId, flatten: true })
    const send = (method, params) => command(method, params, sessionId)
    await send("Page.enable")
    await send("Emulation.setTouchEmulationEnabled", { enabled: true })
    await send("Page.addScriptToEvaluateOnNewDocument", {
      source: `{
        const now = Date.now, ahead = Date.parse("${day}T12:00") - now()
        Date.now = () => now() + ahead
      }`,
    })
    const phone = phoneFor(send, `http://127.0.0.1:${server.address().port}`)
    await phone.resize(375, 700)
    await use(phone)
  } finally {
    void command("Browser.close")
    await exited
    server.close()
    rmSync(profile, { recursive: true, force: true, maxRetries: 5 })
  }
}

function phoneFor(send, origin) {
  // Calls a function in the page.
  async function run(code, ...values) {
    const { result, exceptionDetails } = await send("Runtime.evaluate", {
      expression: `(${code})(...${JSON.stringify(values)})`, awaitPromise: true, returnByValue: true,
    })
    if (exceptionDetails) throw new Error(exceptionDetails.exception.description)
    return result.value
  }

  const slowDown = rate => send("Emulation.setCPUThrottlingRate", { rate })

  // Waits until the page has drawn all that it has been asked to.
  async function settle() {
    for (let frames = 0; frames < 3; frames++) await run(() => new Promise(requestAnimationFrame))
  }

  async function visit(address) {
    await send("Page.navigate", { url: origin + address })
    while (!await run(() => !!document.querySelector("h1")).catch(() => false)) await sleep(50)
    await settle()
  }

  // The page isn't told.
  const store = register => run(
    text => localStorage.setItem("register", text),
    JSON.stringify({ register }),
  )

  return {
    run, slowDown, store,

    resize: (width, height) => send("Emulation.setDeviceMetricsOverride", {
      width, height, deviceScaleFactor: 1, mobile: true,
    }),

    async open(address, register) {
      await slowDown(1)
      await visit("/nowhere")
      await store(register)
      await visit(address)
    },

    // Has the page take this many milliseconds longer over the next press, on any machine.
    stall: time => run(time => addEventListener("click", () => {
      const end = performance.now() + time
      while (performance.now() < end);
    }, { once: true }), time),

    saved: async () => JSON.parse(await run(() => localStorage.getItem("register"))).register,

    // Returns the middle of each of these buttons, after scrolling to the first.
    async aimAt(...labels) {
      const find = (labels, scrolls) => labels.map((label, at) => {
        const button = [...document.querySelectorAll("button")]
          .find(it => (it.ariaLabel ?? it.textContent) === label)
        if (scrolls && at === 0) button.scrollIntoView({ block: "center", behavior: "instant" })
        const box = button.getBoundingClientRect()
        return { x: box.x + box.width / 2, y: box.y + box.height / 2 }
      })

      await run(find, labels, true)
      await settle()
      return run(find, labels, false)
    },

    // Taps each point so many milliseconds after the start, whether or not the page is busy. Each
    // touch carries the time that it was due, so a busy test machine can't draw them apart.
    async tap(...taps) {
      const start = Date.now(), sent = []
      for (const [point, after] of taps) {
        for (const [type, touchPoints, due] of [
          ["touchStart", [point], start + after],
          ["touchEnd", [], start + after + 40],
        ]) {
          await sleep(due - Date.now())
          sent.push(send("Input.dispatchTouchEvent", { type, touchPoints, timestamp: due / 1000 }))
        }
      }

      await Promise.all(sent)
      await settle()
    },
  }
}
