// Opens the built site in Chromium, for what a page test can't see, hear, time or set.
import { spawn } from "node:child_process"
import { once } from "node:events"
import { mkdtemp, readFile, rm } from "node:fs/promises"
import { createServer } from "node:http"
import { tmpdir } from "node:os"
import { extname, join } from "node:path"
import { setTimeout as sleep } from "node:timers/promises"

const types = { ".html": "text/html", ".js": "text/javascript", ".svg": "image/svg+xml" }
const keys = { "<": "ArrowLeft", ">": "ArrowRight", "^": "ArrowUp", v: "ArrowDown", ".": " ", h: "h" }

export async function until(condition) {
  const deadline = Date.now() + 60_000
  while (!(await condition())) {
    if (Date.now() > deadline) throw new Error(`this never came true: ${condition}`)
    await sleep(50)
  }
}

// Gives `steps` a function that opens an address in a tab with storage of its own.
export async function withChromium(steps) {
  const server = await serveSite()
  const profile = await mkdtemp(join(tmpdir(), "midnight-"))
  const flags = [
    "--headless",
    "--mute-audio",
    "--remote-debugging-pipe",
    "--disable-background-networking",
    "--disable-background-timer-throttling",
    "--force-prefers-reduced-motion",
    `--user-data-dir=${profile}`,
  ]
  if (process.env.STET_NO_BROWSER_SANDBOX) flags.push("--no-sandbox")
  const program = process.env.CHROME_PATH ?? process.env.CHROME ?? "chromium"
  const stdio = ["ignore", "ignore", "ignore", "pipe", "pipe"]
  const chromium = spawn(program, flags, { stdio, timeout: 300_000 })
  const exit = once(chromium, "exit")
  const send = connect(chromium)
  try {
    const origin = `http://127.0.0.1:${server.address().port}`
    await steps(address => openTab(send, origin + address))
  } finally {
    send("Browser.close").catch(() => {})
    await exit
    server.close()
    await rm(profile, { recursive: true, force: true, maxRetries: 10 })
  }
}

async function serveSite() {
  const server = createServer((request, response) => {
    const path = new URL(request.url, "http://site").pathname.replace(/\/$/, "/index.html")
    readFile(join(process.env.SITE, path)).then(
      body => response.writeHead(200, { "content-type": types[extname(path)] ?? "" }).end(body),
      () => response.writeHead(404).end(),
    )
  })

  await once(server.listen(0, "127.0.0.1"), "listening")
  return server
}

// On these pipes, each message of the DevTools protocol ends with a zero byte.
function connect(chromium) {
  const waiting = new Map()
  let unread = ""
  let lastId = 0
  chromium.stdio[4].setEncoding("utf8").on("data", text => {
    const messages = (unread + text).split("\0")
    unread = messages.pop()
    for (const reply of messages.map(message => JSON.parse(message))) waiting.get(reply.id)?.(reply)
  })

  const gone = { error: { message: "Chromium has gone" } }
  chromium.on("exit", () => waiting.forEach(answer => answer(gone)))
  return async (method, params = {}, sessionId) => {
    const id = ++lastId
    chromium.stdio[3].write(JSON.stringify({ id, method, params, sessionId }) + "\0")
    const reply = await new Promise(answer => waiting.set(id, answer))
    if (reply.error) throw new Error(`${method}: ${reply.error.message}`)
    return reply.result
  }
}

async function openTab(sendToBrowser, url) {
  const { browserContextId } = await sendToBrowser("Target.createBrowserContext")
  const blank = { url: "about:blank", browserContextId }
  const { targetId } = await sendToBrowser("Target.createTarget", blank)
  const { sessionId } = await sendToBrowser("Target.attachToTarget", { targetId, flatten: true })
  const send = (method, params) => sendToBrowser(method, params, sessionId)
  const tab = {
    // Calls a function in the page. Its arguments and result go as JSON.
    async run(code, ...args) {
      const expression = `(${code})(...${JSON.stringify(args)})`
      const options = { expression, awaitPromise: true, returnByValue: true }
      const reply = await send("Runtime.evaluate", options)
      if (reply.exceptionDetails) throw new Error(reply.exceptionDetails.exception.description)
      return reply.result.value
    },

    waitFor: selector => until(() => tab.run(it => document.querySelector(it) !== null, selector)),

    async visit(address) {
      await tab.run(() => document.body.replaceChildren())
      await send("Page.navigate", { url: new URL(address, url).href })
      await tab.waitFor(".target, .spot")
    },

    // The font is the browser's own setting, in pixels.
    async resize(width, height, font) {
      await send("Page.setFontSizes", { fontSizes: { standard: font } })
      await send("Emulation.setDeviceMetricsOverride", { width, height, deviceScaleFactor: 1, mobile: false })
    },

    setTouchScreen: enabled => send("Emulation.setTouchEmulationEnabled", { enabled }),

    // Scrolls to an element, and clicks whatever is on top at its middle.
    async click(selector) {
      const { x, y } = await tab.run(bringIntoView, selector)
      for (const type of ["mousePressed", "mouseReleased"]) {
        await send("Input.dispatchMouseEvent", { type, x, y, button: "left", clickCount: 1 })
      }
    },

    // Presses the keys for moves such as ">>v.", where h asks for a hint.
    async play(moves) {
      for (const move of moves) {
        await send("Input.dispatchKeyEvent", { type: "keyDown", key: keys[move] })
        await send("Input.dispatchKeyEvent", { type: "keyUp", key: keys[move] })
      }
    },

    // The color on the screen, as [red, green, blue], at each [x, y] in the board's own units.
    async colorsAt(points) {
      const { data } = await send("Page.captureScreenshot")
      return tab.run(readPixels, data, points)
    },
  }

  const screen = { width: 1280, height: 800, deviceScaleFactor: 2, mobile: false }
  await send("Emulation.setDeviceMetricsOverride", screen)
  await send("Page.navigate", { url })
  await tab.waitFor(".target, .spot")
  return tab
}

// These run in the page.
function bringIntoView(selector) {
  const element = document.querySelector(selector)
  element.scrollIntoView({ block: "nearest" })
  const { x, y, width, height } = element.getBoundingClientRect()
  return { x: x + width / 2, y: y + height / 2 }
}

async function readPixels(png, points) {
  const bytes = Uint8Array.from(atob(png), it => it.charCodeAt(0))
  const picture = await createImageBitmap(new Blob([bytes]))
  const pen = new OffscreenCanvas(picture.width, picture.height).getContext("2d")
  pen.drawImage(picture, 0, 0)
  const toScreen = document.querySelector(".stage .board").getScreenCTM()
  return points.map(([x, y]) => {
    const at = new DOMPoint(x, y).matrixTransform(toScreen)
    const pixel = pen.getImageData(at.x * devicePixelRatio, at.y * devicePixelRatio, 1, 1)
    return [...pixel.data.slice(0, 3)]
  })
}
