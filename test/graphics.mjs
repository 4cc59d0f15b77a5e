#!/usr/bin/env node
// The map comes back by itself when the browser restarts its graphics. A page test can't wipe a
// canvas, so this drives Chromium through DevTools.
import assert from "node:assert/strict"
import { spawn } from "node:child_process"
import { once } from "node:events"
import { mkdtemp, readFile, rm } from "node:fs/promises"
import { createServer } from "node:http"
import { tmpdir } from "node:os"
import { extname, join } from "node:path"
import { setTimeout as sleep } from "node:timers/promises"

const types = { ".html": "text/html", ".js": "text/javascript", ".css": "text/css" }
const server = createServer(async (request, response) => {
  const path = new URL(request.url, origin).pathname.replace(/\/$/, "/index.html")
  const body = await readFile(join(process.env.SITE, path)).catch(() => null)
  response.writeHead(body ? 200 : 404, { "content-type": types[extname(path)] ?? "text/plain" })
  response.end(body)
}).listen(0, "127.0.0.1")
await once(server, "listening")
const origin = `http://127.0.0.1:${server.address().port}`

let chromium, sessionId, lastId = 0
const waiting = new Map()

async function inChromium(flags, test) {
  const profile = await mkdtemp(join(tmpdir(), "glacier-"))
  chromium = spawn(process.env.CHROME_PATH ?? "chromium", [
    "--headless", "--remote-debugging-pipe", `--user-data-dir=${profile}`, ...flags,
    // Root can't have Chromium's sandbox.
    ...(process.getuid() === 0 ? ["--no-sandbox"] : []),
  ], { stdio: ["ignore", "ignore", "ignore", "pipe", "pipe"] })

  let unread = ""
  chromium.stdio[4].on("data", chunk => {
    const messages = (unread + chunk).split("\0")
    unread = messages.pop()
    for (const message of messages.map(it => JSON.parse(it))) waiting.get(message.id)?.(message)
  })

  const watchdog = setTimeout(() => assert.fail("Chromium hung"), 240_000)
  try {
    const { targetId } = await send("Target.createTarget", { url: "about:blank" })
    sessionId = (await send("Target.attachToTarget", { targetId, flatten: true })).sessionId
    await test()
  } finally {
    send("Browser.close")
    await once(chromium, "exit")
    clearTimeout(watchdog)
    await rm(profile, { recursive: true, force: true, maxRetries: 10 })
  }
}

async function send(method, params = {}) {
  const id = ++lastId, to = /^(Browser|Target)/.test(method) ? {} : { sessionId }
  chromium.stdio[3].write(JSON.stringify({ id, method, params, ...to }) + "\0")
  const reply = await new Promise(resolve => waiting.set(id, resolve))
  assert.ifError(reply.error ?? reply.result.exceptionDetails)
  return reply.result
}

async function inPage(expression) {
  return (await send("Runtime.evaluate", { expression, returnByValue: true })).result.value
}

async function until(what, condition) {
  const deadline = Date.now() + 30_000
  while (!(await condition())) {
    assert(Date.now() < deadline, `gave up waiting until ${what}`)
    await sleep(200)
  }
}

// This runs in the page. It gives the pixels of all the canvases, laid over black.
function pixels() {
  const canvases = [...document.querySelectorAll("canvas")], { width, height } = canvases[0]
  const pen = new OffscreenCanvas(width, height).getContext("2d", { willReadFrequently: true })
  pen.fillRect(0, 0, width, height)
  for (const canvas of canvases) pen.drawImage(canvas, 0, 0)
  return pen.getImageData(0, 0, width, height).data
}

// The most that any color of the map has changed since it was remembered, out of 255.
function change() {
  return inPage(`(${pixels})().reduce((most, it, i) => Math.max(most, Math.abs(it - before[i])), 0)`)
}

async function rememberStillMap() {
  await until("the map is still", async () => {
    await inPage(`void (window.before = (${pixels})())`)
    await sleep(1000)
    return (await change()) === 0
  })
}

async function open(address, width, height) {
  const device = { width, height, deviceScaleFactor: 1, mobile: false }
  await send("Emulation.setDeviceMetricsOverride", device)
  await send("Page.navigate", { url: origin + address })
  await until("the page opens", () => inPage(`!!document.querySelector("#scene")`))
}

async function press(...keys) {
  for (const key of keys) {
    for (const type of ["keyDown", "keyUp"]) await send("Input.dispatchKeyEvent", { type, key })
  }
}

async function testRestart() {
  await open("/?valley=1", 568, 320)
  await send("Emulation.setTouchEmulationEnabled", { enabled: true })
  await press("1", "1", "3")
  await until("the game is won", () => inPage(`!!document.querySelector("#result")`))
  await rememberStillMap()
  await inPage(`var restored = 0; addEventListener("contextrestored", () => restored++, true)`)
  await send("Browser.crashGpuProcess")
  await until("the browser gives both canvases back", () => inPage("restored >= 2"))

  // A GPU doesn't always smooth the same edges in the same way, and has differed by up to 32.
  await until("the map is as it was after a restart", async () => (await change()) <= 64)
}

// Whatever the map shows, any one canvas can be wiped and given back, as often as the browser likes.
async function testEachCanvas() {
  for (const [address, width, height, ...keys] of [
    ["/?valley=12&run=SMWM", 1280, 800],
    ["/?valley=12&run=SMWMSWMS", 390, 800, "Home", "1", "1"],
    ["/?valley=500", 667, 375, "2", "3", "z"],
  ]) {
    await open(address, width, height)
    await press(...keys)
    await rememberStillMap()
    const count = await inPage(`document.querySelectorAll("canvas").length`)
    for (let turn = 0; turn < 2 * count; turn++) {
      await inPage(`{
        const canvas = document.querySelectorAll("canvas")[${turn % count}]
        canvas.dispatchEvent(new Event("contextlost"))
        canvas.getContext("2d").reset()
        canvas.dispatchEvent(new Event("contextrestored"))
      }`)
      await until(`${address} is as it was after wipe ${turn}`, async () => (await change()) === 0)
    }
  }
}

// SwiftShader stands in for a GPU.
const gpu = [
  "--use-angle=swiftshader", "--enable-unsafe-swiftshader", "--ignore-gpu-blocklist",
  "--enable-gpu-rasterization",
]

await inChromium(["--disable-gpu"], testEachCanvas)
await inChromium(gpu, testRestart)
server.close()
