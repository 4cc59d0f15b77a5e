#!/usr/bin/env node
// The map comes back by itself when the browser restarts its graphics. A page test can't wipe a
// canvas, so this drives Chromium through DevTools.
import assert from "node:assert/strict"
import { spawn } from "node:child_process"
import { once } from "node:events"
import { mkdtemp, readFile, rm } from "node:fs/promises"
import { createServer } from "node:http"
import { tmpdir } from "node:os"
import { extname, join } from "node:path"
import { setTimeout as sleep } from "node:timers/promises"

const types = { ".html": "text/html", ".js": "text/javascript", ".css": "text/css" }
const server = createServer(async (request, response) => {
  const path = new URL(request.url, process.env.URL).pathname.replace(/\/$/, "/index.html")
  const body = await readFile(join(process.env.SITE, path)).catch(() => null)
  response.writeHead(body ? 200 : 404, { "content-type": types[extname(path)] ?? "text/plain" })
  response.end(body)
}).listen(process.env.PORT, "127.0.0.1")

// SwiftShader stands in for a GPU. Root can't have Chromium's sandbox.
const profile = await mkdtemp(join(tmpdir(), "glacier-"))
const chromium = spawn(process.env.CHROME_PATH ?? "chromium", [
  "--headless", "--remote-debugging-pipe", `--user-data-dir=${profile}`, "--use-angle=swiftshader",
  "--ignore-gpu-blocklist", "--enable-gpu-rasterization", "--enable-unsafe-swiftshader",
  ...(process.getuid() === 0 ? ["--no-sandbox"] : []),
], { stdio: ["ignore", "ignore", "ignore", "pipe", "pipe"] })

const waiting = new Map()
let unread = "", lastId = 0, sessionId
chromium.stdio[4].on("data", chunk => {
  const messages = (unread + chunk).split("\0")
  unread = messages.pop()
  for (const message of messages.map(it => JSON.parse(it))) waiting.get(message.id)?.(message)
})

async function send(method, params = {}) {
  const id = ++lastId, to = method.startsWith("Browser.") ? {} : { sessionId }
  chromium.stdio[3].write(JSON.stringify({ id, method, params, ...to }) + "\0")
  const reply = await new Promise(resolve => waiting.set(id, resolve))
  assert.ifError(reply.error ?? reply.result.exceptionDetails)
  return reply.result
}

async function inPage(expression) {
  return (await send("Runtime.evaluate", { expression, returnByValue: true })).result.value
}

async function until(what, condition) {
  const deadline = Date.now() + 30_000
  while (!(await condition())) {
    assert(Date.now() < deadline, `gave up waiting until ${what}`)
    await sleep(200)
  }
}

const picture = () => inPage(`[...document.querySelectorAll("canvas")].map(it => it.toDataURL()) + ""`)

// The map's picture, once it has stopped changing.
async function stillPicture() {
  let last
  await until("the map is still", async () => {
    await sleep(700)
    return last === (last = await picture())
  })
  return last
}

async function open(address, width, height) {
  await send("Emulation.setDeviceMetricsOverride", { width, height, deviceScaleFactor: 1, mobile: false })
  await send("Page.navigate", { url: process.env.URL + address })
  await until("the page opens", () => inPage(`!!document.querySelector("#scene")`))
}

async function press(...keys) {
  for (const key of keys) {
    for (const type of ["keyDown", "keyUp"]) await send("Input.dispatchKeyEvent", { type, key })
  }
}

async function testRestart() {
  await open("/?valley=1", 568, 320)
  await send("Emulation.setTouchEmulationEnabled", { enabled: true })
  await press("1", "1", "3")
  await until("the game is won", () => inPage(`!!document.querySelector("#result")`))
  const before = await stillPicture()
  await inPage(`var restored = 0; addEventListener("contextrestored", () => restored++, true)`)
  await send("Browser.crashGpuProcess")
  await until("the browser gives both canvases back", () => inPage("restored >= 2"))
  await until("the map is as it was after a restart", async () => (await picture()) === before)
}

// Whatever the map shows, any one canvas can be wiped and given back, as often as the browser likes.
async function testEachCanvas() {
  for (const [address, width, height, ...keys] of [
    ["/?valley=12&run=SMWM", 1280, 800],
    ["/?valley=12&run=SMWMSWMS", 390, 800, "Home", "1", "1"],
    ["/?valley=500", 667, 375, "2", "3", "z"],
  ]) {
    await open(address, width, height)
    await press(...keys)
    const before = await stillPicture(), count = await inPage(`document.querySelectorAll("canvas").length`)
    for (let turn = 0; turn < 2 * count; turn++) {
      await inPage(`{
        const canvas = document.querySelectorAll("canvas")[${turn % count}]
        canvas.dispatchEvent(new Event("contextlost"))
        canvas.getContext("2d").reset()
        canvas.dispatchEvent(new Event("contextrestored"))
      }`)
      await until(`canvas ${turn % count} of ${address} is as it was`, async () => (await picture()) === before)
    }
  }
}

const watchdog = setTimeout(() => { chromium.kill(); assert.fail("Chromium hung") }, 240_000)
try {
  const { targetId } = await send("Target.createTarget", { url: "about:blank" })
  sessionId = (await send("Target.attachToTarget", { targetId, flatten: true })).sessionId
  await testEachCanvas()
  await testRestart()
} finally {
  send("Browser.close")
  await once(chromium, "exit")
  clearTimeout(watchdog)
  server.close()
  await rm(profile, { recursive: true, force: true, maxRetries: 10 })
}
