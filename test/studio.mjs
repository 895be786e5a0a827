// Plays the built page in Chromium, and records what would have reached the loudspeakers.
import { launch, serve } from "./chromium.mjs"
import { Sound, sampleRate } from "./sound.mjs"

// This runs in the page, before the page's own script. It gives the page an audio context that
// renders to memory, and runs the frames by that context's clock. So a recording is the same
// however busy the machine is.
function installTape(sampleRate, seconds) {
  const context = new OfflineAudioContext(2, seconds * sampleRate, sampleRate)
  const roll = context.resume.bind(context)
  const frameSeconds = 1024 / sampleRate
  let rendering, frames = 0, lockedFrames = 0, wantFrame = [], state = "suspended"

  // As on a phone, there's no sound until the page asks for it.
  Object.defineProperty(context, "state", { get: () => state })
  context.resume = async () => { if (!tape.isLocked) state = "running" }
  window.AudioContext = function () { return context }
  window.requestAnimationFrame = callback => wantFrame.push(callback)

  // Every run gets the same jam.
  let seed = 1
  crypto.getRandomValues = array => {
    const bytes = new Uint8Array(array.buffer, array.byteOffset, array.byteLength)
    for (const at of bytes.keys()) bytes[at] = seed = (seed * 48271) % 2147483647
    return array
  }

  async function runFrame() {
    const time = context.currentTime + lockedFrames * frameSeconds
    for (const callback of wantFrame.splice(0)) callback(time * 1000)
    await scheduler.postTask(() => {})
  }

  window.tape = {
    isLocked: false,

    // While the sound is locked, its clock stands still and the frames go on.
    async unlockAfter(seconds) {
      for (let passed = 0; passed < seconds; passed += frameSeconds) {
        lockedFrames++
        await runFrame()
      }

      tape.isLocked = false
    },

    async runUntil(time, hasFrames) {
      while (context.currentTime < time) {
        const paused = context.suspend(++frames * frameSeconds)
        if (rendering) roll()
        else rendering = context.startRendering()
        await paused
        if (hasFrames) await runFrame()
      }

      return context.currentTime
    },

    async finish() {
      roll()
      const buffer = await rendering
      return [0, 1].map(channel => {
        const samples = buffer.getChannelData(channel)
        if (state !== "running") samples.fill(0)
        return new Uint8Array(samples.buffer).toBase64()
      })
    },
  }
}

export async function openStudio(site) {
  const [url, browser] = await Promise.all([serve(site), launch()])

  // Opens the page with this many seconds of tape.
  async function record(seconds) {
    const { targetId } = await browser.send("Target.createTarget", { url: "about:blank" })
    const { sessionId } = await browser.send("Target.attachToTarget", { targetId, flatten: true })
    const page = new Page((method, params) => browser.send(method, params, sessionId))
    await page.load(url, seconds)
    return page
  }

  return { record, close: browser.close }
}

const callOf = (code, args) => `(${code})(...${JSON.stringify(args)})`

// Each has its code, its number, and what it types.
const namedKeys = {
  " ": ["Space", 32, " "],
  Enter: ["Enter", 13, "\r"],
  Escape: ["Escape", 27],
  ArrowDown: ["ArrowDown", 40],
  F4: ["F4", 115],
}

class Page {
  // How far the tape has run, in seconds.
  now = 0

  constructor(send) { this.send = send }

  async load(url, seconds) {
    await this.resize(1280, 800)
    await this.send("Page.enable")
    const source = callOf(installTape, [sampleRate, seconds])
    await this.send("Page.addScriptToEvaluateOnNewDocument", { source })
    await this.send("Page.navigate", { url })
    await this.run(async () => {
      while (!document.querySelector(".car")) await new Promise(go => setTimeout(go, 10))

      // With the lights off their timer, the cars stay where a test found them.
      document.querySelector("[role=switch]").click()
    })

    await this.wait(0.3)
  }

  resize(width, height) {
    const screen = { width, height, deviceScaleFactor: 1, mobile: false }
    return this.send("Emulation.setDeviceMetricsOverride", screen)
  }

  addTouchScreen() {
    return this.send("Emulation.setTouchEmulationEnabled", { enabled: true, maxTouchPoints: 5 })
  }

  // Calls a function in the page.
  async run(code, ...args) {
    const call = { expression: callOf(code, args), awaitPromise: true, returnByValue: true }
    const { result, exceptionDetails } = await this.send("Runtime.evaluate", call)
    if (exceptionDetails) throw new Error(result.description)
    return result.value
  }

  wait(seconds) { return this.#runTape(seconds, true) }

  // The sound goes on while the page is too busy to have any frames.
  stall(seconds) { return this.#runTape(seconds, false) }

  async #runTape(seconds, hasFrames) {
    this.now = await this.run((...args) => tape.runUntil(...args), this.now + seconds, hasFrames)
  }

  // A phone refuses to start the sound until the first finger lifts.
  lockSound() { return this.run(() => { tape.isLocked = true }) }
  unlockSoundAfter(seconds) { return this.run(seconds => tape.unlockAfter(seconds), seconds) }

  // A key is a letter, a digit or one of `namedKeys`. `more` has other fields for DevTools' event.
  keyDown(key, more) { return this.#key("keyDown", key, more) }
  keyUp(key, more) { return this.#key("keyUp", key, more) }

  async press(key, more) {
    await this.keyDown(key, more)
    await this.keyUp(key, more)
  }

  #key(type, key, more) {
    const capital = key.toUpperCase()
    const [code, windowsVirtualKeyCode, text] =
      namedKeys[key] ?? [/\d/.test(key) ? `Digit${key}` : `Key${capital}`, capital.charCodeAt(0), key]
    return this.send("Input.dispatchKeyEvent", { type, key, code, windowsVirtualKeyCode, text, ...more })
  }

  // Where an element is in the window.
  box(selector) {
    return this.run(selector => document.querySelector(selector).getBoundingClientRect().toJSON(), selector)
  }

  texts(selector) {
    return this.run(selector => [...document.querySelectorAll(selector)].map(found => found.textContent), selector)
  }

  // Picks an option of a list, without opening it.
  choose(selector, value) {
    return this.run((selector, value) => {
      const list = document.querySelector(selector)
      list.value = value
      list.dispatchEvent(new Event("change", { bubbles: true }))
    }, selector, value)
  }

  // This and `finger` give a pointer, which goes down, moves and comes up at points of the window.
  mouse(button = "left") {
    const step = type => (x, y) => this.send("Input.dispatchMouseEvent", { type, x, y, button, clickCount: 1 })
    return { down: step("mousePressed"), move: step("mouseMoved"), up: step("mouseReleased") }
  }

  finger(id = 1) {
    const step = type => (x, y) => this.send("Input.dispatchTouchEvent", { type, touchPoints: [{ id, x, y }] })
    return { down: step("touchStart"), move: step("touchMove"), up: step("touchEnd") }
  }

  async movePigeon(x, y) {
    const point = await this.run((x, y) => {
      const toWindow = document.querySelector("#traffic").getScreenCTM()
      return new DOMPoint(x, y).matrixTransform(toWindow).toJSON()
    }, x, y)

    await this.mouse().down(point.x, point.y)
    await this.mouse().up(point.x, point.y)
  }

  setVolume(percent) {
    return this.run(percent => {
      const slider = document.querySelector("[aria-label=Volume]")
      slider.value = percent
      slider.dispatchEvent(new Event("input", { bubbles: true }))
    }, percent)
  }

  // The cars in the picture. To narrow them down, pass a class, as in ".honking".
  cars(only = "") {
    return this.run(only => [...document.querySelectorAll(`.car${only}`)].map(car => {
      const { e: x, f: y } = car.transform.baseVal[0].matrix
      return { id: car.id, note: car.querySelector(".roundel").textContent, x, y }
    }), only)
  }

  // Runs the tape to its end, with no more frames, and closes the page.
  async finish() {
    const channels = await this.run(() => tape.finish())
    await this.send("Page.close")
    const decode = text => new Float32Array(new Uint8Array(Buffer.from(text, "base64")).buffer)
    return new Sound(...channels.map(decode))
  }
}
