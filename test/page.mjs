// Opens the built page in Chromium, and works it as a player would. Every script begins here.
// `stet test --scripts` runs them, with the site's folder in SITE.
import { after } from "node:test"
import { launch, serve } from "./chromium.mjs"
import { sampleRate } from "./sound.mjs"
import { installTape } from "./tape.mjs"

// If the page hangs, so would the script.
setTimeout(() => process.exit(1), 10 * 60_000).unref()

const [url, browser] = await Promise.all([serve(process.env.SITE), launch()])
after(browser.close)

const callOf = (code, args) => `(${code})(...${JSON.stringify(args)})`

// Each has its code, its number, and what it types.
const namedKeys = {
  " ": ["Space", 32, " "],
  Enter: ["Enter", 13, "\r"],
  Escape: ["Escape", 27],
  ArrowDown: ["ArrowDown", 40],
  F4: ["F4", 115],
}

export const middleOf = box => [box.left + box.width / 2, box.top + box.height / 2]

// The page that's open, if any.
let current

export class Page {
  // How far the tape has run, in seconds.
  now = 0

  // Opens the page in place of the last one, so a test has nothing to clear up. It has no saved loop
  // unless `keepsLoop` is set, and a test can wait for up to `seconds` in all.
  static async open({ size = [1280, 800], hasTouchScreen = false, keepsLoop = false, seconds = 30 } = {}) {
    if (!keepsLoop) await current?.run(() => localStorage.clear())
    await current?.send("Page.close")

    const { targetId } = await browser.send("Target.createTarget", { url: "about:blank" })
    const { sessionId } = await browser.send("Target.attachToTarget", { targetId, flatten: true })
    current = new this((method, params) => browser.send(method, params, sessionId))
    await current.#load(size, seconds)
    if (hasTouchScreen) await current.send("Emulation.setTouchEmulationEnabled", { enabled: true, maxTouchPoints: 5 })
    return current
  }

  constructor(send) { this.send = send }

  async #load(size, seconds) {
    await this.resize(...size)
    await this.send("Page.enable")
    const source = callOf(installTape, [sampleRate, seconds])
    await this.send("Page.addScriptToEvaluateOnNewDocument", { source })
    await this.send("Page.navigate", { url })
    await this.run(async () => {
      while (!document.querySelector(".car")) await new Promise(go => setTimeout(go, 10))
    })

    // With the lights off their timer, the cars stay where a test found them.
    await this.activate("[role=switch]")
    await this.wait(0.3)
  }

  resize(width, height) {
    const screen = { width, height, deviceScaleFactor: 1, mobile: false }
    return this.send("Emulation.setDeviceMetricsOverride", screen)
  }

  // Calls a function in the page.
  async run(code, ...args) {
    const call = { expression: callOf(code, args), awaitPromise: true, returnByValue: true }
    const { result, exceptionDetails } = await this.send("Runtime.evaluate", call)
    if (exceptionDetails) throw new Error(result.description)
    return result.value
  }

  async wait(seconds, { hasFrames = true } = {}) {
    this.now = await this.run((...args) => tape.runUntil(...args), this.now + seconds, hasFrames)
  }

  // A key is a letter, a digit or one of `namedKeys`. `more` has other fields for DevTools' event.
  keyDown(key, more) { return this.#key("keyDown", key, more) }
  keyUp(key, more) { return this.#key("keyUp", key, more) }

  async press(key, more) {
    await this.keyDown(key, more)
    await this.keyUp(key, more)
  }

  #key(type, key, more) {
    const capital = key.toUpperCase()
    const [code, windowsVirtualKeyCode, text] =
      namedKeys[key] ?? [/\d/.test(key) ? `Digit${key}` : `Key${capital}`, capital.charCodeAt(0), key]
    return this.send("Input.dispatchKeyEvent", { type, key, code, windowsVirtualKeyCode, text, ...more })
  }

  // Where an element is in the window.
  box(selector) {
    return this.run(selector => document.querySelector(selector).getBoundingClientRect().toJSON(), selector)
  }

  texts(selector) {
    return this.run(selector => [...document.querySelectorAll(selector)].map(found => found.textContent), selector)
  }

  // Picks an option of a list, without opening it.
  choose(selector, value) {
    return this.run((selector, value) => {
      const list = document.querySelector(selector)
      list.value = value
      list.dispatchEvent(new Event("change", { bubbles: true }))
    }, selector, value)
  }

  // Clicks a control with no pointer, as a screen reader does. It needn't be in sight.
  activate(selector) { return this.run(selector => document.querySelector(selector).click(), selector) }

  focus(selector) { return this.run(selector => document.querySelector(selector).focus(), selector) }

  // This and `finger` give a pointer. `more` has other fields for DevTools' event.
  mouse(more) {
    const step = type => (x, y) =>
      this.send("Input.dispatchMouseEvent", { type, x, y, button: "left", clickCount: 1, ...more })
    return new Pointer(step("mousePressed"), step("mouseMoved"), step("mouseReleased"))
  }

  finger(id = 1) {
    const step = type => (x, y) => this.send("Input.dispatchTouchEvent", { type, touchPoints: [{ id, x, y }] })
    return new Pointer(step("touchStart"), step("touchMove"), step("touchEnd"))
  }

  // Clicks or taps the middle of an element.
  async click(selector, pointer = this.mouse()) { await pointer.click(...middleOf(await this.box(selector))) }

  async movePigeon(x, y) {
    const point = await this.run((x, y) => {
      const toWindow = document.querySelector("#traffic").getScreenCTM()
      return new DOMPoint(x, y).matrixTransform(toWindow).toJSON()
    }, x, y)

    await this.mouse().click(point.x, point.y)
  }

  setVolume(percent) {
    return this.run(percent => {
      const slider = document.querySelector("[aria-label=Volume]")
      slider.value = percent
      slider.dispatchEvent(new Event("input", { bubbles: true }))
    }, percent)
  }

  // The cars in the picture. To narrow them down, pass a class, as in ".honking".
  cars(only = "") {
    return this.run(only => [...document.querySelectorAll(`.car${only}`)].map(car => {
      const { e: x, f: y } = car.transform.baseVal[0].matrix
      return { id: car.id, note: car.querySelector(".roundel").textContent, x, y }
    }), only)
  }

  // The notes of the loop that's saved, with their times.
  savedCues() { return this.run(() => JSON.parse(Object.values(localStorage)[0]).cues) }
}

// A mouse or a finger, which goes down, moves and comes up at points of the window.
class Pointer {
  constructor(down, move, up) { Object.assign(this, { down, move, up }) }

  click(x, y) { return this.slide([x, y]) }

  // Goes down at the first point, and comes up at the last.
  async slide(...points) {
    await this.down(...points[0])
    for (const point of points.slice(1)) await this.move(...point)
    await this.up(...points.at(-1))
  }
}
