#!/usr/bin/env node
// Plays the built page by hand, where a page test can't: with its CSS animations running, and its
// lists really open.
import assert from "node:assert/strict"
import { test } from "node:test"
import { setTimeout as sleep } from "node:timers/promises"
import { Page, middleOf } from "./page.mjs"

const [c4, cSharp4, d4, e4] = [12, 13, 14, 16]
const [laptop, sideways] = [[1366, 700], [844, 390]]
const key = name => `.key[aria-label="${name}"]`

async function removeTheSharps(page) {
  await page.choose(".source select", "suburbs")
  await page.activate(".source button")
}

// Closes the recording, and returns its notes with their times.
async function closeLoop(page) {
  await page.press("p")
  return page.savedCues()
}

const holds = [
  { by: "mouse", size: laptop, light: "green", edge: "right", inside: 2, tremble: 0 },
  { by: "mouse", size: laptop, light: "red", edge: "right", inside: 1, tremble: 1 },
  { by: "mouse", size: laptop, light: "red", edge: "left", inside: 1, tremble: 1 },
  { by: "finger", size: sideways, light: "green", edge: "right", inside: 2, tremble: 0 },
  { by: "finger", size: sideways, light: "red", edge: "right", inside: 1, tremble: 1 },
  { by: "finger", size: sideways, light: "red", edge: "left", inside: 1, tremble: 1 },
]

for (const { by, size, light, edge, inside, tremble } of holds) {
  test(`a ${by} held at the ${edge} edge of a missing C♯4 on a ${light} is one press`, async () => {
    const page = await Page.open({ size, hasTouchScreen: by === "finger" })
    await removeTheSharps(page)
    await page.press("p")
    if (light === "green") await page.press("l")

    const [box, pointer] = [await page.box(key("C♯4")), page[by]()]
    const [x, y] = [edge === "left" ? box.left + inside : box.right - inside, box.top + 20]
    await pointer.down(x, y)
    for (let step = 1; step <= 47; step++) {
      if (tremble) await pointer.move(x, y + step % 2 * tremble)

      // The animations go by the real clock, and the game by the tape's.
      await Promise.all([sleep(20), page.wait(0.02)])
      assert.deepEqual(await page.cars(".honking"), [])
    }

    await pointer.up(x, y)
    assert.deepEqual((await closeLoop(page)).map(cue => cue.note), [cSharp4])
  })
}

for (const by of ["mouse", "finger"]) {
  test(`a ${by} that slides from C4 to E4 plays C4, D4 and E4, once each`, async () => {
    const page = await Page.open({ size: laptop, hasTouchScreen: by === "finger" })
    const [from, to, pointer] = [await page.box(key("C4")), await page.box(key("E4")), page[by]()]
    const y = from.bottom - 30
    await page.press("p")
    await pointer.down(from.left + 20, y)
    for (let x = from.left + 20; x < to.left + 20; x += 3) await pointer.move(x, y)
    await pointer.up(to.left + 20, y)
    assert.deepEqual((await page.cars(".honking")).map(car => car.note).sort(), ["C4", "D4", "E4"])
    assert.deepEqual((await closeLoop(page)).map(cue => cue.note), [c4, d4, e4])
  })
}

// This runs in the page. It names the key that's under each pixel of a few rows across the keyboard,
// with all of the page's animations stopped at this part of their length.
function keysUnderThePixels(part) {
  for (const animation of document.getAnimations()) {
    animation.pause()
    animation.currentTime = part * animation.effect.getComputedTiming().duration
  }

  const { left, right } = document.querySelector(".octaves").getBoundingClientRect()
  const { top, bottom, height } = document.querySelector(".keys").getBoundingClientRect()
  return [top - 2, top + 1, top + 0.46 * height, top + 0.49 * height, bottom - 2].map(y => {
    const keyAt = x => document.elementFromPoint(left + x, y).closest(".key")?.ariaLabel
    return Array.from({ length: right - left }, (_, x) => keyAt(x)).join()
  })
}

for (const size of [laptop, sideways]) {
  test(`however a key is drawn, each pixel is on the same key, at ${size.join(" by ")}`, async () => {
    const page = await Page.open({ size })
    const atRest = await page.run(keysUnderThePixels, 0)
    assert.equal(new Set(atRest.join().split(",").filter(Boolean)).size, 24)
    for (const look of ["down", "sounding", "missed", "next", "dead"]) {
      await page.run(look => document.querySelectorAll(".key").forEach(key => key.classList.add(look)), look)
      for (const part of [0.25, 0.75]) {
        const found = await page.run(keysUnderThePixels, part)
        assert(found.every((row, at) => row === atRest[at]), `a key that's ${look} has moved`)
      }
    }
  })
}

test("the mouse calls a car only by a click that stays on its cell, and a pen calls too", async () => {
  const page = await Page.open({ size: laptop })
  const middle = async selector => middleOf(await page.box(selector))
  const [cell, nextCell, onKey] = await Promise.all([`#stock-${d4}`, `#stock-${e4}`, key("D4")].map(middle))
  for (const path of [[cell, nextCell], [onKey, cell], [cell, nextCell, cell]]) await page.mouse().slide(...path)
  await page.mouse({ button: "right" }).click(...cell)
  assert.deepEqual(await page.texts("#calls"), [])

  await page.mouse({ pointerType: "pen" }).click(...cell)
  assert.deepEqual(await page.texts("#calls"), ["On their way: D4."])
  await page.mouse().click(...cell)
  assert.deepEqual(await page.texts("#calls"), ["On their way: D4, D4."])
})

const openLists = page => page.run(() => document.querySelectorAll("select:open").length)

for (const list of [".source select", "#songbook select"]) {
  test(`a key that's let go while ${list} is open doesn't stick`, async () => {
    const page = await Page.open({ size: laptop })
    await page.press("p")
    await page.keyDown("q")
    await page.wait(0.2)
    await page.click(list)
    await page.wait(0.3)
    assert.equal(await openLists(page), 1)
    await page.keyUp("q")
    await page.wait(0.15)
    assert.deepEqual(await page.texts(".car.honking, .key.down, .key.sounding"), [])

    await page.press("Escape")
    await page.wait(4.3)
    const cues = await closeLoop(page)
    assert(cues.length === 1 && cues[0].length <= 600, JSON.stringify(cues))
  })
}

const [alt, shift] = [1, 8]

// Each does something to a list that has the focus.
const waysToOpen = {
  "a click": (page, list) => page.click(list),
  "a tap": (page, list) => page.click(list, page.finger()),
  "Space": page => page.press(" "),
  "Enter": page => page.press("Enter"),
  "F4": page => page.press("F4"),
  "Alt and an arrow": page => page.press("ArrowDown", { modifiers: alt }),
  "no key or pointer": (page, list) => page.run(list => document.querySelector(list).showPicker(), list),
}

// Gives a selector for each of the page's lists, including any that are added later.
function findLists(page) {
  return page.run(() => [...document.querySelectorAll("select")].map((list, at) => {
    list.dataset.number = at
    return `[data-number="${at}"]`
  }))
}

for (const [way, openList] of Object.entries(waysToOpen)) {
  test(`no key outlasts its hand under a list that's opened by ${way}`, async () => {
    const page = await Page.open({ size: laptop })
    const lists = await findLists(page)
    assert(lists.length >= 2)
    for (const list of lists) {
      await page.focus(list)
      for (const held of "qe") await page.keyDown(held)
      await page.wait(0.2)
      assert.equal((await page.texts(".car.honking, .key.down")).length, 4)
      await openList(page, list)
      while (await openLists(page) === 0) await sleep(20)
      for (const held of "qe") await page.keyUp(held)
      await page.wait(0.1)
      assert.deepEqual(await page.texts(".car.honking, .key.down, .key.sounding"), [])
      await page.press("Escape")
      await page.wait(1)
    }
  })
}

// A headless browser shows no menu, but a real one's takes the keyboard as a list does.
test("the browser's own menu lets go of the keys too, but the piano has no such menu", async () => {
  const page = await Page.open({ size: laptop })
  await page.keyDown("q")
  for (const [target, held] of [[key("E4"), 1], ["h1", 0]]) {
    await page.click(target, page.mouse({ button: "right" }))
    await page.wait(0.2)
    assert.equal((await page.cars(".honking")).length, held)
  }
})

test("a list that stays closed doesn't disturb a held key", async () => {
  const page = await Page.open({ size: laptop, hasTouchScreen: true })
  const box = await page.box(key("E4"))
  await page.keyDown("q")
  await page.finger(2).down(box.left + 20, box.bottom - 30)
  for (const list of await findLists(page)) {
    await page.focus(list)
    await page.press("ArrowDown")
    await page.click(list, page.finger())
  }

  await page.wait(0.5)
  assert.deepEqual((await page.cars(".honking")).map(car => car.note).sort(), ["C4", "E4"])
})

test("no letter or digit changes a closed list, however it's typed", async () => {
  const page = await Page.open({ size: laptop })

  // The second is a key that's no note, as another layout might have any letter on.
  const ways = [{}, { code: "Semicolon" }, { modifiers: shift }, { modifiers: alt }, { autoRepeat: true }]
  for (const list of await findLists(page)) {
    // From the last option, the letter that any other begins with would change it.
    const last = await page.run(list => document.querySelector(list).lastElementChild.value, list)
    await page.choose(list, last)
    for (const letter of "abcdefghijklmnopqrstuvwxyz0123456789àö") {
      for (const way of ways) {
        // A list forgets what has been typed when it loses the focus.
        await page.run(() => document.activeElement.blur())
        await page.focus(list)
        await page.press(way.modifiers === shift ? letter.toUpperCase() : letter, way)
        const chosen = await page.run(list => document.querySelector(list).value, list)
        assert.equal(chosen, last, `${letter} with ${JSON.stringify(way)} changed a list`)
      }
    }
  }
})

test("the notes, L and P work from a closed list, and an open one still takes letters", async () => {
  const page = await Page.open({ size: laptop })
  await page.focus("#songbook select")
  for (const typed of "pql") await page.press(typed)
  assert.deepEqual((await closeLoop(page)).map(cue => cue.note), [c4])
  assert.deepEqual(await page.texts("#lights"), ["Brass Avenue is creeping along."])

  await page.press(" ")
  while (await openLists(page) === 0) await sleep(20)
  for (const typed of ["o", "Enter"]) await page.press(typed)
  assert.equal(await page.run(() => document.querySelector("#songbook select").value), "ode")
})
