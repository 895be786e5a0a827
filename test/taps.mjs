#!/usr/bin/env node
// Goes through the built page's controls, including any that are added later, and expects a finger
// to do to each just what the mouse does.
import assert from "node:assert/strict"
import { test } from "node:test"
import { setTimeout as sleep } from "node:timers/promises"
import { Page, middleOf } from "./page.mjs"

// One cell stands for all 24.
const controls = "button:not(.key, .strip *), #stock-13 button, [role=switch]"

// These three run in the page. A button whose words have changed counts as a new control.
function goToNextControl(controls) {
  const nameOf = found => `${found.closest("[id]")?.id} ${found.ariaLabel ?? found.textContent}`
  window.visited ??= new Set()
  const next = [...document.querySelectorAll(controls)].find(found => !visited.has(nameOf(found)))
  if (!next) return
  visited.add(nameOf(next))
  next.scrollIntoView({ block: "nearest" })
  return next.getBoundingClientRect().toJSON()
}

function describePage() {
  const all = selector => [...document.querySelectorAll(selector)]
  return {
    text: document.body.innerText.replaceAll("\n", " "),
    switches: all("[role=switch]").map(found => found.checked),
    honking: all("#traffic .car.honking").map(car => car.id),
    waiting: all(".waiting").length,
    focus: all("*").indexOf(document.activeElement),
  }
}

function hasComeToRest() {
  const was = scrollY
  return new Promise(done => setTimeout(() => done(scrollY === was), 50))
}

// Has `use` work each control in turn, and returns what the page showed after each. It's given a
// point on the control, and a function that holds a key with another finger.
async function tour(use) {
  const page = await Page.open({ size: [1366, 700], hasTouchScreen: true })

  // With a loop and a call, every control has something to do.
  for (const key of "pzpp") await page.press(key)
  await page.activate(".strip button")

  const shown = []
  for (let box; box = await page.run(goToNextControl, controls);) {
    const key = await page.box(`.key[aria-label="C4"]`)
    const onKey = [key.left + 20, key.bottom - 30]
    let isHolding = false
    const hold = () => {
      isHolding = true
      return page.finger(9).down(...onKey)
    }

    const [x, y] = middleOf(box)
    await use({ page, box, x, y, hold })
    if (isHolding) await page.finger(9).move(onKey[0], onKey[1] + 1)
    await page.wait(0.2)
    shown.push(await page.run(describePage))
    if (isHolding) await page.finger(9).up(...onKey)
    await page.wait(0.6)
  }

  return shown
}

const clicked = await tour(({ page, x, y }) => page.mouse().click(x, y))
const clickedOverKey = await tour(async ({ page, x, y, hold }) => {
  await hold()
  await page.mouse().click(x, y)
})

test("each click changes the page, and the held key sounds through it", () => {
  assert(clicked.length >= 16 && clickedOverKey.length >= 16)
  const looks = clicked.map(({ focus, ...look }) => look)
  for (let at = 1; at < looks.length; at++) assert.notDeepEqual(looks[at], looks[at - 1])

  // The last control is in the help, which covers the keys.
  for (const { honking } of clickedOverKey.slice(0, -1)) assert.notDeepEqual(honking, [])
})

test("a tap does what a click does", async () => {
  assert.deepEqual(await tour(({ page, x, y }) => page.finger().click(x, y)), clicked)
})

test("so does one that wobbles while a key is held", async () => {
  const tapped = await tour(async ({ page, x, y, hold }) => {
    await hold()
    await page.finger().slide([x, y], [x + 3, y + 2])
  })

  assert.deepEqual(tapped, clickedOverKey)
})

test("and one that a key is pressed in the middle of", async () => {
  const tapped = await tour(async ({ page, x, y, hold }) => {
    await page.finger().down(x, y)
    await hold()
    await page.finger().up(x, y)
  })

  assert.deepEqual(tapped, clickedOverKey)
})

// Each of these ends with a click, so a touch that did anything would show as one too many.
test("a finger that slides off a control, onto it, or off and back does nothing", async () => {
  const slid = await tour(async ({ page, box, x, y, hold }) => {
    const [on, off] = [[box.left + 3, y], [box.left - 4, y]]
    await hold()
    for (const path of [[on, off], [off, on], [on, off, on]]) await page.finger().slide(...path)
    await page.mouse().click(x, y)
  })

  assert.deepEqual(slid, clickedOverKey)
})

test("nor does one that scrolls from it, or that's interrupted", async () => {
  const scrolled = await tour(async ({ page, box, x, y }) => {
    const before = await page.run(() => [scrollY, document.querySelector("dialog")?.scrollTop])
    await page.finger().down(x, y)
    for (const by of [20, 40]) await page.finger().move(x, y - by)

    // A finger that rests before it lifts doesn't fling the page.
    await sleep(150)
    await page.finger().up(x, y - 40)
    while (!await page.run(hasComeToRest));
    await page.run(([page, dialog]) => {
      scrollTo(0, page)
      document.querySelector("dialog")?.scrollTo(0, dialog)
    }, before)

    await page.finger().down(x, y)
    await page.send("Input.dispatchTouchEvent", { type: "touchCancel", touchPoints: [] })
    await page.mouse().click(x, y)
  })

  assert.deepEqual(scrolled, clicked)
})
