#!/usr/bin/env node
// Finds where the built page's lines of text break, which a page test can't see.
import assert from "node:assert/strict"
import { test } from "node:test"
import { Page } from "./page.mjs"

// This runs in the page. For each "×" in an element, it says whether that's on its note's line. The
// element is tried as it is and then narrower, so that each of its spaces comes to a line's end.
function timesBesideTheirNotes(selector) {
  const element = document.querySelector(selector)
  const isOneLine = (text, from, to) => {
    const range = new Range()
    range.setStart(text, from)
    range.setEnd(text, to)
    return new Set([...range.getClientRects()].map(box => box.top)).size === 1
  }

  const found = []
  for (let width = element.offsetWidth; width >= 80; width -= 4) {
    for (const text of [...element.childNodes].filter(node => node instanceof Text)) {
      for (const { index } of text.data.matchAll(/×/g)) found.push(isOneLine(text, index - 2, index + 2))
    }

    element.style.width = `${width}px`
  }

  element.style.width = ""
  return found
}

test("no line of what's lacking, or of the forecast, begins with ×", async () => {
  const page = await Page.open()
  for (const key of "pzsxdcvgbhnjmq2w3er5t6y7upp") await page.press(key)
  await page.choose("[aria-label=Tune]", "fifth")

  for (const [width, height] of [[1366, 700], [390, 800]]) {
    await page.resize(width, height)
    for (const selector of ["#looper .lacks", "#songbook .lacks", "#forecast"]) {
      const found = await page.run(timesBesideTheirNotes, selector)
      assert(found.length > 0, `${selector} has no × to try`)
      assert(found.every(Boolean), `a line of ${selector} begins with ×, at ${width} by ${height}`)
    }
  }
})
