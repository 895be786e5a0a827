#!/usr/bin/env node
// Listens to the built page. `stet test --scripts` runs this, with the site's folder in SITE.
import assert from "node:assert/strict"
import { after, test } from "node:test"
import { openStudio } from "./studio.mjs"

// If the page hangs, so would the script.
setTimeout(() => process.exit(1), 10 * 60_000).unref()

const studio = await openStudio(process.env.SITE)
after(studio.close)

const letters = "C C♯ D D♯ E F F♯ G G♯ A A♯ B".split(" ")
const notes = [3, 4].flatMap(octave => letters.map(letter => letter + octave))
const keys = [..."zsxdcvgbhnjmq2w3er5t6y7u"]
const keyFor = note => keys[notes.indexOf(note)]

function expectWithin(value, low, high, what) {
  assert(low <= value && value <= high, `${what} is ${value}, and should be from ${low} to ${high}`)
}

// A horn's two reeds are a few cents either side of its note.
function expectNote(sound, note) {
  const hertz = 440 * 2 ** ((notes.indexOf(note) - notes.indexOf("A4")) / 12)
  expectWithin(sound.level, 0.05, 1, `${note}'s level`)
  expectWithin(1200 * Math.log2(sound.hertz / hertz), -10, 10, `${note}'s error in cents`)
}

function expectSilence(sound) { expectWithin(sound.peak, 0, 0.0001, "the peak in a silence") }

// Holds a key for half a second, and lets the echo fade. It returns the car that answered, its cry,
// and the times between which its horn was steady.
async function honk(page, key) {
  const start = page.now
  await page.keyDown(key)
  await page.wait(0.5)
  const [car] = await page.cars(".honking")
  const cry = await page.run(() => document.querySelector(".cry")?.textContent)
  await page.keyUp(key)
  await page.wait(0.8)
  return { car, cry, steady: [start + 0.25, start + 0.5] }
}

test("each key sounds the note on the roof of the car that answers", async () => {
  const page = await studio.record(33)
  const honks = []
  for (const key of keys) honks.push(await honk(page, key))
  const sound = await page.finish()

  for (const { car, steady } of honks) {
    if (car) expectNote(sound.between(...steady), car.note)
    else expectSilence(sound.between(...steady))
  }

  // This jam tries all eight kinds, cars that fill in from the other octave, and missing notes.
  assert.equal(new Set(honks.map(({ cry }) => cry).filter(Boolean)).size, 8)
  assert(honks.some(({ car }, at) => car && car.note !== notes[at]))
  assert(honks.some(({ car }) => !car))
})

test("a horn is heard on its own side of the pigeon, and is quieter from further off", async () => {
  const page = await studio.record(6)
  const cars = await page.cars()
  const isAlone = car => cars.every(other => other === car || other.note !== car.note)
  const car = cars.find(car => isAlone(car) && car.y > 400)
  const honks = []
  for (const [x, y] of [[car.x, car.y], [car.x, 40], [1040, car.y], [40, car.y]]) {
    await page.movePigeon(x, y)
    honks.push(await honk(page, keyFor(car.note)))
  }

  const sound = await page.finish()
  const [overhead, far, fromEast, fromWest] = honks.map(({ steady }) => sound.between(...steady))
  expectWithin(overhead.balance, -3, 3, "the balance from overhead")
  expectWithin(fromEast.balance, -Infinity, -10, "the balance from the east")
  expectWithin(fromWest.balance, 10, Infinity, "the balance from the west")
  expectWithin(far.level / overhead.level, 0.5, 0.85, "the share that's heard from up the street")
})
