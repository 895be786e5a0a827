#!/usr/bin/env node
// Listens to the built page.
import assert from "node:assert/strict"
import { test } from "node:test"
import { record } from "./studio.mjs"

const letters = "C C♯ D D♯ E F F♯ G G♯ A A♯ B".split(" ")
const notes = [3, 4].flatMap(octave => letters.map(letter => letter + octave))
const keys = [..."zsxdcvgbhnjmq2w3er5t6y7u"]
const keyFor = note => keys[notes.indexOf(note)]
const hertzOf = note => 440 * 2 ** ((notes.indexOf(note) - notes.indexOf("A4")) / 12)
const centsAbove = (sound, note) => 1200 * Math.log2(sound.hertz / hertzOf(note))

function expectWithin(value, low, high, what) {
  assert(low <= value && value <= high, `${what} is ${value}, and should be from ${low} to ${high}`)
}

// A horn's two reeds are a few cents either side of its note.
function expectNote(sound, note) {
  expectWithin(sound.level, 0.05, 1, `${note}'s level`)
  expectWithin(centsAbove(sound, note), -10, 10, `${note}'s error in cents`)
}

function expectSilence(sound) { expectWithin(sound.peak, 0, 0.0001, "the peak in a silence") }

// Holds a key for half a second, and lets the echo fade. It returns the car that answered, its cry,
// when its horn started, and the times between which it was steady.
async function honk(page, key) {
  const start = page.now
  await page.keyDown(key)
  await page.wait(0.5)
  const [car] = await page.cars(".honking")
  const [cry] = await page.texts(".cry")
  await page.keyUp(key)
  await page.wait(0.8)
  return { car, cry, start, steady: [start + 0.25, start + 0.5] }
}

test("each key sounds the note on the roof of the car that answers", async () => {
  const page = await record(33)
  const honks = []
  for (const key of keys) honks.push(await honk(page, key))
  const sound = await page.finish()

  for (const { car, steady } of honks) {
    if (car) expectNote(sound.between(...steady), car.note)
    else expectSilence(sound.between(...steady))
  }

  // This jam tries all eight kinds, cars that fill in from the other octave, and missing notes.
  assert.equal(new Set(honks.map(({ cry }) => cry).filter(Boolean)).size, 8)
  assert(honks.some(({ car }, at) => car && car.note !== notes[at]))
  assert(honks.some(({ car }) => !car))
})

test("a horn is heard on its own side of the pigeon, and is quieter from further off", async () => {
  const page = await record(6)
  const cars = await page.cars()
  const isAlone = car => cars.every(other => other === car || other.note !== car.note)
  const car = cars.find(car => isAlone(car) && car.y > 400)
  const honks = []
  for (const [x, y] of [[car.x, car.y], [car.x, 40], [1040, car.y], [40, car.y]]) {
    await page.movePigeon(x, y)
    honks.push(await honk(page, keyFor(car.note)))
  }

  const sound = await page.finish()
  const [overhead, far, fromEast, fromWest] = honks.map(({ steady }) => sound.between(...steady))
  expectWithin(overhead.balance, -3, 3, "the balance from overhead")
  expectWithin(fromEast.balance, -Infinity, -10, "the balance from the east")
  expectWithin(fromWest.balance, 10, Infinity, "the balance from the west")
  expectWithin(far.level / overhead.level, 0.5, 0.85, "the share that's heard from up the street")
})

test("the kinds of car have tones of their own", async () => {
  const page = await record(8)
  const honks = []
  for (const key of "zdvme") honks.push(await honk(page, key))
  const sound = await page.finish()
  assert.deepEqual(honks.map(({ cry }) => cry), ["HONK", "BWAAAMP", "PAAARP", "AWOOGA", "TOOT"])

  // Strengths are compared with that of the note itself.
  const [sedan, truck, bus, jalopy, bubble] = honks.map(({ car: { note }, start, steady }) => {
    const held = sound.between(...steady)
    const share = hertz => held.strengthAt(hertz) / held.strengthAt(hertzOf(note))
    return {
      harmonic: number => share(number * hertzOf(note)),
      rattle: share(hertzOf(note) + 34),
      earlyCents: centsAbove(sound.between(start + 0.04, start + 0.075), note),
    }
  })

  expectWithin(sedan.harmonic(2), 0.1, 2, "a brassy sedan's second harmonic")
  expectWithin(bus.harmonic(2), 0, 0.02, "a hollow bus's second harmonic")
  expectWithin(bus.harmonic(7), 0.1, 2, "a hollow bus's seventh harmonic")
  expectWithin(bubble.harmonic(7), 0, 0.02, "a soft bubble car's seventh harmonic")
  expectWithin(truck.harmonic(4), 1, 2, "the harmonic at which a truck's bell rings")
  expectWithin(jalopy.rattle, 0.15, 0.3, "a jalopy's rattle")
  expectWithin(sedan.rattle, 0, 0.02, "a sedan's rattle")
  expectWithin(jalopy.earlyCents, -300, -100, "a jalopy's error in cents as it swoops up")
})

// The buildings echo for a second.
function expectEndAt(sound, time) {
  const before = sound.between(time - 0.1, time).level
  expectWithin(before, 0.05, 1, "the level just before the end")
  const echo = sound.between(time + 0.08, time + 0.15).level
  expectWithin(echo / before, 0, 0.15, "the share that's left just after the end")
  expectSilence(sound.between(time + 1.2))
}

test("a horn starts with its key and stops when that's let go, each time", async () => {
  const page = await record(6)
  const holds = []
  for (const seconds of [0.4, 1]) {
    const start = page.now
    await page.keyDown("y")
    await page.wait(seconds)
    holds.push({ start, end: page.now, cars: await page.cars(".honking") })
    await page.keyUp("y")
    await page.wait(1.5)
  }

  const sound = await page.finish()
  assert.deepEqual(holds[0].cars, holds[1].cars)
  for (const { start, end } of holds) {
    expectSilence(sound.between(start - 0.2, start))
    expectWithin(sound.between(start + 0.02, start + 0.05).level, 0.05, 1, "the level at the start")
    expectEndAt(sound.between(0, end + 1.4), end)
  }
})

test("a honk rises in the same way however long the sound has been on", async () => {
  for (const [key, secondsAwake] of [["z", 0], ["d", 0.02], ["m", 0.06], ["e", 0.15]]) {
    const page = await record(4)
    if (secondsAwake > 0) await page.setVolume(75)
    await page.wait(secondsAwake)
    const first = await honk(page, key)
    await page.wait(0.5)
    const later = await honk(page, key)
    assert.deepEqual(first.car, later.car)

    const sound = await page.finish()
    for (const from of [0.01, 0.03, 0.06, 0.1, 0.2]) {
      const levelOf = ({ start }) => sound.between(start + from, start + from + 0.02).level
      const what = `the first honk's share of a later one's level, ${from} s in`
      expectWithin(levelOf(first) / levelOf(later), 0.9, 1.1, what)
    }
  }
})

test("the quickest tap is heard for 0.13 seconds, and a held key for 4", async () => {
  const page = await record(8)
  const tapped = page.now
  await page.press("y")
  await page.wait(1.5)
  const held = page.now
  await page.keyDown("y")
  await page.wait(4.2)

  const sound = await page.finish()
  expectEndAt(sound.between(0, held), tapped + 0.13)
  expectEndAt(sound, held + 4)
})

test("a tap that comes at the end of a slow frame is still heard for 0.13 seconds", async () => {
  const page = await record(3)
  await page.stall(0.1)
  const tapped = page.now
  await page.press("y")
  await page.wait(0.5)
  const ending = (await page.finish()).between(tapped + 0.11, tapped + 0.13)
  expectWithin(ending.level, 0.05, 1, "the level just before the end")
})

test("however the frames fall, a tap is a whole toot, and then stops", async () => {
  const page = await record(24)
  const taps = []
  for (const before of [0, 0.02, 0.04, 0.06, 0.08, 0.3]) {
    for (const after of [0, 0.06]) {
      await page.stall(before)
      taps.push({ start: page.now, before, after })
      await page.press("y")
      await page.stall(after)
      await page.wait(1.5)
    }
  }

  const sound = await page.finish()
  for (const { start, before, after } of taps) {
    const levelAt = time => sound.between(start + time, start + time + 0.02).level
    const what = `the level of a tap between stalls of ${before} and ${after} s`
    for (const at of [0.03, 0.07, 0.11]) expectWithin(levelAt(at), 0.07, 1, `${what}, at ${at}`)
    expectWithin(levelAt(0.23), 0, 0.02, `${what}, once it's over`)
  }
})

test("honks that came and went while the sound was locked aren't heard afterward", async () => {
  const page = await record(3)
  await page.lockSound()
  for (const key of "qwert") await page.press(key)
  assert.equal((await page.cars(".honking")).length, 5)
  await page.unlockSoundAfter(0.3)
  const { start, steady } = await honk(page, "y")
  const sound = await page.finish()
  expectNote(sound.between(start + 0.06, start + 0.13), "A4")
  expectNote(sound.between(...steady), "A4")
})

test("letting go of one key of a chord stops just its horn", async () => {
  for (const [released, kept] of [["C4", "D4"], ["D4", "C4"]]) {
    const page = await record(2)
    for (const note of ["C4", "D4"]) await page.keyDown(keyFor(note))
    await page.wait(0.3)
    await page.keyUp(keyFor(released))
    await page.wait(0.6)
    expectNote((await page.finish()).between(page.now - 0.25, page.now), kept)
  }
})

test("a horn doesn't stick if the page hangs", async () => {
  const page = await record(7)
  await page.keyDown("y")
  expectEndAt(await page.finish(), page.now + 4.5)
})

test("half volume is a quarter of the level, and none silences even a held horn", async () => {
  const page = await record(4)
  await page.setVolume(100)
  const full = await honk(page, "y")
  await page.setVolume(50)
  const half = await honk(page, "y")
  await page.keyDown("y")
  await page.wait(0.3)
  await page.setVolume(0)

  const sound = await page.finish()
  const share = sound.between(...half.steady).level / sound.between(...full.steady).level
  expectWithin(share, 0.24, 0.26, "the share that's heard at half volume")
  expectSilence(sound.between(page.now + 0.01))
})

test("even the biggest chord doesn't clip at full volume, first sound or not", async () => {
  for (const secondsAwake of [0, 0.3]) {
    const page = await record(4)
    await page.setVolume(100)
    await page.movePigeon(420, 300)
    await page.wait(secondsAwake)
    for (const key of [...keys, ...keys]) await page.keyDown(key)
    assert((await page.cars(".honking")).length > 30)
    expectWithin((await page.finish()).peak, 0.5, 1, "the peak")
  }
})

test("a saved loop is silent on a new page until P is pressed, and then is heard at once", async () => {
  const before = await record(2)
  await before.press("p")
  await honk(before, "y")
  await before.press("p")

  const page = await record(5, { keepsLoop: true })
  await page.wait(2)
  const start = page.now
  await page.press("p")
  await page.wait(1)
  const sound = await page.finish()
  expectSilence(sound.between(0, start))
  expectWithin(sound.between(start + 0.04, start + 0.08).level, 0.05, 1, "the level as it starts")
  expectNote(sound.between(start + 0.25, start + 0.5), "A4")
})
