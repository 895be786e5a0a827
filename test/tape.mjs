// The clock that a script's page runs by, and the tape that its sound goes to.

// This runs in the page, before the page's own script. It gives the page an audio context that
// renders to memory, and runs the frames by that context's clock. So a recording is the same
// however busy the machine is.
export function installTape(sampleRate, seconds) {
  const context = new OfflineAudioContext(2, seconds * sampleRate, sampleRate)
  const roll = context.resume.bind(context)
  const frameSeconds = 1024 / sampleRate
  let rendering, frames = 0, lockedFrames = 0, wantFrame = [], state = "suspended"

  // As on a phone, there's no sound until the page asks for it.
  Object.defineProperty(context, "state", { get: () => state })
  context.resume = async () => { if (!tape.isLocked) state = "running" }
  window.AudioContext = function () { return context }
  window.requestAnimationFrame = callback => wantFrame.push(callback)

  // Every run gets the same jam.
  let seed = 1
  crypto.getRandomValues = array => {
    const bytes = new Uint8Array(array.buffer, array.byteOffset, array.byteLength)
    for (const at of bytes.keys()) bytes[at] = seed = (seed * 48271) % 2147483647
    return array
  }

  async function runFrame() {
    const time = context.currentTime + lockedFrames * frameSeconds
    for (const callback of wantFrame.splice(0)) callback(time * 1000)
    await scheduler.postTask(() => {})
  }

  window.tape = {
    isLocked: false,

    // While the sound is locked, its clock stands still and the frames go on.
    async unlockAfter(seconds) {
      for (let passed = 0; passed < seconds; passed += frameSeconds) {
        lockedFrames++
        await runFrame()
      }

      tape.isLocked = false
    },

    async runUntil(time, hasFrames) {
      while (context.currentTime < time) {
        const paused = context.suspend(++frames * frameSeconds)
        if (rendering) roll()
        else rendering = context.startRendering()
        await paused
        if (hasFrames) await runFrame()
      }

      return context.currentTime
    },

    async finish() {
      roll()
      const buffer = await rendering
      return [0, 1].map(channel => {
        const samples = buffer.getChannelData(channel)
        if (state !== "running") samples.fill(0)
        return new Uint8Array(samples.buffer).toBase64()
      })
    },
  }
}
