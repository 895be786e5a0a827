// Records what the page would have sent to the loudspeakers.
import { Page } from "./page.mjs"
import { Sound } from "./sound.mjs"

// Opens the page with this many seconds of tape. `more` has other options for `Page.open`.
export const record = (seconds, more) => RecordedPage.open({ seconds, ...more })

class RecordedPage extends Page {
  // The sound goes on while the page is too busy to have any frames.
  stall(seconds) { return this.wait(seconds, { hasFrames: false }) }

  // A phone refuses to start the sound until the first finger lifts.
  lockSound() { return this.run(() => { tape.isLocked = true }) }
  unlockSoundAfter(seconds) { return this.run(seconds => tape.unlockAfter(seconds), seconds) }

  // Runs the tape to its end, with no more frames, and returns its sound.
  async finish() {
    const channels = await this.run(() => tape.finish())
    const decode = text => new Float32Array(new Uint8Array(Buffer.from(text, "base64")).buffer)
    return new Sound(...channels.map(decode))
  }
}
