// Measures a stereo recording. Times are in seconds.
export const sampleRate = 48000

const levelOf = samples => Math.sqrt(samples.reduce((sum, x) => sum + x * x, 0) / samples.length)
const peakOf = samples => samples.reduce((most, x) => Math.max(most, Math.abs(x)), 0)

export class Sound {
  constructor(left, right) { Object.assign(this, { left, right }) }

  between(from, to = Infinity) {
    const cut = samples => samples.subarray(from * sampleRate, to * sampleRate)
    if (cut(this.left).length === 0) throw new Error(`there's no tape from ${from} to ${to}`)
    return new Sound(cut(this.left), cut(this.right))
  }

  get level() { return Math.hypot(levelOf(this.left), levelOf(this.right)) }

  // Anything over 1 is clipped.
  get peak() { return Math.max(peakOf(this.left), peakOf(this.right)) }

  // How many decibels louder the right is than the left.
  get balance() { return 20 * Math.log10(levelOf(this.right) / levelOf(this.left)) }

  get mono() { return this.left.map((x, at) => x + this.right[at]) }

  // How strong one frequency is. The ends are faded, so that its neighbors don't leak in.
  strengthAt(hertz) {
    let real = 0, imaginary = 0
    for (const [at, x] of this.mono.entries()) {
      const faded = x * Math.sin(Math.PI * at / this.left.length) ** 2
      const angle = 2 * Math.PI * hertz * at / sampleRate
      real += faded * Math.cos(angle)
      imaginary += faded * Math.sin(angle)
    }

    return Math.hypot(real, imaginary)
  }

  // The pitch, from the shortest lag at which the wave repeats itself (the YIN method). The loudest
  // frequency wouldn't do, since a horn's bell can make an overtone louder than its note.
  get hertz() {
    const mono = this.mono
    const longestLag = sampleRate / 50
    const misfits = Array.from({ length: longestLag }, (_, lag) => {
      let sum = 0
      for (let at = 0; at < mono.length - longestLag; at++) sum += (mono[at] - mono[at + lag]) ** 2
      return sum
    })

    let total = 0
    for (let lag = 1; lag < longestLag - 1; lag++) {
      const [before, here, after] = misfits.slice(lag - 1, lag + 2)
      total += here
      if (here < 0.1 * total / lag && here <= after) {
        return sampleRate / (lag + (before - after) / (2 * (before - 2 * here + after)))
      }
    }

    return NaN
  }
}
