// Runs before the page does. The page gets a clock that moves only when the test waits, and an
// AudioContext that renders into memory in step with that clock. So the page's own Web Audio graph
// makes the samples, and they don't depend on how busy the machine is.
window.studio = (() => {
  const rate = 22050
  const quantum = 128 / rate
  let now = 0
  let recorder = null

  const timers = new Map()
  let lastTimer = 0
  const opened = Date.now()
  Date.now = () => opened + Math.floor(now)
  performance.now = () => now
  window.clearTimeout = id => timers.delete(id)
  window.setTimeout = (run, delay = 0) => {
    timers.set(++lastTimer, { run, at: now + delay })
    return lastTimer
  }

  const settle = () => scheduler.postTask(() => {}, { priority: "user-visible" })

  class Recorder extends OfflineAudioContext {
    #state = "suspended"
    #played = 0
    #rendering = null

    constructor() {
      super(2, studio.seconds * rate, rate)
      if (recorder) throw new Error("the page made a second AudioContext")
      recorder = this

      // The page mustn't notice the pauses that keep the rendering in step.
      this.addEventListener("statechange", event => {
        if (event.isTrusted) event.stopImmediatePropagation()
      })
    }

    get state() { return this.#state }

    become(state) {
      if (state == this.#state) return
      this.#state = state
      this.dispatchEvent(new Event("statechange"))
    }

    // As in a browser, the sound takes a moment to start.
    async resume() {
      await new Promise(started => setTimeout(started, 50))
      this.become("running")
    }

    async play(seconds) {
      if (this.#state != "running") return
      this.#played += seconds
      if (this.#played < this.currentTime + quantum) return
      const paused = super.suspend(this.#played)
      this.#render()
      await paused
    }

    #render() {
      if (this.#rendering) super.resume()
      else this.#rendering = this.startRendering()
      return this.#rendering
    }

    async finish() { this.recording ??= await this.#render() }
  }

  window.AudioContext = Recorder

  return {
    rate,

    // Returns how far the recording has got, in seconds.
    async wait(seconds) {
      const end = now + 1000 * seconds
      for (;;) {
        await settle()
        const [id, timer] = [...timers].sort((a, b) => a[1].at - b[1].at)[0] ?? []
        const next = Math.min(timer?.at ?? end, end)
        await recorder?.play((next - now) / 1000)
        now = next
        if (!(timer?.at <= end)) return recorder?.currentTime ?? 0
        if (timers.delete(id)) timer.run()
      }
    },

    finish: () => recorder.finish(),

    samples(ear, from, to) {
      const part = recorder.recording.getChannelData(ear).slice(from * rate, to * rate)
      return new Uint8Array(part.buffer).toBase64()
    },

    button(label) {
      const found = [...document.querySelectorAll("button")].find(button =>
        (button.ariaLabel ?? button.textContent.trim()).endsWith(label)
      )
      if (!found) throw new Error(`no button says ${label}`)
      return found
    },

    async until(condition) {
      while (!condition()) await new Promise(requestAnimationFrame)
    },
  }
})()
