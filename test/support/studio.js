// Runs before the page does. The page gets a clock that moves only when the test waits, and an
// AudioContext that renders into memory in step with that clock. So the page's own Web Audio graph
// makes the samples, and they don't depend on how busy the machine is. `goLive` opts out of that.
window.studio = (() => {
  const rate = 22050
  const quantum = 128 / rate
  let now = 0
  let recorder = null

  const timers = new Map()
  let lastTimer = 0
  const opened = Date.now()
  Date.now = () => opened + Math.floor(now)
  performance.now = () => now
  window.clearTimeout = id => timers.delete(id)
  window.setTimeout = (run, delay = 0) => {
    timers.set(++lastTimer, { run, at: now + delay })
    return lastTimer
  }

  const settle = () => scheduler.postTask(() => {}, { priority: "user-visible" })

  class Recorder extends OfflineAudioContext {
    #state = "suspended"
    #played = 0
    #rendering = null

    constructor() {
      super(2, studio.seconds * rate, rate)
      if (recorder) throw new Error("the page made a second AudioContext")
      recorder = this

      // The page mustn't notice the pauses that keep the rendering in step.
      this.addEventListener("statechange", event => {
        if (event.isTrusted) event.stopImmediatePropagation()
      })
    }

    get state() { return this.#state }

    become(state) {
      if (state == this.#state) return
      this.#state = state
      this.dispatchEvent(new Event("statechange"))
    }

    // As in a browser, the sound takes a moment to start.
    async resume() {
      await new Promise(started => setTimeout(started, 50))
      if (!studio.isHeld) this.become("running")
    }

    async play(seconds) {
      if (this.#state != "running") return
      this.#played += seconds
      if (this.#played < this.currentTime + quantum) return
      const paused = super.suspend(this.#played)
      this.#render()
      await paused
    }

    #render() {
      if (this.#rendering) super.resume()
      else this.#rendering = this.startRendering()
      return this.#rendering
    }

    async finish() { this.recording ??= await this.#render() }
  }

  // The browser's own AudioContext, which plays in real time, and only once the browser allows it.
  class LiveRecorder extends AudioContext {
    #tap = new GainNode(this)
    #ears = [[], []]

    constructor() {
      super({ sampleRate: rate })
      recorder = this
      this.ready = this.#connect()
    }

    async #connect() {
      const source = `registerProcessor("tap", class extends AudioWorkletProcessor {
        process([input]) { this.port.postMessage(input); return true }
      })`
      await this.audioWorklet.addModule(`data:text/javascript,${encodeURIComponent(source)}`)
      const worklet = new AudioWorkletNode(this, "tap")
      worklet.port.onmessage = ({ data }) => data.forEach((part, i) => this.#ears[i].push(...part))
      this.#tap.connect(worklet).connect(super.destination)
    }

    get destination() { return this.#tap }
    play() { return this.ready }

    // The recording begins at the first sound, and lasts a second.
    async finish() {
      const start = () => this.#ears[0].findIndex(sample => sample != 0)
      const hasEnough = () => start() >= 0 && this.#ears[1].length > start() + rate
      const deadline = AbortSignal.timeout(30_000)
      while (!hasEnough() && !deadline.aborted) await new Promise(requestAnimationFrame)
      if (!hasEnough()) throw new Error(`nothing was heard, and the sound is ${this.state}`)
      this.recording = { getChannelData: ear => Float32Array.from(this.#ears[ear].slice(start())) }
    }
  }

  window.AudioContext = Recorder

  return {
    rate,
    goLive() { window.AudioContext = LiveRecorder },
    state: () => recorder.state,

    // Stops the sound and its clock, as a phone call does. The page can't resume it meanwhile.
    hold(state) {
      this.isHeld = true
      recorder?.become(state)
    },

    release() {
      this.isHeld = false
      recorder.become("running")
    },

    // Returns how far the recording has got, in seconds.
    async wait(seconds) {
      const end = now + 1000 * seconds
      for (;;) {
        await settle()
        const [id, timer] = [...timers].sort((a, b) => a[1].at - b[1].at)[0] ?? []
        const next = Math.min(timer?.at ?? end, end)
        await recorder?.play((next - now) / 1000)
        now = next
        if (!(timer?.at <= end)) return recorder?.currentTime ?? 0
        if (timers.delete(id)) timer.run()
      }
    },

    finish: () => recorder.finish(),

    samples(ear, from, to) {
      const part = recorder.recording.getChannelData(ear).slice(from * rate, to * rate)
      return new Uint8Array(part.buffer).toBase64()
    },
  }
})()
