// This runs in the page before its own script. It stops the page's clock, so that a slow machine
// gets the same answers, and has Web Audio render to memory in place of the loudspeakers.
{
  const rate = 48_000;
  const timers = new Map();
  let nowMs = 0, lastTimer = 0, context;

  performance.now = () => nowMs;
  window.requestAnimationFrame = () => 0;
  window.clearTimeout = (id) => timers.delete(id);
  window.setTimeout = (run, ms = 0) => {
    timers.set(++lastTimer, { run, dueMs: nowMs + ms });
    return lastTimer;
  };

  window.AudioContext = class extends OfflineAudioContext {
    playedMs = 0;
    stalledUntilMs = 0;

    constructor() {
      super(2, listener.seconds * rate, rate);
      context = this;
    }

    get state() { return "running"; }

    // As on a sound card, the clock moves a block of samples at a time.
    get currentTime() { return Math.floor(this.playedMs * rate / 1000 / 256) * 256 / rate; }
  };

  // Each instrument has one sample, which is how its strokes are told from the others'.
  const samples = [];
  const realStart = AudioBufferSourceNode.prototype.start;
  const realStop = AudioBufferSourceNode.prototype.stop;
  const muted = new WeakSet();

  AudioBufferSourceNode.prototype.start = function (at = 0, ...rest) {
    if (!samples.includes(this.buffer)) samples.push(this.buffer);
    const stroke = {
      instrument: samples.indexOf(this.buffer),
      at: Math.max(at, context.currentTime),
      ratio: this.playbackRate.value * 2 ** (this.detune.value / 1200),
    };

    if (listener.isHeard(listener.strokes.length)) realStart.call(this, at, ...rest);
    else muted.add(this);
    listener.strokes.push(stroke);
  };

  AudioBufferSourceNode.prototype.stop = function (at) {
    if (!muted.has(this)) realStop.call(this, at);
  };

  // Lets the page finish whatever it's doing.
  const settle = () => new Promise((resolve) => {
    const { port1, port2 } = new MessageChannel();
    port1.onmessage = resolve;
    port2.postMessage(0);
  });

  async function control(name) {
    await settle();
    const label = (it) => it.ariaLabel ?? (it.closest("label") ?? it).textContent.trim();
    const found = [...document.querySelectorAll("button, input")].find((it) => label(it) === name);
    if (!found) throw new Error(`The page has no control named ${name}.`);
    return found;
  }

  window.listener = {
    ready: new Promise((resolve) => addEventListener("load", resolve)),

    // How much `record` renders, and which strokes, by their number. Set these before any sound.
    seconds: 1,
    isHeard: () => true,

    // All that the page has asked Web Audio to play. Times are in seconds from the first press.
    strokes: [],

    async wait(ms) {
      for (let i = 0; i < ms; i++) {
        nowMs += 1;
        if (context && nowMs > context.stalledUntilMs) context.playedMs += 1;
        for (const [id, timer] of [...timers]) {
          if (timer.dueMs > nowMs || !timers.delete(id)) continue;
          timer.run();
          await settle();
        }
      }
    },

    // The audio clock stands still while the page's goes on, as when headphones are connecting.
    stallAudio(ms) { context.stalledUntilMs = nowMs + ms; },

    async click(name) {
      (await control(name)).click();
      await settle();
    },

    async slide(name, value) {
      Object.assign(await control(name), { value })
        .dispatchEvent(new InputEvent("input", { bubbles: true }));
      await settle();
    },

    async send(event) {
      document.querySelector("canvas").dispatchEvent(event);
      await settle();
    },

    // What would have come out of the left and right loudspeakers.
    async record() {
      const sound = await context.startRendering();
      return [0, 1].map((side) => Array.from(sound.getChannelData(side)));
    },
  };
}
