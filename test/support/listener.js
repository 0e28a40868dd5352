// This runs in the page before its own script. It stops the page's clock, so that a slow machine
// gets the same answers, and has Web Audio render to memory in place of the loudspeakers.
{
  const rate = 48_000;
  const timers = new Map(), below = drawsFrom(1);
  let nowMs = 0, busyUntilMs = 0, lastTimer = 0, context;

  // As in a browser, sound may only start in a press, and a finger's press counts when it lifts.
  let pressedMs = -Infinity;
  const isInPress = () => nowMs - pressedMs < 1_000;
  Object.defineProperty(navigator.userActivation, "isActive", { get: isInPress });

  performance.now = () => nowMs;
  window.requestAnimationFrame = () => 0;
  window.clearTimeout = (id) => timers.delete(id);
  window.setTimeout = (run, ms = 0) => {
    timers.set(++lastTimer, { run, dueMs: nowMs + ms });
    return lastTimer;
  };

  window.AudioContext = class extends OfflineAudioContext {
    playedMs = 0;
    stalledUntilMs = 0;
    suspendedUntilMs = Infinity;
    onRunning = [];

    constructor() {
      super(2, listener.seconds * rate, rate);
      context = this;
      this.resume();
    }

    get state() { return nowMs < this.suspendedUntilMs ? "suspended" : "running"; }

    resume() {
      const startMs = isInPress() ? nowMs + listener.startupMs : Infinity;
      this.suspendedUntilMs = Math.min(this.suspendedUntilMs, startMs);
      return new Promise((resolve) => this.onRunning.push(resolve));
    }

    // Plays for a millisecond.
    step() {
      if (this.state !== "running") return;
      for (const resolve of this.onRunning.splice(0)) resolve();
      if (nowMs > this.stalledUntilMs) this.playedMs += 1;
      for (const stroke of unheard) {
        if (1000 * stroke.at <= this.playedMs && unheard.delete(stroke)) stroke.heardMs = nowMs;
      }
    }

    // As on a sound card, the clock moves a buffer of samples at a time.
    get currentTime() {
      const size = Math.round(listener.bufferMs * rate / 1000);
      const filled = (this.playedMs + listener.headStartMs) * rate / 1000;
      const unfilled = Math.max(0, 1 - (filled % size + 1) / (listener.fillMs * rate / 1000));
      return Math.max(0, Math.floor(filled / size) - unfilled) * size / rate;
    }
  };

  // Each instrument has one sample, which is how its strokes are told from the others'.
  const samples = [];
  const realStart = AudioBufferSourceNode.prototype.start;
  const realStop = AudioBufferSourceNode.prototype.stop;
  const muted = new WeakSet(), unheard = new Set();

  AudioBufferSourceNode.prototype.start = function (at = 0, ...rest) {
    if (!samples.includes(this.buffer)) samples.push(this.buffer);
    const stroke = {
      instrument: samples.indexOf(this.buffer),
      at: Math.max(at, context.currentTime),
      ratio: this.playbackRate.value * 2 ** (this.detune.value / 1200),
      askedMs: nowMs,
    };

    if (listener.isHeard(listener.strokes.length)) realStart.call(this, at, ...rest);
    else muted.add(this);
    listener.strokes.push(stroke);
    unheard.add(stroke);
  };

  AudioBufferSourceNode.prototype.stop = function (at) {
    if (!muted.has(this)) realStop.call(this, at);
  };

  // Lets the page finish whatever it's doing.
  const settle = () => scheduler.postTask(() => {});

  async function control(name) {
    await settle();
    const label = (it) => it.ariaLabel ?? (it.closest("label") ?? it).textContent.trim();
    const found = [...document.querySelectorAll("button, input")].find((it) => label(it) === name);
    if (!found) throw new Error(`The page has no control named ${name}.`);
    return found;
  }

  window.listener = {
    ready: new Promise((resolve) => addEventListener("load", resolve)),

    // How much `record` renders, and which strokes, by their number. Set these before any sound.
    seconds: 1,
    isHeard: () => true,

    // How long the sound card takes to start.
    startupMs: 0,

    // How far the audio clock moves at a time, and how long it takes over that, as the buffer is
    // filled. It may start this far ahead of what's heard.
    bufferMs: 256_000 / rate,
    fillMs: 0,
    headStartMs: 0,

    // A slow page runs its timers only now and then, up to this long apart.
    busyMs: 0,

    // All that the page has asked Web Audio to play. `at` is in seconds on the audio clock, while
    // `askedMs` and `heardMs` are on the page's.
    strokes: [],

    async wait(ms) {
      for (let i = 0; i < ms; i++) {
        nowMs += 1;
        context?.step();
        if (nowMs < busyUntilMs) continue;
        busyUntilMs = nowMs + below(listener.busyMs + 1);
        for (const [id, timer] of [...timers]) {
          if (timer.dueMs > nowMs || !timers.delete(id)) continue;
          timer.run();
          await settle();
        }
      }
    },

    // The audio clock stands still while the page's goes on, as when headphones are connecting.
    stallAudio(ms) { context.stalledUntilMs = nowMs + ms; },

    // The system takes the sound away, as for a phone call.
    suspendAudio(ms) { context.suspendedUntilMs = nowMs + ms; },

    control,

    // Where a control is in the window.
    async middleOf(name) {
      const box = (await control(name)).getBoundingClientRect();
      return { x: box.x + box.width / 2, y: box.y + box.height / 2 };
    },

    async click(name) {
      pressedMs = nowMs;
      (await control(name)).click();
      await settle();
    },

    async slide(name, value) {
      Object.assign(await control(name), { value })
        .dispatchEvent(new InputEvent("input", { bubbles: true }));
      await settle();
    },

    async send(event) {
      document.querySelector("canvas").dispatchEvent(event);
      await settle();
    },

    // Sends a pointer's event, at an offset from the middle of the picture.
    async point(type, pointerType, across, down) {
      await settle();
      const box = document.querySelector("canvas").getBoundingClientRect();
      await listener.send(new PointerEvent(type, {
        bubbles: true,
        pointerId: pointerType === "mouse" ? 1 : 2,
        pointerType,
        isPrimary: true,
        buttons: type === "pointerup" ? 0 : 1,
        clientX: box.x + box.width / 2 + across,
        clientY: box.y + box.height / 2 + down,
      }));
    },

    // Turns the ring with a finger, from the needle back through this many degrees, in a second.
    async dragFinger(degrees) {
      const touch = (type, share) => {
        const angle = share * degrees * Math.PI / 180;
        return listener.point(type, "touch", -100 * Math.sin(angle), -100 * Math.cos(angle));
      };

      await touch("pointerdown", 0);
      for (let step = 1; step <= 20; step++) {
        await listener.wait(50);
        await touch("pointermove", step / 20);
      }

      pressedMs = nowMs;
      await touch("pointerup", 1);
    },

    // Saves a record, as another tab would.
    async store(key, record) {
      await settle();
      const newValue = JSON.stringify(record);
      localStorage.setItem(key, newValue);
      dispatchEvent(new StorageEvent("storage", { key, newValue, storageArea: localStorage }));
      await settle();
    },

    // The loudest sample, for a recording that's too long to hand over whole.
    async recordPeak() {
      const sound = await context.startRendering();
      let most = 0;
      for (const side of [0, 1]) {
        for (const sample of sound.getChannelData(side)) most = Math.max(most, Math.abs(sample));
      }

      return most;
    },

    // What would have come out of the left and right loudspeakers.
    async record() {
      const sound = await context.startRendering();
      return [0, 1].map((side) => Array.from(sound.getChannelData(side)));
    },
  };
}
