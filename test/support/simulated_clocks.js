// Takes the steps with the page's clock and the audio clock simulated, so that a busy machine gives
// the same answers as an idle one. Chromium renders the page's own Web Audio graph, but offline.
{
  let now = 0;
  let timerCount = 0;
  const timers = new Map();
  performance.now = () => now;
  Object.defineProperty(Event.prototype, "timeStamp", { get: () => now });
  window.clearTimeout = (id) => timers.delete(id);
  window.setTimeout = (run, delay = 0) => {
    timers.set(++timerCount, { run, due: now + Math.max(delay, 1) + plan.timer_lateness });
    return timerCount;
  };

  // As on a real device, the audio clock starts only once it's resumed, and moves a block at a time.
  const framesPerBlock = 512;
  let context;
  window.AudioContext = class extends OfflineAudioContext {
    state = "suspended";
    outputLatency = plan.latency / 1000;
    elapsed = 0;

    constructor() {
      super(2, plan.audio_seconds * plan.rate, plan.rate);
      context = this;
    }

    get currentTime() {
      const blocks = Math.floor(((this.elapsed / 1000) * plan.rate) / framesPerBlock);
      return (blocks * framesPerBlock) / plan.rate;
    }

    async resume() {
      this.state = "running";
    }
  };

  // The millisecond on the audio clock of each note that wasn't struck by hand.
  const notes = [];
  let isStriking = false;

  // Offline, a note could start in the past.
  const start = AudioBufferSourceNode.prototype.start;
  AudioBufferSourceNode.prototype.start = function (time = 0, ...rest) {
    const seconds = Math.max(time, context.currentTime);
    if (!isStriking) notes.push(1000 * seconds);
    start.call(this, seconds, ...rest);
  };

  function moveTo(time) {
    if (context?.state === "running") context.elapsed += time - now;
    now = time;
  }

  Object.assign(steps, {
    async wait(milliseconds) {
      const end = now + milliseconds;
      for (;;) {
        const [id, timer] = [...timers].sort(([, a], [, b]) => a.due - b.due)[0] ?? [];
        if (!timer || timer.due > end) return moveTo(end);
        timers.delete(id);
        moveTo(Math.max(timer.due, now));
        timer.run();
        await pause(0);
      }
    },

    // Time passes with no timer running, as it does on a busy page.
    stall(milliseconds) {
      moveTo(now + milliseconds);
    },

    // A busy page hears of a key or a pad some time after it was struck.
    strike([symbol, way, age]) {
      const pad = document.querySelector(symbol === "b" ? ".pad.bass" : ".pad.slap");
      const key = new KeyboardEvent("keydown", { key: symbol === "b" ? "f" : "j", bubbles: true });
      const [target, event] = {
        key: [document.body, key],
        key_in_a_control: [pad, key],
        finger: [pad, new PointerEvent("pointerdown", { bubbles: true })],
        enter: [pad, new MouseEvent("click", { bubbles: true })],
      }[way];

      isStriking = true;
      target.dispatchEvent(Object.defineProperty(event, "timeStamp", { value: now - age }));
      isStriking = false;
    },

    // A phone does this when a call comes in.
    suspend() {
      context.state = "suspended";
    },

    // Answers with what has been played and written.
    account() {
      return { notes, pattern: page.pattern(), knocks: page.all(".knock").length };
    },

    // Answers with the left and right samples that reached the audio output, each as a data URL.
    async render() {
      const output = await context.startRendering();
      return Promise.all([0, 1].map((channel) => new Promise((done) => {
        const reader = Object.assign(new FileReader(), { onload: () => done(reader.result) });
        reader.readAsDataURL(new Blob([output.getChannelData(channel)]));
      })));
    },
  });

  // Each step finds the page drawn, and with nothing left to do.
  perform(async () => {
    await new Promise(requestAnimationFrame);
    await pause(0);
  });
}
