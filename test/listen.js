// driver.py loads this ahead of the built page. It takes a script's steps, and sends back the
// samples that reached the audio output, or else an account of what was played and written.
//
// Chromium renders the page's own Web Audio graph, but offline. The two clocks are simulated, so
// that a busy machine gives the same samples as an idle one.
{
  const plan = JSON.parse(new URLSearchParams(location.search).get("plan"));
  const realTimeout = setTimeout;
  const settle = () => new Promise((done) => realTimeout(done));
  const report = (path, body) => fetch(path, { method: "POST", body });

  let now = 0;
  let timerCount = 0;
  const timers = new Map();
  performance.now = () => now;
  Object.defineProperty(Event.prototype, "timeStamp", { get: () => now });
  window.clearTimeout = (id) => timers.delete(id);
  window.setTimeout = (run, delay = 0) => {
    timers.set(++timerCount, { run, due: now + Math.max(delay, 1) + plan.timer_lateness });
    return timerCount;
  };

  // As on a real device, the audio clock starts only once it's resumed, and moves a block at a time.
  const framesPerBlock = 512;
  let context;
  window.AudioContext = class extends OfflineAudioContext {
    state = "suspended";
    outputLatency = plan.latency / 1000;
    elapsed = 0;

    constructor() {
      super(2, plan.seconds * plan.rate, plan.rate);
      context = this;
    }

    get currentTime() {
      const blocks = Math.floor(((this.elapsed / 1000) * plan.rate) / framesPerBlock);
      return (blocks * framesPerBlock) / plan.rate;
    }

    async resume() {
      this.state = "running";
    }
  };

  // The millisecond on the audio clock of each note that wasn't struck by hand.
  const notes = [];
  let isStriking = false;

  // Offline, a note could start in the past.
  const start = AudioBufferSourceNode.prototype.start;
  AudioBufferSourceNode.prototype.start = function (time = 0, ...rest) {
    const seconds = Math.max(time, context.currentTime);
    if (!isStriking) notes.push(1000 * seconds);
    start.call(this, seconds, ...rest);
  };

  function moveTo(time) {
    if (context?.state === "running") context.elapsed += time - now;
    now = time;
  }

  const steps = {
    async wait(milliseconds) {
      const end = now + milliseconds;
      for (;;) {
        const [id, timer] = [...timers].sort(([, a], [, b]) => a.due - b.due)[0] ?? [];
        if (!timer || timer.due > end) return moveTo(end);
        timers.delete(id);
        moveTo(Math.max(timer.due, now));
        timer.run();
        await settle();
      }
    },

    click(label) {
      const buttons = [...document.querySelectorAll("button")];
      buttons.find((button) => (button.ariaLabel ?? button.textContent).startsWith(label)).click();
    },

    // Time passes with no timer running, as it does on a busy page.
    stall(milliseconds) {
      moveTo(now + milliseconds);
    },

    // A busy page hears of a key or a pad some time after it was struck.
    strike([symbol, way, age]) {
      const pad = document.querySelector(symbol === "b" ? ".pad.bass" : ".pad.slap");
      const key = new KeyboardEvent("keydown", { key: symbol === "b" ? "f" : "j", bubbles: true });
      const [target, event] = {
        key: [document.body, key],
        key_in_a_control: [pad, key],
        finger: [pad, new PointerEvent("pointerdown", { bubbles: true })],
        enter: [pad, new MouseEvent("click", { bubbles: true })],
      }[way];

      isStriking = true;
      target.dispatchEvent(Object.defineProperty(event, "timeStamp", { value: now - age }));
      isStriking = false;
    },

    slide([name, setting]) {
      const slider = document.querySelector(`input[aria-label="${name}"]`);
      slider.value = setting;
      slider.dispatchEvent(new Event("input", { bubbles: true }));
    },

    // A phone does this when a call comes in.
    suspend() {
      context.state = "suspended";
    },

    // A browser that asks the person first can take any time to refuse.
    refuse_copies_after(milliseconds) {
      const refusal = new DOMException("Write permission denied.", "NotAllowedError");
      document.execCommand = () => false;
      navigator.clipboard.writeText = () =>
        new Promise((_, refuse) => setTimeout(() => refuse(refusal), milliseconds));
    },

    async expect_score_to_last(milliseconds) {
      const score = () => document.querySelector(".score").innerHTML;
      const before = score();
      await steps.wait(milliseconds);
      await new Promise(requestAnimationFrame);
      if (score() !== before) throw new Error("the score changed by itself");
    },

    // `beginning` is a regular expression.
    expect_link(beginning) {
      if (!location.hash.match(`^#${beginning}`)) throw new Error(`the link is "${location.hash}"`);
    },

    expect_text(wanted) {
      if (!document.body.textContent.includes(wanted)) throw new Error(`nothing says "${wanted}"`);
    },

    expect_count(wanted) {
      const shown = document.querySelector(".count.now")?.textContent;
      if (shown !== wanted) throw new Error(`the playhead is on ${shown}, and not ${wanted}`);
    },
  };

  function account() {
    const isOn = (lane, step) => document.querySelector(`#cell-${lane}-${step}`).ariaPressed === "true";
    const symbolOn = (_, step) => (isOn("bass", step) ? "b" : isOn("slap", step) ? "s" : "-");
    const pattern = Array.from({ length: 32 }, symbolOn).join("");
    return JSON.stringify({ notes, pattern, knocks: document.querySelectorAll(".knock").length });
  }

  async function perform() {
    while (!document.querySelector("button")) await settle();
    for (const [step, argument] of plan.steps) {
      await new Promise(requestAnimationFrame);
      await settle();
      await steps[step](argument);
    }

    if (plan.wants_account) return account();
    if (!context) return new Blob([]);
    const output = await context.startRendering();
    return new Blob([output.getChannelData(0), output.getChannelData(1)]);
  }

  perform().then(
    (samples) => report("/samples", samples),
    (error) => report("/error", String(error)),
  );
}
