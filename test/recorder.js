// sound.py puts this into the page before it loads. The page's sound is rendered onto a tape in
// place of the loudspeaker, and its clock moves with the tape, so a slow machine hears the same.
(() => {
  const rate = 48000;
  const step = 512 / rate;
  const context = new OfflineAudioContext(2, 20 * rate, rate);
  const roll = context.resume.bind(context);
  const breathe = () => scheduler.postTask(() => {});

  // The page takes the tape for a loudspeaker, which a test can put to sleep as a phone does.
  let state = "running";
  Object.defineProperty(context, "state", { get: () => state });
  context.resume = async () => { state = "running"; };
  window.AudioContext = function () { return context; };

  const timers = new Map();
  let lastTimer = 0;
  performance.now = () => context.currentTime * 1000;
  window.clearTimeout = id => timers.delete(id);
  window.setTimeout = (run, delay = 0) => {
    timers.set(++lastTimer, { run, due: performance.now() + delay });
    return lastTimer;
  };

  // An oscillator that has faded out still costs time, until it's stopped.
  const stops = new Map();
  const source = AudioScheduledSourceNode.prototype;
  const { start, stop } = source;
  source.start = function (...args) { stops.set(this, Infinity); start.apply(this, args); };
  source.stop = function (at = 0) { stops.set(this, at); stop.call(this, at); };

  let rendering, channels;
  const between = (from, to) => channels.map(samples => samples.subarray(from * rate, to * rate));

  window.tape = {
    suspend() { state = "suspended"; },
    state: () => state,

    oscillators: () => [...stops.values()].filter(at => at > context.currentTime).length,

    async wait(seconds) {
      await breathe();
      for (let left = Math.round(seconds / step); left > 0; left--) {
        const paused = context.suspend(context.currentTime + step - 1 / rate);
        if (rendering) roll(); else rendering = context.startRendering();
        await paused;
        for (const [id, timer] of timers) {
          if (timer.due > performance.now()) continue;
          timers.delete(id);
          timer.run();
          await breathe();
        }
      }
    },

    async finish() {
      roll();
      const buffer = await rendering;
      channels = [buffer.getChannelData(0), buffer.getChannelData(1)];
    },

    // The largest sample, where more than 1 clips. Any sample that isn't a number makes this NaN.
    peak: (from, to) => Math.max(
      ...between(from, to).map(part => part.reduce((most, x) => Math.max(most, Math.abs(x)), 0))
    ),

    // The amplitude of all that's between two frequencies, from a Fourier transform of that part.
    level(low, high, from, to) {
      let power = 0;
      for (const part of between(from, to)) {
        const faded = part.map((x, n) => x * (1 - Math.cos(2 * Math.PI * n / part.length)));
        for (let hertz = low; hertz <= high; hertz += 1 / (to - from)) {
          const turn = 2 * Math.cos(2 * Math.PI * hertz / rate);
          let a = 0, b = 0;
          for (const x of faded) [a, b] = [x + turn * a - b, a];
          power += (a * a + b * b - turn * a * b) / part.length ** 2;
        }
      }
      return Math.sqrt(power * 4 / 3);
    },
  };
})();
