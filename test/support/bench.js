// This runs in the page. It swaps the choir for a sound of the test's own, and records what the
// page makes of that. The recording is made offline, so it's the same on a machine of any speed.
{
  const rate = 48_000;
  const seconds = 5;
  let context, input;

  window.AudioContext = class extends OfflineAudioContext {
    constructor() {
      super(2, seconds * rate, rate);
      context = this;
    }

    async resume() {}
  };

  AudioWorkletNode.prototype.connect = (node) => (input = node);
  window.isConnected = () => input !== undefined;

  // Sends in `sampleAt(time)`, and gives what comes out on the left.
  const record = async (sampleAt) => {
    const buffer = context.createBuffer(1, seconds * rate, rate);
    const samples = Float32Array.from({ length: buffer.length }, (_, at) => sampleAt(at / rate));
    buffer.copyToChannel(samples, 0);
    const source = new AudioBufferSourceNode(context, { buffer });
    source.connect(input);
    source.start();
    return (await context.startRendering()).getChannelData(0);
  };

  const peak = (samples, from, to) =>
    samples.slice(from * rate, to * rate).reduce((most, it) => Math.max(most, Math.abs(it)), 0);

  // The power at every whole frequency within 40 hertz of this one.
  const powerAround = (samples, hertz) => {
    let power = 0;
    for (let near = hertz - 40; near <= hertz + 40; near++) {
      let [across, up] = [0, 0];
      samples.forEach((sample, at) => {
        across += sample * Math.cos((2 * Math.PI * near * at) / rate);
        up += sample * Math.sin((2 * Math.PI * near * at) / rate);
      });
      power += across ** 2 + up ** 2;
    }

    return power;
  };

  // The peaks during a tone of one second, half a second after it stops, and from three after.
  window.sendTone = async () => {
    const heard = await record((time) => (time < 1 ? 0.1 * Math.sin(2 * Math.PI * 294 * time) : 0));
    return { during: peak(heard, 0.5, 1), echo: peak(heard, 1.5, 1.6), end: peak(heard, 4, 5) };
  };

  // By how many decibels even noise comes out stronger around one frequency than around another.
  // It's too quiet for the limiter to act on.
  window.sendNoise = async (stronger, weaker) => {
    let seed = 1;
    const random = () => (seed = (seed * 48_271) % 2_147_483_647) / 2_147_483_647;
    const heard = (await record(() => 0.02 * (random() - 0.5))).slice(-rate);
    return 10 * Math.log10(powerAround(heard, stronger) / powerAround(heard, weaker));
  };
}
