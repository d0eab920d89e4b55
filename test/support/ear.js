// This runs in the page, and stands between its sound and the speakers. It knows nothing of how
// the page makes the sound or stops it.
{
  const windowSize = 16384;
  const ears = [];
  window.audioContexts = [];

  window.AudioContext = class extends AudioContext {
    #outlet = new GainNode(this);

    constructor(...options) {
      super(...options);
      const settings = { fftSize: windowSize, smoothingTimeConstant: 0 };
      const [both, left, right] = Array.from({ length: 3 }, () => new AnalyserNode(this, settings));
      this.#outlet.connect(both).connect(super.destination);
      const sides = this.#outlet.connect(new ChannelSplitterNode(this));
      sides.connect(left, 0);
      sides.connect(right, 1);
      ears.push({ both, left, right });
      audioContexts.push(this);
    }

    get destination() {
      return this.#outlet;
    }
  };

  const silence = { peak: 0, hertz: 0, power: 0 };

  const measure = async (analyser) => {
    const { context } = analyser;
    const end = context.currentTime + windowSize / context.sampleRate;
    while (context.state === "running" && context.currentTime < end) {
      await new Promise((resolve) => setTimeout(resolve, 50));
    }

    if (context.state !== "running") return silence;
    const samples = new Float32Array(windowSize);
    const spectrum = new Float32Array(windowSize / 2);
    analyser.getFloatTimeDomainData(samples);
    analyser.getFloatFrequencyData(spectrum);

    // Above this, the vowel can make an overtone louder than the note itself.
    const hertzPerBin = context.sampleRate / windowSize;
    const low = spectrum.slice(0, 450 / hertzPerBin);
    return {
      peak: Math.max(...samples.map(Math.abs)),
      hertz: low.indexOf(Math.max(...low)) * hertzPerBin,
      power: samples.reduce((sum, sample) => sum + sample ** 2, 0) / windowSize,
    };
  };

  // The largest sample, the strongest pitch and the power in the next third of a second or so.
  window.listen = async (side = "both") => {
    const heard = await Promise.all(ears.map((ear) => measure(ear[side])));
    return heard.find(({ peak }) => peak !== 0) ?? silence;
  };
}
