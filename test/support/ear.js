// This runs in the page, and stands between its sound and the speakers. It knows nothing of how
// the page makes the sound or stops it.
{
  const windowSize = 16384;
  const analysers = [];

  window.AudioContext = class extends AudioContext {
    #outlet = new GainNode(this);

    constructor(...options) {
      super(...options);
      const analyser = new AnalyserNode(this, { fftSize: windowSize, smoothingTimeConstant: 0 });
      this.#outlet.connect(analyser).connect(super.destination);
      analysers.push(analyser);
    }

    get destination() {
      return this.#outlet;
    }
  };

  const silence = { peak: 0, hertz: 0 };

  const measure = async (analyser) => {
    const { context } = analyser;
    const end = context.currentTime + windowSize / context.sampleRate;
    while (context.state === "running" && context.currentTime < end) {
      await new Promise((resolve) => setTimeout(resolve, 50));
    }

    if (context.state !== "running") return silence;
    const samples = new Float32Array(windowSize);
    const spectrum = new Float32Array(windowSize / 2);
    analyser.getFloatTimeDomainData(samples);
    analyser.getFloatFrequencyData(spectrum);

    // Above this, the vowel can make an overtone louder than the note itself.
    const hertzPerBin = context.sampleRate / windowSize;
    const low = spectrum.slice(0, 450 / hertzPerBin);
    return {
      peak: Math.max(...samples.map(Math.abs)),
      hertz: low.indexOf(Math.max(...low)) * hertzPerBin,
    };
  };

  // The largest sample and the strongest pitch in the next third of a second or so.
  window.listen = async () => {
    const heard = await Promise.all(analysers.map(measure));
    return heard.find(({ peak }) => peak !== 0) ?? silence;
  };
}
