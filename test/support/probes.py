"""Scripts that go in the page, to measure its sound and its beats."""

# The page keeps its real context, and whatever it connects to the destination is also measured.
TAP = """
  const connect = AudioNode.prototype.connect;
  AudioNode.prototype.connect = function (target, ...rest) {
    if (target instanceof AudioDestinationNode) {
      window.tap ??= new AnalyserNode(this.context, { fftSize: 16384 });
      connect.call(this, tap);
    }
    return connect.call(this, target, ...rest);
  };
  window.peak = () => {
    const samples = new Float32Array(16384);
    window.tap?.getFloatTimeDomainData(samples);
    return Math.max(...samples.map(Math.abs));
  };
"""

# `beats` has each beat that the counter has shown, and `sounds` each time that notes were scheduled,
# with when the first of them is to be heard. The times are in seconds.
STOPWATCH = """{
  [window.beats, window.sounds] = [[], []];
  const seconds = () => performance.now() / 1000;
  new MutationObserver(() => {
    const beat = Number(document.querySelector(".counter b")?.textContent);
    if (beat && beat != beats.at(-1)?.beat) beats.push({ beat, at: seconds() });
  }).observe(document, { subtree: true, childList: true, characterData: true });

  const start = OscillatorNode.prototype.start;
  let isSameBeat = false;
  OscillatorNode.prototype.start = function (time) {
    if (!isSameBeat) sounds.push({ at: seconds(), heard: time });
    isSameBeat = true;
    queueMicrotask(() => { isSameBeat = false; });
    start.call(this, time);
  };
}"""
