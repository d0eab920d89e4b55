// This runs in the page. It lists the Web Audio constructors and methods that the page calls, and
// makes the one that `window.broken` names throw.
{
  window.audioCalls = new Set();

  // The next press clears this notice, so it has to be seen as it comes.
  window.hasGoneWrong = false;
  new MutationObserver(() => {
    hasGoneWrong ||= /Something went wrong/.test(document.body?.textContent);
  }).observe(document, { subtree: true, childList: true, characterData: true });

  const watched = (name, original) => {
    const trap = (call) => (...details) => {
      audioCalls.add(name);
      if (name === window.broken) throw new DOMException(name, "NotSupportedError");
      return call(...details);
    };
    return new Proxy(original, { apply: trap(Reflect.apply), construct: trap(Reflect.construct) });
  };

  const roots = [BaseAudioContext, AudioNode, AudioParam, AudioBuffer, Worklet];
  for (const [name, { value: type }] of Object.entries(Object.getOwnPropertyDescriptors(window))) {
    if (!roots.some((root) => root === type || root.isPrototypeOf(type))) continue;
    window[name] = watched(name, type);
    const members = Object.getOwnPropertyDescriptors(type.prototype);
    for (const [member, { value }] of Object.entries(members)) {
      if (typeof value === "function") type.prototype[member] = watched(`${name}.${member}`, value);
    }
  }
}
