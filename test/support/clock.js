// This runs in the page. The game's time stands still until a test moves it on, so a win takes
// seconds, and goes the same way on a machine of any speed.
{
  const waiting = [];
  let now = 0;

  const runFrame = () => waiting.splice(0).forEach((draw) => draw(now));
  window.requestAnimationFrame = (draw) => waiting.push(draw);
  setInterval(runFrame, 20);

  // The game takes at most a quarter of a second from a frame, and nothing from its first.
  window.playQuarters = async (count) => {
    for (const milliseconds of [0, ...Array(count).fill(250)]) {
      now += milliseconds;
      runFrame();
      await new Promise((resolve) => setTimeout(resolve));
    }
  };
}
