"""Scripts that go in the page, to move its time on."""

# The timers are the browser's own. `skip` puts the date forward in every tab, to rest the creatures.
CALENDAR = """{
  const now = Date.now;
  Date.now = () => now() + Number(localStorage.skipped ?? 0);
  window.skip = length => { localStorage.skipped = Number(localStorage.skipped ?? 0) + length; };
}"""

# The page's clock is moved by hand, so a busy machine can't change a meter. `pass` lets time go by,
# with the timers of every other half second 100 ms late. `stall` runs none until it's over.
HAND_CLOCK = """{
  const [setTimer, clearTimer, opened] = [setTimeout, clearTimeout, Date.now()];
  let time = 0, count = 0, timers = [];
  Date.now = () => opened + time;
  performance.now = () => time;
  window.setTimeout = (run, wait, ...rest) => {
    if (!(wait > 50)) return setTimer(run, wait, ...rest);
    const due = time + wait;
    timers.push({ id: --count, run, at: due + Math.floor(due / 500) % 2 * 100 });
    return count;
  };
  window.clearTimeout = id => { timers = timers.filter(it => it.id != id); clearTimer(id); };
  window.pass = async length => {
    const end = time + length;
    while (timers.sort((one, other) => one.at - other.at)[0]?.at <= end) {
      const timer = timers.shift();
      time = Math.max(time, timer.at);
      timer.run();
      await new Promise(resolve => setTimer(resolve));
    }
    time = end;
  };
  window.stall = length => { time += length; return pass(0); };
}"""
