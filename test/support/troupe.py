"""Six creatures, and a clock to perform by, for the Stage's scripts."""
from support.chromium import until

# The page's clock is moved by hand, so a busy machine can't change a meter. `pass` lets time go by,
# with the timers of every other half second 100 ms late. `stall` runs none until it's over.
CLOCK = """{
  const [setTimer, clearTimer, opened] = [setTimeout, clearTimeout, Date.now()];
  let time = 0, count = 0, timers = [];
  Date.now = () => opened + time;
  performance.now = () => time;
  window.setTimeout = (run, wait, ...rest) => {
    if (!(wait > 50)) return setTimer(run, wait, ...rest);
    const due = time + wait;
    timers.push({ id: --count, run, at: due + Math.floor(due / 500) % 2 * 100 });
    return count;
  };
  window.clearTimeout = id => { timers = timers.filter(it => it.id != id); clearTimer(id); };
  window.pass = async length => {
    const end = time + length;
    while (timers.sort((one, other) => one.at - other.at)[0]?.at <= end) {
      const timer = timers.shift();
      time = Math.max(time, timer.at);
      timer.run();
      await new Promise(resolve => setTimer(resolve));
    }
    time = end;
  };
  window.stall = length => { time += length; return pass(0); };
}"""


def meters(tab):
    return [int(text.rstrip("%")) for text in tab.texts(".figure")]


def keep_six(tab):
    """Returns their names, once they're fed and rested."""
    for _ in range(6):
        tab.click("Desk")
        until("the desk", lambda: tab.texts(".tray"))
        tab.click("Find a wild egg")
        until("a new egg", lambda: tab.beat() == 0)
        tab.keep()

    tab.run("stall(40_000)")
    for _ in range(2):
        tab.click("Feed all")
    until("everyone to be rested", lambda: min(meters(tab)) > 90)
    return tab.texts(".perch h2")
