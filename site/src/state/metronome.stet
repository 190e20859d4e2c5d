// Keeps the beat, for the desk, the choir and a piece alike.
import browser

import ../rules/tempo { Tempo, beat_length }

// Plays a beat each time that one is due, for as long as there's a tempo. `play_beat` is told the
// tempo, and how late the beat is.
pub fn keep_time(current_tempo: fn() -> Tempo?, play_beat: fn(Tempo, Duration)) {
  var due = Clock.monotonic()
  while current_tempo() is some(tempo) {
    // Beats are counted from when they were due, so that a late timer doesn't drag the tempo. But
    // after a long stall, the missed beats aren't played in a rush.
    now = Clock.monotonic()
    start = max(due, now - beat_length(tempo) / 2)

    play_beat(tempo, now - start)
    due = start + beat_length(tempo)
    await wait_until(due)
  }
}

// A browser slows the timers of a tab that's hidden and silent, to as few as one a minute, but not
// those of its workers. This is a port because a page test can't have a worker.
pub port Timekeeper {
  start()
}

pub data WebWorker {}

pub WebWorker is Timekeeper {
  fn start(self) { start_worker() }
}

var timekeeper: Worker? = none

fn start_worker() {
  @timekeeper = Worker(answer_the_page) catch _ { return }
}

// Its script is fetched now, since the network may have gone by the time that it's needed.
task start_timekeeper { Timekeeper.start() }

// The page's own timer is set too, since the worker may be slow to load, or fail to.
fn wait_until(due: MonotonicTime) {
  length = due - Clock.monotonic()
  if @timekeeper is some(worker) {
    await race(() => await sleep(length), () => await wait_for_answer(worker, due))
  } else {
    await sleep(length)
  }
}

// An answer that comes early is to an earlier question.
fn wait_for_answer(worker: Worker, due: MonotonicTime) {
  while Clock.monotonic() < due {
    worker.post_message((due - Clock.monotonic()).ms() + 1)
    _ = await worker.next_message()
  }
}

// This runs in the worker. It's sent a number of milliseconds, and answers when they have passed.
fn answer_the_page() {
  dedicated_worker.on_message(event => {
    milliseconds = event.data?.as_number()?.to_int() else panic("the page sends a number")
    answer_after(Duration.from_ms(milliseconds))
  })
}

action answer_after(length: Duration) {
  restart if running

  await sleep(length)
  dedicated_worker.post_message(none)
}
