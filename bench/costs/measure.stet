// Times the same work done in an easy way and a hard way, and panics if they're far apart.

import calm { Mailbox }
import tasks
import unix { Process }

// The hard way takes up to about four times as long. Work that grows faster than its input takes
// tens or hundreds of times as long, at these sizes.
const most_ratio = 10

pub locked port History = Mailbox<Int, Int>

// Every task here is on one thread, so this counts them all, and no other process.
pub fn cpu_nanos<E>(work: fn() fails E) -> Int {
  start = Process.read_clock(:thread)
  work()
  Process.read_clock(:thread) - start
}

pub fn compare<E>(name: Str, run: fn(Bool) fails E) {
  compare_nanos(name, is_hard => cpu_nanos(() => run(is_hard)))
}

// The best of three runs counts, since the first may have to get its memory from the system.
pub fn compare_nanos<E>(name: Str, nanos: fn(Bool) -> Int fails E) {
  var ratio = 0
  for _ in 0..3 {
    ratio = nanos(true) / max(nanos(false), 1)
    if ratio < most_ratio { return }
  }

  Log.line("{name} took {ratio} times as long the hard way")
  panic("the hard way costs far more than the easy way")
}

pub fn yield_to_others() { _ = tasks.sleep(0s) }
