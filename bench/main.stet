// Times posts and collections on a list of the size given as the argument, first on one thread and
// then while three producers flood the mailbox.

import calm { Change, Limits, Mailbox }
import clock { FineClock }
import cores
import random
import tasks
import ./report { print_times }
import ./samples { random_move }

const budget = 32
const limits = Limits { max_pending: 1024, max_tied: budget }
const producers = 3
const flooded_frames = 1000

locked port Rows = Mailbox<Int, Int>

data BadUsage {}

BadUsage is Shown {
  fn text(self) -> Text { "give the number of rows, which has to be at least 1000" }
}

fn timed_collect(top: Size = 0) -> Int {
  start = FineClock.nanos()
  _ = Rows.collect(budget, top)
  FineClock.nanos() - start
}

// Makes `count` posts, and collects everything whenever the mailbox is half full.
fn time_posts(name: Str, count: Size, group_for: fn(Int) -> List<Change<Int, Int>>) {
  var posts = List<Int>(), collections = List<Int>()
  for n in 0..count {
    group = group_for(n)
    start = FineClock.nanos()
    calm.post_group(Rows, group)
    posts.push(FineClock.nanos() - start)

    if Rows.pending() >= limits.max_pending / 2 or n == count - 1 {
      while Rows.pending() > 0 { collections.push(timed_collect()) }
    }
  }

  print_times("{name}: post", posts)
  print_times("{name}: collect", collections)
}

// Replaces a run of rows around the top of the screen in one group, `count` times over.
fn time_replacing(ids: [Int], run: Size, count: Size) {
  top = ids.size / 2
  var shown = copy ids[top - run / 2..][..run]
  with Rows = Mailbox<Int, Int>.showing(ids, limits) {
    print_times("replace {run}: collect", List.filled_by(count, _ => {
      var group = List<Change<Int, Int>>()
      for edit id in shown {
        group.extend([:insert(id + ids.size, 0, :after(id)), :remove(id)])
        id += ids.size
      }

      calm.post_group(Rows, group)
      timed_collect(top)
    }))
  }
}

fn move_any(edit rng: random.Rng, size: Size) -> Change<Int, Int> {
  row = rng.below(size)
  random_move(edit rng, row, size, id => id)
}

// Producers change `span` rows as fast as they can. If that's within the limit, they never wait for
// room, and so compete hardest for the lock.
fn time_flood(name: Str, span: Size) {
  cores.each(producers + 1, core => {
    if core == 0 {
      print_times("{name}: collect", List.filled_by(flooded_frames, _ => {
        _ = tasks.sleep(1ms)
        timed_collect()
      }))

      Rows.close()
      return
    }

    var rng = random.new(u64(core)), posts = 0
    loop {
      calm.post(Rows, move_any(edit rng, span)) catch calm.Closed {} { break }
      posts += 1
    }

    Console.print("{name}: producer {core} made {posts} posts")
  })
}

fn main() {
  [argument] = Env.args() else fail BadUsage {}
  size = argument.to_int() else fail BadUsage {}
  if size < 1000 { fail BadUsage {} }

  var rng = random.new(1)
  with Rows = Mailbox<Int, Int>.new(limits) {
    time_posts("insert", size, id => [
      :insert(id, 0, if id == 0 { :first } else { :after(rng.below(id)) }),
    ])
    time_posts("update", 200_000, n => [:update(rng.below(size), n)])
    time_posts("fold", 200_000, n => [:update(rng.below(100), n)])
    time_posts("move", 200_000, _ => [move_any(edit rng, size)])
    time_posts("group of 4", 50_000, n => List.filled_by(4, k => :update((n * 4 + k) % size, n)))
    time_posts("remove", size, id => [:remove(id)])
  }

  ids = List.filled_by(size, id => id)
  time_replacing(ids, budget / 2, 10_000)
  time_replacing(ids, size / 2, 5)
  for (name, span) in [("folding flood", 500), ("spread flood", size)] {
    with Rows = Mailbox<Int, Int>.showing(ids, limits) { time_flood(name, span) }
  }
}
