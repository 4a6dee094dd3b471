# calm
A mailbox between background threads and an interface thread. Producers post inserts, updates, moves and removals by row identity, and the mailbox folds them together while they wait. Once per frame, the interface thread collects a short batch of edits by position, with an adjustment that keeps the scroll position steady.

## Using it
Run `stet add DIR ui/calm`, where DIR is this folder, and write `may use tasks`, indented, below the new entry in your package.stet.

```stet
import cores
import tasks
import ui/calm { Limits, Mailbox }

const budget = 16

// The types of a row's id and of its value.
locked port History = Mailbox<Int, Text>

fn sync() {
  calm.post(History, :insert(1, "Coffee, pending", :first))
  calm.post(History, :insert(2, "Card check", :after(1)))
  calm.post_group(History, [:update(1, "Coffee, $3.50"), :remove(2)])
  History.close()
}

fn draw_frames() {
  var rows = List<Text>(), top = 0
  while tasks.sleep(16ms) is :woke {
    was_closed = History.is_closed()
    batch = History.collect(budget, top)
    for change in batch.edits { change.apply_to(edit rows) }
    top += batch.scroll_by
    if was_closed and batch.pending == 0 { break }
  }

  Console.print(rows.join("\n"))  // Coffee, $3.50
}

fn main() {
  with History = Mailbox<Int, Text>.new(Limits { max_pending: 1024, max_tied: budget }) {
    cores.each(2, core => if core == 0 { draw_frames() } else { sync() })
  }
}
```

demo/main.stet is a payment history that three threads flood with 18,000 changes, which reach the screen as about 135 edits. Build it with `stet build demo/main.stet -o tmp/demo`, and run `tmp/demo`.

| Call | What it does |
|-|-|
| `Mailbox<Id, Value>.new(limits)` | Makes a mailbox for an empty screen. |
| `Mailbox<Id, Value>.showing(ids, limits)` | Makes one for a screen that already has these rows. |
| `calm.post(History, change)` | Posts a change, and waits its turn if there's no room. A cancel or a deadline ends the wait. |
| `calm.post_group(History, changes)` | The same, for changes that must appear in one frame. |
| `History.try_post(changes)` | Posts a group, or hands it back as `:full(changes)`. Use this on the interface thread, which would otherwise wait for itself. |
| `History.collect(budget, top)` | Returns the `edits` for up to `budget` rows, oldest first, with `scroll_by` and the number still `pending`. |
| `History.close()` | Makes every post fail with `Closed`, even one that's waiting. What's pending can still be collected. |
| `History.pending()`, `History.is_closed()` | Report on the mailbox. |

- **A change** is `:insert(id, value, place)`, `:update(id, value)`, `:move(id, place)` or `:remove(id)`. A place is `:first`, `:last`, `:before(id)` or `:after(id)`, in the list as posted so far. A change that makes no sense there, such as a second insert of an id, fails with `BadChange`, and nothing in its group is posted.
- **An edit** is `:insert(at, value)`, `:update(at, value)`, `:move(from, to, value?)` or `:remove(at)`. A move has a value if the row was also updated. Apply every edit, in order, and don't change the screen's list in any other way.
- **Scrolling.** `top` is the position of the first visible row, or 0 in an empty list. Add `scroll_by` to it, and keep your pixel offset within that row. To have new rows come into view for someone who's at the very top, skip the adjustment when `top` is 0.
- **Where the screen starts.** A row *stays* if it was on the list before the batch, and no edit in the batch moves or removes it.
  - The first row that stays, at or below the old top, keeps its distance from the top of the screen. If that would bring into view a row that stays and was above the old top, the screen starts just after the last such row instead. It never starts before the first row.
  - If no row stays at or below the old top, the top keeps its distance from the nearest row above it that stays, or else from the start of the list. It goes no further than the last row, and is 0 in an empty list.
- **`max_pending`** is how many distinct rows may wait. A single change to a row that's already pending never waits.
- **`max_tied`** is how many rows may be tied to one frame by groups that share a row, such as a balance. Set it to your budget. Then only a group that's itself larger than the budget can exceed it, and it gets a frame of its own.

## Speed
A post and a collection take logarithmic time for each of their rows, on average. These times are from a four-core x86-64 server, with a budget of 32. A phone will be slower.

bench/history.stet has three threads post a million changes in bursts to a history of 100,000 payments, while the interface thread collects one batch after another. Build it with `stet build bench/history.stet -o tmp/history`, and run `tmp/history int 20` or `tmp/history text 20` for 20 such rounds. A collection's time includes its wait for the lock.

| | Int ids | Text ids |
|-|-|-|
| A round | 165 ms | 240 ms |
| A typical collection that has edits | 1.7 µs | 1.9 µs |
| The 99th percentile of those | 35 µs | 43 µs |
| A round's slowest collection | 0.2 ms, and at times 2 ms | 0.2 ms, and at times 2 ms |
| Peak memory of one round, with the benchmark's own | 15 MB | 25 MB |

These are medians from bench/main.stet, which has Int ids and tries each kind of change by itself.

| | 10,000 rows | 1,000,000 rows |
|-|-|-|
| Posting a change | 0.05 to 0.08 µs | 0.06 to 0.6 µs |
| Collecting a batch | 0.4 to 2.5 µs | 1 to 10 µs |
| Collecting one group that replaces half of the rows, around the top | 0.4 ms | 130 ms |
| Collecting every millisecond while three threads move rows flat out | 40 µs, and 1 ms at worst | 50 µs, and 1 ms at worst |

Posts and collections share one lock, so a frame can be held up by a very large group, or by a post that enlarges the mailbox's tables. On the way to a million rows, such a post usually took up to 2 ms, and once 7 ms. With `max_pending` so high that all of them were pending, it took 17 ms or more. The benchmark used 240 MB with its largest group. The mailbox keeps every row's id, but holds a value only while it's pending. Most of its tables don't shrink until it's dropped.

## What's proved, and what's tested
**Proved,** of the function that works out the scroll adjustment, given a batch's edits and the list's size: the new top is a row of the list (or 0), and a top row that stays is still on top. If no row has more than one edit, the screen starts just where the rule above says, whatever the order of the edits, and it doesn't move if every row that stays is where it was, as when rows are replaced one for one. That it's given the right edits and size, with one edit at most for each row, is only tested.

**Tested,** and not proved:
- Against plain lists, on random posts and frames: the screen ends up as described, every position is valid, a row that's inserted and removed never appears, groups stay together, the screen starts where the rule says and never jumps past a row that stayed, and the limits and the budget hold.
- Against a plain version of the folding (core/model.tests), on random posts and a payment history: the same posts find room, and every batch has the same edits in the same order.
- By simulated races and examples: producers wait, take turns, time out without posting, and are freed by `close`.
- On real threads, with 120,000 rows (test/real_threads.stet).
- With one group of a million changes, whose collection has to be brief (test/large_group.stet).

**Checked at run time:** indexes and arithmetic inside the package. A failure there would end the process, as would a list of about two billion rows.
