# calm
A mailbox between background threads and an interface thread. Producers post inserts, updates, moves and removals by row identity, and the mailbox folds them together while they wait. Once per frame, the interface thread collects a short batch of edits by position, with an adjustment that keeps the scroll position steady.

## Using it
Run `stet add DIR ui/calm`, where DIR is this folder, and write `may use tasks`, indented, below the new entry in your package.stet.

```stet
import cores
import tasks
import ui/calm { Limits, Mailbox }

const budget = 16

// The types of a row's id and of its value.
locked port History = Mailbox<Int, Text>

fn sync() {
  calm.post(History, :insert(1, "Coffee, pending", :first))
  calm.post(History, :insert(2, "Card check", :after(1)))
  calm.post_group(History, [:update(1, "Coffee, $3.50"), :remove(2)])
  History.close()
}

fn draw_frames() {
  var rows = List<Text>(), top = 0
  while tasks.sleep(16ms) is :woke {
    was_closed = History.is_closed()
    batch = History.collect(budget, top)
    for change in batch.edits { change.apply_to(edit rows) }
    top += batch.scroll_by
    if was_closed and batch.pending == 0 { break }
  }

  Console.print(rows.join("\n"))  // Coffee, $3.50
}

fn main() {
  with History = Mailbox<Int, Text>.new(Limits { max_pending: 1024, max_tied: budget }) {
    cores.each(2, core => if core == 0 { draw_frames() } else { sync() })
  }
}
```

demo/main.stet is a payment history that three threads flood with 18,000 changes, which reach the screen as about 135 edits. Build it with `stet build demo/main.stet -o tmp/demo`, and run `tmp/demo`.

| Call | What it does |
|-|-|
| `Mailbox<Id, Value>.new(limits)` | Makes a mailbox for an empty screen. |
| `Mailbox<Id, Value>.showing(ids, limits)` | Makes one for a screen that already has these rows. |
| `calm.post(History, change)` | Posts a change, and waits its turn if there's no room. A cancel or a deadline ends the wait. |
| `calm.post_group(History, changes)` | The same, for changes that must appear in one frame. |
| `History.try_post(changes)` | Posts a group, or hands it back as `:full(changes)`. Use this on the interface thread, which would otherwise wait for itself. |
| `History.collect(budget, top)` | Returns the `edits` for up to `budget` rows, oldest first, with `scroll_by` and the number still `pending`. |
| `History.close()` | Makes every post fail with `Closed`, even one that's waiting. What's pending can still be collected. |
| `History.pending()`, `History.is_closed()` | Report on the mailbox. |

- **A change** is `:insert(id, value, place)`, `:update(id, value)`, `:move(id, place)` or `:remove(id)`. A place is `:first`, `:last`, `:before(id)` or `:after(id)`, in the list as posted so far. A change that makes no sense there, such as a second insert of an id, fails with `BadChange`, and nothing in its group is posted.
- **An edit** is `:insert(at, value)`, `:update(at, value)`, `:move(from, to, value?)` or `:remove(at)`. A move has a value if the row was also updated. Apply every edit, in order, and don't change the screen's list in any other way.
- **Scrolling.** `top` is the position of the first visible row, or 0 in an empty list. Add `scroll_by` to it, and keep your pixel offset within that row. To have new rows come into view for someone who's at the very top, skip the adjustment when `top` is 0.
- **Where the screen starts.** A row *stays* if it was on the list before the batch, and no edit in the batch moves or removes it.
  - The first row that stays, at or below the old top, keeps its distance from the top of the screen. If that would bring into view a row that stays and was above the old top, the screen starts just after the last such row instead. It never starts before the first row.
  - If no row stays at or below the old top, the top keeps its distance from the nearest row above it that stays, or else from the start of the list. It goes no further than the last row, and is 0 in an empty list.
- **Move only the rows whose place has changed.** A re-sort that moves every row leaves none that stays, and can lose the reader's place even if the order is the same.
- **A change from the interface thread** can find `try_post` full on every frame, for as long as producers are waiting. So if it's handed back, pass it to another task, which can wait its turn in `post_group`.
- **`max_pending`** is how many distinct rows may wait. A single change to a row that's already pending never waits.
- **`max_tied`** is how many rows may be tied to one frame by groups that share a row, such as a balance. Set it to your budget. Then only a group that's itself larger than the budget can exceed it, and it gets a frame of its own.

## Speed
A post and a collection take logarithmic time for each of their rows, on average. These times are from a four-core x86-64 server, with a budget of 32. A phone will be slower.

bench/history.stet has three threads post a million changes in bursts to a history of 100,000 payments, while the interface thread collects one batch after another. Build it with `stet build bench/history.stet -o tmp/history`, and run `tmp/history int 20` or `tmp/history text 20` for 20 such rounds. A collection's time includes its wait for the lock.

| | Int ids | Text ids |
|-|-|-|
| A round | 165 ms | 240 ms |
| A typical collection that has edits | 1.7 µs | 1.9 µs |
| The 99th percentile of those | 35 µs | 43 µs |
| A round's slowest collection | 0.2 ms, and at times 2 ms | 0.2 ms, and at times 2 ms |
| Peak memory of one round, with the benchmark's own | 15 MB | 25 MB |

These are medians from bench/main.stet, which has Int ids and tries each kind of change by itself.

| | 10,000 rows | 1,000,000 rows |
|-|-|-|
| Posting a change | 0.05 to 0.08 µs | 0.06 to 0.6 µs |
| Collecting a batch | 0.5 to 2.5 µs | 1 to 10 µs |
| Collecting one group that replaces half of the rows, around the top | 0.4 ms | 130 ms |
| Collecting every millisecond while three threads move rows flat out | 40 µs, and 1 ms at worst | 50 µs, and 1 ms at worst |

Posts and collections share one lock, so a frame can be held up by a very large group, or by a post that enlarges the mailbox's tables. A group is checked once if it finds room, and usually three times if it has to wait, so give a very large one to `post_group`, and don't retry it with `try_post` on every frame. On the way to a million rows, a post that enlarged the tables usually took up to 2 ms, and once 7 ms. With `max_pending` so high that all of them were pending, it took 17 ms or more. The benchmark used 240 MB with its largest group. The mailbox keeps every row's id, but holds a value only while it's pending. Most of its tables don't shrink until it's dropped.

## What's proved, and what's tested
**Proved,** for each of the mailbox's methods, and so for any order of calls. The proofs are of the tuned code itself: its ring, its log of steps, its counted tree and its directory. The claims are in calm.stet, core/rules.stet spells them out, and core/lists.stet says what changes and edits mean for a plain list.
- **Posts.** A post that's taken changes the described list just as it would a plain one. `BadChange` names a group's first flaw, and a post that fails or is handed back changes neither list.
- **The final list.** After a batch, each row that isn't pending is shown as it was described, and in that order. When nothing is pending, the screen is exactly the described list.
- **Positions.** Each is valid when its edit is applied, and `apply_to` makes the edit that the proofs mean.
- **Canceled rows.** An edit only inserts a row that's in the described list at that time, with its latest value. So a row that's inserted and removed before it's collected never appears. No row gets two edits in a batch.
- **Groups.** A group's rows are tied together, no later post unties them, and a batch takes all of them or none.
- **The budget.** A batch has no more edits than its budget, unless all of its rows are tied together. With a budget of 1 or more, it takes at least one row if any is pending.
- **The limits.** No more than `max_pending` rows are pending, and no more than `max_tied` are tied together. Where the largest group so far has more changes than a limit, the proof only gives that number in the limit's place, even after the group has gone. A limit of 0 counts as 1.
- **Scrolling.** `collect` puts the top where the rule above says, on a row of the list (or at 0), and a top row that stays is still on top.
- **Who has to wait.** No post adds to the pending rows past a producer that's waiting. A single change finds no room just if it adds a row, and there's a line or the mailbox is full. A group that only changes pending rows is never refused just because there's a line. The first in line always finds room in an empty mailbox. `close` asks for the line to be woken, and so does each call that lowers the number of pending rows.
- **No crash or freeze in the folding.** The work of making a mailbox, folding in a post and collecting a batch always ends, and no index, sum or `panic` in it can fail, with two exceptions. It ends the process on purpose if it runs out of 32-bit numbers. That should take over a billion rows, but the figure isn't proved. And the tree's one recursion, which goes a call deeper for each level, isn't proved to fit the stack.

**Where the proofs stop.**
- `calm.post` and `calm.post_group` are only tested. They hand your changes to the proved methods, and wait and try again if there's no room.
- The proofs take the lock and the semaphore to work as std says. The wake-up itself is only tested, and so is the rule that every waiting producer gets its turn in the end.
- They suppose that you apply every edit, in order, to the list that the mailbox started with. `apply_to` checks its positions at run time, and panics if your list is too short.
- They're checked for the types that this package's own programs use, whose ids are Ints and Texts.
- They say nothing of time or memory.
- `stet add` still reports 8 calls of `panic`, 78 guards and 10 loops, since it doesn't run the proofs. All are ruled out by those above, apart from the guards in `apply_to`, the panic for too many rows and one in the waiting loop. `stet prove deps` runs the proofs in your project, which takes some minutes.

**Tested,** and not proved:
- Against a plain line of producers (tests/waiting.tests), on random posts and frames: each call waits just as long as it should, and ends the same way.
- Against a plain version of the folding (core/model.tests), on random posts and a payment history: the same groups find room, rows leave oldest first, and every batch is as full and has the same edits in the same order.
- By simulated races and examples: producers wait, take turns, time out without posting, and are freed by `close`.
- By examples: slots, nodes and the ring's room are used again.
- On real threads, with 120,000 rows (test/real_threads.stet).
- With one group of a million changes, whose collection has to be brief (test/large_group.stet).
- By CPU time (test/costs.stet): waiting adds little to a group's cost, and nor does the order in which groups tie rows together.

The rules for lists, limits and scrolling are also tested against plain lists (core/plain.tests), which share nothing with the claims.
