# calm
A mailbox between background threads and an interface thread. Producers post inserts, updates, moves and removals by row identity, or whole pages of rows, and the mailbox folds them together while they wait. Once per frame, the interface thread collects a short batch of edits by position, with an adjustment that keeps the scroll position steady.

## Using it
Run `stet add DIR ui/calm`, where DIR is this folder, and write `may use tasks`, indented, below the new entry in your package.stet.

```stet
import cores
import tasks
import ui/calm { Limits, Mailbox }

const budget = 16

// The types of a row's id and of its value.
locked port History = Mailbox<Int, Text>

fn sync() {
  calm.post(History, :insert(1, "Coffee, pending", :first))
  calm.post(History, :insert(2, "Card check", :after(1)))
  calm.post_group(History, [:update(1, "Coffee, $3.50"), :remove(2)])
  History.close()
}

fn draw_frames() {
  var rows = List<Text>(), top = 0
  while tasks.sleep(16ms) is :woke {
    was_closed = History.is_closed()
    batch = History.collect(budget, top)
    calm.apply_edits(take batch.edits, edit rows)
    top += batch.scroll_by
    if was_closed and batch.pending == 0 { break }
  }

  Console.print(rows.join("\n"))  // Coffee, $3.50
}

fn main() {
  with History = Mailbox<Int, Text>.new(Limits { max_pending: 1024, max_tied: budget }) {
    cores.each(2, core => if core == 0 { draw_frames() } else { sync() })
  }
}
```

demo/main.stet is a payment history that three threads flood with 18,000 changes, which reach the screen as about 135 edits. Build it with `stet build demo/main.stet -o tmp/demo`, and run `tmp/demo`.

| Call | What it does |
|-|-|
| `Mailbox<Id, Value>.new(limits)` | Makes a mailbox for an empty screen. |
| `Mailbox<Id, Value>.showing(ids, limits)` | Makes one for a screen that already has these rows. |
| `calm.post(History, change)` | Posts a change, and waits its turn if there's no room. A cancel or a deadline ends the wait. |
| `calm.post_group(History, changes)` | The same, for changes that must appear in one frame. |
| `History.try_post(changes)` | Posts a group, or hands it back as `:full(changes)`. Use this for a group on the interface thread, which would otherwise wait for itself. |
| `calm.post_page(History, page)` | Makes a stretch of the list exactly a page's rows, and waits as `post` does. |
| `History.try_post_page(page)` | Posts a page, or hands it back as `:full(page)`. |
| `calm.post_sort(History, ids)` | Puts these rows in this order, and waits as `post` does. It never adds or removes a row. |
| `History.try_post_sort(ids)` | Posts a re-sort, or answers `:full`. |
| `History.collect(budget, top)` | Returns the `edits` for up to `budget` rows, oldest first, with `scroll_by` and the number still `pending`. |
| `History.show_now(change, top)` | Posts the interface thread's own change, and returns a batch that shows it, however full the mailbox is. |
| `calm.apply_edits(take batch.edits, edit rows)` | Applies a batch to a plain list, and is quick however large that batch is. |
| `History.close()` | Makes every post fail with `Closed`, even one that's waiting. What's pending can still be collected. |
| `History.pending()`, `History.is_closed()` | Report on the mailbox. |

- **A change** is `:insert(id, value, place)`, `:update(id, value)`, `:move(id, place)` or `:remove(id)`. A place is `:first`, `:last`, `:before(id)` or `:after(id)`, in the list as posted so far. A change that makes no sense there, such as a second insert of an id, fails with `BadChange`, and nothing in its group is posted.
- **An edit** is `:insert(at, value)`, `:update(at, value)`, `:move(from, to, value?)` or `:remove(at)`. A move has a value if the row was also updated. Apply every edit, in order, and don't change the screen's list in any other way. `next.apply_to(edit rows)` applies a single edit, as for an animation, but shifts the rows below it each time, so give a large batch to `apply_edits`.
- **Scrolling.** `top` is the position of the first visible row, or 0 in an empty list. Add `scroll_by` to it, and keep your pixel offset within that row. To have new rows come into view for someone who's at the very top, skip the adjustment when `top` is 0.
- **Where the screen starts.** A row *stays* if it was on the list before the batch, and no edit in the batch moves or removes it.
  - The first row that stays, at or below the old top, keeps its distance from the top of the screen. If that would bring into view a row that stays and was above the old top, the screen starts just after the last such row instead. It never starts before the first row.
  - If no row stays at or below the old top, the top keeps its distance from the nearest row above it that stays, or else from the start of the list. It goes no further than the last row, and is 0 in an empty list.
- **To re-sort, use `post_sort`.** A page of the screen's ids would remove any row that's posted but not yet shown. Moving every row yourself leaves none that stays, and can lose the reader's place even if the order is the same.
- **A row that's posted back where it's shown** isn't moved. A shown row that's moved or inserted again keeps its place if it's already shown between its new neighbors (or the list's ends), and they aren't waiting to move or appear. Nor does emptying the list and refilling it in the same order move any row, even with new rows among them, unless one of those is shown before the refill is done. Other round trips, such as reversing and restoring by spread pages, may still cost moves, and the reader's place.
- **A change from the interface thread** should go to `show_now`, as in the next section. `try_post` can be full on every frame, for as long as producers are waiting.
- **`max_pending`** is how many distinct rows may wait. A single change to a row that's already pending never waits.
- **`max_tied`** is how many rows may be tied to one frame by groups that share a row, such as a balance. Set it to your budget. Then only a group that's itself larger than the budget can exceed it, and it gets a frame of its own.

## Taps
When the reader stars or hides a row, `show_now` posts that change and returns a batch for it. It never waits for room, and never hands the change back. Apply the batch as you would a collected one, before you ask for another.

```stet
import ui/calm { Batch, Limits, Mailbox }

locked port History = Mailbox<Int, Text>

type Screen { rows: List<Text>, top: Size = 0 }

fn Screen.apply(edit self, take batch: Batch<Text>) {
  @top += batch.scroll_by
  calm.apply_edits(take batch.edits, edit @rows)
}

fn Screen.on_frame(edit self) { @apply(History.collect(16, @top)) }

fn Screen.on_hide_tapped(edit self, id: Int) { @apply(History.show_now(:remove(id), @top)) }

fn main() {
  var screen = Screen { rows: ["Coffee", "Rent"] }
  with History = Mailbox<Int, Text>.showing([1, 2], Limits { max_pending: 1, max_tied: 16 }) {
    calm.post(History, :insert(3, "Bus", :last))  // The mailbox is now full.

    screen.on_hide_tapped(2)
    Console.print(screen.rows.join(", "))  // Coffee

    screen.on_frame()
    Console.print(screen.rows.join(", "))  // Coffee, Bus
  }
}
```

- **The row** is brought up to date by one edit, which includes whatever was pending for it. If it's already shown as it should be, it gets none.
- **Other rows** wait for their frames, in the same order, with one exception. A group is never split, so if the row gets an edit, the pending rows that are tied to it come in the same batch.
- **A call that fails** posts nothing and collects nothing. It reports the first of `Closed`, `BadTop` and `BadChange`. The change is checked against the list as posted so far, so be ready for `:missing_row` from a tap on a row that a producer has just removed, though it's still on the screen.

## Pages
A page says "this stretch of the list is now exactly these rows", and the mailbox works out the changes. You don't need a copy of the list.

```stet
import ui/calm { Entry, Limits, Mailbox, Page, Place }

locked port History = Mailbox<Int, Text>

data Payment { id: Int, label: Text }

// A paged sync. Each page starts after the one before, and only the final one reaches the end.
fn sync(pages: [List<Payment>]) {
  var start: Place<Int> = :first
  for index, payments in pages {
    entries = payments.map(payment => Entry { id: payment.id, value: some(payment.label) })
    has_more = index < pages.size - 1
    calm.post_page(History, Page { start, end: :last, entries, frames: :spread, has_more })
    if payments.last() is some(last) { start = :after(last.id) }
  }
}

// A re-sort. Only rows that are out of order are moved, and none is added or removed.
fn sort_as(ids: [Int]) { calm.post_sort(History, ids) }

fn main() {
  with History = Mailbox<Int, Text>.new(Limits { max_pending: 1024, max_tied: 16 }) {
    sync([
      [Payment { id: 1, label: "Coffee" }, Payment { id: 2, label: "Rent" }],
      [Payment { id: 3, label: "Bus" }],
    ])
    Console.print("{History.collect(16, 0).edits.size}")  // 3

    sort_as([3, 1, 2])
    Console.print("{History.collect(16, 0).edits == [:move(2, 0, none)]}")  // true
  }
}
```

- **The stretch** lies between `start` and `end`, which are places in the list as posted so far. It may be empty. Its rows that the page doesn't name are removed, even one that another producer has just added. Named rows from outside it are brought in.
- **A page that `has_more`** ends early, and leaves the rest of its stretch to later pages. The rule is that it ends after its last row that's *close*: already in the stretch, and at most 16 rows below the page's previous row that's in the list (or the start). With no such row, its stretch is empty. So a new last row is just inserted, and one from far below is moved up.
- **That rule's limit.** A page can't always tell a deleted row from one that comes later, and a wrong guess costs edits, and perhaps the reader's place. The list still ends as the server's.
  - The rows that a page passes over are removed, and come back if a later page has them. That happens to a row that has moved down to a later page, and to all of those that a page's last row has overtaken, if it came from close below or together with its neighbor.
  - If 16 or more rows were deleted just before a page's last row, that row is moved.
  - Holds whose payments end a page, or fill it, are only removed by a later page. A reader who has one of those on top ends on the row below them.
- **An entry** with a value inserts its row, or updates it if it's in the list. Values aren't compared, so leave out one that you know is the same, and its row won't become pending unless it has to move.
- **Moves.** Only named rows are moved, and as few as possible. Where there's a choice, those earliest in the page stay.
- **`:together`** posts the changes as one group. **`:spread`** shows them over as many frames as the budget needs, and ties no rows. Either way they go from the top of the stretch down, with arrivals and removals in turn, so a payment replaces its hold promptly.
- **Replacing rows.** A new row is first shown just below the row that it replaces. So when a spread page only replaces rows one for one, each in its own place, the reader's row or its replacement is on top after every frame, at any budget. The exception is a hold that was already pending: it keeps its earlier turn, so it can leave a frame before its payment comes, and the reader then ends on the row below. Posting the page together avoids that.
- **Room.** A page needs it only for the rows that it changes, so one that changes nothing never waits. `max_tied` never holds up a spread page. One that waited is worked out against the list as it is when its turn comes.
- **A page that fails** posts nothing. After `Closed`, the first `BadPage` that applies is reported: `:missing_start`, `:missing_end`, `:end_before_start`, and then `:duplicate_row(index)` or `:missing_row(index)` for the earliest bad entry.
- **A re-sort** only reorders the list as it's posted when its turn comes. Rows that it doesn't name keep their positions, and named rows fill the others in the given order. An id that isn't in the list is skipped, and a repeated one fails with `:duplicate_row(index)`. Otherwise it acts as a page of that whole list, posted together, and costs as much however few rows it names.

## Speed
A post and a collection take logarithmic time for each of their rows, on average. These times are from a four-core x86-64 server, with a budget of 32. A phone will be slower.

bench/history.stet has three threads post a million changes in bursts to a history of 100,000 payments, while the interface thread collects one batch after another. Build it with `stet build bench/history.stet -o tmp/history`, and run `tmp/history int 20` or `tmp/history text 20` for 20 such rounds. A collection's time includes its wait for the lock.

| | Int ids | Text ids |
|-|-|-|
| A round | 165 ms | 240 ms |
| A typical collection that has edits | 1.7 µs | 1.9 µs |
| The 99th percentile of those | 35 µs | 43 µs |
| A round's slowest collection | 0.2 ms, and at times 2 ms | 0.2 ms, and at times 2 ms |
| Peak memory of one round, with the benchmark's own | 16 MB | 26 MB |

These are medians from bench/main.stet, which has Int ids and tries each kind of change by itself.

| | 10,000 rows | 1,000,000 rows |
|-|-|-|
| Posting an insert, an update or a removal | 0.05 to 0.08 µs | 0.06 to 0.4 µs |
| Posting a move, which checks whether the row is in place | 0.16 µs | 1.3 µs |
| Collecting a batch | 0.5 to 2.5 µs | 1 to 10 µs |
| Collecting one group that replaces half of the rows, around the top | 0.4 ms | 130 ms |
| Collecting every millisecond while three threads move rows flat out | 40 µs, and 1 ms at worst | 50 µs, and 1 ms at worst |

Posts and collections share one lock, so a frame can be held up by a very large group, or by a post that enlarges the mailbox's tables. A group is checked once if it finds room, and usually three times if it has to wait, so give a very large one to `post_group`, and don't retry it with `try_post` on every frame. On the way to a million rows, a post that enlarged the tables usually took up to 2 ms, and once 7 ms. With `max_pending` so high that all of them were pending, it took 17 ms or more. The benchmark used 240 MB with its largest group. The mailbox keeps every row's id, but holds a value only while it's pending. Most of its tables don't shrink until it's dropped.

A shown row that's inserted again beside a run of rows that have yet to appear may take a step for each of them. A refill pays that about once for each new row, but one that keeps switching between the two ends of a long run pays it every time.

A tap takes about as long however many rows are pending, unless they're tied to its row. These times for `show_now` are from bench/taps.stet, which updates, moves and removes rows in a list of a million. They leave out any wait for the lock.

| The tapped row | 1,024 pending, Int ids | 1,024 pending, Text ids | 100,000 pending, Int ids | 100,000 pending, Text ids |
|-|-|-|-|-|
| Isn't pending, median | 0.5 µs | 0.8 µs | 0.6 µs | 0.8 µs |
| Is pending, median | 0.3 µs | 0.3 µs | 0.8 µs | 0.9 µs |
| Either, 99th percentile | 1.1 µs | 1.3 µs | 1.4 µs | 1.7 µs |
| Either, slowest of 400,000 | 45 µs | 0.1 ms | 2 ms | 3 ms, and once 9 ms |
| Is in one group with all of the pending rows, median | 95 µs | 95 µs | 11 ms | 10 ms |

Like a post, a rare tap has to rebuild the queue, in time that grows with the pending rows. To keep taps quick, spread a very large page, and don't post it together.

A page takes time in proportion to its entries and its stretch, apart from a logarithmic factor, however long the list is. It holds the lock throughout, so these medians from bench/pages.stet are how long one can hold up a frame. They're for a spread page in a list of a million rows, and one that's posted together is as quick or quicker.

| The page | 100 rows, Int ids | 100 rows, Text ids | 100,000 rows, Int ids | 100,000 rows, Text ids |
|-|-|-|-|-|
| Changes nothing | 4 µs | 7 µs | 10 ms | 19 ms |
| Updates every row | 8 µs | 14 µs | 25 ms | 60 ms |
| Shuffles the rows | 15 µs | 21 µs | 75 ms | 145 ms |
| Replaces every row | 21 µs | 38 µs | 44 ms | 90 ms |

So a page of 100 rows won't be noticed, and one of 100,000 can cost several frames. Posted together, it then takes up to 22 ms more to collect. A large page that has to wait is usually worked out three times, so give it to `post_page`, and don't retry it with `try_post_page` on every frame. After a large post, the first page to cross the places that its rows are leaving takes a step for each, and later pages skip them.

A large batch also has to be applied. These are whole frames from bench/frames.stet, for a list of text with Int ids, and one re-sort or one empty page that's posted together. The interface thread collects and applies, and may first have to wait for the post.

| | Post | Collect | `apply_edits` | The whole frame, with the post |
|-|-|-|-|-|
| Reversing 100,000 rows | 28 ms | 10 ms | 22 ms | 60 ms |
| Shuffling them | 48 ms | 12 ms | 25 ms | 85 ms |
| Clearing them | 10 ms | 8 ms | 10 ms | 28 ms |
| Reversing a million | 0.45 s | 0.1 s | 0.5 s | 1.05 s |

A batch of up to 64 edits, or one that shifts few rows, is applied an edit at a time. An edit in the middle of 100,000 rows of text then takes about 12 µs, and a move twice that. In a larger batch, an edit's cost grows with the square root of the list's length.

## What's proved, and what's tested
The proofs cover each of the mailbox's methods, and so any order of calls. They're of the code that really runs, and not of a model. The main claims are in calm.stet, and core/rules.stet and core/lists.stet define their words.

Below, the *described list* is the list as posted so far. Rows are *tied* if they have to appear in one frame, and the *line* is the producers that are waiting for room.

**Proved:**
- **Posts.** A post that's taken changes the described list just as it would a plain one. `BadChange` names a group's first bad change. A post that fails or is handed back changes nothing.
- **Pages.** Once a page is taken, the described list has the other rows that were above its stretch, then the page's rows, and then the other rows that were below. A page changes a row only to give it the page's value, to move one that it names, or to remove one that it leaves out of its stretch. `BadPage` names the first thing that's wrong. A page that fails or finds no room changes nothing, and one that's handed back is as it came.
- **Pages that have more.** Such a page ends at its start, or just after a row of its stretch that it names, and the other rules for pages hold of that shorter stretch. Which row that is, is only tested.
- **Fewest moves.** Each page makes as few moves in the described list as it can, given that it only moves rows that it names. A page that matches that list and has no values changes nothing, and never waits.
- **Together and spread.** A page that's posted together is one group. A spread one ties no rows, and makes only the rows that it changes pending. Rows that were pending before a spread page keep their turns and their ties.
- **Re-sorts.** One that's taken leaves the described list with just the rows and values that it had. Those that it doesn't name keep their positions, and the rest are in its order. Its changes are one group. It fails only if the mailbox is closed or an id is repeated, and one that fails or finds no room changes nothing.
- **Taps.** `show_now` fails just if the mailbox is closed, the top is bad or the change makes no sense. It reports the first of those, and changes nothing. Otherwise it changes the described list as a post would, and its row is no longer pending. If the batch has any edit, the rows that are tied to that one come too. All other pending rows keep their turns and their ties, and no row becomes pending. The next five rules cover its batch as well as a collected one.
- **The final list.** After a batch, the rows that aren't pending are shown as described, and in the right order among themselves. When nothing is pending, the screen is exactly the described list.
- **Positions.** Each is valid when its edit is applied, and `apply_to` makes the edit correctly. `apply_edits` gives the same list as applying its edits singly.
- **Canceled rows.** An edit only inserts a row that's in the described list at that time, with its latest value. So a row that's inserted and removed before it's collected never appears. No row gets two edits in a batch.
- **Rows that are back in place.** Call a row *seated* if it's in the described list, on the screen, and not waiting to move, as each one that isn't pending is. A change that moves a shown row, or inserts it again, leaves it seated if it's already shown between its new neighbors (or the list's ends), and they're seated. It then stays so until it's moved or removed again, and a batch gives it no edit but an update.
- **Scrolling.** Each batch puts the top where the rule above says, on a row of the list (or at 0). If it doesn't move or remove the top row, that row is still on top.
- **Groups.** A group's rows are tied, and a batch takes all of them or none. A row leaves its group early in just two ways: it's removed before it was ever shown, or a tap on it needs no edit. If it's then posted again, it needn't appear with that group.
- **The budget.** A collected batch has no more edits than its budget, unless all of its rows are tied together. With a budget of 1 or more, it takes at least one row if any is pending.
- **The limits.** No more than `max_pending` rows are pending, and no more than `max_tied` are tied together. But once a group has had more changes than a limit, only that larger number is proved from then on. A spread page loosens `max_pending` in the same way. A limit of 0 counts as 1.
- **Who has to wait.**
  - While there's a line, no post from outside it adds to the number of pending rows.
  - A single change finds no room just if its row isn't pending, and either there's a line or the mailbox is full.
  - A group that only changes pending rows is never refused just because there's a line. A spread page that only changes pending rows always finds room.
  - The first in line always finds room in an empty mailbox. If it's a spread page, it finds room whenever its rows fit within `max_pending`.
  - `close` asks for the line to be woken, and so does each call that lowers the number of pending rows.
- **No crash or freeze in the folding.** Making a mailbox, working out a page or a re-sort, folding in a post, showing a tap and collecting a batch always finish, and can't panic, with two exceptions. The process ends on purpose if the mailbox runs out of 32-bit numbers. That should take over a billion rows, but the figure isn't proved. And one recursion, which goes a call deeper for each level of a shallow tree, isn't proved to fit the stack.

**Where the proofs stop.**
- They don't say where a row that isn't seated is shown among others that are pending. So it's only tested that a refill with new rows moves none, that a page's rows keep their places between the neighbors that the whole page leaves them, and that the reader keeps their place as a spread page replaces rows.
- `calm.post`, `calm.post_group`, `calm.post_page` and `calm.post_sort` are only tested. They hand your changes to the proved methods, and wait and try again if there's no room. A large group or page isn't tried on every frame, so it can go on waiting when there's room.
- The proofs take the lock and the semaphore to work as std says. The wake-up itself is only tested, and so is the rule that every waiting producer gets its turn in the end.
- They suppose that you apply every edit, in order, to the list that the mailbox started with. `apply_to` and `apply_edits` check their positions at run time, and panic if your list is too short. That they panic at no other time is only tested.
- They're checked for the types that this package's own programs use, whose ids are Ints and Texts.
- They say nothing of time or memory.
- `stet add` still reports 14 calls of `panic`, 110 guards and 20 loops, since it doesn't run the proofs. All are ruled out by those above, apart from those in `apply_to` and `apply_edits`, the panic for too many rows and two in the calls that wait. `stet prove deps` runs the proofs in your project, which takes some minutes.

**Tested,** and not proved:
- Against a plain line of producers (tests/waiting.tests), on random posts, small pages, re-sorts, taps and frames: each call waits just as long as it should, and ends the same way.
- Against a plain version of the folding (core/model.tests), on random posts and taps, and a payment history: the same groups find room, rows leave oldest first, and every batch is as full and has the same edits in the same order. That version places rows in the same way, so it can't catch a needless move.
- By a watcher that knows only the two lists (tests/places.tests), on random groups, pages, taps and frames: no row that's back in place is moved. Refills in any order move no row, and pages that replace rows one for one keep the top.
- By this page's own `sync` and `sort_as` (tests/syncs.tests, tests/sorts.tests), on random lists: scattered differences cost only their own edits, and the list ends as it should.
- Against a plain version of pages that tries every choice (core/plain_pages.tests): the rows that are left unmoved are the earliest, and the changes come in the order given above, each arrival after the row that it replaces or that precedes it.
- By simulated races and examples: producers wait, take turns, time out without posting, and are freed by `close`, and the screen adds up after each tap.
- By examples: a tapped row that's back in place and has no new value gets no edit.
- By examples: slots, nodes and the ring's room are used again.
- On real threads, with 120,000 rows (test/real_threads.stet).
- With one group of a million changes, whose collection has to be brief (test/large_group.stet).
- With two pages of 100,000 rows (test/large_pages.stet), and by examples of when a large waiting page is worked out again.
- By CPU time in an optimized build (test/costs.sh, which runs bench/costs/): a group or a page that waits costs only a few times as much, and so do groups that tie rows together in any order. A small page costs about the same in a long list, or beside 100,000 pending rows, and so does a tap, or putting a row back. Applying a large batch costs about as much as posting and collecting it, and test/frames.sh holds the frames above to fixed limits.

The rules for lists, limits and scrolling are also tested against plain lists (core/plain.tests), which share nothing with the claims.
