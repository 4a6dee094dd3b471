# calm
This package keeps a list on the screen from stuttering when background threads flood it with changes, as they do when a payment history syncs. Those threads, the *producers*, post changes to a mailbox by row id, and the mailbox folds them together while they wait. Once per frame, the interface thread collects a short batch of edits by position, with an adjustment that keeps the scroll position steady.

The *wanted list* is the list that all of the posts have made. A changed row is *pending* until a batch brings the screen up to date with it. When too many rows are pending, producers wait their turn.

## Using it
Run `stet add DIR ui/calm`, where DIR is this folder, and write `may use tasks`, indented, below the new entry in your package.stet. This program posts on one thread, and draws on another.

```stet
import cores
import tasks
import ui/calm { Limits, Mailbox }

const budget = 16

// The types of a row's id and of its value.
locked port History = Mailbox<Int, Text>

fn sync() {
  calm.post(History, :insert(1, "Coffee, pending", :first))
  calm.post(History, :insert(2, "Card check", :after(1)))
  calm.post_group(History, [:update(1, "Coffee, $3.50"), :remove(2)])
  History.close()
}

fn draw_frames() {
  var rows = List<Text>(), top = 0
  while tasks.sleep(16ms) is :woke {
    was_closed = History.is_closed()
    batch = History.collect(budget, top)
    calm.apply_edits(take batch.edits, edit rows)
    top += batch.scroll_by
    if was_closed and batch.pending == 0 { break }
  }

  Console.print(rows.join("\n"))  // Coffee, $3.50
}

fn main() {
  with History = Mailbox<Int, Text>.new(Limits { max_pending: 1024, max_tied: budget }) {
    cores.each(2, core => if core == 0 { draw_frames() } else { sync() })
  }
}
```

- **Make a mailbox** with `new`, or with `showing(ids, limits)` if the screen already has rows. `max_pending` is how many rows may be pending. `max_tied` is how many may be tied to one frame by groups that share a row, so set it to your budget.
- **Post a change,** which is `:insert(id, value, place)`, `:update(id, value)`, `:move(id, place)` or `:remove(id)`. A place is `:first`, `:last`, `:before(id)` or `:after(id)`, in the wanted list. A group's changes appear in the same frame. If one makes no sense, such as a second insert of an id, the whole group fails with `BadChange`.
- **Collect a batch** for up to `budget` rows, oldest first. `top` is the position of the first visible row, or 0 in an empty list. Add `scroll_by` to it, and keep your pixel offset within that row. To bring new rows into view at the very top, skip the adjustment when `top` is 0.
- **Apply every edit,** in order, before you ask for another batch, and don't change the screen's list in any other way. An edit is `:insert(at, value)`, `:update(at, value)`, `:move(from, to, value?)` or `:remove(at)`. `apply_edits` is quick for a batch of any size, and `next.apply_to(edit rows)` applies one edit, as for an animation.
- **Close the mailbox** to make every post fail with `Closed`, even one that's waiting. What's pending can still be collected. A cancel or a deadline also ends a producer's wait.

The interface thread mustn't wait for room, since it would be waiting for itself. When the reader taps a row to star or hide it, call `History.show_now(change, top)`, and apply the batch that it returns. That works however full the mailbox is. For other posts, `try_post`, `try_post_page` and `try_post_sort` answer `:full` instead of waiting.

demo/main.stet is a larger example, in which 18,000 changes reach the screen as about 135 edits. Build it with `stet build demo/main.stet -o tmp/demo`, and run `tmp/demo`.

## Syncing and re-sorting
A *page* says that the stretch of the wanted list from `start` to `end` is now exactly these rows. The mailbox works out the changes, so you don't need a copy of the list.

```stet
import ui/calm { Entry, Limits, Mailbox, Page, Place }

locked port History = Mailbox<Int, Text>

data Payment { id: Int, label: Text }

// A paged sync. Each page starts after the one before, and only the final one reaches the end.
fn sync(pages: [List<Payment>]) {
  var start: Place<Int> = :first
  for index, payments in pages {
    entries = payments.map(payment => Entry { id: payment.id, value: some(payment.label) })
    has_more = index < pages.size - 1
    calm.post_page(History, Page { start, end: :last, entries, frames: :spread, has_more })
    if payments.last() is some(last) { start = :after(last.id) }
  }
}

// A re-sort. Only rows that are out of order are moved, and none is added or removed.
fn sort_as(ids: [Int]) { calm.post_sort(History, ids) }

fn main() {
  with History = Mailbox<Int, Text>.new(Limits { max_pending: 1024, max_tied: 16 }) {
    sync([
      [Payment { id: 1, label: "Coffee" }, Payment { id: 2, label: "Rent" }],
      [Payment { id: 3, label: "Bus" }],
    ])
    Console.print("{History.collect(16, 0).edits.size}")  // 3

    sort_as([3, 1, 2])
    Console.print("{History.collect(16, 0).edits == [:move(2, 0, none)]}")  // true
  }
}
```

An entry with a value inserts or updates its row. Values aren't compared, so leave out one that you know is the same. Rows of the stretch that the page doesn't name are removed, even if another producer has just added them. A page that `has_more` ends early, and leaves the rest of its stretch to later pages. `:spread` shows a page over as many frames as it needs, and `:together` posts it as one group.

To re-sort, use `post_sort`. A page of the screen's ids would remove any row that hasn't appeared yet, and moving every row yourself can lose the reader's place.

## Known limits
- A page that's waiting can undo a later tap.
- Hiding the row that a waiting page starts after fails that page with `:missing_start`, and so ends the `sync` above.
- A tap beside a row that's waiting to move can seem lost, since its row goes where that neighbor will be.
- A row can't be hidden once its removal is pending or the mailbox is closed, though it's still on the screen.
- A tap that gives an edit brings its whole group, however large that is.
- A row that's canceled (removed before it was ever shown) and inserted again leaves its group.
- A large group or page can wait when there's room, since it isn't checked on every frame.
- A very large spread page holds up other producers until it has nearly drained.
- A waiting producer whose thread is busy holds up the others too.
- When a spread page replaces a hold with its payment, a hold that's already pending keeps its earlier turn, so it can leave a frame early and put the reader on the row below, which posting the page together avoids.
- In a sync, a hold whose payment ends a page is only removed by a later page, so a reader on that hold can also end on the row below.
- A sync can't always tell a deleted row from one that comes in a later page, so it may remove or move a row needlessly and lose the reader's place, though the list ends as the server's.

## Speed
A post, a tap and a collection take logarithmic time for each of their rows, on average. These typical times are from the programs in bench/, on a four-core x86-64 server, with Int ids and a budget of 32. Text ids take up to about twice as long, and a phone will be slower.

| Call | Rows in the list | Time |
|-|-|-|
| Posting one change | A million | 0.06 to 1.3 µs |
| Collecting a batch | A million | 1 to 10 µs |
| Showing a tap | A million | Under 1 µs |
| Posting a page of 100 rows | A million | 4 to 21 µs |
| Posting a page of 100,000 rows | A million | 10 to 75 ms |
| Posting, collecting and applying a re-sort | 100,000 | 60 to 85 ms |

All calls share one lock, so a very large group or page can cost several frames, and a post that enlarges the mailbox's tables can take some milliseconds. A re-sort costs as much as a page of the whole list, however few rows it names. Let a large post wait for room, and don't retry it on every frame. The mailbox keeps every row's id, but holds a value only while it's pending, and most of its tables never shrink.

## What's proved, and what's only tested
These are proved of the code that really runs, for any order of calls to the mailbox's methods. The main claims are in calm.stet.

- **The screen ends right.** A post changes the wanted list as it would a plain one. After each batch, the rows that aren't pending are shown with their values and in their order, so with nothing pending the screen is the wanted list.
- **Every position is valid** when its edit is applied, and `apply_edits` gives the same list as applying the edits singly.
- **A canceled row never appears,** and no row gets two edits in a batch.
- **A group appears in one frame.** A row leaves its group early only if it's canceled, or a tap on it needs no edit.
- **The reader keeps their place.** A top row that a batch doesn't move or remove is still on top. Otherwise the top goes where rule 6 of NOTES.md says.
- **A collected batch keeps to its budget,** unless all of its rows are tied together. With a budget of 1 or more, it takes at least one row if any is pending.
- **The limits hold,** and a limit of 0 counts as 1. But once a group or a page has had more changes than a limit, only that larger number is proved.
- **Nobody takes a waiting producer's room.** The first in line always fits in an empty mailbox, and a single change to a pending row never waits.
- **A tap brings its row up to date,** and the rows that are left pending keep their order.
- **A page gives its stretch exactly its rows,** by as few moves of those rows as possible. A spread page ties no rows together.
- **A re-sort only reorders** the rows that it names, and puts them in its order.
- **A row that's posted back where it's shown isn't moved,** if its new neighbors aren't waiting to move or appear.
- **A call that fails or finds no room changes nothing.** A post that's rejected reports its first flaw.
- **Folding in a post and making a batch always finish, and can't panic,** with two exceptions. The process ends if the mailbox runs out of 32-bit numbers, which should take over a billion rows, and one recursion over a shallow tree isn't proved to fit the stack.

The proofs suppose that you apply every edit in order, and that std's lock and semaphore work as it says. They're checked for the types that this package's own programs use, whose ids are Ints and Texts. `stet add` doesn't run them, so it still reports the guards, loops and calls of `panic` that they cover. `stet prove deps` runs them in your project, which takes some minutes.

These are only tested:

- **Waiting** in `calm.post`, `post_group`, `post_page` and `post_sort` is compared with a plain line of producers, and tried in simulated races and on real threads. That covers waking, taking turns, giving up and closing.
- **Which edits a batch has, and their order,** are compared with slow, plain versions on random calls. So are the rows that a page leaves unmoved, and where one that has more ends.
- **Keeping the reader's place over several frames** is tried on random syncs, refills of an emptied list, and pages that replace rows one for one.
- **`apply_to` and `apply_edits`** panic if your list is too short. That they panic at no other time is only tested.
- **Time and memory** are checked by the scripts in test/, on lists of up to a million rows, and by examples that slots and nodes are used again.

## Working on it
NOTES.md has the exact rules, and core/README.md explains the code. Before a change lands, run `stet prove --thorough`, and then `stet test --thorough --scripts`.
