# Reviews

## 2027-01-08, of c04b907
Two bugs were found. In every case below, the list is right once all batches are applied. Unless a case says otherwise, `max_pending` is 1,024, `max_tied` and the budget are 16, each change is posted by itself, and each `scroll_by` is added to the top.

### Bug 1: the reader loses their place, though the rows on the screen end in the order they had
Post these, and then collect until nothing is pending.

| The screen | Posted | Should be on top | Was on top |
|-|-|-|-|
| Rows 0 to 999, with 500 on top | An update of 900. Then two spread pages from `:first` to `:last`: an empty one, and rows 0 to 999 with values. | 500 | 901 |
| Rows 0 to 999, with 200 on top | Two spread pages of ids alone, from `:first` to `:last`: 999 down to 0, and then 0 to 999. | 200 | 6, after 1,000 edits |
| a to h, with e on top, and a budget of 2 | The same two pages: h down to a, and then a to h. | e | a, after 8 moves |
| Rows 0 to 4,999, with 500 on top | README.md's `sync`, in pages of 100, while frames are collected. The only difference is that row 4,000 is now the last of the first page. | 500, at position 501 | 4,000, at position 99 |

SPEC.md says that changes are folded together while they wait, and that the scroll position is kept steady. NOTES.md says that a row that's moved back to where it's shown gets no edit, so the second and third cases should have none. README.md warns of losing the reader's place only for callers who move every row themselves, and gives pages as the cure.

The place is kept in the first case without its update, in the second if the pages are posted `:together` (with `max_tied` at 1,024), and in the fourth if row 4,000 is next to last in its page.

The smallest case of needless edits: on a to h, move c last, b last, b after a, and c after b. There should be no edit. With a budget of 1, each of two frames has `:move(2, 1, none)`, and the screen shows a c b between them.

### Bug 2: a tap puts its row in a place that nobody asked for, even off the screen
TICKET.md says "Once the call's batch is applied, my change is on the screen", and "If the screen already shows it as it should be, it gets no edit". In each case here, the list as posted before the tap has just the order that's shown. So NOTES.md's exception, for a neighbor that will be somewhere else, doesn't apply.

| The screen | Pending | `show_now` | The right edit | What it did |
|-|-|-|-|-|
| Rows 0 to 999, with 500 on top | Two spread pages from `:first` to `:last`: an empty one, and rows 0 to 999 with values | Update 505, as for a star | An update at 505 | A move from 505 to 0. The starred row vanishes from view. After 63 more frames 506 is on top, so it's still out of view. |
| The same | Each row from 1 to 999, in turn, moved after the row before it | The same | An update at 505 | A move from 505 to 1. Later frames have 504 edits, and leave 506 on top. Without the tap they have none. |
| a to h | b moved after a | Move c after b | None | `:move(2, 1, none)`, which shows a c b |
| a to h | b removed, and inserted again after a | Insert n after b | An insert at 2 | An insert at 1, which shows a n b |

### For the owner to decide
Each of these was tried. They follow README.md and NOTES.md, but could hurt a user.
1. **A sync that's waiting undoes a later tap.** With rows 0 to 3, `max_pending` at 2 and README.md's `sync` in pages of two, the second page waits. Hide or star row 2 at once. When the page's turn comes, the hidden row comes back, or the star is lost, and nobody is told.
2. **A tap can end README.md's `sync`.** In the same setup, hide row 1. `sync` fails with `:missing_start`, which it doesn't catch, and the remaining pages are never posted.
3. **A tap beside a row that's waiting to move can seem lost.** On a to h, with a move of d to the front pending, moving a after d at once gives no edit, and a is still shown above d. Likewise, starring a row during a spread re-sort sends it to its new place at once, out of view.
4. **A row that's still on the screen can't always be hidden.** The tap fails if its removal is already pending, or once the mailbox is closed. README.md's first example closes it when the sync ends.
5. **A tap on a row of a large group brings the whole group,** which is the open question in NOTES.md. After a reversal posted `:together`, a tap took 19 ms for 100,000 rows, and 263 ms for a million. Posting `:spread` avoids that, but see bug 1.
6. **A row that's canceled and inserted again leaves its group.** Post the group [remove b, insert x], and then remove x and insert it again. With a budget of 1, one frame shows neither b nor x.
7. **A large group waits long after there's room.** Behind 1,024 pending rows, a group of 1,000 updates to one other row is taken after 63 frames, and one of 256 after a single frame.

### What else was tried, and showed no bug
- README.md's three examples, built in a new project after `stet add`.
- 1.4 million random groups, pages, taps and collections, compared with a plain list whenever nothing was pending. They had up to 3,000 ids, and limits and budgets from 0 to 2^56. Ids were extreme Ints, odd and empty Texts, optionals and tuples, and values included optionals, lists and an empty record.
- 24 producers on three real threads, with deadlines, taps and a `close` while busy, and `max_pending` from 0 to 7. The rows on the screen added up to just the posts that succeeded, and nothing hung.
- 40,000 producers waiting at once. All were served, 16 to a frame.
- Times at 100,000 rows and at a million: ids that differ only in their high bits, a tap on every pending row, one row tapped again and again, chains of ties, taps and pages beside a long run of removals, and a rolling window. Each grew about in proportion to its size.

## 2027-01-08, a second review, of 13128ae
Two more bugs were found, and are numbered on from those above, which are still open. The defaults are as above, and the final list was again right in every case.

### Bug 3: README.md's `sync` loses the reader's place when two holds settle, though no row changes its order
The screen has rows 0 to 999. The server has the same list, except that rows 10 and 99 are each replaced by a new id. Run README.md's `sync`, in pages of 100, while frames are collected.

There should be no move, and the reader's row should stay on top, since SPEC.md keeps the scroll position steady and the rows are only replaced one for one (rule 6 in NOTES.md). There were 88 moves, and a reader with row 20, 50 or 90 on top was taken to row 96. With 5,000 rows in pages of 1,000, replacing rows 10 and 999 gave 988 moves, and took the reader from row 100 to row 992.

There's no move, and the place is kept, if rows 10 and 98 are replaced, or 99 alone, or if the first page is posted with an end of `:before(100)`. Unlike bug 1, this needs no row to be moved or removed and then put back.

### Bug 4: README.md's re-sort freezes the interface thread for seconds, or minutes in a long list
Show a list of Text values, reverse it by README.md's `sort_as`, collect once, and apply the batch by `apply_to`, as README.md does. These times are from an optimized build.

| Rows | Posting | Collecting | Applying that one batch |
|-|-|-|-|
| 10,000 | 2 ms | under 1 ms | 18 ms |
| 100,000 | 25 ms | 12 ms | 2.2 s |
| 300,000 | 0.12 s | 44 ms | 34 s |
| 1,000,000 | 0.3 s | 0.2 s | 7 minutes |

A shuffle took 3.3 s for 100,000 rows, and clearing them by an empty page that's posted together took 2.2 s.

The frame should take about as long as posting and collecting do. SPEC.md's purpose is a screen that doesn't stutter, and the owner's history has 100,000 rows. README.md says that such a page "can cost several frames", and "up to 22 ms more to collect". It cost about 140 frames on a server, and README.md gives no other way to apply a batch, and no warning.

### For the owner to decide
Each of these was tried. They follow README.md and NOTES.md, but could hurt a user.

8. **The screen jumps when a spread page's payment and its hold fall in different frames.** On rows 0 to 999, with 15 on top, `sync` a list in which only row 15 has a new id. Row 16 ends on top, with the payment out of view above it. Rows 31 and 495 do the same, and 14 and 16 don't. With a budget of 1, replacing rows 400 to 799 one for one takes the reader from row 500 to row 800. Each batch follows the scroll rule, but this is the jump that the rule was meant to end.
9. **`sort_as` removes a payment that the reader hasn't seen yet.** On rows 0, 1 and 2, post an insert of 3, and then sort the screen's ids by `sort_as([2, 1, 0])`. Row 3 is gone for good, and nobody is told. No call gives the ids as posted so far, and no page only reorders.
10. **One large spread page holds up every other producer until it has nearly drained.** After a page that gives 100,000 rows their values, another producer's new payment appeared in frame 6,251, which is 100 s at 16 ms a frame. README.md advises spreading a very large page.
11. **A producer whose thread is busy stops the whole line.** One waits for room, while another task on its core computes for 3 s. The mailbox was empty after 1.1 s, but `try_post` was still `:full`, and a producer on an idle core waited for the whole 3 s.

### What else was tried, and showed no bug
- Waiting posts and pages that are ended by `within`, `limit_waits`, `uncanceled`, `as_cleanup`, `cancel_on_wake` or a sibling's panic in `isolated`. The mailbox never panicked, and the line was free afterward.
- 187,000 collections and taps, with up to 7,800 rows pending, each checked against a plain queue of groups: which rows came, their values, the number pending and the scroll adjustment.
- The wait for the lock, while up to seven threads on four cores post without a pause. No frame was starved: the worst was 9 ms, behind three threads with pages of 10,000 rows.
- Over 2^32 rows inserted and removed with no frame between them, while a move waited. That took under 14 MB, and the next batch was just the move.
- README.md's `sync` with pages that overlap, with 150 new rows on top, and twice at once.
- Values that can't be copied, ids that are records, and a page of optional ids and values that's handed back and posted again.
- `stet prove deps` and `stet release` in a new project with README.md's first example, and the demo on four cores and on one. A build for a phone's processor couldn't be tried, since this toolchain lacks that runtime.
