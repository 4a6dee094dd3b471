# Inside the mailbox
calm.stet has the lock and the line of waiting producers. This folder has the rest, and none of it waits or knows of threads.

## Words
| Word | What it means |
|-|-|
| Wanted list | The list that all of the posts have made. A row is *wanted* if it's in that list. "The list", by itself, means this one. |
| Screen | The list that all of the batches have made. A row is *shown* if it's there. |
| Pending, settled | A row is pending from its first change until a batch settles it, by giving it an edit if it needs one. |
| Canceled | Removed before it was ever shown, so it needs no edit. |
| Bundle, tied, turn | A bundle is the pending rows that are tied to one frame. Its turn is its place in the queue. |
| Ticket | Where a pending row is in the backlog. |
| Slot | A number for a place in the one order that holds both lists. A row's own slot is where it's wanted. The `head` and the `tail` are the ends. |
| Spot | The gap just before or just after a slot. |
| Seat | The slot in which a row is shown. A wanted row is *seated* if that's its own slot, so it isn't waiting to move. |
| Old place, stray | An old place is the seat of a row that's waiting to move or to leave. Such a row is a stray if a page places it again. |
| Stretch, named | A page replaces a stretch of the wanted list, and names the rows that it has entries for. |
| Demand | The room that a post would take. |
| Line | The producers that are waiting for room. |
| Tap | A call of `show_now`. |

## Files
| File | What it's for |
|-|-|
| changes.stet | The types that callers post and get back. |
| limits.stet | Whether a post has room, and when one that's waiting is checked again. |
| reconciler.stet | The calls that calm.stet makes, with their claims. The next six files are parts of it. |
| ledger.stet | The state behind those calls, and how one change is folded in. Read this first. |
| groups.stet | Checking a whole group, and folding it in. |
| frames.stet | Turning pending rows into a batch's edits. |
| stretches.stet | Reading the wanted list, for a page or a row's neighbors. |
| seats.stet | Letting a row that's posted back where it's shown stay there. |
| rules.stet | The rules of NOTES.md, as the claims state them. |
| lists.stet | What changes, pages and edits mean for a plain list. Only claims use it. |
| pages.stet | The changes that a page stands for. |
| rises.stet | Which of a page's rows can be left unmoved. |
| sorts.stet | The page that a re-sort stands for. |
| scroll.stet | A batch's scroll adjustment. |
| chunks.stet | Applying a large batch to a plain list. |
| directory.stet | Each id's slot. |
| backlog.stet | The queue of pending rows, in bundles. |
| order.stet | The tree of slots, which gives a shown one's position. |
| layout.stet | That tree, with a log of the steps that can be put off. |
| bridges.stet | Shortcuts over long runs of old places. |
| marks.stet | A small map, for the rows that a group has changed. |
| proofs/ | The lemmas and spec functions of the files with the same names. |

## Tests
x.tests tests x.stet. Of the others, plain.tests, plain_pages.tests and model.tests are slow, plain versions, which have to stay apart from the code that they check. referee.tests and twins.tests compare a reconciler with those, and post to it through helpers.tests. The tests of the whole package are in ../calm.tests and ../tests/, and its scripts are in ../test/.
