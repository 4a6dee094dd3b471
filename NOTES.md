# Notes

## Rules that must always hold
1. Once every batch is applied, the screen shows exactly the list that the producers described.
2. Every position in a batch is valid at the moment its edit is applied, and `apply_edits` gives the same list as the edits applied singly.
3. A row that's inserted and removed before it's collected never appears.
4. Changes that were posted as one group appear in the same frame.
5. A frame gets no more than its budget, unless a single group, or groups that share rows, need more.
6. One rule gives the scroll adjustment. A row *stays* if it was on the list before the batch, and no edit in the batch moves or removes it.
   - The first row that stays, at or below the old top, keeps its distance from the top of the screen. If that would bring into view a row that stays and was above the old top, the screen starts just after the last such row instead. It never starts before the first row.
   - If no row stays at or below the old top, the top keeps its distance from the nearest row above it that stays, or else from the start of the list. It goes no further than the last row, and is 0 in an empty list.

   So the adjustment depends only on the old top, the lists before and after, and which rows stayed. When rows are only replaced one for one, each in its own place, the screen doesn't move. A top row that stays is still on top.
7. A producer waits while too many distinct rows are pending, and gets its turn as long as frames are collected.
8. A page is posted whole or not at all. The list is then the unnamed rows above its stretch, the page's rows, and the unnamed rows below it. As few rows as possible are moved, so a page that matches the list and has no values changes nothing.
9. A spread page ties no rows together, and rows that were already pending keep their turns and their ties.
10. Once the batch from `show_now` is applied, its change is on the screen, however full the mailbox is. Rows that are still pending keep their order.
11. A re-sort never adds or removes a row.
12. A row that's posted back where it's shown isn't moved, by any frame or tap. That's a shown row that's moved or inserted again between rows (or ends of the list) that it's already shown between, and that aren't waiting to move or appear. It's also each row of a list that's emptied and refilled in the same order, even with new rows among them, if none of those is shown before the refill is done.

## Other rules that a user would notice
### Batches
- A budget counts rows, each of which costs at most one edit, and a budget of 0 collects nothing. A row that needs no edit counts too, so a batch can be empty while rows are pending.
- Apart from taps, rows appear in the order in which they first became pending, and a group that shares a pending row with an earlier one appears with it. So a change can appear before one that was posted earlier.
- A batch stops at the first group that doesn't fit, and doesn't fill up with later rows. A group that's larger than the whole budget gets a batch of its own.
- A shown row that's removed and inserted again before it's collected stays on the screen, as an update or a move. A move has a value if its row was also given one.
- A `top` that's past the last row fails with `BadTop`.
- For rule 12, a row's neighbors are those that it has just after its own change, even in a group. A page's rows also keep their places between the neighbors that the whole page leaves them. Other round trips may cost moves, such as reversing and restoring by spread pages, or moving every row to the end in turn.
- A shown row that's inserted again beside a run of rows that have yet to appear may take a step for each of them. A refill pays that about once, unless it keeps switching between the two ends of the run.

### Waiting
- A post needs room only for the rows that it changes, so one that changes nothing never waits. One that's larger than `max_pending` waits until nothing is pending, and is then taken whole.
- A group also waits if it would tie together more than `max_tied` rows, unless they're just its own rows or were all tied already. That never holds up a spread page.
- While a producer is waiting, no other post may add a pending row, so `try_post` can answer `:full` below the limit. A post that only changes pending rows goes ahead of the line, if `max_tied` allows.
- Waiting producers are served in the order in which they came. Under overload, one whose task is near its deadline may be passed over.
- A post that waited is checked, and worked out, against the wanted list as it is when its turn comes.
- If the first in line finds no room, it's checked again whenever a pending row leaves. But a group of more than 256 changes is checked again only once as many rows have left as it has changes, or none is pending.
- For that rule, a page has a change for each entry and each row that it removes. It also gets one check as soon as `max_pending` leaves room for the rows that it would have changed when it came to the front of the line.

### Taps
- A tap has no budget, doesn't count against the next collection's, and leaves no new row pending.
- Its row gets one edit, which includes whatever was pending for it, or none if it's already shown as it should be. An update always gives an edit.
- That edit comes first, and the rows that were tied to it follow in their usual order. If there's no edit, those go on waiting together.
- A tap that fails reports the first of `Closed`, `BadTop` and `BadChange`.

### Pages and re-sorts
- A page's stretch may be empty, and named rows from outside it are brought in.
- A page that has more ends just after its last row that's *close*: already in the stretch, and at most 16 rows below the page's previous row that's in the list (or the start). With no such row, its stretch is empty. It's checked for flaws with the end that it gives.
- A page moves only rows that it names. Where there's a choice, those earliest in the page are left unmoved. A named row just outside the stretch can be left unmoved too, if only named rows lie between it and the stretch. An unmoved row with no value doesn't become pending.
- A page's rows become pending from the top of the stretch down. Between two unmoved rows, or an unmoved row and an end, arrivals alternate with removals, beginning with an arrival. A new row is placed after the row whose removal follows it, if there is one. Any other arrival is placed after the row that precedes it in the new list, or first.
- When a spread page only replaces rows one for one, each in its own place, and none of them was already pending, the reader's row or its replacement is on top after every frame, at any budget.
- A page that fails reports the first of `Closed`, `:missing_start`, `:missing_end`, `:end_before_start`, and its earliest entry that repeats an id (`:duplicate_row`) or has no value for a row that isn't in the list (`:missing_row`). An entry that does both is a duplicate.
- In a re-sort, rows that aren't named keep their positions, and named rows fill the others in the given order. An id that isn't in the list is skipped, but any repeated id fails with `:duplicate_row`. Otherwise it acts as a page of the whole list that's posted together.
