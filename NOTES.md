# Notes

## Rules that must always hold
1. Once every batch is applied, the screen shows exactly the list that the producers described.
2. Every position in a batch is valid at the moment its edit is applied, and `apply_edits` gives the same list as the edits applied singly.
3. A row that's inserted and removed before it's collected never appears.
4. Changes that were posted as one group appear in the same frame.
5. A frame gets no more than its budget, unless a single group, or groups that share rows, need more.
6. One rule gives the scroll adjustment. A row *stays* if it was on the list before the batch, and no edit in the batch moves or removes it.
   - The first row that stays, at or below the old top, keeps its distance from the top of the screen. If that would bring into view a row that stays and was above the old top, the screen starts just after the last such row instead. It never starts before the first row.
   - If no row stays at or below the old top, the top keeps its distance from the nearest row above it that stays, or else from the start of the list. It goes no further than the last row, and is 0 in an empty list.

   So the adjustment depends only on the old top, the lists before and after, and which rows stayed. When rows are only replaced one for one, each in its own place, the screen doesn't move. A top row that stays is still on top.
7. A producer waits while too many distinct rows are pending, and gets its turn as long as frames are collected.
8. A page is posted whole or not at all. The list is then the unnamed rows above its stretch, the page's rows, and the unnamed rows below it. As few rows as possible are moved, so a page that matches the list and has no values changes nothing.
9. A spread page ties no rows together, and rows that were already pending keep their turns and their ties.
10. Once the batch from `show_now` is applied, its change is on the screen, however full the mailbox is. Rows that are still pending keep their order.
11. A re-sort never adds or removes a row.
12. A row that's posted back where it's shown isn't moved, by any frame or tap. That's a shown row that's moved or inserted again between rows (or ends of the list) that it's already shown between, and that aren't waiting to move or appear. It's also each row of a list that's emptied and refilled in the same order, even with new rows among them, if none of those is shown before the refill is done.

## Other rules that a user would notice
- A group that's larger than a frame's budget isn't refused. It arrives whole, in a batch that holds nothing else.
- Groups that share a pending row are tied to one frame, so a producer also waits when its group would tie more than `max_tied` rows together.
- A budget counts rows, each of which costs at most one edit, and not time. The scroll adjustment counts rows too, and not pixels, so rows may differ in height.
- Apart from `show_now`, rows appear in the order in which they first became pending, and a group that shares a row with an earlier one appears with it. So a change can appear before another that was posted earlier, unless they're in one group.
- A row that's removed and inserted again before it's collected stays on the screen, as an update or a move.
- A row that keeps its place by rule 15 is still pending, and counts against the budget. So a batch can be empty while rows are pending.
- For rule 15, a row's neighbors are those that it has just after its own change, even in a group. A page's rows also keep their places between the neighbors that the whole page leaves them.
- Other round trips may still cost moves, such as reversing and restoring by spread pages. So may a refill if one of its new rows is shown before it's done, since that row can't know where the rest will go. Moving every row to the end in turn gives a move for each, and leaves no row that stays.
- A batch stops at the first group that doesn't fit, and doesn't fill up with later rows. A budget of 0 collects nothing.
- A group that's larger than `max_pending` waits until nothing is pending, and is then taken whole.
- While a producer is waiting, no other post may add a pending row, so `try_post` can answer `:full` below the limit. `show_now` leaves no new row pending, so it takes no producer's room.
- A group that only changes pending rows goes ahead of producers that are waiting, unless it would tie more than `max_tied` allows.
- Waiting producers are served in the order in which they came. Under overload, one whose task is near its deadline may be passed over.
- A post that waited is checked against the list as it is when its turn comes.
- If the first in line finds no room, it's checked again whenever a pending row leaves. But a group of more than 256 changes is checked again only once as many rows have left as it has changes, or none is pending. So it may go on waiting for a while when there's room.
- A `top` that's past the last row fails with `BadTop`, and nothing is collected.
- A page moves only rows that it names. Where there's a choice, those earliest in the page are left unmoved. A named row just outside the stretch can be left unmoved too, if only named rows lie between it and the stretch.
- A page's rows become pending from the top of the stretch down. Between two unmoved rows, or an unmoved row and an end, arrivals alternate with removals, beginning with an arrival. A new row is placed after the row whose removal follows it, if there is one. Any other arrival is placed after the row that precedes it in the new list, or first. An unmoved row with no value doesn't become pending.
- A page that's posted together is one group of its changes. A spread one leaves pending rows their turns and ties.
- A page needs room only for the rows that it changes, as a group of them would, but `max_tied` never holds up a spread one. So a page that changes nothing never waits.
- A waiting page is checked again as a group would be that had a change for each of its entries and each row that it removes. Since it may change far fewer rows than that, it also gets one check as soon as `max_pending` leaves room for all of the rows that it would have changed when it came to the front of the line.
- A page that fails reports the first of these: the mailbox is closed, its start is beside a missing row, its end is, its end lies before its start, or its earliest entry that repeats an id or has no value for a missing row. An entry that does both is a duplicate.
- A re-sort that repeats an id fails even if that id isn't in the list. It waits, and is checked again, as a page with an entry for each row of the list would be.
- A page that has more is checked for flaws with the end that it gives, and its early end is found when its turn comes.
- If `show_now` gives its row an edit, that comes first, and the rows that were tied to it follow in their usual order, however many there are. If the row needs no edit, no part of their group has appeared, so they go on waiting together.
- `show_now` has no budget, and doesn't count against the next collection's.
- Values aren't compared, so an update that's shown at once always gives an edit.
- A row that's placed at once beside a pending row goes where that neighbor will be, which may not be where it's shown now. The neighbor waits for its own frame.
