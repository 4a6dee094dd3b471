# Notes

## Open questions about the spec
- **Should the interface thread's own changes go ahead of waiting producers?** They don't now. While three threads kept the line busy, `try_post` refused the interface thread's insert on each of 200 frames, so something that the user did wouldn't show until the flood ended. README.md says to hand such a change to a task that can wait. The alternative is a post that skips the line, which could take the mailbox past `max_pending`.
- **Should a re-sort that moves every row keep the reader's place?** It doesn't now, since by rule 6 a row that's moved doesn't stay, even if the order comes out the same. Moving each of 1,000 rows to the end in turn took a reader from row 500 to row 0. As one group it kept their position, but not their row if the group also added some above it. README.md says to move only the rows whose place has changed. The alternative is to drop the moves that change nothing, which means comparing the two lists as they're collected.

## Rules that must always hold
1. Once every batch is applied, the screen shows exactly the list that the producers described.
2. Every position in a batch is valid at the moment its edit is applied.
3. A row that's inserted and removed before it's collected never appears.
4. Changes that were posted as one group appear in the same frame.
5. A frame gets no more than its budget, unless a single group, or groups that share rows, need more.
6. One rule gives the scroll adjustment. A row *stays* if it was on the list before the batch, and no edit in the batch moves or removes it.
   - The first row that stays, at or below the old top, keeps its distance from the top of the screen. If that would bring into view a row that stays and was above the old top, the screen starts just after the last such row instead. It never starts before the first row.
   - If no row stays at or below the old top, the top keeps its distance from the nearest row above it that stays, or else from the start of the list. It goes no further than the last row, and is 0 in an empty list.

   So the adjustment depends only on the old top, the lists before and after, and which rows stayed. When rows are only replaced one for one, each in its own place, the screen doesn't move. A top row that stays is still on top.
7. A producer waits while too many distinct rows are pending, and gets its turn as long as frames are collected.

## Other rules that a user would notice
- A group that's larger than a frame's budget isn't refused. It arrives whole, in a batch that holds nothing else.
- Groups that share a pending row are tied to one frame, so a producer also waits when its group would tie more than `max_tied` rows together.
- A budget counts rows, each of which costs at most one edit, and not time. The scroll adjustment counts rows too, and not pixels, so rows may differ in height.
- Rows appear in the order in which they first became pending, and a group that shares a row with an earlier one appears with it. So a change can appear before another that was posted earlier, unless they're in one group.
- A row that's removed and inserted again before it's collected stays on the screen, as an update or a move.
- A row that's moved back to where it's shown gets no edit, but still counts against the budget. So a batch can be empty while rows are pending. Batches aren't the shortest possible: moving every row to the end in turn gives a move for each.
- A batch stops at the first group that doesn't fit, and doesn't fill up with later rows. A budget of 0 collects nothing.
- A group that's larger than `max_pending` waits until nothing is pending, and is then taken whole.
- While a producer is waiting, no other post may add a pending row, so `try_post` can answer `:full` below the limit.
- A group that only changes pending rows goes ahead of producers that are waiting, unless it would tie more than `max_tied` allows.
- Waiting producers are served in the order in which they came. Under overload, one whose task is near its deadline may be passed over.
- A post that waited is checked against the list as it is when its turn comes.
- If the first in line finds no room, it's checked again whenever a pending row leaves. But a group of more than 256 changes is checked again only once as many rows have left as it has changes, or none is pending. So it may go on waiting for a while when there's room.
- A `top` that's past the last row fails with `BadTop`, and nothing is collected.
