# calm
A mailbox between background threads and an interface thread. It folds bursts of list changes into short batches of edits that fit each frame's budget.
