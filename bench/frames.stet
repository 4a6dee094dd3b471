// Times the whole of a frame that reorders or clears a long list of text, in CPU time. It panics if
// the list is wrong, or applying the batch is slow. test/frames.sh runs it.

import calm { Limits, Mailbox, Page }
import random
import unix { Process }

type Kind = reversal | shuffle | clearing

locked port History = Mailbox<Int, Text>

fn label(id: Int) -> Text { "Payment {id}, to the corner shop" }

fn now_ms() -> Int { Process.read_clock(:thread) / 1_000_000 }

fn time_frame(kind: Kind, size: Size, limit_ms: Int) {
  var ids = List.filled_by(size, id => id), rows = ids.map(label), rng = random.new(1)
  with History = Mailbox<Int, Text>.showing(ids, Limits { max_pending: 1024, max_tied: 16 }) {
    match kind {
      :reversal => ids.reverse()
      :shuffle => rng.shuffle(edit ids)
      :clearing => ids.clear()
    }

    start = now_ms()
    if kind is :clearing {
      calm.post_page(History, Page { start: :first, end: :last, entries: [], frames: :together })
    } else {
      calm.post_sort(History, ids)
    }

    posted = now_ms()
    batch = History.collect(16, size / 2)
    collected = now_ms()
    calm.apply_edits(take batch.edits, edit rows)
    applied = now_ms()

    (post, collect, apply) = (posted - start, collected - posted, applied - collected)
    Console.print("{kind} of {size} rows: post {post} ms, collect {collect} ms, apply {apply} ms")

    if rows != ids.map(label) { panic("the screen is wrong") }
    if apply >= limit_ms { panic("applying the batch took too long") }
  }
}

fn main() {
  for kind in Kind.all { time_frame(kind, 100_000, limit_ms: 300) }
  for kind in Kind.all { time_frame(kind, 1_000_000, limit_ms: 5000) }
}
