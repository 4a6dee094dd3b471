// Applying a large batch should cost about as much as posting and collecting it.

import calm { Change, Limits, Mailbox }
import random
import unix { Process }
import ./measure { compare_nanos }

const list_size = 100_000

pub fn compare_all() {
  for bulk in Bulk.all {
    for reach in Reach.all {
      compare_nanos("applying {bulk} at {reach}", is_hard => time_batch(bulk, reach, is_hard))
    }
  }
}

// One group that changes every row of a long list, or adds as many, from one end or at random.
type Bulk = inserts | moves | removals | mixed
type Reach = top | bottom | anywhere

// The easy part is to post and collect the group, and the hard part is to apply its batch.
fn time_batch(bulk: Bulk, reach: Reach, is_hard: Bool) -> Int {
  var ids = List.filled_by(list_size, id => id), rng = random.new(1)
  var rows = ids.map(id => "{id}")
  var mailbox = Mailbox<Int, Text>.showing(ids, Limits { max_pending: 16, max_tied: 16 })
  if reach is :bottom { ids.reverse() }
  if reach is :anywhere { rng.shuffle(edit ids) }

  group: List<Change<Int, Text>> = ids.map(id => {
    match if bulk is :mixed { Bulk.all[id % 3] } else { bulk } {
      :inserts => :insert(-1 - id, "new", :before(id))
      :moves => :move(id, if reach is :top { :last } else { :first })
      else => :remove(id)
    }
  })

  start = Process.read_clock(:thread)
  if mailbox.try_post(group) is :full(_) { panic("nothing was pending") }
  batch = mailbox.collect(16, 0)
  collected = Process.read_clock(:thread)
  if not is_hard { return collected - start }

  calm.apply_edits(take batch.edits, edit rows)
  Process.read_clock(:thread) - collected
}
