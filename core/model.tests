// A plain version of the Reconciler, made of lists that are searched from the start. The real one
// has to give exactly the same answers, down to the order of a batch's edits.

import ./changes { Change, Edit, Frames, Place }
import ./limits { Demand }

// A place where a row is shown, or wanted, or both.
type Seat { id: Int, is_shown: Bool, is_wanted: Bool }

// `bundles` has the ids of the pending rows, oldest first, and `values` has their new values.
pub type Model<Value: Copy + Owned> {
  seats: List<Seat>,
  bundles: List<List<Int>>,
  values: Map<Int, Value>,
}

pub fn Model.showing(ids: [Int]) -> Model<Value> {
  seats = ids.map(id => Seat { id, is_shown: true, is_wanted: true })
  Model { seats, bundles: [], values: Map() }
}

pub fn Model.pending(self) -> Int { @bundles.sum(bundle => bundle.size) }

pub fn Model.demand_of(self, group: [Change<Int, Value>]) -> Demand {
  ids = Set.of(group.map(change => change.id()))
  sizes = @bundles.filter(bundle => bundle.any(id => ids.has(id))).map(bundle => bundle.size)
  Demand {
    rows: ids.size,
    new_rows: ids.count(id => @bundle_of(id) is none),
    joined_rows: sizes.sum(),
    largest_bundle: sizes.max() else 0,
  }
}

// Takes a group that has no flaw.
pub fn Model.post(edit self, group: [Change<Int, Value>]) {
  @bundles.push([])
  oldest = group.filter_map(change => @bundle_of(change.id())).min() else (@bundles.size - 1)
  for change in group {
    id = change.id()
    joining: List<Int> = if @bundle_of(id) is some(other) { @bundles[other].take() } else { [id] }
    @bundles[oldest].append(joining)

    if change is :insert(_, value, _) | :update(_, value) { @values[id] = value }
    if change is :move(_, _) | :remove(_) { @take_out(id) }
    if change is :insert(_, _, place) | :move(_, place) {
      @put(id, place)
      @keep_seat(id, do_new_rows_give_way: change is :insert(_, _, _))
    }

    if change is :remove(_) {
      @values.swap_remove(id)
      if @position_of(id) is none { @bundles[oldest].retain(other => other != id) }
    }
  }

  @bundles.retain(bundle => not bundle.is_empty())
}

// The same two, for the changes of a page.
pub fn Model.demand_in(self, frames: Frames, group: [Change<Int, Value>]) -> Demand {
  demand = @demand_of(group)
  if frames is :together { demand } else { Demand { rows: demand.rows, new_rows: demand.new_rows } }
}

pub fn Model.post_in(edit self, frames: Frames, group: [Change<Int, Value>]) {
  strays = group
    .filter(change => change is :insert(_, _, _) | :move(_, _))
    .map(change => change.id())
    .filter(id => @seats.any(seat => seat.id == id and not seat.is_wanted))
  if frames is :together {
    @post(group)
  } else {
    for change in group { @post([change]) }
  }

  for id in strays { @keep_seat(id, do_new_rows_give_way: false) }
}

pub fn Model.collect(edit self, budget: Int) -> List<Edit<Value>> {
  var ids = List<Int>()
  while budget > 0 and not @bundles.is_empty() {
    if not ids.is_empty() and ids.size + @bundles[0].size > budget { break }
    ids.append(@bundles.remove(0))
  }

  ids.filter_map(id => @settle(id))
}

// Takes a change that has no flaw. If its row gets an edit, so do the rows that are tied to it.
pub fn Model.show_now(edit self, change: Change<Int, Value>) -> List<Edit<Value>> {
  @post([change])
  at = @bundle_of(change.id()) else return []
  @bundles[at].retain(id => id != change.id())

  var edits = List<Edit<Value>>()
  if @settle(change.id()) is some(own) {
    tied = @bundles[at].take()
    edits = [own] + tied.filter_map(id => @settle(id))
  }

  @bundles.retain(bundle => not bundle.is_empty())
  edits
}

fn Model.settle(edit self, id: Int) -> Edit<Value>? {
  before = @position_of(id)
  for edit seat in @seats {
    if seat.id == id { seat.is_shown = seat.is_wanted }
  }

  @seats.retain(seat => seat.is_shown or seat.is_wanted)
  value = @values.swap_remove(id)
  from = before else return :insert(try @position_of(id), try value)
  to = @position_of(id) else return :remove(from)
  if from == to { :update(to, try value) } else { :move(from, to, value) }
}

fn Model.take_out(edit self, id: Int) {
  at = @wanted_seat(id)
  if @seats[at].is_shown { @seats[at].is_wanted = false } else { @seats.remove(at) }
}

fn Model.put(edit self, id: Int, place: Place<Int>) {
  at = match place {
    :first => 0
    :last => @seats.size
    :before(other) => @wanted_seat(other)
    :after(other) => @wanted_seat(other) + 1
  }

  @seats.insert(at, Seat { id, is_shown: false, is_wanted: true })
}

// A row stays where it's shown if no wanted row lies between there and its new place. If new rows
// give way, all those that follow it in that direction go up against the next row that's shown.
fn Model.keep_seat(edit self, id: Int, do_new_rows_give_way: Bool) {
  shown = @seats.find_where(seat => seat.id == id and not seat.is_wanted) else return
  is_upward = shown < @wanted_seat(id)
  if is_upward { @seats.reverse() }

  (from, to) = (@wanted_seat(id), if is_upward { @seats.size - 1 - shown } else { shown })
  in_the_way = @seats[from + 1..to].filter(seat => seat.is_wanted)
  if in_the_way.all(seat => do_new_rows_give_way and @position_of(seat.id) is none) {
    if not in_the_way.is_empty() {
      run = @seats[from + 1..].find_where(
        seat => seat.is_wanted and @position_of(seat.id) is not none
      )
      @seats[from + 1..][..run else (@seats.size - from - 1)].sort_by(seat => seat.is_wanted)
    }

    @seats.remove(from)
    for edit seat in @seats {
      if seat.id == id { seat.is_wanted = true }
    }
  }

  if is_upward { @seats.reverse() }
}

fn Model.bundle_of(self, id: Int) -> Int? { @bundles.find_where(bundle => bundle.has(id)) }

fn Model.wanted_seat(self, id: Int) -> Int {
  @seats.find_where(seat => seat.id == id and seat.is_wanted) else panic("the group has no flaw")
}

fn Model.position_of(self, id: Int) -> Int? {
  at = try @seats.find_where(seat => seat.id == id and seat.is_shown)
  @seats[..at].count(seat => seat.is_shown)
}
