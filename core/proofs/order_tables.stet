// Tables of numbers that only proofs keep, and lemmas about a leaf's bits.

part of order

spec data Table { items: List<Int> }
spec data Level { value: Int }

// A table has -1 wherever nothing has been put.
spec fn Table.at(self, index: Int) -> Int {
  opaque

  claim if not 0 <= index < @items.size { result == -1 }

  if 0 <= index < @items.size { @items[index] } else { -1 }
}

spec fn Table.with_item(self, index: u32, item: Int) -> Table {
  opaque

  claim every k: Int {
    result.at(k) == if k == index { item } else { @at(k) }
  }

  Table {
    items: range_list(0, max(@items.size, index + 1))
      .map(k => if k == index { item } else { @at(k) }),
  }
}

// Adds `step` to each item that's above `limit`.
spec fn Table.shifted(self, limit: Int, step: Int) -> Table {
  opaque

  claim if limit >= -1 {
    every k: Int {
      result.at(k) == @at(k) + if @at(k) > limit { step } else { 0 }
    }
  }

  Table { items: @items.map(item => item + if item > limit { step } else { 0 }) }
}

// Adds `step` to each item that comes after `index`.
spec fn Table.raised(self, index: Int, step: Int) -> Table {
  opaque

  claim result.items.size == @items.size
  claim every k in 0..@items.size {
    result.at(k) == @at(k) + if k > index { step } else { 0 }
  }

  Table { items: range_list(0, @items.size).map(k => @at(k) + if k > index { step } else { 0 }) }
}

spec fn Table.with_repeat(self, index: Int) -> Table {
  opaque

  claim result.items.size == @items.size + 1
  claim every k in 0..@items.size + 1 { result.at(k) == @at(k - Int(k > index)) }

  Table { items: range_list(0, @items.size + 1).map(k => @at(k - Int(k > index))) }
}

spec fn Table.without(self, index: Int) -> Table {
  opaque

  claim result.items.size == max(@items.size - 1, 0)
  claim every k in 0..@items.size - 1 { result.at(k) == @at(k + Int(k > index)) }

  Table { items: range_list(0, @items.size - 1).map(k => @at(k + Int(k > index))) }
}

// These three give a branch's cuts once it has been split, has gained a child or has lost one.
spec fn Table.half_from(self, first: Int) -> Table {
  opaque

  claim every k in 0..width + 1 { result.at(k) == @at(first + min(k, half)) }

  Table { items: range_list(0, width + 1).map(k => @at(first + min(k, half))) }
}

spec fn Table.with_cut(self, index: Int, cut: Int) -> Table {
  opaque

  claim every k in 0..width + 1 {
    result.at(k) == if k == index + 1 { cut } else { @at(k - Int(k > index)) }
  }

  Table {
    items: range_list(0, width + 1)
      .map(k => if k == index + 1 { cut } else { @at(k - Int(k > index)) }),
  }
}

spec fn Table.without_cut(self, index: Int) -> Table {
  opaque

  claim every k in 0..width + 1 { result.at(k) == @at(k + Int(index < k < width)) }

  Table { items: range_list(0, width + 1).map(k => @at(k + Int(index < k < width))) }
}

spec fn cut_of(cuts: [Table], node: Int, k: Int) -> Int {
  if 0 <= node < cuts.size { cuts[node].at(k) } else { -1 }
}

spec fn with_cuts(cuts: [Table], node: u32, table: Table) -> [Table] {
  if node < cuts.size { cuts.with_item_at(node, table) } else { cuts + [table] }
}

spec fn shifted_cuts(cuts: [Table], limit: Int, step: Int) -> [Table] {
  opaque

  claim result.size == cuts.size
  claim if limit >= -1 {
    every node: Int, k: Int {
      cut_of(result, node, k)
        == cut_of(cuts, node, k) + if cut_of(cuts, node, k) > limit { step } else { 0 }
    }
  }

  cuts.map(table => table.shifted(limit, step))
}

proof fn rises(table: Table, last: Int) {
  require every k in 0..last { table.at(k) <= table.at(k + 1) }
  claim every j in 0..last + 1 {
    every i in 0..j { table.at(i) <= table.at(j) }
  }

  if last > 0 { rises(table, last - 1) }
}

proof fn bits_split(bits: u32, at: Bit) {
  claim every k in 0..width {
    has_bit32(bits & bits_below(at), k) == (k < at and has_bit32(bits, k))
  }

  claim every k in 0..width { has_bit32(bits >> at, k) == has_bit32(bits, k + at) }
}

spec fn ones_below(bits: u32, at: Int) -> Int {
  if 0 <= at < width { (bits & bits_below(at)).count_ones() } else { bits.count_ones() }
}

proof fn one_more_bit(bits: u32, at: Bit) {
  claim ones_below(bits, at + 1) == ones_below(bits, at) + Int(has_bit32(bits, at))
}
