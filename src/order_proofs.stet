// Why a counting sort gives each position a place of its own.
part of order

spec fn count_below(sizes: [u8], limit: Int) -> Int { sizes.count(size => size < limit) }

// Where a position ends up.
spec fn rank(sizes: [u8], position: Int) -> Int {
  opaque

  size = sizes.get(position) else return -1
  count_below(sizes, size) + sizes[..position].count(it => it == size)
}

proof fn counts_add_up(sizes: [u8], size: Int) {
  claim count_below(sizes, size + 1) == count_below(sizes, size) + sizes.count(it => it == size)
}

proof fn ranks_are_ordered(sizes: [u8], one: Int, other: Int) {
  require 0 <= one < sizes.size, 0 <= other < sizes.size
  claim if sizes[one] < sizes[other] or (sizes[one] == sizes[other] and one < other) {
    rank(sizes, one) < rank(sizes, other)
  }

  counts_add_up(sizes, sizes[one])
}

proof fn has_a_size(sizes: [u8], at: Int, limit: Size) {
  require 0 <= at < count_below(sizes, limit)
  claim any size in 0..limit {
    count_below(sizes, size) <= at < count_below(sizes, size + 1)
  }

  if limit > 0 and at < count_below(sizes, limit - 1) { has_a_size(sizes, at, limit - 1) }
}
