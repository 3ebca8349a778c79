// Puts games of a similar size next to each other, so that they can share a vector.
part order_proofs

// Returns the positions of the sizes, from the smallest size to the largest. It's a counting sort.
pub fn by_size(sizes: [u8]) -> List<u32> {
  claim is_order_of(result, sizes)

  var starts = starts_of(sizes), positions = List.filled(sizes.size, u32(0))
  for position, size in sizes {
    invariant every other in 0..256 {
      starts[other] == count_below(sizes, other) + sizes[..position].count(it => it == other)
    }

    invariant every done in 0..position {
      positions.get(rank(sizes, done)) is some(it) and it == done
    }

    invariant every other in 0..256 {
      every at in count_below(sizes, other)..Int(starts[other]) {
        positions.get(at) is some(it) and it < position and rank(sizes, it) == at
      }
    }

    prove starts[size] == rank(sizes, position)
    prove every done in 0..position { rank(sizes, done) != rank(sizes, position) } by {
      ranks_are_ordered(sizes, done, position)
      ranks_are_ordered(sizes, position, done)
    }

    positions[starts[size]] = u32(position)
    starts[size] += 1
  }

  prove every at in 0..sizes.size {
    positions[at] < sizes.size and rank(sizes, positions[at]) == at
  } by {
    has_a_size(sizes, at, 256)
    prove every other in 0..256 { starts[other] == count_below(sizes, other + 1) } by {
      counts_add_up(sizes, other)
    }
  }

  prove every later in 0..sizes.size {
    every earlier in 0..later { sizes[positions[earlier]] <= sizes[positions[later]] }
  } by {
    ranks_are_ordered(sizes, positions[later], positions[earlier])
  }

  positions
}

// Returns how many of the sizes are below each size.
inline fn starts_of(sizes: [u8]) -> [u32; 257] {
  claim every size in 0..256 { result[size] == count_below(sizes, size) }

  var starts = [u32(0); 257]
  for done, size in sizes {
    invariant starts[0] == 0
      and every other in 0..256 { starts[other + 1] == sizes[..done].count(it => it == other) }

    starts[Int(size) + 1] += 1
  }

  for size in 0..256 {
    invariant every done in 0..size + 1 { starts[done] == count_below(sizes, done) }
    invariant every other in size..256 { starts[other + 1] == sizes.count(it => it == other) }

    starts[size + 1] += starts[size]
  }

  starts
}

// No position is lost or listed twice, and their sizes never go down.
pub spec fn is_order_of(positions: [u32], sizes: [u8]) -> Bool {
  has_all = every position in 0..sizes.size {
    any listed in positions { listed == position }
  }

  positions.size == sizes.size
    and has_all
    and (every listed in positions { listed < sizes.size })
    and every later in 0..positions.size {
      every earlier in 0..later {
        positions[earlier] != positions[later]
          and sizes[positions[earlier]] <= sizes[positions[later]]
      }
    }
}

test "it's a stable sort" (sizes: List<u8>) {
  expect by_size(sizes) == List.filled_by(sizes.size, at => u32(at)).sorted_by(at => sizes[at])
}
