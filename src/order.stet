// Puts games of a similar size next to each other, so that they can share a vector.

// Returns the positions of the sizes, from the smallest size to the largest. It's a counting sort.
pub fn by_size(sizes: [u8]) -> List<u32> {
  var starts = [u32(0); 257], positions = List.filled(sizes.size, u32(0))
  for size in sizes { starts[Int(size) + 1] += 1 }
  for size in 0..256 { starts[size + 1] += starts[size] }
  for position, size in sizes {
    positions[starts[size]] = u32(position)
    starts[size] += 1
  }

  positions
}

test "it's a stable sort" (sizes: List<u8>) {
  expect by_size(sizes) == List.filled_by(sizes.size, at => u32(at)).sorted_by(at => sizes[at])
}
