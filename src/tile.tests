import random

fn random_slabs(edit rng: random.Rng, size: Size) -> List<Slab> {
  var slabs = List.filled(size, [[u8(0); 64]; side])
  for edit slab in slabs {
    for edit block in slab {
      for edit byte in block { byte = u8(rng.below(256)) }
    }
  }

  slabs
}

test "a tile's rows and columns aren't mixed up" {
  var left = [[u8(0); 64]; side], right = [[u8(0); 64]; side]
  left[1][63] = 0b1110_0000
  right[2][63] = 0b1011_0000
  expect count([left], [right]) == [[0, 0, 0, 0], [0, 0, 2, 0], [0, 0, 0, 0], [0, 0, 0, 0]]
}

test "full rows don't overflow the narrow sums" {
  size = each(0, 1, 15, 16, 31, 32, 63)
  full = List.filled(size, [[u8(255); 64]; side])
  expect count(full, full) == [[u64(512 * size); side]; side]
}

test "random rows are counted as they are bit by bit" {
  var rng = random.new(1)
  size = each(1, 2, 17, 33)
  left = random_slabs(edit rng, size)
  right = random_slabs(edit rng, size)
  expect count(left, right) == count_bit_by_bit(left, right)
}
