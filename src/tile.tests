import random

fn random_blocks(edit rng: random.Rng, size: Size) -> List<Block> {
  var blocks = List.filled(size, [u8(0); 64])
  for edit block in blocks {
    for edit byte in block { byte = u8(rng.below(256)) }
  }

  blocks
}

const ones = [u8(255); 64]

test "a tile's rows and columns aren't mixed up" {
  var blocks = List.filled(8, [u8(0); 64])
  blocks[1][63] = 0b1110_0000
  blocks[6][63] = 0b1011_0000
  expect count(blocks, [0, 1, 2, 3], [4, 5, 6, 7], [ones])
    == [[0, 0, 0, 0], [0, 0, 2, 0], [0, 0, 0, 0], [0, 0, 0, 0]]
}

test "full rows don't overflow the narrow sums" {
  size = each(0, 1, 15, 16, 31, 32, 63, most_blocks)
  full = List.filled(size, ones)
  expect count(full, [0; side], [0; side], full) == [[u16(512 * size); side]; side]
}

test "random rows are counted as they are bit by bit" {
  var rng = random.new(1)
  size = each(1, 2, 17, 33)
  blocks = random_blocks(edit rng, size + 9)
  mask = random_blocks(edit rng, size)
  expect count(blocks, [3, 0, 9, 4], [1, 8, 3, 5], mask)
    == count_bit_by_bit(blocks, [3, 0, 9, 4], [1, 8, 3, 5], mask)
}
