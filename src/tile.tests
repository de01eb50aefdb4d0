import random

fn random_blocks(edit rng: random.Rng, size: Size) -> List<Block> {
  var blocks = List.filled(size, [u8(0); 64])
  for edit block in blocks {
    for edit byte in block { byte = u8(rng.below(256)) }
  }

  blocks
}

// The plain version.
fn count_bit_by_bit(blocks: [Block], left: Starts, right: Starts, mask: [Block]) -> Counts {
  require mask.size <= most_blocks
  require last_of(left) + mask.size <= blocks.size, last_of(right) + mask.size <= blocks.size

  var counts = [[u16(0); side]; side]
  for i in 0..side {
    for j in 0..side {
      for at, kept in mask {
        (a, b) = (blocks[left[i] + at], blocks[right[j] + at])
        for bit in 0..block_bits {
          if has_bit(kept, bit) and has_bit(a, bit) and has_bit(b, bit) { counts[i][j] += 1 }
        }
      }
    }
  }

  counts
}

fn has_bit(block: Block, bit: Int) -> Bool { (block[bit / 8] >> (bit % 8)) & 1 == 1 }

const ones = [u8(255); 64]

test "a tile's rows and columns aren't mixed up" {
  var blocks = List.filled(8, [u8(0); 64])
  blocks[1][63] = 0b1110_0000
  blocks[6][63] = 0b1011_0000
  expect count(blocks, [0, 1, 2, 3], [4, 5, 6, 7], [ones])
    == [[0, 0, 0, 0], [0, 0, 2, 0], [0, 0, 0, 0], [0, 0, 0, 0]]
}

test "full rows don't overflow the narrow sums" {
  size = each(0, 1, 15, 16, 31, 32, 63, most_blocks)
  full = List.filled(size, ones)
  expect count(full, [0; side], [0; side], full) == [[u16(512 * size); side]; side]
}

test "random rows are counted as they are bit by bit" (seed: u8) {
  var rng = random.new(seed)
  size = each(1, 2, 17, 33)
  blocks = random_blocks(edit rng, size + 9)
  mask = random_blocks(edit rng, size)
  expect count(blocks, [3, 0, 9, 4], [1, 8, 3, 5], mask)
    == count_bit_by_bit(blocks, [3, 0, 9, 4], [1, 8, 3, 5], mask)
}
