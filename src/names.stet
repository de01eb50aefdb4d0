// Numbers the products in the order that they're first met.
//
// A pile has millions of cells, but few ways of writing them. So a cell's bytes are checked,
// unquoted and trimmed only the first time, and after that they're just looked up.
import unicode

// A product's position in `Names.numbers`. An empty cell has the number 0.
pub type Number = u32

// A cell that isn't UTF-8, or has a quote or a CR where CSV doesn't allow one.
pub data BadCell {}

const key_bytes = 31

// A cell's bytes, then zeros, and its size in the last byte.
type Key = [u64; 4]

const slot_bits = 18

// Names that are met early are usually the common ones, so it's those that are cached.
const most_cached = 0xffff

pub type Names {
  pub readonly numbers: Map<Text, Number> = Map.of_pairs([("", 0)]),

  // The cache of short cells. A key's position is in the slot that it hashes to, or the one beside
  // that. Position 0 marks a free slot, and its key is no cell's.
  slots: List<u16> = List.filled(1 << slot_bits, 0),
  keys: List<Key> = [[0, 0, 0, u64.max_value()]],
  key_numbers: List<Number> = [0],

  uncached: Map<List<u8>, Number> = Map(),
}

pub fn Names.new() -> Names { Names {} }

// Cells are looked up this many at a time, in passes that each start the loads for the next.
const run_cells = 128

// Writes the number of each cell. The first begins at `start`, and they end at `window + ends[i]`.
pub simd fn Names.number_cells(
  edit self,
  text: [u8],
  start: Size,
  window: Size,
  ends: [u16],
  edit numbers: [Number],
) {
  var keys = [[u64(0); 4]; run_cells], places = [u32(0); run_cells]
  for first in 0..ends.size by run_cells {
    run = ends[first..min(first + run_cells, ends.size)]
    from = if first == 0 { start } else { window + ends[first - 1] + 1 }
    make_keys(text[window..], from - window, run, edit keys[..run.size])
    @find_positions(keys[..run.size], edit places[..run.size])
    edit found = numbers[first..first + run.size]
    misses = @check_positions(keys[..run.size], edit places[..run.size], edit found)
    for miss in places[..misses] {
      second = @slots[slot_of(keys[miss]) ^ 1]
      if is_same(@keys[second], keys[miss]) {
        found[miss] = @key_numbers[second]
        continue
      }

      cell = if miss == 0 { from } else { window + run[miss - 1] + 1 }
      found[miss] = @number_of(text[cell..window + run[miss]])
    }
  }
}

// A cell that's too long, or isn't well inside the text, gets a key that's never in the cache.
simd fn make_keys(text: [u8], start: Int, ends: [u16], edit keys: [Key]) {
  require keys.size == ends.size

  var from = start
  for i, end in ends {
    size = end - from
    if 0 <= size <= key_bytes and 0 <= from <= text.size - 32 {
      keys[i] = key_of(text[from..from + 32], size)
    } else {
      keys[i] = [u64.max_value(); 4]
    }

    from = Int(end) + 1
  }
}

simd fn Names.find_positions(self, keys: [Key], edit places: [u32]) {
  require places.size == keys.size

  slots = @slots[..1 << slot_bits]
  for i, key in keys {
    slot = slot_of(key)
    slots.prefetch(slot)
    places[i] = u32(slot)
  }

  cached = @keys[..]
  for edit place in places {
    place = slots[place]
    cached.prefetch(place)
  }
}

// Writes the numbers at those positions. The cells whose keys aren't there are listed in `places`,
// and it returns how many they are.
simd fn Names.check_positions(
  self,
  keys: [Key],
  edit places: [u32],
  edit numbers: [Number],
) -> Size {
  require places.size == keys.size, numbers.size == keys.size, keys.size <= run_cells

  cached = @keys[..]
  cached_numbers = @key_numbers[..cached.size]
  var misses: Size = 0
  for i, key in keys {
    position = places[i]
    numbers[i] = cached_numbers[position]
    places[misses] = u32(i)
    misses += Int(not is_same(cached[position], key))
  }

  misses
}

pub fn Names.number_of(edit self, cell: [u8]) -> Number {
  if cell.size <= key_bytes {
    var padded = [u8(0); 32]
    padded[..cell.size].copy_from(cell)
    key = key_of(padded, cell.size)
    for way in 0..2 {
      slot = slot_of(key) ^ way
      position = @slots[slot]
      if is_same(@keys[position], key) { return @key_numbers[position] }
      if position == 0 and @keys.size <= most_cached {
        @key_numbers.push(@read(cell))
        @slots[slot] = u16(@keys.size)
        @keys.push(key)
        return @key_numbers[@keys.size - 1]
      }
    }
  }

  if @uncached.get(cell) is some(number) { return number }
  number = @read(cell)
  @uncached[cell] = number
  number
}

fn Names.read(edit self, cell: [u8]) -> Number {
  text = unquoted(cell.utf8() else fail BadCell {})
  unseen = u32(@numbers.size)
  @numbers.get_or_insert(unicode.trim(after_padding(text)), unseen)
}

// Whether it's dropped before a name or an opening quote. Files that were joined together can have
// a byte-order mark at the start of any line.
pub fn is_padding(char: Char) -> Bool { char.is_space() or char == '\u{feff}' }

fn after_padding(text: Str) -> Str { unicode.split_prefix_where(text, is_padding).1 }

fn unquoted(cell: Str) -> Text {
  (before, rest) = cell.cut('"')
  if before.has('\r') { fail BadCell {} }
  (inside, some(after)) = (rest else return cell).cut_last('"') else fail BadCell {}
  is_padded = after_padding(before).is_empty() and unicode.trim(after).is_empty()
  if not is_padded or after.has('\r') or inside.replace("\"\"", "").has('"') { fail BadCell {} }
  inside.replace("\"\"", "\"")
}

// For each size, the bits of a key that come from the cell, and those that give the size.
const key_shapes: List<[Key; 2]> = List.filled_by(key_bytes + 1, size => {
  var mask = [u64(0); 4]
  for at in 0..size { mask[at / 8] |= u64(0xff) << (8 * (at % 8)) }
  [mask, [0, 0, 0, u64(size) << 56]]
})

inline fn key_of(bytes: [u8], size: Size) -> Key {
  require bytes.size == 32, size <= key_bytes

  var key = [u64(0); 4]
  for k in 0..4 {
    key[k] = (bytes.load_le64(8 * k) & key_shapes[size][0][k]) | key_shapes[size][1][k]
  }

  key
}

inline fn slot_of(key: Key) -> Size {
  low = (key[0] ^ key[2].rotate_left(29)) *% 0x9e37_79b9_7f4a_7c15
  high = key[1] ^ key[3].rotate_left(35) ^ low.rotate_left(32)
  Size((high *% 0xd6e8_feb8_6659_fd93) >> (64 - slot_bits))
}

inline fn is_same(a: Key, b: Key) -> Bool {
  (a[0] ^ b[0]) | (a[1] ^ b[1]) | (a[2] ^ b[2]) | (a[3] ^ b[3]) == 0
}
