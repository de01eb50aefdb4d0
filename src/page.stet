// Writes a table's numbers and names straight into bytes, either aligned or as CSV.
import ./labels { Labels, cell_bytes }
import ./receipts { Product }

// Text that's written into room made beforehand.
pub type Page { bytes: List<u8>, size: Size = 0 }

// Room is made this much ahead, so it's still in the cache when it's used.
const spare_room = 4096

pub fn Page.new(likely_room: Size) -> Page {
  var bytes = List<u8>()
  bytes.reserve_exact(likely_room + spare_room)
  Page { bytes }
}

pub inline fn Page.make_room(edit self, room: Size) {
  if @bytes.size - @size < room { @bytes.grow_to(@size + room + spare_room, 0) }
}

pub fn Page.finish(take self) -> List<u8> {
  var bytes = take @bytes
  bytes.truncate(@size)
  bytes
}

pub inline fn Page.add(edit self, text: [u8]) {
  @bytes[@size..@size + text.size].copy_from(text)
  @size += text.size
}

// How a number is written. A percentage is given in tenths.
pub type Notation = count | hundredths | percent

// Writes a number at the right of its column, and the gap after that.
pub inline fn Page.add_aligned(edit self, number: Size, notation: Notation, width: Size) {
  match notation {
    :count => @add_count(number, width)
    :hundredths => @add_hundredths(number, width)
    :percent => @add(share_columns[number])
  }
}

// Writes a number and the comma after it.
pub inline fn Page.add_csv(edit self, number: Size, notation: Notation) {
  match notation {
    :count => @add_csv_count(number)
    :hundredths => @add_csv_hundredths(number)
    :percent => @add_csv_share(number)
  }
}

const eight_spaces: u64 = 0x2020_2020_2020_2020

// Writes a number at the right of a column, which has to be wide enough.
inline fn Page.add_number(edit self, number: Size, width: Size) {
  if number >= 100_000_000 {
    @add("{number}".pad_start(width))
  } else if width > 8 {
    @bytes[@size..@size + width - 8].fill(' ')
    @bytes.store_le64(@size + width - 8, eight_digits(number))
    @size += width
  } else {
    @bytes.store_le64(@size, eight_digits(number) >> (8 * (8 - width)))
    @size += width
  }
}

// The digits of each number below 10,000, one in each byte, with the first in the lowest.
const four_digits: List<u32> = List.filled_by(10_000, number => {
  u32(
    number / 1000 + ((number / 100 % 10) << 8) + ((number / 10 % 10) << 16) + ((number % 10) << 24)
  )
})

// Returns the number's text, with spaces before it.
inline fn eight_digits(number: Size) -> u64 {
  require number < 100_000_000

  digits = u64(four_digits[number / 10_000]) | (u64(four_digits[number % 10_000]) << 32)

  // A digit's byte has one more bit than a space's.
  blank_bits = (digits | (1 << 56)).trailing_zeros() / 8 * 8
  digits | eight_spaces | ((eight_spaces >> 1) <<% blank_bits)
}

// The spaces between columns.
pub const gap = 2

inline fn Page.add_count(edit self, count: Size, width: Size) {
  @add_number(count, width)
  @add("  ")
}

inline fn Page.add_hundredths(edit self, hundredths: Size, width: Size) {
  @add_number(hundredths / 100, width - ".00".size)
  @add(['.', '0' + u8(hundredths % 100 / 10), '0' + u8(hundredths % 10), ' ', ' '])
}

// The column for each share, in tenths of a percent.
const share_columns: List<[u8; 8]> = List.filled_by(1001, tenths => {
  var column = [u8(0); 8]
  column.copy_from("{tenths / 10}.{tenths % 10}%  ".pad_start(8))
  column
})

// Returns enough bytes for so many labels, and the word or LF after each. A long one makes its own.
pub fn room_for_names(count: Size) -> Size { count * (cell_bytes + " and ".size) }

pub inline fn Page.add_label(edit self, product: Product, labels: Labels) {
  cell = labels.cells[product]
  if cell[cell_bytes - 1] == 0 {
    @bytes.grow_by(labels.texts[product].size, 0)
    @add(labels.texts[product])
  } else {
    @bytes[@size..@size + cell_bytes].copy_from(cell)
    @size += cell[cell_bytes - 1]
  }
}

// Writes "a, b and c", with the commonest product first.
pub inline fn Page.add_names(edit self, set: [Product], left_out: Int?, labels: Labels) {
  count = set.size - Int(left_out is not none)
  for place in reverse 0..count {
    @add_label(set[place + Int(place >= (left_out else count))], labels)
    if place > 1 { @add(", ") } else if place == 1 { @add(" and ") }
  }
}

// Writes a number with no padding.
inline fn Page.add_digits(edit self, number: Size) {
  if number >= 100_000_000 {
    @add("{number}")
  } else {
    padded = eight_digits(number)
    spaces = (padded ^ eight_spaces).trailing_zeros() / 8
    @bytes.store_le64(@size, padded >> (8 * spaces))
    @size += 8 - spaces
  }
}

inline fn Page.add_csv_count(edit self, count: Size) {
  @add_digits(count)
  @add(",")
}

inline fn Page.add_csv_hundredths(edit self, hundredths: Size) {
  @add_digits(hundredths / 100)
  @add(['.', '0' + u8(hundredths % 100 / 10), '0' + u8(hundredths % 10), ','])
}

inline fn Page.add_csv_share(edit self, tenths: Size) {
  @add_digits(tenths / 10)
  @add(['.', '0' + u8(tenths % 10), '%', ','])
}

// Writes the names as one cell, from labels that were made for CSV.
pub inline fn Page.add_csv_names(edit self, set: [Product], left_out: Int?, labels: Labels) {
  // A list of three or more has a comma of its own.
  var is_quoted = set.size - Int(left_out is not none) >= 3
  for place, product in set {
    if place != left_out and labels.needs_csv_quotes[product] { is_quoted = true }
  }

  if is_quoted { @add(`"`) }
  @add_names(set, left_out, labels)
  if is_quoted { @add(`"`) }
}
