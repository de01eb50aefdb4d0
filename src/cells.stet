// Finds where the cells of CSV text end, 64 bytes at a time. It doesn't look inside them, so it's
// for names.stet to refuse a cell that's badly written.
import csv
import masks

// The text is scanned in windows of this many bytes, so that the results stay in the cache.
pub const window_bytes = 8192

// A block's first ends are written whether it has them or not, which saves a branch on each.
const sure_ends = 6

pub const room_for_ends = window_bytes + sure_ends

pub type Scanner { separator: csv.Separator, is_in_quotes: Bool = false }

pub fn Scanner.new(separator: csv.Separator) -> Scanner { Scanner { separator } }

// Writes where each cell ends in the window that begins at `start`, counted from there, and returns
// how many do. A cell ends at every LF. It also ends at a separator or the CR before an LF, unless
// an odd number of quotes came before it. So CR LF has an empty cell in the middle. Each window has
// to follow the last, or begin a new text.
pub fn Scanner.scan(edit self, text: [u8], start: Size, edit ends: [u16]) -> Size {
  if start == 0 { @is_in_quotes = false }
  rest = text[start..]
  if rest.size > window_bytes {
    @scan_blocks(rest[..window_bytes + 1], edit ends)
  } else {
    var padded = copy rest
    padded.grow_to(rest.size.round_up(64) + 1, '.')
    @scan_blocks(padded, edit ends)
  }
}

// The text is whole blocks, and the byte that follows them.
simd fn Scanner.scan_blocks(edit self, text: [u8], edit ends: [u16]) -> Size {
  require text.size <= window_bytes + 1, ends.size == room_for_ends

  separator = u8(@separator)
  var count: Size = 0, at: Size = 0, is_in_quotes = @is_in_quotes
  while at + 65 <= text.size {
    var block = [u8(0); 64]
    for k in 0..64 { block[k] = text[at + k] }
    var found = masks.bitmask_x64(k => block[k] == separator)
    odd = masks.bitmask_x64(k => (block[k] == '"') | (block[k] == '\r'))
    if (odd != 0) | is_in_quotes {
      found |= masks.bitmask_x64(k => (block[k] == '\r') & (text[at + k + 1] == '\n'))
      quoted = inside_quotes(masks.bitmask_x64(k => block[k] == '"'), is_in_quotes)
      found &= ~quoted
      is_in_quotes = quoted >> 63 == 1
    }

    found |= masks.bitmask_x64(k => block[k] == '\n')
    var written = count
    count += found.count_ones()
    edit sure = ends[written..written + sure_ends]
    for k in 0..sure_ends {
      sure[k] = u16(at + masks.first_set_bit(found))
      found = masks.clear_first_set_bit(found)
    }

    written += sure_ends
    while found != 0 {
      ends[written] = u16(at + masks.first_set_bit(found))
      found = masks.clear_first_set_bit(found)
      written += 1
    }

    at += 64
  }

  @is_in_quotes = is_in_quotes
  count
}

// Returns the bits that have an odd number of quotes up to and including them.
inline fn inside_quotes(quotes: u64, starts_inside: Bool) -> u64 {
  var inside = quotes
  for step in 0..6 { inside ^= inside <<% (1 << step) }
  if starts_inside { ~inside } else { inside }
}
