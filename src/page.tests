import csv
import ./labels { label }

// It has no spare room, which could hide a write past what was asked for.
fn page_with(room: Size) -> Page { Page { bytes: List.filled(room, u8(0)) } }

test "numbers are printed as the library prints them" (number: u32, extra: u8) {
  width = "{number}".size + Int(extra % 20)
  var page = page_with(3 * width + 20)
  page.add_count(number, width)
  page.add_hundredths(number, width + 3)
  decimal = "{number / 100}.{(number % 100).zero_pad(2)}"
  expect page.finish() == "{"{number}".pad_start(width)}  {decimal.pad_start(width + 3)}  ".bytes
}

expect share_columns[0] == "  0.0%  ".bytes and share_columns[571] == " 57.1%  ".bytes

test "numbers in CSV have no padding, at any length" (number: u32, shift: u8) {
  short = Size(number >> (shift % 32))
  var page = page_with(50)
  page.add_csv_count(short)
  page.add_csv_hundredths(short)
  page.add_csv_share(short)
  expect page.finish()
    == "{short},{short / 100}.{(short % 100).zero_pad(2)},{short / 10}.{short % 10}%,".bytes
}

test "a number on either side of a power of ten has all of its digits" {
  number = Int(10).pow(each(0..=12)) - each(0, 1)
  var page = page_with(20)
  page.add_digits(number)
  expect page.finish() == "{number}".bytes
}

test "a list of names reads as English" {
  labels = Labels.of(["a", "b", "c"])
  var page = page_with(room_for_names(3))
  page.add_names([2, 1, 0], none, labels)
  expect page.finish() == "a, b and c".bytes
}

test "a label of any length is copied whole" (a: Text, times: u8) {
  long = "0123456789".repeat(Int(times % 10)) + a
  labels = Labels.of([long, "b", a])
  var page = page_with(room_for_names(3))
  page.add_names([2, 1, 0], 1, labels)
  expect page.finish() == "{long} and {a}".bytes
}

test "a label on either side of a cell's size is copied whole" {
  name = "x".repeat(each(30..=33))
  var page = page_with(room_for_names(3))
  page.add_names([0, 0, 0], none, Labels.of([name]))
  expect page.finish() == "{name}, {name} and {name}".bytes
}

test "a CSV reader gets a list of names back whole, and it's quoted only if it has to be" (
  a: Text,
  b: Text,
  c: Text,
) {
  texts = [a + each("x", `"`, ",", " and x", "\r\n"), "{b}y", "{c}z"].map(name => label(name))
  set = [u32(2), 1, 0][each(0, 1)..]
  left_out: Int? = each(none, 0, 1)
  var aligned = page_with(room_for_names(3)), page = page_with(room_for_names(3))
  aligned.add_names(set, left_out, Labels.of(texts))
  page.add_csv_names(set, left_out, Labels.for_csv(texts))

  names = aligned.finish().utf8_lossy()
  cell = page.finish().utf8_lossy()
  expect csv.rows("1,{cell}\n", ',') == [["1", copy names]]  // A number always comes first.
  expect (cell == names) == not (names.has(',') or names.has('"'))
}

test "a byte-order mark in a label reaches a CSV reader, since no row begins with a name" {
  var page = page_with(10 + room_for_names(1))
  page.add_csv_count(1)
  page.add_csv_names([0], none, Labels.for_csv([label("\u{feff}x")]))
  expect csv.rows(page.finish().utf8_lossy(), ',') == [["1", "\u{feff}x"]]
}
