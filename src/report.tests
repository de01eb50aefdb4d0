test "a name is quoted only if it could mislead" {
  expect label("crème brûlée") == "crème brûlée" and label("sandwich") == "sandwich"
  expect label("salt and pepper") == `"salt and pepper"`
  expect label("nuts, salted") == `"nuts, salted"`
  expect label(`12" a\b`) == `"12\" a\\b"`
  expect label("a\nb\u{1b}") == `"a\u{a}b\u{1b}"`
}

test "labels are safe to print, and different names stay different" (a: Text, b: Text) {
  expect not label(a).char_list().any(char => char.is_unsafe_to_print())
  expect (label(a) == label(b)) == (a == b)
}

test "a list of names reads as English" {
  labels = Labels.of(["a", "b", "c"])
  var page = Page(labels.room_for([2, 1, 0]))
  page.add_names([2, 1, 0], none, labels)
  expect page.finish() == "a, b and c".bytes
}

test "numbers are printed as the library prints them" (number: u32, extra: u8) {
  width = "{number}".size + Int(extra % 20)
  var page = Page(3 * width + 20)
  page.add_count(number, width)
  page.add_decimal<2>(number, width + 3)
  decimal = "{number / 100}.{(number % 100).zero_pad(2)}"
  expect page.finish() == "{"{number}".pad_start(width)}  {decimal.pad_start(width + 3)}".bytes
}

test "a label of any length is copied whole" (a: Text, times: u8) {
  long = "0123456789".repeat(Int(times % 10)) + a
  labels = Labels.of([long, "b", a])
  var page = Page(labels.room_for([2, 1, 0]))
  page.add_names([2, 1, 0], 1, labels)
  expect page.finish() == "{long} and {a}".bytes
}
