test "a name is quoted only if it could mislead" {
  expect label("crème brûlée") == "crème brûlée" and label("sandwich") == "sandwich"
  expect label("salt and pepper") == `"salt and pepper"`
  expect label("nuts, salted") == `"nuts, salted"`
  expect label(`12" a\b`) == `"12\" a\\b"`
  expect label("a\nb\u{1b}") == `"a\u{a}b\u{1b}"`
}

test "labels are safe to print, and different names stay different" (a: Text, b: Text) {
  expect not label(a).char_list().any(char => char.is_unsafe_to_print())
  expect (label(a) == label(b)) == (a == b)
}

test "a list of names reads as English" {
  labels: List<Text> = ["a", "b", "c"]
  var line = ""
  add_names(edit line, [2, 1, 0], labels)
  expect line == "a, b and c"
}
