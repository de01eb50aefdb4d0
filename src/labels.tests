test "a name is quoted only if it could mislead" {
  expect label("crème brûlée") == "crème brûlée" and label("sandwich") == "sandwich"
  expect label("salt and pepper") == `"salt and pepper"`
  expect label("salt\u{a0}and\u{a0}pepper") == "\"salt\u{a0}and\u{a0}pepper\""
  expect label("nuts, salted") == `"nuts, salted"`
  expect label(`12" a\b`) == `"12\" a\\b"`
  expect label("a\nb\u{1b}") == `"a\u{a}b\u{1b}"`
}

test "labels are safe to print, and different names stay different" (a: Text, b: Text) {
  expect not label(a).char_list().any(char => char.is_unsafe_to_print())
  expect (label(a) == label(b)) == (a == b)
}
