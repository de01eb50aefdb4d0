#!/bin/sh
# A large file is read on all cores, and a pipe in order. Both have to give the same answer.
set -eu

# Reads the file "in" by its name, from a redirection and from a pipe, and looks for the text.
expect_each_way() {
  "$PROGRAM" -m 2 in > named 2>&1 || echo "exit $?" >> named
  "$PROGRAM" -m 2 < in > redirected 2>&1 || echo "exit $?" >> redirected
  cat in | "$PROGRAM" -m 2 > piped 2>&1 || echo "exit $?" >> piped
  cmp named redirected
  cmp named piped
  grep -qF -- "$1" named || { echo "expected '$1', but got: $(head named)"; exit 1; }
}

repeat() {
  awk -v times="$1" -v row="$2" 'BEGIN { for (i = 0; i < times; i++) printf "%s", row }'
}

repeat 1000000 'tea,"jam, red"\r\nmilk\n' > in
expect_each_way 'Read 2,000,000 receipts with 3 products.'

printf 'a"b\n' >> in
expect_each_way "line 2000001: an unquoted cell contains a quote"
expect_each_way 'exit 2'

# Quotes can hold a CR, but not an LF.
repeat 1000000 'tea,"a\rb,c\rd\re"\n' > in
expect_each_way 'Read 1,000,000 receipts with 2 products.'

repeat 1000000 'tea,"a\nb,c\nd\ne"\n' >> in
expect_each_way "line 1000001: a quote isn't closed"

# Padding outside the quotes changes nothing, even if it's longer than all that's read at once.
repeat 1000000 '"tea","jam, red"\r\n"milk"\n' | "$PROGRAM" -m 2 > unpadded
repeat 1000000 '\357\273\277"tea" ,\302\240"jam, red"\t\r\n "milk" \n' > in
expect_each_way 'Read 2,000,000 receipts with 3 products.'
cmp named unpadded

{ repeat 7000000 '\302\240 '; printf '"tea"'; repeat 7000000 '\302\240 '; printf '\ntea\n'; } > in
expect_each_way 'Read 2 receipts with 1 product.'

# One row is longer than all that's read from a pipe at once.
repeat 5000000 'tea,jam,' > in
expect_each_way 'Read 1 receipt with 2 products.'

# A bad row is refused without waiting for the rest of the input, even if it seems never to end.
expect_early_refusal() {
  { printf "$1"; yes tea,jam | tr '\n' "$2" | head -c 200000000 && touch all_read; } 2> /dev/null |
    STET_CORES=2 "$PROGRAM" -m 2 > out 2>&1 || echo "exit $?" >> out
  printf 'together: %s\nexit 2\n' "$3" | cmp - out
  test ! -e all_read || { echo "all of the input was read before: $3"; exit 1; }
}

expect_early_refusal 'tea\n12" pizza\n' '\n' 'line 2: an unquoted cell contains a quote'
expect_early_refusal 'tea\ntea,"large\n' '\n' "line 2: a quote isn't closed"
expect_early_refusal 'tea\ntea,"large\n' ',' "line 2: a quote isn't closed"
expect_early_refusal 'tea\n' '\r' "line 2: a CR isn't followed by an LF"
expect_early_refusal ' "tea" \n"12" " pizza\n' '\n' "line 2: there's text after a cell's closing quote"
